// The rules for judging a call's stack, as the claims state them. None of this is built.

part of migration

// The way from the checkpoint that a frame is at to the current version.
pub spec fn route_of(frame: Frame, library: Library) -> Route? {
  code = try library.loaded(frame.code)
  route_from(frame.place.position, code.bytecode, code.plan)
}

// Whether a frame is at a shared checkpoint, and has all the values that it needs to move.
pub spec fn is_supplied(frame: Frame, library: Library) -> Bool {
  library.loaded(frame.code) is some(code)
    and route_of(frame, library) is some(route)
    and route.has_values_for(frame.values(), code.plan.sources)
}

// Whether moving would open a way back to an action that the call has had, or that any of the
// frames above could issue.
pub spec fn would_repeat(frame: Frame, history: History, above: [Frame], library: Library) -> Bool {
  route = route_of(frame, library) else return false
  route.repeats(history) or any action: Marked {
    could_come_from(above, action, library) and route.repeats_after(history, action)
  }
}

pub spec fn could_come_from(frames: [Frame], action: Marked, library: Library) -> Bool {
  any frame in frames { library.could_issue(frame.code, action) }
}

pub spec fn can_move(frame: Frame, history: History, above: [Frame], library: Library) -> Bool {
  is_supplied(frame, library) and not would_repeat(frame, history, above, library)
}

// Whether a frame has gone to the current version of its script, with just what its route gives.
pub spec fn has_moved(before: Frame, after: Frame, library: Library) -> Bool {
  library.can_run(after)
    and library.loaded(before.code) is some(from)
    and library.loaded(after.code) is some(to)
    and to.script == from.script
    and not to.is_old
    and route_of(before, library) is some(route)
    and route.brings(before, after, from.plan.sources)
    and is_fair_move(before, after, from.bytecode, to.bytecode)
}

// A frame on old code moves if it can, and otherwise keeps its position and its values.
pub spec fn is_judged(
  before: Frame,
  after: Frame,
  history: History,
  above: [Frame],
  library: Library,
) -> Bool {
  if not library.is_old(before.code) { return identical(after, before) }
  code = library.loaded(after.code) else return false
  code.starts.get(after.place.position) == after.place.next
    and if can_move(before, history, above, library) {
      has_moved(before, after, library) and identical(after, Frame {
        ..before,
        code: after.code,
        place: after.place,
        cells: after.cells,
      })
    } else {
      identical(after, Frame { ..before, place: Place { ..before.place, next: after.place.next } })
    }
}

// Each frame from `lowest` up is judged by all those above it, as they are once they've been
// judged.
pub spec fn are_judged(
  before: [Frame],
  after: [Frame],
  lowest: Int,
  history: History,
  library: Library,
) -> Bool {
  after.size == before.size and every depth, frame in before {
    if depth < lowest {
      identical(after[depth], frame)
    } else {
      is_judged(frame, after[depth], history, after[depth + 1..], library)
    }
  }
}

// Whether there's one verdict for each frame from `lowest` up that was on old code.
pub spec fn Judge.accounts_for(
  self,
  before: [Frame],
  after: [Frame],
  lowest: Int,
  library: Library,
) -> Bool {
  0 <= lowest <= before.size == after.size
    and (every verdict in @verdicts {
      lowest <= verdict.depth < before.size
        and library.is_old(verdict.code)
        and verdict.is_on(before[verdict.depth], library)
        and (verdict.hitch is not none) == library.is_old(after[verdict.depth].code)
    })
    and (every depth in lowest..before.size {
      if library.is_old(before[depth].code) {
        any verdict in @verdicts { verdict.depth == depth }
      }
    })
    and (every j, verdict in @verdicts {
      every i in 0..j { @verdicts[i].depth > verdict.depth }
    })
    and every id: CodeId {
      if library.is_old(id) {
        codes_of(before[lowest..]).count_of(id) == @moved_from(id) + @stayed_in(id)
          and codes_of(after[lowest..]).count_of(id) == @stayed_in(id)
      }
    }
}

pub spec fn Judge.moved_from(self, id: CodeId) -> Int { count_moved(@verdicts, id) }
pub spec fn Judge.stayed_in(self, id: CodeId) -> Int { count_stayed(@verdicts, id) }

pub spec fn count_moved(verdicts: [Verdict], id: CodeId) -> Int {
  verdicts.count(verdict => verdict.code == id and verdict.hitch is none)
}

pub spec fn count_stayed(verdicts: [Verdict], id: CodeId) -> Int {
  verdicts.count(verdict => verdict.code == id and verdict.hitch is not none)
}

pub spec fn Verdict.is_on(self, frame: Frame, library: Library) -> Bool {
  @code == frame.code
    and @depth == frame.depth
    and if @hitch is some(hitch) { (hitch is :would_repeat(_)) == is_supplied(frame, library) }
}

spec fn Judge.adds_verdict(
  self,
  earlier: Judge,
  before: Frame,
  after: Frame,
  library: Library,
) -> Bool {
  if not library.is_old(before.code) { return @verdicts == earlier.verdicts }
  @verdicts.last() is some(verdict)
    and @verdicts == earlier.verdicts + [verdict]
    and verdict.is_on(before, library)
    and (verdict.hitch is not none) == library.is_old(after.code)
}

// Whether the judge has just these frames' actions in mind.
spec fn Judge.is_under(self, above: [Frame], library: Library) -> Bool {
  (every id in @uncounted { library.loaded(id) is not none }) and every action: Marked {
    @expects(action, library) == could_come_from(above, action, library)
  }
}

spec fn Judge.expects(self, action: Marked, library: Library) -> Bool {
  @above.holds(action) or any id in @uncounted { library.could_issue(id, action) }
}

// Whether the landing and the cells in `after` are what the frame's route gives it.
spec fn Judge.holds_landing(self, frame: Frame, landing: Landing, library: Library) -> Bool {
  library.loaded(frame.code) is some(code)
    and route_of(frame, library) is some(route)
    and route.gives(frame.values(), landing, @after, code.plan.sources)
}

// What a judgement comes to, for the code that the call is in.
pub proof fn Judge.leaves_sound(self, call: Call, was: Call, lowest: Int, library: Library) {
  require are_judged(was.frames(), call.frames(), lowest, call.history, library)
  require @accounts_for(was.frames(), call.frames(), lowest, library)
  require every depth, frame in was.frames() {
    library.can_judge(frame) and (depth >= lowest or library.can_run(frame))
  }

  require every frame in was.under { call.has_noted(library.script_of(frame.code)) }
  claim call.is_in(library)
  claim every depth, id in call.codes() { was.codes().get(depth) == id or not library.is_old(id) }
  claim every id: CodeId {
    if library.is_old(id) {
      was.codes().count_of(id) == call.codes().count_of(id) + @moved_from(id)
        and call.codes().count_of(id) == was.codes()[..lowest].count_of(id) + @stayed_in(id)
    }
  }

  prove every depth, frame in call.frames() {
    library.can_run(frame)
      and library.script_of(frame.code) == library.script_of(was.frames()[depth].code)
  }

  prove was.codes() == was.codes()[..lowest] + codes_of(was.frames()[lowest..])
  prove call.codes() == was.codes()[..lowest] + codes_of(call.frames()[lowest..])
}

// Whether the verdicts that have a hitch are on just the old code among `codes`.
pub spec fn are_held_in(verdicts: [Verdict], codes: [CodeId], library: Library) -> Bool {
  every id: CodeId {
    (codes.has(id) and library.is_old(id)) == (count_stayed(verdicts, id) > 0)
  }
}

pub proof fn Judge.finds_old_code(self, call: Call, was: Call, lowest: Int, library: Library) {
  require @accounts_for(was.frames(), call.frames(), lowest, library)
  require every id in call.codes()[..lowest] { not library.is_old(id) }
  claim are_held_in(@verdicts, call.codes(), library)

  prove call.codes() == call.codes()[..lowest] + codes_of(call.frames()[lowest..])
}
