// Applies the rules of moves.stet to a call's stack.

part stack_rules

must only panic explicitly

import ./actions { Marked }
import ./bytecode { Cell, first_variable, zero_slot }
import ./calls { Call }
import ./frames { Cells, Depth, Frame, Place, Pool, codes_of, frame_id_at }
import ./history { History }
import ./library { CodeId, Library }
import ./moves { Hitch, Landing, Route, find_route, is_fair_move, land, route_from }
import ./reopening { Search }
import ./shared_set { SharedSet }

// What became of a frame that was on old code. It moved unless there's a hitch.
pub data Verdict { code: CodeId, depth: Depth, hitch: Hitch? }

// Judges one call's frames at a time, from the top down, since a frame that leaves its old version
// no longer holds those below for that version's actions. It's kept until the next upgrade, so that
// its lists and what its search has worked out are reused.
pub type Judge {
  // For the old frames of the latest call, from the top down.
  pub readonly verdicts: List<Verdict> = [],

  // The actions that the frames above could issue. Few moves could reopen any, so a frame's code
  // waits in `uncounted` until one could.
  above: SharedSet = SharedSet.new(),
  uncounted: List<CodeId> = [],
  search: Search = Search.new(),

  // The cells that a frame will have in the current version.
  after: List<Cell> = [],
}

// The frames that one is waiting for.
type Above = ProofOnly<List<Frame>>

pub fn Judge.new() -> Judge { Judge {} }

// Moves each old frame that can move, among the top one and the `depth` that are under it. The
// caller has to release the code that they leave.
pub fn Judge.move_frames(
  edit self,
  edit call: Call,
  edit pool: Pool,
  depth: u32,
  library: Library,
) {
  spec before = (old call).frames()
  spec lowest = old call.top.depth - depth
  proved require call.is_linked(pool) and depth <= call.top.depth and library.is_compared()
  proved require every frame in call.frames() { library.can_judge(frame) }
  claim call.is_linked(pool)
  claim call.top.owner == old call.top.owner and pool.spares_others(old pool, call.top.owner)
  claim are_judged(before, call.frames(), lowest, call.history, library)
  claim @accounts_for(before, call.frames(), lowest, library)

  @begin()
  @move(edit call.top, call.history, proof_only([]), library)
  var id = call.top.below
  for done in 0..depth {
    spec at = call.top.depth - 1 - done

    invariant call.is_linked(pool) and pool.spares_others(old pool, call.top.owner)
    invariant id == frame_id_at(call.under, call.top, at)
    invariant are_judged(before, call.frames(), at + 1, call.history, library)
    invariant @accounts_for(before, call.frames(), at + 1, library)
    invariant @is_under(call.frames()[at + 1..], library)

    spec above = call.frames()[at + 1..]
    edit frame = pool.frame(id)
    @move(edit frame, call.history, proof_only(above), library)
    call.under = proof_only(call.under.with_item_at(at, frame))
    prove identical(call.frames()[at..], [frame] + above)
    prove codes_of(call.frames()[at..]) == [frame.code] + codes_of(above)
    prove codes_of(before[at..]) == [before[at].code] + codes_of(before[at + 1..])
    id = frame.below
  }
}

// Returns what `move_frames` would make of the frames that it's given, outermost first.
pub fn Judge.rehearse(
  edit self,
  call: Call,
  pool: Pool,
  depth: u32,
  library: Library,
) -> List<Frame> {
  spec before = call.frames()
  spec lowest = call.top.depth - depth
  proved require call.is_linked(pool) and depth <= call.top.depth and library.is_compared()
  proved require every frame in call.frames() { library.can_judge(frame) }
  claim are_judged(before, before[..lowest] + result, lowest, call.history, library)
  claim @accounts_for(before, before[..lowest] + result, lowest, library)

  @begin()
  var frames = call.upper_frames(pool, depth)
  for at in reverse 0..frames.size {
    invariant are_judged(before, before[..lowest] + frames, lowest + at, call.history, library)
    invariant @accounts_for(before, before[..lowest] + frames, lowest + at, library)
    invariant @is_under(frames[at..], library)

    spec above = frames[at + 1..]
    @move(edit frames[at], call.history, proof_only(above), library)
    prove identical((before[..lowest] + frames)[lowest + at..], [frames[at]] + above)
    prove codes_of((before[..lowest] + frames)[lowest + at..])
      == [frames[at].code] + codes_of(above)
    prove codes_of(before[lowest + at..])
      == [before[lowest + at].code] + codes_of(before[lowest + at + 1..])
  }

  frames
}

// Finds why each old frame is still there, among the top one and the `depth` that are under it.
pub fn Judge.find_hitches(edit self, call: Call, pool: Pool, depth: u32, library: Library) {
  spec frames = call.frames()
  proved require call.is_linked(pool) and depth <= call.top.depth and library.is_compared()
  proved require every frame in call.frames() { library.can_judge(frame) }
  claim @accounts_for(frames, frames, call.top.depth - depth, library)

  @begin()
  @explain(call.top, call.history, proof_only([]), library)
  var id = call.top.below
  for done in 0..depth {
    spec at = call.top.depth - 1 - done

    invariant id == frame_id_at(call.under, call.top, at)
    invariant @accounts_for(frames, frames, at + 1, library)
    invariant @is_under(frames[at + 1..], library)

    @explain(pool.frame(id), call.history, proof_only(frames[at + 1..]), library)
    id = pool.frame(id).below
  }
}

// Releases the code that the frames that moved have left. Returns true if there were any.
pub fn Judge.release_moved(self, edit library: Library) -> Bool {
  proved require library.covers([])
    and every id: CodeId { library.frames_in(id) >= @moved_from(id) }
  claim result == @verdicts.any(verdict => verdict.hitch is none)
  claim library.covers([]) and library.is_left_from(old library)
  claim every id: CodeId {
    if (old library).is_old(id) {
      library.frames_in(id) == (old library).frames_in(id) - @moved_from(id)
    }
  }

  var has_released = false
  for at, verdict in @verdicts {
    invariant has_released == @verdicts[..at].any(done => done.hitch is none)
    invariant every id: CodeId {
      if (old library).is_old(id) {
        library.frames_in(id) == (old library).frames_in(id) - count_moved(@verdicts[..at], id)
      }
    }

    if verdict.hitch is not none { continue }
    prove count_moved(@verdicts[..at], verdict.code) < @moved_from(verdict.code)
    library.release(verdict.code)
    has_released = true
  }

  has_released
}

// The depth of the lowest frame that stayed on old code.
pub inline fn Judge.lowest_stayed(self) -> u32? {
  @verdicts.last_where(verdict => verdict.hitch is not none)?.depth
}

pub fn Judge.has_held_frame(self) -> Bool {
  @verdicts.any(verdict => verdict.hitch is some(:would_repeat(_)))
}

inline fn Judge.begin(edit self) {
  @verdicts.clear()
  if not @above.is_empty() { @above = SharedSet.new() }
  @uncounted.clear()
}

inline fn Judge.move(
  edit self,
  edit frame: Frame,
  history: History,
  above: Above,
  library: Library,
) {
  proved require @is_under(above, library) and library.is_compared() and library.can_judge(frame)
  claim @is_under([frame] + above, library)
  claim is_judged(old frame, frame, history, above, library)
  claim @adds_verdict(old self, old frame, frame, library)

  if library.executable(frame.code).is_old {
    if @judge(frame, history, above, library) is some(landing) {
      spec before = frame
      frame.code = library.successor_of(frame.code)
      frame.cells = Cells.new(@after.size, @after[first_variable..])
      frame.place.position = landing.position
      frame.place.awaited = landing.awaited else zero_slot
      proof if library.loaded(before.code) is some(from)
          and library.loaded(frame.code) is some(to) {
        from.plan.moves_fairly(before, frame, from.bytecode, to.bytecode)
      }
    }

    // A frame that stays needs this too, since code gets new instructions when it becomes old.
    frame.place.next = library.code(frame.code).starts[frame.place.position]
  }

  @uncounted.push(frame.code)
}

inline fn Judge.explain(edit self, frame: Frame, history: History, above: Above, library: Library) {
  proved require @is_under(above, library) and library.is_compared() and library.can_judge(frame)
  claim @is_under([frame] + above, library)
  claim @adds_verdict(old self, frame, frame, library)

  if library.executable(frame.code).is_old and @judge(frame, history, above, library) is not none {
    panic("a frame moves as soon as it can")
  }

  @uncounted.push(frame.code)
}

// Adds an old frame's verdict. If it can move, its new cells are left in `after`.
fn Judge.judge(
  edit self,
  frame: Frame,
  history: History,
  above: Above,
  library: Library,
) -> Landing? {
  proved require @is_under(above, library) and library.is_compared() and library.can_judge(frame)
  proved require library.is_old(frame.code)
  claim @is_under(above, library)
  claim (result is not none) == can_move(frame, history, above, library)
  claim if result is some(landing) { @holds_landing(frame, landing, library) }
  claim @verdicts.last() is some(verdict)
    and @verdicts == old @verdicts + [verdict]
    and verdict.is_on(frame, library)
    and (verdict.hitch is none) == (result is not none)

  landing = @find_landing(frame, history, above, library) catch hitch {
    @verdicts.push(Verdict { code: frame.code, depth: frame.depth, hitch })
    return none
  }

  @verdicts.push(Verdict { code: frame.code, depth: frame.depth, hitch: none })
  landing
}

inline fn Judge.find_landing(
  edit self,
  frame: Frame,
  history: History,
  above: Above,
  library: Library,
) -> Landing fails Hitch {
  proved require @is_under(above, library) and library.is_compared() and library.can_judge(frame)
  proved require library.is_old(frame.code)
  claim @is_under(above, library)
  claim succeeds == can_move(frame, history, above, library)
  claim if succeeds {
    @holds_landing(frame, result, library)
  } else {
    (fails :would_repeat(_)) == is_supplied(frame, library)
  }

  code = library.code(frame.code)
  _ = find_route(frame.place.position, code.bytecode, code.plan)
  if code.plan.reopens_actions { @count_frames_above(library) }
  @after.grow_to(code.plan.sources.size, 0)
  @after.truncate(code.plan.sources.size)
  land(frame, history, @above, code.bytecode, code.plan, library.ranks, edit @search, edit @after)
}

// Every step of a frame's script counts, in the version that it's running and in the current one.
fn Judge.count_frames_above(edit self, library: Library) {
  proved require library.has_step_actions()
  proved require every id in @uncounted { library.loaded(id) is not none }
  claim every action: Marked { @above.holds(action) == (old self).expects(action, library) }
  claim @uncounted == []

  for at, id in @uncounted {
    invariant every action: Marked {
      @above.holds(action)
        == ((old @above).holds(action)
          or any done in @uncounted[..at] { library.could_issue(done, action) })
    }

    @search.algebra.add_all(edit @above, library.step_actions_of(id))
    if library.code(id).is_old {
      @search.algebra.add_all(edit @above, library.step_actions_of(library.successor_of(id)))
    }
  }

  @uncounted.clear()
}
