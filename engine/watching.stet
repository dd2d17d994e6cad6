// Why `waiters` and `held_at` never pass over a frame that could move. None of this is built.

import ./actions { Marked }
import ./calls { Call }
import ./frames { Frame }
import ./history { History }
import ./library { CodeId, Library }
import ./migration {
  Judge, are_judged, can_move, could_come_from, is_supplied, route_of, would_repeat,
}

// Whether every frame that could move has.
pub spec fn has_caught_up(call: Call, library: Library) -> Bool {
  call.waiters is not :due and every depth, frame in call.frames() {
    not (library.is_old(frame.code)
      and can_move(frame, call.history, call.frames()[depth + 1..], library))
  }
}

// Whether the two flags tell the truth. `base` is the code of the frame that's just above those in
// the pool, which is the top one except partway through a run.
pub spec fn is_watched(call: Call, base: CodeId, library: Library) -> Bool {
  are_holds_true(call, base, library) and every depth, frame in call.under {
    if call.waiters is not :due and is_ready(frame, library) {
      call.waiters is :held and is_held(call.under, depth, base, call.history, library)
    }
  }
}

pub spec fn are_holds_true(call: Call, base: CodeId, library: Library) -> Bool {
  every index: u32 {
    if call.is_held_at(index) and library.loaded(base) is some(code) and code.is_old {
      code.plan.routes.get(index) is some(some(route)) and route.repeats(call.history)
    }
  }
}

// Whether nothing but an action could keep a frame on its old code.
pub spec fn is_ready(frame: Frame, library: Library) -> Bool {
  library.is_old(frame.code) and is_supplied(frame, library)
}

// This is `would_repeat`, for a frame in the pool.
spec fn is_held(
  under: [Frame],
  depth: Int,
  base: CodeId,
  history: History,
  library: Library,
) -> Bool {
  opaque
  frame = under.get(depth) else return false
  route = route_of(frame, library) else return false
  route.repeats(history) or any action: Marked {
    route.repeats_after(history, action)
      and (library.could_issue(base, action)
        or any above in depth + 1..under.size { library.could_issue(under[above].code, action) })
  }
}

// Whether each frame from `lowest` up that's still ready is held, as the judge reports.
pub spec fn has_settled(judge: Judge, call: Call, lowest: Int, library: Library) -> Bool {
  (every depth, frame in call.frames() {
    if depth >= lowest and is_ready(frame, library) {
      judge.has_held_frame()
        and would_repeat(frame, call.history, call.frames()[depth + 1..], library)
    }
  }) and if judge.has_held_frame() and lowest == call.under.size { is_ready(call.top, library) }
}

pub proof fn judging_settles(judge: Judge, call: Call, was: Call, lowest: Int, library: Library) {
  require are_judged(was.frames(), call.frames(), lowest, call.history, library)
  require judge.accounts_for(was.frames(), call.frames(), lowest, library)
  claim has_settled(judge, call, lowest, library)

  prove every depth, frame in call.frames() {
    before = was.frames()[depth]
    if depth >= lowest and library.is_old(frame.code) {
      frame.code == before.code
        and frame.place.position == before.place.position
        and frame.values() == before.values()
        and not can_move(before, call.history, call.frames()[depth + 1..], library)
    }
  }
}

// Either no frame has moved, or the call has been stirred.
pub proof fn judging_keeps_watch(
  judge: Judge,
  call: Call,
  was: Call,
  lowest: Int,
  library: Library,
) {
  require are_judged(was.frames(), call.frames(), lowest, call.history, library)
  require judge.accounts_for(was.frames(), call.frames(), lowest, library)
  require is_watched(was, was.top.code, library),
    was.is_in(library),
    identical(call.history, was.history)
  require if judge.verdicts.any(verdict => verdict.hitch is none) {
    call.held_at == 0 and call.waiters == if was.waiters is :held { :due } else { was.waiters }
  } else {
    call.held_at == was.held_at and call.waiters == was.waiters
  }

  claim is_watched(call, call.top.code, library)

  // A frame is either as it was, or has gone from old code to current code.
  prove every depth, frame in call.frames() {
    before = was.frames()[depth]
    identical(frame, before)
      or (not library.is_old(frame.code) and library.is_old(before.code) and depth >= lowest)
  }
}

// The flags can be set from a judgement of all the old frames.
pub proof fn settles_all(judge: Judge, call: Call, lowest: Int, library: Library) {
  require has_settled(judge, call, lowest, library)
  require every depth, frame in call.frames() { depth >= lowest or not library.is_old(frame.code) }
  require call.waiters == if judge.has_held_frame() { :held } else { :settled }
  require are_holds_true(call, call.top.code, library)
  claim is_watched(call, call.top.code, library) and has_caught_up(call, library)
}

pub proof fn catches_up(call: Call, library: Library) {
  require is_watched(call, call.top.code, library), call.waiters is not :due
  require not (library.is_old(call.top.code) and can_move(call.top, call.history, [], library))
  claim has_caught_up(call, library)

  // A frame that the flags take to be held is one that the rules hold.
  holds_agree(call, library)
}

proof fn holds_agree(call: Call, library: Library) {
  claim every depth, frame in call.under {
    is_held(call.under, depth, call.top.code, call.history, library)
      == would_repeat(frame, call.history, call.frames()[depth + 1..], library)
  }
}

// One more frame above only holds those under it the more.
pub proof fn waiting_keeps_watch(call: Call, was: Call, base: CodeId, library: Library) {
  require call.under.size == was.under.size + 1, identical(call.under[..was.under.size], was.under)
  require identical(call.history, was.history), call.held_at == 0
  require is_watched(was, call.under[was.under.size].code, library)
  require call.waiters
    == if library.is_old(call.under[was.under.size].code) { :due } else { was.waiters }
  claim is_watched(call, base, library)
}

// So do an answer, and an action that isn't one-time.
pub proof fn history_keeps_watch(call: Call, was: Call, library: Library) {
  require is_watched(was, call.top.code, library), call.history.has_same_one_time(was.history)
  require identical(call.under, was.under), call.waiters == was.waiters, call.held_at == was.held_at
  claim is_watched(call, call.top.code, library)

  prove every depth in 0..was.under.size {
    if is_held(was.under, depth, call.top.code, was.history, library) {
      is_held(call.under, depth, call.top.code, call.history, library)
    }
  }
}

// Freeing code that a call isn't in changes nothing about whether its frames could move.
pub proof fn freeing_keeps_watch(call: Call, base: CodeId, library: Library, before: Library) {
  require library.is_part_of(before)
  require identical(library.loaded(base), before.loaded(base))
  require every frame in call.under {
    identical(library.loaded(frame.code), before.loaded(frame.code))
  }

  claim if is_watched(call, base, before) { is_watched(call, base, library) }
  claim if base == call.top.code {
    every depth, frame in call.frames() {
      is_ready(frame, library) == is_ready(frame, before)
        and would_repeat(frame, call.history, call.frames()[depth + 1..], library)
          == would_repeat(frame, call.history, call.frames()[depth + 1..], before)
    }
  }

  library.keeps_issuers(before)
  prove every depth in 0..call.under.size {
    is_held(call.under, depth, base, call.history, library)
      == is_held(call.under, depth, base, call.history, before)
  }

  if base == call.top.code {
    holds_agree(call, library)
    holds_agree(call, before)
  }
}
