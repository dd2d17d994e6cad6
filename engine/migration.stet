// Applies the rules of moves.stet to a call's stack.

import ./actions { ActionSet }
import ./bytecode { Cell }
import ./history { History }
import ./library { Code, CodeId, Library }
import ./machine { Frame, Stack }
import ./moves { Hitch, Landing, Obstacle, Paused, find_route, land, reopens_nothing }

pub data Tally { moved: Size = 0, left_behind: Size = 0 }

type Verdict = is_current | moves(Landing, List<Cell>) | stays(Hitch)

// Moves each frame from `first` up that's on old code and can move.
pub fn move_frames(
  edit stack: Stack,
  history: History,
  edit library: Library,
  first: Size,
) -> Tally {
  verdicts = judge_frames(stack, history, library, first)
  tally = Tally {
    moved: verdicts.count(verdict => verdict is :moves(_, _)),
    left_behind: verdicts.count(verdict => verdict is :stays(_)),
  }

  if tally.moved == 0 { return tally }

  // A frame that moves may change size, so the cells are taken off and put back frame by frame.
  start = stack.frames[first].base
  lifted = stack.cells.split_off(start)
  for at, verdict in verdicts {
    edit frame = stack.frames[first + at]
    cells = lifted[frame.base - start..][..library.code(frame.code).bytecode.frame_size]
    frame.base = stack.cells.size
    :moves(landing, landed) = verdict else {
      stack.cells.extend(cells)
      continue
    }

    successor = library.successor_of(frame.code)
    library.release(frame.code)
    frame = Frame {
      code: successor,
      base: frame.base,
      next: library.code(successor).executable.starts[landing.position],
      position: landing.position,
      awaited: landing.awaited,
    }

    stack.cells.extend(landed)
  }

  tally
}

// Gives the depth of each frame that's still on old code, and says why it is.
pub fn obstacles(stack: Stack, history: History, library: Library) -> List<(Size, Obstacle)> {
  var found = List<(Size, Obstacle)>()
  for depth, verdict in take judge_frames(stack, history, library, 0) {
    match verdict {
      :is_current => {}
      :stays(hitch) => found.push((depth, library.describe(hitch, stack.frames[depth].code)))
      :moves(_, _) => panic("a frame moves as soon as it can")
    }
  }

  found
}

// Gives a verdict for each frame from `first` up. The top one is judged first, since a frame that
// leaves its old version no longer holds those below for that version's actions.
fn judge_frames(stack: Stack, history: History, library: Library, first: Size) -> List<Verdict> {
  spec judged = stack.frames[first..]
  claim result.size == judged.size

  // No frame is cleared to where it could repeat an action of any frame above it.
  claim every lower in 0..result.size {
    every upper in lower + 1..result.size {
      if result[lower] is :moves(_, _) {
        spares(judged[lower], judged[upper], result[upper], history, library)
      }
    }
  }

  frames = stack.frames[first..]
  var verdicts = List<Verdict>.filled(frames.size, :is_current), above = ActionSet.new()
  lowest = frames.find_where(frame => library.code(frame.code).is_old) else return verdicts
  needs_above = frames.any(frame => library.code(frame.code).plan.reopens_actions)
  for at in reverse lowest..frames.size {
    invariant verdicts.size == frames.size
    invariant every lower in 0..at { verdicts[lower] is :is_current }
    invariant at == lowest
      or not needs_above
      or every upper in at..frames.size { includes(above, frames[upper], verdicts[upper], library) }
    invariant every lower in at..frames.size {
      every upper in lower + 1..frames.size {
        if verdicts[lower] is :moves(_, _) {
          spares(frames[lower], frames[upper], verdicts[upper], history, library)
        }
      }
    }

    frame = frames[at]
    code = library.code(frame.code)
    if code.is_old { verdicts[at] = judge(frame, stack, history, above, library) }
    if at == lowest or not needs_above { continue }
    if verdicts[at] is not :moves(_, _) { above.add_all(library.reach_of(frame.code)) }
    if code.is_old {
      above.add_all(library.reach_of(library.successor_of(frame.code)))
    }
  }

  verdicts
}

fn judge(
  frame: Frame,
  stack: Stack,
  history: History,
  above: ActionSet,
  library: Library,
) -> Verdict {
  claim if result is :moves(_, _) { is_clear(frame, history, above, library) }

  code = library.code(frame.code)
  _ = find_route(frame.position, code.bytecode, code.plan) catch hitch { return :stays(hitch) }
  cells = stack.cells[frame.base..][..code.bytecode.frame_size]
  paused = Paused { position: frame.position, cells, awaited: frame.awaited }
  var landed = List<Cell>.filled(code.plan.sources.size, 0)
  landing = land(
    paused,
    history,
    above,
    code.bytecode,
    code.plan,
    library.ranks,
    edit landed,
  ) catch hitch {
    return :stays(hitch)
  }

  :moves(landing, landed)
}

// Whether moving a frame reopens nothing that an upper one could issue: in the version that it's
// running, unless it's leaving that, or in the current one.
spec fn spares(
  frame: Frame,
  upper: Frame,
  verdict: Verdict,
  history: History,
  library: Library,
) -> Bool {
  running = code_of(upper.code, library) else return false
  if verdict is not :moves(_, _)
      and not is_clear(frame, history, library.reach_of(upper.code), library) {
    return false
  }

  not running.is_old
    or (current_code(running, library) is not none
      and is_clear(frame, history, library.reach_of(library.successor_of(upper.code)), library))
}

// Whether `above` has all that the upper frame could issue, in those same versions.
spec fn includes(above: ActionSet, upper: Frame, verdict: Verdict, library: Library) -> Bool {
  running = code_of(upper.code, library) else return false
  if verdict is not :moves(_, _) and not above.has_all(library.reach_of(upper.code)) {
    return false
  }

  not running.is_old
    or (current_code(running, library) is not none
      and above.has_all(library.reach_of(library.successor_of(upper.code))))
}

spec fn is_clear(frame: Frame, history: History, above: ActionSet, library: Library) -> Bool {
  from = code_of(frame.code, library) else return false
  reopens_nothing(frame.position, history, above, from.bytecode, from.plan)
}

spec fn code_of(id: CodeId, library: Library) -> Code? { try library.codes.get(id) }

spec fn current_code(code: Code, library: Library) -> Code? {
  code_of(try library.find(code.source.name), library)
}
