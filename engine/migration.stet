// Applies the rules of moves.stet to a call's stack.

import ./history { History }
import ./library { Library }
import ./machine { Frame, Stack }
import ./moves { Landing, Obstacle, Paused, land }
import ./outlook { Reach }

pub data Tally { moved: Size = 0, left_behind: Size = 0 }

type Verdict = is_current | moves(Landing) | stays(Obstacle)

// Moves each frame from `first` up that's on old code and can move.
pub fn move_frames(
  edit stack: Stack,
  history: History,
  edit library: Library,
  first: Size,
) -> Tally {
  verdicts = judge_frames(stack, history, library, first)
  tally = Tally {
    moved: verdicts.count(verdict => verdict is :moves(_)),
    left_behind: verdicts.count(verdict => verdict is :stays(_)),
  }

  if tally.moved == 0 { return tally }

  // A frame that moves may change size, so the cells are taken off and put back frame by frame.
  start = stack.frames[first].base
  lifted = stack.cells.split_off(start)
  for at, verdict in verdicts {
    edit frame = stack.frames[first + at]
    cells = lifted[frame.base - start..][..library.code(frame.code).bytecode.template.size]
    frame.base = stack.cells.size
    :moves(landing) = verdict else {
      stack.cells.extend(cells)
      continue
    }

    successor = library.successor_of(frame.code)
    library.release(frame.code)
    frame = Frame {
      code: successor,
      base: frame.base,
      next: library.code(successor).executable.starts[landing.position],
      position: landing.position,
      awaited: landing.awaited,
    }

    stack.cells.extend(landing.cells)
  }

  tally
}

// Gives the depth of each frame that's still on old code, and says why it is.
pub fn obstacles(stack: Stack, history: History, library: Library) -> List<(Size, Obstacle)> {
  var found = List<(Size, Obstacle)>()
  for depth, verdict in take judge_frames(stack, history, library, 0) {
    match verdict {
      :is_current => {}
      :stays(obstacle) => found.push((depth, obstacle))
      :moves(_) => panic("a frame moves as soon as it can")
    }
  }

  found
}

// Gives a verdict for each frame from `first` up. The top one is judged first, since a frame that
// leaves its old version no longer holds those below for that version's actions.
fn judge_frames(stack: Stack, history: History, library: Library, first: Size) -> List<Verdict> {
  frames = stack.frames[first..]
  var verdicts = List<Verdict>.filled(frames.size, :is_current), above = Reach {}
  lowest = frames.find_where(frame => library.code(frame.code).is_old) else return verdicts
  for at in reverse lowest..frames.size {
    frame = frames[at]
    code = library.code(frame.code)
    if code.is_old { verdicts[at] = judge(frame, stack, history, above, library) }
    if at == lowest { break }
    if verdicts[at] is not :moves(_) { above.add_all(code.reach) }
    if code.is_old {
      above.add_all(library.code(library.successor_of(frame.code)).reach)
    }
  }

  verdicts
}

fn judge(frame: Frame, stack: Stack, history: History, above: Reach, library: Library) -> Verdict {
  code = library.code(frame.code)
  successor = library.code(library.successor_of(frame.code))
  cells = stack.cells[frame.base..][..code.bytecode.template.size]
  paused = Paused { position: frame.position, cells, awaited: frame.awaited }
  landing = land(
    paused, history, above, code.bytecode, successor.bytecode, code.sources, code.outlook,
  ) catch obstacle {
    return :stays(obstacle)
  }

  :moves(landing)
}
