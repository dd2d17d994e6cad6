// Applies the rules of moves.stet to a call's stack.

import ./bytecode { Cell }
import ./history { History }
import ./library { Library }
import ./machine { Frame, Stack }
import ./moves { Landing, Obstacle, Paused, land }

pub data Tally { moved: Size = 0, left_behind: Size = 0 }

// Moves each frame from `first` up that's on old code and can move.
pub fn move_frames(
  edit stack: Stack,
  history: History,
  edit library: Library,
  first: Size,
) -> Tally {
  var tally = Tally {}

  // A frame that moves may change size, so the cells are taken off and put back frame by frame.
  start = stack.frames[first].base
  lifted = stack.cells.split_off(start)
  for edit frame in stack.frames[first..] {
    code = library.code(frame.code)
    cells = lifted[frame.base - start..][..code.bytecode.template.size]
    frame.base = stack.cells.size
    if not code.is_old {
      stack.cells.extend(cells)
      continue
    }

    landing = landing_for(frame, cells, history, library) catch _ {
      stack.cells.extend(cells)
      tally.left_behind += 1
      continue
    }

    successor = library.successor_of(frame.code)
    library.release(frame.code)
    frame = Frame {
      code: successor,
      base: frame.base,
      next: library.code(successor).executable.starts[landing.position],
      position: landing.position,
      awaited: landing.awaited,
    }

    stack.cells.extend(landing.cells)
    tally.moved += 1
  }

  tally
}

// Says why a frame is still on old code, or returns none if it isn't.
pub fn obstacle_for(frame: Frame, stack: Stack, history: History, library: Library) -> Obstacle? {
  code = library.code(frame.code)
  if not code.is_old { return none }
  cells = stack.cells[frame.base..][..code.bytecode.template.size]
  _ = landing_for(frame, cells, history, library) catch obstacle { return obstacle }
  panic("a frame moves as soon as it can")
}

fn landing_for(frame: Frame, cells: [Cell], history: History, library: Library) -> Landing
    fails Obstacle {
  code = library.code(frame.code)
  successor = library.code(library.successor_of(frame.code))
  paused = Paused { position: frame.position, cells, awaited: frame.awaited }
  land(paused, history, code.bytecode, successor.bytecode, code.sources, code.outlook)
}
