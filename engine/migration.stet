// Applies the rules of moves.stet to a call's stack.

import ./action_set { ActionSet }
import ./bytecode { Cell, first_variable, zero_slot }
import ./frames { Cells, Frame, Pool }
import ./history { History }
import ./library { CodeId, Library }
import ./moves { Hitch, Landing, find_route, land }

// What became of a frame that was on old code. It moved unless there's a hitch.
pub data Verdict { code: CodeId, depth: u32, hitch: Hitch? }

// Judges one call's frames at a time, from the top down, since a frame that leaves its old version
// no longer holds those below for that version's actions. It's kept so that its lists are reused.
pub type Judge {
  // For the old frames of the latest call, from the top down.
  pub readonly verdicts: List<Verdict> = [],

  // The actions that the frames above could issue. Few moves could reopen any, so a frame's code
  // waits in `uncounted` until one could.
  above: ActionSet = ActionSet.new(),
  uncounted: List<CodeId> = [],

  // The cells that a frame will have in the current version.
  after: List<Cell> = [],
}

pub fn Judge.new() -> Judge { Judge {} }

// Moves each old frame that can move, among the top one and the `depth` that are under it. The
// caller has to release the code that they leave.
pub fn Judge.move_frames(
  edit self,
  edit top: Frame,
  edit pool: Pool,
  depth: u32,
  history: History,
  library: Library,
) {
  @begin()
  @move(edit top, history, library)
  var id = top.below
  for _ in 0..depth {
    edit frame = pool.frame(id)
    @move(edit frame, history, library)
    id = frame.below
  }
}

// Finds why each old frame is still there, among the top one and the `depth` that are under it.
pub fn Judge.find_hitches(
  edit self,
  top: Frame,
  pool: Pool,
  depth: u32,
  history: History,
  library: Library,
) {
  @begin()
  @explain(top, history, library)
  var id = top.below
  for _ in 0..depth {
    @explain(pool.frame(id), history, library)
    id = pool.frame(id).below
  }
}

pub fn Judge.has_held_frame(self) -> Bool {
  @verdicts.any(verdict => verdict.hitch is some(:would_repeat(_)))
}

inline fn Judge.begin(edit self) {
  @verdicts.clear()
  @above.clear()
  @uncounted.clear()
}

inline fn Judge.move(edit self, edit frame: Frame, history: History, library: Library) {
  if library.executable(frame.code).is_old {
    if @judge(frame, history, library) is some(landing) {
      frame.code = library.successor_of(frame.code)
      frame.cells = Cells.new(@after.size, @after[first_variable..])
      frame.place.position = landing.position
      frame.place.awaited = landing.awaited else zero_slot
    }

    // A frame that stays needs this too, since code gets new instructions when it becomes old.
    frame.place.next = library.code(frame.code).starts[frame.place.position]
  }

  @uncounted.push(frame.code)
}

inline fn Judge.explain(edit self, frame: Frame, history: History, library: Library) {
  if library.executable(frame.code).is_old and @judge(frame, history, library) is not none {
    panic("a frame moves as soon as it can")
  }

  @uncounted.push(frame.code)
}

// Adds an old frame's verdict. If it can move, its new cells are left in `after`.
fn Judge.judge(edit self, frame: Frame, history: History, library: Library) -> Landing? {
  landing = @find_landing(frame, history, library) catch hitch {
    @verdicts.push(Verdict { code: frame.code, depth: frame.depth, hitch })
    return none
  }

  @verdicts.push(Verdict { code: frame.code, depth: frame.depth, hitch: none })
  landing
}

inline fn Judge.find_landing(edit self, frame: Frame, history: History, library: Library) -> Landing
    fails Hitch {
  code = library.code(frame.code)
  _ = find_route(frame.place.position, code.bytecode, code.plan)
  if code.plan.reopens_actions { @count_frames_above(library) }
  @after.grow_to(code.plan.sources.size, 0)
  @after.truncate(code.plan.sources.size)
  land(frame, history, @above, code.bytecode, code.plan, library.ranks, edit @after)
}

// A frame counts in the version that it's running, and in the current one.
fn Judge.count_frames_above(edit self, library: Library) {
  for id in @uncounted {
    @above.add_all(library.reach_of(id))
    if library.code(id).is_old { @above.add_all(library.reach_of(library.successor_of(id))) }
  }

  @uncounted.clear()
}
