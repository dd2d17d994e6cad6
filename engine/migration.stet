// Applies the rules of moves.stet to a call's stack.

import ./action_set { ActionSet }
import ./bytecode { Cell, first_variable, zero_slot }
import ./calls { Call }
import ./frames { Cells, Frame, Pool, id_at }
import ./history { History }
import ./library { CodeId, Library }
import ./moves { Hitch, Landing, find_route, land }

// What became of a frame that was on old code. It moved unless there's a hitch.
pub data Verdict { code: CodeId, depth: u32, hitch: Hitch? }

// Judges one call's frames at a time, from the top down, since a frame that leaves its old version
// no longer holds those below for that version's actions. It's kept so that its lists are reused.
pub type Judge {
  // For the old frames of the latest call, from the top down.
  pub readonly verdicts: List<Verdict> = [],

  // The actions that the frames above could issue. Few moves could reopen any, so a frame's code
  // waits in `uncounted` until one could.
  above: ActionSet = ActionSet.new(),
  uncounted: List<CodeId> = [],

  // The cells that a frame will have in the current version.
  after: List<Cell> = [],
}

pub fn Judge.new() -> Judge { Judge {} }

// Moves each old frame that can move, among the top one and the `depth` that are under it. The
// caller has to release the code that they leave.
pub fn Judge.move_frames(
  edit self,
  edit call: Call,
  edit pool: Pool,
  depth: u32,
  library: Library,
) {
  proved require call.is_linked(pool) and depth <= call.top.depth
  claim call.is_linked(pool)
  claim call.top.owner == old call.top.owner and pool.spares_others(old pool, call.top.owner)

  @begin()
  @move(edit call.top, call.history, library)
  var id = call.top.below
  for done in 0..depth {
    spec at = call.top.depth - 1 - done

    invariant call.is_linked(pool) and pool.spares_others(old pool, call.top.owner)
    invariant id == id_at(call.under, call.top, at)

    edit frame = pool.frame(id)
    @move(edit frame, call.history, library)
    call.under = proof_only(call.under.with_item_at(at, frame))
    id = frame.below
  }
}

// Finds why each old frame is still there, among the top one and the `depth` that are under it.
pub fn Judge.find_hitches(edit self, call: Call, pool: Pool, depth: u32, library: Library) {
  @begin()
  @explain(call.top, call.history, library)
  var id = call.top.below
  for _ in 0..depth {
    @explain(pool.frame(id), call.history, library)
    id = pool.frame(id).below
  }
}

pub fn Judge.has_held_frame(self) -> Bool {
  @verdicts.any(verdict => verdict.hitch is some(:would_repeat(_)))
}

inline fn Judge.begin(edit self) {
  @verdicts.clear()
  @above.clear()
  @uncounted.clear()
}

inline fn Judge.move(edit self, edit frame: Frame, history: History, library: Library) {
  if library.executable(frame.code).is_old {
    if @judge(frame, history, library) is some(landing) {
      frame.code = library.successor_of(frame.code)
      frame.cells = Cells.new(@after.size, @after[first_variable..])
      frame.place.position = landing.position
      frame.place.awaited = landing.awaited else zero_slot
    }

    // A frame that stays needs this too, since code gets new instructions when it becomes old.
    frame.place.next = library.code(frame.code).starts[frame.place.position]
  }

  @uncounted.push(frame.code)
}

inline fn Judge.explain(edit self, frame: Frame, history: History, library: Library) {
  if library.executable(frame.code).is_old and @judge(frame, history, library) is not none {
    panic("a frame moves as soon as it can")
  }

  @uncounted.push(frame.code)
}

// Adds an old frame's verdict. If it can move, its new cells are left in `after`.
fn Judge.judge(edit self, frame: Frame, history: History, library: Library) -> Landing? {
  landing = @find_landing(frame, history, library) catch hitch {
    @verdicts.push(Verdict { code: frame.code, depth: frame.depth, hitch })
    return none
  }

  @verdicts.push(Verdict { code: frame.code, depth: frame.depth, hitch: none })
  landing
}

inline fn Judge.find_landing(edit self, frame: Frame, history: History, library: Library) -> Landing
    fails Hitch {
  code = library.code(frame.code)
  _ = find_route(frame.place.position, code.bytecode, code.plan)
  if code.plan.reopens_actions { @count_frames_above(library) }
  @after.grow_to(code.plan.sources.size, 0)
  @after.truncate(code.plan.sources.size)
  land(frame, history, @above, code.bytecode, code.plan, library.ranks, edit @after)
}

// A frame counts in the version that it's running, and in the current one.
fn Judge.count_frames_above(edit self, library: Library) {
  for id in @uncounted {
    @above.add_all(library.reach_of(id))
    if library.code(id).is_old { @above.add_all(library.reach_of(library.successor_of(id))) }
  }

  @uncounted.clear()
}
