// The calls in progress. Each is found from its id with one read, and an upgrade can tell which of
// them it may concern without reading any.

import ./bytecode { ScriptId }
import ./frames { Frame, Pool }
import ./growth { push_to_table }
import ./history { History }

// Whether any of the frames that are waiting in a call might move.
pub type Waiters =
  | settled  // Not before the next upgrade.
  | held     // One is held for an action, until a frame leaves or a one-time action is issued.
  | due      // They have to be judged at the next pause.

pub type Call {
  pub top: Frame,
  pub history: History = History.new(),
  pub waiters: Waiters = :settled,

  // How many calls have had this slot before, and where its trail is, if it has a call now.
  generation: u32 = 0,
  position: u32 = nowhere,
}

// Stands for a position or a depth that there isn't.
pub const nowhere = u32.max_value()

// What an upgrade needs to know, to pass a call by.
pub data Trail {
  slot: u32,
  top: ScriptId,

  // The signatures of all the scripts that have waited in the call.
  waited: u64 = 0,

  // No frame under this depth is on old code.
  lowest_old: u32 = nowhere,
}

// A call to look at, and the lowest of its frames that may be on old code.
pub data Visit { slot: u32, lowest: u32 }

pub type Calls {
  pub readonly slots: List<Call> = [],
  vacant: List<u32> = [],

  // One for each call. When a call ends, the last takes its place.
  trails: List<Trail> = [],
}

pub fn Calls.new() -> Calls { Calls {} }
pub fn Calls.size(self) -> Size { @trails.size }
pub fn Calls.at(self, slot: u32) -> edit Call { @slots[slot] }
pub fn Calls.id_at(self, slot: u32) -> u64 { (u64(@slots[slot].generation) << 32) | u64(slot) }

// Returns the slot of the call with this id, if it's still in progress.
pub inline fn Calls.find(self, id: u64) -> u32? {
  slot = u32.wrap(id)
  @slots.prefetch(slot)  // Running it will need every cache line that it has.
  call = try @slots.get(slot)
  if u64(call.generation) == id >> 32 and call.position != nowhere { slot } else { none }
}

// Adds a call, and returns an id that no other has had.
pub fn Calls.add(edit self, take top: Frame, script: ScriptId) -> u64 {
  slot = @vacant.pop() else {
    push_to_table(edit @slots, Call { top: Frame { code: 0 } })
    u32(@slots.size - 1)
  }

  @slots[slot].top = top
  @slots[slot].position = u32(@trails.size)
  @trails.push(Trail { slot, top: script })
  @id_at(slot)
}

// Removes a call that has no waiting frames left.
pub fn Calls.remove(edit self, slot: u32) {
  Call { generation, position, .. } = @slots[slot]
  @trails.swap_remove(position)
  if @trails.get(position) is some(moved) { @slots[moved.slot].position = position }

  // A slot that has run out of ids isn't used again.
  @slots[slot] = Call { top: Frame { code: 0 } }
  @slots[slot].generation = generation.checked_add(1) else return
  @vacant.push(slot)
}

// Gives a call and its trail, to change together.
pub inline fn Calls.edit_call<R>(
  edit self,
  slot: u32,
  change: fn(edit Call, edit Trail) -> R,
) -> R {
  edit call = @slots[slot]
  change(edit call, edit @trails[call.position])
}

pub spec fn Call.is_same_call(self, other: Call) -> Bool {
  @generation == other.generation and @position == other.position
}

// Something has happened that may let a held frame go.
pub inline fn Call.stir(edit self) {
  if @waiters is :held { @waiters = :due }
}

pub inline fn Trail.enter(edit self, script: ScriptId) {
  @waited |= signature(@top)
  @top = script
}

// Has one bit in each half. Other scripts may share them, which only costs a needless visit.
inline fn signature(script: ScriptId) -> u64 {
  (u64(1) << (script % 32)) | (u64(1) << (32 + script % 31))
}

// Lists the calls that may have a frame on old code, now that these scripts have been replaced.
pub fn Calls.visits(self, replaced: [ScriptId], script_count: Size) -> List<Visit> {
  var is_replaced = List.filled(script_count, false), signatures: u64 = 0
  for script in replaced {
    is_replaced[script] = true
    signatures |= signature(script)
  }

  // Which calls are wanted can't be predicted, so each is stored, and the wanted ones are kept.
  var visits = List.filled(@trails.size, Visit { slot: 0, lowest: 0 }), count = 0
  for trail in @trails {
    shared = trail.waited & signatures
    may_have_waited = (u32.wrap(shared) != 0) & (shared >> 32 != 0)
    visits[count] = Visit {
      slot: trail.slot,
      lowest: if may_have_waited { 0 } else { trail.lowest_old },
    }

    count += Int(may_have_waited | is_replaced[trail.top] | (trail.lowest_old != nowhere))
  }

  visits.truncate(count)
  visits
}

// How many of a call's waiting frames the visit is for.
pub fn Visit.depth_in(self, call: Call) -> u32 { call.top.depth - min(@lowest, call.top.depth) }

pub const batch_size = 32

// Reads a batch of visits' frames into the cache, a level at a time, so that the waits overlap.
pub fn Calls.prefetch(self, visits: [Visit], first: Size, pool: Pool) {
  for visit in visits[first..].first_items(2 * batch_size) { @slots.prefetch(visit.slot) }

  // Each entry is a frame, and how many more are wanted under it.
  var wanted = [(u32(0), u32(0)); batch_size], count = 0
  for visit in visits[first..].first_items(batch_size) {
    call = @slots[visit.slot]
    wanted[count] = (call.top.below, visit.depth_in(call))
    count += Int(visit.depth_in(call) > 0)
  }

  while count > 0 {
    for (id, _) in wanted[..count] { pool.prefetch(id) }
    for at in 0..replace(edit count, 0) {
      (id, left) = wanted[at]
      wanted[count] = (pool.frame(id).below, left - 1)
      count += Int(left > 1)
    }
  }
}
