// The calls in progress. Each is found from its id with one read, and an upgrade can tell whether
// it may concern one without reading its waiting frames.

import ./actions { Name }
import ./bytecode { Executable, ScriptId }
import ./frames { Frame, Pool, Under }
import ./growth { push_to_table }
import ./history { History }

// Whether any of the frames that are waiting in a call might move.
pub type Waiters =
  | settled  // Not before the next upgrade.
  | held     // One is held for an action, until a frame leaves or a one-time action is issued.
  | due      // They have to be judged at the next pause.

pub type Call {
  pub top: Frame,
  pub under: Under = proof_only([]),
  pub history: History = History.new(),
  pub waiters: Waiters = :settled,

  // Has a bit for each of the top frame's first checkpoints where it was held for an action, so
  // that a caller in a hold loop doesn't have their history searched at each turn.
  pub held_at: u16 = 0,

  // The signatures of all the scripts that have been waiting at one of the call's pauses.
  waited: u64 = 0,

  // How many calls have had this slot before, and whether it has one now.
  generation: u32 = 0,
  is_in_progress: Bool = false,
}

// Stands for a depth that no frame has.
const nowhere = u32.max_value()

// A call to look at, and the lowest of its frames that may be on old code.
pub data Visit { slot: u32, lowest: u32 }

pub type Calls {
  pub readonly slots: List<Call> = [],
  vacant: List<u32> = [],

  // The calls in the order of a report, and where each slot's is. When a call ends, the last takes
  // its place.
  order: List<Visit> = [],
  positions: List<u32> = [],
}

// This can't be a claim on the type, since `at` lends out a whole call.
pub spec fn Calls.is_consistent(self) -> Bool {
  @positions.size == @slots.size
    and @slots.size <= 1 << 32
    and (every position, visit in @order {
      @has_call_in(visit.slot) and @positions[visit.slot] == position
    })
    and (every slot, call in @slots {
      if call.is_in_progress { @order.get(@positions[slot])?.slot == slot } else { call.is_blank() }
    })
    and every j, slot in @vacant {
      slot < @slots.size and not @has_call_in(slot) and every i in 0..j { @vacant[i] != slot }
    }
}

pub fn Calls.new() -> Calls { Calls {} }
pub fn Calls.size(self) -> Size { @order.size }
pub fn Calls.at(self, slot: u32) -> edit Call { @slots[slot] }
pub fn Calls.id_at(self, slot: u32) -> u64 { (u64(@slots[slot].generation) << 32) | u64(slot) }

pub spec fn Calls.has_call_in(self, slot: Int) -> Bool {
  @slots.get(slot) is some(call) and call.is_in_progress
}

// Whether no call has this id, and none ever will.
pub spec fn Calls.is_spent(self, id: u64) -> Bool {
  slot = u32.wrap(id)
  call = @slots.get(slot) else return false
  call.generation > id >> 32 or not (call.is_in_progress or @vacant.has(slot))
}

// Returns the slot of the call with this id, if it's still in progress.
pub inline fn Calls.find(self, id: u64) -> u32? {
  slot = u32.wrap(id)
  @slots.prefetch(slot)  // Running it will need every cache line that it has.
  call = try @slots.get(slot)
  if u64(call.generation) == id >> 32 and call.is_in_progress { slot } else { none }
}

// Adds a call, and returns an id that no other has had.
pub fn Calls.add(edit self, take top: Frame) -> u64 {
  proved require @is_consistent()
  claim @is_consistent()

  spec added = u32.wrap(result)
  claim @find(result) == added
    and not (old self).has_call_in(added)
    and not (old self).is_spent(result)
  claim identical(@slots[added].top, Frame { ..top, owner: proof_only(added) })
    and @slots[added].is_blank()
  claim @slots.size == max(old @slots.size, added + 1) and added <= old @slots.size
  claim every slot, call in old @slots { slot == added or identical(@slots[slot], call) }
  claim every id: u64 {
    if (old self).is_spent(id) { @is_spent(id) }
  }

  slot = @vacant.pop() else {
    push_to_table(edit @slots, Call { top: Frame { code: 0 } })
    @positions.push(0)
    u32(@slots.size - 1)
  }

  top.owner = proof_only(Int(slot))
  @slots[slot].top = top
  @slots[slot].is_in_progress = true
  @positions[slot] = u32(@order.size)
  @order.push(Visit { slot, lowest: nowhere })
  @id_at(slot)
}

// Removes a call that has no waiting frames left.
pub fn Calls.remove(edit self, slot: u32) {
  proved require @is_consistent() and @has_call_in(slot)
  claim @is_consistent()
  claim @is_without(old self, slot)

  position = @positions[slot]
  @order.swap_remove(position)
  if @order.get(position) is some(moved) { @positions[moved.slot] = position }

  // A slot that has run out of ids isn't used again.
  generation = @slots[slot].generation
  @slots[slot] = Call { top: Frame { code: 0 } }
  @slots[slot].generation = generation.checked_add(1) else return
  @vacant.push(slot)
}

// Whether the call in a slot has ended for good, and the others are as they were.
pub spec fn Calls.is_without(self, before: Calls, slot: u32) -> Bool {
  @slots.size == before.slots.size
    and not @has_call_in(slot)
    and (every other, call in before.slots { other == slot or identical(@slots[other], call) })
    and every id: u64 {
      if before.is_spent(id) or before.find(id) == slot { @is_spent(id) }
    }
}

// Whether the same calls are in progress, each with the same history.
pub spec fn Calls.has_same_pasts(self, before: Calls) -> Bool {
  @slots.size == before.slots.size and @vacant == before.vacant and every slot, call in @slots {
    call.is_same_call(before.slots[slot]) and identical(call.history, before.slots[slot].history)
  }
}

// Outermost first.
pub spec fn Call.frames(self) -> [Frame] { @under + [@top] }

pub spec fn Call.is_linked(self, pool: Pool) -> Bool {
  pool.holds(@under, @top) and @top.depth == @under.size
}

// Whether this is as a call begins, apart from its top frame.
pub spec fn Call.is_blank(self) -> Bool {
  @under.size == 0
    and not @history.is_waiting()
    and @history.issued == 0
    and every name: Name { not @history.has_issued(name) }
}

pub spec fn Call.is_same_call(self, other: Call) -> Bool {
  @generation == other.generation and @is_in_progress == other.is_in_progress
}

// Something has happened that may let a held frame go.
pub inline fn Call.stir(edit self) {
  @held_at = 0
  if @waiters is :held { @waiters = :due }
}

// A frame in this code will be waiting for another at the next pause.
pub inline fn Call.note_waiting(edit self, code: Executable) {
  @waited |= signature(code.script)
  @held_at = 0
  if code.is_old { @waiters = :due }
}

// Has one bit in each half. Other scripts may share them, which only costs a needless visit.
inline fn signature(script: ScriptId) -> u64 {
  (u64(1) << (script % 32)) | (u64(1) << (32 + script % 31))
}

// Lists the calls that had a frame on old code after the last upgrade.
pub fn Calls.behind(self) -> List<Visit> {
  proved require @is_consistent()
  claim every visit in result { @has_call_in(visit.slot) }

  wanted_visits(@order, visit => (visit, visit.lowest != nowhere))
}

// Lists those too, along with any that may be in a script that has just been replaced.
pub fn Calls.maybe_behind(self, replaced: [ScriptId], executables: [Executable]) -> List<Visit> {
  proved require @is_consistent()
  claim every visit in result { @has_call_in(visit.slot) }

  var signatures: u64 = 0
  for script in replaced { signatures |= signature(script) }
  wanted_visits(@order, visit => {
    call = @slots[visit.slot]
    shared = call.waited & signatures
    may_have_waited = (u32.wrap(shared) != 0) & (shared >> 32 != 0)
    lowest = if may_have_waited { 0 } else { visit.lowest }
    (Visit { ..visit, lowest }, (lowest != nowhere) | executables[call.top.code].is_old)
  })
}

// Which calls are wanted can't be predicted, so each is stored, and the wanted ones are kept.
fn wanted_visits(order: [Visit], examine: fn(Visit) -> (Visit, Bool)) -> List<Visit> {
  var visits = copy order, count = 0
  for entry in order {
    (visit, is_wanted) = examine(entry)
    visits[count] = visit
    count += Int(is_wanted)
  }

  visits.truncate(count)
  visits
}

pub fn Calls.set_lowest_old(edit self, slot: u32, depth: u32?) {
  @order[@positions[slot]].lowest = depth else nowhere
}

// How many of a call's waiting frames the visit is for.
pub fn Visit.depth_in(self, call: Call) -> u32 { call.top.depth - min(@lowest, call.top.depth) }

pub const batch_size = 32

// Reads a batch of visits' frames into the cache, a level at a time, so that the waits overlap.
pub fn Calls.prefetch(self, visits: [Visit], first: Size, pool: Pool) {
  for visit in visits[first..].first_items(2 * batch_size) { @slots.prefetch(visit.slot) }

  // Each entry is a frame, and how many more are wanted under it.
  var wanted = [(u32(0), u32(0)); batch_size], count = 0
  for visit in visits[first..].first_items(batch_size) {
    call = @slots[visit.slot]
    wanted[count] = (call.top.below, visit.depth_in(call))
    count += Int(visit.depth_in(call) > 0)
  }

  while count > 0 {
    for (id, _) in wanted[..count] { pool.prefetch(id) }
    for at in 0..replace(edit count, 0) {
      (id, left) = wanted[at]
      wanted[count] = (pool.frame(id).below, left - 1)
      count += Int(left > 1)
    }
  }
}
