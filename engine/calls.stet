// The calls in progress. Each is found from its id with one read, and an upgrade can tell whether
// it may concern one without reading its waiting frames.

part call_rules

must only panic explicitly

import bitset { BitSet }
import ./actions { Name }
import ./bytecode { Executable, ScriptId }
import ./frames { Frame, Pool, Under, codes_of, frame_id_at, too_many }
import ./growth { push_to_table }
import ./history { History }
import ./library { CodeId, Library }

// Names one call of the runtime with this number. No later call there gets the same id.
pub data CallId { number: u64, runtime: u32 = 0 }

// A host that gives its runtime no number isn't shown one.
pub CallId is Shown {
  fn text(self) -> Text {
    runtime = if @runtime == 0 { "" } else { ", runtime: {@runtime}" }
    "CallId \{ number: {@number}{runtime} }"
  }
}

// Whether any of the frames that are waiting in a call might move.
pub type Waiters =
  | settled  // Not before the next upgrade.
  | held     // One is held for an action, until a frame leaves or a one-time action is issued.
  | due      // They have to be judged at the next pause.

pub type Call {
  pub top: Frame,
  pub under: Under = proof_only([]),
  pub history: History = History.new(),
  pub waiters: Waiters = :settled,

  // Has a bit for each of the top frame's first checkpoints where it was held for an action, so
  // that a caller in a hold loop doesn't have their history searched at each turn.
  pub held_at: u16 = 0,

  // The signatures of all the scripts that have been waiting at one of the call's pauses.
  waited: u64 = 0,

  // How many calls have had this slot before, and whether it has one now.
  generation: u32 = 0,
  is_in_progress: Bool = false,
}

// Stands for a depth that no frame has.
pub const nowhere = u32.max_value()

// A call to look at, and the lowest of its frames that may be on old code.
pub data Visit { slot: u32, lowest: u32 }

pub type Calls {
  pub readonly runtime: u32,
  pub readonly slots: List<Call> = [],
  vacant: List<u32> = [],

  // The calls in the order of a report, and where each slot's is. When a call ends, the last takes
  // its place.
  order: List<Visit> = [],
  positions: List<u32> = [],
}

pub fn Calls.new(runtime: u32) -> Calls { Calls { runtime } }
pub fn Calls.size(self) -> Size { @order.size }

pub fn Calls.at(self, slot: u32) -> edit Call {
  require slot < @slots.size

  @slots[slot]
}

pub fn Calls.id_at(self, slot: u32) -> CallId {
  proved require slot < @slots.size

  CallId { number: (u64(@slots[slot].generation) << 32) | u64(slot), runtime: @runtime }
}

// Returns the slot of the call with this id, if it's still in progress.
pub inline fn Calls.find(self, id: CallId) -> u32? {
  if id.runtime != @runtime { return none }
  slot = u32.wrap(id.number)
  @slots.prefetch(slot)  // Running it will need every cache line that it has.
  call = try @slots.get(slot)
  if u64(call.generation) == id.number >> 32 and call.is_in_progress { slot } else { none }
}

// Adds a call, and returns an id that no other has had.
pub fn Calls.add(edit self, take top: Frame) -> CallId {
  proved require @is_consistent()
  claim @is_consistent()

  spec added = u32.wrap(result.number)
  claim @find(result) == added
    and not (old self).has_call_in(added)
    and not (old self).is_spent(result)
  claim identical(@slots[added].top, Frame { ..top, owner: proof_only(added) })
    and @slots[added].is_blank()
  claim @differs_only_at(old self, added)
  claim every id: CallId {
    if (old self).is_spent(id) { @is_spent(id) }
  }

  slot = @vacant.pop() else {
    push_to_table(edit @slots, Call { top: Frame { code: 0 } })
    @positions.push(0)
    u32.of(@slots.size - 1) else too_many()
  }

  top.owner = proof_only(Int(slot))
  @slots[slot].top = top
  @slots[slot].is_in_progress = true
  @positions[slot] = u32.of(@order.size) else too_many()
  @order.push(Visit { slot, lowest: nowhere })
  @id_at(slot)
}

// Removes a call that has no waiting frames left.
pub fn Calls.remove(edit self, slot: u32) {
  proved require @is_consistent() and @has_call_in(slot)
  claim @is_consistent()
  claim @is_without(old self, slot)

  position = @positions[slot]
  @order.swap_remove(position)
  if @order.get(position) is some(moved) { @positions[moved.slot] = position }

  // A slot that has run out of ids isn't used again.
  generation = @slots[slot].generation
  @slots[slot] = Call { top: Frame { code: 0 } }
  @slots[slot].generation = generation.checked_add(1) else return
  @vacant.push(slot)
}

// Copies the top frame and the `depth` that are under it, outermost first.
pub fn Call.upper_frames(self, pool: Pool, depth: u32) -> List<Frame> {
  proved require @is_linked(pool) and depth <= @top.depth
  claim identical(result, @frames()[@top.depth - depth..])

  var frames: List<Frame> = [@top]
  for done in 0..depth { frames.push(pool.frame(frames[done].below)) }

  frames.reverse()
  frames
}

// For each code, the positions that frames are at.
pub fn Calls.occupied(self, pool: Pool, code_count: Size) -> List<BitSet> {
  proved require every call in @slots {
    if call.is_in_progress {
      call.is_linked(pool) and every frame in call.frames() { frame.code < code_count }
    }
  }

  claim result.size == code_count
  claim every call in @slots {
    if call.is_in_progress { are_marked(call.frames(), result) }
  }

  var found = List.filled(code_count, BitSet.new())
  for slot, call in @slots {
    if not call.is_in_progress { continue }
    found[call.top.code].add(call.top.place.position)
    var id = call.top.below
    for passed in 0..call.top.depth {
      spec at = call.top.depth - 1 - passed

      invariant found.size == code_count and every done in @slots[..slot] {
        if done.is_in_progress { are_marked(done.frames(), found) }
      }

      invariant id == frame_id_at(call.under, call.top, at)
        and are_marked(call.frames()[at + 1..], found)

      frame = pool.frame(id)
      found[frame.code].add(frame.place.position)
      id = frame.below
    }
  }

  found
}

pub inline fn Call.is_held_at(self, index: u32) -> Bool {
  index < 16 and @held_at & (1 << index) != 0
}

pub inline fn Call.note_held_at(edit self, index: u32) {
  claim every each: u32 {
    if @is_held_at(each) { each == index or (old self).is_held_at(each) }
  }

  if index < 16 { @held_at |= 1 << index }
}

// Something has happened that may let a held frame go.
pub inline fn Call.stir(edit self) {
  @held_at = 0
  if @waiters is :held { @waiters = :due }
}

// A frame in this code will be waiting for another at the next pause.
pub inline fn Call.note_waiting(edit self, code: Executable) {
  claim @has_noted(code.script)
  claim every script: ScriptId {
    if (old self).has_noted(script) { @has_noted(script) }
  }

  @waited = with_signature(@waited, code.script)
  @held_at = 0
  if code.is_old { @waiters = :due }
}

// Has one bit in each half. Other scripts may share them, which only costs a needless visit.
inline fn signature(script: ScriptId) -> u64 {
  (u64(1) << (script % 32)) | (u64(1) << (32 + script % 31))
}

// Lists the calls that had a frame on old code after the last upgrade.
pub fn Calls.behind(self) -> List<Visit> {
  proved require @is_consistent()
  claim are_apart(result)
  claim every visit in result {
    @has_call_in(visit.slot) and visit.lowest == @lowest_of(visit.slot)
  }

  claim every slot in 0..@slots.size { @lowest_of(slot) == nowhere or is_visited(result, slot) }

  // Which calls are wanted can't be predicted, so each is stored, and the wanted ones are kept.
  var visits = copy @order, count = 0
  for at, visit in @order {
    invariant count <= at
      and visits.size == @order.size
      and visits[..count] == @order[..at].filter(each => each.lowest != nowhere)

    visits[count] = visit
    count += Int(visit.lowest != nowhere)
  }

  visits.truncate(count)
  visits
}

// Lists those too, along with any that may be in a script that has just been replaced.
pub fn Calls.maybe_behind(self, replaced: [ScriptId], executables: [Executable]) -> List<Visit> {
  proved require @is_consistent()
    and every slot, call in @slots { call.top.code < executables.size or not @has_call_in(slot) }
  claim are_apart(result) and @are_covered_by(result, replaced, executables)

  signatures = signatures_of(replaced)
  var visits = copy @order, count = 0
  for at, visit in @order {
    invariant every kept in visits[..count] {
      @has_call_in(kept.slot)
        and @positions[kept.slot] < at
        and kept.lowest <= @lowest_after(kept.slot, replaced)
    }

    invariant every done in @order[..at] {
      if @is_concerned(done.slot, replaced, executables) { is_visited(visits[..count], done.slot) }
    }

    call = @slots[visit.slot]
    lowest = if may_overlap(call.waited, signatures) { 0 } else { visit.lowest }
    visits[count] = Visit { ..visit, lowest }
    count += Int((lowest != nowhere) | executables[call.top.code].is_old)
  }

  visits.truncate(count)
  visits
}

fn signatures_of(scripts: [ScriptId]) -> u64 {
  claim every script in scripts { has_signature(result, script) }

  var signatures: u64 = 0
  for script in scripts { signatures = with_signature(signatures, script) }
  signatures
}

inline fn with_signature(signatures: u64, script: ScriptId) -> u64 {
  claim every each: ScriptId {
    if each == script or has_signature(signatures, each) { has_signature(result, each) }
  }

  signatures | signature(script)
}

inline fn may_overlap(a: u64, b: u64) -> Bool {
  claim every script: ScriptId {
    if has_signature(a, script) and has_signature(b, script) { result }
  }

  (u32.wrap(a & b) != 0) & ((a & b) >> 32 != 0)
}

pub fn Calls.set_lowest_old(edit self, slot: u32, depth: u32?) {
  proved require @is_consistent() and @has_call_in(slot)
  claim @is_consistent() and @lowest_of(slot) == (depth else nowhere)
  claim every other in 0..@slots.size {
    other == slot or @lowest_of(other) == (old self).lowest_of(other)
  }

  @order[@positions[slot]].lowest = depth else nowhere
}

// How many of a call's waiting frames the visit is for.
pub fn Visit.depth_in(self, call: Call) -> u32 { call.top.depth - min(@lowest, call.top.depth) }

pub const batch_size = 32

// Reads a batch of visits' frames into the cache, a level at a time, so that the waits overlap.
pub fn Calls.prefetch(self, visits: [Visit], first: Size, pool: Pool) {
  proved require first <= visits.size and every visit in visits { visit.slot < @slots.size }

  for visit in visits[first..].first_items(2 * batch_size) { @slots.prefetch(visit.slot) }

  // Each entry is a frame, and how many more are wanted under it.
  var wanted = [(u32(0), u32(0)); batch_size], count = 0
  for visit in visits[first..].first_items(batch_size) {
    call = @slots[visit.slot]
    wanted[count] = (call.top.below, visit.depth_in(call))
    count += Int(visit.depth_in(call) > 0)
  }

  while count > 0 {
    for (id, _) in wanted[..count] { pool.prefetch(id) }
    for at in 0..replace(edit count, 0) {
      (id, left) = wanted[at]
      wanted[count] = (pool.below(id), left - 1)
      count += Int(left > 1)
    }
  }
}
