// The terms that claims use of calls. None of this is built.

part of calls

// This can't be a claim on the type, since `at` lends out a whole call.
pub spec fn Calls.is_consistent(self) -> Bool {
  @positions.size == @slots.size
    and @slots.size <= 1 << 32
    and (every position, visit in @order {
      @has_call_in(visit.slot) and @positions[visit.slot] == position
    })
    and (every slot, call in @slots {
      if call.is_in_progress { @order.get(@positions[slot])?.slot == slot } else { call.is_blank() }
    })
    and every j, slot in @vacant {
      slot < @slots.size and not @has_call_in(slot) and every i in 0..j { @vacant[i] != slot }
    }
}

pub spec fn Calls.has_call_in(self, slot: Int) -> Bool {
  @slots.get(slot) is some(call) and call.is_in_progress
}

// Whether no call has this id, and none ever will.
pub spec fn Calls.is_spent(self, id: CallId) -> Bool {
  if id.runtime != @runtime { return true }
  slot = u32.wrap(id.number)
  call = @slots.get(slot) else return false
  call.generation > id.number >> 32 or not (call.is_in_progress or @vacant.has(slot))
}

// Whether the call in a slot has ended for good, and the others are as they were.
pub spec fn Calls.is_without(self, before: Calls, slot: u32) -> Bool {
  @differs_only_at(before, slot)
    and @slots.size == before.slots.size
    and not @has_call_in(slot)
    and every id: CallId {
      if before.is_spent(id) or before.find(id) == slot { @is_spent(id) }
    }
}

// Whether the same calls are in progress, each with the same history.
pub spec fn Calls.has_same_pasts(self, before: Calls) -> Bool {
  @runtime == before.runtime
    and @slots.size == before.slots.size
    and @vacant == before.vacant
    and every slot, call in @slots {
      call.is_same_call(before.slots[slot]) and identical(call.history, before.slots[slot].history)
    }
}

// Outermost first.
pub spec fn Call.frames(self) -> [Frame] { @under + [@top] }

pub spec fn Call.is_linked(self, pool: Pool) -> Bool {
  pool.holds(@under, @top) and @top.depth == @under.size
}

// Whether this is as a call begins, apart from its top frame.
pub spec fn Call.is_blank(self) -> Bool {
  @under.size == 0
    and @waiters is :settled
    and not @history.is_waiting()
    and @history.issued == 0
    and every name: Name { not @history.has_issued(name) }
}

pub spec fn Call.is_same_call(self, other: Call) -> Bool {
  @generation == other.generation and @is_in_progress == other.is_in_progress
}

pub spec fn Call.codes(self) -> [CodeId] { codes_of(@under) + [@top.code] }

// Whether each frame could carry on, and an upgrade would think to look at it.
pub spec fn Call.is_in(self, library: Library) -> Bool {
  library.can_run(@top)
    and @has_noted_all(library)
    and every frame in @under { library.can_run(frame) }
}

pub proof fn Call.stays_in(self, library: Library, before: Library) {
  require @is_in(before), library.has_same(before, @codes())
  claim @is_in(library)
}

pub spec fn Call.has_noted_all(self, library: Library) -> Bool {
  every frame in @under { has_signature(@waited, library.script_of(frame.code)) }
}

pub spec fn Call.has_noted(self, script: ScriptId) -> Bool { has_signature(@waited, script) }

spec fn has_signature(signatures: u64, script: ScriptId) -> Bool {
  opaque
  signatures & signature(script) == signature(script)
}

// None of the call's frames below this depth was on old code after the last upgrade.
pub spec fn Calls.lowest_of(self, slot: Int) -> Int {
  if @has_call_in(slot)
      and @positions.get(slot) is some(position)
      and @order.get(position) is some(visit) {
    visit.lowest
  } else {
    nowhere
  }
}

// The same, once some scripts have been replaced, and leaving aside the top frame.
pub spec fn Calls.lowest_after(self, slot: Int, replaced: [ScriptId]) -> Int {
  if @slots.get(slot) is some(call) and any script in replaced { call.has_noted(script) } {
    0
  } else {
    @lowest_of(slot)
  }
}

// Whether the visits go to every call that an upgrade concerns, and go deep enough.
pub spec fn Calls.are_covered_by(
  self,
  visits: [Visit],
  replaced: [ScriptId],
  executables: [Executable],
) -> Bool {
  (every visit in visits {
    @has_call_in(visit.slot) and visit.lowest <= @lowest_after(visit.slot, replaced)
  })
    and every slot in 0..@slots.size {
      if @has_call_in(slot) and @is_concerned(slot, replaced, executables) {
        is_visited(visits, slot)
      }
    }
}

spec fn Calls.is_concerned(
  self,
  slot: Int,
  replaced: [ScriptId],
  executables: [Executable],
) -> Bool {
  @lowest_after(slot, replaced) != nowhere
    or (@slots.get(slot) is some(call)
      and executables.get(call.top.code) is some(code)
      and code.is_old)
}

pub spec fn are_apart(visits: [Visit]) -> Bool {
  every j, visit in visits {
    every i in 0..j { visits[i].slot != visit.slot }
  }
}

pub spec fn is_visited(visits: [Visit], slot: Int) -> Bool {
  any visit in visits { visit.slot == slot }
}

pub spec fn Calls.codes_at(self, slot: Int) -> [CodeId] {
  if @has_call_in(slot) { @slots[slot].codes() } else { [] }
}

// How many frames are in some code, among the calls in the first `slot_count` slots.
pub spec fn Calls.frames_among(self, slot_count: Int, id: CodeId) -> Int {
  claim result >= 0

  if slot_count <= 0 { return 0 }
  @frames_among(slot_count - 1, id) + @codes_at(slot_count - 1).count_of(id)
}

pub spec fn Calls.frames_in(self, id: CodeId) -> Int { @frames_among(@slots.size, id) }

// Whether one slot has been filled, edited or emptied, and the rest are as they were.
pub spec fn Calls.differs_only_at(self, before: Calls, slot: Int) -> Bool {
  0 <= slot <= before.slots.size
    and @slots.size == max(before.slots.size, slot + 1)
    and (every other, call in before.slots { other == slot or identical(@slots[other], call) })
    and every other in 0..@slots.size {
      if @has_call_in(other) { @lowest_of(other) == before.lowest_of(other) }
    }
}

pub proof fn Calls.counts_call(self, slot: Int) {
  claim every id: CodeId { @codes_at(slot).count_of(id) <= @frames_in(id) }
}

pub proof fn Calls.finds_counted(self, slot_count: Int, id: CodeId) {
  claim @frames_among(slot_count, id) == 0 or any slot in 0..slot_count { @codes_at(slot).has(id) }

  if slot_count > 0 { @finds_counted(slot_count - 1, id) }
}

pub proof fn Calls.ids_are_slots(self) {
  require @is_consistent()
  claim every slot: u32 {
    if @has_call_in(slot) {
      every id: CallId { (@find(id) == slot) == (id == @id_at(slot)) }
    }
  }
}

pub proof fn Calls.counts_change(self, before: Calls, slot: Int) {
  require @differs_only_at(before, slot)
  claim every id: CodeId {
    @frames_in(id)
      == before.frames_in(id) - before.codes_at(slot).count_of(id) + @codes_at(slot).count_of(id)
  }

  prove every id: CodeId {
    @frames_in(id)
      == before.frames_in(id) - before.codes_at(slot).count_of(id) + @codes_at(slot).count_of(id)
  } by {
    @changes_among(@slots.size, before, slot, id)
  }
}

proof fn Calls.changes_among(self, slot_count: Int, before: Calls, slot: Int, id: CodeId) {
  require @differs_only_at(before, slot)
  claim @frames_among(slot_count, id) - before.frames_among(slot_count, id)
    == if slot < slot_count {
      @codes_at(slot).count_of(id) - before.codes_at(slot).count_of(id)
    } else {
      0
    }

  if slot_count > 0 { @changes_among(slot_count - 1, before, slot, id) }
}

spec fn are_marked(frames: [Frame], occupied: [BitSet]) -> Bool {
  every frame in frames {
    occupied.get(frame.code) is some(positions) and positions.has(frame.place.position)
  }
}
