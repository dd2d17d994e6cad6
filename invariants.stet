// What holds of a runtime between its host's requests, and partway through one. None of this is
// built.

part of callflow

// Whether the frames, the code and the bookkeeping agree with each other.
spec fn Engine.keeps(self, calls: Calls) -> Bool {
  @links(calls)
    and @library.covers([])
    and (every slot, call in calls.slots {
      if calls.has_call_in(slot) {
        call.is_in(@library)
          and is_watched(call, call.top.code, @library)
          and is_current_below(calls.lowest_of(slot), call.codes(), @library)
      }
    })
    and every id: CodeId {
      if @library.is_old(id) { @library.frames_in(id) == calls.frames_in(id) }
    }
}

// Whether no frame is on old code that could move.
spec fn Engine.has_caught_up(self, calls: Calls) -> Bool {
  every slot, call in calls.slots {
    if calls.has_call_in(slot) { has_caught_up(call, @library) }
  }
}

// Whether each call's frames are its own.
spec fn Engine.links(self, calls: Calls) -> Bool {
  calls.is_consistent()
    and @pool.is_consistent()
    and @machine.is_idle()
    and every slot, call in calls.slots {
      if calls.has_call_in(slot) { call.is_linked(@pool) and call.top.owner == slot }
    }
}

spec fn is_current_below(lowest: Int, codes: [CodeId], library: Library) -> Bool {
  every depth, id in codes { depth >= lowest or not library.is_old(id) }
}

// What's left of `keeps` and `has_caught_up`, just after some scripts have changed.
spec fn are_left_behind(calls: Calls, changed: [ScriptId], library: Library) -> Bool {
  every slot, call in calls.slots {
    if calls.has_call_in(slot) {
      call.waiters is not :due
        and call.has_noted_all(library)
        and every depth, frame in call.frames() {
          library.can_judge(frame)
            and (depth >= calls.lowest_of(slot)
              or not library.is_old(frame.code)
              or changed.has(library.script_of(frame.code)))
        }
    }
  }
}

// A call that isn't visited has no frame on old code.
proof fn visits_suffice(
  visits: [Visit],
  calls: Calls,
  changed: [ScriptId],
  library: Library,
  before: Library,
) {
  require are_left_behind(calls, changed, before), library.grows_from(before, [])
  require calls.are_covered_by(visits, changed, before.executables)
  require every slot, call in calls.slots {
    call.top.depth == call.under.size or not calls.has_call_in(slot)
  }

  claim every visit in visits {
    calls.has_call_in(visit.slot) and is_due(calls.slots[visit.slot], visit, library)
  }

  claim every slot in 0..calls.slots.size {
    is_visited(visits, slot) or is_counted(calls, slot, [], library)
  }

  prove are_left_behind(calls, changed, library)
  prove every slot, call in calls.slots {
    if calls.has_call_in(slot) and not is_visited(visits, slot) {
      call.is_in(library) and every frame in call.frames() { not library.is_old(frame.code) }
    }
  }
}

// Whether a visit will come to each of the call's old frames.
spec fn is_due(call: Call, visit: Visit, library: Library) -> Bool {
  call.has_noted_all(library)
    and (every frame in call.frames() { library.can_judge(frame) })
    and is_current_below(min(visit.lowest, call.top.depth), call.codes(), library)
}

// Whether an upgrade is done with a slot, and has counted its old frames as these.
spec fn is_counted(calls: Calls, slot: Int, codes: [CodeId], library: Library) -> Bool {
  (every id: CodeId {
    if library.is_old(id) { codes.count_of(id) == calls.codes_at(slot).count_of(id) }
  })
    and if calls.has_call_in(slot) {
      calls.slots[slot].is_in(library)
        and is_watched(calls.slots[slot], calls.slots[slot].top.code, library)
        and has_caught_up(calls.slots[slot], library)
        and is_current_below(calls.lowest_of(slot), calls.codes_at(slot), library)
    }
}

proof fn counts_agree(calls: Calls, counted: [List<CodeId>], library: Library) {
  require every slot, codes in counted { is_counted(calls, slot, codes, library) }
  claim every id: CodeId {
    if library.is_old(id) {
      counted.sum(codes => codes.count_of(id)) == calls.frames_among(counted.size, id)
    }
  }

  if counted.size > 0 { counts_agree(calls, counted[..counted.size - 1], library) }
}

spec fn Engine.is_running(self, call: Call) -> Bool {
  @machine.is_running(call, @pool, @library) and @library.covers(@machine.codes(call))
}

spec fn Engine.has_paused(self, call: Call) -> Bool { @is_running(call) and @machine.is_idle() }

// Whether only one call has been touched, and the old frames that it has lost have been released.
spec fn Engine.follows(self, call: Call, before: Engine, was: Call) -> Bool {
  call.top.owner == was.top.owner
    and @pool.spares_others(before.pool, call.top.owner)
    and @library.has_released(before.library, before.machine.codes(was), @machine.codes(call))
}

proof fn Engine.lends(self, calls: Calls, slot: u32) {
  require @keeps(calls), calls.has_call_in(slot)
  claim @has_paused(calls.slots[slot]) and @machine.codes(calls.slots[slot]) == calls.codes_at(slot)

  calls.counts_call(slot)
}

// Starting, running or ending one call leaves the others as they were, along with their code.
proof fn Engine.still_keeps(self, calls: Calls, before: Engine, was: Calls, slot: u32) {
  require before.keeps(was), calls.is_consistent(), calls.differs_only_at(was, slot)
  require @machine.is_idle(), @pool.is_consistent(), @pool.spares_others(before.pool, slot)
  require @library.covers([]),
    @library.has_released(before.library, was.codes_at(slot), calls.codes_at(slot))
  require if calls.has_call_in(slot) {
    @has_paused(calls.slots[slot]) and calls.slots[slot].top.owner == slot
  }

  claim @keeps(calls) and @spares_caught_up(calls, before, was, slot)

  counts_still_agree(calls, was, slot, @library, before.library)
  prove every other, call in calls.slots {
    if calls.has_call_in(other) and other != slot { is_undisturbed(call, @library, before.library) }
  } by {
    if calls.has_call_in(other) and other != slot {
      keeps_code_of(calls, other, @library, before.library)
      stays_undisturbed(call, @library, before.library)
    }
  }
}

// These two keep the search for that proof short, which `stet add` has to make again.
proof fn counts_still_agree(
  calls: Calls,
  was: Calls,
  slot: Int,
  library: Library,
  before: Library,
) {
  require calls.differs_only_at(was, slot)
  require every id in calls.codes_at(slot) { library.loaded(id) is not none }
  require library.has_released(before, was.codes_at(slot), calls.codes_at(slot))
  require every id: CodeId {
    if before.is_old(id) { before.frames_in(id) == was.frames_in(id) }
  }

  claim every id: CodeId {
    if before.is_old(id) { library.frames_in(id) == calls.frames_in(id) }
  }

  calls.counts_change(was, slot)
}

proof fn keeps_code_of(calls: Calls, slot: Int, library: Library, before: Library) {
  require calls.has_call_in(slot), library.is_left_from(before)
  require every id: CodeId {
    if before.is_old(id) { library.frames_in(id) == calls.frames_in(id) }
  }

  claim library.has_same(before, calls.slots[slot].codes())

  calls.counts_call(slot)
}

spec fn Engine.spares_caught_up(self, calls: Calls, before: Engine, was: Calls, slot: u32) -> Bool {
  every other, call in calls.slots {
    if calls.has_call_in(other)
        and other != slot
        and has_caught_up(was.slots.get(other) else call, before.library) {
      has_caught_up(call, @library)
    }
  }
}

spec fn is_undisturbed(call: Call, library: Library, before: Library) -> Bool {
  call.is_in(library)
    and is_watched(call, call.top.code, library)
    and (has_caught_up(call, library) or not has_caught_up(call, before))
    and library.has_same(before, call.codes())
}

proof fn stays_undisturbed(call: Call, library: Library, before: Library) {
  require call.is_in(before), is_watched(call, call.top.code, before)
  require library.is_part_of(before), library.has_same(before, call.codes())
  claim is_undisturbed(call, library, before)

  freeing_keeps_watch(call, call.top.code, library, before)
}

// Dropping scripts or names that no call needs leaves every call as it was.
proof fn Engine.keeps_with_less(self, calls: Calls, before: Engine) {
  require before.keeps(calls), before.has_caught_up(calls)
  require identical(self, Engine { ..before, library: @library })
  require @library.is_part_of(before.library), @library.has_same_old_code(before.library)
  require every slot in 0..calls.slots.size {
    @library.has_same(before.library, calls.codes_at(slot))
  }

  claim @keeps(calls) and @has_caught_up(calls)

  prove every slot, call in calls.slots {
    if calls.has_call_in(slot) { is_undisturbed(call, @library, before.library) }
  } by {
    stays_undisturbed(call, @library, before.library)
  }
}

proof fn Runtime.keeps_pasts(self, before: Runtime) {
  require @calls.has_same_pasts(before.calls),
    @engine.library.names.extends(before.engine.library.names)
  claim every id: CallId {
    every name: Text { @has_had_once(id, name) == before.has_had_once(id, name) }
  }

  prove every id: CallId { @calls.find(id) == before.calls.find(id) }
}

spec fn Straggler.is_in(self, codes: [CodeId], library: Library) -> Bool {
  any id in codes { library.is_old_version(id, @script, @version) }
}

spec fn has_entry(found: [Straggler], call: CallId, id: CodeId, library: Library) -> Bool {
  any each in found {
    each.call == call and library.is_old_version(id, each.script, each.version)
  }
}

// Whether `found` is `before`, and then the old code among one call's `codes`.
spec fn adds_call(
  found: [Straggler],
  before: [Straggler],
  call: CallId,
  codes: [CodeId],
  library: Library,
) -> Bool {
  before.is_prefix_of(found)
    and (every each in found[before.size..] { each.call == call and each.is_in(codes, library) })
    and every id in codes {
      has_entry(found, call, id, library) or not library.is_old(id)
    }
}

// Whether `found` has just the old code in `stacks`, which has an entry for each slot.
spec fn lists(found: [Straggler], stacks: [List<CodeId>], calls: Calls, library: Library) -> Bool {
  (every each in found {
    calls.find(each.call) is some(slot) and slot < stacks.size and each.is_in(stacks[slot], library)
  })
    and every slot: u32 {
      if calls.has_call_in(slot) and slot < stacks.size {
        every id in stacks[slot] {
          has_entry(found, calls.id_at(slot), id, library) or not library.is_old(id)
        }
      }
    }
}

spec fn reports(found: [Straggler], calls: Calls, library: Library) -> Bool {
  (every each in found {
    calls.find(each.call) is some(slot) and each.is_in(calls.codes_at(slot), library)
  })
    and every slot: u32 {
      if calls.has_call_in(slot) {
        every id in calls.codes_at(slot) {
          has_entry(found, calls.id_at(slot), id, library) or not library.is_old(id)
        }
      }
    }
}

proof fn lists_more(
  found: [Straggler],
  before: [Straggler],
  stacks: [List<CodeId>],
  calls: Calls,
  slot: u32,
  codes: [CodeId],
  library: Library,
) {
  require calls.is_consistent(), calls.has_call_in(slot), slot < stacks.size, stacks[slot] == []
  require lists(before, stacks, calls, library),
    adds_call(found, before, calls.id_at(slot), codes, library)
  claim lists(found, stacks.with_item_at(slot, codes), calls, library)
}

proof fn lists_all(
  found: [Straggler],
  stacks: [List<CodeId>],
  calls: Calls,
  was: Calls,
  library: Library,
) {
  require lists(found, stacks, was, library),
    calls.has_same_pasts(was),
    stacks.size == calls.slots.size
  require every slot, codes in stacks { is_counted(calls, slot, codes, library) }
  claim reports(found, calls, library)

  prove every slot, codes in stacks {
    every id: CodeId {
      codes.has(id) == calls.codes_at(slot).has(id) or not library.is_old(id)
    }
  }
}

proof fn Runtime.reports_exactly(self, found: [Straggler]) {
  require reports(found, @calls, @engine.library)
  claim @is_reported_by(found)
}

proof fn Runtime.has_frames_in_old_code(self) {
  claim every id: CodeId {
    if @engine.library.loaded(id) is some(code) and code.is_old {
      any call: CallId { @has_old_frame(call, code.name, code.version) }
    }
  }

  prove every id: CodeId {
    if @engine.library.loaded(id) is some(code) and code.is_old {
      any call: CallId { @has_old_frame(call, code.name, code.version) }
    }
  } by {
    @calls.finds_counted(@calls.slots.size, id)
    if range_list(0, @calls.slots.size).first_where(slot => @calls.codes_at(slot).has(id))
          is some(slot)
        and @engine.library.loaded(id) is some(code) {
      @calls.ids_are_slots()
      prove @has_old_frame(@calls.id_at(u32(slot)), code.name, code.version)
    }
  }
}

spec fn are_carried(calls: Calls, was: Calls, library: Library, before: Library) -> Bool {
  calls.slots.size == was.slots.size and every slot, call in calls.slots {
    if calls.has_call_in(slot) { is_carried(call, was.slots[slot], library, before) }
  }
}

// Whether each frame has the position and the values that it had, or else has moved fairly.
spec fn is_carried(call: Call, was: Call, library: Library, before: Library) -> Bool {
  call.under.size == was.under.size and every depth, frame in call.frames() {
    earlier = was.frames()[depth]
    before.loaded(earlier.code) is some(from)
      and library.loaded(frame.code) is some(to)
      and to.script == from.script
      and if frame.code == earlier.code {
        identical(to.bytecode, from.bytecode)
          and frame.place.position == earlier.place.position
          and frame.values() == earlier.values()
      } else {
        not to.is_old and is_fair_move(earlier, frame, from.bytecode, to.bytecode)
      }
  }
}
