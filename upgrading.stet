// Takes every paused call through an upgrade.

part of callflow

// Judges every call that may be in a script that has just changed, or in one that was already old,
// and frees the old code that's left empty.
fn Engine.move_calls(edit self, edit calls: Calls, changed: [ScriptId]) -> Report {
  proved require @links(calls) and are_left_behind(calls, changed, @library)
  claim @keeps(calls) and @has_caught_up(calls) and reports(result.stragglers, calls, @library)
  claim calls.has_same_pasts(old calls) and identical(@library.names, old @library.names)
  claim are_carried(calls, old calls, @library, old @library)
  claim @library.has_same_current(old @library)

  visits = calls.maybe_behind(changed, @library.executables)
  if not visits.is_empty() { @library.compare_versions() }
  @judge = Judge.new()  // This frees the sets that it remembers of the last upgrade's plans.
  proof visits_suffice(visits, calls, changed, @library, old @library)

  var report = begin_report(changed, @library)
  var frame_counts = List<Size>.filled(@library.codes.size, 0)
  spec var counted: List<List<CodeId>> = range_list(0, calls.slots.size).map(_ => [])
  for at, visit in visits {
    invariant @links(calls) and calls.has_same_pasts(old calls)
    invariant frame_counts.size == @library.codes.size and counted.size == calls.slots.size
    invariant every later in visits[at..] {
      is_due(calls.slots[later.slot], later, @library) and counted[later.slot] == []
    }

    invariant every slot in 0..counted.size {
      is_visited(visits[at..], slot) or is_counted(calls, slot, counted[slot], @library)
    }

    invariant every id: CodeId {
      if @library.is_old(id) { frame_counts[id] == counted.sum(codes => codes.count_of(id)) }
    }

    invariant every later in visits[at..] {
      identical(calls.slots[later.slot], old calls.slots[later.slot])
    }

    invariant are_carried(calls, old calls, @library, @library)
    invariant at > 0 or every count in frame_counts { count == 0 }

    if at % batch_size == 0 { calls.prefetch(visits, at, @pool) }
    spec listed = report.stragglers
    @visit(edit calls, visit, edit frame_counts, edit report)
    proof lists_more(
      report.stragglers,
      listed,
      counted,
      old calls,
      visit.slot,
      calls.codes_at(visit.slot),
      @library,
    )
    spec counted = counted.with_item_at(visit.slot, calls.codes_at(visit.slot))
  }

  proof counts_agree(calls, counted, @library)
  proof lists_all(report.stragglers, counted, calls, old calls, @library)
  spec judged = @library
  @library.keep_occupied(frame_counts)
  prove every slot, call in calls.slots {
    if calls.has_call_in(slot) { is_undisturbed(call, @library, judged) }
  } by {
    calls.counts_call(slot)
    stays_undisturbed(call, @library, judged)
  }

  report
}

// Moves a call's frames that can move, and counts and reports the rest.
inline fn Engine.visit(
  edit self,
  edit calls: Calls,
  visit: Visit,
  edit frame_counts: [Size],
  edit report: Report,
) {
  proved require @links(calls)
    and calls.has_call_in(visit.slot)
    and is_due(calls.slots[visit.slot], visit, @library)
  proved require @library.is_compared() and frame_counts.size == @library.codes.size
  claim @links(calls) and calls.has_same_pasts(old calls)
  claim every slot, call in old calls.slots {
    slot == visit.slot
      or (identical(calls.slots[slot], call)
        and calls.lowest_of(slot) == (old calls).lowest_of(slot))
  }

  claim adds_call(
    report.stragglers,
    old report.stragglers,
    calls.id_at(visit.slot),
    calls.codes_at(visit.slot),
    @library,
  )
  claim is_carried(calls.slots[visit.slot], old calls.slots[visit.slot], @library, @library)
  claim is_counted(calls, visit.slot, calls.codes_at(visit.slot), @library)
  claim every id: CodeId {
    if @library.is_old(id) {
      frame_counts[id] == old frame_counts[id] + calls.codes_at(visit.slot).count_of(id)
    }
  }

  edit call = calls.at(visit.slot)
  spec was = call
  spec lowest = call.top.depth - visit.depth_in(call)
  @judge.move_frames(edit call, edit @pool, visit.depth_in(call), @library)
  proof @judge.leaves_sound(call, was, lowest, @library)
  proof @judge.finds_old_code(call, was, lowest, @library)
  proof judging_settles(@judge, call, was, lowest, @library)
  call.waiters = if @judge.has_held_frame() { :held } else { :settled }
  call.held_at = 0
  proof settles_all(@judge, call, lowest, @library)
  calls.set_lowest_old(visit.slot, @judge.lowest_stayed())
  report.add_call(
    edit frame_counts,
    calls.id_at(visit.slot),
    @judge.verdicts,
    proof_only(calls.codes_at(visit.slot)),
    @library,
  )
}
