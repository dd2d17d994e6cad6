// Says what an upgrade would do, without making it.

part of callflow

pub data Preview {
  // What `upgrade` would return, and what `loaded_versions` would then.
  report: Report,
  loaded_versions: List<Version>,
}

// Says what `upgrade` would do with these scripts now, or fails as it would.
pub fn Runtime.preview(self, scripts: [Script]) -> Preview fails Refusal {
  // Only the code is copied, since the calls may take far more memory.
  var library = copy @engine.library
  changed = library.install(scripts)
  visits = @calls.maybe_behind(changed, library.executables)
  if not visits.is_empty() { library.compare_versions() }

  var report = begin_report(changed, library), judge = Judge.new()
  var frame_counts = List<Size>.filled(library.codes.size, 0)
  for at, visit in visits {
    if at % batch_size == 0 { @calls.prefetch(visits, at, @engine.pool) }
    call = @calls.at(visit.slot)
    after = judge.rehearse(call, @engine.pool, visit.depth_in(call), library)
    for verdict in judge.verdicts {
      if verdict.hitch is none { report.moved_frames += 1 } else { frame_counts[verdict.code] += 1 }
    }

    add_stragglers(
      edit report.stragglers,
      @calls.id_at(visit.slot),
      judge.verdicts,
      proof_only(codes_of(after)),
      library,
    )
  }

  library.keep_occupied(frame_counts)
  Preview { report, loaded_versions: versions_in(library) }
}
