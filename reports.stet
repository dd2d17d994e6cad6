// Builds the reports and listings that a host is given.

part of callflow

fn begin_report(changed: [ScriptId], library: Library) -> Report {
  Report {
    changed: changed.map(script => library.name_of(script)),
    moved_frames: 0,
    stragglers: [],
  }
}

// Reports one call's verdicts, and adds its frames that stayed to the count for their code.
inline fn Report.add_call(
  edit self,
  edit frame_counts: [Size],
  call: CallId,
  verdicts: [Verdict],
  codes: ProofOnly<List<CodeId>>,
  library: Library,
) {
  proved require are_held_in(verdicts, codes, library) and frame_counts.size == library.codes.size
  claim adds_call(@stragglers, old @stragglers, call, codes, library)
  claim every id, count in frame_counts {
    count == old frame_counts[id] + count_stayed(verdicts, u32(id))
  }

  for verdict in verdicts {
    if verdict.hitch is none { @moved_frames += 1 } else { frame_counts[verdict.code] += 1 }
  }

  add_stragglers(edit @stragglers, call, verdicts, codes, library)
}

fn add_stragglers(
  edit found: List<Straggler>,
  call: CallId,
  verdicts: [Verdict],
  codes: ProofOnly<List<CodeId>>,
  library: Library,
) {
  proved require are_held_in(verdicts, codes, library)
  claim adds_call(found, old found, call, codes, library)

  for at, verdict in reverse verdicts {
    invariant every each in found[old found.size..] {
      each.call == call and each.is_in(codes, library)
    }

    invariant every done in verdicts[at..] {
      done.hitch is none or has_entry(found, call, done.code, library)
    }

    obstacle = library.describe(verdict.hitch else continue, verdict.code)
    code = library.code(verdict.code)
    found.push(Straggler { call, script: code.name, version: code.version, obstacle })
  }
}

fn versions_in(library: Library) -> List<Version> {
  claim every script: Text {
    every version: Int {
      result.has(Version { script, version, is_old: true })
        == any id in 0..library.codes.size { library.is_old_version(id, script, version) }
    }
  }

  var found = List<Version>()
  for at, entry in library.codes {
    invariant every script: Text {
      every version: Int {
        found.has(Version { script, version, is_old: true })
          == any id in 0..at { library.is_old_version(id, script, version) }
      }
    }

    code = entry else continue
    found.push(Version { script: code.name, version: code.version, is_old: code.is_old })
  }

  found.sorted_by(each => (each.script[..], each.version))
}
