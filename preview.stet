// Says what an upgrade would do without making it, and protects actions from being missed.

part of callflow

pub type Filled = changes.Filled
pub type Total = totals.Total

// A frame that would move at once, from this version of its script. Variables are sorted by name.
pub type Move {
  pub call: CallId,
  pub script: Text,
  pub version: Int,
  pub checkpoint: Text,

  // The variables that have values or await an answer, and that the new version doesn't mention.
  pub lost: List<Text>,
  pub filled: List<Filled>,

  // Every caller may miss thousands of actions, and callers wait for a preview. So their names are
  // only spelled out when the host asks for them.
  misses: Misses,
  names: Frozen<Names>,
}

// Lists the actions that the move would miss, sorted by name.
pub fn Move.missed(self) -> List<Text> { @misses.list(@names) }

// A frame that would stay on this version of its script for now, and might miss an action later.
pub type Risk {
  pub call: CallId,
  pub script: Text,
  pub version: Int,
  misses: Misses,
  names: Frozen<Names>,
}

// Lists the actions that a move would miss at any shared checkpoint that the frame is at or has a
// way to, whatever might hold it back there. They're sorted by name.
pub fn Risk.missed(self) -> List<Text> { @misses.list(@names) }

pub data Preview {
  // What `upgrade` would return, and what `loaded_versions` would then.
  report: Report,
  loaded_versions: List<Version>,

  // In each of these, a call's frames are together, outermost first.
  moves: List<Move>,
  risks: List<Risk>,

  // One for each action in those, sorted by name. A call only counts once in each.
  totals: List<Total>,
}

// Why an upgrade was refused for an action that it was to protect. This is that action's total.
pub data WouldMiss { action: Text, at_once: Size, at_risk: Size }

WouldMiss is Shown {
  fn text(self) -> Text {
    "{@at_once.with_noun("call", "calls")} would miss {@action} at once, and {@at_risk} more might"
  }
}

// Says what `upgrade` would do with these scripts now, or fails as it would.
pub fn Runtime.preview(self, scripts: [Script]) -> Preview fails Refusal {
  claim if succeeds { @has_totals(scripts, result.totals) }
  claim succeeds == (@accepted_draft(scripts) is not none)

  var (library, changed, visits) = @draft(scripts)
  var forecast = Forecast.new(library), report = begin_report(changed, library)
  var frame_counts = List<Size>.filled(library.codes.size, 0)
  var details = Details { names: Frozen.of(library.names) }
  for at, visit in visits {
    invariant identical(some(forecast), @forecast_of(visits[..at], library))

    if at % batch_size == 0 { @calls.prefetch(visits, at, @engine.pool) }
    (call, id) = (@calls.at(visit.slot), @calls.id_at(visit.slot))
    fates = forecast.add_call(call, @engine.pool, visit.depth_in(call), library)
    codes: ProofOnly<List<CodeId>> = proof_only(codes_of(fates.after))
    report.add_call(edit frame_counts, id, forecast.judge.verdicts, codes, library)
    details.add_call(id, fates, forecast, library)
  }

  library.keep_occupied(frame_counts)
  totals = forecast.list_totals(library.names)
  Details { moves, risks, .. } = take details
  Preview { report, loaded_versions: versions_in(library), moves, risks, totals }
}

// Works out a preview's totals alone, since its moves and risks may take far more memory than the
// frames that they're about.
fn Runtime.totals_for(self, scripts: [Script]) -> List<Total> fails Refusal {
  claim if @preview(scripts) returns previewed { succeeds and result == previewed.totals }
  claim succeeds == (@accepted_draft(scripts) is not none)

  (library, _, visits) = @draft(scripts)
  var forecast = Forecast.new(library)
  for at, visit in visits {
    invariant identical(some(forecast), @forecast_of(visits[..at], library))

    if at % batch_size == 0 { @calls.prefetch(visits, at, @engine.pool) }
    call = @calls.at(visit.slot)
    _ = forecast.add_call(call, @engine.pool, visit.depth_in(call), library)
  }

  forecast.list_totals(library.names)
}

// Makes the upgrade, unless a preview would have a total for one of these actions. Then no move
// misses any of them, until the next upgrade.
pub fn Runtime.upgrade_protecting(edit self, scripts: [Script], actions: [Text]) -> Report
    fails Refusal | WouldMiss {
  claim if fails { identical(self, old self) }

  // It only changes anything by a plain upgrade, so protection has no say in which frames move.
  claim before Runtime.upgrade(runtime, given) { identical(runtime, old self) and given == scripts }
  claim if succeeds {
    last Runtime.upgrade(runtime, _) returned report
      and report == result
      and identical(runtime, self)
  }

  // It goes ahead exactly when a preview at that moment has no total for any of the actions.
  claim before Runtime.totals_for(runtime, given) {
    identical(runtime, old self) and given == scripts
  }

  claim before Runtime.upgrade(_, _) {
    actions.is_empty()
      or (last Runtime.totals_for returned totals
        and every total in totals { not actions.has(total.action) })
  }

  claim if fails Refusal(_) { Runtime.totals_for failed or Runtime.upgrade failed }
  claim if fails WouldMiss(refusal) {
    actions.has(refusal.action)
      and last Runtime.totals_for returned totals
      and any total in totals {
        (total.action, total.at_once, total.at_risk)
          == (refusal.action, refusal.at_once, refusal.at_risk)
      }
  }

  if not actions.is_empty() {
    protected = Set.of(actions)
    if @totals_for(scripts).first_where(total => protected.has(total.action)) is some(total) {
      fail WouldMiss { action: total.action, at_once: total.at_once, at_risk: total.at_risk }
    }
  }

  @upgrade(scripts)
}

// Returns the code as an upgrade would have it before judging any frame, the scripts that it would
// change, and the calls that it would judge. Only the code is copied, since the calls may take far
// more memory.
fn Runtime.draft(self, scripts: [Script]) -> (Library, List<ScriptId>, List<Visit>) fails Refusal {
  claim if succeeds and result is (drafted, _, to_judge) { @can_judge_all(to_judge, drafted) }

  var library = copy @engine.library
  changed = library.install(scripts)
  visits = @calls.maybe_behind(changed, library.executables)
  spec installed = library
  if not visits.is_empty() { library.compare_versions() }
  proof visits_suffice(visits, @calls, changed, library, installed)
  (library, changed, visits)
}

// The moves and the risks of the calls so far.
type Details { names: Frozen<Names>, moves: List<Move> = [], risks: List<Risk> = [] }

fn Details.add_call(edit self, call: CallId, fates: Fates, forecast: Forecast, library: Library) {
  proved require library.is_compared() and fates.are_in(library)

  for at, before in fates.before {
    (after, misses) = (fates.after[at], fates.misses[at])
    Code { name, version, bytecode, .. } = library.code(before.code)
    if after.code != before.code {
      changes = forecast.changes_for(before.code)
      @moves.push(Move {
        call,
        script: name,
        version,
        checkpoint: bytecode.checkpoints.key_at(checkpoint_of(before, library)),
        lost: changes.lost(before, bytecode),
        filled: changes.filled(before, bytecode, after, library.code(after.code).bytecode),
        misses,
        names: @names,
      })
    } else if not misses.is_empty() {
      @risks.push(Risk { call, script: name, version, misses, names: @names })
    }
  }
}
