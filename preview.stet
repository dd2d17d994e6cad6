// Says what an upgrade would do without making it, and protects actions from being missed.

part of callflow

pub type Filled = changes.Filled
pub type Total = totals.Total

// A frame that would move at once, from this version of its script. Variables are sorted by name.
pub type Move {
  pub call: CallId,
  pub script: Text,
  pub version: Int,
  pub checkpoint: Text,

  // The variables that have values or await an answer, and that the new version doesn't mention.
  pub lost: List<Text>,
  pub filled: List<Filled>,

  // Every caller may miss thousands of actions, and callers wait for a preview. So their names are
  // only spelled out when the host asks for them.
  misses: Misses,
  names: Frozen<Names>,
}

// Lists the actions that the move would miss, sorted by name.
pub fn Move.missed(self) -> List<Text> { @misses.list(@names) }

// A frame that would stay on this version of its script for now, and might miss an action later.
pub type Risk {
  pub call: CallId,
  pub script: Text,
  pub version: Int,
  misses: Misses,
  names: Frozen<Names>,
}

// Lists the actions that a move would miss at any shared checkpoint that the frame is at or has a
// way to, whatever might hold it back there. They're sorted by name.
pub fn Risk.missed(self) -> List<Text> { @misses.list(@names) }

pub data Preview {
  // What `upgrade` would return, and what `loaded_versions` would then.
  report: Report,
  loaded_versions: List<Version>,

  // In each of these, a call's frames are together, outermost first.
  moves: List<Move>,
  risks: List<Risk>,

  // One for each action in those, sorted by name. A call only counts once in each.
  totals: List<Total>,
}

// Why an upgrade was refused for an action that it was to protect. This is that action's total.
pub data WouldMiss { action: Text, at_once: Size, at_risk: Size }

WouldMiss is Shown {
  fn text(self) -> Text {
    "{@at_once.with_noun("call", "calls")} would miss {@action} at once, and {@at_risk} more might"
  }
}

// What a preview has found out about the calls so far.
type Forecast {
  names: Frozen<Names>,

  // Has an entry for each code, which is filled in when a frame is first found there.
  changes: List<Changes?>,
  moves: List<Move> = [],
  risks: List<Risk> = [],
  totals: Totals,
}

// Says what `upgrade` would do with these scripts now, or fails as it would.
pub fn Runtime.preview(self, scripts: [Script]) -> Preview fails Refusal {
  // Only the code is copied, since the calls may take far more memory.
  var library = copy @engine.library
  changed = library.install(scripts)
  visits = @calls.maybe_behind(changed, library.executables)
  if not visits.is_empty() { library.compare_versions() }

  var report = begin_report(changed, library), judge = Judge.new()
  var frame_counts = List<Size>.filled(library.codes.size, 0)
  var forecast = Forecast {
    names: Frozen.of(library.names),
    changes: library.codes.map(_ => none),
    totals: Totals.new(library.names),
  }

  for at, visit in visits {
    if at % batch_size == 0 { @calls.prefetch(visits, at, @engine.pool) }
    (call, id) = (@calls.at(visit.slot), @calls.id_at(visit.slot))
    before = call.upper_frames(@engine.pool, visit.depth_in(call))
    after = judge.rehearse(call, @engine.pool, visit.depth_in(call), library)
    for verdict in judge.verdicts {
      if verdict.hitch is none { report.moved_frames += 1 } else { frame_counts[verdict.code] += 1 }
    }

    add_stragglers(edit report.stragglers, id, judge.verdicts, proof_only(codes_of(after)), library)
    forecast.add_call(CallId { number: id }, call.history, before, after, library)
  }

  library.keep_occupied(frame_counts)
  Forecast { moves, risks, totals, .. } = take forecast
  Preview {
    report,
    loaded_versions: versions_in(library),
    moves,
    risks,
    totals: totals.list(library.names),
  }
}

// Makes the upgrade, unless a preview would have a total for one of these actions. Then no move
// misses any of them, until the next upgrade.
pub fn Runtime.upgrade_protecting(edit self, scripts: [Script], actions: [Text]) -> Report
    fails Refusal | WouldMiss {
  if not actions.is_empty() {
    protected = Set.of(actions)
    totals = @preview(scripts).totals
    if totals.first_where(total => protected.has(total.action)) is some(total) {
      fail WouldMiss { action: total.action, at_once: total.at_once, at_risk: total.at_risk }
    }
  }

  @upgrade(scripts)
}

// Takes a call's frames as they are, and as the upgrade would leave them.
fn Forecast.add_call(
  edit self,
  call: CallId,
  history: History,
  before: [Frame],
  after: [Frame],
  library: Library,
) {
  var losses = List<Loss>()
  for at, frame in before {
    Code { name, version, bytecode, plan, is_old, .. } = library.code(frame.code)
    if not is_old { continue }
    if @changes[frame.code] is none { @changes[frame.code] = Changes.new(frame.code, library) }
    changes = @changes[frame.code] else panic("it was just filled in")
    position = frame.place.position
    if after[at].code == frame.code {
      misses = Misses.new(changes.missed_from[position], history)
      if misses.is_empty() { continue }
      losses.push(Loss { code: frame.code, position, is_at_once: false, misses })
      @risks.push(Risk { call, script: name, version, misses, names: @names })
    } else {
      index = find_route(position, bytecode, plan) catch _ { panic("it would move") }
      misses = Misses.new(changes.missed_at[index], history)
      if not misses.is_empty() {
        losses.push(Loss { code: frame.code, position, is_at_once: true, misses })
      }

      @moves.push(Move {
        call,
        script: name,
        version,
        checkpoint: bytecode.checkpoints.key_at(index),
        lost: changes.lost(frame),
        filled: changes.filled(frame, after[at]),
        misses,
        names: @names,
      })
    }
  }

  @totals.add_call(losses)
}
