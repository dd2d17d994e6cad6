// Says what an upgrade would do without making it, and protects actions from being missed.

part of callflow

pub type Filled = changes.Filled
pub type Total = totals.Total

// A frame that would move at once, from this version of its script. Variables are sorted by name.
pub type Move {
  pub call: CallId,
  pub script: Text,
  pub version: Int,
  pub checkpoint: Text,

  // The variables that have values or await an answer, and that the new version doesn't mention.
  pub lost: List<Text>,
  pub filled: List<Filled>,

  // Every caller may miss thousands of actions, and callers wait for a preview. So their names are
  // only spelled out when the host asks for them.
  misses: Misses,
  names: Frozen<Names>,
}

// Lists the actions that the move would miss, sorted by name.
pub fn Move.missed(self) -> List<Text> { @misses.list(@names) }

// A frame that would stay on this version of its script for now, and might miss an action later.
pub type Risk {
  pub call: CallId,
  pub script: Text,
  pub version: Int,
  misses: Misses,
  names: Frozen<Names>,
}

// Lists the actions that a move would miss at any shared checkpoint that the frame is at or has a
// way to, whatever might hold it back there. They're sorted by name.
pub fn Risk.missed(self) -> List<Text> { @misses.list(@names) }

pub data Preview {
  // What `upgrade` would return, and what `loaded_versions` would then.
  report: Report,
  loaded_versions: List<Version>,

  // In each of these, a call's frames are together, outermost first.
  moves: List<Move>,
  risks: List<Risk>,

  // One for each action in those, sorted by name. A call only counts once in each.
  totals: List<Total>,
}

// Why an upgrade was refused for an action that it was to protect. This is that action's total.
pub data WouldMiss { action: Text, at_once: Size, at_risk: Size }

WouldMiss is Shown {
  fn text(self) -> Text {
    "{@at_once.with_noun("call", "calls")} would miss {@action} at once, and {@at_risk} more might"
  }
}

// What a preview has found out about the calls so far.
type Forecast {
  names: Frozen<Names>,
  lists_frames: Bool,

  // Has an entry for each code, which is filled in when a frame is first found there.
  changes: List<Changes?>,
  moves: List<Move> = [],
  risks: List<Risk> = [],
  totals: Totals,
  algebra: Algebra = Algebra.new(),
}

// Says what `upgrade` would do with these scripts now, or fails as it would.
pub fn Runtime.preview(self, scripts: [Script]) -> Preview fails Refusal {
  @foresee(scripts, lists_frames: true)
}

// The moves and the risks may take far more memory than the frames that they're about, so they're
// only listed if they're wanted. The rest of the preview is the same either way.
fn Runtime.foresee(self, scripts: [Script], lists_frames: Bool) -> Preview fails Refusal {
  // Only the code is copied, since the calls may take far more memory.
  var library = copy @engine.library
  changed = library.install(scripts)
  visits = @calls.maybe_behind(changed, library.executables)
  spec installed = library
  if not visits.is_empty() { library.compare_versions() }
  proof visits_suffice(visits, @calls, changed, library, installed)

  var report = begin_report(changed, library), judge = Judge.new()
  var frame_counts = List<Size>.filled(library.codes.size, 0)
  var forecast = Forecast {
    names: Frozen.of(library.names),
    lists_frames,
    changes: library.codes.map(_ => none),
    totals: Totals.new(library.names),
  }

  for at, visit in visits {
    if at % batch_size == 0 { @calls.prefetch(visits, at, @engine.pool) }
    (call, id) = (@calls.at(visit.slot), @calls.id_at(visit.slot))
    before = call.upper_frames(@engine.pool, visit.depth_in(call))
    after = judge.rehearse(call, @engine.pool, visit.depth_in(call), library)
    for verdict in judge.verdicts {
      if verdict.hitch is none { report.moved_frames += 1 } else { frame_counts[verdict.code] += 1 }
    }

    add_stragglers(edit report.stragglers, id, judge.verdicts, proof_only(codes_of(after)), library)
    forecast.add_call(id, call.history, before, after, library)
  }

  library.keep_occupied(frame_counts)
  totals = forecast.totals.list(library.names, edit forecast.algebra)
  Forecast { moves, risks, .. } = take forecast
  Preview { report, loaded_versions: versions_in(library), moves, risks, totals }
}

// Makes the upgrade, unless a preview would have a total for one of these actions. Then no move
// misses any of them, until the next upgrade.
pub fn Runtime.upgrade_protecting(edit self, scripts: [Script], actions: [Text]) -> Report
    fails Refusal | WouldMiss {
  claim if fails { identical(self, old self) }

  // It only changes anything by a plain upgrade, so protection has no say in which frames move.
  claim before Runtime.upgrade(runtime, given) { identical(runtime, old self) and given == scripts }
  claim if succeeds {
    last Runtime.upgrade(runtime, _) returned report
      and report == result
      and identical(runtime, self)
  }

  // It goes ahead exactly when a preview at that moment has no total for any of the actions.
  claim before Runtime.foresee(runtime, given, _) {
    identical(runtime, old self) and given == scripts
  }

  claim before Runtime.upgrade(_, _) {
    actions.is_empty()
      or (last Runtime.foresee returned preview
        and every total in preview.totals { not actions.has(total.action) })
  }

  claim if fails Refusal(_) { Runtime.foresee failed or Runtime.upgrade failed }
  claim if fails WouldMiss(refusal) {
    actions.has(refusal.action)
      and last Runtime.foresee returned preview
      and any total in preview.totals {
        (total.action, total.at_once, total.at_risk)
          == (refusal.action, refusal.at_once, refusal.at_risk)
      }
  }

  if not actions.is_empty() {
    protected = Set.of(actions)
    totals = @foresee(scripts, lists_frames: false).totals
    if totals.first_where(total => protected.has(total.action)) is some(total) {
      fail WouldMiss { action: total.action, at_once: total.at_once, at_risk: total.at_risk }
    }
  }

  @upgrade(scripts)
}

// Takes a call's frames as they are, and as the upgrade would leave them.
fn Forecast.add_call(
  edit self,
  call: CallId,
  history: History,
  before: [Frame],
  after: [Frame],
  library: Library,
) {
  proved require library.is_compared() and before.size == after.size
  proved require every at, frame in before {
    library.can_judge(frame) and library.can_judge(after[at])
  }

  var losses = List<Loss>()
  for at, frame in before {
    if not library.code(frame.code).is_old { continue }
    if @changes[frame.code] is none {
      @changes[frame.code] = Changes.new(frame.code, library, edit @algebra)
    }

    is_at_once = after[at].code != frame.code
    misses = if is_at_once {
      @add_move(call, history, frame, after[at], library)
    } else {
      @add_risk(call, history, frame, library)
    }

    if misses.is_empty() { continue }
    losses.push(Loss { code: frame.code, position: frame.place.position, is_at_once, misses })
  }

  @totals.add_call(losses)
}

fn Forecast.add_move(
  edit self,
  call: CallId,
  history: History,
  before: Frame,
  after: Frame,
  library: Library,
) -> Misses {
  proved require library.is_compared() and library.is_old(before.code)
  proved require library.can_judge(before) and library.can_judge(after)

  Code { name, version, bytecode, plan, .. } = library.code(before.code)
  changes = @changes[before.code] else panic("they're worked out first")
  index = find_route(before.place.position, bytecode, plan) catch _ { panic("it would move") }
  misses = Misses.new(changes.missed_at[index], history)
  if not @lists_frames { return misses }
  @moves.push(Move {
    call,
    script: name,
    version,
    checkpoint: bytecode.checkpoints.key_at(index),
    lost: changes.lost(before, bytecode),
    filled: changes.filled(before, bytecode, after, library.code(after.code).bytecode),
    misses,
    names: @names,
  })

  misses
}

// Adds none if the frame couldn't miss anything.
fn Forecast.add_risk(
  edit self,
  call: CallId,
  history: History,
  frame: Frame,
  library: Library,
) -> Misses {
  Code { name, version, bytecode, .. } = library.code(frame.code)
  edit changes = @changes[frame.code] else panic("they're worked out first")
  misses = Misses.new(changes.missed_from(frame.place.position, bytecode, edit @algebra), history)
  if @lists_frames and not misses.is_empty() {
    @risks.push(Risk { call, script: name, version, misses, names: @names })
  }

  misses
}
