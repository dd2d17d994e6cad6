// Runs several calls at once through random upgrades, on the runtime and on the model.

import callflow {
  CallId, Limits, Move, Obstacle, Preview, Refusal, Runtime, Ticket, Total, Version, WouldMiss,
}
import random { Rng }
import callflow/script { Number, Script }
import ./model {
  Call, Frame, Model, Moved, as_outcome, invoked_by, may_read_unset, with_callee_renamed,
}
import ./random_loops { looping_program, straight_program }
import ../test/support/center { main_hold, name_of, script_for }
import ../test/support/random_scripts { Style, any_number, extreme, random_script }
import ../test/support/requests { removal_refusal }

const tight_limits = Limits { max_frames: 5, steps_per_run: 4 }

type Caller {
  id: CallId,
  call: Call,
  ticket: Ticket? = none,
  one_time_heard: List<Text> = [],
  has_seen_upgrade: Bool = false,
}

type Trial {
  rng: Rng,
  style: Style,
  runtime: Runtime,
  model: Model,
  callers: List<Caller> = [],
  protects: Bool = false,

  // The kinds of thing that have happened, to show that the trials get somewhere.
  seen: Set<Text> = Set(),
}

fn Trial.new(take rng: Rng, scripts: [Script], limits: Limits, style: Style = Style {}) -> Trial {
  var model = Model { limits }
  model.install(scripts)
  Trial { rng, style, runtime: Runtime.new(scripts, limits), model }
}

// Begins with an empty script for each of the style's names.
fn Trial.blank(seed: Int, style: Style) -> Trial {
  scripts = style.script_names.map(name => Script { name, parameters: ["p"], steps: [] })
  Trial.new(random.new(seed), scripts, tight_limits, style)
}

fn run_trial(seed: Int, style: Style = Style {}) -> Set<Text> {
  var trial = Trial.blank(seed, style)
  for _ in 0..150 {
    match trial.rng.below(20) {
      0..=3 => trial.upgrade()
      4..=6 => trial.start()
      7 => trial.hang_up()
      else => trial.advance()
    }

    trial.compare()
  }

  trial.seen
}

fn Trial.start(edit self) {
  name = @style.script_names[@rng.below(@style.script_names.size)]
  if @model.scripts.has(name) {
    @start_in(name, [any_number(edit @rng, @style)])
  } else {
    expect @runtime.start(name, [0]) fails :unknown_script(_)
  }
}

fn Trial.start_in(edit self, name: Str, arguments: [Number]) {
  call = Call { frames: [@model.frame_for(name, arguments.map(n => Int(n)))] }
  @callers.push(Caller { id: @runtime.start(name, arguments), call })
}

fn Trial.hang_up(edit self) {
  if @callers.is_empty() { return }
  expect @runtime.hang_up(@callers.remove(@rng.below(@callers.size)).id)
}

fn Trial.upgrade(edit self) {
  names = @rng.sample(@style.script_names, @rng.between(1, 2))
  @upgrade_to(names.map(name => random_script(name, @rng.next(), @style)))
}

fn Trial.upgrade_to(edit self, scripts: [Script]) {
  preview = @runtime.preview(scripts) catch refusal {
    match refusal.flaw {
      :may_be_unset(_) => expect scripts.any(may_read_unset)
      :unknown_script(name) => {
        expect not @model.scripts.has(name) and not scripts.any(source => source.name == name)
        expect scripts.any(source => invoked_by(source.steps).has(name))
        @seen.add("invokes a removed script")
      }
      else => expect refusal.flaw is :may_repeat(_)
    }

    expect refusal_of(edit @runtime, scripts) == refusal
    @seen.add("refusal")
    return
  }

  protected = if @protects { @rng.sample(@style.action_names, @rng.between(1, 2)) } else { [] }
  if preview.totals.filter(total => protected.has(total.action)).min_by(total => total.action[..])
      is some(total) {
    expect would_miss(edit @runtime, scripts, protected) == total
    @seen.add(if total.at_once > 0 { "refused for a move" } else { "refused for a risk" })
    return
  }

  report = @runtime.upgrade_protecting(scripts, protected)
  @model.protected = protected
  expect preview.report == report and preview.loaded_versions == @runtime.loaded_versions()
  expect not scripts.any(may_read_unset)
  @model.install(scripts)
  before = @callers.map(caller => caller.call.frames)
  var moved = 0
  for edit caller in @callers {
    caller.has_seen_upgrade = true
    moved += move_frames(@model, edit caller.call)
  }

  if moved > 0 { @seen.add("move") }
  expect report.moved_frames == moved and report.stragglers == @runtime.stragglers()
  @compare_preview(preview, before)
}

fn Trial.remove(edit self) {
  names = List.filled_by(
    @rng.between(1, 2),
    _ => @style.script_names[@rng.below(@style.script_names.size)],
  )
  expected = @model.refusal_to_remove(names, @callers.flat_map(caller => caller.call.frames))
  stragglers = @runtime.stragglers()
  expect removal_refusal(edit @runtime, names) == expected
  expect @runtime.stragglers() == stragglers
  if expected is some(refusal) {
    @seen.add(match refusal.reason {
      :not_installed => "not installed"
      :invoked_by(_) => "invoked"
      :in_use if @has_frame_in(refusal.script) => "has a frame"
      :in_use => "could be invoked"
    })

    return
  }

  @seen.add("removal")
  for name in Set.of(names) {
    ghost = @model.remove(name)
    for edit caller in @callers {
      for edit frame in caller.call.frames {
        if invoked_by(frame.script.steps).has(name) { @seen.add("removal behind a frame") }
        frame.script.steps = with_callee_renamed(frame.script.steps, name, ghost)
      }
    }
  }
}

fn Trial.has_frame_in(self, script: Str) -> Bool {
  @callers.any(caller => caller.call.frames.any(frame => frame.script.name == script))
}

// `before` has each caller's frames from before the upgrade that was previewed.
fn Trial.compare_preview(edit self, preview: Preview, before: [List<Frame>]) {
  var at_once = List<Text>(), at_risk = List<Text>()
  for at, caller in @callers {
    Call { frames, issued, .. } = caller.call
    var moves = List<Moved>(), risks = List<(Text, Int, List<Text>)>()
    for depth, frame in frames {
      earlier = before[at][depth]
      if earlier.version != frame.version {
        moves.push(@model.describe_move(earlier, frame, issued))
      }

      missed = @model.risk_of(frame, issued)
      if not missed.is_empty() { risks.push((frame.script.name, frame.version, missed)) }
    }

    expect preview.moves.filter(move => move.call == caller.id).map(as_moved) == moves
    expect preview.risks
        .filter(risk => risk.call == caller.id)
        .map(risk => (risk.script, risk.version, risk.missed()))
      == risks

    missed_now = Set.of(moves.flat_map(move => move.missed))
    at_once += missed_now.keys()
    at_risk += Set.of(risks.flat_map(risk => risk.2)).difference(missed_now).keys()
  }

  expect preview.totals == Set.of(at_once + at_risk).keys().sorted().map(action => Total {
    action,
    at_once: at_once.count(each => each == action),
    at_risk: at_risk.count(each => each == action),
  })

  expect preview.moves.size == preview.report.moved_frames
  expect @has_calls_together(preview.moves.map(move => move.call))
  expect @has_calls_together(preview.risks.map(risk => risk.call))
  if not preview.risks.is_empty() { @seen.add("risk") }
  if preview.moves.any(move => not move.missed().is_empty()) { @seen.add("missed action") }
  if preview.moves.any(move => not move.lost.is_empty()) { @seen.add("lost value") }
  if preview.moves.any(move => not move.filled.is_empty()) { @seen.add("filled value") }
}

fn Trial.has_calls_together(self, calls: [CallId]) -> Bool {
  calls.chunks_by(call => call).size == @callers.count(caller => calls.has(caller.id))
}

fn as_moved(move: Move) -> Moved {
  Moved {
    script: move.script,
    version: move.version,
    checkpoint: move.checkpoint,
    missed: move.missed(),
    lost: move.lost,
    filled: move.filled.map(each => (each.variable, Int(each.value))),
  }
}

fn refusal_of(edit runtime: Runtime, scripts: [Script]) -> Refusal? {
  _ = runtime.upgrade(scripts) catch refusal { return refusal }
  none
}

fn would_miss(edit runtime: Runtime, scripts: [Script], protected: [Text]) -> Total? {
  _ = runtime.upgrade_protecting(scripts, protected) catch WouldMiss(refusal) {
    return Total { action: refusal.action, at_once: refusal.at_once, at_risk: refusal.at_risk }
  }

  none
}

// One frame's move may free another, so this goes round until none moves.
fn move_frames(model: Model, edit call: Call) -> Int {
  var moved = 0
  loop {
    before = moved
    for at in 0..call.frames.size {
      if not model.is_old(call.frames[at]) { continue }
      obstacles = model.try_move(edit call.frames[at], call.issued, call.frames[at + 1..])
      if obstacles.is_empty() { moved += 1 }
    }

    if moved == before { return moved }
  }
}

// Answers some caller's action, or runs the call if it isn't waiting.
fn Trial.advance(edit self) {
  if @callers.is_empty() { return }
  at = @rng.below(@callers.size)
  edit caller = @callers[at]
  if caller.ticket.take() is some(ticket) {
    value = any_number(edit @rng, @style)
    expect @runtime.run(caller.id) fails :awaiting_answer
    expect @runtime.answer(ticket, value) succeeds
    expect @runtime.answer(ticket, value) fails :stale_ticket
    caller.call.answer(value)
  } else {
    event = @runtime.run(caller.id)
    expect as_outcome(event) == @model.run(edit caller.call)

    // A call that has only known one program gets every action that it reaches.
    expect caller.has_seen_upgrade or caller.call.reused_answers == 0
    if caller.call.reused_answers > 0 { @seen.add("reused answer") }
    match event {
      :action(action) => caller.ticket = action.ticket
      :busy => @seen.add("busy")
      :finished(_) | :faulted(_, _) => {
        @seen.add(if event is :faulted(fault, _) { fault.name } else { "finished" })
        _ = @callers.remove(at)
        return
      }
    }

    if caller.call.one_time_pending is some(name) {
      expect not caller.one_time_heard.has(name)
      caller.one_time_heard.push(name)
    }
  }

  if move_frames(@model, edit caller.call) > 0 { @seen.add("later move") }
}

// The stragglers are the frames on old code, and the code in memory is what's current or has a
// frame.
fn Trial.compare(edit self) {
  var versions =
    @model.scripts.map((name, (_, version)) => Version { script: name, version, is_old: false })
  stragglers = @runtime.stragglers()
  var old_frames = 0
  for caller in @callers {
    reported = stragglers.filter(straggler => straggler.call == caller.id)
    Call { frames, issued, .. } = caller.call
    behind = List.filled_by(frames.size, at => at).filter(depth => @model.is_old(frames[depth]))
    old_frames += behind.size
    expect reported.map(s => (s.script, s.version))
      == behind.map(depth => (frames[depth].script.name, frames[depth].version))
    for at, depth in behind {
      frame = frames[depth]
      obstacle = reported[at].obstacle
      var trial_frame = copy frame
      expect @model.try_move(edit trial_frame, issued, frames[depth + 1..]).has(obstacle)
      @seen.add(kind_of(obstacle))
      if obstacle is :would_repeat(name) and not issued.any(prompt => prompt.name == name) {
        @seen.add("would repeat what's to come")
      }

      versions.push_unique(Version {
        script: frame.script.name,
        version: frame.version,
        is_old: true,
      })
    }
  }

  expect stragglers.size == old_frames and @runtime.call_count() == @callers.size
  expect @runtime.loaded_versions() == versions.sorted_by(each => (each.script[..], each.version))
}

table kind_of(obstacle: Obstacle) -> Str {
  :between_checkpoints => "between checkpoints"
  :checkpoint_gone(_)  => "checkpoint gone"
  :no_value(_)         => "no value"
  :would_repeat(_)     => "would repeat"
}

test "the runtime agrees with the model" (seed: Int) {
  set_time_limit(120s)
  _ = run_trial(seed)
}

// This keeps more callers on the line, so that most upgrades find some to move or to leave behind.
fn run_protected_trial(seed: Int) -> Set<Text> {
  var trial = Trial.blank(seed, Style {
    script_names: ["a", "b"],
    action_names: List.filled_by(6, number => "action {number}"),
  })

  trial.protects = true
  for _ in 0..40 {
    while trial.callers.size > 6 { trial.hang_up() }
    for _ in 0..4 { trial.start() }
    for _ in 0..trial.rng.below(10) { trial.advance() }
    trial.upgrade()
    for _ in 0..10 { trial.advance() }
    trial.compare()
  }

  trial.seen
}

test "no move misses an action that the latest upgrade protected" (seed: Int) {
  set_time_limit(120s)
  _ = run_protected_trial(seed)
}

test "protected upgrades are refused for moves and for risks, and others still move frames" {
  set_time_limit(120s)
  outcomes = List.filled_by(20, run_protected_trial)
  for kind in ["refused for a move", "refused for a risk", "missed action", "later move"] {
    expect outcomes.count(seen => seen.has(kind)) >= 5
  }
}

// With few callers among more scripts, some can usually be removed.
fn run_removal_trial(seed: Int) -> Set<Text> {
  var trial = Trial.blank(seed, Style {
    script_names: ["a", "b", "c", "d"],
    action_names: List.filled_by(6, number => "action {number}"),
  })

  trial.protects = true
  for _ in 0..200 {
    match trial.rng.below(20) {
      0..=5 => trial.upgrade()
      6..=9 => trial.remove()
      10..=12 => if trial.callers.size < 4 { trial.start() } else { trial.hang_up() }
      else => for _ in 0..2 { trial.advance() }
    }

    trial.compare()
  }

  trial.seen
}

test "it agrees while scripts are removed, and come back" (seed: Int) {
  set_time_limit(120s)
  _ = run_removal_trial(seed)
}

test "those removals are often refused for each reason, and often accepted" {
  set_time_limit(120s)
  outcomes = List.filled_by(40, run_removal_trial)
  for kind in [
    "not installed",
    "invoked",
    "has a frame",
    "could be invoked",
    "removal",
    "removal behind a frame",
    "invokes a removed script",
    "move",
  ] {
    expect outcomes.count(seen => seen.has(kind)) >= 5
  }
}

// The model is slow with hundreds of variables, so test/transcripts.stet has more of these trials.
test "it agrees on large numbers, long expressions and many variables too" {
  set_time_limit(120s)
  _ = run_trial(each(0..20), extreme)
}

// A menu of the call center's last tier, and the scripts that it invokes.
fn menu_with_hold(menu: Int) -> List<Script> {
  var scripts = [script_for(menu, 1)].map(source => source)
  loop {
    _ = Runtime.new(scripts) catch refusal {
      :unknown_script(name) = refusal.flaw else panic("the menu is valid")
      scripts.push(script_for(name.cut(' ').1?.to_int() else panic("it has a number"), 1))
      continue
    }

    return scripts
  }
}

test "it agrees on the call center's scripts" {
  set_time_limit(120s)
  menu = each(400, 401)
  var trial = Trial.new(random.new(menu), menu_with_hold(menu), tight_limits)
  for version in 2..10 {
    trial.start_in(name_of(menu), [trial.rng.below(1_000), 5])
    for _ in 0..20 { trial.advance() }
    trial.upgrade_to([script_for(if version % 3 == 0 { menu } else { main_hold }, version)])
    trial.compare()
  }

  expect trial.seen.has("move") and trial.seen.has("finished")
}

// The other trials are too short for a call to skip an action 100 times.
fn run_loop_trial(seed: Int) -> Set<Text> {
  var rng = random.new(seed)
  scripts = looping_program(edit rng)
  roomy = Limits { steps_per_run: 1 << rng.between(4, 9) }
  var trial = Trial.new(rng, scripts, roomy)
  for _ in 0..2 {
    for _ in 0..3 { trial.start_in("main", []) }
    for _ in 0..trial.rng.below(20) { trial.advance() }
    for _ in 0..3 {
      trial.upgrade_to(straight_program(edit trial.rng))
      for _ in 0..trial.rng.below(40) { trial.advance() }
      trial.compare()
    }

    trial.hang_up()
    trial.upgrade_to(looping_program(edit trial.rng))
  }

  trial.seen
}

test "it agrees on old loops whose actions become one-time" (seed: Int) {
  set_time_limit(120s)
  _ = run_loop_trial(seed)
}

test "those loops often get stuck, and often don't" {
  outcomes = List.filled_by(20, run_loop_trial)
  for kind in ["stuck", "finished", "busy", "move"] {
    expect outcomes.count(seen => seen.has(kind)) >= 5
  }
}

test "the trials reach every kind of outcome" {
  set_time_limit(120s)
  var seen = Set<Text>()
  for seed in 0..100 { seen.add_all(run_trial(seed)) }
  expect seen == Set.of([
    "refusal",
    "move",
    "later move",
    "missed action",
    "risk",
    "lost value",
    "filled value",
    "reused answer",
    "busy",
    "finished",
    "overflow",
    "division_by_zero",
    "too_deep",
    "between checkpoints",
    "checkpoint gone",
    "no value",
    "would repeat",
    "would repeat what's to come",
  ])
}
