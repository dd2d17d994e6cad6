// A slow, plain runtime to compare the real one with. It walks the scripts as they were built,
// keeps variables by name, gives each frame its own copy of its code, and uses nothing from
// engine/.

import callflow { Event, Fault, Limits, Obstacle, RemovalRefusal }
import callflow/script { Condition, Expression, Prompt, Script, Step }

// What a frame has left to do is a stack of these. `loop_end` sits under the steps of a loop's
// turn.
type Work = step(Step) | loop_end(List<Step>)

pub data Frame {
  script: Script,
  version: Int,
  work: List<Work>,
  variables: Map<Text, Int>,
  awaited: Text? = none,
}

pub data Call {
  frames: List<Frame>,

  // Every action that the host has been asked for, answered or not.
  issued: List<Prompt> = [],
  one_time_pending: Text? = none,
  answers: Map<Text, Int> = Map(),
  reused_answers: Int = 0,

  // The one-time actions that have been skipped since any action was last issued.
  skipped: List<Text> = [],
}

pub type Outcome = action(Text, Text, List<Int>) | busy | finished(Int) | faulted(Fault, Text)

pub fn as_outcome(event: Event) -> Outcome {
  match event {
    :action(action) => :action(action.name(), action.text(), action.numbers.map(n => Int(n)))
    :busy => :busy
    :finished(value) => :finished(value)
    :faulted(fault, name) => :faulted(fault, name)
  }
}

pub data Model {
  limits: Limits,
  scripts: Map<Text, (Script, Int)> = Map(),
  prospects: Map<Text, Prospect> = Map(),  // For each script, from its start.

  // What the latest upgrade protected. This holds no frame back, and every move is checked for it.
  protected: List<Text> = [],
  removal_count: Int = 0,
}

// What some work could lead to.
pub data Prospect { prompts: Set<Prompt> = Set(), may_finish: Bool = false }

pub fn Model.install(edit self, scripts: [Script]) {
  for source in scripts {
    (before, version) = copy @scripts.get(source.name) else (source, 0)
    if version == 0 or before != source { @scripts[source.name] = (source, version + 1) }
  }

  // Scripts invoke each other, so this starts from nothing and goes round until nothing is added.
  for name, _ in @scripts { @prospects[name] = Prospect {} }
  loop {
    before = @prospects
    for name, (source, _) in @scripts { @prospects[name] = @explore(work_for(source.steps)) }
    if @prospects == before { return }
  }
}

// `frames` has those of every call.
pub fn Model.refusal_to_remove(self, names: [Text], frames: [Frame]) -> RemovalRefusal? {
  for script in names.sorted() {
    if not @scripts.has(script) { return RemovalRefusal { script, reason: :not_installed } }
  }

  for script in names.sorted() {
    for invoker in @scripts.keys().sorted() {
      if not names.has(invoker) and invoked_by(@scripts[invoker].0.steps).has(script) {
        return RemovalRefusal { script, reason: :invoked_by(invoker) }
      }
    }
  }

  for script in names.sorted() {
    if frames.any(frame => frame.needs(script)) {
      return RemovalRefusal { script, reason: :in_use }
    }
  }

  none
}

fn Frame.needs(self, script: Str) -> Bool {
  @script.name == script or ways_from(@work).any(work => {
    work.last() is some(:step(:invoke(name, _, _))) and name == script
  })
}

// Returns a name that no script has, under which what it could issue is kept for old code.
pub fn Model.remove(edit self, name: Str) -> Text {
  ghost = "{name} {@removal_count}"
  @removal_count += 1
  _ = @scripts.swap_remove(name)
  @prospects[ghost] = @prospects.swap_remove(name) else panic("it's installed")
  ghost
}

pub fn invoked_by(steps: [Step]) -> List<Text> {
  steps.flat_map(step => match step {
    :invoke(name, _, _) => [name]
    :when(_, a, b) => invoked_by(a + b)
    :repeat(body) => invoked_by(body)
    else => []
  })
}

pub fn with_callee_renamed(steps: [Step], from: Str, to: Str) -> List<Step> {
  steps.map(step => match step {
    :invoke(name, values, into) if name == from => :invoke(to, values, into)
    :when(condition, a, b) =>
      :when(condition, with_callee_renamed(a, from, to), with_callee_renamed(b, from, to))
    :repeat(body) => :repeat(with_callee_renamed(body, from, to))
    else => step
  })
}

pub fn Model.frame_for(self, name: Str, arguments: [Int]) -> Frame {
  (source, version) = @scripts[name]
  var variables = Map<Text, Int>()
  for at, parameter in source.parameters { variables[parameter] = arguments[at] }
  Frame { script: source, version, work: work_for(source.steps), variables }
}

pub fn Model.is_old(self, frame: Frame) -> Bool { frame.version != @scripts[frame.script.name].1 }

pub fn Model.run(self, edit call: Call) -> Outcome {
  var steps_left = Int(@limits.steps_per_run)
  loop {
    outcome = @take_step(edit call, edit steps_left) catch fault {
      return :faulted(fault, call.frames[call.frames.size - 1].script.name)
    }

    if outcome is some(found) { return found }
  }
}

pub fn Call.answer(edit self, value: Int) {
  if @one_time_pending.take() is some(name) { @answers[name] = value }
  @receive(value)
}

fn Call.receive(edit self, value: Int) {
  edit frame = @frames[@frames.size - 1]
  if frame.awaited.take() is some(name) { frame.variables[name] = value }
}

fn Model.take_step(self, edit call: Call, edit steps_left: Int) -> Outcome? fails Fault {
  edit frame = call.frames[call.frames.size - 1]
  work = frame.work.pop() else :step(:finish(:number(0)))
  match work {
    :loop_end(body) => {
      frame.work.push(work)
      if steps_left == 0 { return :busy }
      steps_left -= 1
      frame.work += work_for(body)
    }
    :step(:set(name, value)) => {
      computed = evaluate(value, frame.variables)
      frame.variables[name] = computed
    }
    :step(:when(condition, a, b)) =>
      frame.work += work_for(if holds(condition, frame.variables) { a } else { b })
    :step(:repeat(body)) => frame.work += in_loop(body)
    :step(:leave_loop) => frame.work = after_loop(frame.work)
    :step(:checkpoint(_, _)) => {
      frame.work.push(work)
      _ = @try_move(edit frame, call.issued, [])
      _ = frame.work.pop()
    }
    :step(:act(prompt, values, into)) => {
      numbers = values.map(value => evaluate(value, frame.variables))
      frame.awaited = into
      if not prompt.is_repeatable and call.answers.has(prompt.name) {
        call.skipped.push(prompt.name)
        if call.skipped.count(each => each == prompt.name) == 100 { fail :stuck }
        call.reused_answers += 1
        call.receive(call.answers[prompt.name])
        return none
      }

      if not prompt.is_repeatable { call.one_time_pending = prompt.name }
      call.issued.push(prompt)
      call.skipped = []
      return :action(prompt.name, prompt.text, numbers)
    }
    :step(:invoke(name, values, into)) => {
      arguments = values.map(value => evaluate(value, frame.variables))
      if steps_left == 0 {
        frame.work.push(work)
        return :busy
      }

      steps_left -= 1
      frame.awaited = into
      if call.frames.size == @limits.max_frames { fail :too_deep }
      call.frames.push(@frame_for(name, arguments))
    }
    :step(:finish(value)) => {
      computed = evaluate(value, frame.variables)
      _ = call.frames.pop()
      if call.frames.is_empty() { return :finished(computed) }
      call.receive(computed)
    }
  }

  none
}

fn work_for(steps: [Step]) -> List<Work> { steps.reversed().map(step => :step(step)) }
fn in_loop(body: [Step]) -> List<Work> { [Work.loop_end(copy body)] + work_for(body) }

fn after_loop(work: [Work]) -> List<Work> {
  copy work[..work.find_last_where(item => item is :loop_end(_)) else panic("not in a loop")]
}

fn evaluate(value: Expression, variables: Map<Text, Int>) -> Int fails Fault {
  match value {
    :number(n) => n
    :variable(name) => variables.get(name) else panic("{name} was read, and has no value")
    :arithmetic(operator, left, right) => {
      (a, b) = (i128(evaluate(left, variables)), i128(evaluate(right, variables)))
      if b == 0 and operator is :divided_by | :remainder { fail :division_by_zero }
      exact = match operator {
        :plus => a + b
        :minus => a - b
        :times => a * b
        :divided_by => a / b
        :remainder => a % b
      }

      if "{exact}".trim_prefix("-").size > 18 { fail :overflow }
      Int(exact)
    }
  }
}

fn holds(condition: Condition, variables: Map<Text, Int>) -> Bool fails Fault {
  match condition {
    :less(a, b) => evaluate(a, variables) < evaluate(b, variables)
    :equal(a, b) => evaluate(a, variables) == evaluate(b, variables)
    :opposite(inner) => not holds(inner, variables)
    :both(a, b) => holds(a, variables) and holds(b, variables)
  }
}

// Moves a frame if it's on old code and can move. Otherwise returns the reasons that could be
// reported for it. `above` has the frames that it's waiting for.
pub fn Model.try_move(self, edit frame: Frame, issued: [Prompt], above: [Frame]) -> List<Obstacle> {
  if not @is_old(frame) { return [] }
  (source, version) = @scripts[frame.script.name]
  name = checkpoint_ahead(frame.work) else return [:between_checkpoints]
  work = work_from(name, work_for(source.steps)) else return [:checkpoint_gone(name)]
  :step(:checkpoint(_, fallbacks)) = work[work.size - 1] else panic("not at the checkpoint")

  names = source.parameters + source.steps.flat_map(names_in_step)
  settled = frame.variables.filter((each, _) => each != frame.awaited)
  var variables = settled.filter((each, _) => names.has(each)), obstacles = List<Obstacle>()
  for given in fallbacks {
    if variables.has(given.variable) or given.variable == frame.awaited { continue }
    sources = names_in(given.value)
    if sources.any(each => each == frame.awaited) {
      obstacles.push(:no_value(given.variable))
    } else if sources.all(each => settled.has(each)) {
      variables[given.variable] = evaluate(given.value, settled) catch _ { continue }
    }
  }

  for each in names {
    if may_read(each, work) and not variables.has(each) and each != frame.awaited {
      obstacles.push(:no_value(each))
    }
  }

  if not obstacles.is_empty() { return obstacles }
  (moving, staying) = (@explore(work), @explore(frame.work))
  var reopened = Set<Text>()
  for past in @possible_pasts(issued, above) {
    reopened.add_all(moving.could_ask_again(past).difference(staying.could_ask_again(past)))
  }

  if not reopened.is_empty() { return reopened.map(action => :would_repeat(action)) }

  for action in @protected {
    expect not @missed_at(name, frame.script, issued).has(action)
  }

  awaited = if names.any(each => each == frame.awaited) { frame.awaited } else { none }
  frame = Frame { script: source, version, work, variables, awaited }
  []
}

// A frame's move, as a preview would give it.
pub data Moved {
  script: Text,
  version: Int,
  checkpoint: Text,
  missed: List<Text>,
  lost: List<Text>,
  filled: List<(Text, Int)>,
}

pub fn Model.describe_move(self, before: Frame, after: Frame, issued: [Prompt]) -> Moved {
  checkpoint = checkpoint_ahead(before.work) else panic("it moved")
  (had, has) = (before.names_with_values(), after.names_with_values())
  Moved {
    script: before.script.name,
    version: before.version,
    checkpoint,
    missed: @missed_at(checkpoint, before.script, issued).keys().sorted(),
    lost: had.difference(has).keys().sorted(),
    filled: has.difference(had).map(name => (name, after.variables[name])).sorted(),
  }
}

fn Frame.names_with_values(self) -> Set<Text> {
  var names = Set.of(@variables.keys())
  if @awaited is some(name) { names.add(name) }
  names
}

// All that a frame might miss by a move, now or later.
pub fn Model.risk_of(self, frame: Frame, issued: [Prompt]) -> List<Text> {
  if not @is_old(frame) { return [] }
  var found = Set<Text>()
  for name in checkpoints_from(frame.work) { found.add_all(@missed_at(name, frame.script, issued)) }
  found.keys().sorted()
}

// What a call misses if it moves at a checkpoint, from an old version to the current one.
fn Model.missed_at(self, name: Str, from: Script, issued: [Prompt]) -> Set<Text> {
  to = @scripts[from.name].0
  moving = @explore(work_from(name, work_for(to.steps)) else return Set()).names()
  staying = @explore(work_from(name, work_for(from.steps)) else panic("no checkpoint")).names()
  (passed, skipped) = (@on_ways_to(name, from), @on_ways_to(name, to))
  staying.union(skipped.difference(passed))
    .filter(action => not moving.has(action) and not issued.any(prompt => prompt.name == action))
}

// The actions of each step that the script's start has a way to, and that has a way on to the
// checkpoint.
fn Model.on_ways_to(self, name: Str, source: Script) -> Set<Text> {
  var found = Set<Text>()
  for work in ways_from(work_for(source.steps)) {
    some(:step(step)) = work.last() else continue
    if step is :act(_, _, _) | :invoke(_, _, _) and checkpoints_from(work).has(name) {
      found.extend(@prompts_in([step]).map(prompt => prompt.name))
    }
  }

  found
}

fn checkpoints_from(work: [Work]) -> List<Text> {
  ways_from(work)
    .filter_map(each => if each.last() is some(:step(:checkpoint(name, _))) { name } else { none })
}

// Lists the work that's left before each step that some path comes to, if every invocation returns.
// It leaves out the steps that only set a variable.
fn ways_from(from: [Work]) -> List<List<Work>> {
  var seen = List<List<Work>>(), pending = [copy from].map(work => work)
  while not pending.is_empty() {
    var work = pending.remove(pending.size - 1)
    if work.last() is not some(:step(:set(_, _))) {
      if seen.has(work) { continue }
      seen.push(work)
    }

    match work.pop() else continue {
      :loop_end(body) | :step(:repeat(body)) => pending.push(work + in_loop(body))
      :step(:leave_loop) => pending.push(after_loop(work))
      :step(:when(_, a, b)) => pending += [work + work_for(a), work + work_for(b)]
      :step(:finish(_)) => {}
      :step(_) => pending.push(work)
    }
  }

  seen
}

fn Prospect.names(self) -> Set<Text> { Set.of(@prompts.map(prompt => prompt.name)) }

// What a call has been issued, alone and with each action that one of the frames could issue.
fn Model.possible_pasts(self, issued: [Prompt], frames: [Frame]) -> List<List<Prompt>> {
  var prompts = Set<Prompt>()
  for frame in frames {
    prompts.extend(@prompts_in(frame.script.steps))
    prompts.extend(@prompts_in(@scripts[frame.script.name].0.steps))
  }

  var pasts = prompts.map(prompt => issued + [prompt])
  pasts.push(issued)
  pasts
}

// Every step counts, whether or not anything leads to it.
fn Model.prompts_in(self, steps: [Step]) -> List<Prompt> {
  steps.flat_map(step => match step {
    :act(prompt, _, _) => [prompt]
    :invoke(name, _, _) => @prospects[name].prompts.keys()
    :when(_, a, b) => @prompts_in(a + b)
    :repeat(body) => @prompts_in(body)
    :set(_, _) | :leave_loop | :finish(_) | :checkpoint(_, _) => []
  })
}

// Which of the issued actions some work could ask the host for.
fn Prospect.could_ask_again(self, issued: [Prompt]) -> Set<Text> {
  var names = Set<Text>()
  for prompt in @prompts {
    earlier = issued.filter(each => each.name == prompt.name)
    gets_first_answer = not prompt.is_repeatable and earlier.any(each => not each.is_repeatable)
    if not earlier.is_empty() and not gets_first_answer { names.add(prompt.name) }
  }

  names
}

// Tries every path.
fn Model.explore(self, from: [Work]) -> Prospect {
  var found = Prospect {}, seen = List<List<Work>>(), pending = [copy from].map(work => work)
  while not pending.is_empty() {
    var work = pending.remove(pending.size - 1)

    // Paths only multiply, or come round again, at a branch or a loop.
    if work.last() is some(:loop_end(_) | :step(:when(_, _, _))) {
      if seen.has(work) { continue }
      seen.push(work)
    }

    match work.pop() else :step(:finish(:number(0))) {
      :loop_end(body) | :step(:repeat(body)) => pending.push(work + in_loop(body))
      :step(:leave_loop) => pending.push(after_loop(work))
      :step(:when(_, a, b)) => pending += [work + work_for(a), work + work_for(b)]
      :step(:set(_, _) | :checkpoint(_, _)) => pending.push(work)
      :step(:finish(_)) => found.may_finish = true
      :step(:act(prompt, _, _)) => {
        found.prompts.add(prompt)
        pending.push(work)
      }
      :step(:invoke(name, _, _)) => {
        found.prompts.add_all(@prospects[name].prompts)
        if @prospects[name].may_finish { pending.push(work) }
      }
    }
  }

  found
}

fn checkpoint_ahead(from: [Work]) -> Text? {
  var work = copy from
  for _ in 0..100 {
    match try work.pop() {
      :step(:checkpoint(name, _)) => return name
      :step(:repeat(body)) | :loop_end(body) => work += in_loop(body)
      :step(:leave_loop) => work = after_loop(work)
      else => return none
    }
  }

  none
}

// The work that's left on reaching the named checkpoint, with the checkpoint itself on top.
fn work_from(name: Str, work: [Work]) -> List<Work>? {
  for at, item in work {
    below = copy work[..at]
    inside: List<List<Work>> = match item {
      :step(:checkpoint(found, _)) if found == name => return below + [item]
      :step(:when(_, a, b)) => [work_for(a), work_for(b)]
      :step(:repeat(body)) => [in_loop(body)]
      else => []
    }

    for part in inside {
      if work_from(name, part) is some(found) { return below + found }
    }
  }

  none
}

pub fn may_read_unset(source: Script) -> Bool {
  source.steps.flat_map(names_in_step).any(name => {
    not source.parameters.has(name) and may_read(name, work_for(source.steps))
  })
}

// Tries every path, to see if one reads the variable before it writes it.
fn may_read(name: Str, from: [Work]) -> Bool {
  var seen = List<List<Work>>(), pending = [copy from].map(work => work)
  while pending.pop() is some(state) {
    if seen.has(state) { continue }
    seen.push(state)
    var work = copy state
    match work.pop() else continue {
      :loop_end(body) | :step(:repeat(body)) => pending.push(work + in_loop(body))
      :step(:leave_loop) => pending.push(after_loop(work))
      :step(step) => {
        if reads(step).has(name) { return true }
        if step is :when(_, a, b) {
          pending += [work + work_for(a), work + work_for(b)]
        } else if writes(step) != name and step is not :finish(_) {
          pending.push(work)
        }
      }
    }
  }

  false
}

fn reads(step: Step) -> List<Text> {
  match step {
    :set(_, value) | :finish(value) => names_in(value)
    :when(condition, _, _) => names_in_condition(condition)
    :act(_, values, _) | :invoke(_, values, _) => values.flat_map(names_in)
    :repeat(_) | :leave_loop | :checkpoint(_, _) => []
  }
}

fn writes(step: Step) -> Text? {
  match step {
    :set(name, _) => name
    :act(_, _, into) | :invoke(_, _, into) => into
    else => none
  }
}

fn names_in_step(step: Step) -> List<Text> {
  var names = reads(step)
  if writes(step) is some(name) { names.push(name) }
  match step {
    :when(_, a, b) => names + (a + b).flat_map(names_in_step)
    :repeat(body) => body.flat_map(names_in_step)
    :checkpoint(_, fallbacks) => fallbacks.map(given => given.variable)
    else => names
  }
}

fn names_in_condition(condition: Condition) -> List<Text> {
  match condition {
    :less(a, b) | :equal(a, b) => names_in(a) + names_in(b)
    :opposite(inner) => names_in_condition(inner)
    :both(a, b) => names_in_condition(a) + names_in_condition(b)
  }
}

fn names_in(value: Expression) -> List<Text> {
  match value {
    :number(_) => []
    :variable(name) => [name]
    :arithmetic(_, a, b) => names_in(a) + names_in(b)
  }
}
