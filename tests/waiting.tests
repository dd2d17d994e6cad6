// A frame that's waiting for a script doesn't move to where it could repeat that script's actions.

import callflow { Action, Obstacle, Report, Runtime }
import callflow/script {
  Script, Step, act, checkpoint, invoke, leave_loop, number, repeat, variable, when,
}
import ./helpers { loaded, main_with, next_action }

const card = act("card", into: "entered")
const charge = act("charge")

const retry = repeat([
  act("charge", into: "ok", repeatable: true),
  when(variable("ok").equals(number(1)), [leave_loop()]),
])

const retry_if_entered = when(variable("entered").equals(number(1)), [retry])
const carded = checkpoint("carded")
const mid = checkpoint("mid")
const bye = act("bye")

const first_main = Script { name: "main", steps: [invoke("pay"), mid, act("hold"), bye] }
const swapped = Script { name: "main", steps: [act("hold"), mid, invoke("pay"), bye] }
const charging_main = Script { name: "main", steps: [invoke("pay"), mid, retry, bye] }

const kept_from_charge: (Text, Int, Obstacle) = ("main", 1, :would_repeat("charge"))

fn pay_with(steps: List<Step>) -> Script { Script { name: "pay", steps } }

// Starts a call, and leaves it waiting on its first action.
fn first_action(edit runtime: Runtime) -> Action {
  next_action(edit runtime, runtime.start("main"))
}

// Answers an action and all that follow it with 1, and names those that followed.
fn names_after(edit runtime: Runtime, first: Action) -> List<Text> {
  var names = List<Text>()
  runtime.answer(first.ticket, 1)
  while runtime.run(first.ticket.call) is :action(action) {
    names.push(action.name())
    runtime.answer(action.ticket, 1)
  }

  names
}

fn reasons(report: Report) -> List<(Text, Int, Obstacle)> {
  report.stragglers.map(s => (s.script, s.version, s.obstacle))
}

test "a caller who is entering their card doesn't move to a version that charges afterward" {
  var runtime = Runtime.new([first_main, pay_with([card, retry])])
  entering = first_action(edit runtime)
  report = runtime.upgrade([swapped])
  expect names_after(edit runtime, entering) == ["charge", "hold", "bye"]
  expect report.moved_frames == 0 and reasons(report) == [kept_from_charge]
}

test "a frame stays for an action in a script that hasn't been invoked yet" {
  bill = Script { name: "bill", steps: [retry] }
  var runtime = Runtime.new([first_main, pay_with([card, invoke("bill")]), bill])
  entering = first_action(edit runtime)
  report = runtime.upgrade([swapped])
  expect names_after(edit runtime, entering) == ["charge", "hold", "bye"]
  expect report.moved_frames == 0 and reasons(report) == [kept_from_charge]
}

test "a frame moves once the script returns without having issued the action" {
  var runtime = Runtime.new([first_main, pay_with([card, retry_if_entered])])
  entering = first_action(edit runtime)
  report = runtime.upgrade([charging_main])
  expect report.moved_frames == 0 and reasons(report) == [kept_from_charge]

  runtime.answer(entering.ticket, 0)
  charging = next_action(edit runtime, entering.ticket.call)
  expect charging.name() == "charge"
  expect runtime.stragglers().is_empty() and loaded(runtime) == ["main 2", "pay 1"]
  expect names_after(edit runtime, charging) == ["bye"]
}

test "a charge that's one-time in both places holds no waiting frame back" {
  var runtime = Runtime.new([first_main, pay_with([card, charge])])
  entering = first_action(edit runtime)
  expect runtime.upgrade([swapped]).moved_frames == 1
  expect names_after(edit runtime, entering) == ["charge", "bye"]
}

test "a frame moves in the same upgrade as the one that held it" {
  var runtime = Runtime.new([first_main, pay_with([card, carded, retry])])
  entering = first_action(edit runtime)
  report = runtime.upgrade([pay_with([card, carded]), charging_main])
  expect report.moved_frames == 2 and report.stragglers.is_empty()
  expect names_after(edit runtime, entering) == ["charge", "bye"]
}

test "a frame stays for an action that only the old version of its invoked script has" {
  var runtime = Runtime.new([first_main, pay_with([card, retry])])
  entering = first_action(edit runtime)
  report = runtime.upgrade([pay_with([card]), charging_main])
  expect names_after(edit runtime, entering) == ["charge", "hold", "bye"]
  expect report.moved_frames == 0
  expect reasons(report) == [kept_from_charge, ("pay", 1, :between_checkpoints)]
}

test "a frame stays for an action that only the new version of its invoked script has" {
  var runtime = Runtime.new([first_main, pay_with([card, carded])])
  entering = first_action(edit runtime)
  report = runtime.upgrade([pay_with([card, carded, retry]), swapped])
  expect names_after(edit runtime, entering) == ["charge", "hold", "bye"]
  expect report.moved_frames == 1 and reasons(report) == [kept_from_charge]
}

test "a waiting frame moves to a version that only adds other actions" {
  var runtime = Runtime.new([first_main, pay_with([card, retry])])
  entering = first_action(edit runtime)
  surveying = main_with([invoke("pay"), mid, act("survey", repeatable: true), bye])
  expect runtime.upgrade([surveying]).moved_frames == 1
  expect names_after(edit runtime, entering) == ["charge", "survey", "bye"]
}
