// A frame that's waiting for a script doesn't move to where it could repeat that script's actions.

import callflow { Obstacle, Report, Runtime }
import callflow/script {
  Script, Step, act, checkpoint, finish, invoke, leave_loop, number, repeat, variable, when,
}
import ./helpers { loaded, main_with, names_after, next_action, waiting_in }

const card = act("card", into: "entered")
const charge = act("charge")

const retry = repeat([
  act("charge", into: "ok", repeatable: true),
  when(variable("ok").equals(number(1)), [leave_loop()]),
])

const retry_if_entered = when(variable("entered").equals(number(1)), [retry])
const carded = checkpoint("carded")
const mid = checkpoint("mid")
const bye = act("bye")

const first_main = Script { name: "main", steps: [invoke("pay"), mid, act("hold"), bye] }
const swapped = Script { name: "main", steps: [act("hold"), mid, invoke("pay"), bye] }
const charging_main = Script { name: "main", steps: [invoke("pay"), mid, retry, bye] }

const kept_from_charge: (Text, Int, Obstacle) = ("main", 1, :would_repeat("charge"))

fn pay_with(steps: List<Step>) -> Script { Script { name: "pay", steps } }

fn reasons(report: Report) -> List<(Text, Int, Obstacle)> {
  report.stragglers.map(s => (s.script, s.version, s.obstacle))
}

test "a caller who is entering their card doesn't move to a version that charges afterward" {
  var runtime = Runtime.new([first_main, pay_with([card, retry])])
  entering = waiting_in(edit runtime, "card")
  report = runtime.upgrade([swapped])
  expect names_after(edit runtime, entering) == ["charge", "hold", "bye"]
  expect report.moved_frames == 0 and reasons(report) == [kept_from_charge]
}

test "a frame stays for an action in a script that hasn't been invoked yet" {
  bill = Script { name: "bill", steps: [retry] }
  var runtime = Runtime.new([first_main, pay_with([card, invoke("bill")]), bill])
  entering = waiting_in(edit runtime, "card")
  report = runtime.upgrade([swapped])
  expect names_after(edit runtime, entering) == ["charge", "hold", "bye"]
  expect report.moved_frames == 0 and reasons(report) == [kept_from_charge]
}

test "a frame moves once the script returns without having issued the action" {
  var runtime = Runtime.new([first_main, pay_with([card, retry_if_entered])])
  entering = waiting_in(edit runtime, "card")
  report = runtime.upgrade([charging_main])
  expect report.moved_frames == 0 and reasons(report) == [kept_from_charge]

  runtime.answer(entering, 0)
  charging = next_action(edit runtime, entering.call)
  expect charging.name() == "charge"
  expect runtime.stragglers().is_empty() and loaded(runtime) == ["main 2", "pay 1"]
  expect names_after(edit runtime, charging.ticket) == ["bye"]
}

test "a charge that's one-time in both places holds no waiting frame back" {
  var runtime = Runtime.new([first_main, pay_with([card, charge])])
  entering = waiting_in(edit runtime, "card")
  expect runtime.upgrade([swapped]).moved_frames == 1
  expect names_after(edit runtime, entering) == ["charge", "bye"]
}

test "a frame moves in the same upgrade as the one that held it" {
  var runtime = Runtime.new([first_main, pay_with([card, carded, retry])])
  entering = waiting_in(edit runtime, "card")
  report = runtime.upgrade([pay_with([card, carded]), charging_main])
  expect report.moved_frames == 2 and report.stragglers.is_empty()
  expect names_after(edit runtime, entering) == ["charge", "bye"]
}

test "a frame stays for an action that only the old version of its invoked script has" {
  var runtime = Runtime.new([first_main, pay_with([card, retry])])
  entering = waiting_in(edit runtime, "card")
  report = runtime.upgrade([pay_with([card]), charging_main])
  expect names_after(edit runtime, entering) == ["charge", "hold", "bye"]
  expect report.moved_frames == 0
  expect reasons(report) == [kept_from_charge, ("pay", 1, :between_checkpoints)]
}

test "a frame stays for an action that only the new version of its invoked script has" {
  var runtime = Runtime.new([first_main, pay_with([card, carded])])
  entering = waiting_in(edit runtime, "card")
  report = runtime.upgrade([pay_with([card, carded, retry]), swapped])
  expect names_after(edit runtime, entering) == ["charge", "hold", "bye"]
  expect report.moved_frames == 1 and reasons(report) == [kept_from_charge]
}

test "a waiting frame moves to a version that only adds other actions" {
  var runtime = Runtime.new([first_main, pay_with([card, retry])])
  entering = waiting_in(edit runtime, "card")
  surveying = main_with([invoke("pay"), mid, act("survey", repeatable: true), bye])
  expect runtime.upgrade([surveying]).moved_frames == 1
  expect names_after(edit runtime, entering) == ["charge", "survey", "bye"]
}

test "a frame moves when the one above it does, at a later checkpoint" {
  steps = [card, act("confirm"), carded, act("receipt")]
  var runtime = Runtime.new([first_main, pay_with(steps + [retry])])
  entering = waiting_in(edit runtime, "card")
  expect runtime.upgrade([pay_with(steps), charging_main]).moved_frames == 0
  runtime.answer(entering)
  confirming = next_action(edit runtime, entering.call)
  expect runtime.stragglers().is_empty()
  expect names_after(edit runtime, confirming.ticket) == ["receipt", "charge", "bye"]
}

test "a frame moves when a later upgrade takes the action out of the script above it" {
  var runtime = Runtime.new([first_main, pay_with([card, carded, retry])])
  entering = waiting_in(edit runtime, "card")
  expect runtime.upgrade([charging_main]).moved_frames == 0
  expect runtime.upgrade([pay_with([card, carded])]).moved_frames == 2
  expect names_after(edit runtime, entering) == ["charge", "bye"]
}

test "every frame above counts, and not just the next" {
  var runtime = Runtime.new([
    first_main,
    pay_with([invoke("bill")]),
    Script { name: "bill", steps: [card, retry] },
  ])

  entering = waiting_in(edit runtime, "card")
  report = runtime.upgrade([charging_main, Script { name: "bill", steps: [card] }])
  expect reasons(report) == [kept_from_charge, ("bill", 1, :between_checkpoints)]
  expect names_after(edit runtime, entering) == ["charge", "hold", "bye"]
}

test "a frame stays for the current version of a script, even if the frame in it can't move yet" {
  var runtime = Runtime.new([first_main, pay_with([card, act("confirm"), carded])])
  entering = waiting_in(edit runtime, "card")
  report = runtime.upgrade([pay_with([card, carded, retry]), swapped])
  expect reasons(report) == [kept_from_charge, ("pay", 1, :between_checkpoints)]
  expect names_after(edit runtime, entering) == ["confirm", "charge", "hold", "bye"]
}

test "a frame stays if only one of the two charges is one-time" {
  (above, below) = each((charge, retry), (retry, charge))
  var runtime = Runtime.new([first_main, pay_with([card, above])])
  entering = waiting_in(edit runtime, "card")
  expect reasons(runtime.upgrade([main_with([mid, below, bye])])) == [kept_from_charge]
  expect names_after(edit runtime, entering) == ["charge", "hold", "bye"]
}

test "a one-time charge that may never be issued doesn't excuse a repeatable one that may be" {
  var runtime = Runtime.new([first_main, pay_with([card, retry])])
  entering = waiting_in(edit runtime, "card")
  report = runtime.upgrade([pay_with([card, charge]), swapped])
  expect reasons(report) == [kept_from_charge, ("pay", 1, :between_checkpoints)]
  expect names_after(edit runtime, entering) == ["charge", "hold", "bye"]
}

test "nor does it excuse a repeatable one that the call has had" {
  if_unentered = when(variable("entered").equals(number(0)), [charge])
  var runtime = Runtime.new([main_with([retry] + first_main.steps), pay_with([card, if_unentered])])
  paying = waiting_in(edit runtime, "charge")
  runtime.answer(paying, 1)
  entering = next_action(edit runtime, paying.call).ticket
  expect reasons(runtime.upgrade([main_with([mid, charge, bye])])) == [kept_from_charge]
  expect names_after(edit runtime, entering) == ["hold", "bye"]
}

test "a frame that stays for both marks moves once the one-time charge is issued" {
  var runtime = Runtime.new([first_main, pay_with([card, charge, retry])])
  entering = waiting_in(edit runtime, "card")
  expect reasons(runtime.upgrade([main_with([mid, charge, bye])])) == [kept_from_charge]
  runtime.answer(entering)
  charging = next_action(edit runtime, entering.call)
  expect runtime.stragglers().is_empty()
  expect names_after(edit runtime, charging.ticket) == ["charge", "bye"]
}

// Every step of a script above counts, even one that the script's start doesn't lead to.

const hold = act("hold", repeatable: true)
const plain_charge = act("charge", repeatable: true)
const ready = checkpoint("ready")
const done = finish(number(0))
const brief_main = main_with([invoke("pay"), mid, bye])
const late_charging_main = main_with([mid, plain_charge, bye])

test "a frame stays for a charge that follows a script that has become endless" {
  queue = Script { name: "queue", steps: [hold] }
  var runtime = Runtime.new([brief_main, pay_with([invoke("queue"), plain_charge]), queue])
  holding = waiting_in(edit runtime, "hold")
  report = runtime.upgrade([late_charging_main, Script { ..queue, steps: [repeat([hold])] }])
  expect names_after(edit runtime, holding) == ["charge", "bye"]
  expect report.moved_frames == 0
  expect reasons(report) == [kept_from_charge, ("queue", 1, :between_checkpoints)]
}

test "a frame stays for a charge past a finish, which the frame above moves to" {
  var runtime = Runtime.new([brief_main, pay_with([hold, ready])])
  holding = waiting_in(edit runtime, "hold")
  report = runtime.upgrade([late_charging_main, pay_with([done, ready, plain_charge])])
  expect names_after(edit runtime, holding) == ["charge", "bye"]
  expect report.moved_frames == 1 and reasons(report) == [kept_from_charge]
}

test "it also stays if the frame above will only move there later" {
  var runtime = Runtime.new([brief_main, pay_with([hold, card, ready])])
  holding = waiting_in(edit runtime, "hold")
  report = runtime.upgrade([late_charging_main, pay_with([done, ready, plain_charge])])
  expect names_after(edit runtime, holding) == ["card", "charge", "bye"]
  expect report.moved_frames == 0
  expect reasons(report) == [kept_from_charge, ("pay", 1, :between_checkpoints)]
}

test "a step that will never run holds a frame back until its script returns" {
  var runtime = Runtime.new([brief_main, pay_with([hold, done, plain_charge])])
  holding = waiting_in(edit runtime, "hold")
  report = runtime.upgrade([late_charging_main])
  expect report.moved_frames == 0 and reasons(report) == [kept_from_charge]
  expect names_after(edit runtime, holding) == ["charge", "bye"]
  expect loaded(runtime) == ["main 2", "pay 1"]
}

test "an invocation above only counts what its script could issue from its start" {
  (steps, moved): (List<Step>, Int) = each(([plain_charge], 0), ([done, plain_charge], 1))
  bill = Script { name: "bill", steps }
  var runtime = Runtime.new([brief_main, pay_with([hold, done, invoke("bill")]), bill])
  holding = waiting_in(edit runtime, "hold")
  expect runtime.upgrade([late_charging_main]).moved_frames == moved
  expect names_after(edit runtime, holding) == ["charge", "bye"]
}

test "a waiting frame is still held after it has moved to a version that invokes nothing" {
  var runtime = Runtime.new([brief_main, pay_with([hold, done, plain_charge])])
  _ = waiting_in(edit runtime, "hold")
  expect runtime.upgrade([main_with([mid, bye])]).moved_frames == 1
  expect reasons(runtime.upgrade([late_charging_main])) == [("main", 2, :would_repeat("charge"))]
}

fn music(tune: Str) -> Step { act("music", tune, repeatable: true) }

test "a hold loop that's waiting for a script gets new music at once" {
  play = Script { name: "play", steps: [act("announce", repeatable: true), music("Pan pipes")] }
  var runtime = Runtime.new([main_with([repeat([invoke("play"), mid])]), play])
  announcing = waiting_in(edit runtime, "announce")
  expect runtime.upgrade([main_with([repeat([music("Jazz"), mid])])]).moved_frames == 1
  runtime.answer(announcing)
  runtime.answer(next_action(edit runtime, announcing.call).ticket)
  expect next_action(edit runtime, announcing.call).text() == "Jazz"
}

test "a hold loop gets new music at once while the frame under it stays" {
  var runtime = Runtime.new([first_main, pay_with([repeat([music("Pan pipes"), carded])])])
  listening = waiting_in(edit runtime, "music")
  report = runtime.upgrade([swapped, pay_with([repeat([music("Jazz"), carded])])])
  expect report.moved_frames == 1 and reasons(report) == [("main", 1, :would_repeat("music"))]
  runtime.answer(listening)
  expect next_action(edit runtime, listening.call).text() == "Jazz"
}

test "the action that's named goes by the program as it is at each upgrade" {
  (terms, offer) = (act("terms", repeatable: true), act("offer", repeatable: true))
  intro = Script { name: "intro", steps: [] }
  var runtime = Runtime.new([intro, first_main, pay_with([card, terms, offer])])
  _ = waiting_in(edit runtime, "card")

  repeating = Script { name: "main", steps: [invoke("pay"), mid, offer, terms] }
  for (scripts, action) in [
    ([repeating], "offer"),
    ([Script { ..intro, steps: [terms] }], "terms"),
  ] {
    stragglers = runtime.upgrade(scripts).stragglers
    expect stragglers.map(straggler => straggler.obstacle) == [:would_repeat(action)]
    expect runtime.stragglers() == stragglers
  }
}
