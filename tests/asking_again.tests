// Marking an action as repeatable lets a script repeat it, and doesn't let an upgrade do so.

import callflow { Runtime, Straggler, Ticket }
import callflow/script {
  Script, Step, act, checkpoint, finish, invoke, leave_loop, number, repeat, variable, when,
}
import ./helpers { loaded, main_with, next_action, waiting_in }

const charge = act("charge", into: "ok")

const retry = repeat([
  act("charge", into: "ok", repeatable: true),
  when(variable("ok").equals(number(1)), [leave_loop()]),
])

const pay = Script { name: "pay", steps: [retry] }
const ask = act("ask", into: "wants")
const hold = act("hold")
const held = checkpoint("held")
const bye = act("bye", "Bye")

// Answers an action with 1, and names the one that follows.
fn name_after(edit runtime: Runtime, ticket: Ticket) -> Text {
  runtime.answer(ticket, 1)
  next_action(edit runtime, ticket.call).name()
}

fn kept_from_charge(ticket: Ticket) -> Straggler {
  Straggler { call: ticket.call, script: "main", version: 1, obstacle: :would_repeat("charge") }
}

test "a caller who has paid doesn't move to a version that charges afterward" {
  var runtime = Runtime.new([main_with([retry, hold, held, bye])])
  ticket = waiting_in(edit runtime, "hold", answer: 1)
  report = runtime.upgrade([main_with([hold, held, each(retry, charge, invoke("pay")), bye]), pay])
  expect name_after(edit runtime, ticket) == "bye"
  expect report.moved_frames == 0 and report.stragglers == [kept_from_charge(ticket)]
  expect "{report.stragglers[0].obstacle}" == "the current version could repeat the action charge"
}

test "a one-time charge that awaits its answer counts as issued" {
  var runtime = Runtime.new([main_with([charge, checkpoint("paid"), bye])])
  ticket = waiting_in(edit runtime, "charge")
  report = runtime.upgrade([main_with([checkpoint("paid"), retry, bye])])
  runtime.answer(ticket, 1)
  last = next_action(edit runtime, ticket.call)
  expect last.name() == "bye"
  expect report.moved_frames == 0 and report.stragglers == [kept_from_charge(ticket)]

  runtime.answer(last.ticket)
  expect loaded(runtime) == ["main 1", "main 2"]
  expect runtime.run(ticket.call) == :finished(0)
  expect loaded(runtime) == ["main 2"]
}

test "of two callers at one checkpoint, only the one who hasn't paid moves" {
  maybe_pay = when(variable("wants").equals(number(1)), [retry])
  var runtime = Runtime.new([main_with([ask, maybe_pay, hold, held, bye])])
  paid = waiting_in(edit runtime, "hold", answer: 1)
  unpaid = waiting_in(edit runtime, "hold")
  report = runtime.upgrade([main_with([ask, hold, held, retry, bye])])
  expect name_after(edit runtime, paid) == "bye"
  expect name_after(edit runtime, unpaid) == "charge"
  expect report.moved_frames == 1 and report.stragglers == [kept_from_charge(paid)]
}

test "a caller who was held back moves at a checkpoint that's past the charge" {
  survey = [act("survey"), checkpoint("done")]
  var runtime = Runtime.new([main_with([retry, hold, held] + survey + [bye])])
  ticket = waiting_in(edit runtime, "hold", answer: 1)
  report = runtime.upgrade([main_with([hold, held, retry] + survey + [act("bye", "So long")])])
  runtime.answer(ticket)
  action = next_action(edit runtime, ticket.call)
  expect action.name() == "survey"
  expect report.moved_frames == 0
  expect runtime.stragglers().is_empty() and loaded(runtime) == ["main 2"]

  runtime.answer(action.ticket)
  expect next_action(edit runtime, ticket.call).text() == "So long"
}

fn music_loop(tune: Str) -> Step {
  repeat([act("music", tune, repeatable: true), checkpoint("waiting")])
}

test "a caller in a hold loop gets new music at once" {
  var runtime = Runtime.new([main_with([music_loop("Pan pipes")])])
  ticket = waiting_in(edit runtime, "music")
  expect runtime.upgrade([main_with([music_loop("Jazz")])]).moved_frames == 1
  runtime.answer(ticket)
  expect next_action(edit runtime, ticket.call).text() == "Jazz"
}

test "a charge that's one-time in both versions holds nobody back" {
  var runtime = Runtime.new([main_with([charge, checkpoint("paid"), finish(variable("ok"))])])
  ticket = waiting_in(edit runtime, "charge")
  report = runtime.upgrade([main_with([checkpoint("paid"), charge, finish(variable("ok"))])])
  expect report.moved_frames == 1
  runtime.answer(ticket, 7)
  expect runtime.run(ticket.call) == :finished(7)
}

test "a missing checkpoint or value is reported before a repeat is" {
  var runtime = Runtime.new([main_with([retry, hold, held, bye])])
  _ = waiting_in(edit runtime, "hold", answer: 1)
  report = runtime.upgrade([main_with([ask, held, retry, finish(variable("wants"))])])
  expect report.stragglers.map(s => s.obstacle) == [:no_value("wants")]
  expect runtime.upgrade([main_with([hold, retry])]).stragglers.map(s => s.obstacle)
    == [:checkpoint_gone("held")]
}

test "a caller who was held back tries again at an upgrade, even one of another script" {
  var runtime = Runtime.new([main_with([retry, hold, held, bye])])
  ticket = waiting_in(edit runtime, "hold", answer: 1)
  expect runtime.upgrade([main_with([hold, held, invoke("pay"), bye]), pay]).moved_frames == 0
  expect runtime.upgrade([each(main_with([held, bye]), Script { ..pay, steps: [] })]).moved_frames
    == 1
  expect name_after(edit runtime, ticket) == "bye"
}

test "a frame stays for an action that was issued by a script that it invoked" {
  var runtime = Runtime.new([main_with([invoke("pay"), held, bye]), pay])
  ticket = waiting_in(edit runtime, "charge")
  report = runtime.upgrade([main_with([held, invoke("pay"), bye])])
  expect report.stragglers == [kept_from_charge(ticket)]
  expect name_after(edit runtime, ticket) == "bye"
}

test "a caller who pays after the upgrade stays when they reach the checkpoint" {
  var runtime = Runtime.new([main_with([ask, retry, held, bye])])
  ticket = waiting_in(edit runtime, "ask")
  _ = runtime.upgrade([main_with([ask, held, retry, bye])])
  runtime.answer(ticket)
  expect name_after(edit runtime, next_action(edit runtime, ticket.call).ticket) == "bye"
}

test "a hold loop keeps its old music if the new one has a way back to the menu" {
  menu = act("menu", repeatable: true)
  var runtime = Runtime.new([main_with([menu, music_loop("Pan pipes")])])
  ticket = waiting_in(edit runtime, "music")
  way_back = when(number(0).equals(number(1)), [leave_loop()])
  hold_loop = repeat([act("music", "Jazz", repeatable: true), checkpoint("waiting"), way_back])
  report = runtime.upgrade([main_with([repeat([menu, hold_loop])])])
  expect report.stragglers.map(s => s.obstacle) == [:would_repeat("menu")]
  runtime.answer(ticket)
  expect next_action(edit runtime, ticket.call).text() == "Pan pipes"
}

// The rest are README.md's ways for an action to come again, each with its way to avoid that.

test "an action comes again from a script that old code invokes, but not from a new one" {
  var runtime = Runtime.new([
    main_with([retry, hold, held, invoke("wrap_up")]),
    Script { name: "wrap_up", steps: [bye] },
  ])

  ticket = waiting_in(edit runtime, "hold", answer: 1)
  (name, next) = each(("wrap_up", "charge"), ("pay_and_wrap_up", "bye"))
  _ = runtime.upgrade([main_with([hold, held, invoke(name)]), Script { name, steps: [retry, bye] }])
  expect name_after(edit runtime, ticket) == next
}

test "it also comes again from a script that unchanged code invokes, with nobody reported" {
  wrap_up = Script { name: "wrap_up", steps: [bye] }
  var runtime = Runtime.new([main_with([invoke("pay"), hold, invoke("wrap_up")]), pay, wrap_up])
  ticket = waiting_in(edit runtime, "hold", answer: 1)
  report = runtime.upgrade([Script { ..pay, steps: [] }, Script { ..wrap_up, steps: [retry, bye] }])
  expect report.stragglers.is_empty() and name_after(edit runtime, ticket) == "charge"
}

test "an action comes again if the old version had any way to it, unless the checkpoint is renamed" {
  never_taken = when(variable("ok").equals(number(0)), [retry])
  var runtime = Runtime.new([main_with([retry, hold, held, never_taken, bye])])
  ticket = waiting_in(edit runtime, "hold", answer: 1)
  (name, next) = each(("held", "charge"), ("held before paying", "bye"))
  _ = runtime.upgrade([main_with([hold, checkpoint(name), retry, bye])])
  expect name_after(edit runtime, ticket) == next
}

test "an action comes again if a frame underneath issues it, unless the checkpoint is renamed" {
  var runtime =
    Runtime.new([main_with([invoke("pay"), retry, bye]), Script { ..pay, steps: [hold, held] }])
  ticket = waiting_in(edit runtime, "hold")
  (name, next) = each(("held", "charge"), ("held before paying", "bye"))
  _ = runtime.upgrade([
    main_with([invoke("pay"), bye]),
    Script { ..pay, steps: [hold, checkpoint(name), retry] },
  ])

  runtime.answer(ticket)
  first = next_action(edit runtime, ticket.call)
  expect first.name() == "charge" and name_after(edit runtime, first.ticket) == next
}

test "an action comes again if an endless script now returns to it, unless there's a rename" {
  queue = Script { name: "queue", steps: [music_loop("Jazz")] }
  var runtime = Runtime.new([main_with([retry, invoke("queue"), retry]), queue])
  ticket = waiting_in(edit runtime, "music", answer: 1)
  (name, next) = each(("waiting", "charge"), ("about to return", "music"))
  _ = runtime.upgrade([Script { ..queue, steps: [checkpoint(name)] }])
  expect name_after(edit runtime, ticket) == next
}

test "an action comes again if a second upgrade adds it above a frame that has moved" {
  paying = Script { ..pay, steps: [hold, held, retry] }
  first_pay = Script { ..pay, steps: each([hold, held], [hold, held, charge]) }
  var runtime = Runtime.new([main_with([invoke("pay"), held, bye]), first_pay])
  ticket = waiting_in(edit runtime, "hold")
  (name, is_together, next) =
    each(("held", false, "charge"), ("held before paying", false, "bye"), ("held", true, "bye"))
  swapped = main_with([checkpoint(name), invoke("pay"), bye])
  if not is_together { _ = runtime.upgrade([swapped]) }
  _ = runtime.upgrade([swapped, paying])
  runtime.answer(ticket)
  first = next_action(edit runtime, ticket.call)
  expect first.name() == "charge" and name_after(edit runtime, first.ticket) == next
}

test "an action comes again if a second upgrade puts it in a script that a moved frame invokes" {
  var runtime = Runtime.new([main_with([retry, hold, held, bye])])
  ticket = waiting_in(edit runtime, "hold", answer: 1)
  invoking = main_with([hold, held, invoke("pay"), bye])
  (is_together, next) = each((false, "charge"), (true, "bye"))
  if not is_together { _ = runtime.upgrade([invoking, Script { ..pay, steps: [] }]) }
  _ = runtime.upgrade([invoking, pay])
  expect name_after(edit runtime, ticket) == next
}
