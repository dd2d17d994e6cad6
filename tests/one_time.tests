import callflow { Refusal, Runtime }
import callflow/script {
  Script, Step, act, checkpoint, finish, invoke, leave_loop, number, repeat, set, variable, when,
}
import ./helpers { loaded, main_with, next_action, rest_of_call }

const charge = act("charge", "charge", into: "receipt")
const receipt = act("read_receipt", "receipt", [variable("receipt")])
const music = act("music", "music", repeatable: true)
const here = checkpoint("here")

test "an action that a new version puts after the checkpoint isn't issued again" {
  var runtime = Runtime.new([main_with([charge, here, receipt])])
  ticket = next_action(edit runtime, runtime.start("main")).ticket
  is_answered_first = each(true, false)
  if is_answered_first { runtime.answer(ticket, 42) }
  _ = runtime.upgrade([main_with([here, set("receipt", number(0)), charge, receipt])])
  if not is_answered_first { runtime.answer(ticket, 42) }

  expect loaded(runtime) == ["main 2"]
  expect rest_of_call(edit runtime, ticket.call) == ["receipt 42"]
  expect rest_of_call(edit runtime, runtime.start("main")) == ["charge", "receipt 0"]
}

test "an action that moves to another script isn't issued again, though no frame moves" {
  main = main_with([invoke("first"), music, invoke("second")])
  var runtime = Runtime.new([
    main,
    Script { name: "first", steps: [act("charge")] },
    Script { name: "second", steps: [] },
  ])

  call = runtime.start("main")
  runtime.answer(next_action(edit runtime, call).ticket, 42)
  _ = runtime.upgrade([
    Script { name: "first", steps: [] },
    Script { name: "second", steps: [charge, receipt] },
  ])
  expect rest_of_call(edit runtime, call) == ["music", "receipt 42"]
}

test "an action is remembered through a version that doesn't have it" {
  var runtime = Runtime.new([main_with([charge, here])])
  ticket = next_action(edit runtime, runtime.start("main")).ticket
  _ = runtime.upgrade([main_with([here])])
  _ = runtime.upgrade([main_with([here, charge, receipt])])
  runtime.answer(ticket, 42)
  expect rest_of_call(edit runtime, ticket.call) == ["receipt 42"]
}

test "a repeatable action is issued each time that it's reached" {
  var runtime = Runtime.new([main_with([music, here, music])])
  ticket = next_action(edit runtime, runtime.start("main")).ticket
  _ = runtime.upgrade([main_with([here, music, music])])
  runtime.answer(ticket)
  expect rest_of_call(edit runtime, ticket.call) == ["music", "music"]
}

const maybe = number(1).equals(number(1))

const payment_scripts = [
  Script { name: "pay", steps: [charge] },
  Script { name: "outer", steps: [invoke("pay")] },
]

test "a script that could reach a one-time action twice is refused" {
  steps: List<Step> = each(
    [charge, charge],
    [repeat([charge])],
    [when(maybe, [charge]), when(maybe, [charge])],
    [charge, invoke("outer")],
    [invoke("pay"), invoke("pay")],
    [charge, when(maybe, [invoke("main")])],
  )

  var runtime = Runtime.new(payment_scripts)
  expect runtime.upgrade([main_with(steps)]) fails Refusal {
    script: "main",
    flaw: :may_repeat("charge"),
  }
}

test "a one-time action may be in several places, or in a loop, if no path meets it twice" {
  steps: List<Step> = each(
    [when(maybe, [charge], [invoke("outer")])],
    [repeat([music, when(maybe, [charge, leave_loop()])])],
    [repeat([when(maybe, [invoke("pay"), finish(number(0))])])],
    [when(maybe, [charge], [invoke("main")])],
  )

  var runtime = Runtime.new(payment_scripts)
  expect runtime.upgrade([main_with(steps)]) succeeds
}

test "an upgrade is refused if it would make an installed script repeat an action" {
  var runtime =
    Runtime.new([main_with([repeat([invoke("hold")])]), Script { name: "hold", steps: [music] }])
  expect runtime.upgrade([Script { name: "hold", steps: [charge] }]) fails Refusal {
    script: "main",
    flaw: :may_repeat("charge"),
  }

  expect loaded(runtime) == ["hold 1", "main 1"]
}
