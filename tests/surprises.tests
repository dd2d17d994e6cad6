// Answers that follow the rules, and that a host may not expect. README.md warns of each.

import callflow { Refusal, Runtime, Straggler, WouldMiss }
import callflow/script {
  Script, act, checkpoint, finish, invoke, number, repeat_while, set, variable, when,
}
import ./helpers { loaded, main_with, next_action, waiting_in }
import ../test/support/requests { removal_refusal }

const hold = act("hold")
const held = checkpoint("held")
const ship = act("ship")

test "a runtime takes the ticket of another that has the same number" {
  is_paid = variable("paid").equals(number(1))
  order = main_with([act("charge", into: "paid"), when(is_paid, [ship])])
  var first = Runtime.new([order], number: 7), second = Runtime.new([order], number: 7)
  (stray, own) = (waiting_in(edit first, "charge"), waiting_in(edit second, "charge"))
  second.answer(stray, 1)
  expect next_action(edit second, own.call).name() == "ship"
}

test "a step that can never run gets a script refused" {
  var runtime = Runtime.new([
    Script { name: "terms", steps: [act("read")] },
    Script { name: "billing", steps: [finish(number(0)), invoke("terms")] },
  ])

  main = main_with([invoke("billing"), invoke("terms")])
  expect runtime.upgrade([main]) fails Refusal { script: "main", flaw: :may_repeat("read") }
  expect loaded(runtime) == ["billing 1", "terms 1"]
}

test "a loop that would have finished gets stuck, and no preview or protection foretells it" {
  (turns, turn) = (each(100, 101), variable("turn"))
  logging =
    repeat_while(turn.is_below(number(turns)), [invoke("log"), set("turn", turn.plus(number(1)))])

  var runtime = Runtime.new([
    main_with([hold, set("turn", number(0)), logging, ship]),
    Script { name: "log", steps: [act("note", repeatable: true)] },
  ])

  ticket = waiting_in(edit runtime, "hold")
  edited = [main_with([hold, invoke("log"), ship]), Script { name: "log", steps: [act("note")] }]
  preview = runtime.preview(edited)
  expect preview.risks.is_empty() and preview.totals.is_empty()
  expect runtime.upgrade_protecting(edited, ["ship"]) succeeds

  runtime.answer(ticket)
  note = next_action(edit runtime, ticket.call)
  expect note.name() == "note"
  runtime.answer(note.ticket)
  if turns == 101 {
    expect runtime.run(ticket.call) == :faulted(:stuck, "log")
  } else {
    expect next_action(edit runtime, ticket.call).name() == "ship"
  }
}

test "a script can be started while its removal is refused, and then it's still needed" {
  var runtime = Runtime.new([Script { name: "promo", steps: [act("offer")] }])
  words = "the script promo is still needed by a call in progress"
  first = runtime.start("promo")
  expect removal_refusal(edit runtime, ["promo"])?.text() == words

  second = runtime.start("promo")
  expect runtime.hang_up(first)
  expect removal_refusal(edit runtime, ["promo"])?.text() == words

  expect runtime.hang_up(second)
  runtime.remove(["promo"])
  expect loaded(runtime) == []
}

test "rolling back makes a new version, and a caller on the first one is still on old code" {
  first = main_with([hold, ship])
  var runtime = Runtime.new([first])
  call = waiting_in(edit runtime, "hold").call
  _ = runtime.upgrade([main_with([hold])])
  expect runtime.upgrade([first]).stragglers
    == [Straggler { call, script: "main", version: 1, obstacle: :between_checkpoints }]
  expect loaded(runtime) == ["main 1", "main 3"]
}

test "rolling back a version that dropped a variable leaves a caller on that version" {
  first = main_with([set("due", number(50)), hold, held, act("charge", "", [variable("due")])])
  var runtime = Runtime.new([first])
  ticket = waiting_in(edit runtime, "hold")
  expect runtime.upgrade([main_with([hold, held, ship])]).moved_frames == 1
  expect runtime.upgrade([first]).stragglers
    == [Straggler { call: ticket.call, script: "main", version: 2, obstacle: :no_value("due") }]

  runtime.answer(ticket)
  shipping = next_action(edit runtime, ticket.call)
  expect shipping.name() == "ship"
  runtime.answer(shipping.ticket)
  expect runtime.run(ticket.call) == :finished(0)
  expect loaded(runtime) == ["main 3"]
}

test "an action is known by its name alone, whatever its numbers" {
  var runtime = Runtime.new([main_with([act("charge", "", [number(10)]), hold, held])])
  ticket = waiting_in(edit runtime, "hold", answer: 7)
  name = each("charge", "bill")
  edited = main_with([hold, held, act(name, "", [number(25)], into: "r"), finish(variable("r"))])
  expect runtime.upgrade([edited]).moved_frames == 1

  runtime.answer(ticket)
  if name == "charge" {
    expect runtime.run(ticket.call) == :finished(7)
  } else {
    bill = next_action(edit runtime, ticket.call)
    expect bill.name() == "bill" and bill.numbers == [25]
  }
}

test "protected names go by their bytes, so a capital sorts first and a wrong one protects nothing" {
  var runtime = Runtime.new([main_with([hold, held, act("audit"), act("Zone")])])
  ticket = waiting_in(edit runtime, "hold")
  edited = [main_with([hold, held])]
  expect runtime.upgrade_protecting(edited, ["audit", "Zone"]) fails WouldMiss {
    action: "Zone",
    at_once: 1,
    at_risk: 0,
  }

  expect runtime.upgrade_protecting(edited, ["Audit", "zone"]).moved_frames == 1
  runtime.answer(ticket)
  expect runtime.run(ticket.call) == :finished(0)
}
