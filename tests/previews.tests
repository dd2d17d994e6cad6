// A preview says what an upgrade would do, and what callers would miss by it.

import callflow { Filled, Preview, Refusal, Report, Runtime, Ticket }
import callflow/script { Script, act, checkpoint, fallback, number, set, variable }
import ./helpers { loaded, main_with, next_action, rest_of_call }

const greet = act("greet", "greet")
const hold = act("hold", "hold")
const charge = act("charge", "charge")
const ship = act("ship", "ship")
const held = checkpoint("held")

const charging_late = Script { name: "main", steps: [greet, hold, held, charge, ship] }
const charging_early = Script { name: "main", steps: [greet, charge, hold, held, ship] }

// Starts a call, and answers its actions until it's waiting in this one.
fn waiting_in(edit runtime: Runtime, name: Str) -> Ticket {
  call = runtime.start("main")
  loop {
    action = next_action(edit runtime, call)
    if action.name() == name { return action.ticket }
    runtime.answer(action.ticket)
  }
}

// One is before the checkpoint, one is at it and one is past it.
fn three_callers(edit runtime: Runtime) -> (Ticket, Ticket, Ticket) {
  ana = waiting_in(edit runtime, "greet")
  bo = waiting_in(edit runtime, "hold")
  (ana, bo, waiting_in(edit runtime, "charge"))
}

fn heard_after(edit runtime: Runtime, ticket: Ticket) -> List<Text> {
  runtime.answer(ticket)
  rest_of_call(edit runtime, ticket.call)
}

fn would_be_loaded(preview: Preview) -> List<Text> {
  preview.loaded_versions.map(code => "{code.script} {code.version}")
}

test "two callers on hold would both move past the charge, and a preview moves neither" {
  var runtime = Runtime.new([charging_late])
  (ana, bo) = (waiting_in(edit runtime, "hold"), waiting_in(edit runtime, "hold"))
  preview = runtime.preview([charging_early])
  expect preview.report == Report { changed: ["main"], moved_frames: 2, stragglers: [] }
  expect would_be_loaded(preview) == ["main 2"]
  expect preview.moves.map(move => (move.call, move.script, move.version, move.checkpoint))
    == [(ana.call, "main", 1, "held"), (bo.call, "main", 1, "held")]

  expect loaded(runtime) == ["main 1"]
  for ticket in [ana, bo] {
    expect heard_after(edit runtime, ticket) == ["charge", "ship"]
  }
}

test "of callers before, at and after the checkpoint, only the second would move" {
  var runtime = Runtime.new([charging_late])
  (ana, bo, cy) = three_callers(edit runtime)
  preview = runtime.preview([charging_early])
  expect preview.report.stragglers.map(each => each.call) == [ana.call, cy.call]
  expect would_be_loaded(preview) == ["main 1", "main 2"]
  expect preview.moves.map(move => move.call) == [bo.call]
}

test "a preview is refused as the upgrade would be" {
  runtime = Runtime.new([charging_late])
  expect runtime.preview([Script { ..charging_early, parameters: ["line"] }]) fails Refusal {
    script: "main",
    flaw: :parameters_changed,
  }
}

test "a move names the variables that it would lose, and those that fallbacks would fill" {
  var runtime =
    Runtime.new([main_with([set("seconds", number(300)), act("hold", into: "key"), held, ship])])
  _ = waiting_in(edit runtime, "hold")
  minutes = fallback("minutes", variable("seconds").divided_by(number(60)))
  preview = runtime.preview([main_with([hold, checkpoint("held", [minutes]), ship])])
  expect preview.moves.map(move => move.lost) == [["key", "seconds"]]
  expect preview.moves.map(move => move.filled) == [[Filled { variable: "minutes", value: 5 }]]
}

test "a variable with no value isn't lost, and one that has or awaits a value isn't filled" {
  var runtime = Runtime.new([
    main_with([
      set("kept", number(1)),
      act("hold", into: "key"),
      held,
      set("later", number(2)),
      set("gone", number(3)),
    ]),
  ])

  _ = waiting_in(edit runtime, "hold")
  fallbacks = ["later", "key", "kept", "extra"].map(name => fallback(name, number(9)))
  preview = runtime.preview([main_with([checkpoint("held", fallbacks)])])
  expect preview.moves.map(move => move.lost) == [[]]
  expect preview.moves.map(move => move.filled.map(each => each.variable)) == [["extra", "later"]]
}
