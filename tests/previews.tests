// A preview says what an upgrade would do and what callers would miss, which protection refuses.

import callflow { CallId, Filled, Preview, Refusal, Report, Runtime, Ticket, Total, WouldMiss }
import callflow/script {
  Script, Step, act, checkpoint, fallback, finish, invoke, leave_loop, number, repeat, set,
  variable, when,
}
import ./helpers { loaded, main_with, names_after, next_action, waiting_in }

const greet = act("greet", "greet")
const hold = act("hold", "hold")
const charge = act("charge", "charge")
const ship = act("ship", "ship")
const held = checkpoint("held")
const never_so = number(0).equals(number(1))

const charging_late = Script { name: "main", steps: [greet, hold, held, charge, ship] }
const charging_early = Script { name: "main", steps: [greet, charge, hold, held, ship] }

// One is before the checkpoint, one is at it and one is past it.
fn three_callers(edit runtime: Runtime) -> (Ticket, Ticket, Ticket) {
  ana = waiting_in(edit runtime, "greet")
  bo = waiting_in(edit runtime, "hold")
  (ana, bo, waiting_in(edit runtime, "charge"))
}

fn would_be_loaded(preview: Preview) -> List<Text> {
  preview.loaded_versions.map(code => "{code.script} {code.version}")
}

fn missed_at_once(preview: Preview) -> List<List<Text>> { preview.moves.map(move => move.missed()) }

fn risks_in(preview: Preview) -> List<(CallId, Text, Int, List<Text>)> {
  preview.risks.map(risk => (risk.call, risk.script, risk.version, risk.missed()))
}

fn totals_in(preview: Preview) -> List<(Text, Size, Size)> {
  preview.totals.map(total => (total.action, total.at_once, total.at_risk))
}

test "two callers on hold would both move past the charge, and a preview moves neither" {
  var runtime = Runtime.new([charging_late])
  (ana, bo) = (waiting_in(edit runtime, "hold"), waiting_in(edit runtime, "hold"))
  preview = runtime.preview([charging_early])
  expect preview.report == Report { changed: ["main"], moved_frames: 2, stragglers: [] }
  expect would_be_loaded(preview) == ["main 2"]
  expect preview.moves.map(move => (move.call, move.script, move.version, move.checkpoint))
    == [(ana.call, "main", 1, "held"), (bo.call, "main", 1, "held")]
  expect missed_at_once(preview) == [["charge"], ["charge"]] and preview.risks.is_empty()
  expect preview.totals == [Total { action: "charge", at_once: 2, at_risk: 0 }]

  expect loaded(runtime) == ["main 1"]
  for ticket in [ana, bo] {
    expect names_after(edit runtime, ticket) == ["charge", "ship"]
  }
}

test "of callers before, at and after the checkpoint, one is at risk and one would move" {
  var runtime = Runtime.new([charging_late])
  (ana, bo, cy) = three_callers(edit runtime)
  preview = runtime.preview([charging_early])
  expect preview.report.stragglers.map(each => each.call) == [ana.call, cy.call]
  expect would_be_loaded(preview) == ["main 1", "main 2"]
  expect preview.moves.map(move => move.call) == [bo.call]
    and missed_at_once(preview) == [["charge"]]
  expect risks_in(preview) == [(ana.call, "main", 1, ["charge"])]
  expect totals_in(preview) == [("charge", 1, 1)]
}

test "a preview is refused as the upgrade would be, and that comes before any protection" {
  var runtime = Runtime.new([charging_late])
  _ = three_callers(edit runtime)
  edited = Script { ..charging_early, parameters: ["line"] }
  expect runtime.preview([edited]) fails Refusal { script: "main", flaw: :parameters_changed }
  expect runtime.upgrade_protecting([edited], ["charge"]) fails Refusal {
    script: "main",
    flaw: :parameters_changed,
  }
}

test "a move names the variables that it would lose, and those that fallbacks would fill" {
  var runtime =
    Runtime.new([main_with([set("seconds", number(300)), act("hold", into: "key"), held, ship])])
  _ = waiting_in(edit runtime, "hold")
  minutes = fallback("minutes", variable("seconds").divided_by(number(60)))
  preview = runtime.preview([main_with([hold, checkpoint("held", [minutes]), ship])])
  expect missed_at_once(preview) == [[]]
  expect preview.moves.map(move => move.lost) == [["key", "seconds"]]
  expect preview.moves.map(move => move.filled) == [[Filled { variable: "minutes", value: 5 }]]
}

test "a variable with no value isn't lost, and one that has or awaits a value isn't filled" {
  var runtime = Runtime.new([
    main_with([
      set("kept", number(1)),
      act("hold", into: "key"),
      held,
      set("later", number(2)),
      set("gone", number(3)),
    ]),
  ])

  _ = waiting_in(edit runtime, "hold")
  fallbacks = ["later", "key", "kept", "extra"].map(name => fallback(name, number(9)))
  preview = runtime.preview([main_with([checkpoint("held", fallbacks)])])
  expect preview.moves.map(move => move.lost) == [[]]
  expect preview.moves.map(move => move.filled.map(each => each.variable)) == [["extra", "later"]]
}

test "a new notice is missed if it's before the hold loop, and not if it's in it" {
  welcome = when(never_so, [act("hola")], [act("hello")])
  turn: List<Step> = [act("music", repeatable: true), held]
  var runtime = Runtime.new([main_with([welcome, repeat(turn)])])
  _ = waiting_in(edit runtime, "music")
  legal = Script { name: "legal", steps: [act("notice", repeatable: true)] }

  before_loop = runtime.preview([legal, main_with([welcome, invoke("legal"), repeat(turn)])])
  expect missed_at_once(before_loop) == [["notice"]]
  in_loop = runtime.preview([legal, main_with([welcome, repeat([invoke("legal")] + turn)])])
  expect missed_at_once(in_loop) == [[]] and in_loop.totals.is_empty()
}

test "each of a call's frames has its own move, outermost first" {
  survey = act("survey", repeatable: true)
  var runtime = Runtime.new([
    main_with([invoke("queue"), held, survey]),
    Script { name: "queue", steps: [hold, held, survey] },
  ])

  _ = waiting_in(edit runtime, "hold")
  preview = runtime.preview([
    Script { name: "queue", steps: [hold, held] },
    main_with([invoke("queue"), held]),
  ])
  expect preview.moves.map(move => move.script) == ["main", "queue"]
  expect missed_at_once(preview) == [["survey"], ["survey"]]
  expect totals_in(preview) == [("survey", 1, 0)]
}

const others = [
  Script { name: "pay", steps: [charge] },
  Script { name: "forever", steps: [repeat([])] },
]

// What a caller who is waiting in `hold` misses, if `main` goes from these steps to those.
fn missed_between(from: List<Step>, to: List<Step>) -> List<Text> {
  var runtime = Runtime.new([main_with(from)] + others)
  _ = waiting_in(edit runtime, "hold")
  [missed] = missed_at_once(runtime.preview([main_with(to)])) else panic("there isn't one move")
  missed
}

test "an action is missed if only the old version could still issue it, or only the new has it earlier" {
  (from, to): (List<Step>, List<Step>) = each(
    ([hold, held, charge], [held]),
    ([hold, held, when(never_so, [invoke("pay")])], [held]),
    ([hold, held, charge], [held, invoke("forever"), charge]),
    ([hold, held], [when(never_so, [charge]), held]),
    ([hold, held], [invoke("forever"), invoke("pay"), held]),
    ([when(never_so, [charge, finish(number(0))]), hold, held], [charge, held]),
    ([hold, held], [repeat([held, invoke("forever"), act("charge", repeatable: true)])]),
  )

  expect missed_between(from, to) == ["charge"]
}

test "it isn't missed if the call has had it, could still get it, or was never on the way to it" {
  again = act("charge", repeatable: true)
  (from, to): (List<Step>, List<Step>) = each(
    ([again, hold, held, again], [held]),
    ([act("hold", repeatable: true), held, act("hold", repeatable: true)], [held]),
    ([hold, held, charge], [held, when(never_so, [again])]),
    ([hold, held, again], [held, invoke("pay")]),
    ([hold, held, invoke("forever"), charge], [held]),
    ([when(never_so, [again]), hold, held], [charge, held]),
    ([hold, held], [when(never_so, [charge], [held])]),
    ([hold, held], [repeat([leave_loop(), again]), held]),
    ([hold, held], [charge, finish(number(0)), held]),
  )

  expect missed_between(from, to) == []
}

test "an action that only goes from one invoked script to another isn't listed" {
  main = main_with([invoke("intro"), hold, held, invoke("pay")])
  var runtime = Runtime.new([main, Script { name: "intro", steps: [] }] + others)
  _ = waiting_in(edit runtime, "hold")
  preview = runtime.preview([
    main_with(main.steps + [ship]),
    Script { name: "intro", steps: [charge] },
    Script { name: "pay", steps: [] },
  ])

  expect missed_at_once(preview) == [[]]
}

test "a caller who is held back at the checkpoint is still at risk" {
  var runtime = Runtime.new([charging_late])
  ana = waiting_in(edit runtime, "hold")
  preview = runtime.preview([
    main_with([
      greet,
      act("charge", into: "receipt"),
      hold,
      held,
      act("ship", "", [variable("receipt")]),
    ]),
  ])

  expect preview.moves.is_empty()
  expect preview.report.stragglers.map(each => each.obstacle) == [:no_value("receipt")]
  expect risks_in(preview) == [(ana.call, "main", 1, ["charge"])]
  expect totals_in(preview) == [("charge", 0, 1)]
}

test "a preview of no scripts has the risks that an earlier upgrade left" {
  var runtime = Runtime.new([charging_late])
  (ana, _, _) = three_callers(edit runtime)
  expect runtime.upgrade_protecting([charging_early], ["ship"]).moved_frames == 1
  preview = runtime.preview([])
  expect preview.moves.is_empty() and risks_in(preview) == [(ana.call, "main", 1, ["charge"])]
  expect totals_in(preview) == [("charge", 0, 1)]
}

test "a risk has every shared checkpoint down any branch, round a loop or past any invocation" {
  (wait, other) = (act("hold", repeatable: true), checkpoint("other"))
  (steps, missed): (List<Step>, List<Text>) = each(
    ([wait, when(never_so, [held], [other])], ["charge", "ship"]),
    ([wait, held, other], ["charge", "ship"]),
    ([repeat([other, wait, set("turns", number(1))])], ["ship"]),
    ([wait, invoke("forever"), other], ["ship"]),
    ([wait, checkpoint("gone"), other], ["ship"]),
    ([other, wait, finish(number(0)), held], []),
  )

  var runtime = Runtime.new([main_with(steps)] + others)
  _ = waiting_in(edit runtime, "hold")
  needy = act("say", "", [variable("key")])
  preview = runtime.preview([
    main_with([set("key", number(0)), when(never_so, [ship, other], [charge, held]), needy]),
  ])

  expect preview.moves.is_empty()
  expect preview.risks.map(risk => risk.missed()) == if missed.is_empty() { [] } else { [missed] }
}

test "a call that would miss an action at once isn't also counted as at risk of it" {
  survey = act("survey", repeatable: true)
  var runtime = Runtime.new([
    main_with([invoke("queue"), ship, held, survey, charge]),
    Script { name: "queue", steps: [greet, hold, held, survey] },
  ])

  _ = waiting_in(edit runtime, "greet")
  _ = waiting_in(edit runtime, "hold")
  preview = runtime.preview([main_with([held]), Script { name: "queue", steps: [held] }])
  expect preview.risks.map(risk => risk.script) == ["main", "queue", "main"]
  expect totals_in(preview) == [("charge", 0, 2), ("survey", 1, 1)]
}

test "an upgrade that protects the charge is refused until no caller could miss it" {
  var runtime = Runtime.new([charging_late])
  (ana, bo, _) = three_callers(edit runtime)
  protected: List<Text> = ["refund", "charge"]
  expect runtime.upgrade_protecting([charging_early], protected) fails WouldMiss {
    action: "charge",
    at_once: 1,
    at_risk: 1,
  }

  expect runtime.hang_up(bo.call)
  expect runtime.upgrade_protecting([charging_early], protected) fails WouldMiss {
    action: "charge",
    at_once: 0,
    at_risk: 1,
  }

  expect loaded(runtime) == ["main 1"]

  renamed = main_with([greet, charge, hold, checkpoint("paid"), ship])
  expect runtime.upgrade_protecting([renamed], protected).moved_frames == 0
  expect loaded(runtime) == ["main 1", "main 2"]
  expect names_after(edit runtime, ana) == ["hold", "charge", "ship"]
}

test "the refusal is for the protected action whose name comes first" {
  var runtime = Runtime.new([main_with([hold, held, ship, greet, charge])])
  _ = waiting_in(edit runtime, "hold")
  expect runtime.upgrade_protecting(
    [main_with([held])],
    ["ship", "greet", "ship"],
  ) fails WouldMiss { action: "greet", at_once: 1, at_risk: 0 }
}

expect "{WouldMiss { action: "charge", at_once: 1, at_risk: 2 }}"
  == "1 call would miss charge at once, and 2 more might"

test "a risk from an earlier upgrade refuses one that protects it, and holds no other back" {
  var runtime = Runtime.new([charging_late])
  ana = waiting_in(edit runtime, "greet")
  renamed = main_with([greet, charge, hold, checkpoint("paid"), ship])
  _ = runtime.upgrade_protecting([renamed], ["charge"])
  _ = runtime.upgrade_protecting([charging_early], [])
  expect runtime.upgrade_protecting(others[1..], ["charge"]) fails WouldMiss {
    action: "charge",
    at_once: 0,
    at_risk: 1,
  }

  expect names_after(edit runtime, ana) == ["hold", "ship"]
}

test "of callers at one place, only those who haven't had an action are counted for it" {
  (offer, survey) = (act("offer", repeatable: true), act("survey", repeatable: true))
  is_offered = variable("key").equals(number(1))
  start: List<Step> = [act("menu", into: "key"), when(is_offered, [offer]), hold]
  gap: List<Step> = each([], [ship])
  var runtime = Runtime.new([main_with(start + gap + [held, offer, survey])])
  for key in [1, 0, 1] {
    menu = waiting_in(edit runtime, "menu")
    runtime.answer(menu, key)
    if key == 1 { runtime.answer(next_action(edit runtime, menu.call).ticket) }
    expect next_action(edit runtime, menu.call).name() == "hold"
  }

  expect totals_in(runtime.preview([main_with([held])]))
    == if gap.is_empty() {
      [("offer", 1, 0), ("survey", 3, 0)]
    } else {
      [("offer", 0, 1), ("survey", 0, 3)]
    }
}
