import callflow { Refusal, Runtime }
import callflow/script { Fallback, Script, act, checkpoint, fallback, number, set, variable }
import ./helpers { loaded, main_with, next_action, rest_of_call }

const first_version = main_with([
  set("seconds", number(120)),
  set("key", number(1)),
  act("ask", into: "key"),
  checkpoint("here"),
  act("say", "old"),
])

// A version that needs one variable at the checkpoint.
fn needing(name: Str, fallbacks: List<Fallback>) -> Script {
  main_with([
    set(name, number(0)),
    checkpoint("here", fallbacks),
    act("say", "new", [variable(name)]),
  ])
}

// What a caller hears who answers 7 just after the upgrade.
fn heard(name: Str, fallbacks: List<Fallback>) -> Text {
  var runtime = Runtime.new([first_version])
  ticket = next_action(edit runtime, runtime.start("main")).ticket
  _ = runtime.upgrade([needing(name, fallbacks)])
  runtime.answer(ticket, 7)
  rest_of_call(edit runtime, ticket.call).join(", ")
}

test "a fallback supplies a new variable, from a number or from the old variables" {
  expect heard("tier", []) == "old"
  expect heard("tier", [fallback("tier", number(3))]) == "new 3"
  expect heard("minutes", [fallback("minutes", variable("seconds").divided_by(number(60)))])
    == "new 2"
}

test "a fallback has the same arithmetic as a step" {
  sum = variable("seconds").times(number(3)).plus(number(9)).minus(number(2)).remainder(number(100))
  expect heard("sum", [fallback("sum", sum)]) == "new 67"
}

test "a fallback never overwrites a value or an answer" {
  expect heard("seconds", [fallback("seconds", number(3))]) == "new 120"
  expect heard("key", [fallback("key", number(3))]) == "new 7"
}

test "a fallback that can't be worked out supplies nothing, and the next is tried" {
  broken = fallback("tier", each(variable("unknown"), variable("seconds").divided_by(number(0))))
  expect heard("tier", [broken]) == "old"
  expect heard("tier", [broken, fallback("tier", number(3)), fallback("tier", number(4))])
    == "new 3"
}

test "a fallback that reads an awaited answer waits for it" {
  var runtime = Runtime.new([first_version])
  ticket = next_action(edit runtime, runtime.start("main")).ticket
  renamed = needing("digit", [fallback("digit", variable("key")), fallback("digit", number(0))])
  expect runtime.upgrade([renamed]).stragglers.map(s => s.obstacle) == [:no_value("digit")]

  runtime.answer(ticket, 7)
  expect loaded(runtime) == ["main 2"]
  expect rest_of_call(edit runtime, ticket.call) == ["new 7"]
}

test "it waits whichever operand the answer is" {
  var runtime = Runtime.new([first_version])
  _ = next_action(edit runtime, runtime.start("main"))
  (a, b) = each(("key", "unknown"), ("unknown", "key"))
  sum = fallback("digit", variable(a).plus(variable(b)))
  expect runtime.upgrade([needing("digit", [sum, fallback("digit", number(0))])]).moved_frames == 0
}

test "a fallback's nesting is limited like any other expression's" {
  var sum = number(0)
  for _ in 0..2_001 { sum = sum.plus(number(1)) }
  expect Runtime.new([needing("a", [fallback("a", sum)])]) fails Refusal {
    script: "main",
    flaw: :nested_too_deeply,
  }
}
