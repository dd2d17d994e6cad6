import ../script {
  Script, act, checkpoint, fallback, finish, invoke, number, repeat, set, variable, when,
}
import ./compiler { compile }

const x = variable("x")
const one = number(1)

test "steps that differ in any part are spelled differently" {
  conditions = [
    x.equals(one),
    x.is_below(one),
    x.is_above(one),
    x.equals(one).negated(),
    x.equals(one).and_also(x.equals(x)),
  ]
  values = [x, variable("y"), one, number(-1), x.plus(one), x.minus(one), one.plus(x)]
  var steps = conditions.map(condition => when(condition, [])) + values.map(value => finish(value))
  steps += [
    set("x", one),
    set("y", one),
    set("x", x),
    :leave_loop,
    repeat([]),
    repeat([:leave_loop]),
    when(x.equals(one), [:leave_loop]),
    when(x.equals(one), [], [:leave_loop]),
    act("a"),
    act("", "a"),
    act("a", repeatable: true),
    act("a", "", [x]),
    act("a", into: "x"),
    invoke("a"),
    invoke("b"),
    invoke("a", [x]),
    invoke("a", into: "x"),
    checkpoint("a"),
    checkpoint("b"),
    checkpoint("a", [fallback("x", one)]),
    checkpoint("a", [fallback("y", one)]),
    checkpoint("a", [fallback("x", x)]),
  ]

  var spellings = Set<List<u8>>()
  for first in steps {
    spellings.add(spelling_of([first]) else [])
    for second in steps { spellings.add(spelling_of([first, second]) else []) }
  }

  expect spellings.size == steps.size * (steps.size + 1)
}

test "whatever compiles can be spelled" {
  var sum = one, condition = one.equals(one), step = set("x", one)
  for _ in 0..each(max_nesting - 1, max_nesting, max_nesting + 1) {
    sum = sum.plus(one)
    condition = condition.negated()
    step = repeat([step])
  }

  steps = [each(set("x", sum), when(condition, []), step)]
  if spelling_of(steps) is none { expect compile(Script { name: "deep", steps }) fails _ }
}
