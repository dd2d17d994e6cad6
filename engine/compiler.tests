import ../script { checkpoint, finish, leave_loop, number, repeat, set, variable, when }

test "a countdown compiles to a test, a subtraction and two jumps" {
  n = variable("n")
  code = compile(Script {
    name: "count",
    parameters: ["n"],
    steps: [repeat([when(n.equals(number(0)), [leave_loop()]), set("n", n.minus(number(1)))])],
  })

  expect code.template == [unset, 0, 1]
  expect code.listing
    == [:jump_unless_equal(0, 1, 2), :jump(4), :subtract(0, 0, 2), :repeat(0), :finish(1)]
}

test "a script with a flaw is refused" {
  expect compile(Script {
    name: "a",
    steps: [checkpoint("c"), repeat([checkpoint("c")])],
  }) fails Refusal { script: "a", flaw: :checkpoint_twice("c") }

  expect compile(Script { name: "a", parameters: ["x", "x"], steps: [] }) fails Refusal {
    script: "a",
    flaw: :parameter_twice("x"),
  }

  expect compile(Script { name: "a", steps: [repeat([]), leave_loop()] }) fails Refusal {
    script: "a",
    flaw: :no_loop_to_leave,
  }
}

test "checkpoints add no instructions to current code" {
  n = variable("n")
  stop = when(n.equals(number(0)), [leave_loop()])
  count = set("n", n.minus(number(1)))
  plain = compile(Script { name: "a", parameters: ["n"], steps: [repeat([stop, count])] })
  marked = compile(Script {
    name: "a",
    parameters: ["n"],
    steps: [
      checkpoint("a"),
      repeat([checkpoint("b"), stop, count, checkpoint("c")]),
      checkpoint("d"),
    ],
  })

  expect marked.as_current().ops == plain.listing and marked.template == plain.template
}

fn nested(depth: Size) -> Script {
  var sum = number(0)
  for _ in 0..depth { sum = sum.plus(number(1)) }
  var step = finish(sum)
  for _ in 1..depth { step = repeat([step]) }
  Script { name: "deep", steps: [step] }
}

test "deep nesting is refused before it overflows the stack" {
  expect compile(nested(990)) succeeds
  expect compile(nested(2_001)) fails Refusal { script: "deep", flaw: :nested_too_deeply }
}
