import ../script { act, checkpoint, finish, leave_loop, number, repeat, set, variable, when }
import ./bytecode { Terms }

test "a countdown compiles to a test, a subtraction and two jumps" {
  n = variable("n")
  code = compile(Script {
    name: "count",
    parameters: ["n"],
    steps: [repeat([when(n.equals(number(0)), [leave_loop()]), set("n", n.minus(number(1)))])],
  })

  expect code.listing == [
    :jump_if(if_less | if_greater, first_variable, zero_slot, 0, 2),
    :jump(4),
    :sum(first_variable, Terms { a: first_variable }, -1),
    :repeat(0),
    :finish(zero_slot),
  ]
}

test "two products, their sum and its remainder are one instruction" {
  value = variable("a").times(number(3)).minus(number(5).times(variable("b"))).plus(number(7))
  steps = [set("a", value.remainder(number(11)))]
  code = compile(Script { name: "mix", parameters: ["a", "b"], steps })
  terms = Terms { a: first_variable, times_a: 3, b: first_variable + 1, times_b: -5 }
  expect code.listing == [:sum_remainder(first_variable, terms, 7, 11), :finish(zero_slot)]
}

test "a script with a flaw is refused" {
  expect compile(Script {
    name: "a",
    steps: [checkpoint("c"), repeat([checkpoint("c")])],
  }) fails Refusal { script: "a", flaw: :checkpoint_twice("c") }

  expect compile(Script { name: "a", parameters: ["x", "x"], steps: [] }) fails Refusal {
    script: "a",
    flaw: :parameter_twice("x"),
  }

  expect compile(Script { name: "a", steps: [repeat([]), leave_loop()] }) fails Refusal {
    script: "a",
    flaw: :no_loop_to_leave,
  }
}

test "checkpoints add no instructions to current code" {
  n = variable("n")
  stop = when(n.equals(number(0)), [leave_loop()])
  count = set("n", n.minus(number(1)))
  plain = compile(Script { name: "a", parameters: ["n"], steps: [repeat([stop, count])] })
  marked = compile(Script {
    name: "a",
    parameters: ["n"],
    steps: [
      checkpoint("a"),
      repeat([checkpoint("b"), stop, count, checkpoint("c")]),
      checkpoint("d"),
    ],
  })

  expect marked.as_current(0).0.ops == plain.listing and marked.frame_size == plain.frame_size
}

fn nested(depth: Size) -> Script {
  var sum = number(0)
  for _ in 0..depth { sum = sum.plus(number(1)) }
  var step = finish(sum)
  for _ in 1..depth { step = repeat([step]) }
  Script { name: "deep", steps: [step] }
}

test "deep nesting is refused before it overflows the stack" {
  expect compile(nested(990)) succeeds
  expect compile(nested(2_001)) fails Refusal { script: "deep", flaw: :nested_too_deeply }
}

test "the check on the compiler's output notices a slot, a target or an index that's astray" {
  steps = [checkpoint("c"), act("ask", "", [variable("n")], into: "n"), finish(variable("n"))]
  var code = compile(Script { name: "a", parameters: ["n"], steps })
  expect code.is_valid()

  beyond = u32(code.frame_size)
  match each(0..9) {
    0 => code.listing[2] = :finish(beyond)
    1 => code.listing[3] = :assign(first_variable, zero_slot)
    2 => code.listing[1] = :jump(4)
    3 => code.listing[1] = :act(1)
    4 => code.requests[0].arguments.push(beyond)
    5 => code.requests[0].into = zero_slot
    6 => code.requests[0].after = 1
    7 => code.checkpoints["c"].position = 1
    else => code.variables["other"] = first_variable
  }

  expect not code.is_valid()
}
