// The compiler fits several operations into one instruction. That mustn't change a result, or which
// fault comes first.

import callflow { Limits, Runtime }
import random { Rng }
import callflow/script { Expression, Number, Operator, Script, finish, number, set, variable, when }
import ./model { Call, Model, as_outcome }

const largest = 999_999_999_999_999_999

const edges: List<Number> = [
  0,
  1,
  2,
  7,
  (1 << 15) - 1,
  1 << 15,
  (1 << 31) - 1,
  1 << 31,
  (1 << 43) - 1,
  1 << 43,
  largest / 2,
  largest - 1,
  largest,
]

fn any_edge(edit rng: Rng) -> Number { edges[rng.below(edges.size)] * (1 - 2 * rng.below(2)) }

fn any_expression(edit rng: Rng, depth: Size) -> Expression {
  if depth == 0 or rng.chance(0.25) {
    return if rng.chance(0.5) { number(any_edge(edit rng)) } else { variable("{rng.below(3)}") }
  }

  operator = Operator.all[rng.below(if rng.chance(0.5) { 3 } else { 5 })]
  :arithmetic(operator, any_expression(edit rng, depth - 1), any_expression(edit rng, depth - 1))
}

test "expressions and comparisons agree with the model" (seed: Int) {
  var rng = random.new(seed)
  for _ in 0..30 {
    (left, right) = (any_expression(edit rng, rng.below(4)), any_expression(edit rng, 1))
    condition = if rng.chance(0.5) { left.is_below(right) } else { left.equals(right) }
    steps = [set("0", left), when(condition, [finish(right)]), finish(variable("0"))]
    main = Script { name: "main", parameters: ["0", "1", "2"], steps: steps[rng.below(2)..] }
    arguments = List.filled_by(3, _ => any_edge(edit rng))

    var runtime = Runtime.new([main]), model = Model { limits: Limits {} }
    model.install([main])
    var call = Call { frames: [model.frame_for("main", arguments.map(n => Int(n)))] }
    expect as_outcome(runtime.run(runtime.start("main", arguments))) == model.run(edit call)
  }
}
