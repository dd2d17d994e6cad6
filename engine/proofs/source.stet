// Proves that different steps are spelled differently. Each lemma says that one kind of part can be
// told from another of its kind, whatever bytes come after them.

part of source

spec fn spelled_text(text: [u8]) -> [u8] { leb128.encoding(text.size) + text }

spec fn spelled_expression(value: Expression) -> [u8] {
  claim result.size > 0 and result[0] != '>' and result[0] != '.'

  match value {
    :number(n) => ['n'] + leb128.encoding(leb128.zigzag(n))
    :variable(name) => ['v'] + spelled_text(name)
    :arithmetic(operator, left, right) =>
      [u8(Int(operator))] + spelled_expression(left) + spelled_expression(right)
  }
}

spec fn spelled_condition(condition: Condition) -> [u8] {
  match condition {
    :less(left, right) => ['<'] + spelled_expression(left) + spelled_expression(right)
    :equal(left, right) => ['='] + spelled_expression(left) + spelled_expression(right)
    :opposite(inner) => ['!'] + spelled_condition(inner)
    :both(first, second) => ['&'] + spelled_condition(first) + spelled_condition(second)
  }
}

spec fn spelled_operands(values: [Expression], into: Text?) -> [u8] {
  if values.first() is some(value) {
    return spelled_expression(value) + spelled_operands(values[1..], into)
  }

  if into is some(name) { ['>'] + spelled_text(name) } else { ['.'] }
}

spec fn spelled_fallbacks(fallbacks: [Fallback]) -> [u8] {
  first = fallbacks.first() else return ['.']
  ['f']
    + spelled_text(first.variable)
    + spelled_expression(first.value)
    + spelled_fallbacks(fallbacks[1..])
}

spec fn spelled_steps(steps: [Step]) -> [u8] {
  leb128.encoding(steps.size) + steps.flat_map(step => spelled_step(step))
}

spec fn spelled_step(step: Step) -> [u8] {
  match step {
    :set(name, value) => ['s'] + spelled_text(name) + spelled_expression(value)
    :when(condition, if_true, if_false) =>
      ['w'] + spelled_condition(condition) + spelled_steps(if_true) + spelled_steps(if_false)
    :repeat(body) => ['r'] + spelled_steps(body)
    :leave_loop => ['l']
    :act(prompt, values, into) => ['a']
      + spelled_text(prompt.name)
      + [if prompt.is_repeatable { 'r' } else { 'o' }]
      + spelled_text(prompt.text)
      + spelled_operands(values, into)
    :invoke(script, values, into) => ['i'] + spelled_text(script) + spelled_operands(values, into)
    :finish(value) => ['f'] + spelled_expression(value)
    :checkpoint(name, fallbacks) => ['c'] + spelled_text(name) + spelled_fallbacks(fallbacks)
  }
}

proof fn numbers_differ(a: Int, after_a: [u8], b: Int, after_b: [u8]) {
  require a >= 0, b >= 0
  claim if leb128.encoding(a) + after_a == leb128.encoding(b) + after_b {
    a == b and after_a == after_b
  }

  if a >= 128 and b >= 128 { numbers_differ(a / 128, after_a, b / 128, after_b) }
}

proof fn texts_differ(a: [u8], after_a: [u8], b: [u8], after_b: [u8]) {
  claim if spelled_text(a) + after_a == spelled_text(b) + after_b { a == b and after_a == after_b }

  numbers_differ(a.size, a + after_a, b.size, b + after_b)
}

proof fn expressions_differ(a: Expression, after_a: [u8], b: Expression, after_b: [u8]) {
  claim if spelled_expression(a) + after_a == spelled_expression(b) + after_b {
    a == b and after_a == after_b
  }

  if a is :number(m) and b is :number(n) {
    numbers_differ(leb128.zigzag(m), after_a, leb128.zigzag(n), after_b)
  }

  if a is :variable(x) and b is :variable(y) { texts_differ(x, after_a, y, after_b) }
  if a is :arithmetic(_, a1, a2) and b is :arithmetic(_, b1, b2) {
    expressions_differ(a1, spelled_expression(a2) + after_a, b1, spelled_expression(b2) + after_b)
    expressions_differ(a2, after_a, b2, after_b)
  }
}

proof fn conditions_differ(a: Condition, after_a: [u8], b: Condition, after_b: [u8]) {
  claim if spelled_condition(a) + after_a == spelled_condition(b) + after_b {
    a == b and after_a == after_b
  }

  if a is :less(a1, a2) | :equal(a1, a2) and b is :less(b1, b2) | :equal(b1, b2) {
    expressions_differ(a1, spelled_expression(a2) + after_a, b1, spelled_expression(b2) + after_b)
    expressions_differ(a2, after_a, b2, after_b)
  }

  if a is :opposite(x) and b is :opposite(y) { conditions_differ(x, after_a, y, after_b) }
  if a is :both(a1, a2) and b is :both(b1, b2) {
    conditions_differ(a1, spelled_condition(a2) + after_a, b1, spelled_condition(b2) + after_b)
    conditions_differ(a2, after_a, b2, after_b)
  }
}

proof fn operands_differ(
  a: [Expression],
  into_a: Text?,
  after_a: [u8],
  b: [Expression],
  into_b: Text?,
  after_b: [u8],
) {
  claim if spelled_operands(a, into_a) + after_a == spelled_operands(b, into_b) + after_b {
    a == b and into_a == into_b and after_a == after_b
  }

  if a.size > 0 and b.size > 0 {
    expressions_differ(
      a[0],
      spelled_operands(a[1..], into_a) + after_a,
      b[0],
      spelled_operands(b[1..], into_b) + after_b,
    )
    operands_differ(a[1..], into_a, after_a, b[1..], into_b, after_b)
  } else if into_a is some(x) and into_b is some(y) {
    texts_differ(x, after_a, y, after_b)
  }
}

proof fn fallbacks_differ(a: [Fallback], after_a: [u8], b: [Fallback], after_b: [u8]) {
  claim if spelled_fallbacks(a) + after_a == spelled_fallbacks(b) + after_b {
    a == b and after_a == after_b
  }

  if a.size > 0 and b.size > 0 {
    (rest_a, rest_b) = (spelled_fallbacks(a[1..]) + after_a, spelled_fallbacks(b[1..]) + after_b)
    texts_differ(
      a[0].variable,
      spelled_expression(a[0].value) + rest_a,
      b[0].variable,
      spelled_expression(b[0].value) + rest_b,
    )
    expressions_differ(a[0].value, rest_a, b[0].value, rest_b)
    fallbacks_differ(a[1..], after_a, b[1..], after_b)
  }
}

proof fn steps_differ(a: [Step], after_a: [u8], b: [Step], after_b: [u8]) {
  decreases (spelled_steps(a).size, 0)
  claim if spelled_steps(a) + after_a == spelled_steps(b) + after_b {
    a == b and after_a == after_b
  }

  numbers_differ(
    a.size,
    a.flat_map(step => spelled_step(step)) + after_a,
    b.size,
    b.flat_map(step => spelled_step(step)) + after_b,
  )
  if a.size == b.size { runs_differ(a, after_a, b, after_b) }
}

proof fn runs_differ(a: [Step], after_a: [u8], b: [Step], after_b: [u8]) {
  require a.size == b.size
  decreases (a.flat_map(step => spelled_step(step)).size, a.size)
  claim if a.flat_map(step => spelled_step(step)) + after_a
      == b.flat_map(step => spelled_step(step)) + after_b {
    a == b and after_a == after_b
  }

  if a.size > 0 {
    step_differs(
      a[0],
      a[1..].flat_map(step => spelled_step(step)) + after_a,
      b[0],
      b[1..].flat_map(step => spelled_step(step)) + after_b,
    )
    runs_differ(a[1..], after_a, b[1..], after_b)
  }
}

proof fn step_differs(a: Step, after_a: [u8], b: Step, after_b: [u8]) {
  decreases (spelled_step(a).size, 0)
  claim if spelled_step(a) + after_a == spelled_step(b) + after_b { a == b and after_a == after_b }

  if a is :set(x, a1) and b is :set(y, b1) {
    texts_differ(x, spelled_expression(a1) + after_a, y, spelled_expression(b1) + after_b)
    expressions_differ(a1, after_a, b1, after_b)
  } else if a is :when(x, a1, a2) and b is :when(y, b1, b2) {
    (rest_a, rest_b) = (spelled_steps(a2) + after_a, spelled_steps(b2) + after_b)
    conditions_differ(x, spelled_steps(a1) + rest_a, y, spelled_steps(b1) + rest_b)
    steps_differ(a1, rest_a, b1, rest_b)
    steps_differ(a2, after_a, b2, after_b)
  } else if a is :repeat(a1) and b is :repeat(b1) {
    steps_differ(a1, after_a, b1, after_b)
  } else if a is :act(x, a1, into_a) and b is :act(y, b1, into_b) {
    (rest_a, rest_b) =
      (spelled_operands(a1, into_a) + after_a, spelled_operands(b1, into_b) + after_b)
    texts_differ(
      x.name,
      [if x.is_repeatable { 'r' } else { 'o' }] + spelled_text(x.text) + rest_a,
      y.name,
      [if y.is_repeatable { 'r' } else { 'o' }] + spelled_text(y.text) + rest_b,
    )
    texts_differ(x.text, rest_a, y.text, rest_b)
    operands_differ(a1, into_a, after_a, b1, into_b, after_b)
  } else if a is :invoke(x, a1, into_a) and b is :invoke(y, b1, into_b) {
    texts_differ(
      x,
      spelled_operands(a1, into_a) + after_a,
      y,
      spelled_operands(b1, into_b) + after_b,
    )
    operands_differ(a1, into_a, after_a, b1, into_b, after_b)
  } else if a is :finish(a1) and b is :finish(b1) {
    expressions_differ(a1, after_a, b1, after_b)
  } else if a is :checkpoint(x, a1) and b is :checkpoint(y, b1) {
    texts_differ(x, spelled_fallbacks(a1) + after_a, y, spelled_fallbacks(b1) + after_b)
    fallbacks_differ(a1, after_a, b1, after_b)
  }
}
