// Writes a script's steps as bytes, which are equal exactly when the steps are. An installed script
// is only ever compared, and this takes a sixth of the memory that it would.

part proofs/source

import leb128
import ../script { Condition, Expression, Fallback, Step }
import ./compiler { max_nesting }

// Returns none for steps that nest too deeply to compile.
pub fn spelling_of(steps: [Step]) -> List<u8>? {
  claim if result is some(bytes) { spells(bytes, steps) }

  var out = List<u8>()
  put_steps(edit out, steps) catch _ { return none }
  out.shrink_to_fit()
  out
}

pub spec fn spells(bytes: [u8], steps: [Step]) -> Bool {
  opaque
  bytes == spelled_steps(steps)
}

pub proof fn spelling_is_exact(bytes: [u8], a: [Step], b: [Step]) {
  require spells(bytes, a)
  claim spells(bytes, b) == (a == b)

  steps_differ(a, [], b, [])
}

fn put_steps(edit out: List<u8>, steps: [Step]) {
  max_depth max_nesting
  claim if succeeds { out == old out + spelled_steps(steps) }

  leb128.put(edit out, u64(steps.size))
  for at, step in steps {
    invariant out
      == old out + leb128.encoding(steps.size) + steps[..at].flat_map(each => spelled_step(each))

    match step {
      :set(name, value) => {
        put_text(edit out, 's', name)
        put_expression(edit out, value)
      }
      :when(condition, if_true, if_false) => {
        out.push('w')
        put_condition(edit out, condition)
        put_steps(edit out, if_true)
        put_steps(edit out, if_false)
      }
      :repeat(body) => {
        out.push('r')
        put_steps(edit out, body)
      }
      :leave_loop => out.push('l')
      :act(prompt, values, into) => {
        put_text(edit out, 'a', prompt.name)
        put_text(edit out, if prompt.is_repeatable { 'r' } else { 'o' }, prompt.text)
        put_operands(edit out, values, into)
      }
      :invoke(script, values, into) => {
        put_text(edit out, 'i', script)
        put_operands(edit out, values, into)
      }
      :finish(value) => {
        out.push('f')
        put_expression(edit out, value)
      }
      :checkpoint(name, fallbacks) => {
        put_text(edit out, 'c', name)
        put_fallbacks(edit out, fallbacks)
      }
    }
  }
}

fn put_fallbacks(edit out: List<u8>, fallbacks: [Fallback]) {
  claim if succeeds { out == old out + spelled_fallbacks(fallbacks) }

  for fallback in fallbacks {
    put_text(edit out, 'f', fallback.variable)
    put_expression(edit out, fallback.value)
  }

  out.push('.')
}

fn put_operands(edit out: List<u8>, values: [Expression], into: Text?) {
  claim if succeeds { out == old out + spelled_operands(values, into) }

  for at, value in values {
    invariant out + spelled_operands(values[at..], into) == old out + spelled_operands(values, into)

    put_expression(edit out, value)
  }

  if into is some(name) { put_text(edit out, '>', name) } else { out.push('.') }
}

fn put_condition(edit out: List<u8>, condition: Condition) {
  max_depth max_nesting
  claim if succeeds { out == old out + spelled_condition(condition) }

  match condition {
    :less(left, right) | :equal(left, right) => {
      out.push(if condition is :less(_, _) { '<' } else { '=' })
      put_expression(edit out, left)
      put_expression(edit out, right)
    }
    :opposite(inner) => {
      out.push('!')
      put_condition(edit out, inner)
    }
    :both(first, second) => {
      out.push('&')
      put_condition(edit out, first)
      put_condition(edit out, second)
    }
  }
}

fn put_expression(edit out: List<u8>, value: Expression) {
  max_depth max_nesting + 1  // The compiler doesn't count the outermost operation of a `set`.
  claim if succeeds { out == old out + spelled_expression(value) }

  match value {
    :number(n) => {
      out.push('n')
      leb128.put_zigzag(edit out, n)
    }
    :variable(name) => put_text(edit out, 'v', name)
    :arithmetic(operator, left, right) => {
      out.push(u8(Int(operator)))
      put_expression(edit out, left)
      put_expression(edit out, right)
    }
  }
}

fn put_text(edit out: List<u8>, tag: u8, text: Str) {
  claim out == old out + [tag] + spelled_text(text)

  out.push(tag)
  leb128.put(edit out, u64(text.size))
  out.extend(text)
}
