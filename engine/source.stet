// Writes a script's steps as bytes, which are equal exactly when the steps are. An installed script
// is only ever compared, and this takes a sixth of the memory that it would.

import leb128
import ../script { Condition, Expression, Step }
import ./compiler { max_nesting }

// Returns none for steps that nest too deeply to compile.
pub fn spelling_of(steps: [Step]) -> List<u8>? {
  var out = List<u8>()
  put_steps(edit out, steps) catch _ { return none }
  out.shrink_to_fit()
  out
}

fn put_steps(edit out: List<u8>, steps: [Step]) {
  max_depth max_nesting

  leb128.put(edit out, u64(steps.size))
  for step in steps {
    match step {
      :set(name, value) => {
        put_text(edit out, 's', name)
        put_expression(edit out, value)
      }
      :when(condition, if_true, if_false) => {
        out.push('w')
        put_condition(edit out, condition)
        put_steps(edit out, if_true)
        put_steps(edit out, if_false)
      }
      :repeat(body) => {
        out.push('r')
        put_steps(edit out, body)
      }
      :leave_loop => out.push('l')
      :act(prompt, values, into) => {
        put_text(edit out, 'a', prompt.name)
        put_text(edit out, if prompt.is_repeatable { 'r' } else { 'o' }, prompt.text)
        put_operands(edit out, values, into)
      }
      :invoke(script, values, into) => {
        put_text(edit out, 'i', script)
        put_operands(edit out, values, into)
      }
      :finish(value) => {
        out.push('f')
        put_expression(edit out, value)
      }
      :checkpoint(name, fallbacks) => {
        put_text(edit out, 'c', name)
        for fallback in fallbacks {
          put_text(edit out, 'f', fallback.variable)
          put_expression(edit out, fallback.value)
        }

        out.push('.')
      }
    }
  }
}

fn put_operands(edit out: List<u8>, values: [Expression], into: Text?) {
  for value in values { put_expression(edit out, value) }
  if into is some(name) { put_text(edit out, '>', name) } else { out.push('.') }
}

fn put_condition(edit out: List<u8>, condition: Condition) {
  max_depth max_nesting

  match condition {
    :less(left, right) | :equal(left, right) => {
      out.push(if condition is :less(_, _) { '<' } else { '=' })
      put_expression(edit out, left)
      put_expression(edit out, right)
    }
    :opposite(inner) => {
      out.push('!')
      put_condition(edit out, inner)
    }
    :both(first, second) => {
      out.push('&')
      put_condition(edit out, first)
      put_condition(edit out, second)
    }
  }
}

fn put_expression(edit out: List<u8>, value: Expression) {
  max_depth max_nesting + 1  // The compiler doesn't count the outermost operation of a `set`.

  match value {
    :number(n) => {
      out.push('n')
      leb128.put_zigzag(edit out, n)
    }
    :variable(name) => put_text(edit out, 'v', name)
    :arithmetic(operator, left, right) => {
      out.push(u8(Int(operator)))
      put_expression(edit out, left)
      put_expression(edit out, right)
    }
  }
}

fn put_text(edit out: List<u8>, tag: u8, text: Str) {
  out.push(tag)
  leb128.put(edit out, u64(text.size))
  out.extend(text)
}
