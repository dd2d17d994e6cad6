// A script's arithmetic, which is exact or else fails.

must only panic explicitly

import ../script { Number, Operator }
import ./bytecode { Cell, Constant, Terms, number_in, unset }

pub type Fault =
  | overflow
  | division_by_zero
  | too_deep
  | stuck  // The call kept skipping a one-time action, and issued nothing.

inline fn add(a: Cell, b: Cell) -> Number fails Fault { Number.of(a + b) else fail :overflow }

inline fn subtract(a: Cell, b: Cell) -> Number fails Fault { Number.of(a - b) else fail :overflow }

inline fn multiply(a: Cell, b: Cell) -> Number fails Fault {
  product = Int(a).checked_mul(b) else fail :overflow
  Number.of(product) else fail :overflow
}

inline fn divide(a: Cell, b: Cell) -> Number fails Fault {
  if b == 0 { fail :division_by_zero }
  number_in(a) / b
}

inline fn remainder(a: Cell, b: Cell) -> Number fails Fault {
  if b == 0 { fail :division_by_zero }
  a % b
}

// No part of a sum can overflow if the cells that it reads are smaller than this.
const safe_operand = 1 << 43

pub inline fn sum(terms: Terms, constant: Constant, cells: [Cell]) -> Number fails Fault {
  proved require terms.a < cells.size and terms.b < cells.size
  claim result_of_sum(terms, constant, cells[terms.a], cells[terms.b])
    == if succeeds { some(Int(result)) } else { none }

  (a, b) = (cells[terms.a], cells[terms.b])
  if -safe_operand < a < safe_operand and -safe_operand < b < safe_operand {
    return a * terms.times_a + b * terms.times_b + constant
  }

  large_sum(a, b, terms, constant)
}

fn large_sum(a: Cell, b: Cell, terms: Terms, constant: Constant) -> Number fails Fault {
  claim result_of_sum(terms, constant, a, b) == if succeeds { some(Int(result)) } else { none }

  add(add(multiply(a, terms.times_a), multiply(b, terms.times_b)), constant)
}

// What a sum's four operations give one at a time, unless one of them faults.
spec fn result_of_sum(terms: Terms, constant: Int, a: Int, b: Int) -> Int? {
  (left, right) = (outcome_of(:times, a, terms.times_a), outcome_of(:times, b, terms.times_b))
  outcome_of(:plus, try outcome_of(:plus, try left, try right), constant)
}

// What an operation gives, unless it faults.
pub spec fn outcome_of(operator: Operator, a: Int, b: Int) -> Int? {
  exact: Int = match operator {
    :plus => a + b
    :minus => a - b
    :times => a * b
    :divided_by => if b == 0 { return none } else { a / b }
    :remainder => if b == 0 { return none } else { a % b }
  }

  if unset < exact < -unset { exact } else { none }
}

pub inline fn apply(operator: Operator, a: Cell, b: Cell) -> Number fails Fault {
  claim if succeeds {
    outcome_of(operator, a, b) == result
  } else {
    outcome_of(operator, a, b) is none
  }

  match operator {
    :plus => add(a, b)
    :minus => subtract(a, b)
    :times => multiply(a, b)
    :divided_by => divide(a, b)
    :remainder => remainder(a, b)
  }
}
