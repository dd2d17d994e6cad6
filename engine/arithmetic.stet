// A script's arithmetic, which is exact or else fails.

import ../script { Number, Operator }
import ./bytecode { Cell }

pub type Fault = overflow | division_by_zero | too_deep

pub inline fn add(a: Cell, b: Cell) -> Number fails Fault { Number.of(a + b) else fail :overflow }

pub inline fn subtract(a: Cell, b: Cell) -> Number fails Fault {
  Number.of(a - b) else fail :overflow
}

pub inline fn multiply(a: Cell, b: Cell) -> Number fails Fault {
  product = Int(a).checked_mul(b) else fail :overflow
  Number.of(product) else fail :overflow
}

pub inline fn divide(a: Cell, b: Cell) -> Number fails Fault {
  if b == 0 { fail :division_by_zero }
  a / b
}

pub inline fn remainder(a: Cell, b: Cell) -> Number fails Fault {
  if b == 0 { fail :division_by_zero }
  a % b
}

pub fn apply(operator: Operator, a: Number, b: Number) -> Number fails Fault {
  match operator {
    :plus => add(a, b)
    :minus => subtract(a, b)
    :times => multiply(a, b)
    :divided_by => divide(a, b)
    :remainder => remainder(a, b)
  }
}
