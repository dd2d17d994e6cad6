// Fits several operations into one instruction, where that gives the same result or the same fault.

import ../script { Operator }
import ./bytecode { Constant, Factor, NearSlot, Op, Terms, zero_slot }

// Stands for `(a * times_a + b * times_b) + constant`, each part of which may overflow. So a script
// only gets one if it asks for those same parts, or their negatives.
pub data Sum { terms: Terms = Terms {}, constant: Constant = 0 }

pub fn Sum.of_slot(slot: NearSlot) -> Sum { Sum { terms: Terms { a: slot } } }

pub fn Sum.as_constant(self) -> Constant? {
  if @terms.a == zero_slot { @constant } else { none }
}

pub fn Sum.combined(self, operator: Operator, other: Sum) -> Sum? {
  match operator {
    :plus => @plus(other) else other.plus(self)
    :minus => @plus(other.negated()) else other.negated().plus(self)
    :times => @times(other) else other.times(self)
    :divided_by | :remainder => none
  }
}

// Returns the instruction for a division by a constant, or for its remainder.
pub fn Sum.divided(self, to: NearSlot, operator: Operator, other: Sum) -> Op? {
  divisor = try other.as_constant()
  if divisor == 0 { return none }
  match operator {
    :divided_by => :sum_divided(to, @terms, @constant, divisor)
    :remainder => :sum_remainder(to, @terms, @constant, divisor)
    :plus | :minus | :times => none
  }
}

fn Sum.is_one_term(self) -> Bool {
  @terms.a != zero_slot and @terms.b == zero_slot and @constant == 0
}

fn Sum.plus(self, other: Sum) -> Sum? {
  if @constant == 0 and other.as_constant() is some(constant) { return Sum { ..self, constant } }
  if not (@is_one_term() and other.is_one_term()) { return none }
  Sum { terms: Terms { ..@terms, b: other.terms.a, times_b: other.terms.times_a } }
}

fn Sum.times(self, other: Sum) -> Sum? {
  if not @is_one_term() or @terms.times_a != 1 { return none }
  Sum { terms: Terms { ..@terms, times_a: try Factor.of(try other.as_constant()) } }
}

fn Sum.negated(self) -> Sum {
  terms = Terms { ..@terms, times_a: -@terms.times_a, times_b: -@terms.times_b }
  Sum { terms, constant: -@constant }
}
