// Turns a script into bytecode.

import ../script { Condition, Expression, Script, Step }
import ./bytecode {
  Bytecode, Checkpoint, Constant, Invocation, NearSlot, Op, Outcomes, Position, Request, Slot,
  first_variable, if_equal, if_greater, if_less, zero_slot,
}
import ./flow
import ./liveness { has_true_needs }
import ./refusal { Flaw, Refusal }
import ./sums { Sum }

// The compiler recurses on the native stack, which has room for this many levels.
pub const max_nesting = 2_000

// A sum passes through this on its way to a slot that isn't near.
const staging_slot = 1

// Stands for a position that may not be known yet. Jumps hold labels until the listing is complete.
type Label = u32

type Compiler {
  code: Bytecode = Bytecode {},
  labels: List<Position> = [],

  // Slots for partial results. A step that needs more than these adds some among the variables.
  temporaries: List<Slot> = List.filled_by(first_variable - 2, index => u32(index + 2)),
}

// A value whose last instruction may not have been emitted yet, in case it can do more at once.
type Value = in_slot(Slot) | pending(Sum)

pub fn compile(source: Script) -> Bytecode fails Refusal {
  claim if succeeds { has_true_needs(result) }

  var compiler = Compiler {}
  compiler.add_script(source) catch e {
    flaw: Flaw = match e {
      Flaw(found) => found
      TooDeep(_) => :nested_too_deeply
    }

    fail Refusal { script: source.name, flaw }
  }

  compiler.code
}

fn Compiler.add_script(edit self, source: Script) {
  claim if succeeds { has_true_needs(@code) }

  for name in source.parameters {
    if @code.variables.has(name) { fail Flaw.parameter_twice(name) }
    _ = @variable(name)
  }

  @code.parameter_count = source.parameters.size
  @add_steps(source.steps, none)
  @emit(:finish(zero_slot))
  for edit op in @code.listing { op = op.retargeted(@labels) }
  @code.listing.shrink_to_fit()
  @code.requests.shrink_to_fit()
  @code.invocations.shrink_to_fit()
  flow.trace_variables(edit @code)
}

fn Compiler.add_steps(edit self, steps: [Step], loop_exit: Label?) {
  max_depth max_nesting

  for step in steps {
    match step {
      :set(name, value) => @add_set(@variable(name), value)
      :when(condition, if_true, if_false) => {
        otherwise = @new_label()
        end = @new_label()
        @branch(condition, false, otherwise)
        @add_steps(if_true, loop_exit)
        if not if_false.is_empty() { @emit(:jump(end)) }
        @place(otherwise)
        @add_steps(if_false, loop_exit)
        @place(end)
      }
      :repeat(body) => {
        top = @new_label()
        end = @new_label()
        @place(top)
        @add_steps(body, end)
        @emit(:repeat(top))
        @place(end)
      }
      :leave_loop => @emit(:jump(loop_exit else fail Flaw.no_loop_to_leave))
      :act(prompt, values, result) => {
        arguments = @compute_all(values)
        into = result.map(name => @variable(name))
        @emit(:act(u32(@code.requests.size)))
        @code.requests.push(Request { prompt: Frozen.of(prompt), arguments, into, after: @here() })
      }
      :invoke(script, values, result) => {
        start = @here()
        arguments = @compute_all(values)
        into = result.map(name => @variable(name))
        @emit(:invoke(u32(@code.invocations.size)))
        @code.invocations.push(Invocation { script, arguments, into, after: @here(), start })
      }
      :finish(value) => @emit(:finish(@settle(@compute(value, 0), 0)))
      :checkpoint(name, given) => {
        if @code.checkpoints.has(name) { fail Flaw.checkpoint_twice(name) }
        for fallback in given { check_nesting(fallback.value) }
        fallbacks = given.map(fallback => (@variable(fallback.variable), fallback.value))
        position = @here()
        @emit(:checkpoint(u32(@code.checkpoints.size)))
        @code.checkpoints[name] = Checkpoint { position, fallbacks }
      }
    }
  }
}

fn Compiler.add_set(edit self, to: Slot, value: Expression) {
  if value is not :arithmetic(_, _, _) { return @store(to, @compute(value, 0)) }
  computed = @compute_into(to, value, 0)
  if computed is :pending(_) { @store(to, computed) }
}

// Jumps to the target if the condition comes out as `outcome`, and otherwise falls through.
fn Compiler.branch(edit self, condition: Condition, outcome: Bool, target: Label) {
  max_depth max_nesting

  match condition {
    :less(left, right) =>
      @compare(left, right, if outcome { if_less } else { if_equal | if_greater }, target)
    :equal(left, right) =>
      @compare(left, right, if outcome { if_equal } else { if_less | if_greater }, target)
    :opposite(inner) => @branch(inner, not outcome, target)
    :both(first, second) => {
      end = @new_label()
      @branch(first, false, if outcome { end } else { target })
      @branch(second, outcome, target)
      @place(end)
    }
  }
}

fn Compiler.compare(
  edit self,
  left: Expression,
  right: Expression,
  outcomes: Outcomes,
  target: Label,
) {
  (a, a_constant) = @comparand(@compute(left, 0), 0)
  (b, b_constant) = @comparand(@compute(right, 1), 1)
  if Constant.of(Int(b_constant) - a_constant) is some(difference) {
    @emit(:jump_if(outcomes, a, b, difference, target))
  } else {
    @store(@temporary(0), :pending(Sum { constant: a_constant }))
    @emit(:jump_if(outcomes, NearSlot(@temporary(0)), b, b_constant, target))
  }
}

// Returns a slot and a constant whose sum is the value. One of the two is zero.
fn Compiler.comparand(edit self, value: Value, in_use: Size) -> (NearSlot, Constant) {
  if value is :pending(sum) and sum.as_constant() is some(constant) { return (zero_slot, constant) }
  if value is :in_slot(slot) and NearSlot.of(slot) is some(near) { return (near, 0) }
  @store(@temporary(in_use), value)
  (NearSlot(@temporary(in_use)), 0)
}

// This and the functions below leave the first `in_use` temporaries alone.
fn Compiler.compute(edit self, value: Expression, in_use: Size) -> Value {
  max_depth max_nesting

  match value {
    :number(n) => {
      if Constant.of(n) is some(constant) { return :pending(Sum { constant }) }
      @emit(:load(@temporary(in_use), n))
      :in_slot(@temporary(in_use))
    }
    :variable(name) => :in_slot(@variable(name))
    :arithmetic(_, _, _) => @compute_into(@temporary(in_use), value, in_use)
  }
}

fn Compiler.compute_all(edit self, values: [Expression]) -> List<Slot> {
  List.filled_by(values.size, index => @settle(@compute(values[index], index), index))
}

// Puts the result of some arithmetic in `to`, unless it's left pending.
fn Compiler.compute_into(edit self, to: Slot, value: Expression, in_use: Size) -> Value {
  :arithmetic(operator, left, right) = value else panic("only arithmetic is computed into a slot")
  var a = @compute(left, in_use)
  between = @code.listing.size
  b = @compute(right, in_use + 1)

  // The left side can't stay pending past instructions that might fault first, or reuse its slots.
  if @code.listing.size > between and a is :pending(sum) and sum.as_constant() is none {
    later = @code.listing.split_off(between)
    a = :in_slot(@settle(a, in_use))
    @code.listing.append(later)
  }

  if a.as_sum() is some(first) and b.as_sum() is some(second) {
    if first.combined(operator, second) is some(sum) { return :pending(sum) }
    if NearSlot.of(to) is some(near) and first.divided(near, operator, second) is some(op) {
      @emit(op)
      return :in_slot(to)
    }
  }

  @emit(:arithmetic(operator, to, @settle(a, in_use), @settle(b, in_use + 1)))
  :in_slot(to)
}

fn Value.as_sum(self) -> Sum? {
  match self {
    :in_slot(slot) => Sum.of_slot(try NearSlot.of(slot))
    :pending(sum) => sum
  }
}

// Returns a slot that will hold the value.
fn Compiler.settle(edit self, value: Value, in_use: Size) -> Slot {
  if value is :in_slot(slot) { return slot }
  if value == :pending(Sum {}) { return zero_slot }
  @store(@temporary(in_use), value)
  @temporary(in_use)
}

fn Compiler.store(edit self, to: Slot, value: Value) {
  if NearSlot.of(to) is some(near) and value.as_sum() is some(sum) {
    return @emit(:sum(near, sum.terms, sum.constant))
  }

  match value {
    :in_slot(slot) => @emit(:assign(to, slot))
    :pending(sum) => {
      @emit(:sum(staging_slot, sum.terms, sum.constant))
      @emit(:assign(to, staging_slot))
    }
  }
}

// A fallback isn't compiled, since it reads another version's variables. It's worked out by a
// recursion in the middle of an upgrade, when it would be too late to refuse it.
fn check_nesting(value: Expression) {
  max_depth max_nesting

  :arithmetic(_, left, right) = value else return
  check_nesting(left)
  check_nesting(right)
}

fn Compiler.variable(edit self, name: Str) -> Slot {
  if @code.variables.get(name) is some(slot) { return slot }
  slot = @new_slot()
  @code.variables[name] = slot
  slot
}

fn Compiler.temporary(edit self, index: Size) -> Slot {
  while @temporaries.size <= index { @temporaries.push(@new_slot()) }
  @temporaries[index]
}

fn Compiler.new_slot(edit self) -> Slot {
  @code.frame_size += 1
  u32(@code.frame_size - 1)
}

fn Compiler.new_label(edit self) -> Label {
  @labels.push(0)
  u32(@labels.size - 1)
}

fn Compiler.here(self) -> Position { u32(@code.listing.size) }
fn Compiler.place(edit self, label: Label) { @labels[label] = @here() }
fn Compiler.emit(edit self, op: Op) { @code.listing.push(op) }
