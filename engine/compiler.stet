// Turns a script into bytecode.

import ../script { Condition, Expression, Number, Script, Step }
import ./bytecode { Bytecode, Cell, Checkpoint, Invocation, Op, Position, Request, Slot, unset }
import ./flow
import ./refusal { Flaw, Refusal }

// The compiler recurses on the native stack, which has room for this many levels.
const max_nesting = 2_000

// Stands for a position that may not be known yet. Jumps hold labels until the listing is complete.
type Label = u32

type Compiler {
  code: Bytecode = Bytecode {},
  labels: List<Position> = [],
  constants: Map<Number, Slot> = Map(),

  // Slots for partial results, which never outlast the step that computes them.
  temporaries: List<Slot> = [],
}

pub fn compile(source: Script) -> Bytecode fails Refusal {
  var compiler = Compiler {}
  compiler.add_script(source) catch e {
    flaw: Flaw = match e {
      Flaw(found) => found
      TooDeep(_) => :nested_too_deeply
    }

    fail Refusal { script: source.name, flaw }
  }

  compiler.code
}

fn Compiler.add_script(edit self, source: Script) {
  for name in source.parameters {
    if @code.variables.has(name) { fail Flaw.parameter_twice(name) }
    _ = @variable(name)
  }

  @code.parameter_count = source.parameters.size
  @add_steps(source.steps, none)
  @emit(:finish(@constant(0)))
  for edit op in @code.listing { op = op.retargeted(@labels) }
  flow.trace_variables(edit @code)
}

fn Compiler.add_steps(edit self, steps: [Step], loop_exit: Label?) {
  max_depth max_nesting

  for step in steps {
    match step {
      :set(name, value) => @compute_into(@variable(name), value, 0)
      :when(condition, if_true, if_false) => {
        otherwise = @new_label()
        end = @new_label()
        @branch(condition, false, otherwise)
        @add_steps(if_true, loop_exit)
        if not if_false.is_empty() { @emit(:jump(end)) }
        @place(otherwise)
        @add_steps(if_false, loop_exit)
        @place(end)
      }
      :repeat(body) => {
        top = @new_label()
        end = @new_label()
        @place(top)
        @add_steps(body, end)
        @emit(:repeat(top))
        @place(end)
      }
      :leave_loop => @emit(:jump(loop_exit else fail Flaw.no_loop_to_leave))
      :act(prompt, values, result) => {
        arguments = @compute_all(values)
        into = result.map(name => @variable(name))
        @emit(:act(u32(@code.requests.size)))
        @code.requests.push(Request { prompt: Frozen.of(prompt), arguments, into, after: @here() })
      }
      :invoke(script, values, result) => {
        arguments = @compute_all(values)
        into = result.map(name => @variable(name))
        @emit(:invoke(u32(@code.invocations.size)))
        @code.invocations.push(Invocation { script, arguments, into, after: @here() })
      }
      :finish(value) => @emit(:finish(@compute(value, 0)))
      :checkpoint(name, given) => {
        if @code.checkpoints.has(name) { fail Flaw.checkpoint_twice(name) }
        for fallback in given { check_nesting(fallback.value) }
        fallbacks = given.map(fallback => (@variable(fallback.variable), fallback.value))
        position = @here()
        @emit(:checkpoint(u32(@code.checkpoints.size)))
        @code.checkpoints[name] = Checkpoint { position, fallbacks }
      }
    }
  }
}

// Jumps to the target if the condition comes out as `outcome`, and otherwise falls through.
fn Compiler.branch(edit self, condition: Condition, outcome: Bool, target: Label) {
  max_depth max_nesting

  match condition {
    :less(left, right) => {
      (a, b) = (@compute(left, 0), @compute(right, 1))
      @emit(if outcome { :jump_if_less(a, b, target) } else { :jump_unless_less(a, b, target) })
    }
    :equal(left, right) => {
      (a, b) = (@compute(left, 0), @compute(right, 1))
      @emit(if outcome { :jump_if_equal(a, b, target) } else { :jump_unless_equal(a, b, target) })
    }
    :opposite(inner) => @branch(inner, not outcome, target)
    :both(first, second) => {
      end = @new_label()
      @branch(first, false, if outcome { end } else { target })
      @branch(second, outcome, target)
      @place(end)
    }
  }
}

// Returns a slot that will hold the value. It leaves the first `in_use` temporaries alone.
fn Compiler.compute(edit self, value: Expression, in_use: Size) -> Slot {
  max_depth max_nesting

  match value {
    :number(n) => @constant(n)
    :variable(name) => @variable(name)
    :arithmetic(_, _, _) => {
      while @temporaries.size <= in_use { @temporaries.push(@new_slot(unset)) }
      to = @temporaries[in_use]
      @compute_into(to, value, in_use)
      to
    }
  }
}

fn Compiler.compute_all(edit self, values: [Expression]) -> List<Slot> {
  List.filled_by(values.size, index => @compute(values[index], index))
}

fn Compiler.compute_into(edit self, to: Slot, value: Expression, in_use: Size) {
  :arithmetic(operator, left, right) = value else return @emit(:assign(to, @compute(value, in_use)))
  (a, b) = (@compute(left, in_use), @compute(right, in_use + 1))
  @emit(match operator {
    :plus => :add(to, a, b)
    :minus => :subtract(to, a, b)
    :times => :multiply(to, a, b)
    :divided_by => :divide(to, a, b)
    :remainder => :remainder(to, a, b)
  })
}

// A fallback isn't compiled, since it reads another version's variables. It's worked out by a
// recursion in the middle of an upgrade, when it would be too late to refuse it.
fn check_nesting(value: Expression) {
  max_depth max_nesting

  :arithmetic(_, left, right) = value else return
  check_nesting(left)
  check_nesting(right)
}

fn Compiler.variable(edit self, name: Str) -> Slot {
  if @code.variables.get(name) is some(slot) { return slot }
  slot = @new_slot(unset)
  @code.variables[name] = slot
  slot
}

fn Compiler.constant(edit self, value: Number) -> Slot {
  if @constants.get(value) is some(slot) { return slot }
  slot = @new_slot(value)
  @constants[value] = slot
  slot
}

fn Compiler.new_slot(edit self, initial: Cell) -> Slot {
  @code.template.push(initial)
  u32(@code.template.size - 1)
}

fn Compiler.new_label(edit self) -> Label {
  @labels.push(0)
  u32(@labels.size - 1)
}

fn Compiler.here(self) -> Position { u32(@code.listing.size) }
fn Compiler.place(edit self, label: Label) { @labels[label] = @here() }
fn Compiler.emit(edit self, op: Op) { @code.listing.push(op) }
