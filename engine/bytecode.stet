// The compiled form of a script: instructions for a register machine, and the layout of its frame.

part validity

import ../script { Expression, Number, Operator, Prompt }
import ./actions { Marked }
import ./liveness { slot_written, slots_read }

// What a slot holds until it's first written. It's just outside Number's range, so an upgrade can
// tell which variables have values without any instruction having to keep track.
pub const unset = -1_000_000_000_000_000_000

pub type Cell = Int where unset <= it < -unset

// The compiler refuses a script that may read a variable too soon, and a frame doesn't move without
// those that it needs.
pub inline fn number_in(cell: Cell) -> Number {
  Number.of(cell) else panic("a variable has a value before it's read")
}

// The index of a cell in a frame. The first always holds 0, and the next few hold partial results,
// which never outlast the step that computes them. The variables follow, with the parameters first.
pub type Slot = u32

pub const zero_slot = 0
pub const first_variable = 8

// The commonest instructions only have room for these.
pub type NearSlot = u8

// The index of an instruction.
pub type Position = u32

// Stands for a script's name, whichever version is current. It's reused once the script is removed,
// and no code invokes it.
pub type ScriptId = u32

// A number that can be negated, and still fits in an instruction.
pub type Factor = i16 where it > -(1 << 15)
pub type Constant = i32 where it > -(1 << 31)
pub type Divisor = Constant where it != 0

// Stands for `a * times_a + b * times_b`. A term that isn't used reads the zero slot.
pub data Terms {
  a: NearSlot = zero_slot,
  b: NearSlot = zero_slot,
  times_a: Factor = 1,
  times_b: Factor = 1,
}

// The results of a comparison on which to jump, as a sum of these.
pub type Outcomes = u8

pub const if_less: Outcomes = 1
pub const if_equal: Outcomes = 2
pub const if_greater: Outcomes = 4

// The arguments of a request or an invocation that has few, and the slot for its result, if that
// isn't the zero slot.
pub data Operands { count: u8, arguments: [NearSlot; 5], into: NearSlot } where count <= 5

// With hundreds of scripts, the processor can't guess which kind of instruction comes next. So most
// steps are one instruction, and most of those are of one kind, which is a sum of two terms and a
// constant. Arithmetic names the slot that it writes first.
pub type Op =
  | sum(NearSlot, Terms, Constant)
  | sum_divided(NearSlot, Terms, Constant, Divisor)
  | sum_remainder(NearSlot, Terms, Constant, Divisor)
  | load(Slot, Number)
  | assign(Slot, Slot)
  | arithmetic(Operator, Slot, Slot, Slot)
  | jump(Position)
  | repeat(Position)  // The only instruction that jumps backward.
  | jump_if(Outcomes, NearSlot, NearSlot, Constant, Position)  // Compares `a` with `b + constant`.
  | act(u32)  // An index into `requests`.
  | invoke(u32)  // An index into `invocations`.
  | finish(Slot)
  | checkpoint(u32)  // A position in `checkpoints`. Current code leaves these out.

  // The rest aren't in a listing. The first two carry what would otherwise be a second read from
  // memory: the operands, the index, the position that follows, and the action or the callee.
  | short_act(Operands, u16, u16, Marked)
  | short_invoke(Operands, u16, u16, ScriptId)
  | finish_old(Slot)  // Takes the place of `finish` in old code.

// `after` is the position in the listing that follows the instruction. `action` and `callee` are
// filled in when the script is installed.
pub data Request {
  prompt: Frozen<Prompt>,
  arguments: List<Slot>,
  into: Slot?,
  after: Position,
  action: Marked = 0,
}

pub data Invocation {
  script: Text,
  arguments: List<Slot>,
  into: Slot?,
  after: Position,
  callee: ScriptId = 0,

  // Where the instructions that compute the arguments begin.
  start: Position,
}

pub data Checkpoint {
  position: Position,
  fallbacks: List<(Slot, Expression)>,

  // The variables that some path from here reads before it writes them.
  needs: List<Slot> = [],
}

pub data Bytecode {
  listing: List<Op> = [],
  frame_size: Size = first_variable,
  parameter_count: Size = 0,
  variables: Map<Text, Slot> = Map(),
  requests: List<Request> = [],
  invocations: List<Invocation> = [],
  checkpoints: Map<Text, Checkpoint> = Map(),
}

// All that's usually needed to run some code, which fits in a cache line.
pub data Executable {
  ops: List<Op> = [],
  prompts: List<Frozen<Prompt>> = [],  // Those of the requests.
  script: ScriptId = 0,
  frame_size: u32 = 0,
  is_old: Bool = false,
}

// For each position in the listing, the index in the executable's `ops` at which to carry on.
pub type Starts = List<Position>

// The form that current code runs in, which has no trace of checkpoints.
pub fn Bytecode.as_current(self, script: ScriptId) -> (Executable, Starts) {
  proved require @is_valid()
  claim result.0.is_form_of(self, result.1) and result.0.script == script and not result.0.is_old
  claim result.0.ops.size == @listing.count(op => op is not :checkpoint(_))
  claim every op in result.0.ops { op is not :checkpoint(_) }

  var ops = List<Op>(), starts = List<Position>()
  starts.reserve_exact(@listing.size)
  spec var origins: List<Int> = []
  for at, op in @listing {
    invariant starts.size == at and ops.size <= at and origins.size == ops.size
    invariant at > 0 or ops.size == 0
    invariant at == 0 or starts[0] == 0
    invariant every start in starts { start <= ops.size }
    invariant every done in 0..at {
      (starts.get(done + 1) else ops.size)
        == starts[done] + Int(@listing[done] is not :checkpoint(_))
    }

    invariant every done in 0..at {
      @listing[done] is :checkpoint(_) or every earlier in 0..=done { starts[earlier] < ops.size }
    }

    invariant every index, origin in origins {
      0 <= origin < at
        and ops[index] == @listing[origin]
        and starts[origin] == index
        and ops[index] is not :checkpoint(_)
    }

    invariant ops.size == @listing[..at].count(each => each is not :checkpoint(_))

    starts.push(u32(ops.size))
    if op is not :checkpoint(_) {
      ops.push(op)
      spec origins = origins + [at]
    }
  }

  ready = ops.map(op => @shortened(op.retargeted(starts)))
  (Executable { ops: ready, prompts: @prompts(), script, frame_size: u32(@frame_size) }, starts)
}

// The form that old code runs in, which stops for the runtime at each checkpoint and on finishing.
pub fn Bytecode.as_old(self, script: ScriptId) -> (Executable, Starts) {
  proved require @is_valid()
  claim result.0.is_form_of(self, result.1) and result.0.script == script and result.0.is_old

  ops = @listing.map(op => if op is :finish(slot) { :finish_old(slot) } else { @shortened(op) })
  executable = Executable {
    ops,
    prompts: @prompts(),
    script,
    frame_size: u32(@frame_size),
    is_old: true,
  }

  (executable, List.filled_by(@listing.size, at => u32(at)))
}

fn Bytecode.prompts(self) -> List<Frozen<Prompt>> { @requests.map(request => request.prompt) }

// Returns the short form of an instruction, if it has one and everything fits.
fn Bytecode.shortened(self, op: Op) -> Op {
  claim (result is :checkpoint(_)) == (op is :checkpoint(_))

  match op {
    :act(index) => {
      Request { arguments, into, after, action, .. } = @requests[index]
      operands = operands_of(arguments, into) else return op
      :short_act(operands, u16.of(index) else return op, u16.of(after) else return op, action)
    }
    :invoke(index) => {
      Invocation { arguments, into, after, callee, .. } = @invocations[index]
      operands = operands_of(arguments, into) else return op
      :short_invoke(operands, u16.of(index) else return op, u16.of(after) else return op, callee)
    }
    else => op
  }
}

pub inline fn Operands.slots(self) -> [NearSlot] { @arguments[..@count] }

fn operands_of(slots: [Slot], into: Slot?) -> Operands? {
  var arguments = [NearSlot(zero_slot); 5]
  if slots.size > arguments.size { return none }
  for at, slot in slots { arguments[at] = try NearSlot.of(slot) }
  Operands { count: u8(slots.size), arguments, into: try NearSlot.of(into else zero_slot) }
}

// Starts to fetch what a frame will need to carry on from an index, so that the waits overlap.
pub inline fn Executable.prefetch(self, next: Position) {
  for line in 0..4 { @ops.prefetch(next + 4 * line) }
  @prompts.prefetch(0)
}

// Returns the same instruction with its target, if it has one, looked up in a table.
pub fn Op.retargeted(self, targets: [Position]) -> Op {
  match self {
    :jump(to) => :jump(targets[to])
    :repeat(to) => :repeat(targets[to])
    :jump_if(outcomes, a, b, constant, to) => :jump_if(outcomes, a, b, constant, targets[to])
    else => self
  }
}

pub fn Op.target(self) -> Position? {
  match self {
    :jump(to) | :repeat(to) | :jump_if(_, _, _, _, to) => to
    else => none
  }
}

pub fn Op.falls_through(self) -> Bool {
  self is not (:jump(_) | :repeat(_) | :finish(_) | :finish_old(_))
}

pub fn Bytecode.has_parameters(self, names: [Text]) -> Bool {
  names.size == @parameter_count and names.size.all_below(at => @variables.key_at(at) == names[at])
}

pub fn Bytecode.name_of(self, slot: Slot) -> Str {
  for name, each in @variables {
    if each == slot { return name }
  }

  panic("only a variable's slot has a name")
}

// Lists the slots that an instruction of the listing reads.
pub fn Bytecode.reads(self, op: Op) -> List<Slot> {
  claim result == slots_read(self, op)

  match op {
    :sum(_, terms, _) | :sum_divided(_, terms, _, _) | :sum_remainder(_, terms, _, _) => [
      terms.a,
      terms.b,
    ]
    :assign(_, a) | :finish(a) => [a]
    :arithmetic(_, _, a, b) => [a, b]
    :jump_if(_, a, b, _, _) => [a, b]
    :act(index) => @requests[index].arguments
    :invoke(index) => @invocations[index].arguments
    :load(_, _) | :jump(_) | :repeat(_) | :checkpoint(_) => []
    :short_act(_, _, _, _) | :short_invoke(_, _, _, _) | :finish_old(_) => panic("not in a listing")
  }
}

pub fn Bytecode.writes(self, op: Op) -> Slot? {
  claim result == slot_written(self, op)

  match op {
    :sum(to, _, _) | :sum_divided(to, _, _, _) | :sum_remainder(to, _, _, _) => Slot(to)
    :load(to, _) | :assign(to, _) | :arithmetic(_, to, _, _) => to
    :act(index) => @requests[index].into
    :invoke(index) => @invocations[index].into
    else => none
  }
}
