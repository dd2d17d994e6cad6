// The compiled form of a script: instructions for a register machine, and the layout of its frame.

import ../script { Expression, Prompt }
import ./actions { Marked }

// What a slot holds until it's first written. It's just outside Number's range, so an upgrade can
// tell which variables have values without any instruction having to keep track.
pub const unset = -1_000_000_000_000_000_000

pub type Cell = Int where unset <= it < -unset

// The index of a cell in a frame.
pub type Slot = u32

// The index of an instruction.
pub type Position = u32

// Stands for a script's name, whichever version is current.
pub type ScriptId = u32

// Arithmetic names the slot that it writes first.
pub type Op =
  | assign(Slot, Slot)
  | add(Slot, Slot, Slot)
  | subtract(Slot, Slot, Slot)
  | multiply(Slot, Slot, Slot)
  | divide(Slot, Slot, Slot)
  | remainder(Slot, Slot, Slot)
  | jump(Position)
  | repeat(Position)  // The only instruction that jumps backward.
  | jump_if_less(Slot, Slot, Position)
  | jump_unless_less(Slot, Slot, Position)
  | jump_if_equal(Slot, Slot, Position)
  | jump_unless_equal(Slot, Slot, Position)
  | act(u32)     // An index into `requests`.
  | invoke(u32)  // An index into `invocations`.
  | finish(Slot)
  | finish_old(Slot)  // Takes the place of `finish` in old code.
  | checkpoint(u32)   // A position in `checkpoints`. Current code leaves these out.

// `after` is the position in the listing that follows the instruction. `action` and `callee` are
// filled in when the script is installed.
pub data Request {
  prompt: Frozen<Prompt>,
  arguments: List<Slot>,
  into: Slot?,
  after: Position,
  action: Marked = 0,
}

pub data Invocation {
  script: Text,
  arguments: List<Slot>,
  into: Slot?,
  after: Position,
  callee: ScriptId = 0,
}

pub data Checkpoint {
  position: Position,
  fallbacks: List<(Slot, Expression)>,

  // The variables that some path from here reads before it writes them.
  needs: List<Slot> = [],
}

pub data Bytecode {
  listing: List<Op> = [],

  // A new frame's cells. Constants have slots too, so every operand is read in the same way. The
  // parameters come first.
  template: List<Cell> = [],
  parameter_count: Size = 0,
  variables: Map<Text, Slot> = Map(),
  requests: List<Request> = [],
  invocations: List<Invocation> = [],
  checkpoints: Map<Text, Checkpoint> = Map(),
}

// Instructions that are ready to run.
pub data Executable {
  ops: List<Op>,

  // For each position in the listing, the index in `ops` at which to carry on from there.
  starts: List<Position>,
}

// The form that current code runs in, which has no trace of checkpoints.
pub fn Bytecode.as_current(self) -> Executable {
  claim result.ops.size == @listing.count(op => op is not :checkpoint(_))
  claim every op in result.ops { op is not :checkpoint(_) }

  var ops = List<Op>(), starts = List<Position>()
  for op in @listing {
    starts.push(u32(ops.size))
    if op is not :checkpoint(_) { ops.push(op) }
  }

  Executable { ops: ops.map(op => op.retargeted(starts)), starts }
}

// The form that old code runs in, which stops for the runtime at each checkpoint and on finishing.
pub fn Bytecode.as_old(self) -> Executable {
  Executable {
    ops: @listing.map(op => if op is :finish(slot) { :finish_old(slot) } else { op }),
    starts: List.filled_by(@listing.size, at => u32(at)),
  }
}

// Returns the position in the listing of the instruction at an index in `ops`.
pub fn Executable.position_of(self, index: Int) -> Position {
  u32(@starts.partition_point(start => start <= index) - 1)
}

// Returns the same instruction with its target, if it has one, looked up in a table.
pub fn Op.retargeted(self, targets: [Position]) -> Op {
  match self {
    :jump(to) => :jump(targets[to])
    :repeat(to) => :repeat(targets[to])
    :jump_if_less(a, b, to) => :jump_if_less(a, b, targets[to])
    :jump_unless_less(a, b, to) => :jump_unless_less(a, b, targets[to])
    :jump_if_equal(a, b, to) => :jump_if_equal(a, b, targets[to])
    :jump_unless_equal(a, b, to) => :jump_unless_equal(a, b, targets[to])
    else => self
  }
}

pub fn Op.target(self) -> Position? {
  match self {
    :jump(to) | :repeat(to) => to
    :jump_if_less(_, _, to) | :jump_unless_less(_, _, to) => to
    :jump_if_equal(_, _, to) | :jump_unless_equal(_, _, to) => to
    else => none
  }
}

pub fn Op.falls_through(self) -> Bool {
  self is not (:jump(_) | :repeat(_) | :finish(_) | :finish_old(_))
}

pub fn Bytecode.name_of(self, slot: Slot) -> Str {
  for name, each in @variables {
    if each == slot { return name }
  }

  panic("only a variable's slot has a name")
}

pub fn Bytecode.reads(self, op: Op) -> List<Slot> {
  match op {
    :assign(_, a) | :finish(a) | :finish_old(a) => [a]
    :add(_, a, b) | :subtract(_, a, b) | :multiply(_, a, b) => [a, b]
    :divide(_, a, b) | :remainder(_, a, b) => [a, b]
    :jump_if_less(a, b, _) | :jump_unless_less(a, b, _) => [a, b]
    :jump_if_equal(a, b, _) | :jump_unless_equal(a, b, _) => [a, b]
    :act(index) => @requests[index].arguments
    :invoke(index) => @invocations[index].arguments
    :jump(_) | :repeat(_) | :checkpoint(_) => []
  }
}

pub fn Bytecode.writes(self, op: Op) -> Slot? {
  match op {
    :assign(to, _) | :add(to, _, _) | :subtract(to, _, _) | :multiply(to, _, _) => to
    :divide(to, _, _) | :remainder(to, _, _) => to
    :act(index) => @requests[index].into
    :invoke(index) => @invocations[index].into
    else => none
  }
}
