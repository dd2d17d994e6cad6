// The interpreter.

import ../script { Number }
import ./arithmetic { Fault, apply, sum }
import ./bytecode { Cell, Position, Slot, first_variable, unset, zero_slot }
import ./library { CodeId, Library }

pub data Frame {
  code: CodeId,

  // Where the frame's cells begin in its stack.
  base: Size,

  // Where the frame will carry on, as an index into its code's instructions and as a position in
  // the listing. Only the second says which side of a checkpoint it's on.
  next: Position = 0,
  position: Position = 0,

  // The variable that will get the result that the frame is waiting for.
  awaited: Slot? = none,
}

// One call's frames, outermost first.
pub data Stack { frames: List<Frame>, cells: List<Cell> }

pub type Stop =
  | acting(u32)  // An index into the requests of the top frame's code.
  | out_of_steps
  | at_old_checkpoint
  | leaving_old_code(Number)  // The top frame has this result, and hasn't been popped.
  | finished(Number)

inline fn Frame.pause(edit self, next: Int, position: Position, awaited: Slot?) {
  @next = u32(next)
  @position = position
  @awaited = awaited
}

pub fn Stack.new(library: Library, code: CodeId, arguments: [Number]) -> Stack {
  var cells = List<Cell>.filled(library.code(code).bytecode.frame_size, unset)
  cells[zero_slot] = 0
  for at, argument in arguments { cells[first_variable + at] = argument }
  Stack { frames: [Frame { code, base: 0 }], cells }
}

pub fn Stack.top(self) -> edit Frame { @frames[@frames.size - 1] }

// Code that has just become old has new instructions, so this finds each frame's place in them. It
// also adds the frames to the count for their code.
pub fn Stack.follow_install(edit self, library: Library, edit frame_counts: [Size]) {
  for edit frame in @frames {
    frame.next = library.code(frame.code).executable.starts[frame.position]
    frame_counts[frame.code] += 1
  }
}

// Gives the top frame the result that it's waiting for.
pub inline fn Stack.deliver(edit self, value: Number) {
  edit frame = @frames[@frames.size - 1]
  if frame.awaited.take() is some(slot) { @cells[frame.base + slot] = value }
}

// Pops the top frame and hands its result to the one below. Returns false if there is none.
pub inline fn Stack.finish_frame(edit self, value: Number) -> Bool {
  frame = @frames.pop() else panic("a running call has a frame")
  @cells.truncate(frame.base)
  if @frames.is_empty() { return false }
  @deliver(value)
  true
}

// Runs until the runtime is needed. Each turn of a loop and each invocation takes one step, since
// a script can't run for long without one of those. After a fault, the top frame is the one at
// fault.
pub fn Stack.run(edit self, library: Library, edit steps_left: Size, max_frames: Size) -> Stop
    fails Fault {
  loop {
    edit frame = @frames[@frames.size - 1]
    code = library.code(frame.code)
    ops = code.executable.ops[..]
    base = frame.base
    edit cells = @cells[base..]
    var next = Int(frame.next)
    loop {
      at = next
      next += 1
      match ops[at] {
        :sum(to, terms, constant) => cells[to] = sum(terms, constant, cells)
        :sum_divided(to, terms, constant, by) => cells[to] = sum(terms, constant, cells) / by
        :sum_remainder(to, terms, constant, by) => cells[to] = sum(terms, constant, cells) % by
        :load(to, number) => cells[to] = number
        :assign(to, a) => cells[to] = cells[a]
        :arithmetic(operator, to, a, b) => cells[to] = apply(operator, cells[a], cells[b])
        :jump(to) => next = to
        :jump_if(outcomes, a, b, constant, to) => {
          if (outcomes >> ((cells[a] - cells[b] - constant).sign() + 1)) & 1 == 1 { next = to }
        }
        :repeat(to) => {
          if steps_left == 0 {
            frame.pause(at, code.executable.position_of(at), none)
            return :out_of_steps
          }

          steps_left -= 1
          next = to
        }
        :act(index) => {
          request = code.bytecode.requests[index]
          frame.pause(next, request.after, request.into)
          return :acting(index)
        }
        :invoke(index) => {
          if steps_left == 0 {
            frame.pause(at, code.executable.position_of(at), none)
            return :out_of_steps
          }

          steps_left -= 1
          invocation = code.bytecode.invocations[index]
          frame.pause(next, invocation.after, invocation.into)
          if @frames.size >= max_frames { fail :too_deep }
          @enter(library, library.current_of(invocation.callee), base, invocation.arguments)
          break
        }
        :finish(a) => {
          value = cells[a]
          if not @finish_frame(value) { return :finished(value) }
          break
        }
        :checkpoint(_) => {
          frame.pause(next, u32(at), none)
          return :at_old_checkpoint
        }
        :finish_old(a) => return :leaving_old_code(cells[a])
      }
    }
  }
}

// Pushes a frame, whose arguments are slots of the frame that begins at `caller_base`.
inline fn Stack.enter(
  edit self,
  library: Library,
  code: CodeId,
  caller_base: Size,
  arguments: [Slot],
) {
  base = @cells.size
  @cells.grow_by(library.code(code).bytecode.frame_size, unset)
  @cells[base + zero_slot] = 0
  for at, argument in arguments {
    @cells[base + first_variable + at] = @cells[caller_base + argument]
  }

  @frames.push(Frame { code, base })
}
