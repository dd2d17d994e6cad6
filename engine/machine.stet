// The interpreter.

import hint
import ../script { Number }
import ./actions { Marked }
import ./arithmetic { Fault, apply, sum }
import ./bytecode { Cell, ScriptId, zero_slot }
import ./frames { Frame, Place, pack, packed_size, unpack }
import ./library { Code, CodeId, Library }

pub type Stop =
  | acting(Marked, u32, List<Number>)  // The number is an index into the code's prompts.
  | invoking(ScriptId)                 // The machine has the arguments.
  | finished(Number)
  | out_of_steps
  | at_old_checkpoint

pub type Machine {
  // A packed frame runs in these. There's one for every NearSlot, so that those need no test.
  cells: [Cell; 256] = [0; 256],
  pub readonly arguments: List<Cell> = [],
}

pub fn Machine.new() -> Machine { Machine {} }

// Runs a frame until the runtime is needed. Each turn of a loop and each invocation takes one step,
// since a script can't run for long without one of those.
pub inline fn Machine.run(
  edit self,
  edit frame: Frame,
  library: Library,
  edit steps_left: Size,
) -> Stop fails Fault {
  match edit frame.cells {
    :wide(cells) =>
      run_wide(library, frame.code, edit frame.place, edit cells, edit @arguments, edit steps_left)
    :packed(packed) => {
      unpack(packed, edit @cells)
      stop = execute(
        library,
        frame.code,
        edit frame.place,
        edit @cells,
        edit @arguments,
        edit steps_left,
      )
      if stop is not :finished(_) and not pack(@cells, edit packed) {
        hint.cold_path()
        frame.cells = :wide(copy @cells[..packed_size])
      }

      stop
    }
  }
}

fn run_wide(
  library: Library,
  id: CodeId,
  edit place: Place,
  edit cells: [Cell],
  edit arguments: List<Cell>,
  edit steps_left: Size,
) -> Stop fails Fault {
  hint.no_inline()
  execute(library, id, edit place, edit cells, edit arguments, edit steps_left)
}

inline fn execute(
  library: Library,
  id: CodeId,
  edit place: Place,
  edit cells: [Cell],
  edit arguments: List<Cell>,
  edit steps_left: Size,
) -> Stop fails Fault {
  ops = library.executable(id).ops[..]
  var next = place.next
  loop {
    at = next
    next += 1
    match ops[at] {
      :sum(to, terms, constant) => cells[to] = sum(terms, constant, cells)
      :sum_divided(to, terms, constant, by) => cells[to] = sum(terms, constant, cells) / by
      :sum_remainder(to, terms, constant, by) => cells[to] = sum(terms, constant, cells) % by
      :load(to, number) => cells[to] = number
      :assign(to, a) => cells[to] = cells[a]
      :arithmetic(operator, to, a, b) => cells[to] = apply(operator, cells[a], cells[b])
      :jump(to) => next = to
      :jump_if(outcomes, a, b, constant, to) => {
        if (outcomes >> ((cells[a] - cells[b] - constant).sign() + 1)) & 1 == 1 { next = to }
      }
      :repeat(to) => {
        if steps_left == 0 {
          place = Place { next: at, position: library.code(id).position_of(at) }
          return :out_of_steps
        }

        steps_left -= 1
        next = to
      }
      :short_act(operands, index, after, action) => {
        place = Place { next, position: after, awaited: operands.into }
        return :acting(action, index, operands.slots().map(slot => Number(cells[slot])))
      }
      :act(index) => {
        request = library.code(id).bytecode.requests[index]
        place = Place { next, position: request.after, awaited: request.into else zero_slot }
        return :acting(request.action, index, request.arguments.map(slot => Number(cells[slot])))
      }
      :short_invoke(operands, index, after, callee) => {
        if steps_left == 0 {
          return put_off_invocation(library.code(id), index, edit place)
        }

        steps_left -= 1
        place = Place { next, position: after, awaited: operands.into }
        arguments.clear()
        for slot in operands.slots() { arguments.push(cells[slot]) }
        return :invoking(callee)
      }
      :invoke(index) => {
        if steps_left == 0 {
          return put_off_invocation(library.code(id), index, edit place)
        }

        steps_left -= 1
        invocation = library.code(id).bytecode.invocations[index]
        place = Place { next, position: invocation.after, awaited: invocation.into else zero_slot }
        arguments = invocation.arguments.map(slot => cells[slot])
        return :invoking(invocation.callee)
      }
      :finish(a) => return :finished(cells[a])
      :checkpoint(_) => {
        place = Place { next: at, position: at }
        return :at_old_checkpoint
      }
    }
  }
}

// Partial results aren't kept at a pause, so the frame will compute the arguments again.
fn put_off_invocation(code: Code, index: u32, edit place: Place) -> Stop {
  position = code.bytecode.invocations[index].start
  place = Place { next: code.starts[position], position }
  :out_of_steps
}
