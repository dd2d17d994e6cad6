// The interpreter.

must only panic explicitly

import ../script { Number }
import ./actions { Marked }
import ./arithmetic { Fault, apply, sum }
import ./bytecode { Cell, ScriptId, first_variable, if_less, number_in, unset, zero_slot }
import ./calls { Call }
import ./frames { Cells, Frame, Place, Pool, codes_of, deeper, packed_size, unpack }
import ./library { Code, CodeId, Library }
import ./watching { is_watched, waiting_keeps_watch }

pub type Stop =
  | acting(Marked, u32, List<Number>)  // The number is an index into the code's prompts.
  | invoking(ScriptId)                 // The machine has the arguments.
  | finished(Number)
  | leaving_old_code(Number)
  | out_of_steps
  | at_old_checkpoint

// Whether some code could stop this way.
pub spec fn Stop.is_from(self, library: Library, id: CodeId, place: Place) -> Bool {
  some(some(code)) = library.codes.get(id) else return false
  match self {
    :acting(action, index, _) => code.bytecode.requests.get(index)?.action == action
    :finished(_) => not code.is_old
    :leaving_old_code(_) => code.is_old
    :at_old_checkpoint => code.is_old
      and code.starts.get(place.position + 1) == place.next + 1
      and place.position + 1 < 1 << 32
    :invoking(_) | :out_of_steps => true
  }
}

// A frame that has invoked another since the call was loaded.
data Invoker { code: CodeId, place: Place }

const max_invokers = 32
const near_slot_count = 256
const cell_count = max_invokers * packed_size + near_slot_count

// Runs a call. A wide frame runs in its own cells. A packed one runs in the machine's, and stays
// there while it waits, so an invocation that returns before the next pause packs nothing. The
// call's own frames are out of date from `load` until `save`.
pub type Machine {
  invokers: List<Invoker> = [],

  // Has `packed_size` cells for each invoker, and then the top frame's. Those run on far enough
  // that a NearSlot needs no test.
  cells: List<Cell> = List.filled(cell_count, 0),
  arguments: List<Cell> = [],
}
  claim @invokers.size <= max_invokers and @cells.size == cell_count

pub fn Machine.new() -> Machine { Machine {} }

pub spec fn Machine.is_idle(self) -> Bool { @invokers.size == 0 }

pub spec fn Machine.is_running(self, call: Call, pool: Pool, library: Library) -> Bool {
  @can_save(call, pool, library) and (@is_idle() or call.top.cells is :packed(_))
}

spec fn Machine.can_save(self, call: Call, pool: Pool, library: Library) -> Bool {
  pool.holds(call.under, call.top)
    and call.top.depth == call.under.size + @invokers.size
    and call.is_in(library)
    and is_watched(call, @base(call), library)
    and every invoker in @invokers { library.can_resume(invoker.code, invoker.place, packed_size) }
}

pub spec fn Machine.base(self, call: Call) -> CodeId { @invokers.first()?.code else call.top.code }

// The code that each of a running call's frames is in, outermost first.
pub spec fn Machine.codes(self, call: Call) -> [CodeId] {
  codes_of(call.under) + @invokers.map(invoker => invoker.code) + [call.top.code]
}

pub inline fn Machine.load(edit self, top: Frame) {
  if top.cells is :packed(packed) { unpack(packed, edit @cells) }
}

pub inline fn Machine.save(edit self, edit call: Call, edit pool: Pool, library: Library) {
  proved require @is_running(call, pool, library)
  claim @is_running(call, pool, library)
    and @is_idle()
    and @codes(call) == (old self).codes(old call)
  claim call.top.place == old call.top.place
  claim call.top.owner == old call.top.owner and pool.spares_others(old pool, call.top.owner)

  if call.top.cells is :packed(_) { call.top.cells.repack(@cells[@top_base()..]) }
  if not @invokers.is_empty() { @save_invokers(edit call, edit pool, library) }
}

fn Machine.save_invokers(edit self, edit call: Call, edit pool: Pool, library: Library) {
  proved require @can_save(call, pool, library)
  claim @is_running(call, pool, library)
    and @is_idle()
    and @codes(call) == (old self).codes(old call)
  claim call.top.place == old call.top.place
  claim call.top.owner == old call.top.owner and pool.spares_others(old pool, call.top.owner)

  for at, invoker in @invokers {
    invariant call.under.size == old call.under.size + at and call.is_in(library)
    invariant codes_of(call.under)
      == codes_of(old call.under) + @invokers[..at].map(each => each.code)
    invariant is_watched(call, @invokers.get(at)?.code else call.top.code, library)

    spec was = call
    call.note_waiting(library.executable(invoker.code))
    depth = call.top.depth - u32(@invokers.size - at)
    pool.insert(
      edit call.top,
      edit call.under,
      invoker.code,
      invoker.place,
      depth,
      @cells[at * packed_size..],
    )
    proof waiting_keeps_watch(call, was, @invokers.get(at + 1)?.code else call.top.code, library)
  }

  @invokers.clear()
}

// Enters a script, with the arguments of the invocation that the top frame stopped at.
pub inline fn Machine.enter(
  edit self,
  edit call: Call,
  edit pool: Pool,
  library: Library,
  script: ScriptId,
) {
  proved require @is_running(call, pool, library)
  claim @codes(call) == (old self).codes(old call) + [call.top.code]
    and not library.is_old(call.top.code)
  claim @is_running(call, pool, library)
  claim call.top.owner == old call.top.owner and pool.spares_others(old pool, call.top.owner)

  code = library.current_of(script)
  executable = library.executable(code)
  executable.prefetch(0)
  executable.prefetch(16)
  check_arguments(@arguments.size, executable.frame_size)
  if call.top.cells is :wide(_)
      or executable.frame_size > packed_size
      or @invokers.size == max_invokers {
    return @enter_by_pool(edit call, edit pool, library, code)
  }

  edit top = call.top
  @invokers.push(Invoker { code: top.code, place: top.place })
  (top.code, top.place, top.depth) = (code, Place {}, deeper(top.depth))
  edit variables = @cells[@top_base()..][first_variable..packed_size]
  variables.fill(unset)
  for at, argument in @arguments { variables[at] = argument }
}

pub inline fn check_arguments(count: Size, frame_size: u32) {
  if first_variable + count > frame_size {
    panic("an invocation has its script's number of arguments")
  }
}

fn Machine.enter_by_pool(
  edit self,
  edit call: Call,
  edit pool: Pool,
  library: Library,
  code: CodeId,
) {
  proved require @is_running(call, pool, library)
  proved require library.loaded(code) is some(entered)
    and first_variable + @arguments.size <= entered.bytecode.frame_size
  claim @codes(call) == (old self).codes(old call) + [code]
  claim @is_running(call, pool, library)
  claim call.top.owner == old call.top.owner and pool.spares_others(old pool, call.top.owner)

  @save(edit call, edit pool, library)
  spec was = call
  call.note_waiting(library.executable(call.top.code))
  pool.push(edit call.top, edit call.under, code)
  call.top.cells = Cells.new(library.executable(code).frame_size, @arguments)
  proof waiting_keeps_watch(call, was, code, library)
  @load(call.top)
}

// Drops the top frame, and hands its result to the one below.
pub inline fn Machine.leave(
  edit self,
  edit call: Call,
  edit pool: Pool,
  library: Library,
  result: Number,
) {
  proved require @is_running(call, pool, library) and call.top.depth > 0
  claim @codes(call) + [old call.top.code] == (old self).codes(old call)
  claim @is_running(call, pool, library)
  claim call.top.owner == old call.top.owner and pool.spares_others(old pool, call.top.owner)

  if @invokers.pop() is some(invoker) {
    (call.top.code, call.top.place) = (invoker.code, invoker.place)
    call.top.depth -= 1
  } else {
    pool.pop(edit call.top, edit call.under)
    library.executable(call.top.code).prefetch(call.top.place.next)
    call.stir()
    @load(call.top)
  }

  slot = replace(edit call.top.place.awaited, zero_slot)
  if slot == zero_slot { return }
  if edit call.top.cells is :wide(cells) {
    cells[slot] = result
  } else {
    @cells[@top_base() + slot] = result
  }
}

// Runs the top frame until the runtime is needed. Each turn of a loop and each invocation takes one
// step, since a script can't run for long without one of those.
pub inline fn Machine.run(
  edit self,
  edit top: Frame,
  library: Library,
  edit steps_left: Size,
) -> Stop fails Fault {
  proved require library.can_run(top)
  claim library.can_run(top) and identical(@invokers, old @invokers)
  claim (top.cells is :packed(_)) == (old top.cells is :packed(_))
  claim if succeeds { result.is_from(library, top.code, top.place) }

  if edit top.cells is :wide(cells) {
    return run_wide(library, top.code, edit top.place, edit cells, edit @arguments, edit steps_left)
  }

  base = @top_base()
  edit cells = @cells[base..][..near_slot_count]
  execute(library, top.code, edit top.place, edit cells, edit @arguments, edit steps_left)
}

inline fn Machine.top_base(self) -> Size { @invokers.size * packed_size }

// This is a second copy of the interpreter, which tests every slot against the frame's size.
fn run_wide(
  library: Library,
  id: CodeId,
  edit place: Place,
  edit cells: [Cell],
  edit arguments: List<Cell>,
  edit steps_left: Size,
) -> Stop fails Fault {
  proved require library.can_resume(id, place, cells.size)
  claim library.can_resume(id, place, cells.size)
  claim if succeeds { result.is_from(library, id, place) }

  execute(library, id, edit place, edit cells, edit arguments, edit steps_left)
}

inline fn execute(
  library: Library,
  id: CodeId,
  edit place: Place,
  edit cells: [Cell],
  edit arguments: List<Cell>,
  edit steps_left: Size,
) -> Stop fails Fault {
  proved require library.can_resume(id, place, cells.size)
  claim library.can_resume(id, place, cells.size)
  claim if succeeds { result.is_from(library, id, place) }

  ops = library.executable(id).ops[..]
  var next = Int(place.next)
  loop {
    invariant 0 <= next < ops.size and place == old place

    at = next
    next += 1
    prove library.loaded(id) is some(code)
      and library.executable(id).may_run(at, code.bytecode, code.starts)
    match ops[at] {
      :sum(to, terms, constant) => cells[to] = sum(terms, constant, cells)
      :sum_divided(to, terms, constant, by) => cells[to] = sum(terms, constant, cells) / by
      :sum_remainder(to, terms, constant, by) => cells[to] = sum(terms, constant, cells) % by
      :load(to, number) => cells[to] = number
      :assign(to, a) => cells[to] = cells[a]
      :arithmetic(operator, to, a, b) => cells[to] = apply(operator, cells[a], cells[b])
      :jump(to) => next = to
      :jump_if(outcomes, a, b, constant, to) => {
        (left, right) = (cells[a], cells[b] + constant)
        outcome = if_less + Int(left >= right) + 2 * Int(left > right)
        if Int(outcomes) & outcome != 0 { next = to }
      }
      :repeat(to) => {
        if steps_left == 0 {
          place = Place { next: u32(at), position: library.code(id).position_of(at) }
          return :out_of_steps
        }

        steps_left -= 1
        next = to
      }
      :short_act(operands, index, after, action) => {
        place = Place { next: u32(next), position: after, awaited: operands.into }
        return :acting(action, index, operands.slots().map(slot => number_in(cells[slot])))
      }
      :act(index) => {
        request = library.code(id).bytecode.requests[index]
        place = Place {
          next: u32(next),
          position: request.after,
          awaited: request.into else zero_slot,
        }

        return :acting(request.action, index, request.arguments.map(slot => number_in(cells[slot])))
      }
      :short_invoke(operands, index, after, callee) => {
        if steps_left == 0 {
          return put_off_invocation(library.code(id), index, edit place)
        }

        steps_left -= 1
        place = Place { next: u32(next), position: after, awaited: operands.into }
        arguments.clear()
        for slot in operands.slots() { arguments.push(cells[slot]) }
        return :invoking(callee)
      }
      :invoke(index) => {
        if steps_left == 0 {
          return put_off_invocation(library.code(id), index, edit place)
        }

        steps_left -= 1
        invocation = library.code(id).bytecode.invocations[index]
        place = Place {
          next: u32(next),
          position: invocation.after,
          awaited: invocation.into else zero_slot,
        }

        arguments = invocation.arguments.map(slot => cells[slot])
        return :invoking(invocation.callee)
      }
      :finish(a) => return :finished(number_in(cells[a]))
      :finish_old(a) => return :leaving_old_code(number_in(cells[a]))
      :checkpoint(_) => {
        place = Place { next: u32(at), position: u32(at) }
        return :at_old_checkpoint
      }
    }
  }
}

// Partial results aren't kept at a pause, so the frame will compute the arguments again.
fn put_off_invocation(code: Code, index: u32, edit place: Place) -> Stop {
  proved require code.bytecode.is_valid() and code.starts.size == code.bytecode.listing.size
  proved require index < code.bytecode.invocations.size

  position = code.bytecode.invocations[index].start
  place = Place { next: code.starts[position], position }
  :out_of_steps
}
