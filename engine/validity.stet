// What the engine takes for granted about compiled code. The compiler isn't proved, so each
// script's bytecode is checked once as it's installed, and the proofs start from there.

part of bytecode

pub fn Bytecode.is_valid(self) -> Bool {
  first_variable + @parameter_count <= @frame_size
    and @frame_size < 1 << 32
    and @listing.size < 1 << 32
    and @listing.last() is some(:finish(_))
    and (every at, op in @listing { @may_list(op, at) })
    and @requests.all(request => @are_operands(request.arguments, request.into))
    and @invocations.all(
      invocation => @are_operands(invocation.arguments, invocation.into)
        and invocation.start < @listing.size
    )
    and (every index in 0..@checkpoints.size {
      @is_checkpoint(index, @checkpoints.value_at(index))
    })
    and every index in 0..@variables.size {
      @is_variable(@variables.value_at(index))
        and (index == 0 or @variables.value_at(index - 1) < @variables.value_at(index))
    }
}

pub fn Bytecode.is_variable(self, slot: Slot) -> Bool { first_variable <= slot < @frame_size }

fn Bytecode.are_operands(self, arguments: [Slot], into: Slot?) -> Bool {
  arguments.all(slot => slot < @frame_size)
    and if into is some(slot) { @is_variable(slot) } else { true }
}

fn Bytecode.is_checkpoint(self, index: Int, checkpoint: Checkpoint) -> Bool {
  @listing.get(checkpoint.position) is some(:checkpoint(found))
    and found == index
    and checkpoint.needs.all(slot => @is_variable(slot))
    and checkpoint.fallbacks.all(fallback => @is_variable(fallback.0))
}

fn Bytecode.may_list(self, op: Op, at: Int) -> Bool {
  match op {
    :act(index) => @requests.get(index) is some(request) and Int(request.after) - 1 == at
    :invoke(index) =>
      @invocations.get(index) is some(invocation) and Int(invocation.after) - 1 == at
    :checkpoint(index) => index < @checkpoints.size and @checkpoints.value_at(index).position == at
    :short_act(_, _, _, _) | :short_invoke(_, _, _, _) | :finish_old(_) => false
    else => op.stays_within(@frame_size, @listing.size)
  }
}

// Whether the slots and the target that an instruction holds are in range.
fn Op.stays_within(self, frame_size: Size, op_count: Size) -> Bool {
  match self {
    :sum(to, terms, _) | :sum_divided(to, terms, _, _) | :sum_remainder(to, terms, _, _) =>
      to < frame_size and terms.a < frame_size and terms.b < frame_size
    :load(a, _) | :finish(a) | :finish_old(a) => a < frame_size
    :assign(to, a) => to < frame_size and a < frame_size
    :arithmetic(_, to, a, b) => to < frame_size and a < frame_size and b < frame_size
    :jump(to) | :repeat(to) => to < op_count
    :jump_if(_, a, b, _, to) => a < frame_size and b < frame_size and to < op_count
    :short_act(operands, _, _, _) | :short_invoke(operands, _, _, _) => operands.slots()
        .all(slot => slot < frame_size)
      and (operands.into == zero_slot or first_variable <= operands.into < frame_size)
    :act(_) | :invoke(_) | :checkpoint(_) => true
  }
}

// Whether this was made from some valid bytecode, along with `starts`.
pub spec fn Executable.is_form_of(self, code: Bytecode, starts: [Position]) -> Bool {
  opaque
  code.is_valid()
    and @frame_size == code.frame_size
    and @prompts.size == code.requests.size
    and (every index, request in code.requests { @prompts[index] == request.prompt })
    and @ops.size <= code.listing.size
    and @is_indexed_by(starts, code.listing.size)
    and every at in 0..@ops.size { @may_run(at, code, starts) }
}

// Each position starts at the same instruction as the one before it, or at the next.
spec fn Executable.is_indexed_by(self, starts: [Position], listing_size: Int) -> Bool {
  0 < starts.size == listing_size
    and starts[0] == 0
    and starts[starts.size - 1] == @ops.size - 1
    and (every start in starts { start < @ops.size })
    and (every at in 1..starts.size { starts[at] <= starts[at - 1] + 1 })
    and if @is_old {
      every at, start in starts { start == at }
    }
}

pub spec fn Executable.may_run(self, at: Int, code: Bytecode, starts: [Position]) -> Bool {
  op = @ops.get(at) else return false
  op.stays_within(@frame_size, @ops.size)
    and (at + 1 < @ops.size or not op.falls_through())
    and match op {
      :act(index) =>
        code.requests.get(index) is some(request) and starts.get(request.after) == at + 1
      :invoke(index) =>
        code.invocations.get(index) is some(invocation) and starts.get(invocation.after) == at + 1
      :short_act(_, index, after, action) => code.requests.get(index) is some(request)
        and request.action == action
        and starts.get(after) == at + 1
      :short_invoke(operands, index, after, callee) => code.invocations.get(index)
          is some(invocation)
        and invocation.callee == callee
        and invocation.arguments.size == operands.count
        and starts.get(after) == at + 1
      :checkpoint(_) | :finish_old(_) => @is_old
      :finish(_) => not @is_old
      else => true
    }
}

pub proof fn Bytecode.variables_are_apart(self) {
  require @is_valid()
  claim every name, slot in @variables {
    @is_variable(slot) and every other, each in @variables { each != slot or other == name }
  }
}
