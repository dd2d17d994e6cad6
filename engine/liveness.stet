// What it means for a variable to be needed, as the claims state it. None of this is built.

import ./bytecode { Bytecode, Op, Slot, first_variable }

// All that matters here about one instruction. `next` has the positions that could follow it.
pub spec data Node { reads: List<Int>, writes: Slot?, next: List<Int> }

// A number of instructions, which has no limit.
pub spec data Steps { count: Int }

pub spec fn nodes_of(code: Bytecode) -> [Node] {
  range_list(0, code.listing.size).map(at => node_at(code, at))
}

pub spec fn node_at(code: Bytecode, at: Int) -> Node {
  op = code.listing.get(at) else return Node { reads: [], writes: none, next: [] }
  Node {
    reads: slots_read(code, op),
    writes: slot_written(code, op),
    next: positions_after(op, at),
  }
}

pub spec fn slots_read(code: Bytecode, op: Op) -> [Int] {
  match op {
    :sum(_, terms, _) | :sum_divided(_, terms, _, _) | :sum_remainder(_, terms, _, _) => [
      terms.a,
      terms.b,
    ]
    :assign(_, a) | :finish(a) => [a]
    :arithmetic(_, _, a, b) => [a, b]
    :jump_if(_, a, b, _, _) => [a, b]
    :act(index) => if code.requests.get(index) is some(request) { request.arguments } else { [] }
    :invoke(index) => if code.invocations.get(index) is some(invocation) {
      invocation.arguments
    } else {
      []
    }
    else => []
  }
}

pub spec fn slot_written(code: Bytecode, op: Op) -> Slot? {
  match op {
    :sum(to, _, _) | :sum_divided(to, _, _, _) | :sum_remainder(to, _, _, _) => Slot(to)
    :load(to, _) | :assign(to, _) | :arithmetic(_, to, _, _) => to
    :act(index) => (try code.requests.get(index)).into
    :invoke(index) => (try code.invocations.get(index)).into
    else => none
  }
}

pub spec fn positions_after(op: Op, at: Int) -> [Int] {
  match op {
    :jump(to) | :repeat(to) => [to]
    :jump_if(_, _, _, _, to) => [at + 1, to]
    :finish(_) | :finish_old(_) => []
    else => [at + 1]
  }
}

// Whether some path from a position reads a slot before it writes it.
pub spec fn may_read(nodes: [Node], at: Int, slot: Slot) -> Bool {
  opaque
  any steps: Steps { reads_within(nodes, at, slot, steps.count) }
}

spec fn reads_within(nodes: [Node], at: Int, slot: Slot, steps: Int) -> Bool {
  decreases steps

  node = nodes.get(at) else return false
  node.reads.has(slot)
    or (steps > 0
      and node.writes != slot
      and any next in node.next { reads_within(nodes, next, slot, steps - 1) })
}

// Whether each checkpoint lists just the variables that may be read from there, and only a
// parameter may be read from the start.
pub spec fn has_true_needs(code: Bytecode) -> Bool {
  opaque
  nodes = nodes_of(code)
  (every index in 0..code.checkpoints.size {
    every _, slot in code.variables {
      code.checkpoints.value_at(index).needs.has(slot) == is_needed(code, index, slot)
    }
  })
    and every _, slot in code.variables {
      slot < first_variable + code.parameter_count or not may_read(nodes, 0, slot)
    }
}

pub spec fn is_needed(code: Bytecode, checkpoint: Int, slot: Slot) -> Bool {
  any at, op in code.listing {
    op is :checkpoint(index) and index == checkpoint and may_read(nodes_of(code), at, slot)
  }
}

// Whether the two differ in nothing that a need depends on.
pub spec fn has_same_flow(a: Bytecode, b: Bytecode) -> Bool {
  a.listing == b.listing
    and identical(a.variables, b.variables)
    and a.parameter_count == b.parameter_count
    and a.requests.size == b.requests.size
    and a.invocations.size == b.invocations.size
    and (every at, request in a.requests {
      request.arguments == b.requests[at].arguments and request.into == b.requests[at].into
    })
    and every at, invocation in a.invocations {
      invocation.arguments == b.invocations[at].arguments
        and invocation.into == b.invocations[at].into
    }
}

pub proof fn keeps_needs(a: Bytecode, b: Bytecode) {
  require has_same_flow(a, b)
  claim nodes_of(a) == nodes_of(b)
  claim if identical(a.checkpoints, b.checkpoints) { has_true_needs(a) == has_true_needs(b) }
}

pub proof fn needs_what_it_may_read(code: Bytecode) {
  require code.is_valid(), has_true_needs(code)
  claim every _, checkpoint in code.checkpoints {
    every _, slot in code.variables {
      checkpoint.needs.has(slot) == may_read(nodes_of(code), checkpoint.position, slot)
    }
  }
}

pub proof fn reads_at_once(nodes: [Node], slot: Slot) {
  claim every at, node in nodes {
    if node.reads.has(slot) { may_read(nodes, at, slot) }
  }
}

pub proof fn reads_later(nodes: [Node], at: Int, next: Int, slot: Slot) {
  require nodes.get(at) is some(node) and node.next.has(next) and node.writes != slot
  require may_read(nodes, next, slot)
  claim may_read(nodes, at, slot)

  prove every steps: Steps {
    if reads_within(nodes, next, slot, steps.count) { may_read(nodes, at, slot) }
  } by {
    reads_with_more(nodes, at, next, slot, Steps { count: max(steps.count, 0) + 1 })
  }
}

proof fn reads_with_more(nodes: [Node], at: Int, next: Int, slot: Slot, steps: Steps) {
  require nodes.get(at) is some(node) and node.next.has(next) and node.writes != slot
  require steps.count > 0, reads_within(nodes, next, slot, steps.count - 1)
  claim reads_within(nodes, at, slot, steps.count) and may_read(nodes, at, slot)
}

// Whether a set of positions has every reader, and everything that leads to a member without
// writing.
pub spec fn is_closed(nodes: [Node], live: [u32], slot: Slot) -> Bool {
  every at, node in nodes {
    if node.reads.has(slot)
        or (node.writes != slot and any next in node.next { is_among(live, next) }) {
      is_among(live, at)
    }
  }
}

pub spec fn is_among(positions: [u32], at: Int) -> Bool {
  any each in positions { each == at }
}

pub proof fn closed_has_all(nodes: [Node], live: [u32], slot: Slot) {
  require is_closed(nodes, live, slot)
  claim every at in 0..nodes.size {
    if may_read(nodes, at, slot) { is_among(live, at) }
  }

  prove every steps: Steps {
    every at in 0..nodes.size {
      if reads_within(nodes, at, slot, steps.count) { is_among(live, at) }
    }
  } by {
    closed_has_nearby(nodes, live, slot, steps.count)
  }
}

proof fn closed_has_nearby(nodes: [Node], live: [u32], slot: Slot, steps: Int) {
  require is_closed(nodes, live, slot)
  decreases steps
  claim every at in 0..nodes.size {
    if reads_within(nodes, at, slot, steps) { is_among(live, at) }
  }

  if steps > 0 { closed_has_nearby(nodes, live, slot, steps - 1) }
}
