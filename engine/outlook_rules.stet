// What it means that a script could reach an action, as the claims state it. None of this is built.

part of outlook

// All that matters here about one instruction. `next` has the positions that could follow it.
// Nothing follows the invocation of a script that can't finish, though a way goes on past one.
pub spec data ReachNode { action: Marked? = none, invoked: Prospect? = none, next: List<Int> = [] }

pub spec fn reach_nodes_of(code: Bytecode, prospects: [Prospect]) -> [ReachNode] {
  range_list(0, code.listing.size).map(at => reach_node_at(code, at, prospects))
}

spec fn reach_node_at(code: Bytecode, at: Int, prospects: [Prospect]) -> ReachNode {
  op = code.listing.get(at) else return ReachNode {}
  next = positions_after(op, at)
  if op is :act(index) {
    return ReachNode { action: code.requests.get(index)?.action, next }
  }

  if op is :invoke(index) and code.invocations.get(index) is some(invocation) {
    invoked = prospect_of(prospects, invocation.callee)
    return ReachNode { invoked, next: if invoked.can_finish { next } else { [] } }
  }

  ReachNode { next }
}

pub spec fn prospect_of(prospects: [Prospect], script: Int) -> Prospect {
  prospects.get(script) else Prospect {}
}

spec fn ReachNode.issues(self, action: Marked) -> Bool {
  @action == action or (@invoked is some(prospect) and prospect.reach.holds(action))
}

// Whether some path from a position comes to the action, or invokes a script that could.
pub spec fn could_reach(nodes: [ReachNode], at: Int, action: Marked) -> Bool {
  opaque
  any steps: Steps { reaches_within(nodes, at, action, steps.count) }
}

spec fn reaches_within(nodes: [ReachNode], at: Int, action: Marked, steps: Int) -> Bool {
  decreases steps

  node = nodes.get(at) else return false
  node.issues(action)
    or (steps > 0 and any next in node.next { reaches_within(nodes, next, action, steps - 1) })
}

pub spec fn is_reach(reach: SharedSet, nodes: [ReachNode], at: Int) -> Bool {
  every action: Marked { reach.holds(action) == could_reach(nodes, at, action) }
}

// Whether a step is the action, or invokes a script that could reach it from its start. It doesn't
// matter whether anything leads to that step.
pub spec fn has_step_for(code: Bytecode, action: Marked, prospects: [Prospect]) -> Bool {
  opaque
  (any request in code.requests { request.action == action })
    or any invocation in code.invocations {
      prospect_of(prospects, invocation.callee).reach.holds(action)
    }
}

pub spec fn are_step_actions(actions: SharedSet, code: Bytecode, prospects: [Prospect]) -> Bool {
  every action: Marked {
    actions.holds(action) == has_step_for(code, action, prospects)
  }
}

// Whether the host could be asked again for an action that a call has had. One that's been had as
// one-time gets its first answer if it's reached as one-time.
pub spec fn could_ask_again(nodes: [ReachNode], at: Int, had: Marked) -> Bool {
  could_reach(nodes, at, marked(name_in(had), false))
    or (not is_one_time(had) and could_reach(nodes, at, marked(name_in(had), true)))
}

// Whether these are the actions that only the new version could ask for again, from one of the old
// version's checkpoints and from the new one's of the same name.
pub spec fn is_reopened_at(
  reopened: SharedSet,
  index: Int,
  from: Bytecode,
  to: Bytecode,
  prospects: [Prospect],
) -> Bool {
  if 0 <= index < from.checkpoints.size
      and to.checkpoints.get(from.checkpoints.key_at(index)) is some(shared) {
    every had: Marked {
      reopened.holds(had)
        == (could_ask_again(reach_nodes_of(to, prospects), shared.position, had)
          and not could_ask_again(
            reach_nodes_of(from, prospects),
            from.checkpoints.value_at(index).position,
            had,
          ))
    }
  }
}

pub proof fn keeps_reach_nodes(code: Bytecode, prospects: [Prospect], before: [Prospect]) {
  require every invocation in code.invocations {
    prospect_of(prospects, invocation.callee) == prospect_of(before, invocation.callee)
  }

  claim reach_nodes_of(code, prospects) == reach_nodes_of(code, before)
  claim every action: Marked {
    has_step_for(code, action, prospects) == has_step_for(code, action, before)
  }
}

// Whether each set that's there is the reach of its position.
spec fn are_done(done: [SharedSet?], code: Bytecode, prospects: [Prospect]) -> Bool {
  every at, entry in done {
    if entry is some(reach) { is_reach(reach, reach_nodes_of(code, prospects), at) }
  }
}

spec fn Found.has(self, action: Marked, prospects: [Prospect]) -> Bool {
  @own.holds(action)
    or (any rest in @known { rest.holds(action) })
    or any script in @invoked { prospect_of(prospects, script).reach.holds(action) }
}

// Whether a walk has all that a position could reach, or has its own actions and will go on from
// it.
spec fn Found.covers(
  self,
  nodes: [ReachNode],
  at: Int,
  seen: BitSet,
  pending: [Position],
  prospects: [Prospect],
) -> Bool {
  node = nodes.get(at) else return true
  (every action: Marked {
    @has(action, prospects) or not could_reach(nodes, at, action)
  })
    or ((every action: Marked { @has(action, prospects) or not node.issues(action) })
      and every next in node.next { is_seen(seen, next) or is_among(pending, next) })
}

spec fn is_seen(seen: BitSet, at: Int) -> Bool { 0 <= at < 1 << 32 and seen.has(at) }

spec fn leads_from(nodes: [ReachNode], start: Int, at: Int) -> Bool {
  every action: Marked {
    could_reach(nodes, start, action) or not could_reach(nodes, at, action)
  }
}

proof fn takes_step(nodes: [ReachNode], at: Int) {
  require 0 <= at < nodes.size
  claim every action: Marked {
    could_reach(nodes, at, action) or not nodes[at].issues(action)
  }

  claim every next in nodes[at].next { leads_from(nodes, at, next) }

  prove every action: Marked {
    could_reach(nodes, at, action) or not nodes[at].issues(action)
  } by {
    reaches_in(nodes, at, action, Steps { count: 0 })
  }

  prove every next in nodes[at].next {
    every action: Marked {
      every steps: Steps {
        could_reach(nodes, at, action) or not reaches_within(nodes, next, action, steps.count)
      }
    }
  } by {
    reaches_in(nodes, at, action, Steps { count: steps.count + 1 })
    reaches_in(nodes, at, action, Steps { count: 1 })
  }
}

proof fn reaches_in(nodes: [ReachNode], at: Int, action: Marked, steps: Steps) {
  claim could_reach(nodes, at, action) or not reaches_within(nodes, at, action, steps.count)
}

proof fn Found.has_all(self, nodes: [ReachNode], seen: BitSet, prospects: [Prospect]) {
  require every at in 0..nodes.size {
    @covers(nodes, at, seen, [], prospects) or not is_seen(seen, at)
  }

  claim every at in 0..nodes.size {
    every action: Marked {
      if is_seen(seen, at) and could_reach(nodes, at, action) { @has(action, prospects) }
    }
  }

  prove every steps: Steps { @has_nearby(nodes, seen, prospects, steps.count) } by {
    @finds_nearby(nodes, seen, prospects, steps.count)
  }
}

spec fn Found.has_nearby(
  self,
  nodes: [ReachNode],
  seen: BitSet,
  prospects: [Prospect],
  steps: Int,
) -> Bool {
  every at in 0..nodes.size {
    every action: Marked {
      if is_seen(seen, at) and reaches_within(nodes, at, action, steps) { @has(action, prospects) }
    }
  }
}

proof fn Found.finds_nearby(
  self,
  nodes: [ReachNode],
  seen: BitSet,
  prospects: [Prospect],
  steps: Int,
) {
  require every at in 0..nodes.size {
    @covers(nodes, at, seen, [], prospects) or not is_seen(seen, at)
  }

  decreases steps
  claim @has_nearby(nodes, seen, prospects, steps)

  if steps > 0 { @finds_nearby(nodes, seen, prospects, steps - 1) }
}
