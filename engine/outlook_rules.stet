// What it means that a script could reach an action, as the claims state it. None of this is built.

part of outlook

// All that matters here about one instruction. `next` has the positions that could follow it.
pub spec data Way { action: Marked? = none, invoked: Prospect? = none, next: List<Int> = [] }

pub spec fn ways_of(code: Bytecode, prospects: [Prospect]) -> [Way] {
  range_list(0, code.listing.size).map(at => way_at(code, at, prospects))
}

spec fn way_at(code: Bytecode, at: Int, prospects: [Prospect]) -> Way {
  op = code.listing.get(at) else return Way {}
  next = positions_after(op, at)
  if op is :act(index) {
    return Way { action: code.requests.get(index)?.action, next }
  }

  if op is :invoke(index) and code.invocations.get(index) is some(invocation) {
    invoked = prospect_of(prospects, invocation.callee)
    return Way { invoked, next: if invoked.can_finish { next } else { [] } }
  }

  Way { next }
}

pub spec fn prospect_of(prospects: [Prospect], script: Int) -> Prospect {
  prospects.get(script) else Prospect {}
}

spec fn Way.issues(self, action: Marked) -> Bool {
  @action == action or (@invoked is some(prospect) and prospect.reach.holds(action))
}

// Whether some path from a position comes to the action, or invokes a script that could.
pub spec fn could_reach(ways: [Way], at: Int, action: Marked) -> Bool {
  opaque
  any steps: Steps { reaches_within(ways, at, action, steps.count) }
}

spec fn reaches_within(ways: [Way], at: Int, action: Marked, steps: Int) -> Bool {
  decreases steps

  way = ways.get(at) else return false
  way.issues(action)
    or (steps > 0 and any next in way.next { reaches_within(ways, next, action, steps - 1) })
}

pub spec fn is_reach(reach: SharedSet, ways: [Way], at: Int) -> Bool {
  every action: Marked { reach.holds(action) == could_reach(ways, at, action) }
}

// Whether a step is the action, or invokes a script that could reach it from its start. It doesn't
// matter whether anything leads to that step.
pub spec fn has_step_for(code: Bytecode, action: Marked, prospects: [Prospect]) -> Bool {
  opaque
  (any request in code.requests { request.action == action })
    or any invocation in code.invocations {
      prospect_of(prospects, invocation.callee).reach.holds(action)
    }
}

pub spec fn are_step_actions(actions: SharedSet, code: Bytecode, prospects: [Prospect]) -> Bool {
  every action: Marked {
    actions.holds(action) == has_step_for(code, action, prospects)
  }
}

// Whether the host could be asked again for an action that a call has had. One that's been had as
// one-time gets its first answer if it's reached as one-time.
pub spec fn could_ask_again(ways: [Way], at: Int, had: Marked) -> Bool {
  could_reach(ways, at, marked(name_in(had), false))
    or (not is_one_time(had) and could_reach(ways, at, marked(name_in(had), true)))
}

// Whether these are the actions that only the new version could ask for again, from one of the old
// version's checkpoints and from the new one's of the same name.
pub spec fn is_reopened_at(
  reopened: SharedSet,
  index: Int,
  from: Bytecode,
  to: Bytecode,
  prospects: [Prospect],
) -> Bool {
  if 0 <= index < from.checkpoints.size
      and to.checkpoints.get(from.checkpoints.key_at(index)) is some(shared) {
    every had: Marked {
      reopened.holds(had)
        == (could_ask_again(ways_of(to, prospects), shared.position, had)
          and not could_ask_again(
            ways_of(from, prospects),
            from.checkpoints.value_at(index).position,
            had,
          ))
    }
  }
}

pub proof fn keeps_ways(code: Bytecode, prospects: [Prospect], before: [Prospect]) {
  require every invocation in code.invocations {
    prospect_of(prospects, invocation.callee) == prospect_of(before, invocation.callee)
  }

  claim ways_of(code, prospects) == ways_of(code, before)
  claim every action: Marked {
    has_step_for(code, action, prospects) == has_step_for(code, action, before)
  }
}

// Whether each set that's there is the reach of its position.
spec fn are_done(done: [SharedSet?], code: Bytecode, prospects: [Prospect]) -> Bool {
  every at, entry in done {
    if entry is some(reach) { is_reach(reach, ways_of(code, prospects), at) }
  }
}

spec fn Found.has(self, action: Marked, prospects: [Prospect]) -> Bool {
  @own.holds(action)
    or (any rest in @known { rest.holds(action) })
    or any script in @invoked { prospect_of(prospects, script).reach.holds(action) }
}

// Whether a walk has all that a position could reach, or has its own actions and will go on from
// it.
spec fn Found.covers(
  self,
  ways: [Way],
  at: Int,
  seen: BitSet,
  pending: [Position],
  prospects: [Prospect],
) -> Bool {
  way = ways.get(at) else return true
  (every action: Marked { @has(action, prospects) or not could_reach(ways, at, action) })
    or ((every action: Marked { @has(action, prospects) or not way.issues(action) })
      and every next in way.next { is_seen(seen, next) or is_among(pending, next) })
}

spec fn is_seen(seen: BitSet, at: Int) -> Bool { 0 <= at < 1 << 32 and seen.has(at) }

spec fn leads_from(ways: [Way], start: Int, at: Int) -> Bool {
  every action: Marked {
    could_reach(ways, start, action) or not could_reach(ways, at, action)
  }
}

proof fn takes_step(ways: [Way], at: Int) {
  require 0 <= at < ways.size
  claim every action: Marked { could_reach(ways, at, action) or not ways[at].issues(action) }
  claim every next in ways[at].next { leads_from(ways, at, next) }

  prove every action: Marked { could_reach(ways, at, action) or not ways[at].issues(action) } by {
    reaches_in(ways, at, action, Steps { count: 0 })
  }

  prove every next in ways[at].next {
    every action: Marked {
      every steps: Steps {
        could_reach(ways, at, action) or not reaches_within(ways, next, action, steps.count)
      }
    }
  } by {
    reaches_in(ways, at, action, Steps { count: steps.count + 1 })
    reaches_in(ways, at, action, Steps { count: 1 })
  }
}

proof fn reaches_in(ways: [Way], at: Int, action: Marked, steps: Steps) {
  claim could_reach(ways, at, action) or not reaches_within(ways, at, action, steps.count)
}

proof fn Found.has_all(self, ways: [Way], seen: BitSet, prospects: [Prospect]) {
  require every at in 0..ways.size {
    @covers(ways, at, seen, [], prospects) or not is_seen(seen, at)
  }

  claim every at in 0..ways.size {
    every action: Marked {
      if is_seen(seen, at) and could_reach(ways, at, action) { @has(action, prospects) }
    }
  }

  prove every steps: Steps { @has_nearby(ways, seen, prospects, steps.count) } by {
    @finds_nearby(ways, seen, prospects, steps.count)
  }
}

spec fn Found.has_nearby(
  self,
  ways: [Way],
  seen: BitSet,
  prospects: [Prospect],
  steps: Int,
) -> Bool {
  every at in 0..ways.size {
    every action: Marked {
      if is_seen(seen, at) and reaches_within(ways, at, action, steps) { @has(action, prospects) }
    }
  }
}

proof fn Found.finds_nearby(self, ways: [Way], seen: BitSet, prospects: [Prospect], steps: Int) {
  require every at in 0..ways.size {
    @covers(ways, at, seen, [], prospects) or not is_seen(seen, at)
  }

  decreases steps
  claim @has_nearby(ways, seen, prospects, steps)

  if steps > 0 { @finds_nearby(ways, seen, prospects, steps - 1) }
}
