// The rules for one frame's move, as the claims state them. None of this is built.

part of moves

// Whether the plan was made from these two versions. It has a route from each checkpoint that both
// have, to the one of the same name.
pub spec fn Plan.is_between(self, from: Bytecode, to: Bytecode) -> Bool {
  opaque
  are_matched(@sources, from, to)
    and @routes.size == from.checkpoints.size
    and every index, entry in @routes {
      leads_to(entry, to.checkpoints.get(from.checkpoints.key_at(index)), from)
    }
}

spec fn are_matched(sources: [Slot?], from: Bytecode, to: Bytecode) -> Bool {
  sources.size == to.frame_size
    and (every name, slot in to.variables {
      slot < sources.size and sources[slot] == from.variables.get(name)
    })
    and every slot, source in sources {
      source is none or any _, each in to.variables { each == slot }
    }
}

spec fn leads_to(entry: Route?, checkpoint: Checkpoint?, from: Bytecode) -> Bool {
  shared = checkpoint else return entry is none
  entry is some(route)
    and route.position == shared.position
    and route.needs == shared.needs
    and route.fallbacks.size == shared.fallbacks.size
    and every at, given in shared.fallbacks {
      route.fallbacks[at].0 == given.0 and is_formula_for(route.fallbacks[at].1, given.1, from)
    }
}

spec fn is_formula_for(formula: Formula, value: Expression, from: Bytecode) -> Bool {
  match value {
    :number(n) => formula == :number(n)
    :variable(name) => formula
      == if from.variables.get(name) is some(slot) { :cell(slot) } else { :missing }
    :arithmetic(operator, left, right) => formula is :arithmetic(same, a, b)
      and same == operator
      and is_formula_for(a, left, from)
      and is_formula_for(b, right, from)
  }
}

pub spec fn Route.stays_within(self, frame_size: Int) -> Bool {
  (every slot in @needs { first_variable <= slot < frame_size })
    and (every given in @fallbacks { first_variable <= given.0 < frame_size })
    and every slot in @new_needs { @needs.has(slot) }
}

// The checkpoint that comes next from a position, with only jumps before it.
pub spec fn checkpoint_at(code: Bytecode, position: Position) -> u32? {
  after_jumps(code.listing, position, code.listing.size)
}

spec fn after_jumps(listing: [Op], at: Position, limit: Int) -> u32? {
  if limit <= 0 { return none }
  match try listing.get(at) {
    :checkpoint(index) => index
    :jump(to) | :repeat(to) => after_jumps(listing, to, limit - 1)
    else => none
  }
}

pub spec fn route_from(position: Position, from: Bytecode, plan: Plan) -> Route? {
  try plan.routes.get(try checkpoint_at(from, position))
}

// Whether each variable that's needed would have a value, or would be about to get the answer.
pub spec fn Route.has_values_for(self, frame: Frame, sources: [Slot?]) -> Bool {
  opaque
  (every at in 0..@fallbacks.size { not waits_for_answer(frame, sources, @fallbacks, at) })
    and every slot in @needs {
      arriving(frame, sources, @fallbacks, slot) != unset or slot == awaited_among(frame, sources)
    }
}

// Whether the route opens a way back to an action that the call has had, or could get from `above`.
pub spec fn Route.is_barred(self, history: History, above: ActionSet) -> Bool {
  any name: Name { reopens(@reopened, history, above, name) }
}

spec fn awaited_among(frame: Frame, sources: [Slot?]) -> Int? {
  if frame.awaited() is none { none } else { sources.find(frame.awaited()) }
}

// What a slot of the new version gets: the frame's own value, or else the first fallback's that has
// one.
spec fn arriving(frame: Frame, sources: [Slot?], fallbacks: [(Slot, Formula)], slot: Int) -> Int {
  claim own_value(frame, sources, slot) == unset or result == own_value(frame, sources, slot)
  claim result == own_value(frame, sources, slot)
    or any given in fallbacks { given.0 == slot and value_of(frame, given.1) == result }

  (target, value) = fallbacks.last() else return own_value(frame, sources, slot)
  earlier = arriving(frame, sources, fallbacks[..fallbacks.size - 1], slot)
  if target != slot or earlier != unset or slot == awaited_among(frame, sources) { return earlier }
  value_of(frame, value) else unset
}

spec fn own_value(frame: Frame, sources: [Slot?], slot: Int) -> Int {
  if sources.get(slot) is some(some(source)) and source != frame.awaited() {
    frame.cells.at(source)
  } else {
    unset
  }
}

// Whether a fallback's turn comes, and it reads the answer that the frame is waiting for.
spec fn waits_for_answer(
  frame: Frame,
  sources: [Slot?],
  fallbacks: [(Slot, Formula)],
  at: Int,
) -> Bool {
  (slot, value) = fallbacks.get(at) else return false
  arriving(frame, sources, fallbacks[..at], slot) == unset
    and slot != awaited_among(frame, sources)
    and frame.awaited() is some(awaited)
    and reads(value, awaited)
}

spec fn reads(value: Formula, slot: Slot) -> Bool {
  match value {
    :number(_) | :missing => false
    :cell(each) => each == slot
    :arithmetic(_, left, right) => reads(left, slot) or reads(right, slot)
  }
}

spec fn value_of(frame: Frame, value: Formula) -> Int? {
  claim result != unset

  match value {
    :number(n) => Int(n)
    :cell(slot) => if slot == frame.awaited() or frame.cells.at(slot) == unset {
      none
    } else {
      frame.cells.at(slot)
    }
    :missing => none
    :arithmetic(operator, left, right) =>
      outcome_of(operator, try value_of(frame, left), try value_of(frame, right))
  }
}
