// The rules for one frame's move, as the claims state them. None of this is built.

part of moves

// Whether the plan was made from these two versions. It has a route from each checkpoint that both
// have, to the one of the same name.
pub spec fn Plan.is_between(self, from: Bytecode, to: Bytecode) -> Bool {
  opaque
  are_matched(@sources, from, to)
    and @routes.size == from.checkpoints.size
    and every index, entry in @routes {
      leads_to(entry, to.checkpoints.get(from.checkpoints.key_at(index)), from)
    }
}

spec fn are_matched(sources: [Slot?], from: Bytecode, to: Bytecode) -> Bool {
  sources.size == to.frame_size
    and (every name, slot in to.variables {
      slot < sources.size and sources[slot] == from.variables.get(name)
    })
    and every slot, source in sources {
      source is none or any _, each in to.variables { each == slot }
    }
}

spec fn leads_to(entry: Route?, checkpoint: Checkpoint?, from: Bytecode) -> Bool {
  shared = checkpoint else return entry is none
  entry is some(route)
    and route.position == shared.position
    and route.needs == shared.needs
    and route.fallbacks.size == shared.fallbacks.size
    and every at, given in shared.fallbacks {
      route.fallbacks[at].0 == given.0 and is_formula_for(route.fallbacks[at].1, given.1, from)
    }
}

spec fn is_formula_for(formula: Formula, value: Expression, from: Bytecode) -> Bool {
  match value {
    :number(n) => formula == :number(n)
    :variable(name) => formula
      == if from.variables.get(name) is some(slot) { :cell(slot) } else { :missing }
    :arithmetic(operator, left, right) => formula is :arithmetic(same, a, b)
      and same == operator
      and is_formula_for(a, left, from)
      and is_formula_for(b, right, from)
  }
}

pub spec fn Route.stays_within(self, frame_size: Int) -> Bool {
  (every slot in @needs { first_variable <= slot < frame_size })
    and (every given in @fallbacks { first_variable <= given.0 < frame_size })
}

// Whether the bare and the backed needs are needs, and have just the fallbacks that they're given.
pub spec fn Route.has_grouped_needs(self) -> Bool {
  opaque
  (every slot in @bare_needs { @needs.has(slot) and are_fallbacks_for(slot, [], @fallbacks) })
    and every need in @backed_needs {
      @needs.has(need.0) and are_fallbacks_for(need.0, need.1, @fallbacks)
    }
}

spec fn are_fallbacks_for(slot: Slot, values: [Formula], fallbacks: [(Slot, Formula)]) -> Bool {
  (every given in fallbacks { given.0 != slot or values.has(given.1) })
    and every value in values { fallbacks.has((slot, value)) }
}

// Whether the plan only asks for what a frame in this version has.
pub spec fn Plan.applies_to(self, from: Bytecode) -> Bool {
  from.is_valid()
    and @routes.size == from.checkpoints.size
    and @sources.size < 1 << 32
    and every entry in @routes {
      if entry is some(route) { route.reads_within(@sources, from.frame_size) }
    }
}

pub spec fn Route.reads_within(self, sources: [Slot?], frame_size: Int) -> Bool {
  (every source in sources {
    if source is some(slot) { first_variable <= slot < frame_size }
  }) and every given in @fallbacks { stays_in_frame(given.1, frame_size) }
}

spec fn stays_in_frame(value: Formula, frame_size: Int) -> Bool {
  match value {
    :number(_) | :missing => true
    :cell(slot) => first_variable <= slot < frame_size
    :arithmetic(_, left, right) =>
      stays_in_frame(left, frame_size) and stays_in_frame(right, frame_size)
  }
}

pub spec fn has_room(frame: Frame, code: Bytecode) -> Bool {
  frame.place.position < code.listing.size and frame.cells.size() >= code.frame_size
}

pub proof fn Plan.reads_only_frame(self, frame: Frame, from: Bytecode) {
  require @applies_to(from), has_room(frame, from)
  claim every entry in @routes {
    if entry is some(route) { route.reads_within(@sources, frame.cells.size()) }
  }
}

proof fn stays_in_larger_frame(value: Formula, frame_size: Int, larger: Int) {
  about stays_in_frame(value, frame_size), stays_in_frame(value, larger)
  claim if stays_in_frame(value, frame_size) and frame_size <= larger {
    stays_in_frame(value, larger)
  }
}

// The checkpoint that comes next from a position, with only jumps before it.
pub spec fn checkpoint_at(code: Bytecode, position: Position) -> u32? {
  after_jumps(code.listing, position, code.listing.size)
}

spec fn after_jumps(listing: [Op], at: Position, limit: Int) -> u32? {
  if limit <= 0 { return none }
  match try listing.get(at) {
    :checkpoint(index) => index
    :jump(to) | :repeat(to) => after_jumps(listing, to, limit - 1)
    else => none
  }
}

pub spec fn route_from(position: Position, from: Bytecode, plan: Plan) -> Route? {
  try plan.routes.get(try checkpoint_at(from, position))
}

// Whether each variable that's needed would have a value, or would be about to get the answer.
pub spec fn Route.has_values_for(self, values: Values, sources: [Slot?]) -> Bool {
  opaque
  (every at in 0..@fallbacks.size { not waits_for_answer(values, sources, @fallbacks, at) })
    and every slot in @needs {
      arriving(values, sources, @fallbacks, slot) != unset or slot == awaited_among(values, sources)
    }
}

// Whether the route opens a way back to an action that the call has had.
pub spec fn Route.repeats(self, history: History) -> Bool {
  any name: Name {
    history.has_issued(name) and @reopened.holds(marked(name, history.has_issued_one_time(name)))
  }
}

// Whether it would, if the call went on to reach this action.
pub spec fn Route.repeats_after(self, history: History, action: Marked) -> Bool {
  @reopened.holds(action)
    and (is_one_time(action) or not history.has_issued_one_time(name_in(action)))
}

pub spec fn Route.is_barred(self, history: History, above: SharedSet) -> Bool {
  @repeats(history)
    or any action: Marked { above.holds(action) and @repeats_after(history, action) }
}

// Whether a landing and its cells are just what the route makes of a frame's values.
pub spec fn Route.gives(
  self,
  values: Values,
  landing: Landing,
  cells: [Cell],
  sources: [Slot?],
) -> Bool {
  landing.position == @position
    and landing.awaited == awaited_among(values, sources)
    and cells.size == sources.size
    and every slot in first_variable..cells.size {
      cells[slot] == arriving(values, sources, @fallbacks, slot)
    }
}

// Whether `after` is just what a frame becomes by taking the route.
pub spec fn Route.brings(self, before: Frame, after: Frame, sources: [Slot?]) -> Bool {
  after.place.position == @position
    and after.awaited() == awaited_among(before.values(), sources)
    and after.cells.size() >= sources.size
    and every slot in first_variable..sources.size {
      after.cells.at(slot) == arriving(before.values(), sources, @fallbacks, slot)
    }
}

// What a caller is owed by a move, in terms of the two versions alone and not of any plan.
pub spec fn is_fair_move(before: Frame, after: Frame, from: Bytecode, to: Bytecode) -> Bool {
  opaque
  index = checkpoint_at(from, before.place.position) else return false
  if index >= from.checkpoints.size { return false }
  shared = to.checkpoints.get(from.checkpoints.key_at(index)) else return false
  after.place.position == shared.position
    and (every _, slot in to.variables {
      if may_read(nodes_of(to), shared.position, slot) {
        after.cells.at(slot) != unset or slot == after.awaited()
      }
    })
    and every name, slot in to.variables {
      source = from.variables.get(name)
      is_awaited = source is not none and source == before.awaited()
      is_awaited == (slot == after.awaited())
        and if not is_awaited and source is some(kept) and before.cells.at(kept) != unset {
          after.cells.at(slot) == before.cells.at(kept)
        }
    }
}

pub proof fn Plan.moves_fairly(self, before: Frame, after: Frame, from: Bytecode, to: Bytecode) {
  require from.is_valid(), to.is_valid(), has_true_needs(to), @is_between(from, to)
  require route_from(before.place.position, from, self) is some(route)
    and route.has_values_for(before.values(), @sources)
    and route.brings(before, after, @sources)
  claim is_fair_move(before, after, from, to)
  claim after.place.position < to.listing.size and after.cells.size() >= to.frame_size
  claim if after.awaited() is some(slot) { to.is_variable(slot) }

  from.variables_are_apart()
  to.variables_are_apart()
  needs_what_it_may_read(to)
}

spec fn awaited_among(values: Values, sources: [Slot?]) -> Int? {
  if values.awaited is none { none } else { sources.find(values.awaited) }
}

// What a slot of the new version gets: the frame's own value, or else the first fallback's that has
// one.
spec fn arriving(values: Values, sources: [Slot?], fallbacks: [(Slot, Formula)], slot: Int) -> Int {
  claim own_value(values, sources, slot) == unset or result == own_value(values, sources, slot)
  claim result == own_value(values, sources, slot)
    or any given in fallbacks { given.0 == slot and value_of(values, given.1) == result }

  (target, value) = fallbacks.last() else return own_value(values, sources, slot)
  earlier = arriving(values, sources, fallbacks[..fallbacks.size - 1], slot)
  if target != slot or earlier != unset or slot == awaited_among(values, sources) { return earlier }
  value_of(values, value) else unset
}

spec fn own_value(values: Values, sources: [Slot?], slot: Int) -> Int {
  if sources.get(slot) is some(some(source)) and source != values.awaited {
    values.cells.at(source)
  } else {
    unset
  }
}

// Whether a fallback's turn comes, and it reads the answer that the frame is waiting for.
spec fn waits_for_answer(
  values: Values,
  sources: [Slot?],
  fallbacks: [(Slot, Formula)],
  at: Int,
) -> Bool {
  (slot, value) = fallbacks.get(at) else return false
  arriving(values, sources, fallbacks[..at], slot) == unset
    and slot != awaited_among(values, sources)
    and values.awaited is some(awaited)
    and reads(value, awaited)
}

spec fn reads(value: Formula, slot: Slot) -> Bool {
  match value {
    :number(_) | :missing => false
    :cell(each) => each == slot
    :arithmetic(_, left, right) => reads(left, slot) or reads(right, slot)
  }
}

spec fn value_of(values: Values, value: Formula) -> Int? {
  claim result != unset

  match value {
    :number(n) => Int(n)
    :cell(slot) => if slot == values.awaited or values.cells.at(slot) == unset {
      none
    } else {
      values.cells.at(slot)
    }
    :missing => none
    :arithmetic(operator, left, right) =>
      outcome_of(operator, try value_of(values, left), try value_of(values, right))
  }
}
