// Decides whether one frame can move from old code to current code, and what it holds afterward.

part move_rules

must only panic explicitly

import bitset { BitSet }
import ../script { Expression, Number, Operator }
import ./actions { Marked, Name, is_one_time, marked, name_in }
import ./arithmetic { apply, outcome_of }
import ./bytecode { Bytecode, Cell, Checkpoint, Op, Position, Slot, first_variable, unset }
import ./frames { Frame, Values }
import ./history { History }
import ./liveness { has_true_needs, may_read, needs_what_it_may_read, nodes_of }
import ./reopening { Ranks, Search }
import ./shared_set { SharedSet }

// Why a frame can't move from where it's paused.
pub type Obstacle =
  | between_checkpoints
  | checkpoint_gone(Text)  // The current version has no checkpoint of this name.
  | no_value(Text)         // The current version will need this variable.
  | would_repeat(Text)     // Only the current version could ask the host for this action again.

Obstacle is Shown {
  fn text(self) -> Text {
    match self {
      :between_checkpoints => "it isn't at a checkpoint"
      :checkpoint_gone(name) => "the current version has no checkpoint named {name}"
      :no_value(name) => "it has no value for {name}"
      :would_repeat(name) => "the current version could repeat the action {name}"
    }
  }
}

// An Obstacle with numbers in place of its names, which are only looked up for a report.
pub type Hitch =
  | between_checkpoints
  | checkpoint_gone(u32)  // A position in the old version's `checkpoints`.
  | no_value(Slot)        // A slot of the current version.
  | would_repeat(Name)

// A fallback's expression, which reads the old version's slots.
pub type Formula = number(Number) | cell(Slot) | missing | arithmetic(Operator, Formula, Formula)

// The way from one of an old version's checkpoints to the current version's of the same name.
pub data Route {
  position: Position,
  fallbacks: List<(Slot, Formula)>,
  needs: List<Slot>,

  // The needs that the old version doesn't share, which a frame may have no value for. Those that
  // have fallbacks are listed apart, each with its own.
  bare_needs: List<Slot>,
  backed_needs: List<(Slot, List<Formula>)>,
  reopened: SharedSet,
}

// All that's the same for every frame that moves between two versions.
pub type Plan {
  // Where each slot of the current version gets its value.
  pub readonly sources: List<Slot?> = [],

  // Has an entry for each of the old version's checkpoints.
  pub readonly routes: List<Route?> = [],
  pub readonly reopens_actions: Bool = false,
}
  claim every entry in @routes {
    if entry is some(route) {
      route.stays_within(@sources.size) and route.has_grouped_needs()
    }
  }
  claim every entry in @routes {
    if entry is some(route) and not @reopens_actions { route.reopened.is_empty() }
  }

// Where a frame will be in the current version.
pub data Landing { position: Position, awaited: Slot? }

pub fn Plan.empty() -> Plan { Plan {} }

// `reopened` is what `reopened_at_checkpoints` gave for the two versions.
pub fn Plan.new(from: Bytecode, to: Bytecode, reopened: [SharedSet]) -> Plan {
  require reopened.size == from.checkpoints.size
  proved require from.is_valid() and to.is_valid()
  claim result.is_between(from, to) and result.applies_to(from)
  claim every index, entry in result.routes {
    if entry is some(route) { route.reopened == reopened[index] }
  }

  sources = match_variables(from, to)
  routes =
    List.filled_by(reopened.size, index => route_between(from, index, to, sources, reopened[index]))
  Plan { sources, routes, reopens_actions: reopened.any(actions => not actions.is_empty()) }
}

fn route_between(
  from: Bytecode,
  index: Size,
  to: Bytecode,
  sources: [Slot?],
  reopened: SharedSet,
) -> Route? {
  proved require from.is_valid()
    and to.is_valid()
    and index < from.checkpoints.size
    and sources.size == to.frame_size
  claim leads_to(result, to.checkpoints.get(from.checkpoints.key_at(index)), from)
  claim if result is some(route) {
    route.reopened == reopened
      and route.stays_within(to.frame_size)
      and route.has_grouped_needs()
      and every given in route.fallbacks { stays_in_frame(given.1, from.frame_size) }
  }

  shared = try to.checkpoints.get(from.checkpoints.key_at(index))
  known = BitSet.of(from.checkpoints.value_at(index).needs.map(slot => Size(slot)))
  new_needs = shared.needs.filter(slot => not (sources[slot] is some(source) and known.has(source)))
  fallbacks = shared.fallbacks.map(((slot, value)) => (slot, formula_for(value, from)))
  formulas = by_slot(fallbacks)
  Route {
    position: shared.position,
    fallbacks,
    needs: copy shared.needs,
    bare_needs: new_needs.filter(slot => not formulas.has(slot)),
    backed_needs: new_needs.filter_map(slot => (slot, copy try formulas.get(slot))),
    reopened,
  }
}

fn by_slot(fallbacks: [(Slot, Formula)]) -> Map<Slot, List<Formula>> {
  claim every slot: Slot { are_fallbacks_for(slot, result.get(slot) else [], fallbacks) }

  var formulas = Map<Slot, List<Formula>>()
  for at, (slot, value) in fallbacks {
    invariant every each: Slot {
      are_fallbacks_for(each, formulas.get(each) else [], fallbacks[..at])
    }

    formulas.get_or_insert(slot, []).push(value)
  }

  formulas
}

// Compares two versions. For each slot of the new one, it gives the slot that has the same variable
// in the old one, if there is one.
fn match_variables(from: Bytecode, to: Bytecode) -> List<Slot?> {
  proved require to.is_valid()
  claim are_matched(result, from, to)

  proof to.variables_are_apart()
  var sources = List<Slot?>.filled(to.frame_size, none)
  for name, slot in to.variables {
    if from.variables.get(name) is some(source) { sources[slot] = source }
  }

  sources
}

// Fills in the variables among `cells`, which is the frame in the current version. `above` has the
// actions that the frames that it's waiting for could issue.
pub fn land(
  frame: Frame,
  history: History,
  above: SharedSet,
  from: Bytecode,
  plan: Plan,
  ranks: Ranks,
  edit search: Search,
  edit cells: [Cell],
) -> Landing fails Hitch {
  require cells.size == plan.sources.size
  proved require plan.applies_to(from) and has_room(frame, from)

  claim match route_from(frame.place.position, from, plan) {
    none => fails :between_checkpoints or fails :checkpoint_gone(_)
    some(route) => if not route.has_values_for(frame.values(), plan.sources) {
      fails :no_value(_)
    } else if route.is_barred(history, above) {
      fails :would_repeat(_)
    } else {
      succeeds and route.gives(frame.values(), result, cells, plan.sources)
    }
  }

  // It takes the route from the checkpoint that it was at, and has or is about to get all that's
  // needed there.
  claim if succeeds {
    route_from(frame.place.position, from, plan) is some(route)
      and result.position == route.position
      and every slot in route.needs { cells[slot] != unset or slot == result.awaited }
  }

  // It opens no way back to an action that the call has had, or could get from above.
  claim if succeeds {
    route_from(frame.place.position, from, plan) is some(route)
      and not route.is_barred(history, above)
  }

  // It does move if it has all that's needed and would reopen nothing, unless a fallback may be
  // waiting for its answer.
  claim if route_from(frame.place.position, from, plan) is some(route)
      and not route.is_barred(history, above)
      and (frame.awaited() is none or route.fallbacks.is_empty())
      and every slot in route.needs {
        slot >= first_variable
          and plan.sources.get(slot) is some(some(source))
          and source != frame.awaited()
          and frame.cells.at(source) != unset
      } {
    succeeds
  }

  // No value is lost or changed, and the awaited result goes to the same variable or to none.
  claim if succeeds {
    every slot in first_variable..cells.size {
      if plan.sources[slot] is some(source)
          and source != frame.awaited()
          and frame.cells.at(source) != unset {
        cells[slot] == frame.cells.at(source)
      }
    }
  }

  claim if succeeds and frame.awaited() is not none {
    if result.awaited is some(slot) {
      plan.sources[slot] == frame.awaited()
    } else {
      not plan.sources.has(frame.awaited())
    }
  }

  route = plan.routes[find_route(frame.place.position, from, plan)] else panic("it was found")

  // Variables that aren't needed come along too, since a later version may need them.
  for slot in first_variable..cells.size {
    cells[slot] = if plan.sources[slot] is some(source) { settled(frame, source) } else { unset }
  }

  awaited = if frame.awaited() is none {
    none
  } else {
    plan.sources.find(frame.awaited()).map(at => u32(at))
  }

  for at, (slot, value) in route.fallbacks {
    invariant every each in first_variable..cells.size {
      cells[each] == arriving(frame.values(), plan.sources, route.fallbacks[..at], each)
    }

    if cells[slot] != unset or slot == awaited { continue }

    // The value is on its way, so a later fallback mustn't take its place.
    if awaits_part_of(frame, value) { fail :no_value(slot) }
    if evaluate(frame, value) is some(n) { cells[slot] = n }
  }

  for slot in route.needs {
    if cells[slot] == unset and slot != awaited { fail :no_value(slot) }
  }

  if search.reopened_action(route.reopened, history, above, ranks) is some(action) {
    fail :would_repeat(action)
  }

  Landing { position: route.position, awaited }
}

// A quick test for a frame that's asked at each pause. If it's true, `land` would fail.
pub inline fn lacks_value(frame: Frame, route: Route, sources: [Slot?]) -> Bool {
  proved require route.stays_within(sources.size)
    and route.has_grouped_needs()
    and route.reads_within(sources, frame.cells.size())
  claim if result { not route.has_values_for(frame.values(), sources) }

  route.bare_needs.any(slot => not frame.has_value(sources[slot]))
    or route.backed_needs.any(((slot, values)) => {
      not frame.has_value(sources[slot]) and values.all(value => evaluate(frame, value) is none)
    })
}

// Returns the index of the route from a position. Most frames that stay fail here, before any of
// their cells is read.
pub fn find_route(position: Position, from: Bytecode, plan: Plan) -> u32 fails Hitch {
  proved require plan.applies_to(from) and position < from.listing.size
  claim if succeeds {
    checkpoint_at(from, position) == result and plan.routes.get(result) is some(some(_))
  } else {
    fails :between_checkpoints or fails :checkpoint_gone(_)
  }

  claim succeeds == (route_from(position, from, plan) is not none)

  index = checkpoint_ahead(from, position) else fail :between_checkpoints
  if plan.routes[index] is none { fail :checkpoint_gone(index) }
  index
}

fn formula_for(value: Expression, code: Bytecode) -> Formula {
  proved require code.is_valid()
  claim is_formula_for(result, value, code) and stays_in_frame(result, code.frame_size)

  match value {
    :number(n) => :number(n)
    :variable(name) => :cell(code.variables.get(name) else return :missing)
    :arithmetic(operator, left, right) =>
      :arithmetic(operator, formula_for(left, code), formula_for(right, code))
  }
}

// A variable's value, unless it's about to be overwritten by the result that the frame waits for.
inline fn settled(frame: Frame, slot: Slot) -> Cell {
  if slot == frame.awaited() { unset } else { frame.cells.get(slot) }
}

fn awaits_part_of(frame: Frame, value: Formula) -> Bool {
  claim result == (frame.awaited() is some(slot) and reads(value, slot))

  match value {
    :number(_) | :missing => false
    :cell(slot) => slot == frame.awaited()
    :arithmetic(_, left, right) => awaits_part_of(frame, left) or awaits_part_of(frame, right)
  }
}

fn evaluate(frame: Frame, value: Formula) -> Number? {
  proved require stays_in_frame(value, frame.cells.size())
  claim result == value_of(frame.values(), value)

  match value {
    :number(n) => n
    :cell(slot) => Number.of(settled(frame, slot))
    :missing => none
    :arithmetic(operator, left, right) => {
      (a, b) = (try evaluate(frame, left), try evaluate(frame, right))
      apply(operator, a, b) catch _ { return none }
    }
  }
}

// A frame counts as at a checkpoint if it will get there with nothing but jumps.
fn checkpoint_ahead(code: Bytecode, position: Position) -> u32? {
  proved require code.is_valid() and position < code.listing.size
  claim if result is some(index) { index < code.checkpoints.size }
  claim result == checkpoint_at(code, position)
  claim if code.listing.get(position) is some(:checkpoint(index)) { result == index }

  var at = position

  // Any more jumps than this would be going round an empty loop.
  for jumps in 0..code.listing.size {
    invariant after_jumps(code.listing, at, code.listing.size - jumps)
      == checkpoint_at(code, position)

    match code.listing[at] {
      :checkpoint(index) => return index
      :jump(to) | :repeat(to) => at = to
      else => return none
    }
  }

  none
}
