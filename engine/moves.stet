// Decides whether one frame can move from old code to current code, and what it holds afterward.

import ../script { Expression, Number }
import ./actions { ActionSet, Name, Names }
import ./arithmetic { apply }
import ./bytecode { Bytecode, Cell, Op, Position, Slot, unset, zero_slot }
import ./history { History }
import ./outlook { reopened_action, reopens }

// Why a frame can't move from where it's paused.
pub type Obstacle =
  | between_checkpoints
  | checkpoint_gone(Text)  // The current version has no checkpoint of this name.
  | no_value(Text)         // The current version will need this variable.
  | would_repeat(Text)     // Only the current version could ask the host for this action again.

Obstacle is Shown {
  fn text(self) -> Text {
    match self {
      :between_checkpoints => "it isn't at a checkpoint"
      :checkpoint_gone(name) => "the current version has no checkpoint named {name}"
      :no_value(name) => "it has no value for {name}"
      :would_repeat(name) => "the current version could repeat the action {name}"
    }
  }
}

// What the decision needs to know of a paused frame.
pub data Paused { position: Position, cells: [Cell], awaited: Slot? }

// The same frame, as it will be in the current version.
pub data Landing { position: Position, cells: List<Cell>, awaited: Slot? }

// Compares two versions. For each slot of the new one, it gives the slot that has the same variable
// in the old one, if there is one.
pub fn match_variables(from: Bytecode, to: Bytecode) -> List<Slot?> {
  claim result.size == to.frame_size
  claim every name, slot in to.variables {
    if from.variables.has(name) { slot < result.size and result[slot] is not none }
  }

  claim every slot, found in result {
    if found is some(source) {
      any name, each in to.variables { each == slot and from.variables.get(name) == source }
    }
  }

  var sources = List<Slot?>.filled(to.frame_size, none)
  for name, slot in to.variables {
    if from.variables.get(name) is some(source) { sources[slot] = source }
  }

  sources
}

// `sources` and `reopened` are what `match_variables` and `reopened_at_checkpoints` gave.
// `above` has the actions that the frames that it's waiting for could issue.
pub fn land(
  frame: Paused,
  history: History,
  above: ActionSet,
  from: Bytecode,
  to: Bytecode,
  sources: [Slot?],
  reopened: [ActionSet],
  names: Names,
  ranks: [u32],
) -> Landing fails Obstacle {
  // It lands on the checkpoint that it was at, and has or is about to get all that's needed there.
  claim if succeeds {
    checkpoint_ahead(from, frame.position) is some(index)
      and to.checkpoints.get(from.checkpoints.key_at(index)) is some(shared)
      and result.position == shared.position
      and every slot in shared.needs { result.cells[slot] != unset or slot == result.awaited }
  }

  // It opens no way back to an action that the call has had, or could get from above.
  claim if succeeds {
    checkpoint_ahead(from, frame.position) is some(index)
      and to.checkpoints.has(from.checkpoints.key_at(index))
      and every action: Name { not reopens(reopened[index], history, above, action) }
  }

  // It does move if it has all that's needed and would reopen nothing, unless a fallback may be
  // waiting for its answer.
  claim if checkpoint_ahead(from, frame.position) is some(index)
      and to.checkpoints.get(from.checkpoints.key_at(index)) is some(shared)
      and (every action: Name { not reopens(reopened[index], history, above, action) })
      and (frame.awaited is none or shared.fallbacks.is_empty())
      and every slot in shared.needs {
        sources.get(slot) is some(some(source))
          and source != frame.awaited
          and frame.cells.get(source) is some(cell)
          and cell != unset
      } {
    succeeds
  }

  // No value is lost or changed, and the awaited result goes to the same variable or to none.
  claim if succeeds {
    result.cells.size == sources.size and every slot, found in sources {
      if found is some(source) and source != frame.awaited and frame.cells[source] != unset {
        result.cells[slot] == frame.cells[source]
      }
    }
  }

  claim if succeeds and frame.awaited is not none {
    if result.awaited is some(slot) {
      sources[slot] == frame.awaited
    } else {
      not sources.has(frame.awaited)
    }
  }

  index = checkpoint_ahead(from, frame.position) else fail :between_checkpoints
  name = from.checkpoints.key_at(index)
  arrival = to.checkpoints.position(name) else fail :checkpoint_gone(name)
  checkpoint = to.checkpoints.value_at(arrival)

  // Variables that aren't needed come along too, since a later version may need them.
  var cells = List<Cell>.filled_by(sources.size, slot => {
    if sources[slot] is some(source) {
      frame.settled(source)
    } else if slot == zero_slot {
      0
    } else {
      unset
    }
  })

  awaited = if frame.awaited is none {
    none
  } else {
    sources.find(frame.awaited).map(at => u32(at))
  }

  for (slot, value) in checkpoint.fallbacks {
    if cells[slot] != unset or slot == awaited { continue }

    // The value is on its way, so a later fallback mustn't take its place.
    if frame.awaits_part_of(value, from) { fail :no_value(to.name_of(slot)) }
    if frame.evaluate(value, from) is some(n) { cells[slot] = n }
  }

  for slot in checkpoint.needs {
    if cells[slot] == unset and slot != awaited { fail :no_value(to.name_of(slot)) }
  }

  if reopened_action(reopened[index], history, above, ranks) is some(action) {
    fail :would_repeat(names.text_of(action))
  }

  Landing { position: checkpoint.position, cells, awaited }
}

// Whether a frame is at a checkpoint that both versions have, and moving there reopens no action.
pub spec fn reopens_nothing(
  position: Position,
  history: History,
  above: ActionSet,
  from: Bytecode,
  to: Bytecode,
  reopened: [ActionSet],
) -> Bool {
  any index: u32 {
    index < from.checkpoints.size
      and jumps_to(from.listing, position, index, from.listing.size)
      and to.checkpoints.has(from.checkpoints.key_at(index))
      and every action: Name { not reopens(reopened[index], history, above, action) }
  }
}

// A variable's value, unless it's about to be overwritten by the result that the frame waits for.
fn Paused.settled(self, slot: Slot) -> Cell {
  if slot == @awaited { unset } else { @cells[slot] }
}

fn Paused.awaits_part_of(self, value: Expression, code: Bytecode) -> Bool {
  claim if result { @awaited is not none }

  match value {
    :number(_) => false
    :variable(name) => code.variables.get(name) is some(slot) and slot == @awaited
    :arithmetic(_, left, right) => @awaits_part_of(left, code) or @awaits_part_of(right, code)
  }
}

fn Paused.evaluate(self, value: Expression, code: Bytecode) -> Number? {
  match value {
    :number(n) => n
    :variable(name) => Number.of(@settled(try code.variables.get(name)))
    :arithmetic(operator, left, right) => {
      (a, b) = (try @evaluate(left, code), try @evaluate(right, code))
      apply(operator, a, b) catch _ { return none }
    }
  }
}

// A frame counts as at a checkpoint if it will get there with nothing but jumps.
fn checkpoint_ahead(code: Bytecode, position: Position) -> u32? {
  claim if result is some(index) { jumps_to(code.listing, position, index, code.listing.size) }
  claim if code.listing.get(position) is some(:checkpoint(index)) { result == index }

  var at = position

  // Any more jumps than this would be going round an empty loop.
  for jumps in 0..code.listing.size {
    invariant every index: u32 {
      if jumps_to(code.listing, at, index, code.listing.size - jumps) {
        jumps_to(code.listing, position, index, code.listing.size)
      }
    }

    match code.listing[at] {
      :checkpoint(index) => return index
      :jump(to) | :repeat(to) => at = to
      else => return none
    }
  }

  none
}

// Whether a checkpoint comes within `limit` instructions, with only jumps before it.
spec fn jumps_to(listing: [Op], at: Position, index: u32, limit: Int) -> Bool {
  if limit <= 0 or at >= listing.size { return false }
  match listing[at] {
    :checkpoint(found) => found == index
    :jump(to) | :repeat(to) => jumps_to(listing, to, index, limit - 1)
    else => false
  }
}
