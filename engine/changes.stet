// What moving from an old version to the current one would change for a frame.

import ../script { Number }
import ./action_set { ActionSet }
import ./bytecode { Slot, unset }
import ./frames { Frame }
import ./library { CodeId, Library }
import ./misses { missed_ahead, missed_at_checkpoints }

// A variable that a fallback would give a value.
pub data Filled { variable: Text, value: Number }

// All that's the same for every frame on one old version. Variables are in order of their names.
pub type Changes {
  // The old version's variables that the current one doesn't mention.
  dropped: List<(Text, Slot)>,

  // The current version's variables, each with its slot there and in the old version.
  variables: List<(Text, Slot, Slot?)>,

  // What a move would miss at each of the old version's checkpoints, and what one might miss from
  // each position onward.
  pub readonly missed_at: List<Frozen<ActionSet>>,
  pub readonly missed_from: List<Frozen<ActionSet>>,
}

pub fn Changes.new(id: CodeId, library: Library) -> Changes {
  (from, to) = (library.code(id).bytecode, library.code(library.successor_of(id)).bytecode)
  dropped = from.variables.filter((name, _) => not to.variables.has(name))
  missed_at = missed_at_checkpoints(from, to, library.prospects)
  Changes {
    dropped: dropped.map((name, slot) => (name, slot)).sorted(),
    variables: to.variables
      .map((name, slot) => (name, slot, from.variables.get(name)))
      .sorted_by(each => each.0[..]),
    missed_from: missed_ahead(from, missed_at),
    missed_at,
  }
}

// The variables whose values a frame would lose by moving.
pub fn Changes.lost(self, frame: Frame) -> List<Text> {
  @dropped.filter_map(((name, slot)) => if has_value(frame, slot) { name } else { none })
}

// The variables that only have values once it has moved.
pub fn Changes.filled(self, before: Frame, after: Frame) -> List<Filled> {
  @variables.filter_map(((variable, slot, source)) => {
    if source is some(old_slot) and has_value(before, old_slot) { return none }
    Filled { variable, value: try Number.of(after.cells.get(slot)) }
  })
}

// A value that's on its way counts.
fn has_value(frame: Frame, slot: Slot) -> Bool {
  slot == frame.awaited() or frame.cells.get(slot) != unset
}
