// What moving from an old version to the current one would change for a frame.

import ../script { Number }
import ./bytecode { Bytecode, Position }
import ./frames { Frame }
import ./library { CodeId, Library }
import ./misses { missed_ahead, missed_at_checkpoints }
import ./shared_set { Algebra, SharedSet }

// A variable that a fallback would give a value.
pub data Filled { variable: Text, value: Number }

// All that's the same for every frame on one old version. A variable is given by its position in
// its version's `variables`, and they're listed in order of their names.
pub type Changes {
  // The old version's variables that the current one doesn't mention.
  dropped: List<Int>,

  // The current version's variables, each with the old version's of the same name.
  matched: List<(Int, Int?)>,

  // What a move would miss at each of the old version's checkpoints, and what one might miss from
  // each position onward. The second is only worked out once some frame stays.
  pub readonly missed_at: List<SharedSet>,
  missed_ahead: List<SharedSet> = [],
}

pub fn Changes.new(id: CodeId, library: Library, edit algebra: Algebra) -> Changes {
  (from, to) = (library.code(id).bytecode, library.code(library.successor_of(id)).bytecode)
  missed_at = missed_at_checkpoints(from, to, library.prospects, edit algebra)
  Changes {
    dropped: sorted_variables(from).filter(at => not to.variables.has(from.variables.key_at(at))),
    matched: sorted_variables(to)
      .map(at => (at, from.variables.position(to.variables.key_at(at)).map(n => Int(n)))),
    missed_at,
  }
}

pub fn Changes.missed_from(
  edit self,
  position: Position,
  from: Bytecode,
  edit algebra: Algebra,
) -> SharedSet {
  if @missed_ahead.is_empty() { @missed_ahead = missed_ahead(from, @missed_at, edit algebra) }
  @missed_ahead[position]
}

// The positions of a version's variables, in order of their names.
fn sorted_variables(code: Bytecode) -> List<Int> {
  List.filled_by(code.variables.size, at => at).sorted_by(at => code.variables.key_at(at)[..])
}

// The variables whose values a frame would lose by moving.
pub fn Changes.lost(self, frame: Frame, from: Bytecode) -> List<Text> {
  proved require is_laid_out_by(frame, from)

  @dropped.filter_map(at => if frame.has_value(from.variables.value_at(at)) {
    Text(from.variables.key_at(at))
  } else {
    none
  })
}

// The variables that only have values once it has moved.
pub fn Changes.filled(
  self,
  before: Frame,
  from: Bytecode,
  after: Frame,
  to: Bytecode,
) -> List<Filled> {
  proved require is_laid_out_by(before, from) and is_laid_out_by(after, to)

  @matched.filter_map(((at, source)) => {
    if source is some(old_at) and before.has_value(from.variables.value_at(old_at)) { return none }
    value = try Number.of(after.cells.get(to.variables.value_at(at)))
    Filled { variable: to.variables.key_at(at), value }
  })
}

spec fn is_laid_out_by(frame: Frame, code: Bytecode) -> Bool {
  code.is_valid() and frame.cells.size() >= code.frame_size
}
