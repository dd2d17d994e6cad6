// Works out what can follow what in a listing, whichever way its conditions come out.

import ./bytecode { Bytecode, Op, Position, first_variable }
import ./refusal { Flaw }

pub type Graph {
  predecessors: List<List<Position>>,

  // The number of the last walk that reached each position, so that a walk has nothing to clear.
  last_walk: List<Int>,
  walks: Int = 0,
}

pub fn Graph.new(listing: [Op]) -> Graph {
  var predecessors = List.filled(listing.size, List<Position>())
  for at, op in listing {
    if op.falls_through() { predecessors[at + 1].push(u32(at)) }
    if op.target() is some(target) { predecessors[target].push(u32(at)) }
  }

  Graph { predecessors, last_walk: List.filled(listing.size, 0) }
}

// Visits each position that can run before one of `ends`, once. The walk doesn't go on past a
// position for which `visit` returns false.
fn Graph.walk_back(edit self, ends: [Position], visit: fn(Position) -> Bool) {
  @walks += 1
  var pending = copy ends
  while pending.pop() is some(at) {
    for before in @predecessors[at] {
      if @last_walk[before] == @walks { continue }
      @last_walk[before] = @walks
      if visit(before) { pending.push(before) }
    }
  }
}

// Whether any of the positions can run after another of them, or after itself.
pub fn Graph.has_path_between(edit self, positions: [Position]) -> Bool {
  members = Set.of(positions)
  var is_found = false
  @walk_back(positions, at => {
    if members.has(at) { is_found = true }
    not is_found
  })

  is_found
}

// Follows each variable back from where it's read to where it's written, and adds it to the needs
// of each checkpoint on the way. Only a parameter may be followed all the way to the start, so a
// frame that begins there never reads an unset cell.
pub fn trace_variables(edit code: Bytecode) fails Flaw {
  var readers = List.filled(code.frame_size, List<Position>())
  for at, op in code.listing { code.each_read(op, slot => readers[slot].push(u32(at))) }

  var graph = Graph.new(code.listing)
  for name, slot in copy code.variables {
    var is_needed_at_start = readers[slot].has(0)
    graph.walk_back(readers[slot], at => {
      if code.writes(code.listing[at]) == slot { return false }
      if code.listing[at] is :checkpoint(index) {
        code.checkpoints.value_at(index).needs.push(slot)
      }

      if at == 0 { is_needed_at_start = true }
      true
    })

    if is_needed_at_start and slot >= first_variable + code.parameter_count {
      fail :may_be_unset(name)
    }
  }
}
