// Works out what can follow what in a listing, whichever way its conditions come out.

import ./bytecode { Bytecode, Op, Position, Slot, first_variable }
import ./liveness {
  closed_has_all, has_same_flow, has_true_needs, is_among, is_needed, keeps_needs, may_read,
  nodes_of, positions_after, reads_at_once, reads_later, slots_read,
}
import ./refusal { Flaw }

pub type ControlFlow {
  predecessors: List<List<Position>>,

  // The number of the last walk that reached each position, so that a walk has nothing to clear.
  last_walk: List<Int>,
  walks: Int = 0,
}
  claim every walk in @last_walk { walk <= @walks }

spec fn ControlFlow.is_of(self, listing: [Op]) -> Bool {
  @predecessors.size == @last_walk.size == listing.size
    and are_predecessors(@predecessors, listing, listing.size)
}

// Whether these are the edges from the first `count` instructions.
spec fn are_predecessors(predecessors: [List<Position>], listing: [Op], count: Int) -> Bool {
  (every at, found in predecessors {
    every before in found {
      listing.get(before) is some(op) and positions_after(op, before).has(at)
    }
  })
    and every before, op in listing {
      before >= count or every at in positions_after(op, before) {
        predecessors.get(at) is some(found) and is_among(found, before)
      }
    }
}

pub fn ControlFlow.new(listing: [Op]) -> ControlFlow {
  claim result.is_of(listing)

  var predecessors = List.filled(listing.size, List<Position>())
  for at, op in listing {
    invariant predecessors.size == listing.size and are_predecessors(predecessors, listing, at)

    if op.falls_through() { predecessors[at + 1].push(u32(at)) }
    if op.target() is some(target) { predecessors[target].push(u32(at)) }
  }

  ControlFlow { predecessors, last_walk: List.filled(listing.size, 0) }
}

// Whether any of the positions can run after another of them, or after itself.
pub fn ControlFlow.has_path_between(edit self, positions: [Position]) -> Bool {
  members = Set.of(positions)
  @walks += 1
  var pending = copy positions
  while pending.pop() is some(at) {
    for before in @predecessors[at] {
      if members.has(before) { return true }
      if replace(edit @last_walk[before], @walks) != @walks { pending.push(before) }
    }
  }

  false
}

// Follows a variable back from where it's read to where it's written, and lists the positions on
// the way. Only a reader is listed more than once.
fn ControlFlow.find_live(
  edit self,
  code: Bytecode,
  slot: Slot,
  readers: [Position],
) -> List<Position> {
  spec nodes = nodes_of(code)
  proved require @is_of(code.listing) and are_readers(readers, code, slot, code.listing.size)
  claim @is_of(code.listing)
  claim every at in result { at < nodes.size and may_read(nodes, at, slot) }
  claim every at in 0..nodes.size {
    if may_read(nodes, at, slot) { is_among(result, at) }
  }

  proof reads_at_once(nodes, slot)
  @walks += 1
  var live = copy readers, done = 0
  while done < live.size {
    invariant @is_of(code.listing) and @has_walked(live, code, slot) and readers.is_prefix_of(live)
    invariant 0 <= done <= live.size
      and every each in live[..done] { are_followed_back(live, @predecessors[each], code, slot) }

    at = live[done]
    spec earlier = live
    for tried, before in @predecessors[at] {
      invariant @is_of(code.listing)
        and @has_walked(live, code, slot)
        and earlier.is_prefix_of(live)
      invariant are_followed_back(live, @predecessors[at][..tried], code, slot)

      if @last_walk[before] == @walks or code.writes(code.listing[before]) == slot { continue }
      proof reads_later(nodes, before, at, slot)
      @last_walk[before] = @walks
      live.push(before)
    }

    done += 1
  }

  proof closed_has_all(nodes, live, slot)
  live
}

// Whether the walk has only found positions that may read the slot, and has listed all that it
// marked.
spec fn ControlFlow.has_walked(self, live: [Position], code: Bytecode, slot: Slot) -> Bool {
  (every at in live {
    at < code.listing.size and may_read(nodes_of(code), at, slot)
  }) and every at, walk in @last_walk { walk < @walks or (walk == @walks and is_among(live, at)) }
}

spec fn are_followed_back(
  live: [Position],
  predecessors: [Position],
  code: Bytecode,
  slot: Slot,
) -> Bool {
  every before in predecessors {
    is_among(live, before) or nodes_of(code).get(before) is some(node) and node.writes == slot
  }
}

// Lists the positions that read each slot.
fn readers_in(code: Bytecode) -> List<List<Position>> {
  claim every slot, readers in result { are_readers(readers, code, slot, code.listing.size) }

  var readers = List.filled(code.frame_size, List<Position>())
  for at, op in code.listing {
    slots = code.reads(op)
    for slot in slots { readers[slot].push(u32(at)) }
  }

  readers
}

// Whether these are the readers of a slot, among the first `count` instructions.
spec fn are_readers(readers: [Position], code: Bytecode, slot: Int, count: Int) -> Bool {
  (every at in readers {
    code.listing.get(at) is some(op) and slots_read(code, op).has(slot)
  })
    and every at, op in code.listing {
      at >= count or not slots_read(code, op).has(slot) or is_among(readers, at)
    }
}

// Gives each checkpoint its needs. Only a parameter may be needed at the start, so a frame that
// begins there never reads an unset cell.
pub fn trace_variables(edit code: Bytecode) fails Flaw {
  claim if succeeds { has_true_needs(code) }

  var needs = find_needs(code)
  spec found = needs
  for index in 0..needs.size {
    invariant every each in 0..found.size {
      found[each] == if each < index { code.checkpoints.value_at(each).needs } else { needs[each] }
    }

    code.checkpoints.value_at(index).needs = needs[index].take()
  }
}

fn find_needs(code: Bytecode) -> List<List<Slot>> fails Flaw {
  claim if succeeds {
    result.size == code.checkpoints.size
      and every _, slot in code.variables { is_traced(slot, result, code) }
  }

  readers = readers_in(code)
  var control_flow = ControlFlow.new(code.listing)
  var needs = List.filled(code.checkpoints.size, List<Slot>())
  for name, slot in code.variables {
    invariant every index, slots in needs {
      every each in slots { is_needed(code, index, each) }
    }

    // Each variable so far is on the list of every checkpoint that needs it.
    invariant every other, each in code.variables {
      _rest.has(other) or is_traced(each, needs, code)
    }

    live = control_flow.find_live(code, slot, readers[slot])
    if slot >= first_variable + code.parameter_count and live.has(0) { fail :may_be_unset(name) }
    add_need(edit needs, slot, live, code.listing)
  }

  needs
}

fn add_need(edit needs: [List<Slot>], slot: Slot, live: [Position], listing: [Op]) {
  claim every index, slots in needs {
    every each: Slot {
      slots.has(each)
        == ((old needs)[index].has(each)
          or (each == slot and is_at_checkpoint(live, index, listing)))
    }
  }

  for at in live {
    if listing[at] is :checkpoint(index) { needs[index].push(slot) }
  }
}

spec fn is_at_checkpoint(positions: [Position], checkpoint: Int, listing: [Op]) -> Bool {
  any at in positions {
    listing.get(at) is some(:checkpoint(index)) and index == checkpoint
  }
}

spec fn is_traced(slot: Slot, needs: [List<Slot>], code: Bytecode) -> Bool {
  (every index, slots in needs { slots.has(slot) == is_needed(code, index, slot) })
    and (slot < first_variable + code.parameter_count or not may_read(nodes_of(code), 0, slot))
}
