// Works out which actions a move would leave out of a call. Only their names matter here.

import graph { Graph }
import ./action_set { ActionSet }
import ./actions { Name, Names, marked, name_in }
import ./bytecode { Bytecode }
import ./history { History }
import ./outlook { Prospect, could_reach, reach_from_checkpoints, reach_nodes_of }
import ./shared_set { Algebra, SharedSet }

// For each of the old version's checkpoints, the actions that a move there would miss, in a call
// that hadn't been issued them.
pub fn missed_at_checkpoints(
  from: Bytecode,
  to: Bytecode,
  prospects: [Prospect],
  edit algebra: Algebra,
) -> List<SharedSet> {
  proved require from.is_valid() and to.is_valid()
  claim result.size == from.checkpoints.size

  // Nothing is listed that the caller could still get, and all is listed that they no longer could.
  claim every index, missed in result {
    every name: Name {
      if to.checkpoints.get(from.checkpoints.key_at(index)) is some(shared)
          and not could_issue(to, shared.position, name, prospects) {
        missed.holds(marked(name, false))
          or not could_issue(from, from.checkpoints.value_at(index).position, name, prospects)
      } else {
        not missed.has_name(name)
      }
    }
  }

  staying = reach_from_checkpoints(from, prospects, edit algebra)
  moving = reach_from_checkpoints(to, prospects, edit algebra)
  passed = on_ways_to_checkpoints(from, prospects, edit algebra)
  skipped = on_ways_to_checkpoints(to, prospects, edit algebra)
  List.filled_by(staying.size, index => {
    arrival = to.checkpoints.position(from.checkpoints.key_at(index)) else return SharedSet.new()
    var owed = algebra.combine(:names_not_in, skipped[arrival], passed[index])
    algebra.add_all(edit owed, staying[index])
    algebra.combine(:names_not_in, owed, moving[arrival])
  })
}

spec fn could_issue(code: Bytecode, at: Int, name: Name, prospects: [Prospect]) -> Bool {
  could_reach(reach_nodes_of(code, prospects), at, marked(name, false))
    or could_reach(reach_nodes_of(code, prospects), at, marked(name, true))
}

// For each position in an old version, all that's missed at the checkpoints that it has a way to.
pub fn missed_ahead(
  code: Bytecode,
  missed_at: [SharedSet],
  edit algebra: Algebra,
) -> List<SharedSet> {
  found_at = code.listing.map(op => if op is :checkpoint(index) {
    missed_at[index]
  } else {
    SharedSet.new()
  })

  carry(ways_through(code).reversed(), found_at, _ => true, edit algebra)
}

// What one frame would miss: the actions at stake, but for those of them that its call has been
// issued, answered or not.
pub type Misses { pub readonly at_stake: SharedSet, pub readonly issued: ActionSet }

pub fn Misses.new(take at_stake: SharedSet, history: History) -> Misses {
  claim every name: Name {
    result.has(name) == ((old at_stake).holds(marked(name, false)) and not history.has_issued(name))
  }

  var issued = ActionSet.new()
  if not at_stake.is_empty() {
    for name in history.names() {
      invariant every each: Name {
        if issued.holds(marked(each, false)) or _rest.remaining().has(each) {
          history.has_issued(each)
        }
      }

      invariant every each: Name {
        if history.has_issued(each) and at_stake.holds(marked(each, false)) {
          issued.holds(marked(each, false)) or _rest.remaining().has(each)
        }
      }

      if at_stake.has(marked(name, false)) { issued.add(marked(name, false)) }
    }
  }

  Misses { at_stake, issued }
}

spec fn Misses.has(self, name: Name) -> Bool {
  @at_stake.holds(marked(name, false)) and not @issued.holds(marked(name, false))
}

pub fn Misses.is_empty(self) -> Bool {
  claim if result {
    every name: Name { not @has(name) }
  }

  @at_stake.is_within(@issued)
}

// Lists the actions, sorted by name.
pub fn Misses.list(self, names: Names) -> List<Text> {
  claim every text: Text {
    if names.number_of(text) is some(name) and @has(name) { result.has(text) }
  }

  @at_stake.list()
    .filter(action => not @issued.has(action))
    .map(action => Text(names.text_of(name_in(action))))
    .sorted()
}

// For each checkpoint, the actions that are on some way from the script's start to it.
fn on_ways_to_checkpoints(
  code: Bytecode,
  prospects: [Prospect],
  edit algebra: Algebra,
) -> List<SharedSet> {
  ways = ways_through(code)
  is_reached = ways.descendants([true])  // Only the first position is a start.
  found_at = List.filled_by(code.listing.size, at => match code.listing[at] {
    :act(index) if is_reached[at] => algebra.set_of(ActionSet.of(code.requests[index].action))
    :invoke(index) if is_reached[at] => prospects[code.invocations[index].callee].reach
    else => SharedSet.new()
  })

  found = carry(ways, found_at, at => code.listing[at] is :checkpoint(_), edit algebra)
  code.checkpoints.map((_, checkpoint) => found[checkpoint.position])
}

// A way takes both sides of every branch, and supposes that every invocation returns. In that it
// differs from what a script could reach, in outlook.stet.
pub fn ways_through(code: Bytecode) -> Graph {
  Graph.filled_by(code.listing.size, (edit edges, at) => {
    op = code.listing[at]
    if op.falls_through() { edges.add(at + 1) }
    if op.target() is some(target) { edges.add(target) }
  })
}

// Gives each wanted position the actions that are found there, or anywhere that leads there. A loop
// is done all at once.
fn carry(
  ways: Graph,
  found_at: [SharedSet],
  is_wanted: fn(Int) -> Bool,
  edit algebra: Algebra,
) -> List<SharedSet> {
  parts = ways.strongly_connected_components()
  nothing = SharedSet.new()
  var brought = List.filled(parts.count, nothing), found = List.filled(ways.node_count, nothing)
  for part in reverse 0..parts.count {
    var carried = replace(edit brought[part], nothing)
    for at in parts.members(part) { algebra.add_all(edit carried, found_at[at]) }
    for at in parts.members(part) {
      if is_wanted(at) { found[at] = carried }
      for next in ways.successors(at) {
        if parts.labels[next] != part { algebra.add_all(edit brought[parts.labels[next]], carried) }
      }
    }
  }

  found
}
