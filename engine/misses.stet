// Works out which actions a move would leave out of a call. Only their names matter here.

import graph { Graph }
import ./action_set { ActionSet }
import ./actions { Name, Names, marked, name_in }
import ./bytecode { Bytecode }
import ./history { History }
import ./outlook { Prospect, could_reach, reach_from_checkpoints, ways_of }

// For each of the old version's checkpoints, the actions that a move there would miss, in a call
// that hadn't been issued them.
pub fn missed_at_checkpoints(
  from: Bytecode,
  to: Bytecode,
  prospects: [Prospect],
) -> List<Frozen<ActionSet>> {
  proved require from.is_valid() and to.is_valid()
  claim result.size == from.checkpoints.size

  // Nothing is listed that the caller could still get, and all is listed that they no longer could.
  claim every index, missed in result {
    every name: Name {
      if to.checkpoints.get(from.checkpoints.key_at(index)) is some(shared)
          and not could_issue(to, shared.position, name, prospects) {
        missed.value.holds(marked(name, false))
          or not could_issue(from, from.checkpoints.value_at(index).position, name, prospects)
      } else {
        not missed.value.has_name(name)
      }
    }
  }

  (staying, moving) =
    (reach_from_checkpoints(from, prospects), reach_from_checkpoints(to, prospects))
  (passed, skipped) =
    (on_ways_to_checkpoints(from, prospects), on_ways_to_checkpoints(to, prospects))
  List.filled_by(staying.size, index => {
    arrival =
      to.checkpoints.position(from.checkpoints.key_at(index)) else return Frozen.of(ActionSet.new())
    var owed = skipped[arrival].names_not_in(passed[index])
    owed.add_all(staying[index])
    Frozen.of(owed.names_not_in(moving[arrival]))
  })
}

spec fn could_issue(code: Bytecode, at: Int, name: Name, prospects: [Prospect]) -> Bool {
  could_reach(ways_of(code, prospects), at, marked(name, false))
    or could_reach(ways_of(code, prospects), at, marked(name, true))
}

// For each position in an old version, all that's missed at the checkpoints that it has a way to.
pub fn missed_ahead(code: Bytecode, missed_at: [Frozen<ActionSet>]) -> List<Frozen<ActionSet>> {
  carry(
    ways_through(code).reversed(),
    _ => true,
    (edit actions, at) => {
      if code.listing[at] is :checkpoint(index) { actions.add_all(missed_at[index]) }
    },
  )
}

// What one frame would miss: the actions at stake, but for those of them that its call has been
// issued, answered or not. Many frames may share the same large set, so it's never copied.
pub type Misses { pub readonly at_stake: Frozen<ActionSet>, pub readonly issued: ActionSet }

pub fn Misses.new(take at_stake: Frozen<ActionSet>, history: History) -> Misses {
  claim every name: Name {
    result.has(name)
      == ((old at_stake).value.holds(marked(name, false)) and not history.has_issued(name))
  }

  var issued = ActionSet.new()
  if not at_stake.is_empty() {
    for name in history.names() {
      invariant every each: Name {
        if issued.has_name(each) or _rest.remaining().has(each) { history.has_issued(each) }
      }

      invariant every each: Name {
        if history.has_issued(each) and at_stake.value.holds(marked(each, false)) {
          issued.has_name(each) or _rest.remaining().has(each)
        }
      }

      if at_stake.has(marked(name, false)) { issued.add(marked(name, false)) }
    }
  }

  Misses { at_stake, issued }
}

spec fn Misses.has(self, name: Name) -> Bool {
  @at_stake.value.holds(marked(name, false)) and not @issued.has_name(name)
}

pub fn Misses.is_empty(self) -> Bool {
  claim if result {
    every name: Name { not @has(name) }
  }

  @at_stake.value == @issued
}

// Lists the actions, sorted by name.
pub fn Misses.list(self, names: Names) -> List<Text> {
  claim every text: Text {
    if names.number_of(text) is some(name) and @has(name) { result.has(text) }
  }

  @at_stake.names_not_in(@issued)
    .list()
    .map(action => Text(names.text_of(name_in(action))))
    .sorted()
}

// For each checkpoint, the actions that are on some way from the script's start to it.
fn on_ways_to_checkpoints(code: Bytecode, prospects: [Prospect]) -> List<Frozen<ActionSet>> {
  ways = ways_through(code)
  is_reached = ways.descendants([true])  // Only the first position is a start.
  found = carry(
    ways,
    at => code.listing[at] is :checkpoint(_),
    (edit actions, at) => {
      if not is_reached[at] { return }
      op = code.listing[at]
      if op is :act(index) { actions.add(code.requests[index].action) }
      if op is :invoke(index) {
        actions.add_all(prospects[code.invocations[index].callee].reach)
      }
    },
  )

  code.checkpoints.map((_, checkpoint) => found[checkpoint.position])
}

// A way takes both sides of every branch, and supposes that every invocation returns.
pub fn ways_through(code: Bytecode) -> Graph {
  Graph.filled_by(code.listing.size, (edit edges, at) => {
    op = code.listing[at]
    if op.falls_through() { edges.add(at + 1) }
    if op.target() is some(target) { edges.add(target) }
  })
}

// Gives each wanted position the actions that are picked up there, or anywhere that leads there. A
// loop is done all at once, and a set is passed on without a copy unless it's also kept.
fn carry(
  ways: Graph,
  is_wanted: fn(Int) -> Bool,
  pick_up: fn(edit ActionSet, Int),
) -> List<Frozen<ActionSet>> {
  parts = ways.strongly_connected_components()
  nothing = Frozen.of(ActionSet.new())
  var brought = List.filled(parts.count, nothing), found = List.filled(ways.node_count, nothing)
  for part in reverse 0..parts.count {
    var carried = replace(edit brought[part], nothing), own = ActionSet.new()
    for at in parts.members(part) { pick_up(edit own, at) }
    if not own.is_empty() { carried.edit_value(actions => actions.add_all(own)) }
    for at in parts.members(part) {
      if is_wanted(at) { found[at] = carried }
      for next in ways.successors(at) {
        if parts.labels[next] != part { join(edit brought[parts.labels[next]], carried) }
      }
    }
  }

  found
}

fn join(edit found: Frozen<ActionSet>, more: Frozen<ActionSet>) {
  if found.is_empty() {
    found = more
  } else if not found.has_all(more) {
    found.edit_value(actions => actions.add_all(more))
  }
}
