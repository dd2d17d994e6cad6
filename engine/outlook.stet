// Works out which actions a frame could go on to reach from each checkpoint, if it stays on old
// code and if it moves. "Could" takes both sides of every branch, and follows invocations.

import bitset { BitSet }
import graph { Graph }
import ./action_set { ActionSet, may_have }
import ./actions { Name, is_one_time, marked, name_in }
import ./bytecode { Bytecode, Position, ScriptId }
import ./history { History }
import ./program { CallGraph, Program }

// What could follow the start of a script's current version.
pub data Prospect {
  can_finish: Bool = false,
  reach: Frozen<ActionSet> = Frozen.of(ActionSet.new()),
}

// Brings the prospects up to date with the edited scripts, and marks those that came out
// differently.
pub fn revise_prospects(
  program: Program,
  calls: CallGraph,
  is_edited: [Bool],
  edit prospects: List<Prospect>,
) -> List<Bool> {
  blank = Prospect {}
  prospects.grow_to(program.size, blank)
  calls.revise(is_edited, (members, edit differs) => {
    before = members.map(script => replace(edit prospects[script], blank))
    group = Set.of(members)
    find_finishers(program, group, edit prospects)
    find_reaches(program, group, edit prospects)
    for at, script in members { differs[script] = prospects[script] != before[at] }
  })
}

// For each of the old version's checkpoints, lists the actions that only the new version could ask
// the host for again from there. Each is marked as a call would have to have had it.
pub fn reopened_at_checkpoints(
  from: Bytecode,
  to: Bytecode,
  prospects: [Prospect],
) -> List<ActionSet> {
  staying = reach_from_checkpoints(from, prospects)
  moving = reach_from_checkpoints(to, prospects)
  List.filled_by(staying.size, index => {
    arrival = to.checkpoints.position(from.checkpoints.key_at(index)) else return ActionSet.new()
    moving[arrival].asks_again_unlike(staying[index])
  })
}

// What any version of a script could reach from its start.
pub fn reach_from_start(code: Bytecode, prospects: [Prospect]) -> ActionSet {
  reach_from(code, 0, prospects, [])
}

// Numbers the names in the order that the program first has them, whenever they were installed.
pub fn rank_names(program: Program, name_count: Size) -> List<u32> {
  var ranks = List.filled(name_count, u32(0)), left = program.sum(code => code.requests.size)
  for code in reverse program {
    for request in reverse code.requests {
      left -= 1
      ranks[name_in(request.action)] = u32(left)
    }
  }

  ranks
}

// Finds one of the reopened actions that a call has had, or could get from the frames `above`.
pub fn reopened_action(
  reopened: ActionSet,
  history: History,
  above: ActionSet,
  ranks: [u32],
) -> Name? {
  claim if result is some(name) { reopens(reopened, history, above, name) }
  claim if result is none {
    every name: Name { not reopens(reopened, history, above, name) }
  }

  // Most upgrades add nothing here, and then no call's history has to be read.
  if reopened.is_empty() { return none }
  hints = reopened.hints()
  for name in history.names() {
    if may_have(hints, name) and reopened.has(history.as_had(name)) { return name }
  }

  // A one-time action above may never be issued, so it doesn't excuse a repeatable one.
  var to_come = reopened.shared_with(above)
  to_come.retain(action => is_one_time(action) or history.as_had(name_in(action)) == action)
  name_in(try to_come.min_by(action => (is_one_time(action), ranks[name_in(action)])))
}

// Whether only the new version could ask the host for the action again, either as things stand or
// once a frame above has issued it.
pub spec fn reopens(reopened: ActionSet, history: History, above: ActionSet, name: Name) -> Bool {
  (one_time, repeatable) = (marked(name, true), marked(name, false))
  if history.has_issued_one_time(name) { return reopened.holds(one_time) }
  (reopened.holds(one_time) and above.holds(one_time))
    or (reopened.holds(repeatable) and (history.has_issued(name) or above.holds(repeatable)))
}

// Every member is followed from its start. A path waits at an invocation until the script that it
// invokes is known to finish, so that it goes no further if that script never does.
fn find_finishers(program: Program, group: Set<ScriptId>, edit prospects: [Prospect]) {
  var pending = List.filled_by(group.size, member => (member, Position(0)))
  var waiting = List.filled(group.size, List<(Int, Position)>())
  var seen = List.filled(group.size, BitSet.new())
  while pending.pop() is some((member, at)) {
    script = group.key_at(member)
    code = program[script]
    op = code.listing[at]
    if op is :invoke(index) and not prospects[code.invocations[index].callee].can_finish {
      callee = group.position(code.invocations[index].callee) else continue
      waiting[callee].push((member, at))
    } else if seen[member].add(at) {
      if op is :finish(_) {
        prospects[script].can_finish = true
        pending.append(waiting[member].take())
      }

      if op.falls_through() { pending.push((member, at + 1)) }
      if op.target() is some(target) { pending.push((member, target)) }
    }
  }
}

// Members that could get as far as invoking each other reach the same actions. Each such part of
// the group is done once, after the parts that it invokes.
fn find_reaches(program: Program, group: Set<ScriptId>, edit prospects: [Prospect]) {
  var own = List.filled(group.size, ActionSet.new())
  invokes = Graph.filled_by(group.size, (edit edges, member) => {
    for callee in walk(program[group.key_at(member)], 0, prospects, [], edit own[member]) {
      if group.position(callee) is some(other) {
        edges.add(other)
      } else {
        own[member].add_all(prospects[callee].reach)
      }
    }
  })

  parts = invokes.strongly_connected_components()
  for part in 0..parts.count {
    var reach = ActionSet.new()
    for member in parts.members(part) {
      reach.add_all(replace(edit own[member], ActionSet.new()))
      for other in invokes.successors(member) {
        reach.add_all(prospects[group.key_at(other)].reach)
      }
    }

    finished = Frozen.of(reach)
    for member in parts.members(part) { prospects[group.key_at(member)].reach = finished }
  }
}

// Goes from the last checkpoint to the first, so that most walks soon meet one that's been done.
fn reach_from_checkpoints(code: Bytecode, prospects: [Prospect]) -> List<ActionSet> {
  var done = List<ActionSet?>.filled(code.checkpoints.size, none)
  for index in reverse 0..done.size {
    done[index] = reach_from(code, code.checkpoints.value_at(index).position, prospects, done)
  }

  done.filter_map(reach => reach)
}

fn reach_from(
  code: Bytecode,
  start: Position,
  prospects: [Prospect],
  done: [ActionSet?],
) -> ActionSet {
  var reach = ActionSet.new()
  for script in walk(code, start, prospects, done, edit reach) {
    reach.add_all(prospects[script].reach)
  }

  reach
}

// Adds the actions that one script could reach from `start`, and returns the scripts that it could
// invoke. `done` has what's already known of its checkpoints.
fn walk(
  code: Bytecode,
  start: Position,
  prospects: [Prospect],
  done: [ActionSet?],
  edit reach: ActionSet,
) -> List<ScriptId> {
  var invoked = List<ScriptId>(), seen = BitSet.new(), pending: List<Position> = [start]
  while pending.pop() is some(at) {
    if not seen.add(at) { continue }
    op = code.listing[at]
    if op is :checkpoint(index) and done.get(index) is some(some(rest)) {
      reach.add_all(rest)
      continue
    }

    if op is :act(index) { reach.add(code.requests[index].action) }
    if op is :invoke(index) {
      callee = code.invocations[index].callee
      invoked.push(callee)
      if not prospects[callee].can_finish { continue }
    }

    if op.falls_through() { pending.push(at + 1) }
    if op.target() is some(target) { pending.push(target) }
  }

  invoked
}
