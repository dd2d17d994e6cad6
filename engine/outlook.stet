// Works out which actions a frame could go on to reach from each checkpoint, if it stays on old
// code and if it moves. "Could" takes both sides of every branch, and follows invocations.

part outlook_rules

import bitset { BitSet }
import graph { Graph }
import ./action_set { ActionSet }
import ./actions { Marked, is_one_time, marked, name_in }
import ./bytecode { Bytecode, Op, Position, ScriptId }
import ./liveness { Steps, is_among, positions_after }
import ./program { InvocationGraph, Program }
import ./shared_set { Algebra, SharedSet }

// What could follow the start of a script's current version.
pub data Prospect { can_finish: Bool = false, reach: SharedSet = SharedSet.new() }

// Brings the prospects up to date with the edited scripts, and marks those that came out
// differently.
pub fn revise_prospects(
  program: Program,
  invocation_graph: InvocationGraph,
  is_edited: [Bool],
  edit prospects: List<Prospect>,
  edit algebra: Algebra,
) -> List<Bool> {
  claim every script: ScriptId {
    result.get(script) != false
      or prospect_of(prospects, script) == prospect_of(old prospects, script)
  }

  prospects.grow_to(program.size, Prospect {})
  var differs = List.filled(is_edited.size, false)
  for number in 0..invocation_graph.group_count() {
    group = Set.of(invocation_graph.affected(number, is_edited, differs) else continue)
    redo_group(program, group, edit prospects, edit differs, edit algebra)
  }

  differs
}

fn redo_group(
  program: Program,
  group: Set<ScriptId>,
  edit prospects: [Prospect],
  edit differs: [Bool],
  edit algebra: Algebra,
) {
  claim every script: ScriptId {
    differs.get(script) != false
      or ((old differs).get(script) == false
        and prospects.get(script) == (old prospects).get(script))
  }

  before = List.filled_by(group.size, member => prospects[group.key_at(member)])
  blank = Prospect {}
  for script in group {
    invariant every each: ScriptId {
      group.has(each) or prospects.get(each) == (old prospects).get(each)
    }

    prospects[script] = blank
  }

  find_finishers(program, group, edit prospects)
  find_reaches(program, group, before, edit prospects, edit algebra)
  for member, earlier in before {
    invariant every script, is_marked in differs { is_marked or not old differs[script] }
    invariant every done in 0..member {
      differs.get(group.key_at(done)) != false or prospects.get(group.key_at(done)) == before[done]
    }

    if prospects[group.key_at(member)] != earlier { differs[group.key_at(member)] = true }
  }
}

// For each of the old version's checkpoints, lists the actions that only the new version could ask
// the host for again from there. Each is marked as a call would have to have had it.
pub fn reopened_at_checkpoints(
  from: Bytecode,
  to: Bytecode,
  prospects: [Prospect],
  edit algebra: Algebra,
) -> List<SharedSet> {
  proved require from.is_valid() and to.is_valid()
  claim result.size == from.checkpoints.size
  claim every index, reopened in result { is_reopened_at(reopened, index, from, to, prospects) }

  staying = reach_from_checkpoints(from, prospects, edit algebra)
  moving = reach_from_checkpoints(to, prospects, edit algebra)
  List.filled_by(staying.size, index => {
    arrival = to.checkpoints.position(from.checkpoints.key_at(index)) else return SharedSet.new()
    algebra.combine(:asks_again_unlike, moving[arrival], staying[index])
  })
}

// What all of a version's steps could issue, whether or not its start leads to them.
pub fn actions_of_steps(code: Bytecode, prospects: [Prospect], edit algebra: Algebra) -> SharedSet {
  claim are_step_actions(result, code, prospects)

  var own = ActionSet.new()
  for at, request in code.requests {
    invariant every action: Marked {
      own.holds(action) == any done in code.requests[..at] { done.action == action }
    }

    own.add(request.action)
  }

  var actions = algebra.set_of(own)
  for at, invocation in code.invocations {
    invariant every action: Marked {
      actions.holds(action)
        == (own.holds(action) or any done in code.invocations[..at] {
          prospect_of(prospects, done.callee).reach.holds(action)
        })
    }

    algebra.add_all(edit actions, prospects[invocation.callee].reach)
  }

  actions
}

// Every member is followed from its start. A path waits at an invocation until the script that it
// invokes is known to finish, so that it goes no further if that script never does.
fn find_finishers(program: Program, group: Set<ScriptId>, edit prospects: [Prospect]) {
  claim every script: ScriptId {
    group.has(script) or prospects.get(script) == (old prospects).get(script)
  }

  var pending = List.filled_by(group.size, member => (member, Position(0)))
  var waiting = List.filled(group.size, List<(Int, Position)>())
  var seen = List.filled(group.size, BitSet.new())
  while pending.pop() is some((member, at)) {
    script = group.key_at(member)
    code = program[script]
    op = code.listing[at]
    if op is :invoke(index) and not prospects[code.invocations[index].callee].can_finish {
      callee = group.position(code.invocations[index].callee) else continue
      waiting[callee].push((member, at))
    } else if seen[member].add(at) {
      if op is :finish(_) {
        prospects[script].can_finish = true
        pending.append(waiting[member].take())
      }

      if op.falls_through() { pending.push((member, at + 1)) }
      if op.target() is some(target) { pending.push((member, target)) }
    }
  }
}

// Members that could get as far as invoking each other reach the same actions. Each such part of
// the group is done once, after the parts that it invokes. One that has the same actions as
// `before` keeps that set, so that it doesn't count as having changed.
fn find_reaches(
  program: Program,
  group: Set<ScriptId>,
  before: [Prospect],
  edit prospects: [Prospect],
  edit algebra: Algebra,
) {
  claim every script: ScriptId {
    group.has(script) or prospects.get(script) == (old prospects).get(script)
  }

  var own = List.filled(group.size, SharedSet.new())
  invokes = Graph.filled_by(group.size, (edit edges, member) => {
    found = walk(program[group.key_at(member)], 0, prospects, [])
    own[member] = algebra.set_of(found.own)
    for callee in found.invoked {
      if group.position(callee) is some(other) {
        edges.add(other)
      } else {
        algebra.add_all(edit own[member], prospects[callee].reach)
      }
    }
  })

  parts = invokes.strongly_connected_components()
  for part in 0..parts.count {
    var reach = SharedSet.new()
    for member in parts.members(part) {
      algebra.add_all(edit reach, replace(edit own[member], SharedSet.new()))
      for other in invokes.successors(member) {
        algebra.add_all(edit reach, prospects[group.key_at(other)].reach)
      }
    }

    for member in parts.members(part) {
      prospects[group.key_at(member)].reach = algebra.reusing(before[member].reach, reach)
    }
  }
}

// Goes from the last stop to the first, so that a walk soon meets one that's been done, unless it's
// the first to go round a loop.
pub fn reach_from_checkpoints(
  code: Bytecode,
  prospects: [Prospect],
  edit algebra: Algebra,
) -> List<SharedSet> {
  proved require code.is_valid()
  claim result.size == code.checkpoints.size
  claim every index, reach in result {
    is_reach(reach, reach_nodes_of(code, prospects), code.checkpoints.value_at(index).position)
  }

  var done = List<SharedSet?>.filled(code.listing.size, none)
  for at, is_stop in reverse find_stops(code.listing) {
    invariant done.size == code.listing.size and are_done(done, code, prospects)

    if is_stop {
      done[at] = reach_from(code, u32(at), prospects, done, edit algebra)
    }
  }

  List.filled_by(code.checkpoints.size, index => {
    invariant are_done(done, code, prospects)

    done[code.checkpoints.value_at(index).position].take() else panic("each checkpoint is a stop")
  })
}

// Marks each checkpoint, and the end of each jump forward over one. Without those ends, a walk
// could go past every later checkpoint, and would add up what follows each of them.
fn find_stops(listing: [Op]) -> List<Bool> {
  var is_stop = List.filled(listing.size, false), next_checkpoint = listing.size
  for at, op in reverse listing {
    if op is :checkpoint(_) { (is_stop[at], next_checkpoint) = (true, at) }
    if op.target() is some(target) and target > next_checkpoint { is_stop[target] = true }
  }

  is_stop
}

fn reach_from(
  code: Bytecode,
  start: Position,
  prospects: [Prospect],
  done: [SharedSet?],
  edit algebra: Algebra,
) -> SharedSet {
  proved require are_done(done, code, prospects)
  claim is_reach(result, reach_nodes_of(code, prospects), start)

  found = walk(code, start, prospects, done)
  var reach = algebra.set_of(found.own)
  for at, rest in found.known {
    invariant every action: Marked {
      reach.holds(action)
        == (found.own.holds(action) or any each in found.known[..at] { each.holds(action) })
    }

    algebra.add_all(edit reach, rest)
  }

  spec uninvoked = reach
  for at, script in found.invoked {
    invariant every action: Marked {
      reach.holds(action)
        == (uninvoked.holds(action)
          or any each in found.invoked[..at] { prospect_of(prospects, each).reach.holds(action) })
    }

    algebra.add_all(edit reach, prospects[script].reach)
  }

  reach
}

// What a walk has come to: the script's own actions, what's known to follow the positions where it
// stopped, and the scripts that it could invoke.
data Found {
  own: ActionSet = ActionSet.new(),
  known: List<SharedSet> = [],
  invoked: List<ScriptId> = [],
}

// Finds what one script could reach from `start`. `done` has what's already known to follow some of
// its positions.
fn walk(code: Bytecode, start: Position, prospects: [Prospect], done: [SharedSet?]) -> Found {
  spec nodes = reach_nodes_of(code, prospects)
  proved require are_done(done, code, prospects)
  claim every action: Marked {
    result.has(action, prospects) == could_reach(nodes, start, action)
  }

  var found = Found {}, seen = BitSet.new(), pending: List<Position> = [start]
  while pending.pop() is some(at) {
    invariant (seen.has(start) and start < nodes.size) or pending.has(start)
    invariant every each in pending { leads_from(nodes, start, each) }
    invariant every each in 0..nodes.size {
      found.covers(nodes, each, seen, pending, prospects) or not is_seen(seen, each)
    }

    invariant every each: Position { each < nodes.size or not seen.has(each) }
    invariant every action: Marked {
      could_reach(nodes, start, action) or not found.has(action, prospects)
    }

    if not seen.add(at) { continue }
    op = code.listing[at]
    proof takes_step(nodes, at)
    if done.get(at) is some(some(rest)) {
      found.known.push(rest)
      continue
    }

    if op is :act(index) { found.own.add(code.requests[index].action) }
    if op is :invoke(index) {
      callee = code.invocations[index].callee
      found.invoked.push(callee)
      if not prospects[callee].can_finish { continue }
    }

    if op.falls_through() { pending.push(at + 1) }
    if op.target() is some(target) { pending.push(target) }
  }

  proof found.has_all(nodes, seen, prospects)
  found
}
