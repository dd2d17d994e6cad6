// Checks that no script can reach a one-time action twice. The runtime skips one that a call has
// already issued, and this is why that only ever happens to a call that has lived through an
// upgrade.

import ./action_set { ActionSet }
import ./actions { is_one_time }
import ./bytecode { Bytecode, Position, Request, ScriptId }
import ./flow { ControlFlow }
import ./program { InvocationGraph, Program }

// The one-time actions of a script and of all that it invokes, whether or not it can get to them.
pub type OneTime = Frozen<ActionSet>

// The script could reach the action with this name twice.
pub data Repeat { script: ScriptId, action: Text }

// `known` is from before the edited scripts were changed or added, when the program passed. Only
// they are checked, along with those that invoke a script whose one-time actions have changed.
// Returns new entries for `known`.
pub fn check_one_time_actions(
  program: Program,
  invocation_graph: InvocationGraph,
  is_edited: [Bool],
  known: [OneTime],
) -> Map<ScriptId, OneTime> fails Repeat {
  var changes = Map<ScriptId, OneTime>(), differs = List.filled(is_edited.size, false)
  var repeated = ActionSet.new()
  for group in 0..invocation_graph.group_count() {
    members = invocation_graph.affected(group, is_edited, differs) else continue
    var found = ActionSet.new()
    for script in members { changes[script] = Frozen.of(found) }
    for script in members {
      for request in program[script].requests {
        if is_one_time(request.action) { found.add(request.action) }
      }

      for invocation in program[script].invocations {
        found.add_all(changes.get(invocation.callee) else known[invocation.callee])
      }
    }

    shared = Frozen.of(found)
    for script in members {
      changes[script] = shared
      differs[script] = script >= known.size or known[script] != shared
    }

    for script in members { add_repeats(edit repeated, program[script], changes, known) }
  }

  if not repeated.is_empty() {
    fail first_repeat(program, repeated) else panic("the two searches agree")
  }

  changes
}

// Adds the one-time actions that a script could reach twice, by carrying forward those that could
// come before each instruction.
fn add_repeats(
  edit repeated: ActionSet,
  code: Bytecode,
  changes: Map<ScriptId, OneTime>,
  known: [OneTime],
) {
  var by_jumps = List.filled(code.listing.size, ActionSet.new())
  loop {
    var before = ActionSet.new(), is_settled = true
    for at, op in code.listing {
      before.add_all(by_jumps[at])
      if op is :act(index) and is_one_time(code.requests[index].action) {
        action = code.requests[index].action
        if before.has(action) { repeated.add(action) }
        before.add(action)
      } else if op is :invoke(index) {
        callee = code.invocations[index].callee
        actions = changes.get(callee) else known[callee]
        repeated.add_all(before.intersection(actions))
        before.add_all(actions)
      } else if op.target() is some(target) and not by_jumps[target].has_all(before) {
        by_jumps[target].add_all(before)
        if target <= at { is_settled = false }
      }

      if not op.falls_through() { before.clear() }
    }

    if is_settled { return }
  }
}

// An instruction, in the script at some position of the program.
data Site { script: Size, at: Position }

// Names the first of the repeated actions in the program, and a script that could reach it twice.
fn first_repeat(program: Program, repeated: ActionSet) -> Repeat? {
  first = try first_request(program, repeated)
  var sites = List<Site>(), invokers = List.filled(program.size, List<Site>())
  for script, code in program {
    for request in code.requests {
      if request.action == first.action { sites.push(Site { script, at: request.after - 1 }) }
    }

    for invocation in code.invocations {
      invokers[invocation.callee].push(Site { script, at: invocation.after - 1 })
    }
  }

  for script, positions in leading_to(sites, invokers) {
    var control_flow = ControlFlow.new(program[script].listing)
    if control_flow.has_path_between(positions) {
      return Repeat { script: u32(script), action: first.prompt.name }
    }
  }

  none
}

fn first_request(program: Program, actions: ActionSet) -> Request? {
  for code in program {
    for request in code.requests {
      if actions.has(request.action) { return request }
    }
  }

  none
}

// Groups the sites by script, along with every invocation that may lead to one.
fn leading_to(sites: [Site], invokers: [List<Site>]) -> Map<Size, List<Position>> {
  var found = Map<Size, List<Position>>(), pending = copy sites
  while pending.pop() is some(site) {
    if not found.has(site.script) { pending.extend(invokers[site.script]) }
    found.get_or_insert(site.script, []).push(site.at)
  }

  found
}
