// Checks that no script can reach a one-time action twice. The runtime skips one that a call has
// already issued, and this is why that only ever happens to a call that has lived through an
// upgrade.

import ./action_set { ActionSet }
import ./actions { is_one_time }
import ./bytecode { Bytecode, Position, ScriptId }
import ./flow { Graph }
import ./program { CallGraph, Program }

// The one-time actions of a script and of all that it invokes, whether or not it can get to them.
pub type OneTime = Frozen<ActionSet>

// The script could reach the action with this name twice.
pub data Repeat { script: ScriptId, action: Text }

// `known` is from before the edited scripts were changed or added, when the program passed. Only
// they are checked, along with those that invoke a script whose one-time actions have changed.
// Returns new entries for `known`.
pub fn check_one_time_actions(
  program: Program,
  calls: CallGraph,
  is_edited: [Bool],
  known: [OneTime],
) -> Map<ScriptId, OneTime> fails Repeat {
  var changes = Map<ScriptId, OneTime>(), differs = List.filled(is_edited.size, false)
  for group in 0..calls.group_count() {
    members = calls.affected(group, is_edited, differs) else continue
    var found = ActionSet.new()
    for script in members { changes[script] = Frozen.of(found) }
    for script in members {
      for request in program[script].requests {
        if is_one_time(request.action) { found.add(request.action) }
      }

      for invocation in program[script].invocations {
        found.add_all(changes.get(invocation.callee) else known[invocation.callee])
      }
    }

    shared = Frozen.of(found)
    for script in members {
      changes[script] = shared
      differs[script] = script >= known.size or known[script] != shared
    }

    if members.any(script => has_repeat(program[script], changes, known)) {
      fail first_repeat(program) else panic("the two searches agree")
    }
  }

  changes
}

// Carries forward the one-time actions that could come before each instruction.
fn has_repeat(code: Bytecode, changes: Map<ScriptId, OneTime>, known: [OneTime]) -> Bool {
  var by_jumps = List.filled(code.listing.size, ActionSet.new())
  loop {
    var before = ActionSet.new(), is_settled = true
    for at, op in code.listing {
      before.add_all(by_jumps[at])
      if op is :act(index) and is_one_time(code.requests[index].action) {
        if before.has(code.requests[index].action) { return true }
        before.add(code.requests[index].action)
      } else if op is :invoke(index) {
        callee = code.invocations[index].callee
        actions = changes.get(callee) else known[callee]
        if before.has_any(actions) { return true }
        before.add_all(actions)
      } else if op.target() is some(target) and not by_jumps[target].has_all(before) {
        by_jumps[target].add_all(before)
        if target <= at { is_settled = false }
      }

      if not op.falls_through() { before.clear() }
    }

    if is_settled { return false }
  }
}

// An instruction, in the script at some position of the program.
data Site { script: Size, at: Position }

// Searches the whole program, one action at a time. That's slow, so it only names the culprit.
fn first_repeat(program: Program) -> Repeat? {
  var graphs = List<Graph>(), actions = Map<Str, List<Site>>()
  var invokers = List.filled(program.size, List<Site>())
  for script, code in program {
    graphs.push(Graph.new(code.listing))
    for request in code.requests {
      if request.prompt.is_repeatable { continue }
      actions.get_or_insert(request.prompt.name, []).push(Site { script, at: request.after - 1 })
    }

    for invocation in code.invocations {
      invokers[invocation.callee].push(Site { script, at: invocation.after - 1 })
    }
  }

  for name, sites in actions {
    for script, positions in leading_to(sites, invokers) {
      if graphs[script].has_path_between(positions) {
        return Repeat { script: u32(script), action: name }
      }
    }
  }

  none
}

// Groups the sites by script, along with every invocation that may lead to one.
fn leading_to(sites: [Site], invokers: [List<Site>]) -> Map<Size, List<Position>> {
  var found = Map<Size, List<Position>>(), pending = copy sites
  while pending.pop() is some(site) {
    if not found.has(site.script) { pending.extend(invokers[site.script]) }
    found.get_or_insert(site.script, []).push(site.at)
  }

  found
}
