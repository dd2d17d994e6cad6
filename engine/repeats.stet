// Checks that no script can reach a one-time action twice. The runtime skips one that a call has
// already issued, and this is why that only ever happens to a call that has lived through an
// upgrade.

import ./bytecode { Bytecode, Position }
import ./flow { Graph }
import ./refusal { Refusal }

// An instruction, in the script at some position of the program.
data Site { script: Size, at: Position }

// The program has to hold every script that its scripts invoke.
pub fn check_one_time_actions(program: Map<Str, read Bytecode>) fails Refusal {
  var graphs = List<Graph>(), actions = Map<Str, List<Site>>()
  var invokers = List.filled(program.size, List<Site>())
  for script in 0..program.size {
    code = program.value_at(script)
    graphs.push(Graph.new(code.listing))
    for request in code.requests {
      if request.prompt.is_repeatable { continue }
      actions.get_or_insert(request.prompt.name, []).push(Site { script, at: request.after - 1 })
    }

    for invocation in code.invocations {
      callee = program.position(invocation.script) else panic("every invocation was checked")
      invokers[callee].push(Site { script, at: invocation.after - 1 })
    }
  }

  for name, sites in actions {
    for script, positions in leading_to(sites, invokers) {
      if graphs[script].has_path_between(positions) {
        fail Refusal { script: program.key_at(script), flaw: :may_repeat(name) }
      }
    }
  }
}

// Groups the sites by script, along with every invocation that may lead to one.
fn leading_to(sites: [Site], invokers: [List<Site>]) -> Map<Size, List<Position>> {
  var found = Map<Size, List<Position>>(), pending = copy sites
  while pending.pop() is some(site) {
    if not found.has(site.script) { pending.extend(invokers[site.script]) }
    found.get_or_insert(site.script, []).push(site.at)
  }

  found
}
