// The current version of every script, and which of them invoke which.

import graph { Components, Graph }
import ./bytecode { Bytecode, ScriptId }

// Has an entry for each ScriptId. Any invocation enters one of these.
pub type Program = [read Bytecode]

// Scripts that could invoke each other make a group. It comes after the groups that it invokes.
pub type CallGraph { invokes: Graph, groups: Components }

pub fn CallGraph.new(program: Program) -> CallGraph {
  invokes = Graph.filled_by(program.size, (edit edges, script) => {
    for invocation in program[script].invocations { edges.add(invocation.callee) }
  })

  CallGraph { groups: invokes.strongly_connected_components(), invokes }
}

// Brings up to date something that's worked out for each script from its code and from the scripts
// that it invokes. `redo` is given each group that has an edited script, or invokes one that came
// out differently, and marks those of its members that do. Returns all the marks.
pub fn CallGraph.revise<E>(
  self,
  is_edited: [Bool],
  redo: fn([ScriptId], edit [Bool]) fails E,
) -> List<Bool> fails E {
  var differs = List.filled(is_edited.size, false)
  for group in 0..@groups.count {
    members = @groups.members(group)
    is_affected = members.any(script => {
      is_edited[script] or @invokes.successors(script).any(callee => differs[callee])
    })

    if is_affected { redo(members, edit differs) }
  }

  differs
}
