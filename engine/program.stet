// The current version of every script, and which of them invoke which.

import graph { Components, Graph }
import ./bytecode { Bytecode, ScriptId }

// Has an entry for each ScriptId. Any invocation enters one of these.
pub type Program = [read Bytecode]

// Scripts that could invoke each other make a group. It comes after the groups that it invokes.
pub type InvocationGraph { invokes: Graph, groups: Components }

pub fn InvocationGraph.new(program: Program) -> InvocationGraph {
  invokes = Graph.filled_by(program.size, (edit edges, script) => {
    for invocation in program[script].invocations { edges.add(invocation.callee) }
  })

  InvocationGraph { groups: invokes.strongly_connected_components(), invokes }
}

pub fn InvocationGraph.group_count(self) -> Size { @groups.count }

// For bringing up to date something that's worked out for each script from its code and from the
// scripts that it invokes, a group at a time. Returns the members of a group that has an edited
// script, or that invokes one that came out differently.
pub fn InvocationGraph.affected(
  self,
  group: Size,
  is_edited: [Bool],
  differs: [Bool],
) -> [ScriptId]? {
  from self

  members = @groups.members(group)
  is_affected = members.any(script => {
    is_edited[script] or @invokes.successors(script).any(callee => differs[callee])
  })

  if is_affected { members } else { none }
}
