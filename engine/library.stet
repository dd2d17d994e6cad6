// Holds the code of every installed script.

import ../script { Script }
import ./bytecode { Bytecode }
import ./compiler { compile }
import ./refusal { Refusal }

// Stands for a script's name, whichever version is current.
pub type ScriptId = u32

// Stands for one version of a script.
pub type CodeId = u32

pub data Code {
  source: Script,
  bytecode: Bytecode,

  // The script that each of the bytecode's invocations enters.
  callees: List<ScriptId>,
}

pub type Library {
  codes: List<Code> = [],

  // A script's id is its position here, so nothing is ever removed.
  current: Map<Text, CodeId> = Map(),
}

pub fn Library.new() -> Library { Library {} }
pub fn Library.code(self, id: CodeId) -> read Code { @codes[id] }
pub fn Library.find(self, name: Str) -> CodeId? { try @current.get(name) }
pub fn Library.current_of(self, script: ScriptId) -> CodeId { @current.value_at(script) }

// Installs all of the scripts, or none of them.
pub fn Library.install(edit self, scripts: [Script]) fails Refusal {
  var staged = Map<Text, Code>()
  for source in scripts {
    if staged.has(source.name) { fail Refusal { script: source.name, flaw: :given_twice } }
    staged[source.name] = Code { source, bytecode: compile(source), callees: [] }
  }

  for _, code in staged { @check_invocations(code, staged) }

  first = @codes.size
  for (name, code) in staged.into_list() {
    @current[name] = u32(@codes.size)
    @codes.push(code)
  }

  for edit code in @codes[first..] {
    code.callees = code.bytecode.invocations.map(invocation => {
      u32(@current.position(invocation.script) else panic("every invocation was checked"))
    })
  }
}

fn Library.check_invocations(self, code: Code, staged: Map<Text, Code>) fails Refusal {
  script = code.source.name
  for invocation in code.bytecode.invocations {
    name = invocation.script
    callee = staged.get(name) else fail Refusal { script, flaw: :unknown_script(name) }
    if invocation.arguments.size != callee.source.parameters.size {
      fail Refusal { script, flaw: :wrong_argument_count(name) }
    }
  }
}
