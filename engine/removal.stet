// Takes scripts out of a library, once nothing needs them.

part of library

// Removes all of the scripts, or none of them. `occupied` has the positions that frames are at, for
// each code.
pub fn Library.remove(edit self, names: Set<Text>, occupied: [BitSet]) fails RemovalRefusal {
  if @first_unknown(names) is some(script) {
    fail RemovalRefusal { script, reason: :not_installed }
  }

  if @first_invoked(names) is some((script, invoker)) {
    fail RemovalRefusal { script, reason: :invoked_by(invoker) }
  }

  if @first_in_use(names, occupied) is some(script) {
    fail RemovalRefusal { script, reason: :in_use }
  }

  for name in names {
    @drop_script(@scripts.id_of(name) else panic("it's installed"))
  }

  @scripts.remove_all(names, @removed_callees())
  @calls = CallGraph.new(bytecode_of(@current, @codes))
}

fn Library.first_unknown(self, names: Set<Text>) -> Text? {
  names.keys().filter(name => @scripts.id_of(name) is none).min()
}

// Finds one that's invoked by the current version of a script that's staying, and that script.
fn Library.first_invoked(self, names: Set<Text>) -> (Text, Text)? {
  var found = List<(Text, Text)>()
  for entry in @codes {
    code = entry else continue
    if code.is_old or names.has(code.name) { continue }
    for invocation in code.bytecode.invocations {
      if names.has(invocation.script) { found.push((invocation.script, code.name)) }
    }
  }

  found.min()
}

// Finds one that a frame is in, or has a way to invoke.
fn Library.first_in_use(self, names: Set<Text>, occupied: [BitSet]) -> Text? {
  var found = List<Text>()
  for id, entry in @codes {
    code = entry else continue
    if not code.is_old and occupied[id].is_empty() { continue }
    if names.has(code.name) { found.push(code.name) }
    found += invoked_ahead(code.bytecode, occupied[id], names)
  }

  found.min()
}

// Lists those of the scripts that some way from the positions invokes. A way goes on past a script
// that can't finish, since an upgrade may yet let it.
fn invoked_ahead(code: Bytecode, positions: BitSet, names: Set<Text>) -> List<Text> {
  invocations = code.invocations.filter(invocation => names.has(invocation.script))
  if invocations.is_empty() { return [] }
  is_ahead =
    ways_through(code).descendants(List.filled_by(code.listing.size, at => positions.has(at)))
  invocations
    .filter(invocation => is_ahead[invocation.after - 1])
    .map(invocation => invocation.script)
}

fn Library.drop_script(edit self, script: ScriptId) {
  id = replace(edit @current[script], no_code)
  @codes[id] = none
  @executables[id] = Executable {}
  @vacant.push(id)
  @one_time[script] = Frozen.of(ActionSet.new())
  @is_edited[script] = false
}

// Lists the removed scripts that old code has a step to invoke. No frame has a way to those steps.
fn Library.removed_callees(self) -> BitSet {
  var found = BitSet.new()
  for entry in @codes {
    code = entry else continue
    if not code.is_old { continue }
    for invocation in code.bytecode.invocations {
      if @current[invocation.callee] == no_code { found.add(invocation.callee) }
    }
  }

  found
}

// Those steps still count what the scripts could issue, which no code may have any more.
fn Library.add_removed_names_to(self, edit found: BitSet) {
  for script in @removed_callees().iter() {
    for action in @prospects[script].reach.list() { found.add(name_in(action)) }
  }
}
