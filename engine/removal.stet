// Takes scripts out of a library, once nothing needs them.

part of library

// Removes all of the scripts, or none of them. `occupied` has the positions that frames are at, for
// each code.
pub fn Library.remove(edit self, names: Set<Text>, occupied: [BitSet]) fails RemovalRefusal {
  proved require @has_every_script() and occupied.size == @codes.size
  claim if fails { identical(self, old self) }
  claim @has_every_script() and @is_part_of(old self) and @has_same_old_code(old self)
  claim if succeeds {
    every id, entry in old @codes {
      if entry is some(code) { (@codes[id] is none) == names.has(code.name) }
    }
  }

  claim if succeeds {
    every name: Text {
      identical(@named(name), if names.has(name) { none } else { (old self).named(name) })
    }
  }

  claim every id, positions in occupied {
    positions.is_empty() or identical(@codes[id], old @codes[id])
  }

  claim (fails RemovalRefusal { reason: :not_installed, .. })
    == any name in names { (old self).named(name) is none }
  claim if fails RemovalRefusal { script, reason: :invoked_by(invoker) } {
    @is_reason_to_stay(script, invoker, names)
  }

  if @first_unknown(names) is some(script) {
    fail RemovalRefusal { script, reason: :not_installed }
  }

  if @first_invoked(names) is some((script, invoker)) {
    fail RemovalRefusal { script, reason: :invoked_by(invoker) }
  }

  if @first_in_use(names, occupied) is some(script) {
    fail RemovalRefusal { script, reason: :in_use }
  }

  for name in names {
    invariant identical(@scripts, old @scripts)
      and @is_part_of(old self)
      and @has_same_old_code(old self)
    invariant every id, entry in old @codes {
      if entry is some(code) {
        (@codes[id] is none) == (names.has(code.name) and not _rest.has(code.name))
      }
    }

    @drop_script(@scripts.number_of(name) else panic("it's installed"))
  }

  @scripts.remove_all(names, @removed_callees())
  @invocation_graph = InvocationGraph.new(bytecode_of(@current, @codes))
}

fn Library.first_unknown(self, names: Set<Text>) -> Text? {
  claim (result is none) == every name in names { @scripts.number_of(name) is not none }

  names.keys().filter(name => @scripts.number_of(name) is none).min()
}

// Finds one that's invoked by the current version of a script that's staying, and that script.
fn Library.first_invoked(self, names: Set<Text>) -> (Text, Text)? {
  claim if result is some((script, invoker)) { @is_reason_to_stay(script, invoker, names) }

  claim if result is none {
    every entry in @codes { may_stay(entry, names) }
  }

  var found = List<(Text, Text)>()
  for id, entry in @codes {
    invariant not found.is_empty() or every done in @codes[..id] { may_stay(done, names) }
    invariant every pair in found { @is_reason_to_stay(pair.0, pair.1, names) }

    code = entry else continue
    if code.is_old or names.has(code.name) { continue }
    for invocation in code.bytecode.invocations {
      if names.has(invocation.script) { found.push((invocation.script, code.name)) }
    }
  }

  found.min()
}

spec fn Library.is_reason_to_stay(self, script: Str, invoker: Str, names: Set<Text>) -> Bool {
  names.has(script) and not names.has(invoker) and @invokes(invoker, script)
}

spec fn may_stay(entry: Code?, names: Set<Text>) -> Bool {
  if entry is some(code) and not code.is_old and not names.has(code.name) {
    every invocation in code.bytecode.invocations { not names.has(invocation.script) }
  }
}

// Finds one that a frame is in, or has a way to invoke.
fn Library.first_in_use(self, names: Set<Text>, occupied: [BitSet]) -> Text? {
  proved require occupied.size == @codes.size
  claim if result is none {
    every id, entry in @codes {
      if entry is some(code) and names.has(code.name) {
        not code.is_old and occupied[id].is_empty()
      }
    }
  }

  var found = List<Text>()
  for id, entry in @codes {
    code = entry else continue
    if not code.is_old and occupied[id].is_empty() { continue }
    if names.has(code.name) { found.push(code.name) }
    found += invoked_ahead(code.bytecode, occupied[id], names)
  }

  found.min()
}

// Lists those of the scripts that some way from the positions invokes. A way goes on past a script
// that can't finish, since an upgrade may yet let it.
fn invoked_ahead(code: Bytecode, positions: BitSet, names: Set<Text>) -> List<Text> {
  invocations = code.invocations.filter(invocation => names.has(invocation.script))
  if invocations.is_empty() { return [] }
  is_ahead =
    ways_through(code).descendants(List.filled_by(code.listing.size, at => positions.has(at)))
  invocations
    .filter(invocation => is_ahead[invocation.after - 1])
    .map(invocation => invocation.script)
}

fn Library.drop_script(edit self, script: ScriptId) {
  proved require @current_version(script) is not none and not @has_old_version(script)
  claim identical(@scripts, old @scripts) and @is_part_of(old self) and @has_same_old_code(old self)
  claim every id, entry in old @codes {
    if entry is some(code) { (@codes[id] is none) == (code.script == script) }
  }

  @free(@current[script])
  @one_time[script] = Frozen.of(ActionSet.new())
  @is_edited[script] = false
}

// Lists the removed scripts that old code has a step to invoke. No frame has a way to those steps.
fn Library.removed_callees(self) -> BitSet {
  var found = BitSet.new()
  for entry in @codes {
    code = entry else continue
    if not code.is_old { continue }
    for invocation in code.bytecode.invocations {
      if @current[invocation.callee] == no_code { found.add(invocation.callee) }
    }
  }

  found
}

// Those steps still count what the scripts could issue, which no code may have any more.
fn Library.add_removed_names_to(self, edit found: BitSet) {
  claim every name: Name {
    if (old found).has(name) { found.has(name) }
  }

  for script in @removed_callees().iter() {
    for action in @prospects[script].reach.list() { found.add(name_in(action)) }
  }
}
