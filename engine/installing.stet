// Compiles, links and checks scripts, and only then makes them current.

part of library

// What an install will change, once it's known to be valid.
type Staged { codes: List<Code> = [], new_scripts: Fresh = Map(), new_names: Fresh = Map() }

// Makes all of the scripts current, or none of them, and returns those that were new
// or had changed. Call `keep_occupied` before anything is released, to count the frames in the code
// that they replace.
pub fn Library.install(edit self, scripts: [Script]) -> List<ScriptId> fails Refusal {
  claim if fails { identical(self, old self) }
  claim @names.extends(old @names)
  claim if succeeds { @grows_from(old self, result) }
  claim if succeeds {
    every source in scripts { @has_steps_of(source) }
  }

  claim if (old self).has_every_script() { @has_every_script() }

  var staged = @stage(scripts)
  @link(edit staged)
  if not staged.codes.all(code => code.bytecode.is_valid()) {
    panic("the compiler's output is valid")
  }

  (invocation_graph, one_time) = @check_together(staged)

  @invocation_graph = invocation_graph
  @scripts.add_all(staged.new_scripts)
  @names.add_all(staged.new_names)
  @current.grow_to(@scripts.end, no_code)
  @one_time.grow_to(@scripts.end, Frozen.of(ActionSet.new()))
  @is_edited.grow_to(@scripts.end, true)
  for script, actions in one_time { @one_time[script] = actions }

  changed = staged.codes.map(code => code.script)
  spec codes = staged.codes
  for at, code in take staged.codes {
    invariant every each in codes { each.is_linked_by(@scripts) }
    invariant every name: Text {
      if (old self).has_every_script() and @scripts.number_of(name) is some(script) {
        @spelling_at(script) is not none or any later in codes[at..] { later.name == name }
      }
    }

    invariant every source in scripts { @would_have_steps_of(source, codes[at..]) }

    @is_edited[code.script] = true
    @make_current(code)
  }

  changed
}

// Compiles the scripts that differ from their current versions.
fn Library.stage(self, scripts: [Script]) -> Staged fails Refusal {
  claim if succeeds {
    result.new_names.is_empty() and every code in result.codes { code.is_new() }
  }

  // A script is only left as it is if it has just the steps that are installed.
  claim if succeeds { @is_staged(scripts, result) }

  var staged = Staged {}, seen = Set<Str>()
  for at, source in scripts {
    invariant @is_staged(scripts[..at], staged)
    invariant (every done in scripts[..at] { seen.has(done.name) })
      and every code in staged.codes { seen.has(code.name) }

    script = source.name
    if seen.has(script) { fail Refusal { script, flaw: :given_twice } }
    seen.add(script)

    spelling = spelling_of(source.steps)
    if @find(script) is some(id) {
      installed = @code(id)

      // Old code goes on invoking the script, with arguments for the parameters that it knew.
      if not installed.bytecode.has_parameters(source.parameters) {
        fail Refusal { script, flaw: :parameters_changed }
      }

      if installed.spelling == spelling { continue }
    }

    bytecode = compile(source)
    id = @scripts.propose(script, edit staged.new_scripts)
    staged.codes.push(Code {
      name: script,
      script: id,
      spelling: spelling else panic("it compiled"),
      bytecode,
    })
  }

  staged
}

// Gives numbers to the actions and the scripts that the staged code names.
fn Library.link(self, edit staged: Staged) fails Refusal {
  proved require @names.can_add(staged.new_names) and every code in staged.codes { code.is_new() }
  claim if succeeds {
    @names.can_add(staged.new_names) and every code in staged.codes { code.is_new() }
  }

  claim if succeeds {
    every code in staged.codes { @are_proposed(code.bytecode.requests, staged.new_names) }
  }

  claim if succeeds {
    every code in staged.codes { @are_resolved(code.bytecode.invocations, staged.new_scripts) }
  }

  claim if succeeds { staged.has_same_scripts(old staged) }

  var parameter_counts = Map<ScriptId, Size>()
  for code in staged.codes {
    parameter_counts[code.script] = code.bytecode.parameter_count
  }

  for at, edit code in staged.codes {
    invariant every done in staged.codes[..at] {
      @are_proposed(done.bytecode.requests, staged.new_names)
        and @are_resolved(done.bytecode.invocations, staged.new_scripts)
    }

    spec compiled = code.bytecode
    @number_actions(edit code.bytecode.requests, edit staged.new_names)
    script = code.name
    for index, edit invocation in code.bytecode.invocations {
      invariant @are_resolved(code.bytecode.invocations[..index], staged.new_scripts)

      name = invocation.script
      callee = @scripts.number_with(name, staged.new_scripts)
        else fail Refusal { script, flaw: :unknown_script(name) }
      count = parameter_counts.get(callee) else @code(@current[callee]).bytecode.parameter_count
      if invocation.arguments.size != count {
        fail Refusal { script, flaw: :wrong_argument_count(name) }
      }

      invocation.callee = callee
    }

    proof keeps_needs(code.bytecode, compiled)
  }
}

fn Library.number_actions(self, edit requests: [Request], edit new_names: Fresh) {
  proved require @names.can_add(new_names)
  claim @names.can_add(new_names) and @are_proposed(requests, new_names)
  claim every text, name in old new_names { new_names.get(text) == name }
  claim every at, request in requests {
    identical(request, Request { ..old requests[at], action: request.action })
  }

  for at, edit request in requests {
    invariant @names.can_add(new_names) and @are_proposed(requests[..at], new_names)

    request.action = @names.propose(request.prompt, edit new_names)
  }
}

spec fn Library.are_proposed(self, requests: [Request], new_names: Fresh) -> Bool {
  every request in requests {
    name_in(request.action)
        == (@names.number_of(request.prompt.name) else new_names.get(request.prompt.name))
      and is_one_time(request.action) == not request.prompt.is_repeatable
  }
}

spec fn Library.are_resolved(self, invocations: [Invocation], new_scripts: Fresh) -> Bool {
  every invocation in invocations {
    @scripts.number_with(invocation.script, new_scripts) == invocation.callee
  }
}

// Checks the program that the staged scripts would make with those that they don't replace.
fn Library.check_together(self, staged: Staged) -> (InvocationGraph, Map<ScriptId, OneTime>)
    fails Refusal {
  var program = bytecode_of(@current, @codes)
  for code in staged.codes {
    if code.script == program.size {
      program.push(code.bytecode)
    } else {
      program[code.script] = code.bytecode
    }
  }

  var is_edited = List.filled(program.size, false)
  for code in staged.codes { is_edited[code.script] = true }
  invocation_graph = InvocationGraph.new(program)
  one_time = check_one_time_actions(program, invocation_graph, is_edited, @one_time) catch repeat {
    script = if staged.codes.first_where(code => code.script == repeat.script) is some(code) {
      code.name[..]
    } else {
      @name_of(repeat.script)
    }

    fail Refusal { script, flaw: :may_repeat(repeat.action) }
  }

  (invocation_graph, one_time)
}

// The version that this replaces, if there is one, becomes old.
fn Library.make_current(edit self, take code: Code) {
  proved require code.bytecode.is_valid()
    and has_true_needs(code.bytecode)
    and code.is_numbered_by(@names)
    and code.is_linked_by(@scripts)
  proved require not code.is_old and code.compared_with is none and code.step_actions is none
  claim @grows_from(old self, [code.script]) and identical(@scripts, old @scripts)
  claim @spelling_at(old code.script) == old code.spelling
  claim every script: ScriptId {
    script == old code.script or @spelling_at(script) == (old self).spelling_at(script)
  }

  id = @vacant.pop() else {
    @codes.push(none)
    @executables.push(Executable {})
    @frame_counts.push(0)
    u32(@codes.size - 1)
  }

  replaced_id = replace(edit @current[code.script], id)
  if replaced_id != no_code {
    edit replaced = @codes[replaced_id] else panic("current code isn't freed")
    replaced.is_old = true
    replaced.spelling = []
    (@executables[replaced_id], replaced.starts) = replaced.bytecode.as_old(replaced.script)
    code.version = replaced.version + 1
  }

  (@executables[id], code.starts) = code.bytecode.as_current(code.script)
  @codes[id] = code
}
