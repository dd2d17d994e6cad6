// The terms that claims use of a library. None of this is built.

part of library

pub spec fn Library.loaded(self, id: Int) -> Code? { try @codes.get(id) }

// Whether any step of some code, or of its script's current version, could issue an action.
pub spec fn Library.could_issue(self, id: CodeId, action: Marked) -> Bool {
  code = @loaded(id) else return false
  has_step_for(code.bytecode, action, @prospects)
    or (@current_version(code.script) is some(current)
      and has_step_for(current.bytecode, action, @prospects))
}

pub spec fn Library.current_version(self, script: ScriptId) -> Code? {
  @loaded(try @current.get(script))
}

pub spec fn Library.is_old(self, id: Int) -> Bool {
  @codes.get(id) is some(some(code)) and code.is_old
}

pub spec fn Library.is_old_version(self, id: Int, script: Str, version: Int) -> Bool {
  @loaded(id) is some(code) and code.is_old and code.name == script and code.version == version
}

spec fn Library.has_old_version(self, script: ScriptId) -> Bool {
  any entry in @codes {
    entry is some(code) and code.is_old and code.script == script
  }
}

// Whether all the old code has been compared with today's versions, and what could hold its frames
// back is known.
pub spec fn Library.is_compared(self) -> Bool {
  (every id in 0..@codes.size { @is_compared_at(id) })
    and (@has_step_actions() or not @reopens_actions())
}

spec fn Library.reopens_actions(self) -> Bool {
  any entry in @codes {
    entry is some(code) and code.is_old and code.plan.reopens_actions
  }
}

pub spec fn Library.has_step_actions(self) -> Bool {
  every entry in @codes {
    if entry is some(code) { code.step_actions is not none }
  }
}

spec fn Library.is_compared_at(self, id: Int) -> Bool {
  if @codes.get(id) is some(some(code)) and code.is_old {
    @current.get(code.script) is some(current)
      and @codes.get(current) is some(some(successor))
      and code.compared_with == successor.version
  }
}

pub spec fn Library.frames_in(self, id: Int) -> Int {
  if @is_old(id) { @frame_counts.get(id) else 0 } else { 0 }
}

// Whether nothing has changed but the counts of frames, and that old code may have been freed.
pub spec fn Library.is_left_from(self, before: Library) -> Bool {
  @is_part_of(before)
    and identical(@names, before.names)
    and identical(@scripts, before.scripts)
    and @current == before.current
    and every id, entry in before.codes {
      identical(@codes[id], entry) or (before.is_old(id) and @codes[id] is none)
    }
}

// Whether the code that's left is as it was, and is judged by the same prospects.
pub spec fn Library.is_part_of(self, before: Library) -> Bool {
  identical(@prospects, before.prospects)
    and @codes.size == before.codes.size
    and every id, entry in before.codes { identical(@codes[id], entry) or @codes[id] is none }
}

pub proof fn Library.keeps_issuers(self, before: Library) {
  require @is_part_of(before)
  claim every id: CodeId {
    every action: Marked {
      @loaded(id) is none or @could_issue(id, action) == before.could_issue(id, action)
    }
  }
}

pub spec fn Library.has_same_old_code(self, before: Library) -> Bool {
  @frame_counts == before.frame_counts and every id in 0..before.codes.size {
    if before.is_old(id) { identical(@loaded(id), before.loaded(id)) }
  }
}

// Whether all of this code is just as it was.
pub spec fn Library.has_same(self, before: Library, codes: [CodeId]) -> Bool {
  every id in codes { identical(@loaded(id), before.loaded(id)) }
}

// How many frames are counted as being in some old code, besides a call's that are in `codes`.
pub spec fn Library.frames_besides(self, codes: [CodeId], id: CodeId) -> Int {
  if @is_old(id) { @frames_in(id) - codes.count_of(id) } else { 0 }
}

// Whether old code is ready to be judged, and is counted as having some frames, and at least these.
pub spec fn Library.covers(self, codes: [CodeId]) -> Bool {
  @is_compared() and every id: CodeId {
    @frames_besides(codes, id) >= 0 and (@frames_in(id) > 0 or not @is_old(id))
  }
}

// Whether a call that `had` frames in some code and now `has` others has entered no old code, and
// the counts have fallen by just the frames that left it.
pub spec fn Library.has_released(self, before: Library, had: [CodeId], has: [CodeId]) -> Bool {
  @is_left_from(before)
    and (every depth, id in has { had.get(depth) == id or not @is_old(id) })
    and every id: CodeId { @frames_besides(has, id) == before.frames_besides(had, id) }
}

// Whether no code has been freed or changed, except that the changed scripts' may have become old.
pub spec fn Library.grows_from(self, before: Library, changed: [ScriptId]) -> Bool {
  every id, entry in before.codes {
    if entry is some(code) {
      @loaded(id) is some(now)
        and identical(now.bytecode, code.bytecode)
        and now.script == code.script
        and ((now.is_old == code.is_old and now.starts == code.starts)
          or (now.is_old and changed.has(code.script)))
    }
  }
}

pub spec fn Library.script_of(self, id: CodeId) -> ScriptId { @loaded(id)?.script else 0 }

// Whether the code is in memory, and a frame with this many cells could be at this place in it.
pub spec fn Library.has_place(self, id: CodeId, place: Place, cell_count: Int) -> Bool {
  @loaded(id) is some(code)
    and place.position < code.starts.size
    and cell_count >= code.bytecode.frame_size
    and (place.awaited == zero_slot or code.bytecode.is_variable(place.awaited))
}

// Whether it would also carry on at the instruction for its position.
pub spec fn Library.can_resume(self, id: CodeId, place: Place, cell_count: Int) -> Bool {
  @has_place(id, place, cell_count)
    and @loaded(id) is some(code)
    and code.starts.get(place.position) == place.next
}

pub spec fn Library.can_run(self, frame: Frame) -> Bool {
  @can_resume(frame.code, frame.place, frame.cells.size())
}

// Code gets new instructions when it becomes old, and its frames catch up as they're judged.
pub spec fn Library.can_judge(self, frame: Frame) -> Bool {
  @can_run(frame)
    or (@is_old(frame.code) and @has_place(frame.code, frame.place, frame.cells.size()))
}

pub proof fn Library.has_prompt(self, id: CodeId, index: u32) {
  claim if @loaded(id) is some(code) and code.bytecode.requests.get(index) is some(request) {
    @executables[id].prompts.get(index) is some(prompt)
      and @names.stands_for(request.action, prompt)
  }
}

pub spec fn Library.has_steps_of(self, source: Script) -> Bool {
  @scripts.number_of(source.name) is some(script)
    and @spelling_at(script) is some(spelling)
    and spells(spelling, source.steps)
}

// The current version of the script that's installed under a name.
pub spec fn Library.named(self, name: Str) -> Code? {
  @current_version(try @scripts.number_of(name))
}

// Whether each script's name has its code. That's only false partway through a change.
pub spec fn Library.has_every_script(self) -> Bool {
  every name: Text {
    if @scripts.number_of(name) is some(script) { @spelling_at(script) is not none }
  }
}

// Whether any step of a script's current version invokes another.
pub spec fn Library.invokes(self, invoker: Str, callee: Str) -> Bool {
  @named(invoker) is some(code)
    and any invocation in code.bytecode.invocations { invocation.script == callee }
}

pub spec fn Library.has_same_current(self, before: Library) -> Bool {
  identical(@scripts, before.scripts)
    and every script: Int { @spelling_at(script) == before.spelling_at(script) }
}

spec fn Library.spelling_at(self, script: Int) -> List<u8>? {
  (try @loaded(try @current.get(script))).spelling
}

// Whether it would, once these codes had been made current.
spec fn Library.would_have_steps_of(self, source: Script, codes: [Code]) -> Bool {
  (@has_steps_of(source) or any code in codes { code.name == source.name })
    and every code in codes {
      code.name != source.name or spells(code.spelling, source.steps)
    }
}

spec fn Library.is_staged(self, scripts: [Script], staged: Staged) -> Bool {
  (every source in scripts { @would_have_steps_of(source, staged.codes) })
    and (every code in staged.codes {
      @scripts.number_with(code.name, staged.new_scripts) == code.script
    })
    and @scripts.can_add(staged.new_scripts)
    and every name, _ in staged.new_scripts {
      any code in staged.codes { code.name == name }
    }
}

spec fn Staged.has_same_scripts(self, before: Staged) -> Bool {
  identical(@new_scripts, before.new_scripts)
    and @codes.size == before.codes.size
    and every at, code in @codes {
      identical(code, Code { ..before.codes[at], bytecode: code.bytecode })
    }
}

spec fn Code.is_new(self) -> Bool {
  not @is_old and @compared_with is none and @step_actions is none and has_true_needs(@bytecode)
}

// Whether some old code's plan is the one for this version and these prospects.
spec fn Code.is_compared_with(self, successor: Code, prospects: [Prospect]) -> Bool {
  @plan.is_between(@bytecode, successor.bytecode) and every index, entry in @plan.routes {
    if entry is some(route) {
      is_reopened_at(route.reopened, index, @bytecode, successor.bytecode, prospects)
    }
  }
}

spec fn Code.has_true_step_actions(self, prospects: [Prospect]) -> Bool {
  if @step_actions is some(actions) { are_step_actions(actions, @bytecode, prospects) }
}

spec fn is_same_but_for_step_actions(entry: Code?, before: Code?) -> Bool {
  code = entry else return before is none
  before is some(was) and identical(code, Code { ..was, step_actions: code.step_actions })
}

spec fn Code.is_unaffected(
  self,
  successor: Code,
  prospects: [Prospect],
  before: [Prospect],
) -> Bool {
  reach_nodes_of(@bytecode, prospects) == reach_nodes_of(@bytecode, before)
    and reach_nodes_of(successor.bytecode, prospects) == reach_nodes_of(successor.bytecode, before)
}
