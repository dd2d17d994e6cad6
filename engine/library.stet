// Holds the current version of every script, and each old version that a frame is still in.

part library_rules, removal

import bitset { BitSet }
import ../script { Script }
import ./action_set { ActionSet }
import ./actions { Fresh, Marked, Name, Names, is_one_time, name_in }
import ./bytecode {
  Bytecode, Executable, Invocation, Position, Request, ScriptId, Starts, zero_slot,
}
import ./compiler { compile }
import ./frames { Frame, Place }
import ./liveness { has_true_needs, keeps_needs }
import ./misses { ways_through }
import ./moves { Hitch, Obstacle, Plan }
import ./outlook {
  Prospect, has_step_for, actions_of_steps, are_step_actions, is_reopened_at, keeps_ways, ways_of,
  rank_names, reopened_at_checkpoints, revise_prospects,
}
import ./program { CallGraph }
import ./refusal { Refusal, RemovalRefusal }
import ./repeats { OneTime, check_one_time_actions }
import ./roster { Roster }
import ./shared_set { Algebra, SharedSet }
import ./source { spelling_of, spells }

// Stands for one version of a script. It's reused once that version is freed.
pub type CodeId = u32

// A removed script's current version. This entry is always empty, and its frame has no room, so an
// invocation that tried to enter it would panic without needing a test of its own.
const no_code: CodeId = 0

// Takes a removed script's place in the program.
const no_bytecode = Bytecode {}

pub data Code {
  name: Text,
  script: ScriptId,
  version: Int = 1,

  // What an upgrade's script is compared with, while this is current.
  spelling: List<u8>,

  bytecode: Bytecode,
  starts: Starts = [],
  is_old: Bool = false,

  // For old code, how its frames move, and the version that they'd move to.
  plan: Plan = Plan.empty(),
  compared_with: Int? = none,

  // What its steps could issue, if that has been worked out for today's prospects.
  step_actions: SharedSet? = none,
}

pub type Library {
  pub readonly codes: List<Code?> = [none],
  pub readonly executables: List<Executable> = [Executable {}],  // One for each of those.
  vacant: List<CodeId> = [],

  // How many frames are in each old code. Nothing enters it, so this only falls. Current code's
  // frames aren't counted, since every invocation would pay for that.
  frame_counts: List<Size> = [0],

  scripts: Roster = Roster.new(),

  // These have an entry for each script.
  current: List<CodeId> = [],
  one_time: List<OneTime> = [],

  calls: CallGraph = CallGraph.new([]),
  pub readonly names: Names = Names.new(),

  // These are only up to date while there's old code, since their one use is to hold back its
  // frames. `is_edited` marks the scripts that they have yet to catch up with. A removed script
  // keeps its last prospect, so that old code which invokes it is judged as it was.
  pub readonly prospects: List<Prospect> = [],
  pub readonly ranks: List<u32> = [],
  is_edited: List<Bool> = [],
}
  claim @executables.size == @frame_counts.size == @codes.size and @codes.size <= 1 << 32
  claim every id, entry in @codes {
    if entry is some(code) {
      code.is_run_by(@executables[id])
    } else {
      @executables[id].ops == [] and @executables[id].frame_size == 0
    }
  }
  claim @codes.get(no_code) is some(none) and not @vacant.has(no_code)
  // An action's name keeps its number while any code has it.
  claim every entry in @codes {
    if entry is some(code) { code.is_numbered_by(@names) }
  }
  // Each script has one current version, and a removed one has no versions at all.
  claim every script, id in @current {
    id == no_code
      or (@codes.get(id) is some(some(code)) and code.script == script and not code.is_old)
  }
  claim every id, entry in @codes {
    if entry is some(code) {
      code.script < @current.size
        and @current[code.script] != no_code
        and (code.is_old or @current[code.script] == id)
    }
  }
  // No current script invokes one that isn't installed.
  claim every entry in @codes {
    if entry is some(code) { code.is_linked_by(@scripts) }
  }
  // What's marked as having been worked out for the current version is right for it.
  claim every entry in @codes {
    if entry is some(code) and code.compared_with is some(version) {
      code.is_old
        and @current.get(code.script) is some(id)
        and @codes.get(id) is some(some(successor))
        and version <= successor.version
        and code.plan.applies_to(code.bytecode)
        and (version < successor.version or code.is_compared_with(successor, @prospects))
    }
  }
  // What's kept of the actions in some code's steps is never stale.
  claim every entry in @codes {
    if entry is some(code) { code.has_true_step_actions(@prospects) }
  }
  // Nothing else changes which steps are current.
  claim every pub method except [install, remove] { @has_same_current(old self) }
  // An id is only reused once its code is freed.
  claim every j, id in @vacant {
    @codes.get(id) is some(none) and every i in 0..j { @vacant[i] != id }
  }

// What an install will change, once it's known to be valid.
type Staged { codes: List<Code> = [], new_scripts: Set<Text> = Set(), new_names: Fresh = Map() }

pub fn Library.new() -> Library { Library {} }

pub fn Library.code(self, id: CodeId) -> read Code { code_in(@codes, id) }

inline fn code_in(codes: [Code?], id: CodeId) -> read Code {
  codes[id] else panic("code isn't freed while it's current or a frame is in it")
}

pub inline fn Library.executable(self, id: CodeId) -> read Executable { @executables[id] }

pub fn Library.find(self, name: Str) -> CodeId? {
  id = @current[try @scripts.id_of(name)]
  if id == no_code { panic("a script has code while it has a name") }
  id
}

pub fn Library.name_of(self, script: ScriptId) -> Str { @code(@current[script]).name }
pub fn Library.current_of(self, script: ScriptId) -> CodeId { @current[script] }

// The current version of the script that some code is a version of.
pub fn Library.successor_of(self, id: CodeId) -> CodeId { @current[@executables[id].script] }

// What the steps of some code could issue.
pub fn Library.step_actions_of(self, id: CodeId) -> read SharedSet {
  proved require @has_step_actions() and @loaded(id) is not none
  claim @loaded(id) is some(code) and are_step_actions(result, code.bytecode, @prospects)

  @code(id).step_actions else panic("they're worked out when versions are compared")
}

// Looks up the name in what's holding a frame on some old code.
pub fn Library.describe(self, hitch: Hitch, id: CodeId) -> Obstacle {
  match hitch {
    :between_checkpoints => :between_checkpoints
    :checkpoint_gone(index) => :checkpoint_gone(@code(id).bytecode.checkpoints.key_at(index))
    :no_value(slot) => :no_value(@code(@successor_of(id)).bytecode.name_of(slot))
    :would_repeat(name) => :would_repeat(@names.text_of(name))
  }
}

// Makes all of the scripts current, or none of them, and returns those that were new
// or had changed. Call `keep_occupied` before anything is released, to count the frames in the code
// that they replace.
pub fn Library.install(edit self, scripts: [Script]) -> List<ScriptId> fails Refusal {
  claim if fails { identical(self, old self) }
  claim @names.extends(old @names)
  claim if succeeds { @grows_from(old self, result) }
  claim if succeeds {
    every source in scripts { @has_steps_of(source) }
  }

  claim if (old self).has_every_script() { @has_every_script() }

  var staged = @stage(scripts)
  @link(edit staged)
  if not staged.codes.all(code => code.bytecode.is_valid()) {
    panic("the compiler's output is valid")
  }

  (calls, one_time) = @check_together(staged)

  @calls = calls
  @scripts.add_all(staged.new_scripts)
  @names.add_all(staged.new_names)
  @current.grow_to(@scripts.end, no_code)
  @one_time.grow_to(@scripts.end, Frozen.of(ActionSet.new()))
  @is_edited.grow_to(@scripts.end, true)
  for script, actions in one_time { @one_time[script] = actions }

  changed = staged.codes.map(code => code.script)
  spec codes = staged.codes
  for at, code in take staged.codes {
    invariant every each in codes { each.is_linked_by(@scripts) }
    invariant every name: Text {
      if (old self).has_every_script() and @scripts.id_of(name) is some(script) {
        @spelling_at(script) is not none or any later in codes[at..] { later.name == name }
      }
    }

    invariant every source in scripts { @would_have_steps_of(source, codes[at..]) }

    @is_edited[code.script] = true
    @make_current(code)
  }

  changed
}

// Takes the number of frames in each code, and frees the old code that has none.
pub fn Library.keep_occupied(edit self, frame_counts: [Size]) {
  require frame_counts.size == @codes.size
  claim @is_left_from(old self)
  claim every id, count in frame_counts {
    if (old self).is_old(id) {
      @frames_in(id) == count and (@codes[id] is none) == (count == 0)
    }
  }

  for id, count in frame_counts {
    invariant @is_left_from(old self)
    invariant every later in id..@codes.size { identical(@codes[later], old @codes[later]) }
    invariant every done in 0..id {
      if (old self).is_old(done) {
        @frames_in(done) == frame_counts[done]
          and (@codes[done] is none) == (frame_counts[done] == 0)
      }
    }

    code = @codes[id] else continue
    if not code.is_old { continue }
    @frame_counts[id] = count
    if count == 0 { @free(u32(id)) }
  }
}

// Compares old code with its current version, unless it has been already and nothing that either
// could reach has changed. Call this before any of its frames is judged.
pub fn Library.compare_versions(edit self) {
  claim @is_compared()
  claim identical(@names, old @names)
    and @grows_from(old self, [])
    and @codes.size == old @codes.size

  var old_ids = List<CodeId>()
  for id, entry in @codes {
    if entry is some(code) and code.is_old { old_ids.push(u32(id)) }
  }

  if old_ids.is_empty() { return }
  var algebra = Algebra.new()
  @update_prospects(old_ids, edit algebra)
  for at, id in old_ids {
    invariant every each: CodeId { @is_old(each) == old_ids.has(each) }
    invariant @grows_from(old self, []) and @codes.size == old @codes.size
    invariant every done in old_ids[..at] { @is_compared_at(done) }

    if @code(id).compared_with != @code(@successor_of(id)).version { @compare(id, edit algebra) }
  }

  if old_ids.any(id => @code(id).plan.reopens_actions) {
    @ranks = rank_names(bytecode_of(@current, @codes), @names.end())
    @find_step_actions(edit algebra)
  }
}

// Any code may come to be above a frame that's on old code.
fn Library.find_step_actions(edit self, edit algebra: Algebra) {
  claim identical(self, Library { ..old self, codes: @codes }) and @codes.size == old @codes.size
  claim @has_step_actions()
  claim every id, entry in @codes { is_same_but_for_step_actions(entry, old @codes[id]) }

  for edit entry in @codes {
    edit code = entry else continue
    if code.step_actions is not none { continue }
    actions = actions_of_steps(code.bytecode, @prospects, edit algebra)

    // The start of most scripts leads to every step, so one set can serve for both.
    code.step_actions = algebra.reusing(@prospects[code.script].reach, actions)
  }
}

// Code has to be compared again if either version invokes a script whose prospect has changed.
fn Library.update_prospects(edit self, old_ids: [CodeId], edit algebra: Algebra) {
  proved require every id: CodeId { @is_old(id) == old_ids.has(id) }
  claim @grows_from(old self, [])
    and @codes.size == old @codes.size
    and identical(@names, old @names)
    and @has_same_current(old self)

  differs = revise_prospects(
    bytecode_of(@current, @codes),
    @calls,
    @is_edited,
    edit @prospects,
    edit algebra,
  )
  @is_edited.fill(false)
  forget_step_actions(edit @codes, differs)
  spec codes = @codes

  // The code that still has its step actions only invokes scripts whose prospects are as they were.
  prove every entry in @codes {
    if entry is some(code) { code.has_true_step_actions(@prospects) }
  } by {
    if entry is some(code) and code.step_actions is not none {
      keeps_ways(code.bytecode, @prospects, old @prospects)
    }
  }

  for at, id in old_ids {
    invariant every each, entry in codes {
      identical(@codes[each], entry)
        or (entry is some(code)
          and identical(@codes[each], some(Code { ..code, compared_with: none })))
    }

    invariant every done in old_ids[..at] {
      if @codes[done] is some(code) and code.compared_with is not none {
        @current.get(code.script) is some(current)
          and (old @codes).get(current) is some(some(successor))
          and code.is_unaffected(successor, @prospects, old @prospects)
      }
    }

    from = code_in(@codes, id)
    to = code_in(@codes, @current[from.script])
    is_stale = from.invokes_any(differs) or to.invokes_any(differs)
    proof if not is_stale {
      keeps_ways(from.bytecode, @prospects, old @prospects)
      keeps_ways(to.bytecode, @prospects, old @prospects)
    }

    if is_stale and edit @codes[id] is some(code) { code.compared_with = none }
  }
}

// Drops them from the code that invokes a script whose prospect has changed.
fn forget_step_actions(edit codes: [Code?], differs: [Bool]) {
  claim every id, entry in codes { is_same_but_for_step_actions(entry, old codes[id]) }
  claim every id, entry in codes {
    if entry is some(code) and code.step_actions is not none {
      identical(entry, old codes[id]) and every invocation in code.bytecode.invocations {
        differs.get(invocation.callee) == false
      }
    }
  }

  for edit entry in codes {
    edit code = entry else continue
    if code.step_actions is not none and code.invokes_any(differs) { code.step_actions = none }
  }
}

fn Library.compare(edit self, id: CodeId, edit algebra: Algebra) {
  proved require @is_old(id)
  claim @has_same_current(old self)

  from = @code(id).bytecode
  successor = @code(@successor_of(id))
  reopened = reopened_at_checkpoints(from, successor.bytecode, @prospects, edit algebra)
  plan = Plan.new(from, successor.bytecode, reopened)
  version = successor.version

  edit code = @codes[id] else panic("it was just read")
  code.plan = plan
  code.compared_with = version
}

// Forgets the names of actions that no code has or counts, and that aren't among those given.
pub fn Library.retain_names(edit self, take in_use: BitSet) {
  claim identical(self, Library { ..old self, names: @names })
  claim (old @names).extends(@names)
  claim every text: Text {
    if (old @names).number_of(text) is some(name) and in_use.has(name) {
      @names.number_of(text) == name
    }
  }

  for id, entry in @codes {
    invariant every name: Name {
      if (old in_use).has(name) { in_use.has(name) }
    }

    invariant every done in @codes[..id] {
      if done is some(code) { code.has_names_in(in_use) }
    }

    if entry is some(code) { code.add_names_to(edit in_use) }
  }

  @add_removed_names_to(edit in_use)
  @names.retain(in_use)
}

// Records that a frame has left some code, and frees the code if it's old and that was its last.
pub fn Library.release(edit self, id: CodeId) {
  proved require @loaded(id) is some(code) and (@frames_in(id) > 0 or not code.is_old)
  claim never panics
  claim @is_left_from(old self)
  claim if (old self).is_old(id) {
    @frames_in(id) == (old self).frames_in(id) - 1 and (@codes[id] is none) == (@frames_in(id) == 0)
  }

  claim every other in 0..@codes.size {
    other == id
      or (identical(@codes[other], old @codes[other])
        and @frames_in(other) == (old self).frames_in(other))
  }

  if not @code(id).is_old { return }
  @frame_counts[id] -= 1
  if @frame_counts[id] == 0 { @free(id) }
}

// Compiles the scripts that differ from their current versions.
fn Library.stage(self, scripts: [Script]) -> Staged fails Refusal {
  claim if succeeds {
    result.new_names.is_empty() and every code in result.codes { code.is_new() }
  }

  // A script is only left as it is if it has just the steps that are installed.
  claim if succeeds { @is_staged(scripts, result) }

  var staged = Staged {}, seen = Set<Str>()
  for at, source in scripts {
    invariant @is_staged(scripts[..at], staged)
    invariant (every done in scripts[..at] { seen.has(done.name) })
      and every code in staged.codes { seen.has(code.name) }

    script = source.name
    if seen.has(script) { fail Refusal { script, flaw: :given_twice } }
    seen.add(script)

    spelling = spelling_of(source.steps)
    if @find(script) is some(id) {
      installed = @code(id)

      // Old code goes on invoking the script, with arguments for the parameters that it knew.
      if not installed.bytecode.has_parameters(source.parameters) {
        fail Refusal { script, flaw: :parameters_changed }
      }

      if installed.spelling == spelling { continue }
    } else {
      staged.new_scripts.add(script)
    }

    bytecode = compile(source)
    id = @scripts.id_with(script, staged.new_scripts) else panic("it's installed or new")
    staged.codes.push(Code {
      name: script,
      script: id,
      spelling: spelling else panic("it compiled"),
      bytecode,
    })
  }

  staged
}

// Gives numbers to the actions and the scripts that the staged code names.
fn Library.link(self, edit staged: Staged) fails Refusal {
  proved require @names.can_add(staged.new_names) and every code in staged.codes { code.is_new() }
  claim if succeeds {
    @names.can_add(staged.new_names) and every code in staged.codes { code.is_new() }
  }

  claim if succeeds {
    every code in staged.codes { @are_proposed(code.bytecode.requests, staged.new_names) }
  }

  claim if succeeds {
    every code in staged.codes { @are_resolved(code.bytecode.invocations, staged.new_scripts) }
  }

  claim if succeeds { staged.has_same_scripts(old staged) }

  var parameter_counts = Map<ScriptId, Size>()
  for code in staged.codes {
    parameter_counts[code.script] = code.bytecode.parameter_count
  }

  for at, edit code in staged.codes {
    invariant every done in staged.codes[..at] {
      @are_proposed(done.bytecode.requests, staged.new_names)
        and @are_resolved(done.bytecode.invocations, staged.new_scripts)
    }

    spec compiled = code.bytecode
    @number_actions(edit code.bytecode.requests, edit staged.new_names)
    script = code.name
    for index, edit invocation in code.bytecode.invocations {
      invariant @are_resolved(code.bytecode.invocations[..index], staged.new_scripts)

      name = invocation.script
      callee = @scripts.id_with(name, staged.new_scripts)
        else fail Refusal { script, flaw: :unknown_script(name) }
      count = parameter_counts.get(callee) else @code(@current[callee]).bytecode.parameter_count
      if invocation.arguments.size != count {
        fail Refusal { script, flaw: :wrong_argument_count(name) }
      }

      invocation.callee = callee
    }

    proof keeps_needs(code.bytecode, compiled)
  }
}

fn Library.number_actions(self, edit requests: [Request], edit new_names: Fresh) {
  proved require @names.can_add(new_names)
  claim @names.can_add(new_names) and @are_proposed(requests, new_names)
  claim every text, name in old new_names { new_names.get(text) == name }
  claim every at, request in requests {
    identical(request, Request { ..old requests[at], action: request.action })
  }

  for at, edit request in requests {
    invariant @names.can_add(new_names) and @are_proposed(requests[..at], new_names)

    request.action = @names.propose(request.prompt, edit new_names)
  }
}

spec fn Library.are_proposed(self, requests: [Request], new_names: Fresh) -> Bool {
  every request in requests {
    name_in(request.action)
        == (@names.number_of(request.prompt.name) else new_names.get(request.prompt.name))
      and is_one_time(request.action) == not request.prompt.is_repeatable
  }
}

spec fn Library.are_resolved(self, invocations: [Invocation], new_scripts: Set<Text>) -> Bool {
  every invocation in invocations {
    @scripts.planned_id(invocation.script, new_scripts) == invocation.callee
  }
}

// Checks the program that the staged scripts would make with those that they don't replace.
fn Library.check_together(self, staged: Staged) -> (CallGraph, Map<ScriptId, OneTime>)
    fails Refusal {
  var program = bytecode_of(@current, @codes)
  for code in staged.codes {
    if code.script == program.size {
      program.push(code.bytecode)
    } else {
      program[code.script] = code.bytecode
    }
  }

  var is_edited = List.filled(program.size, false)
  for code in staged.codes { is_edited[code.script] = true }
  calls = CallGraph.new(program)
  one_time = check_one_time_actions(program, calls, is_edited, @one_time) catch repeat {
    script = if staged.codes.first_where(code => code.script == repeat.script) is some(code) {
      code.name[..]
    } else {
      @name_of(repeat.script)
    }

    fail Refusal { script, flaw: :may_repeat(repeat.action) }
  }

  (calls, one_time)
}

fn bytecode_of(ids: [CodeId], codes: [Code?]) -> List<read Bytecode> {
  var program = List<read Bytecode>()
  for id in ids {
    if id == no_code {
      program.push(no_bytecode)
    } else {
      program.push(code_in(codes, id).bytecode)
    }
  }

  program
}

// The version that this replaces, if there is one, becomes old.
fn Library.make_current(edit self, take code: Code) {
  proved require code.bytecode.is_valid()
    and has_true_needs(code.bytecode)
    and code.is_numbered_by(@names)
    and code.is_linked_by(@scripts)
  proved require not code.is_old and code.compared_with is none and code.step_actions is none
  claim @grows_from(old self, [code.script]) and identical(@scripts, old @scripts)
  claim @spelling_at(old code.script) == old code.spelling
  claim every script: ScriptId {
    script == old code.script or @spelling_at(script) == (old self).spelling_at(script)
  }

  id = @vacant.pop() else {
    @codes.push(none)
    @executables.push(Executable {})
    @frame_counts.push(0)
    u32(@codes.size - 1)
  }

  replaced_id = replace(edit @current[code.script], id)
  if replaced_id != no_code {
    edit replaced = @codes[replaced_id] else panic("current code isn't freed")
    replaced.is_old = true
    replaced.spelling = []
    (@executables[replaced_id], replaced.starts) = replaced.bytecode.as_old(replaced.script)
    code.version = replaced.version + 1
  }

  (@executables[id], code.starts) = code.bytecode.as_current(code.script)
  @codes[id] = code
}

fn Library.free(edit self, id: CodeId) {
  proved require @codes.get(id) is some(some(code)) and code.is_old

  @codes[id] = none
  @executables[id] = Executable {}
  @vacant.push(id)
}

pub spec fn Code.is_run_by(self, executable: Executable) -> Bool {
  @bytecode.is_valid()
    and has_true_needs(@bytecode)
    and @starts.size == @bytecode.listing.size
    and executable.prompts.size == @bytecode.requests.size
    and executable.is_form_of(@bytecode, @starts)
    and executable.script == @script
    and executable.is_old == @is_old
}

pub spec fn Code.is_numbered_by(self, names: Names) -> Bool {
  every request in @bytecode.requests { names.stands_for(request.action, request.prompt) }
}

spec fn Code.is_linked_by(self, scripts: Roster) -> Bool {
  scripts.id_of(@name) == @script
    and (@is_old or every invocation in @bytecode.invocations {
      scripts.id_of(invocation.script) == invocation.callee
    })
}

fn Code.add_names_to(self, edit found: BitSet) {
  claim @has_names_in(found)
  claim every name: Name {
    if (old found).has(name) { found.has(name) }
  }

  for request in @bytecode.requests { found.add(name_in(request.action)) }
}

spec fn Code.has_names_in(self, names: BitSet) -> Bool {
  every request in @bytecode.requests { names.has(name_in(request.action)) }
}

// Returns the position in the listing of the instruction at an index in the executable.
pub fn Code.position_of(self, index: Int) -> Position {
  claim every executable: Executable {
    if @is_run_by(executable) and 0 <= index < executable.ops.size { @starts.get(result) == index }
  }

  u32(@starts.partition_point(start => start <= index) - 1)
}

fn Code.invokes_any(self, scripts: [Bool]) -> Bool {
  @bytecode.invocations.any(invocation => scripts[invocation.callee])
}
