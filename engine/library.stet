// Holds the current version of every script, and each old version that a frame is still in.

part comparing, freeing, installing, library_rules, removal

import bitset { BitSet }
import ../script { Script }
import ./action_set { ActionSet }
import ./actions { Marked, Name, Names, is_one_time, name_in }
import ./bytecode {
  Bytecode, Executable, Invocation, Position, Request, ScriptId, Starts, zero_slot,
}
import ./compiler { compile }
import ./frames { Frame, Place }
import ./liveness { has_true_needs, keeps_needs }
import ./misses { ways_through }
import ./moves { Hitch, Obstacle, Plan }
import ./numbering { Fresh, Numbering }
import ./one_time_check { OneTime, check_one_time_actions }
import ./outlook {
  Prospect, has_step_for, actions_of_steps, are_step_actions, is_reopened_at, keeps_reach_nodes,
  reach_nodes_of, reopened_at_checkpoints, revise_prospects,
}
import ./program { InvocationGraph }
import ./refusal { Refusal, RemovalRefusal }
import ./reopening { Ranks }
import ./shared_set { Algebra, SharedSet }
import ./source { spelling_of, spells }

// Stands for one version of a script. It's reused once that version is freed.
pub type CodeId = u32

// A removed script's current version. This entry is always empty, and its frame has no room, so an
// invocation that tried to enter it would panic without needing a test of its own.
const no_code: CodeId = 0

// Takes a removed script's place in the program.
const no_bytecode = Bytecode {}

pub data Code {
  name: Text,
  script: ScriptId,
  version: Int = 1,

  // What an upgrade's script is compared with, while this is current.
  spelling: List<u8>,

  bytecode: Bytecode,
  starts: Starts = [],
  is_old: Bool = false,

  // For old code, how its frames move, and the version that they'd move to.
  plan: Plan = Plan.empty(),
  compared_with: Int? = none,

  // What its steps could issue, if that has been worked out for today's prospects.
  step_actions: SharedSet? = none,
}

pub type Library {
  pub readonly codes: List<Code?> = [none],
  pub readonly executables: List<Executable> = [Executable {}],  // One for each of those.
  vacant: List<CodeId> = [],

  // How many frames are in each old code. Nothing enters it, so this only falls. Current code's
  // frames aren't counted, since every invocation would pay for that.
  frame_counts: List<Size> = [0],

  scripts: Numbering = Numbering.new(),

  // These have an entry for each script.
  current: List<CodeId> = [],
  one_time: List<OneTime> = [],

  invocation_graph: InvocationGraph = InvocationGraph.new([]),
  pub readonly names: Names = Names.new(),

  // These are only up to date while there's old code, since their one use is to hold back its
  // frames. `is_edited` marks the scripts that they have yet to catch up with. A removed script
  // keeps its last prospect, so that old code which invokes it is judged as it was.
  pub readonly prospects: List<Prospect> = [],
  pub readonly ranks: Ranks = Ranks.new(),
  is_edited: List<Bool> = [],
}
  claim @executables.size == @frame_counts.size == @codes.size and @codes.size <= 1 << 32
  claim every id, entry in @codes {
    if entry is some(code) {
      code.is_run_by(@executables[id])
    } else {
      @executables[id].ops == [] and @executables[id].frame_size == 0
    }
  }
  claim @codes.get(no_code) is some(none) and not @vacant.has(no_code)
  // An action's name keeps its number while any code has it.
  claim every entry in @codes {
    if entry is some(code) { code.is_numbered_by(@names) }
  }
  // Each script has one current version, and a removed one has no versions at all.
  claim every script, id in @current {
    id == no_code
      or (@codes.get(id) is some(some(code)) and code.script == script and not code.is_old)
  }
  claim every id, entry in @codes {
    if entry is some(code) {
      code.script < @current.size
        and @current[code.script] != no_code
        and (code.is_old or @current[code.script] == id)
    }
  }
  // No current script invokes one that isn't installed.
  claim every entry in @codes {
    if entry is some(code) { code.is_linked_by(@scripts) }
  }
  // What's marked as having been worked out for the current version is right for it.
  claim every entry in @codes {
    if entry is some(code) and code.compared_with is some(version) {
      code.is_old
        and @current.get(code.script) is some(id)
        and @codes.get(id) is some(some(successor))
        and version <= successor.version
        and code.plan.applies_to(code.bytecode)
        and (version < successor.version or code.is_compared_with(successor, @prospects))
    }
  }
  // What's kept of the actions in some code's steps is never stale.
  claim every entry in @codes {
    if entry is some(code) { code.has_true_step_actions(@prospects) }
  }
  // Nothing else changes which steps are current.
  claim every pub method except [install, remove] { @has_same_current(old self) }
  // An id is only reused once its code is freed.
  claim every j, id in @vacant {
    @codes.get(id) is some(none) and every i in 0..j { @vacant[i] != id }
  }

pub fn Library.new() -> Library { Library {} }

pub fn Library.code(self, id: CodeId) -> read Code { code_in(@codes, id) }

inline fn code_in(codes: [Code?], id: CodeId) -> read Code {
  codes[id] else panic("code isn't freed while it's current or a frame is in it")
}

pub inline fn Library.executable(self, id: CodeId) -> read Executable { @executables[id] }

pub fn Library.find(self, name: Str) -> CodeId? {
  id = @current[try @scripts.number_of(name)]
  if id == no_code { panic("a script has code while it has a name") }
  id
}

pub fn Library.name_of(self, script: ScriptId) -> Str { @code(@current[script]).name }
pub fn Library.current_of(self, script: ScriptId) -> CodeId { @current[script] }

// The current version of the script that some code is a version of.
pub fn Library.successor_of(self, id: CodeId) -> CodeId { @current[@executables[id].script] }

// What the steps of some code could issue.
pub fn Library.step_actions_of(self, id: CodeId) -> read SharedSet {
  proved require @has_step_actions() and @loaded(id) is not none
  claim @loaded(id) is some(code) and are_step_actions(result, code.bytecode, @prospects)

  @code(id).step_actions else panic("they're worked out when versions are compared")
}

// Looks up the name in what's holding a frame on some old code.
pub fn Library.describe(self, hitch: Hitch, id: CodeId) -> Obstacle {
  match hitch {
    :between_checkpoints => :between_checkpoints
    :checkpoint_gone(index) => :checkpoint_gone(@code(id).bytecode.checkpoints.key_at(index))
    :no_value(slot) => :no_value(@code(@successor_of(id)).bytecode.name_of(slot))
    :would_repeat(name) => :would_repeat(@names.text_of(name))
  }
}

fn bytecode_of(ids: [CodeId], codes: [Code?]) -> List<read Bytecode> {
  var program = List<read Bytecode>()
  for id in ids {
    if id == no_code {
      program.push(no_bytecode)
    } else {
      program.push(code_in(codes, id).bytecode)
    }
  }

  program
}

pub spec fn Code.is_run_by(self, executable: Executable) -> Bool {
  @bytecode.is_valid()
    and has_true_needs(@bytecode)
    and @starts.size == @bytecode.listing.size
    and executable.prompts.size == @bytecode.requests.size
    and executable.is_form_of(@bytecode, @starts)
    and executable.script == @script
    and executable.is_old == @is_old
}

pub spec fn Code.is_numbered_by(self, names: Names) -> Bool {
  every request in @bytecode.requests { names.stands_for(request.action, request.prompt) }
}

spec fn Code.is_linked_by(self, scripts: Numbering) -> Bool {
  scripts.number_of(@name) == @script
    and (@is_old or every invocation in @bytecode.invocations {
      scripts.number_of(invocation.script) == invocation.callee
    })
}

// Returns the position in the listing of the instruction at an index in the executable.
pub fn Code.position_of(self, index: Int) -> Position {
  claim every executable: Executable {
    if @is_run_by(executable) and 0 <= index < executable.ops.size { @starts.get(result) == index }
  }

  u32(@starts.partition_point(start => start <= index) - 1)
}
