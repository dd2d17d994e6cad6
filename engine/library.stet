// Holds the current version of every script, and each old version that a frame is still in.

import ../script { Script }
import ./bytecode { Bytecode, Executable, Slot }
import ./compiler { compile }
import ./moves { match_variables }
import ./outlook { Outlook, Program, Reach }
import ./refusal { Refusal }
import ./repeats { check_one_time_actions }

// Stands for a script's name, whichever version is current.
pub type ScriptId = u32

// Stands for one version of a script. It's reused once that version is freed.
pub type CodeId = u32

pub data Code {
  source: Script,
  version: Int,
  bytecode: Bytecode,
  executable: Executable,

  // The script that each of the bytecode's invocations enters.
  callees: List<ScriptId> = [],
  is_old: Bool = false,

  // How many frames are in old code. Nothing enters it, so this only falls. Current code's frames
  // aren't counted, since every invocation would pay for that.
  frames: Size = 0,

  // For old code, where each slot of the current version gets its value when a frame moves.
  sources: List<Slot?> = [],

  // For old code, the actions that could follow each checkpoint, here and in the current version.
  outlook: Outlook = Outlook.empty(),

  // The actions that could follow its start. It's only up to date while there's old code, since
  // its one use is to hold back an old frame that's waiting for this one.
  reach: Frozen<Reach> = Frozen.of(Reach {}),
}

pub type Library {
  pub readonly codes: List<Code?> = [],
  vacant: List<CodeId> = [],

  // A script's id is its position here, so nothing is ever removed.
  current: Map<Text, CodeId> = Map(),
}

pub fn Library.new() -> Library { Library {} }

pub fn Library.code(self, id: CodeId) -> edit Code {
  @codes[id] else panic("code isn't freed while it's current or a frame is in it")
}

pub fn Library.find(self, name: Str) -> CodeId? { try @current.get(name) }
pub fn Library.current_of(self, script: ScriptId) -> CodeId { @current.value_at(script) }

// The current version of the script that some code is a version of.
pub fn Library.successor_of(self, id: CodeId) -> CodeId { @current[@code(id).source.name] }

// Makes all of the scripts current, or none of them, and returns the names of those that were new
// or had changed. Call `keep_occupied` next, to count the frames in the code that they replace, and
// then `compare_versions`.
pub fn Library.install(edit self, scripts: [Script]) -> List<Text> fails Refusal {
  claim if fails { identical(self, old self) }

  staged = @stage(scripts)
  @check_together(staged)

  names = staged.keys()
  for (name, code) in staged.into_list() {
    if @find(name) is some(replaced) { @code(replaced).retire() }
    id = @store(code)
    @current[name] = id
  }

  for name in names { @link(@current[name]) }
  names
}

// Takes the number of frames in each code, and frees the old code that has none.
pub fn Library.keep_occupied(edit self, frame_counts: [Size]) {
  require frame_counts.size == @codes.size
  claim @codes.size == old @codes.size
  claim every id, before in old @codes {
    if before is some(code) {
      (@codes[id] is none) == (code.is_old and frame_counts[id] == 0)
    }
  }

  claim every id, entry in @codes {
    if entry is some(code) and code.is_old { code.frames == frame_counts[id] }
  }

  for id, count in frame_counts {
    edit code = @codes[id] else continue
    if not code.is_old { continue }
    code.frames = count
    if count == 0 { @free(u32(id)) }
  }
}

// Compares all old code with its current version, and finds what all code could reach. That
// includes scripts that this upgrade didn't change, since they may invoke one that it did.
pub fn Library.compare_versions(edit self) {
  var old_ids = List<CodeId>()
  for id, entry in @codes {
    if entry is some(code) and code.is_old { old_ids.push(u32(id)) }
  }

  if old_ids.is_empty() { return }
  program = Program.new(@current_bytecode())
  comparisons = old_ids.map(id => {
    from = @code(id).bytecode
    to = @code(@successor_of(id)).bytecode
    (id, match_variables(from, to), Outlook.new(from, to, program), program.reach_from_start(from))
  })

  reaches = copy program.reaches
  for script, reach in take reaches { @code(@current_of(u32(script))).reach = reach }
  for (id, sources, outlook, reach) in take comparisons {
    @code(id).sources = sources
    @code(id).outlook = outlook
    @code(id).reach = Frozen.of(reach)
  }
}

// Records that a frame has left some code, and frees the code if it's old and that was its last.
pub fn Library.release(edit self, id: CodeId) {
  spec before = (old self).code(id)
  claim @codes.size == old @codes.size
  claim (@codes[id] is none) == (before.is_old and before.frames == 1)
  claim if @codes[id] is some(code) and code.is_old { code.frames == before.frames - 1 }
  claim every other, entry in @codes { other == id or identical(entry, old @codes[other]) }

  edit code = @code(id)
  if not code.is_old { return }
  code.frames -= 1
  if code.frames == 0 { @free(id) }
}

// Compiles the scripts that differ from their current versions.
fn Library.stage(self, scripts: [Script]) -> Map<Text, Code> fails Refusal {
  var staged = Map<Text, Code>(), seen = Set<Str>()
  for source in scripts {
    script = source.name
    if seen.has(script) { fail Refusal { script, flaw: :given_twice } }
    seen.add(script)

    var version = 1
    if @find(script) is some(id) {
      installed = @code(id)
      if installed.source == source { continue }

      // Old code goes on invoking the script, with arguments for the parameters that it knew.
      if installed.source.parameters != source.parameters {
        fail Refusal { script, flaw: :parameters_changed }
      }

      version = installed.version + 1
    }

    bytecode = compile(source)
    staged[script] = Code { source, version, executable: bytecode.as_current(), bytecode }
  }

  staged
}

// Checks the program that the staged scripts would make with those that they don't replace.
fn Library.check_together(self, staged: Map<Text, Code>) fails Refusal {
  var program = @current_bytecode()
  for name, code in staged { program[name] = code.bytecode }

  for script, code in staged {
    for invocation in code.bytecode.invocations {
      name = invocation.script
      callee = program.get(name) else fail Refusal { script, flaw: :unknown_script(name) }
      if invocation.arguments.size != callee.parameter_count {
        fail Refusal { script, flaw: :wrong_argument_count(name) }
      }
    }
  }

  check_one_time_actions(program)
}

fn Library.current_bytecode(self) -> Map<Str, read Bytecode> {
  var program = Map<Str, read Bytecode>()
  for name, id in @current { program[name] = @code(id).bytecode }
  program
}

fn Library.link(edit self, id: CodeId) {
  callees = @code(id).bytecode.invocations.map(invocation => {
    u32(@current.position(invocation.script) else panic("every invocation was checked"))
  })

  @code(id).callees = callees
}

fn Library.store(edit self, take code: Code) -> CodeId {
  id = @vacant.pop() else {
    @codes.push(none)
    u32(@codes.size - 1)
  }

  @codes[id] = code
  id
}

fn Library.free(edit self, id: CodeId) {
  @codes[id] = none
  @vacant.push(id)
}

fn Code.retire(edit self) {
  @is_old = true
  @executable = @bytecode.as_old()
}
