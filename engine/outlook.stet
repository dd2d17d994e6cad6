// Works out which actions a frame could go on to reach from each checkpoint, if it stays on old
// code and if it moves. "Could" takes both sides of every branch, and follows invocations.

import bitset { BitSet }
import graph { Graph }
import ./actions { Name, name_in }
import ./bytecode { Bytecode, Op, Position, Request }
import ./history { History }

// The actions that could follow some place, numbered by their positions in the program's `names`.
pub data Reach { one_time: BitSet = BitSet.new(), repeatable: BitSet = BitSet.new() }

// Compares an old version with the current one. Each list has an entry for each checkpoint.
pub type Outlook { names: Frozen<Set<Name>>, staying: List<Reach>, moving: List<Reach> }

// The current version of every script, which is the one that any invocation enters.
pub type Program {
  scripts: Map<Str, read Bytecode>,
  can_finish: BitSet,

  // What each script could reach from its start.
  pub readonly reaches: List<Frozen<Reach>> = [],

  // The names of their actions, which every outlook shares. A move can't lead to any other.
  names: Frozen<Set<Name>>,
}

pub fn Outlook.empty() -> Outlook {
  Outlook { names: Frozen.of(Set<Name>()), staying: [], moving: [] }
}

pub fn Outlook.new(from: Bytecode, to: Bytecode, program: Program) -> Outlook {
  Outlook {
    names: program.names,
    staying: program.reach_from_checkpoints(from),
    moving: program.reach_from_checkpoints(to),
  }
}

// Finds an action that a call has had, or could get from the frames `above`, and that could only be
// asked for again if its frame moved. `from` and `to` are a checkpoint's indexes in the two
// versions.
pub fn Outlook.reopened_action(
  self,
  from: Size,
  to: Size,
  history: History,
  above: Reach,
) -> Name? {
  claim if result is some(name) { @reopens(from, to, history, above, name) }
  claim if result is none {
    every name: Name { not @reopens(from, to, history, above, name) }
  }

  // Most upgrades add nothing here, and then no call's history has to be read.
  staying = @staying[from]
  moving = @moving[to]
  if staying.covers(moving) { return none }
  for name, _ in history.actions {
    action = @names.position(name) else continue
    was_one_time = history.has_issued_one_time(name)
    if staying.asks_for(action, was_one_time) { continue }
    if moving.asks_for(action, was_one_time) { return name }
  }

  // A one-time action above may never be issued, so it doesn't excuse a repeatable one.
  for action in reopened_among(above.repeatable, false, staying, moving) {
    if not history.has_issued_one_time(@names.key_at(action)) { return @names.key_at(action) }
  }

  @names.key_at(try reopened_among(above.one_time, true, staying, moving).first())
}

// Whether only the new version could ask the host for the action again, either as things stand or
// once a frame above has issued it.
pub spec fn Outlook.reopens(
  self,
  from: Size,
  to: Size,
  history: History,
  above: Reach,
  name: Name,
) -> Bool {
  action = @names.position(name) else return false
  staying = @staying.get(from) else return false
  moving = @moving.get(to) else return false
  after_one_time = moving.repeatable.has(action) and not staying.repeatable.has(action)
  after_repeatable = (moving.repeatable.has(action) or moving.one_time.has(action))
    and not (staying.repeatable.has(action) or staying.one_time.has(action))
  if history.has_issued_one_time(name) { return after_one_time }
  (after_one_time and above.one_time.has(action))
    or (after_repeatable and (history.actions.has(name) or above.repeatable.has(action)))
}

// Those of the actions that `moving` could ask for again and `staying` couldn't. There may be
// thousands for each frame, so this works on whole sets.
fn reopened_among(
  actions: BitSet,
  were_one_time: Bool,
  staying: Reach,
  moving: Reach,
) -> List<Size> {
  if actions.is_empty() { return [] }
  var reopened = copy moving.repeatable
  if not were_one_time {
    reopened.add_all(moving.one_time)
    reopened.remove_all(staying.one_time)
  }

  reopened.remove_all(staying.repeatable)
  reopened.retain_all(actions)
  reopened.list()
}

// An action that was issued as one-time, and is reached as one-time, gets its first answer instead.
fn Reach.asks_for(self, action: Int, was_one_time: Bool) -> Bool {
  @repeatable.has(action) or (not was_one_time and @one_time.has(action))
}

pub fn Reach.covers(self, other: Reach) -> Bool {
  @repeatable.has_all(other.repeatable) and @one_time.has_all(other.one_time)
}

fn Reach.add(edit self, request: Request, names: Set<Name>) {
  action = names.position(name_in(request.action)) else return  // Only old code has it.
  if request.prompt.is_repeatable { @repeatable.add(action) } else { @one_time.add(action) }
}

pub fn Reach.add_all(edit self, other: Reach) {
  @one_time.add_all(other.one_time)
  @repeatable.add_all(other.repeatable)
}

// The scripts have to include every one that they, or any old code, can invoke.
pub fn Program.new(take scripts: Map<Str, read Bytecode>) -> Program {
  var names = Set<Name>()
  for _, code in scripts {
    for request in code.requests { names.add(name_in(request.action)) }
  }

  var program = Program { scripts, can_finish: BitSet.new(), names: Frozen.of(names) }
  program.can_finish = program.scripts_that_finish()
  program.reaches = program.reach_of_each_script()
  program
}

// What any version of a script could reach from its start.
pub fn Program.reach_from_start(self, code: Bytecode) -> Reach { @reach_from(code, 0, []) }

fn Program.scripts_that_finish(self) -> BitSet {
  count = @scripts.size
  var can_finish = BitSet.new()

  // Every script is followed from its start. A path waits at an invocation until the script that it
  // invokes is known to finish, so that it goes no further if that script never does.
  var pending = List.filled_by(count, script => (script, Position(0)))
  var waiting = List.filled(count, List<(Int, Position)>()), seen = List.filled(count, BitSet.new())
  while pending.pop() is some((script, at)) {
    code = @scripts.value_at(script)
    op = code.listing[at]
    if @invoked_by(op, code) is some(callee) and not can_finish.has(callee) {
      waiting[callee].push((script, at))
    } else if seen[script].add(at) {
      if op is :finish(_) and can_finish.add(script) { pending.extend(waiting[script]) }
      if op.falls_through() { pending.push((script, at + 1)) }
      if op.target() is some(target) { pending.push((script, target)) }
    }
  }

  can_finish
}

// Scripts that could invoke each other reach the same actions. Each such group is done once, after
// the groups that it invokes.
fn Program.reach_of_each_script(self) -> List<Frozen<Reach>> {
  var own = List.filled(@scripts.size, Reach {})
  invokes = Graph.filled_by(@scripts.size, (edit edges, script) => {
    for callee in @walk(@scripts.value_at(script), 0, [], edit own[script]) { edges.add(callee) }
  })

  groups = invokes.strongly_connected_components()
  var reaches = List.filled(@scripts.size, Frozen.of(Reach {}))
  for group in 0..groups.count {
    var reach = Reach {}
    for script in groups.members(group) {
      reach.add_all(replace(edit own[script], Reach {}))
      for callee in invokes.successors(script) { reach.add_all(reaches[callee]) }
    }

    finished = Frozen.of(reach)
    for script in groups.members(group) { reaches[script] = finished }
  }

  reaches
}

// Goes from the last checkpoint to the first, so that most walks soon meet one that's been done.
fn Program.reach_from_checkpoints(self, code: Bytecode) -> List<Reach> {
  var done = List<Reach?>.filled(code.checkpoints.size, none)
  for index in reverse 0..done.size {
    done[index] = @reach_from(code, code.checkpoints.value_at(index).position, done)
  }

  done.filter_map(reach => reach)
}

fn Program.reach_from(self, code: Bytecode, start: Position, done: [Reach?]) -> Reach {
  var reach = Reach {}
  for script in @walk(code, start, done, edit reach) { reach.add_all(@reaches[script]) }
  reach
}

// Adds the actions that one script could reach from `start`, and returns the scripts that it could
// invoke. `done` has what's already known of its checkpoints.
fn Program.walk(
  self,
  code: Bytecode,
  start: Position,
  done: [Reach?],
  edit reach: Reach,
) -> List<Size> {
  var invoked = List<Size>(), seen = BitSet.new(), pending: List<Position> = [start]
  while pending.pop() is some(at) {
    if not seen.add(at) { continue }
    op = code.listing[at]
    if op is :checkpoint(index) and done.get(index) is some(some(rest)) {
      reach.add_all(rest)
      continue
    }

    if op is :act(index) { reach.add(code.requests[index], @names) }
    if @invoked_by(op, code) is some(script) {
      invoked.push(script)
      if not @can_finish.has(script) { continue }
    }

    if op.falls_through() { pending.push(at + 1) }
    if op.target() is some(target) { pending.push(target) }
  }

  invoked
}

fn Program.invoked_by(self, op: Op, code: Bytecode) -> Size? {
  :invoke(index) = op else return none
  name = code.invocations[index].script
  position = @scripts.position(name) else panic("every invocation was checked")
  Size(position)
}
