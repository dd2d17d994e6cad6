// Runs call scripts, and replaces them while callers are paused inside.

pub module

part invariants, preview, preview_rules, reports, running, upgrading

import bitset { BitSet }
import ./engine/actions { Name, Names, is_one_time, name_in }
import ./engine/arithmetic
import ./engine/bytecode { Cell, ScriptId, number_in }
import ./engine/calls { Call, Calls, Visit, batch_size, is_visited, nowhere }
import ./engine/changes
import ./engine/forecast { Fates, Forecast, checkpoint_of }
import ./engine/frames { Cells, Frame, Pool, codes_of, too_many }
import ./engine/library { Code, CodeId, Library }
import ./engine/machine { Machine, check_arguments }
import ./engine/migration { Judge, Verdict, are_held_in, are_judged, can_move, count_stayed }
import ./engine/misses { Misses }
import ./engine/moves { find_route, is_fair_move, lacks_value }
import ./engine/history { History }
import ./engine/refusal
import ./engine/reopening { Ranks }
import ./engine/skips { Skips }
import ./engine/totals
import ./engine/watching {
  catches_up, freeing_keeps_watch, has_caught_up, has_settled, history_keeps_watch, is_watched,
  judging_keeps_watch, judging_settles, settles_all,
}
import ./script { Number, Prompt, Script }

pub type CallId = calls.CallId
pub type Refusal = refusal.Refusal
pub type Flaw = refusal.Flaw
pub type RemovalRefusal = refusal.RemovalRefusal
pub type RemovalReason = refusal.RemovalReason
pub type Fault = arithmetic.Fault
pub type Obstacle = moves.Obstacle
pub type Limit = Size where it >= 1

pub data Limits {
  // How many frames a call may have. One more is the fault :too_deep.
  max_frames: Limit = 1_000,

  // How many loop turns and invocations `run` makes before it returns :busy.
  steps_per_run: Limit = 100_000,
}

// Names one action of one call, and is good for one answer.
pub data Ticket { call: CallId, number: Size }

// Something that a script wants its host to do, such as to play a greeting.
pub type Action { pub ticket: Ticket, pub numbers: List<Number>, prompt: Frozen<Prompt> }

Action is Equal

pub fn Action.name(self) -> Str { @prompt.name }
pub fn Action.text(self) -> Str { @prompt.text }
pub spec fn Action.is_one_time(self) -> Bool { not @prompt.is_repeatable }

pub type Event =
  | action(Action)  // Carry it out, answer it, and then run the call again.
  | busy            // The call has used up its steps for now. Run it again to continue.
  | finished(Number)
  | faulted(Fault, Text)  // The call has ended, at a fault in the script with this name.

// One version of a script. Each script's versions are numbered from 1.
pub data Version { script: Text, version: Int, is_old: Bool }

// A frame that's still on old code.
pub data Straggler { call: CallId, script: Text, version: Int, obstacle: Obstacle }

// What an upgrade did. `changed` names the scripts that were added or replaced.
pub data Report { changed: List<Text>, moved_frames: Size, stragglers: List<Straggler> }

// A request that was refused, and changed nothing.
pub type CallError =
  | unknown_script(Text)
  | wrong_argument_count(Text)
  | unknown_call
  | awaiting_answer
  | stale_ticket

CallError is Shown {
  fn text(self) -> Text {
    match self {
      :unknown_script(name) => "no script is named {name}"
      :wrong_argument_count(name) => "the script {name} takes another number of arguments"
      :unknown_call => "that call isn't in progress"
      :awaiting_answer => "that call can't run until its action is answered"
      :stale_ticket => "that action isn't the one that its call is waiting on"
    }
  }
}

// A copy would issue every call's actions a second time, so there can't be one.
pub unique type Runtime { calls: Calls, engine: Engine }
  claim @engine.keeps(@calls)
  // A frame moves as soon as it can.
  claim @engine.has_caught_up(@calls)
  claim @engine.library.has_every_script()
  // No current script invokes one that isn't installed.
  claim every invoker: Text {
    every callee: Text {
      if @engine.library.invokes(invoker, callee) { @has_script(callee) }
    }
  }
  // An action's name keeps its number while any call has had it.
  claim every call in @calls.slots {
    every name: Name {
      if call.history.has_issued(name) { @engine.library.names.has(name) }
    }
  }
  // It keeps its number, and no id with another names any of its calls.
  claim every pub method { @number() == (old self).number() }
  claim every id: CallId {
    if id.runtime != @number() { not @has_call(id) }
  }
  // A call that has ended never comes back, and until then it forgets no one-time action.
  claim every pub method {
    every id: CallId {
      if (old self).has_ended(id) { @has_ended(id) }
    }
  }
  claim every pub method {
    every id: CallId {
      every name: Text {
        if (old self).has_had_once(id, name) { @has_had_once(id, name) or @has_ended(id) }
      }
    }
  }
  // Only `run` adds one, so none is skipped that the host wasn't asked for.
  claim every pub method except [run] {
    every id: CallId {
      every name: Text {
        if @has_had_once(id, name) { (old self).has_had_once(id, name) }
      }
    }
  }
  // An action goes on waiting until it's answered, or its caller hangs up.
  claim every pub method except [answer, hang_up] {
    every ticket: Ticket {
      if (old self).awaits(ticket) { @awaits(ticket) }
    }
  }
  // Only running or ending a call changes what it's counted as having skipped.
  claim every pub method except [run, hang_up] { identical(@engine.skips, old @engine.skips) }

// What all calls share. Its methods are in running.stet and upgrading.stet.
type Engine {
  limits: Limits,
  library: Library,
  pool: Pool = Pool.new(),
  machine: Machine = Machine.new(),
  judge: Judge = Judge.new(),
  skips: Skips = Skips.new(),
}

// A host that may get answers from before a restart should give each runtime its own `number`, such
// as the time in seconds. An id or a ticket from one with another number is that of an ended call.
pub fn Runtime.new(scripts: [Script], limits: Limits = Limits {}, number: u32 = 0) -> Runtime
    fails Refusal {
  claim if succeeds {
    result.number() == number and every script in scripts { result.has_installed(script) }
  }

  var library = Library.new()
  _ = library.install(scripts)
  library.keep_occupied(List.filled(library.codes.size, 0))
  Runtime { calls: Calls.new(number), engine: Engine { limits, library } }
}

// The number of calls in progress.
pub fn Runtime.call_count(self) -> Size { @calls.size() }

// Begins a call, which does nothing until it's run.
pub fn Runtime.start(edit self, script: Str, arguments: [Number] = []) -> CallId fails CallError {
  claim never panics except [too_many, Library.find]
  claim if succeeds {
    @has_call(result) and not (old self).has_call(result) and not (old self).has_ended(result)
  }

  code = @engine.library.find(script) else fail :unknown_script(script)
  bytecode = @engine.library.code(code).bytecode
  if arguments.size != bytecode.parameter_count { fail :wrong_argument_count(script) }
  cells = Cells.new(bytecode.frame_size, arguments.map(number => Cell(number)))
  id = @calls.add(Frame { code, cells })
  proof @engine.still_keeps(@calls, old @engine, old @calls, u32.wrap(id.number))
  id
}

// Runs a call until its next event. A call that finishes or faults is removed.
pub fn Runtime.run(edit self, id: CallId) -> Event fails CallError {
  claim never panics except [
    number_in,
    check_arguments,
    too_many,
    Library.current_of,
    Ranks.first_among,
    History.reach,
    Pool.pop,
    "deep recursion",
    "deep values",
  ]

  claim if succeeds and result is :action(action) {
    action.ticket.call == id and @awaits(action.ticket)
  }

  // A one-time action is only returned if the call hasn't had it, and it's all that's recorded.
  claim if succeeds and result is :action(action) and action.is_one_time() {
    not (old self).has_had_once(id, action.name()) and @has_had_once(id, action.name())
  }

  claim every other: CallId {
    every name: Text {
      if @has_had_once(other, name) and not (old self).has_had_once(other, name) {
        other == id
          and succeeds
          and result is :action(action)
          and action.is_one_time()
          and action.name() == name
      }
    }
  }

  // It's only refused for a call that isn't in progress, or that's waiting for an answer.
  claim succeeds
    == ((old @calls).find(id) is some(slot) and not (old @calls).slots[slot].history.is_waiting())
  claim if (old self).has_ended(id) { fails :unknown_call and identical(self, old self) }
  claim @engine.skips.spares_others(old @engine.skips, id.number)

  // A call can't run on past an action that hasn't been answered.
  claim every ticket: Ticket {
    if ticket.call == id and (old self).awaits(ticket) { fails and @awaits(ticket) }
  }

  slot = @calls.find(id) else fail :unknown_call
  proof @engine.lends(@calls, slot)
  edit call = @calls.at(slot)
  if call.history.is_waiting() { fail :awaiting_answer }
  event = @engine.advance(edit call, id)
  is_over = event is :finished(_) | :faulted(_, _)
  if not is_over { @engine.catch_up(edit call) }
  proof @engine.still_keeps(@calls, old @engine, old @calls, slot)
  prove @calls.id_at(slot) == id by { @calls.ids_are_slots() }
  if is_over { @engine.end(edit @calls, slot) }
  event
}

// Gives an action its answer, after which its call can run again.
pub fn Runtime.answer(edit self, ticket: Ticket, value: Number = 0) fails CallError {
  claim never panics except [Ranks.first_among, "deep recursion", "deep values"]
  claim succeeds == (old self).awaits(ticket)
  claim if (old self).has_ended(ticket.call) { fails :unknown_call and identical(self, old self) }
  claim every each: Ticket {
    @awaits(each) == ((old self).awaits(each) and each != ticket)
  }

  slot = @calls.find(ticket.call) else fail :unknown_call
  proof @engine.lends(@calls, slot)
  edit call = @calls.at(slot)
  @engine.library.executable(call.top.code).prefetch(call.top.place.next)
  if not call.history.answer(ticket.number, value) { fail :stale_ticket }
  call.top.deliver(value)
  proof history_keeps_watch(call, old @calls.slots[slot], @engine.library)
  @engine.catch_up(edit call)  // A fallback may have been waiting for this value.
  proof @engine.still_keeps(@calls, old @engine, old @calls, slot)
}

// Ends a call wherever it is. Returns false if it had already ended.
pub fn Runtime.hang_up(edit self, id: CallId) -> Bool {
  claim never panics except [Pool.pop]
  claim if (old self).has_ended(id) { not result and identical(self, old self) }
  claim @engine.skips.spares_others(old @engine.skips, id.number)
  claim every ticket: Ticket {
    @awaits(ticket) == ((old self).awaits(ticket) and ticket.call != id)
  }

  slot = @calls.find(id) else return false
  proof @calls.ids_are_slots()
  @engine.end(edit @calls, slot)
  true
}

// Adds scripts and replaces those of the same names, all at once, and moves every paused frame that
// can move. The others try again at each checkpoint. A script that hasn't changed is left as it is.
pub fn Runtime.upgrade(edit self, scripts: [Script]) -> Report fails Refusal {
  claim if fails { identical(self, old self) }
  claim if succeeds { @is_reported_by(result.stragglers) }
  claim if succeeds {
    every script in scripts { @has_installed(script) }
  }

  // Each frame stays as it was, or moves fairly to the current version of its script.
  claim if succeeds {
    are_carried(@calls, old @calls, @engine.library, old @engine.library)
  }

  // Every call is still there, and is waiting for the same answer with the same past.
  claim @calls.slots.size == old @calls.slots.size
  claim every slot, call in @calls.slots {
    call.is_same_call(old @calls.slots[slot])
      and identical(call.history, old @calls.slots[slot].history)
  }

  changed = @engine.library.install(scripts)
  report = @engine.move_calls(edit @calls, changed)
  proof @keeps_pasts(old self)
  @forget_unused_names()
  proof @reports_exactly(report.stragglers)
  report
}

// Removes the scripts with these names, all or none. It's refused while a script that's staying
// invokes one of them, or a call in progress still needs one.
pub fn Runtime.remove(edit self, scripts: [Text]) fails RemovalRefusal {
  claim if fails { identical(self, old self) }

  // Just these scripts go, and no version of them is left in memory.
  claim if succeeds {
    every name: Text {
      identical(
        @engine.library.named(name),
        if scripts.has(name) { none } else { (old @engine.library).named(name) },
      )
    }
  }

  claim if succeeds {
    every entry in @engine.library.codes {
      if entry is some(code) { not scripts.has(code.name) }
    }
  }

  // Every call is just as it was, and so is the code that its frames are in.
  claim identical(@calls, old @calls)
  claim every slot in 0..@calls.slots.size {
    @engine.library.has_same(old @engine.library, @calls.codes_at(slot))
  }

  claim (fails RemovalRefusal { reason: :not_installed, .. })
    == any name in scripts { not (old self).has_script(name) }
  claim if fails RemovalRefusal { script, reason: :invoked_by(invoker) } {
    scripts.has(script) and not scripts.has(invoker) and @engine.library.invokes(invoker, script)
  }

  if scripts.is_empty() { return }
  occupied = @calls.occupied(@engine.pool, @engine.library.codes.size)
  @engine.library.remove(Set.of(scripts), occupied)
  proof @engine.keeps_with_less(@calls, old @engine)
}

// Lists every frame that's on old code. A call's frames are together, outermost first.
pub fn Runtime.stragglers(self) -> List<Straggler> {
  claim @is_reported_by(result)

  Engine { library, pool, .. } = @engine
  visits = @calls.behind()
  var found = List<Straggler>(), judge = Judge.new()
  spec var listed: List<List<CodeId>> = range_list(0, @calls.slots.size).map(_ => [])
  for at, visit in visits {
    invariant listed.size == @calls.slots.size and lists(found, listed, @calls, library)
    invariant every later in visits[at..] { listed[later.slot] == [] }
    invariant every slot in 0..listed.size {
      is_visited(visits[at..], slot) or is_counted(@calls, slot, listed[slot], library)
    }

    if at % batch_size == 0 { @calls.prefetch(visits, at, pool) }
    call = @calls.at(visit.slot)
    judge.find_hitches(call, pool, visit.depth_in(call), library)
    spec before = found
    proof judge.finds_old_code(call, call, call.top.depth - visit.depth_in(call), library)
    add_stragglers(
      edit found,
      @calls.id_at(visit.slot),
      judge.verdicts,
      proof_only(call.codes()),
      library,
    )
    proof lists_more(found, before, listed, @calls, visit.slot, call.codes(), library)
    spec listed = listed.with_item_at(visit.slot, call.codes())
  }

  proof lists_all(found, listed, @calls, @calls, library)
  proof @reports_exactly(found)
  found
}

// Lists the code that's in memory, by name and then by version.
pub fn Runtime.loaded_versions(self) -> List<Version> {
  // Old code is in memory exactly when some call has a frame in it.
  claim every script: Text {
    every version: Int {
      result.has(Version { script, version, is_old: true })
        == any call: CallId { @has_old_frame(call, script, version) }
    }
  }

  proof @has_frames_in_old_code()
  versions_in(@engine.library)
}

pub spec fn Runtime.number(self) -> u32 { @calls.runtime }

pub spec fn Runtime.has_call(self, id: CallId) -> Bool { @calls.find(id) is not none }

pub spec fn Runtime.has_script(self, name: Str) -> Bool { @engine.library.named(name) is not none }

// Whether the current version of the script with this name is on record as having just these steps.
pub spec fn Runtime.has_installed(self, script: Script) -> Bool {
  @engine.library.has_steps_of(script)
}

// Whether the ticket's action has been issued, and hasn't been answered.
pub spec fn Runtime.awaits(self, ticket: Ticket) -> Bool {
  @calls.find(ticket.call) is some(slot) and @calls.at(slot).history.awaits(ticket.number)
}

// Whether a call in progress has been issued a one-time action of this name.
pub spec fn Runtime.has_had_once(self, id: CallId, name: Str) -> Bool {
  @calls.find(id) is some(slot)
    and @engine.library.names.number_of(name) is some(number)
    and @calls.slots[slot].history.has_issued_one_time(number)
}

// Whether a call has a frame in this version of a script, which has been replaced.
pub spec fn Runtime.has_old_frame(self, call: CallId, script: Str, version: Int) -> Bool {
  @calls.find(call) is some(slot)
    and any id in @calls.codes_at(slot) { @engine.library.is_old_version(id, script, version) }
}

// Whether the stragglers are just the calls that have frames on old code, with those versions.
pub spec fn Runtime.is_reported_by(self, stragglers: [Straggler]) -> Bool {
  every call: CallId {
    every script: Text {
      every version: Int {
        @has_old_frame(call, script, version) == any each in stragglers {
          each.call == call and each.script == script and each.version == version
        }
      }
    }
  }
}

// Whether no call has this id, and none ever will.
pub spec fn Runtime.has_ended(self, id: CallId) -> Bool {
  claim result or id.runtime == @number()

  @calls.is_spent(id)
}

// A call's history can outlast the code that named its actions, and a later script may use the same
// names. So they're only forgotten once no call has them either.
fn Runtime.forget_unused_names(edit self) {
  claim identical(@calls, old @calls)
    and identical(@engine.library.codes, old @engine.library.codes)
    and @engine.library.has_same_current(old @engine.library)
  claim every id: CallId {
    every name: Text { @has_had_once(id, name) == (old self).has_had_once(id, name) }
  }

  if not @engine.library.names.is_due_for_retain(@call_count()) { return }
  var in_use = BitSet.new()
  for slot, call in @calls.slots {
    invariant every done in @calls.slots[..slot] {
      every name: Name {
        if done.history.has_issued(name) { in_use.has(name) }
      }
    }

    call.history.add_names_to(edit in_use)
  }

  @engine.library.retain_names(in_use)

  // Without this, the proof needs the longer search.
  proof @engine.keeps_with_less(@calls, old @engine)
}
