// Runs call scripts, and replaces them while callers are paused inside.

pub module

import bitset { BitSet }
import ./engine/actions { Name, is_one_time }
import ./engine/arithmetic
import ./engine/bytecode { Cell, ScriptId }
import ./engine/calls { Call, Calls, batch_size }
import ./engine/frames { Cells, Frame, Pool }
import ./engine/library { Code, Library }
import ./engine/machine { Machine }
import ./engine/migration { Judge, Verdict }
import ./engine/moves { find_route, lacks_value }
import ./engine/refusal
import ./script { Number, Prompt, Script }

pub type Refusal = refusal.Refusal
pub type Flaw = refusal.Flaw
pub type Fault = arithmetic.Fault
pub type Obstacle = moves.Obstacle
pub type Limit = Size where it >= 1

pub data Limits {
  // How many frames a call may have. One more is the fault :too_deep.
  max_frames: Limit = 1_000,

  // How many loop turns and invocations `run` makes before it returns :busy.
  steps_per_run: Limit = 100_000,
}

// Names one call of one Runtime. No later call gets the same id.
pub data CallId { number: u64 }

// Names one action of one call, and is good for one answer.
pub data Ticket { call: CallId, number: Size }

// Something that a script wants its host to do, such as to play a greeting.
pub type Action { pub ticket: Ticket, pub numbers: List<Number>, prompt: Frozen<Prompt> }

Action is Equal

pub fn Action.name(self) -> Str { @prompt.name }
pub fn Action.text(self) -> Str { @prompt.text }
pub spec fn Action.is_one_time(self) -> Bool { not @prompt.is_repeatable }

pub type Event =
  | action(Action)  // Carry it out, answer it, and then run the call again.
  | busy            // The call has used up its steps for now. Run it again to continue.
  | finished(Number)
  | faulted(Fault, Text)  // The call has ended, at a fault in the script with this name.

// One version of a script. Each script's versions are numbered from 1.
pub data Version { script: Text, version: Int, is_old: Bool }

// A frame that's still on old code.
pub data Straggler { call: CallId, script: Text, version: Int, obstacle: Obstacle }

// What an upgrade did. `changed` names the scripts that were added or replaced.
pub data Report { changed: List<Text>, moved_frames: Size, stragglers: List<Straggler> }

// A request that was refused, and changed nothing.
pub type CallError =
  | unknown_script(Text)
  | wrong_argument_count(Text)
  | unknown_call
  | awaiting_answer
  | stale_ticket

CallError is Shown {
  fn text(self) -> Text {
    match self {
      :unknown_script(name) => "no script is named {name}"
      :wrong_argument_count(name) => "the script {name} takes another number of arguments"
      :unknown_call => "that call isn't in progress"
      :awaiting_answer => "that call can't run until its action is answered"
      :stale_ticket => "that action isn't the one that its call is waiting on"
    }
  }
}

// A copy would issue every call's actions a second time, so there can't be one.
pub unique type Runtime { calls: Calls, engine: Engine }
  claim @engine.links(@calls) and @engine.machine.is_idle() and @engine.library.is_compared()
  // An action's name keeps its number while any call has had it.
  claim every call in @calls.slots {
    every name: Name {
      if call.history.has_issued(name) { @engine.library.names.has(name) }
    }
  }
  // A call that has ended never comes back, and until then it forgets no one-time action.
  claim every pub method {
    every id: CallId {
      if (old self).has_ended(id) { @has_ended(id) }
    }
  }
  claim every pub method {
    every id: CallId {
      every name: Text {
        if (old self).has_had_once(id, name) { @has_had_once(id, name) or @has_ended(id) }
      }
    }
  }
  // Only `run` adds one, so none is skipped that the host wasn't asked for.
  claim every pub method except [run] {
    every id: CallId {
      every name: Text {
        if @has_had_once(id, name) { (old self).has_had_once(id, name) }
      }
    }
  }
  // An action goes on waiting until it's answered, or its caller hangs up.
  claim every pub method except [answer, hang_up] {
    every ticket: Ticket {
      if (old self).awaits(ticket) { @awaits(ticket) }
    }
  }

// What all calls share.
type Engine {
  limits: Limits,
  library: Library,
  pool: Pool = Pool.new(),
  machine: Machine = Machine.new(),
  judge: Judge = Judge.new(),
}

pub fn Runtime.new(scripts: [Script], limits: Limits = Limits {}) -> Runtime fails Refusal {
  var library = Library.new()
  _ = library.install(scripts)
  library.keep_occupied(List.filled(library.codes.size, 0))
  Runtime { calls: Calls.new(), engine: Engine { limits, library } }
}

// The number of calls in progress.
pub fn Runtime.call_count(self) -> Size { @calls.size() }

// Begins a call, which does nothing until it's run.
pub fn Runtime.start(edit self, script: Str, arguments: [Number] = []) -> CallId fails CallError {
  code = @engine.library.find(script) else fail :unknown_script(script)
  bytecode = @engine.library.code(code).bytecode
  if arguments.size != bytecode.parameter_count { fail :wrong_argument_count(script) }
  cells = Cells.new(bytecode.frame_size, arguments.map(number => Cell(number)))
  CallId { number: @calls.add(Frame { code, cells }) }
}

// Runs a call until its next event. A call that finishes or faults is removed.
pub fn Runtime.run(edit self, id: CallId) -> Event fails CallError {
  claim if succeeds and result is :action(action) {
    action.ticket.call == id and @awaits(action.ticket)
  }

  // A one-time action is only returned if the call hasn't had it, and it's all that's recorded.
  claim if succeeds and result is :action(action) and action.is_one_time() {
    not (old self).has_had_once(id, action.name()) and @has_had_once(id, action.name())
  }

  claim every other: CallId {
    every name: Text {
      if @has_had_once(other, name) and not (old self).has_had_once(other, name) {
        other == id
          and succeeds
          and result is :action(action)
          and action.is_one_time()
          and action.name() == name
      }
    }
  }

  claim if (old self).has_ended(id) { fails :unknown_call }

  // A call can't run on past an action that hasn't been answered.
  claim every ticket: Ticket {
    if ticket.call == id and (old self).awaits(ticket) { fails and @awaits(ticket) }
  }

  slot = @calls.find(id.number) else fail :unknown_call
  edit call = @calls.at(slot)
  if call.history.is_waiting() { fail :awaiting_answer }
  event = @engine.advance(edit call, id)
  match event {
    :action(_) | :busy => @engine.catch_up(edit call)
    :finished(_) | :faulted(_, _) => @end(slot)
  }

  event
}

// Gives an action its answer, after which its call can run again.
pub fn Runtime.answer(edit self, ticket: Ticket, value: Number = 0) fails CallError {
  claim succeeds == (old self).awaits(ticket)
  claim every each: Ticket {
    @awaits(each) == ((old self).awaits(each) and each != ticket)
  }

  slot = @calls.find(ticket.call.number) else fail :unknown_call
  edit call = @calls.at(slot)
  @engine.library.executable(call.top.code).prefetch(call.top.place.next)
  if not call.history.answer(ticket.number, value) { fail :stale_ticket }
  call.top.deliver(value)
  @engine.catch_up(edit call)  // A fallback may have been waiting for this value.
}

// Ends a call wherever it is. Returns false if it had already ended.
pub fn Runtime.hang_up(edit self, id: CallId) -> Bool {
  claim every ticket: Ticket {
    @awaits(ticket) == ((old self).awaits(ticket) and ticket.call != id)
  }

  @end(@calls.find(id.number) else return false)
  true
}

fn Runtime.end(edit self, slot: u32) {
  proved require @calls.has_call_in(slot)
  claim identical(@engine.library.names, old @engine.library.names)
  claim @calls.is_without(old @calls, slot)

  @engine.drop_frames(edit @calls.at(slot))
  @calls.remove(slot)
}

// Adds scripts and replaces those of the same names, all at once, and moves every paused frame that
// can move. The others try again at each checkpoint. A script that hasn't changed is left as it is.
pub fn Runtime.upgrade(edit self, scripts: [Script]) -> Report fails Refusal {
  claim if fails { identical(self, old self) }

  // Every call is still there, and is waiting for the same answer with the same past.
  claim @calls.slots.size == old @calls.slots.size
  claim every slot, call in @calls.slots {
    call.is_same_call(old @calls.slots[slot])
      and identical(call.history, old @calls.slots[slot].history)
  }

  changed = @engine.library.install(scripts)
  report = @engine.move_calls(edit @calls, changed)
  proof @keeps_pasts(old self)
  @forget_unused_names()
  report
}

// Lists every frame that's on old code. A call's frames are together, outermost first.
pub fn Runtime.stragglers(self) -> List<Straggler> {
  Engine { library, pool, .. } = @engine
  visits = @calls.behind()
  var found = List<Straggler>(), judge = Judge.new()
  for at, visit in visits {
    if at % batch_size == 0 { @calls.prefetch(visits, at, pool) }
    call = @calls.at(visit.slot)
    judge.find_hitches(call, pool, visit.depth_in(call), library)
    add_stragglers(edit found, CallId { number: @calls.id_at(visit.slot) }, judge.verdicts, library)
  }

  found
}

fn add_stragglers(
  edit found: List<Straggler>,
  call: CallId,
  verdicts: [Verdict],
  library: Library,
) {
  for verdict in reverse verdicts {
    obstacle = library.describe(verdict.hitch else continue, verdict.code)
    code = library.code(verdict.code)
    found.push(Straggler { call, script: code.name, version: code.version, obstacle })
  }
}

// Lists the code that's in memory, by name and then by version.
pub fn Runtime.loaded_versions(self) -> List<Version> {
  var found = List<Version>()
  for entry in @engine.library.codes {
    code = entry else continue
    found.push(Version { script: code.name, version: code.version, is_old: code.is_old })
  }

  found.sorted_by(each => (each.script[..], each.version))
}

// Whether the ticket's action has been issued, and hasn't been answered.
pub spec fn Runtime.awaits(self, ticket: Ticket) -> Bool {
  @calls.find(ticket.call.number) is some(slot) and @calls.at(slot).history.awaits(ticket.number)
}

// Whether a call in progress has been issued a one-time action of this name.
pub spec fn Runtime.has_had_once(self, id: CallId, name: Str) -> Bool {
  @calls.find(id.number) is some(slot)
    and @engine.library.names.number_of(name) is some(number)
    and @calls.slots[slot].history.has_issued_one_time(number)
}

// Whether no call has this id, and none ever will.
pub spec fn Runtime.has_ended(self, id: CallId) -> Bool { @calls.is_spent(id.number) }

proof fn Runtime.keeps_pasts(self, before: Runtime) {
  require @calls.has_same_pasts(before.calls),
    @engine.library.names.extends(before.engine.library.names)
  claim every id: CallId {
    every name: Text { @has_had_once(id, name) == before.has_had_once(id, name) }
  }

  prove every id: CallId { @calls.find(id.number) == before.calls.find(id.number) }
}

// A call's history can outlast the code that named its actions, and a later script may use the same
// names. So they're only forgotten once no call has them either.
fn Runtime.forget_unused_names(edit self) {
  claim every id: CallId {
    every name: Text { @has_had_once(id, name) == (old self).has_had_once(id, name) }
  }

  if not @engine.library.names.is_due_for_retain(@call_count()) { return }
  var in_use = BitSet.new()
  for slot, call in @calls.slots {
    invariant every done in @calls.slots[..slot] {
      every name: Name {
        if done.history.has_issued(name) { in_use.has(name) }
      }
    }

    call.history.add_names_to(edit in_use)
  }

  @engine.library.retain_names(in_use)
}

// Judges every call that may be in a script that has just changed, or in one that was already old,
// and frees the old code that's left empty.
fn Engine.move_calls(edit self, edit calls: Calls, changed: [ScriptId]) -> Report {
  proved require @links(calls)
  claim @links(calls) and @library.is_compared()
  claim calls.has_same_pasts(old calls) and identical(@library.names, old @library.names)

  visits = calls.maybe_behind(changed, @library.executables)
  if not visits.is_empty() { @library.compare_versions() }

  var report = Report {
    changed: changed.map(script => @library.name_of(script)),
    moved_frames: 0,
    stragglers: [],
  }

  var frame_counts = List<Size>.filled(@library.codes.size, 0)
  for at, visit in visits {
    invariant @links(calls) and calls.has_same_pasts(old calls)
    invariant at > 0 or every count in frame_counts { count == 0 }

    if at % batch_size == 0 { calls.prefetch(visits, at, @pool) }
    edit call = calls.at(visit.slot)
    @judge.move_frames(edit call, edit @pool, visit.depth_in(call), @library)
    call.waiters = if @judge.has_held_frame() { :held } else { :settled }
    call.held_at = 0
    var lowest_old: u32? = none
    for verdict in @judge.verdicts {
      if verdict.hitch is none {
        report.moved_frames += 1
      } else {
        frame_counts[verdict.code] += 1
        lowest_old = verdict.depth
      }
    }

    calls.set_lowest_old(visit.slot, lowest_old)
    add_stragglers(
      edit report.stragglers,
      CallId { number: calls.id_at(visit.slot) },
      @judge.verdicts,
      @library,
    )
  }

  @library.keep_occupied(frame_counts)
  report
}

// Whether each call's frames are its own.
spec fn Engine.links(self, calls: Calls) -> Bool {
  calls.is_consistent() and @pool.is_consistent() and every slot, call in calls.slots {
    if calls.has_call_in(slot) { call.is_linked(@pool) and call.top.owner == slot }
  }
}

fn Engine.drop_frames(edit self, edit call: Call) {
  proved require call.is_linked(@pool)
  claim @pool.is_consistent() and @pool.spares_others(old @pool, old call.top.owner)

  loop {
    invariant call.is_linked(@pool)
      and call.top.owner == old call.top.owner
      and @pool.spares_others(old @pool, call.top.owner)
    decreases call.top.depth

    if @library.executable(call.top.code).is_old { @library.release(call.top.code) }
    if call.top.depth == 0 { return }
    @pool.pop(edit call.top, edit call.under)
  }
}

// Moves every frame that can move.
inline fn Engine.catch_up(edit self, edit call: Call) {
  if @library.executable(call.top.code).is_old { @move_top(edit call) }
  if call.waiters is :due {
    @move_frames(edit call, call.top.depth)
    call.waiters = if @judge.has_held_frame() { :held } else { :settled }
  }
}

// Moves a top frame that's on old code, if it can move. Most that are asked can't.
fn Engine.move_top(edit self, edit call: Call) {
  proved require call.is_linked(@pool) and @library.is_compared()
  claim call.is_linked(@pool) and @library.is_compared()
  claim call.top.owner == old call.top.owner and @pool.spares_others(old @pool, call.top.owner)

  Code { bytecode, plan, .. } = @library.code(call.top.code)
  index = find_route(call.top.place.position, bytecode, plan) catch _ { return }
  bit: u16 = if index < 16 { 1 << index } else { 0 }
  if call.held_at & bit != 0 { return }
  if plan.routes[index] is some(route) and lacks_value(call.top, route, plan.sources) { return }
  @move_frames(edit call, 0)
  if @judge.has_held_frame() { call.held_at |= bit }
}

// Moves the top frame if it can move, and any of the `depth` that are under it.
fn Engine.move_frames(edit self, edit call: Call, depth: u32) {
  proved require call.is_linked(@pool) and depth <= call.top.depth and @library.is_compared()
  claim @library.is_compared()
  claim call.is_linked(@pool)
  claim call.top.owner == old call.top.owner and @pool.spares_others(old @pool, call.top.owner)

  @judge.move_frames(edit call, edit @pool, depth, @library)
  for verdict in @judge.verdicts {
    if verdict.hitch is not none { continue }
    @library.release(verdict.code)
    call.stir()
  }
}

fn Engine.advance(edit self, edit call: Call, id: CallId) -> Event {
  proved require call.is_linked(@pool) and @machine.is_idle() and @library.is_compared()
  claim @library.is_compared()
  claim call.is_linked(@pool) and @machine.is_idle()
  claim call.top.owner == old call.top.owner and @pool.spares_others(old @pool, call.top.owner)
  claim if result is :action(action) {
    action.ticket.call == id and call.history.awaits(action.ticket.number)
  }

  // The action that's returned is the one that's recorded.
  claim if result is :action(action) {
    call.history.pending() is some(recorded)
      and @library.names.stands_for(recorded, action.prompt)
      and call.history.follows(old call.history, recorded)
  } else {
    identical(call.history, old call.history)
  }

  var steps_left: Size = @limits.steps_per_run
  @machine.load(call.top)
  loop {
    invariant identical(call.history, old call.history)
    invariant @machine.is_running(call, @pool) and @library.is_compared()
    invariant call.top.owner == old call.top.owner
      and @pool.spares_others(old @pool, call.top.owner)

    stop = @machine.run(edit call.top, @library, edit steps_left) catch fault {
      return @fault(edit call, fault)
    }

    match take stop {
      :acting(action, index, numbers) => {
        @machine.save(edit call, edit @pool, @library)
        match call.history.reach(action) {
          :issue(number) => {
            if is_one_time(action) { call.stir() }
            ticket = Ticket { call: id, number }
            prompt = @library.executable(call.top.code).prompts[index]
            return :action(Action { ticket, numbers, prompt })
          }
          :reuse_answer(value) => {
            call.top.deliver(value)
            @machine.load(call.top)
          }
        }
      }
      :invoking(script) => {
        if call.top.depth + 1 >= @limits.max_frames { return @fault(edit call, :too_deep) }
        @machine.enter(edit call, edit @pool, @library, script)
      }
      :finished(value) => {
        if call.top.depth == 0 { return :finished(value) }
        @machine.leave(edit call, edit @pool, @library, value)
      }
      :leaving_old_code(value) => {
        if call.top.depth == 0 { return :finished(value) }
        @library.release(call.top.code)
        @machine.leave(edit call, edit @pool, @library, value)
      }
      :at_old_checkpoint => {
        @machine.save(edit call, edit @pool, @library)
        @move_top(edit call)
        if @library.executable(call.top.code).is_old { call.top.place.next += 1 }
        @machine.load(call.top)
      }
      :out_of_steps => {
        @machine.save(edit call, edit @pool, @library)
        return :busy
      }
    }
  }
}

// The top frame is the one at fault. The frames are saved so that they can all be released.
fn Engine.fault(edit self, edit call: Call, fault: Fault) -> Event {
  proved require @machine.is_running(call, @pool)

  @machine.save(edit call, edit @pool, @library)
  :faulted(fault, @library.code(call.top.code).name)
}
