// Runs call scripts, and replaces them while callers are paused inside.

pub module

import bitset { BitSet }
import idmap { Id, IdMap }
import ./engine/arithmetic
import ./engine/history { History }
import ./engine/library { Library }
import ./engine/machine { Stack }
import ./engine/migration { move_frames, obstacles }
import ./engine/moves
import ./engine/refusal
import ./script { Number, Prompt, Script }

pub type Refusal = refusal.Refusal
pub type Flaw = refusal.Flaw
pub type Fault = arithmetic.Fault
pub type Obstacle = moves.Obstacle
pub type Limit = Size where it >= 1

pub data Limits {
  // How many frames a call may have. One more is the fault :too_deep.
  max_frames: Limit = 1_000,

  // How many loop turns and invocations `run` makes before it returns :busy.
  steps_per_run: Limit = 100_000,
}

// Names one call of one Runtime. No later call gets the same id.
pub data CallId { number: u64 }

// Names one action of one call, and is good for one answer.
pub data Ticket { call: CallId, number: Size }

// Something that a script wants its host to do, such as to play a greeting.
pub type Action { pub ticket: Ticket, pub numbers: List<Number>, prompt: Frozen<Prompt> }

Action is Equal

pub fn Action.name(self) -> Str { @prompt.name }
pub fn Action.text(self) -> Str { @prompt.text }

pub type Event =
  | action(Action)  // Carry it out, answer it, and then run the call again.
  | busy            // The call has used up its steps for now. Run it again to continue.
  | finished(Number)
  | faulted(Fault, Text)  // The call has ended, at a fault in the script with this name.

// One version of a script. Each script's versions are numbered from 1.
pub data Version { script: Text, version: Int, is_old: Bool }

// A frame that's still on old code.
pub data Straggler { call: CallId, script: Text, version: Int, obstacle: Obstacle }

// What an upgrade did. `changed` names the scripts that were added or replaced.
pub data Report { changed: List<Text>, moved_frames: Size, stragglers: List<Straggler> }

// A request that was refused, and changed nothing.
pub type CallError =
  | unknown_script(Text)
  | wrong_argument_count(Text)
  | unknown_call
  | awaiting_answer
  | stale_ticket

CallError is Shown {
  fn text(self) -> Text {
    match self {
      :unknown_script(name) => "no script is named {name}"
      :wrong_argument_count(name) => "the script {name} takes another number of arguments"
      :unknown_call => "that call isn't in progress"
      :awaiting_answer => "that call can't run until its action is answered"
      :stale_ticket => "that action isn't the one that its call is waiting on"
    }
  }
}

type Call {
  stack: Stack,
  history: History = History.new(),

  // False if none of the frames is on old code, which saves looking at them at each pause.
  may_be_behind: Bool = false,
}

// A copy would issue every call's actions a second time, so there can't be one.
pub unique type Runtime { limits: Limits, library: Library, calls: IdMap<Call> }

pub fn Runtime.new(scripts: [Script], limits: Limits = Limits {}) -> Runtime fails Refusal {
  var library = Library.new()
  _ = library.install(scripts)
  Runtime { limits, library, calls: IdMap.new() }
}

// The number of calls in progress.
pub fn Runtime.call_count(self) -> Size { @calls.size() }

// Begins a call, which does nothing until it's run.
pub fn Runtime.start(edit self, script: Str, arguments: [Number] = []) -> CallId fails CallError {
  code = @library.find(script) else fail :unknown_script(script)
  if arguments.size != @library.code(code).source.parameters.size {
    fail :wrong_argument_count(script)
  }

  CallId { number: @calls.add(Call { stack: Stack.new(@library, code, arguments) }).number() }
}

// Runs a call until its next event. A call that finishes or faults is removed.
pub fn Runtime.run(edit self, id: CallId) -> Event fails CallError {
  claim if succeeds and result is :action(action) {
    action.ticket.call == id and @awaits(action.ticket)
  }

  // A call can't run on past an action that hasn't been answered.
  claim every ticket: Ticket {
    if ticket.call == id and (old self).awaits(ticket) { fails and @awaits(ticket) }
  }

  edit call = @calls.get(id.key()) else fail :unknown_call
  if call.history.is_waiting() { fail :awaiting_answer }
  event = call.advance(id, edit @library, @limits)
  match event {
    :action(_) | :busy => _ = call.catch_up(edit @library)
    :finished(_) | :faulted(_, _) => _ = @hang_up(id)
  }

  event
}

// Gives an action its answer, after which its call can run again.
pub fn Runtime.answer(edit self, ticket: Ticket, value: Number = 0) fails CallError {
  claim succeeds == (old self).awaits(ticket)
  claim not @awaits(ticket)

  edit call = @calls.get(ticket.call.key()) else fail :unknown_call
  if not call.history.answer(ticket.number, value) { fail :stale_ticket }
  call.stack.deliver(value)
  _ = call.catch_up(edit @library)  // A fallback may have been waiting for this value.
}

// Ends a call wherever it is. Returns false if it had already ended.
pub fn Runtime.hang_up(edit self, id: CallId) -> Bool {
  call = @calls.remove(id.key()) else return false
  for frame in call.stack.frames { @library.release(frame.code) }
  true
}

// Adds scripts and replaces those of the same names, all at once, and moves every paused frame that
// can move. The others try again at each checkpoint. A script that hasn't changed is left as it is.
pub fn Runtime.upgrade(edit self, scripts: [Script]) -> Report fails Refusal {
  claim if fails { identical(self, old self) }

  // Every call is still there, and is waiting for the same answer with the same past.
  claim @calls.values.size == old @calls.values.size
  claim every at, call in @calls.values {
    @calls.id_at(at) == (old @calls).id_at(at)
      and identical(call.history, (old @calls).values[at].history)
  }

  changed = @library.install(scripts)
  var frame_counts = List<Size>.filled(@library.codes.size, 0)
  @calls.each((_, edit call) => call.stack.follow_install(@library, edit frame_counts))

  @library.keep_occupied(frame_counts)
  @library.compare_versions()
  var moved_frames: Size = 0
  @calls.each((_, edit call) => {
    call.may_be_behind = call.stack.frames.any(frame => @library.code(frame.code).is_old)
    moved_frames += call.catch_up(edit @library)
  })

  @forget_unused_names()
  Report { changed, moved_frames, stragglers: @stragglers() }
}

// Lists every frame that's on old code. A call's frames are together, outermost first.
pub fn Runtime.stragglers(self) -> List<Straggler> {
  var found = List<Straggler>()
  for position, call in @calls.values {
    id = CallId { number: @calls.id_at(position).number() }
    for (depth, obstacle) in obstacles(call.stack, call.history, @library) {
      code = @library.code(call.stack.frames[depth].code)
      found.push(Straggler { call: id, script: code.source.name, version: code.version, obstacle })
    }
  }

  found
}

// Lists the code that's in memory, by name and then by version.
pub fn Runtime.loaded_versions(self) -> List<Version> {
  var found = List<Version>()
  for entry in @library.codes {
    code = entry else continue
    found.push(Version { script: code.source.name, version: code.version, is_old: code.is_old })
  }

  found.sorted_by(each => (each.script[..], each.version))
}

// Whether the ticket's action has been issued, and hasn't been answered.
pub spec fn Runtime.awaits(self, ticket: Ticket) -> Bool {
  @calls.get(ticket.call.key()) is some(call) and call.history.awaits(ticket.number)
}

// A call's history can outlast the code that named its actions, and a later script may use the same
// names. So they're only forgotten once no call has them either.
fn Runtime.forget_unused_names(edit self) {
  if not @library.names.is_due_for_retain(@call_count()) { return }
  var in_use = BitSet.new()
  for call in @calls.values {
    for name, _ in call.history.actions { in_use.add(name) }
  }

  @library.retain_names(in_use)
}

fn CallId.key(self) -> Id<Call> { Id.from_number(@number) }

// Moves every frame that can move, and returns how many did.
fn Call.catch_up(edit self, edit library: Library) -> Size {
  if not @may_be_behind { return 0 }
  tally = move_frames(edit @stack, @history, edit library, 0)
  @may_be_behind = tally.left_behind > 0
  tally.moved
}

fn Call.advance(edit self, id: CallId, edit library: Library, limits: Limits) -> Event {
  claim if result is :action(action) {
    action.ticket.call == id and @history.awaits(action.ticket.number)
  }

  var steps_left: Size = limits.steps_per_run
  loop {
    stop = @stack.run(library, edit steps_left, limits.max_frames) catch fault {
      return :faulted(fault, library.code(@stack.top().code).source.name)
    }

    match stop {
      :acting(index) => {
        frame = @stack.top()
        request = library.code(frame.code).bytecode.requests[index]
        match @history.reach(request.action) {
          :reuse_answer(value) => @stack.deliver(value)
          :issue(number) => {
            ticket = Ticket { call: id, number }
            numbers = request.arguments.map(slot => Number(@stack.cells[frame.base + slot]))
            return :action(Action { ticket, numbers, prompt: request.prompt })
          }
        }
      }
      :at_old_checkpoint =>
        _ = move_frames(edit @stack, @history, edit library, @stack.frames.size - 1)
      :leaving_old_code(value) => {
        library.release(@stack.top().code)
        if not @stack.finish_frame(value) { return :finished(value) }
      }
      :out_of_steps => return :busy
      :finished(value) => return :finished(value)
    }
  }
}
