// Laws about several calls. This file is only here for its proofs, and users can't import it.

import ./callflow { CallId, Runtime, Ticket }
import ./engine/actions { Marked, Name, is_one_time, name_in }
import ./engine/history { History }
import ./script { Number, Script }

// All that can happen to a call's history. An upgrade isn't among them, since it's proved to leave
// every history alone, but it may lead the call to reach any action at all.
pub type Happening = reach(Marked) | answer(Size, Number)

// Counts how often a one-time action of some name is issued.
pub fn times_issued(name: Name, happenings: [Happening]) -> Int {
  claim result <= 1

  var history = History.new(), count = 0
  for happening in happenings {
    invariant count == 0 or (count == 1 and history.has_issued_one_time(name))

    match happening {
      :answer(number, value) => _ = history.answer(number, value)
      :reach(action) => if not history.is_waiting() {
        decision = history.reach(action)
        if decision is :issue(_) and is_one_time(action) and name_in(action) == name { count += 1 }
      }
    }
  }

  count
}

// Counts how many answers are accepted for the action with some number.
pub fn times_answered(wanted: Size, happenings: [Happening]) -> Int {
  claim result <= 1

  var history = History.new(), count = 0
  for happening in happenings {
    invariant count == 0 or (count == 1 and wanted <= history.issued and not history.awaits(wanted))

    match happening {
      :answer(number, value) => if history.answer(number, value) and number == wanted { count += 1 }
      :reach(action) => if not history.is_waiting() { _ = history.reach(action) }
    }
  }

  count
}

// All that a host can do to a runtime.
pub type Request =
  | start(Text, List<Number>)
  | run(CallId)
  | answer(Ticket, Number)
  | hang_up(CallId)
  | upgrade(List<Script>)
  | remove(List<Text>)

// Counts how often `run` hands the host a one-time action of some name for some call.
pub fn times_asked(
  edit runtime: Runtime,
  call: CallId,
  name: Str,
  requests: [Request],
) -> ProofOnly<Int> {
  claim result <= 1

  spec var count = 0
  for request in requests {
    invariant count == 0
      or (count == 1 and (runtime.has_had_once(call, name) or runtime.has_ended(call)))

    match request {
      :start(script, arguments) => _ = runtime.start(script, arguments) catch _ { continue }
      :answer(ticket, value) => runtime.answer(ticket, value) catch _ {}
      :hang_up(id) => _ = runtime.hang_up(id)
      :upgrade(scripts) => _ = runtime.upgrade(scripts) catch _ { continue }
      :remove(scripts) => runtime.remove(scripts) catch _ {}
      :run(id) => {
        :action(action) = (runtime.run(id) catch _ { continue }) else continue
        spec count += Int(
          action.ticket.call == call and action.name() == name and action.is_one_time()
        )
      }
    }
  }

  proof_only(count)
}
