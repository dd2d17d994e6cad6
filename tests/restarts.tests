// A host that restarts makes a new runtime, and may still get answers that were meant for the last.

import callflow { CallId, Runtime, Ticket }
import callflow/script { act, checkpoint, number, variable, when }
import ./helpers { main_with, next_action }

const order =
  main_with([act("charge", into: "paid"), when(variable("paid").equals(number(1)), [act("ship")])])

fn numbered(given: u32?) -> Runtime {
  if given is some(n) { Runtime.new([order], number: n) } else { Runtime.new([order]) }
}

test "an earlier runtime's ticket or id does nothing to a later one's call" {
  (first, second): (u32?, u32?) = each((1, 2), (0, 4_294_967_295), (4_294_967_295, 0), (none, 1))
  var earlier = numbered(first), later = numbered(second)
  (ana, bo) = (earlier.start("main"), later.start("main"))
  (ana_charge, bo_charge) = (next_action(edit earlier, ana), next_action(edit later, bo))

  expect later.answer(ana_charge.ticket, 1) fails :unknown_call
  expect later.run(ana) fails :unknown_call
  expect not later.hang_up(ana)

  expect later.run(bo) fails :awaiting_answer
  later.answer(bo_charge.ticket, 0)
  expect later.run(bo) == :finished(0)

  earlier.answer(ana_charge.ticket, 1)
  expect next_action(edit earlier, ana).name() == "ship"
}

test "a numbered runtime reports the ids that it gave, and its tickets outlast an upgrade" {
  var runtime = Runtime.new(
    [main_with([act("greet"), act("hold"), checkpoint("held"), act("survey")])],
    number: 7,
  )

  (ana, bo) = (runtime.start("main"), runtime.start("main"))
  greeting = next_action(edit runtime, ana)
  runtime.answer(next_action(edit runtime, bo).ticket)
  hold = next_action(edit runtime, bo)

  edited = [main_with([act("greet"), act("hold"), checkpoint("held"), act("bye")])]
  preview = runtime.preview(edited)
  expect preview.moves.map(move => move.call) == [bo]
  expect preview.risks.map(risk => risk.call) == [ana]
  expect preview.report.stragglers.map(straggler => straggler.call) == [ana]
  expect runtime.upgrade(edited).stragglers.map(straggler => straggler.call) == [ana]
  expect runtime.stragglers().map(straggler => straggler.call) == [ana]

  runtime.answer(greeting.ticket)
  runtime.answer(hold.ticket)
  expect next_action(edit runtime, ana).name() == "hold"
  expect next_action(edit runtime, bo).name() == "bye"
}

type Request = start | run | answer | hang_up

// A host's runtime, and all the ids and tickets that it has given.
unique type Host { runtime: Runtime, calls: List<CallId> = [], tickets: List<Ticket> = [] }

// Makes a request for the call or the ticket at `pick`, and says what came of it.
fn Host.make(edit self, request: Request, pick: u8) -> Text {
  if request == :start or @calls.is_empty() {
    @calls.push(@runtime.start("main"))
    return "{@calls.last() else panic("it was pushed")}"
  }

  call = @calls[Int(pick) % @calls.size]
  if request == :hang_up { return "{@runtime.hang_up(call)}" }
  if request == :answer and not @tickets.is_empty() {
    @runtime.answer(@tickets[Int(pick) % @tickets.size], pick % 2) catch e { return "{e}" }
    return "answered"
  }

  :action(action) = (@runtime.run(call) catch e { return "{e}" }) else return "ended"
  @tickets.push(action.ticket)
  action.name()
}

// The other runtime gets the same requests, so that its ids and tickets differ in nothing else.
test "a runtime that's sent another's ids and tickets goes on as if it hadn't been" (
  ours: u32,
  theirs: u32,
  requests: List<(Request, u8)>,
) {
  if ours == theirs { return }
  var host = Host { runtime: numbered(ours) }, undisturbed = Host { runtime: numbered(ours) }
  var other = Host { runtime: numbered(theirs) }
  for (request, pick) in requests {
    expect host.make(request, pick) == undisturbed.make(request, pick)
    _ = other.make(request, pick)
    for ticket in other.tickets { expect host.runtime.answer(ticket, 1) fails :unknown_call }
    for call in other.calls {
      expect host.runtime.run(call) fails :unknown_call
      expect not host.runtime.hang_up(call)
    }
  }
}
