import callflow { Runtime }
import callflow/script { Script, act, finish, number, variable }
import ./helpers { next_action }

const menu = Script {
  name: "menu",
  parameters: ["line"],
  steps: [
    act("ask", "Press a key", [variable("line"), variable("line").plus(number(1))], into: "key"),
    act("thank", "Thank you"),
    finish(variable("key")),
  ],
}

test "an action goes to the host, and its answer comes back in a variable" {
  var runtime = Runtime.new([menu])
  call = runtime.start("menu", [7])
  ask = next_action(edit runtime, call)
  expect ask.name() == "ask" and ask.text() == "Press a key" and ask.numbers == [7, 8]
  expect ask.ticket.call == call

  runtime.answer(ask.ticket, 3)
  runtime.answer(next_action(edit runtime, call).ticket, 9)
  expect runtime.run(call) == :finished(3)
}

test "an action is issued once and answered once" {
  var runtime = Runtime.new([menu])
  call = runtime.start("menu", [7])
  ask = next_action(edit runtime, call)
  expect runtime.run(call) fails :awaiting_answer

  runtime.answer(ask.ticket, 3)
  expect runtime.answer(ask.ticket, 4) fails :stale_ticket
  thank = next_action(edit runtime, call)
  expect runtime.answer(ask.ticket, 5) fails :stale_ticket

  runtime.answer(thank.ticket)
  expect runtime.run(call) == :finished(3)
}

test "an answer for a caller who has hung up doesn't reach the next caller" {
  var runtime = Runtime.new([menu])
  first = next_action(edit runtime, runtime.start("menu", [1]))
  expect runtime.hang_up(first.ticket.call)
  second = next_action(edit runtime, runtime.start("menu", [2]))
  expect runtime.answer(first.ticket) fails :unknown_call
  expect runtime.answer(second.ticket) succeeds
}
