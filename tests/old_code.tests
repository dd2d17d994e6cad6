import callflow { Refusal, Runtime }
import callflow/script { Script, act, checkpoint, finish, invoke, number, variable }
import ./helpers { loaded, next_action, rest_of_call }

const main = Script { name: "main", steps: [invoke("greet"), invoke("greet")] }

fn greet(text: Str) -> Script {
  Script {
    name: "greet",
    steps: [
      act("hello", "{text} hello", repeatable: true),
      act("menu", "{text} menu", repeatable: true),
    ],
  }
}

test "a frame finishes on old code, and the next invocation gets the new" {
  var runtime = Runtime.new([main, greet("old")])
  call = runtime.start("main")
  hello = next_action(edit runtime, call)

  report = runtime.upgrade([main, greet("new")])
  expect report.changed == ["greet"]
  expect report.stragglers.map(s => (s.call, s.script, s.version)) == [(call, "greet", 1)]

  runtime.answer(hello.ticket)
  expect rest_of_call(edit runtime, call) == ["old menu", "new hello", "new menu"]
  expect runtime.stragglers().is_empty()
}

test "a frame that stays on old code keeps its place among the checkpoints" {
  steps = [checkpoint("a"), act("one", "1"), checkpoint("b"), act("two", "2"), act("three", "3")]
  var runtime = Runtime.new([Script { name: "main", steps }])
  call = runtime.start("main")
  one = next_action(edit runtime, call)
  _ = runtime.upgrade([Script { name: "main", steps: [] }])
  runtime.answer(one.ticket)
  expect rest_of_call(edit runtime, call) == ["2", "3"]
}

test "old code that no frame is in is freed at once" {
  var runtime = Runtime.new([main, greet("old")])
  _ = runtime.start("main")
  _ = runtime.upgrade([greet("new")])
  expect loaded(runtime) == ["greet 2", "main 1"]
}

test "old code is freed when its last frame returns, hangs up or faults" {
  faulty = Script {
    name: "greet",
    steps: [act("ask", into: "n", repeatable: true), finish(number(1).divided_by(variable("n")))],
  }

  var runtime = Runtime.new([main, faulty])
  tickets = List.filled_by(3, _ => next_action(edit runtime, runtime.start("main")).ticket)
  _ = runtime.upgrade([greet("new")])

  first = each(0..3)
  for turn in 0..3 {
    expect loaded(runtime) == ["greet 1", "greet 2", "main 1"]
    ticket = tickets[turn]
    match (first + turn) % 3 {
      0 => {
        runtime.answer(ticket, 1)
        expect next_action(edit runtime, ticket.call).text() == "new hello"
      }
      1 => expect runtime.hang_up(ticket.call)
      else => {
        runtime.answer(ticket, 0)
        expect runtime.run(ticket.call) == :faulted(:division_by_zero, "greet")
      }
    }
  }

  expect loaded(runtime) == ["greet 2", "main 1"]
}

test "old code is kept for a frame that's waiting to be returned to" {
  var runtime = Runtime.new([main, greet("old")])
  hello = next_action(edit runtime, runtime.start("main"))
  _ = runtime.upgrade([Script { name: "main", steps: [] }])
  expect loaded(runtime) == ["greet 1", "main 1", "main 2"]

  runtime.answer(hello.ticket)
  expect rest_of_call(edit runtime, hello.ticket.call) == ["old menu", "old hello", "old menu"]
  expect loaded(runtime) == ["greet 1", "main 2"]
}

test "an upgrade with one bad script installs none" {
  var runtime = Runtime.new([main, greet("old")])
  expect runtime.upgrade([
    greet("new"),
    Script { name: "main", steps: [invoke("gone")] },
  ]) fails Refusal { script: "main", flaw: :unknown_script("gone") }

  expect runtime.upgrade([greet("new"), Script { ..main, parameters: ["line"] }]) fails Refusal {
    script: "main",
    flaw: :parameters_changed,
  }

  expect loaded(runtime) == ["greet 1", "main 1"]
  expect next_action(edit runtime, runtime.start("main")).text() == "old hello"
}
