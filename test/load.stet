// Times the interpreter, and upgrades under load. It panics if any count comes out wrong, or if an
// upgrade stalls.

import callflow { Limits, Runtime, Ticket }
import callflow/script {
  Script, Step, act, checkpoint, finish, invoke, number, repeat, repeat_while, set, variable, when,
}
import ./support/checks { timed, verify }

const caller_count = 100_000
const turns = 20_000_000
const n = variable("n")

fn time_loop(label: Str, body: List<Step>) {
  count = Script {
    name: "count",
    steps: [set("n", number(0)), repeat_while(n.is_below(number(turns)), body), finish(n)],
  }

  next = Script { name: "next", parameters: ["n"], steps: [finish(n.plus(number(1)))] }
  var runtime = Runtime.new([count, next], Limits { steps_per_run: 2 * turns })
  call = runtime.start("count")
  verify(timed(label, :per(turns, "turn"), () => runtime.run(call)) == :finished(turns), label)
}

// From version 2 on, the script needs a variable that only even lines have.
fn hold(version: Int) -> Script {
  is_even = variable("line").remainder(number(2)).equals(number(0))
  first = set("tier", number(version))
  numbers = if version == 1 { [n] } else { [n.plus(variable("tier"))] }
  Script {
    name: "hold",
    parameters: ["line"],
    steps: [
      if version == 1 { when(is_even, [first]) } else { first },
      set("n", number(0)),
      repeat([
        checkpoint("waiting"),
        set("n", n.plus(number(1))),
        act("music", "tune {version}", copy numbers[..], repeatable: true),
      ]),
    ],
  }
}

fn time_upgrades() {
  main = Script {
    name: "main",
    parameters: ["line"],
    steps: [act("greet", "Hello"), invoke("hold", [variable("line")]), checkpoint("held")],
  }

  var runtime = Runtime.new([main, hold(1)]), tickets = List<Ticket>()
  timed("starting calls", :per(caller_count, "call"), () => {
    for line in 0..caller_count {
      :action(action) = runtime.run(runtime.start("main", [line])) else panic("no greeting")
      tickets.push(action.ticket)
    }
  })

  _ = serve(edit runtime, edit tickets, "")
  timed("answering and running", :per(10 * caller_count, "action"), () => {
    for _ in 0..10 { _ = serve(edit runtime, edit tickets, "") }
  })

  report = timed("an upgrade that strands half", :per(caller_count, "call"), () => runtime.upgrade([
    hold(2),
  ]))
  verify(report.moved_frames == caller_count / 2, "frames moved")
  verify(report.stragglers.size == caller_count / 2, "stragglers")
  heard = timed("answering, with half on old code", :per(caller_count, "action"), () => {
    serve(edit runtime, edit tickets, "tune 2")
  })

  verify(heard == caller_count / 2, "callers on the new tune")
  for straggler in report.stragglers { verify(runtime.hang_up(straggler.call), "a hang-up") }
  verify(runtime.loaded_versions().size == 2, "old code freed by hang-ups")

  timed("100 upgrades that move everyone", :per(100 * runtime.call_count(), "frame"), () => {
    for version in 3..103 {
      verify(runtime.upgrade([hold(version)]).moved_frames == caller_count / 2, "frames moved")
    }
  })

  verify(runtime.loaded_versions().size == 2, "old code freed by moves")
}

// Takes every call to its next action, and counts those whose text is `wanted`.
fn serve(edit runtime: Runtime, edit tickets: [Ticket], wanted: Str) -> Int {
  var count = 0
  for edit ticket in tickets {
    runtime.answer(ticket)
    :action(action) = runtime.run(ticket.call) else panic("the music stopped")
    if action.text() == wanted { count += 1 }
    ticket = action.ticket
  }

  count
}

// Every question has its own action, variable and checkpoint, and all the answers are needed at the
// end, which is the most work that a script of this length can be to check.
fn time_long_script(questions: Int) {
  var steps = List<Step>()
  for i in 0..questions {
    steps += [act("ask {i}", into: "answer {i}"), checkpoint("asked {i}")]
  }

  steps.push(act("submit", "", List.filled_by(questions, i => variable("answer {i}"))))
  var runtime = timed("installing {questions} questions", :per(questions, "question"), () => {
    Runtime.new([Script { name: "survey", steps }])
  })

  // The new version could ask the first question again, from every checkpoint.
  call = runtime.start("survey")
  :action(first) = runtime.run(call) else panic("no question")
  steps.push(act("ask 0", repeatable: true))
  report = timed("replacing them", :per(questions, "question"), () => {
    runtime.upgrade([Script { name: "survey", steps }])
  })

  verify(report.stragglers.map(s => s.obstacle) == [:would_repeat("ask 0")], "held back")
  runtime.answer(first.ticket)
  timed("staying at each checkpoint", :per(questions, "question"), () => {
    var heard = 1
    while runtime.run(call) is :action(action) {
      runtime.answer(action.ticket)
      heard += 1
    }

    verify(heard == questions + 1, "each question once, and the submission")
  })
}

// Each option has its own checkpoint, which a caller who presses another key goes past.
fn menu(options: Int, greeting: Str) -> Script {
  choices = List.filled_by(options, i => when(n.equals(number(i)), [
    act("option {i}", repeatable: true),
    checkpoint("heard {i}"),
  ]))

  prompt = act("menu", greeting, into: "n", repeatable: true)
  Script { name: "menu", steps: [repeat([prompt, checkpoint("pressed")] + choices)] }
}

fn time_long_menu(options: Int) {
  var runtime = Runtime.new([menu(options, "Hello")])
  _ = runtime.run(runtime.start("menu"))
  reworded = menu(options, "Good morning")
  report = timed("replacing a menu of {options}", :within(2s), () => runtime.upgrade([reworded]))
  verify(report.moved_frames == 1, "the caller moved")
}

// Each script asks ten questions and invokes the next. The last is changed to say goodbye twice.
fn time_refusal(script_count: Int) {
  last = Script { name: "script {script_count}", steps: [act("bye")] }
  chain = List.filled_by(script_count, i => Script {
    name: "script {i}",
    steps: List.filled_by(10, j => act("ask {i} {j}")) + [invoke("script {i + 1}")],
  })

  var runtime = Runtime.new(chain + [last])
  flaw = timed("a refusal among {script_count} scripts", :within(2s), () => {
    _ = runtime.upgrade([Script { ..last, steps: last.steps + last.steps }]) catch refusal {
      return refusal.flaw
    }

    panic("the upgrade was accepted")
  })

  verify(flaw == :may_repeat("bye"), "the reason")
}

// Every caller is entering their card when the payment is moved to after the checkpoint.
fn time_waiting_frames() {
  pay = Script { name: "pay", steps: [act("card"), act("charge", repeatable: true)] }
  first = Script { name: "main", steps: [invoke("pay"), checkpoint("mid"), act("hold", "Hold")] }
  swapped = Script { name: "main", steps: first.steps.reversed() }
  var runtime = Runtime.new([first, pay]), tickets = List<Ticket>()
  for _ in 0..caller_count {
    :action(action) = runtime.run(runtime.start("main")) else panic("no card")
    tickets.push(action.ticket)
  }

  report = timed(
    "an upgrade that everyone waits for",
    :per(caller_count, "call"),
    () => runtime.upgrade([swapped]),
  )
  verify(
    report.stragglers.count(s => s.obstacle == :would_repeat("charge")) == caller_count,
    "held",
  )
  _ = timed("answering, above a waiting frame", :per(caller_count, "action"), () => {
    serve(edit runtime, edit tickets, "")
  })

  verify(serve(edit runtime, edit tickets, "Hold") == caller_count, "on hold after one charge")
}

fn main() {
  add_one = set("n", n.plus(number(1)))
  time_loop("a loop of 3 instructions", [add_one])
  time_loop("the same with 2 checkpoints", [checkpoint("a"), add_one, checkpoint("b")])
  time_loop("a loop that invokes a script", [invoke("next", [n], into: "n")])
  time_upgrades()
  time_waiting_frames()
  time_long_script(5_000)
  time_long_menu(5_000)
  time_refusal(10_000)
}
