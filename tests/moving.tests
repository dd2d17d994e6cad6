import callflow { Limits, Runtime, Straggler }
import callflow/script {
  Script, Step, act, checkpoint, finish, invoke, number, repeat, set, variable, when,
}
import ./helpers { loaded, main_with, next_action, rest_of_call }

const here = checkpoint("here")
const wait = act("wait", "wait")

fn say(text: Str, name: Str) -> Step { act("say", text, [variable(name)]) }

test "a waiting frame moves with its variables, and its answer follows it" {
  var runtime = Runtime.new([main_with([set("a", number(1)), act("ask", into: "key"), here])])
  call = runtime.start("main")
  ask = next_action(edit runtime, call)

  report = runtime.upgrade([
    main_with([
      set("key", number(0)),
      set("a", number(0)),
      here,
      act("say", "new", [variable("a"), variable("key")]),
    ]),
  ])

  expect report.moved_frames == 1 and report.stragglers.is_empty()
  expect loaded(runtime) == ["main 2"]
  expect runtime.run(call) fails :awaiting_answer
  runtime.answer(ask.ticket, 7)
  expect rest_of_call(edit runtime, call) == ["new 1 7"]
}

test "a frame between checkpoints moves when it reaches one" {
  var runtime = Runtime.new([main_with([wait, set("a", number(1)), here, say("old", "a")])])
  call = runtime.start("main")
  action = next_action(edit runtime, call)
  report = runtime.upgrade([main_with([set("a", number(2)), here, say("new", "a")])])
  expect report.stragglers
    == [Straggler { call, script: "main", version: 1, obstacle: :between_checkpoints }]

  runtime.answer(action.ticket)
  expect next_action(edit runtime, call).text() == "new"
  expect loaded(runtime) == ["main 2"]
}

test "a frame that pauses at a checkpoint after the upgrade moves as it pauses" {
  var runtime = Runtime.new([main_with([wait, act("second"), here])])
  call = runtime.start("main")
  action = next_action(edit runtime, call)
  _ = runtime.upgrade([main_with([here])])
  runtime.answer(action.ticket)
  expect next_action(edit runtime, call).name() == "second"
  expect loaded(runtime) == ["main 2"]
}

test "a frame passes a checkpoint that the new version lacks, and moves at one that it has" {
  var runtime = Runtime.new([main_with([wait, checkpoint("gone"), act("more", "old"), here])])
  call = runtime.start("main")
  action = next_action(edit runtime, call)
  report = runtime.upgrade([main_with([here, act("end", "new")])])
  expect report.stragglers.map(s => s.obstacle) == [:checkpoint_gone("gone")]
  runtime.answer(action.ticket)
  expect rest_of_call(edit runtime, call) == ["old", "new"]
}

test "of two callers at one checkpoint, only the one whose variable has a value moves" {
  is_known = variable("line").equals(number(1))
  var runtime = Runtime.new([
    Script {
      ..main_with([when(is_known, [set("tier", number(0))]), wait, here]),
      parameters: ["line"],
    },
  ])

  known = next_action(edit runtime, runtime.start("main", [1])).ticket
  stranger = next_action(edit runtime, runtime.start("main", [2])).ticket
  report = runtime.upgrade([
    Script {
      ..main_with([set("tier", number(9)), here, say("tier", "tier")]),
      parameters: ["line"],
    },
  ])

  expect report.stragglers.map(s => (s.call, s.obstacle)) == [(stranger.call, :no_value("tier"))]
  for ticket in [known, stranger] { runtime.answer(ticket) }
  expect rest_of_call(edit runtime, known.call) == ["tier 0"]
  expect rest_of_call(edit runtime, stranger.call) == []
}

test "a variable that a frame skipped by moving isn't taken to have a value" {
  var runtime = Runtime.new([main_with([wait, here])])
  _ = next_action(edit runtime, runtime.start("main"))
  expect runtime.upgrade([main_with([set("a", number(1)), here])]).moved_frames == 1

  report = runtime.upgrade([main_with([set("a", number(1)), here, say("new", "a")])])
  expect report.stragglers.map(s => (s.version, s.obstacle)) == [(2, :no_value("a"))]
}

test "a variable that one version doesn't need is kept for the next" {
  var runtime = Runtime.new([main_with([set("a", number(5)), wait, here])])
  action = next_action(edit runtime, runtime.start("main"))
  _ = runtime.upgrade([main_with([set("a", number(1)), here])])
  _ = runtime.upgrade([main_with([set("a", number(1)), here, say("new", "a")])])
  runtime.answer(action.ticket)
  expect rest_of_call(edit runtime, action.ticket.call) == ["new 5"]
}

test "a frame moves and grows underneath one that stays, and gets its result" {
  inner = Script { name: "inner", steps: [set("a", number(4)), wait, finish(variable("a"))] }
  var runtime = Runtime.new([main_with([invoke("inner", into: "got"), here]), inner])
  action = next_action(edit runtime, runtime.start("main"))

  report = runtime.upgrade([
    main_with([set("extra", number(8)), set("got", number(9)), here, say("got", "got")]),
    Script { name: "inner", steps: [] },
  ])

  expect report.moved_frames == 1 and report.stragglers.map(s => s.script) == ["inner"]
  runtime.answer(action.ticket)
  expect rest_of_call(edit runtime, action.ticket.call) == ["got 4"]
}

test "a busy frame moves at the checkpoint on top of its loop, and one in an empty loop stays" {
  steps: List<Step> = each([here], [])
  var runtime = Runtime.new([main_with([repeat(steps)])], Limits { steps_per_run: 3 })
  call = runtime.start("main")
  expect runtime.run(call) == :busy
  expect runtime.upgrade([main_with([here, finish(number(1))])]).moved_frames == steps.size
  expect runtime.run(call) == if steps.is_empty() { :busy } else { :finished(1) }
}
