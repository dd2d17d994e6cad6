// Removing scripts that calls are in, could still invoke, or have been through.

import callflow { Limits, RemovalRefusal, Runtime }
import callflow/script { Script, Step, act, checkpoint, finish, invoke, number, repeat, when }
import ./helpers { loaded, main_with, next_action, rest_of_call }
import ../test/support/requests { removal_refusal }

const promo = Script { name: "promo", steps: [act("offer", "offer"), act("thank", "thank")] }
const promo_again = Script { name: "promo", steps: [act("offer", "offer", repeatable: true)] }
const never_true = number(0).equals(number(1))

// Returns the script that's in use, if that's why the removal is refused.
fn in_use(edit runtime: Runtime, scripts: [Text]) -> Text? {
  refusal = try removal_refusal(edit runtime, scripts)
  expect refusal.reason == :in_use
  refusal.script
}

test "a script stays until the callers who are in any version of it have left" {
  var runtime = Runtime.new([promo])
  call = runtime.start("promo")
  expect in_use(edit runtime, ["promo"]) == "promo"

  offer = next_action(edit runtime, call)
  if each(false, true) { _ = runtime.upgrade([Script { ..promo, steps: [] }]) }
  before = loaded(runtime)
  expect in_use(edit runtime, ["promo"]) == "promo" and loaded(runtime) == before

  runtime.answer(offer.ticket)
  if each(false, true) {
    expect runtime.hang_up(call)
  } else {
    expect rest_of_call(edit runtime, call) == ["thank"]
  }

  runtime.remove(["promo"])
  expect loaded(runtime) == []
}

test "a script stays while a caller will return to it" {
  var runtime = Runtime.new([main_with([invoke("promo"), act("bye", "bye")]), promo])
  offer = next_action(edit runtime, runtime.start("main"))
  expect in_use(edit runtime, ["main"]) == "main"
  expect in_use(edit runtime, ["promo", "main"]) == "main"

  runtime.answer(offer.ticket)
  expect rest_of_call(edit runtime, offer.ticket.call) == ["thank", "bye"]
  runtime.remove(["main"])
}

test "a script stays while a caller on an old menu could still invoke it" {
  var runtime = Runtime.new([main_with([act("hold"), invoke("promo")]), promo])
  hold = next_action(edit runtime, runtime.start("main"))
  expect runtime.remove(["promo"]) fails RemovalRefusal { reason: :invoked_by("main"), .. }

  _ = runtime.upgrade([main_with([act("hold")])])
  expect in_use(edit runtime, ["promo"]) == "promo"
  runtime.answer(hold.ticket)
  expect rest_of_call(edit runtime, hold.ticket.call) == ["offer", "thank"]
  runtime.remove(["promo"])
}

test "a script can go at once if the edit moves every caller" {
  holding = [act("hold"), checkpoint("held")]
  var runtime = Runtime.new([main_with(holding + [invoke("promo")]), promo])
  hold = next_action(edit runtime, runtime.start("main"))
  _ = runtime.upgrade([main_with(holding + [act("bye", "bye")])])
  runtime.remove(["promo"])
  runtime.answer(hold.ticket)
  expect rest_of_call(edit runtime, hold.ticket.call) == ["bye"]
}

test "a caller doesn't get a removed script's one-time action again from a new script" {
  holding = [act("hold"), checkpoint("held")]
  var runtime = Runtime.new([main_with([invoke("promo")] + holding), promo])
  call = runtime.start("main")
  for _ in 0..2 { runtime.answer(next_action(edit runtime, call).ticket) }
  hold = next_action(edit runtime, call)
  _ = runtime.upgrade([main_with(copy holding)])
  runtime.remove(["promo"])

  again = Script { name: "promo", steps: [act("offer", "offer"), act("gift", "gift")] }
  expect runtime.upgrade([again, main_with(holding + [invoke("promo")])]).moved_frames == 1
  runtime.answer(hold.ticket)
  expect rest_of_call(edit runtime, call) == ["gift"]
}

test "old code doesn't hold up a removal once its callers have no way to the invocation" {
  old_steps: List<Step> = match each(0..3) {
    0 => [invoke("empty"), act("hold"), act("bye", "bye")]
    1 => [when(never_true, [invoke("empty")], [act("hold")]), act("bye", "bye")]
    else => [act("hold"), act("bye", "bye"), finish(number(0)), invoke("empty")]
  }

  var runtime = Runtime.new([main_with(old_steps), Script { name: "empty", steps: [] }])
  hold = next_action(edit runtime, runtime.start("main"))
  stragglers = runtime.upgrade([main_with([])]).stragglers
  runtime.remove(["empty"])
  expect loaded(runtime) == ["main 1", "main 2"] and runtime.stragglers() == stragglers
  expect runtime.preview([]).report.stragglers == stragglers

  runtime.answer(hold.ticket)
  expect rest_of_call(edit runtime, hold.ticket.call) == ["bye"]
  expect loaded(runtime) == ["main 2"]
}

test "a way to it may go round a loop, or on past a script that can't finish yet" {
  offer = when(never_true, [invoke("promo")])
  wait = Script { name: "wait", steps: [repeat([act("music", repeatable: true)])] }
  old_steps: List<Step> = match each(0..2) {
    0 => [repeat([offer, act("menu", repeatable: true)])]
    else => [invoke("wait"), offer]
  }

  var runtime = Runtime.new([main_with(old_steps), Script { ..promo, steps: [] }, wait])
  _ = next_action(edit runtime, runtime.start("main"))
  _ = runtime.upgrade([main_with([])])
  expect in_use(edit runtime, ["promo"]) == "promo"
}

test "a caller who ran out of steps just before the invocation still needs it" {
  empty = Script { name: "empty", steps: [] }
  main = main_with([invoke("empty"), invoke("promo")])
  var runtime = Runtime.new([main, empty, promo], Limits { steps_per_run: 1 })
  call = runtime.start("main")
  expect runtime.run(call) == :busy
  _ = runtime.upgrade([main_with([])])
  expect in_use(edit runtime, ["empty", "promo"]) == "promo"

  runtime.remove(["empty"])
  expect rest_of_call(edit runtime, call) == ["offer", "thank"]
}

// The caller's `main` had a way through `promo`, which they didn't take.
test "a removed script's actions aren't mistaken for later ones, or for a new script's" {
  holding = [act("hold"), act("wait"), checkpoint("held")]
  var runtime = Runtime.new([main_with([when(never_true, [invoke("promo")])] + holding), promo])
  _ = next_action(edit runtime, runtime.start("main"))
  _ = runtime.upgrade([main_with(copy holding)])
  runtime.remove(["promo"])

  // Enough names come and go for the unused ones to be forgotten, and their numbers reused.
  for round in 0..20 {
    name = "charge {round}"
    _ = runtime.upgrade([Script { name: "promo", steps: [act(name)] }])
    edited = main_with([act("offer"), act("thank"), invoke("promo")] + holding)
    expect runtime.preview([edited]).totals.map(total => total.action) == [name]
    if round % 3 == 0 { runtime.remove(["promo"]) }
  }
}

test "a removed script's actions go on holding back a frame that waits for its old invoker" {
  menu = Script { name: "menu", steps: [when(never_true, [invoke("promo")]), act("hold")] }
  waiting = [invoke("menu"), checkpoint("back")]
  var runtime = Runtime.new([main_with(copy waiting), menu, promo_again])
  hold = next_action(edit runtime, runtime.start("main"))
  stragglers = runtime.upgrade([
    main_with(waiting + promo_again.steps),
    Script { ..menu, steps: [act("hold")] },
  ]).stragglers

  expect stragglers[0].obstacle == :would_repeat("offer")
  runtime.remove(["promo"])
  expect runtime.stragglers() == stragglers and runtime.upgrade([]).stragglers == stragglers

  runtime.answer(hold.ticket)
  expect rest_of_call(edit runtime, hold.ticket.call) == ["offer"]
}
