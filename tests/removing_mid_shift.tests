// Removing scripts that calls are in, could still invoke, or have been through.

import callflow { RemovalRefusal, Runtime }
import callflow/script { Script, act, checkpoint, invoke }
import ./helpers { loaded, main_with, next_action, rest_of_call }

const promo = Script { name: "promo", steps: [act("offer", "offer"), act("thank", "thank")] }

// Returns the script that's in use, if that's why the removal is refused.
fn in_use(edit runtime: Runtime, scripts: [Text]) -> Text? {
  runtime.remove(scripts) catch refusal {
    expect refusal.reason == :in_use
    return refusal.script
  }

  none
}

test "a script stays until the callers who are in any version of it have left" {
  var runtime = Runtime.new([promo])
  call = runtime.start("promo")
  expect in_use(edit runtime, ["promo"]) == "promo"

  offer = next_action(edit runtime, call)
  if each(false, true) { _ = runtime.upgrade([Script { ..promo, steps: [] }]) }
  before = loaded(runtime)
  expect in_use(edit runtime, ["promo"]) == "promo" and loaded(runtime) == before

  runtime.answer(offer.ticket)
  if each(false, true) {
    expect runtime.hang_up(call)
  } else {
    expect rest_of_call(edit runtime, call) == ["thank"]
  }

  runtime.remove(["promo"])
  expect loaded(runtime) == []
}

test "a script stays while a caller will return to it" {
  var runtime = Runtime.new([main_with([invoke("promo"), act("bye", "bye")]), promo])
  offer = next_action(edit runtime, runtime.start("main"))
  expect in_use(edit runtime, ["main"]) == "main"
  expect in_use(edit runtime, ["promo", "main"]) == "main"

  runtime.answer(offer.ticket)
  expect rest_of_call(edit runtime, offer.ticket.call) == ["thank", "bye"]
  runtime.remove(["main"])
}

test "a script stays while a caller on an old menu could still invoke it" {
  var runtime = Runtime.new([main_with([act("hold"), invoke("promo")]), promo])
  hold = next_action(edit runtime, runtime.start("main"))
  expect runtime.remove(["promo"]) fails RemovalRefusal { reason: :invoked_by("main"), .. }

  _ = runtime.upgrade([main_with([act("hold")])])
  expect in_use(edit runtime, ["promo"]) == "promo"
  runtime.answer(hold.ticket)
  expect rest_of_call(edit runtime, hold.ticket.call) == ["offer", "thank"]
  runtime.remove(["promo"])
}

test "a script can go at once if the edit moves every caller" {
  holding = [act("hold"), checkpoint("held")]
  var runtime = Runtime.new([main_with(holding + [invoke("promo")]), promo])
  hold = next_action(edit runtime, runtime.start("main"))
  _ = runtime.upgrade([main_with(holding + [act("bye", "bye")])])
  runtime.remove(["promo"])
  runtime.answer(hold.ticket)
  expect rest_of_call(edit runtime, hold.ticket.call) == ["bye"]
}

test "a caller doesn't get a removed script's one-time action again from a new script" {
  holding = [act("hold"), checkpoint("held")]
  var runtime = Runtime.new([main_with([invoke("promo")] + holding), promo])
  call = runtime.start("main")
  for _ in 0..2 { runtime.answer(next_action(edit runtime, call).ticket) }
  hold = next_action(edit runtime, call)
  _ = runtime.upgrade([main_with(copy holding)])
  runtime.remove(["promo"])

  again = Script { name: "promo", steps: [act("offer", "offer"), act("gift", "gift")] }
  expect runtime.upgrade([again, main_with(holding + [invoke("promo")])]).moved_frames == 1
  runtime.answer(hold.ticket)
  expect rest_of_call(edit runtime, call) == ["gift"]
}
