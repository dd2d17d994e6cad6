import ./script { act, checkpoint, invoke, repeat }

fn asking(name: Str) -> Script {
  Script { name: "main", steps: [checkpoint("start"), act(name, into: "x"), checkpoint("end")] }
}

test "an action's name is forgotten once no code and no call has it" {
  var runtime = Runtime.new([asking("charge")])
  paid = runtime.start("main")
  :action(charge) = runtime.run(paid) else panic("no charge")
  for version in 0..100 { _ = runtime.upgrade([asking("question {version}")]) }
  expect runtime.engine.library.names.end() < 10

  // No code has had the name for a long time, and the call still remembers it.
  runtime.answer(charge.ticket)
  steps = [checkpoint("end"), act("charge"), act("goodbye")]
  expect runtime.upgrade([Script { name: "main", steps }]).moved_frames == 1
  expect runtime.run(paid) is :action(next) and next.name() == "goodbye"
}

test "nothing is kept of a call's skips once it has ended" {
  pay = Script { name: "pay", steps: [act("charge", repeatable: true)] }
  main = Script { name: "main", steps: [repeat([invoke("pay")])] }
  var runtime = Runtime.new([main, pay], Limits { steps_per_run: 150 })
  call = runtime.start("main")
  _ = runtime.upgrade([Script { ..main, steps: [] }, Script { ..pay, steps: [act("charge")] }])
  :action(charge) = runtime.run(call) else panic("no charge")
  runtime.answer(charge.ticket)
  expect runtime.run(call) == :busy and runtime.engine.skips != Skips.new()

  if each(true, false) {
    expect runtime.hang_up(call)
  } else {
    expect runtime.run(call) == :faulted(:stuck, "pay")
  }

  expect runtime.engine.skips == Skips.new()
}
