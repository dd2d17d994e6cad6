// A loop on old code may keep reaching an action that an upgrade has made one-time.

import callflow { CallId, Event, Limits, Runtime }
import callflow/script {
  Number, Script, Step, act, checkpoint, finish, invoke, leave_loop, number, repeat, repeat_while,
  set, variable, when,
}
import random
import ./helpers { loaded, main_with, next_action }
import ./random_loops { looping_program, straight_program }

const tries = variable("tries")
const try_to_pay = invoke("pay", into: "ok")
const leave_if_paid = when(variable("ok").equals(number(1)), [leave_loop()])
const until_paid = main_with([repeat([try_to_pay, leave_if_paid])])

fn pay(is_repeatable: Bool, name: Str = "pay") -> Script {
  Script {
    name,
    steps: [act("charge", into: "ok", repeatable: is_repeatable), finish(variable("ok"))],
  }
}

fn giving_up_after(limit: Number) -> Script {
  turn: List<Step> = [set("tries", tries.plus(number(1))), try_to_pay, leave_if_paid]
  main_with([
    set("tries", number(0)),
    repeat_while(tries.is_below(number(limit)), turn),
    act("bye"),
  ])
}

// Runs a call until it's no longer busy, or seems to be so for good. Also counts the busy runs.
fn next_event(edit runtime: Runtime, call: CallId) -> (Event, Int) {
  for busy_runs in 0..1_000 {
    event = runtime.run(call)
    if event != :busy { return (event, busy_runs) }
  }

  (:busy, 1_000)
}

fn decline(edit runtime: Runtime, call: CallId) {
  (:action(action), _) = next_event(edit runtime, call) else panic("the call issued no action")
  expect action.name() == "charge"
  runtime.answer(action.ticket, 0)
}

// The caller is declined, the charge becomes one-time, and they're declined again.
fn declined_twice(edit runtime: Runtime) -> CallId {
  call = runtime.start("main")
  decline(edit runtime, call)
  _ = runtime.upgrade([main_with([try_to_pay]), pay(false)])
  decline(edit runtime, call)
  call
}

test "a call that keeps skipping a one-time action faults, and its old code is freed" {
  var runtime = Runtime.new([until_paid, pay(true)])
  call = declined_twice(edit runtime)
  expect runtime.run(call) == :faulted(:stuck, "pay")
  expect loaded(runtime) == ["main 2", "pay 2"] and runtime.call_count() == 0
}

test "the skips are counted across runs that end as busy" {
  var runtime = Runtime.new([until_paid, pay(true)], Limits { steps_per_run: 1 })
  call = declined_twice(edit runtime)

  // Each skip takes a turn of the loop and an invocation.
  expect next_event(edit runtime, call) == (:faulted(:stuck, "pay"), 199)
  expect loaded(runtime) == ["main 2", "pay 2"]
}

test "a call may skip an action 99 times, and faults at the 100th" {
  (limit, gets_through) = each((101, true), (102, false))
  var runtime = Runtime.new([giving_up_after(limit), pay(true)])
  event = runtime.run(declined_twice(edit runtime))
  if gets_through {
    expect event is :action(action) and action.name() == "bye"
  } else {
    expect event == :faulted(:stuck, "pay")
  }
}

test "the skips are counted across a move and an upgrade" {
  limit = each(100, 101)
  looping = giving_up_after(limit)
  paying_last = main_with([checkpoint("gave up"), try_to_pay, act("bye")])
  var runtime = Runtime.new(
    [main_with(looping.steps[..2] + [checkpoint("gave up")]), pay(true)],
    Limits { steps_per_run: 150 },
  )

  call = declined_twice(edit runtime)
  expect runtime.run(call) == :busy
  _ = runtime.upgrade([paying_last])

  // The last skip is on the new version.
  expect (runtime.run(call) == :faulted(:stuck, "pay")) == (limit == 101)
  expect loaded(runtime) == ["main 3", "pay 2"]
}

test "a loop that issues something at each turn isn't stopped" {
  hold = act("hold", repeatable: true)
  announce = Script { name: "announce", steps: [act("notice", repeatable: true)] }
  var runtime = Runtime.new([main_with([repeat([hold, invoke("announce")])]), announce])
  call = runtime.start("main")
  holding = next_action(edit runtime, call)
  _ = runtime.upgrade([
    main_with([invoke("announce"), repeat([hold])]),
    Script { ..announce, steps: [act("notice")] },
  ])

  runtime.answer(holding.ticket)
  for name in ["notice"] + List.filled(300, "hold") {
    action = next_action(edit runtime, call)
    expect action.name() == name
    runtime.answer(action.ticket)
  }
}

test "an old loop goes on asking if the one-time action is in a script with a new name" {
  var runtime = Runtime.new([until_paid, pay(true)])
  call = runtime.start("main")
  decline(edit runtime, call)
  _ = runtime.upgrade([main_with([invoke("pay once")]), pay(false, "pay once")])
  for _ in 0..200 { decline(edit runtime, call) }
}

data Caller { call: CallId, busy_runs: Int = 0, had_once: Set<Text> = Set() }

// This knows nothing of the counts. Every turn of these loops reaches an action, so a caller who is
// busy for thousands of steps has been skipping them.
test "whatever an old loop invokes, no caller is left in silence or asked twice" (seed: Int) {
  var rng = random.new(seed)
  var runtime = Runtime.new(looping_program(edit rng), Limits { steps_per_run: 50 })
  var callers = List.filled_by(3, _ => Caller { call: runtime.start("main") })
  _ = runtime.upgrade(straight_program(edit rng))
  for _ in 0..400 {
    if callers.is_empty() { return }
    if rng.chance(0.02) { _ = runtime.upgrade(straight_program(edit rng)) }
    at = rng.below(callers.size)
    edit caller = callers[at]
    match runtime.run(caller.call) {
      :action(action) => {
        caller.busy_runs = 0
        if action.text() == "once" { expect caller.had_once.add(action.name()) }
        runtime.answer(action.ticket)
      }
      :busy => {
        caller.busy_runs += 1
        expect caller.busy_runs < 60
      }
      :finished(_) | :faulted(_, _) => callers.swap_remove(at)
    }
  }
}
