// Shuffles a script's bills while callers are paying them. This knows nothing of the rule for
// moving a frame, and only watches for the harm that the rule is there to prevent.

import callflow { CallId, Limits, Runtime, Ticket }
import callflow/script {
  Script, Step, act, checkpoint, finish, invoke, leave_loop, number, repeat, variable, when,
}
import random { Rng }
import ./helpers { main_with }

const bills: List<Text> = ["deposit", "fare", "tip"]

fn retry(bill: Str) -> Step {
  repeat([
    act(bill, into: "ok", repeatable: true),
    when(variable("ok").equals(number(1)), [leave_loop()]),
  ])
}

// Scripts that collect one bill, or invoke one that does. These never change.
fn collectors() -> List<Script> {
  bills.flat_map(bill => [
    Script { name: "try {bill}", steps: [act(bill)] },
    Script { name: "retry {bill}", steps: [retry(bill)] },
    Script { name: "collect {bill}", steps: [invoke("retry {bill}")] },
  ])
}

fn ways_to_collect(bill: Str) -> List<Step> {
  [act(bill), retry(bill), invoke("try {bill}"), invoke("collect {bill}")]
}

// Takes one of the ways, perhaps with another down a branch that isn't taken.
fn any_of(edit rng: Rng, ways: [Step]) -> Step {
  (first, second) = (ways[rng.below(ways.size)], ways[rng.below(ways.size)])
  is_first = number(rng.below(2)).equals(number(0))
  if rng.chance(0.5) { first } else { when(is_first, [first], [second]) }
}

// A caller can be paused in one of these before they're asked for its bill.
fn random_desks(edit rng: Rng) -> List<Script> {
  bills.map(bill => {
    var steps = [act("card for {bill}"), checkpoint("a"), any_of(edit rng, ways_to_collect(bill))]
    rng.shuffle(edit steps)
    Script { name: "desk for {bill}", steps }
  })
}

// Left to itself, no version asks for a bill that has been paid.
fn random_version(edit rng: Rng) -> Script {
  var steps = ["a", "b", "c"].map(name => checkpoint(name)) + [act("hold"), act("survey")]
  for bill in bills {
    steps.push(any_of(edit rng, ways_to_collect(bill) + List.filled(2, invoke("desk for {bill}"))))
  }

  rng.shuffle(edit steps)
  main_with(steps)
}

type Payer { call: CallId, waiting_on: (Ticket, Text)? = none, paid: Set<Text> = Set() }

// Answers some payer's action or runs their call, and starts another if it has ended.
fn serve_one(edit runtime: Runtime, edit payers: [Payer], edit rng: Rng) {
  edit payer = payers[rng.below(payers.size)]
  if payer.waiting_on.take() is some((ticket, name)) {
    answer = rng.below(2)
    if answer == 1 { payer.paid.add(name) }
    runtime.answer(ticket, answer)
  } else if runtime.run(payer.call) is :action(action) {
    expect not payer.paid.has(action.name())
    payer.waiting_on = (action.ticket, action.name())
  } else {
    payer = Payer { call: runtime.start("main") }
  }
}

test "however upgrades reorder and mark the bills, nobody is asked for one that they've paid" (
  seed: Int,
) {
  var rng = random.new(seed)
  var runtime = Runtime.new(collectors() + random_desks(edit rng) + [random_version(edit rng)])
  var payers = List.filled_by(4, _ => Payer { call: runtime.start("main") })
  for _ in 0..200 {
    if rng.chance(0.15) { _ = runtime.upgrade([random_version(edit rng)]) }
    serve_one(edit runtime, edit payers, edit rng)
  }
}

// Each call meets one upgrade, since a second could mark a bill anew after a frame had moved.
test "nor are they if an upgrade also changes the scripts that they're paying in" (seed: Int) {
  var rng = random.new(seed)
  for _ in 0..10 {
    var runtime = Runtime.new(collectors() + random_desks(edit rng) + [random_version(edit rng)])
    var payers = List.filled_by(8, _ => Payer { call: runtime.start("main") })
    for _ in 0..rng.below(100) { serve_one(edit runtime, edit payers, edit rng) }
    _ = runtime.upgrade(random_desks(edit rng) + [random_version(edit rng)])
    for _ in 0..200 { serve_one(edit runtime, edit payers, edit rng) }
  }
}

// A desk's start may not lead to all of its steps, since they come after a finish, a loop that
// never ends, or a queue that's closed. A caller who moves, or who is already there, still runs
// them.
fn desks_with_dead_ends(edit rng: Rng, may_close_queues: Bool) -> List<Script> {
  bills.flat_map(bill => {
    var steps: List<Step> = [
      act("card for {bill}"),
      checkpoint("a"),
      checkpoint("b"),
      invoke("queue for {bill}"),
      any_of(edit rng, ways_to_collect(bill)),
    ]

    if rng.chance(0.5) {
      steps.push(any_of(edit rng, [finish(number(0)), repeat([])]))
    }

    rng.shuffle(edit steps)
    wait = if may_close_queues and rng.chance(0.5) { repeat([]) } else { act("wait for {bill}") }
    [Script { name: "desk for {bill}", steps }, Script { name: "queue for {bill}", steps: [wait] }]
  })
}

// Its frame is at a checkpoint whenever it's waiting for a desk.
const desk_by_desk = main_with([
  invoke("desk for deposit"),
  checkpoint("a"),
  invoke("desk for fare"),
  checkpoint("b"),
  invoke("desk for tip"),
  checkpoint("c"),
])

test "nor if they're paying at steps that a script's start doesn't lead to" (seed: Int) {
  var rng = random.new(seed)
  for _ in 0..10 {
    scripts = collectors() + desks_with_dead_ends(edit rng, false) + [desk_by_desk]
    var runtime = Runtime.new(scripts, Limits { steps_per_run: 20 })
    var payers = List.filled_by(8, _ => Payer { call: runtime.start("main") })
    for _ in 0..rng.below(60) { serve_one(edit runtime, edit payers, edit rng) }
    _ = runtime.upgrade(desks_with_dead_ends(edit rng, true) + [random_version(edit rng)])
    for _ in 0..200 { serve_one(edit runtime, edit payers, edit rng) }
  }
}
