// Shuffles a script's steps while callers are in it. This knows nothing of what a move misses, and
// only looks at whether an order ships before it's paid for.

import callflow { Runtime, Ticket, WouldMiss }
import random { Rng }
import callflow/script {
  Script, Step, act, checkpoint, invoke, number, repeat_while, variable, when,
}
import ./helpers { main_with }

const others = [
  Script { name: "pay", steps: [act("card"), act("charge")] },
  Script { name: "queue", steps: [act("announce", repeatable: true)] },
]

// Every version charges each caller before it ships, wherever its checkpoints are.
fn any_version(edit rng: Rng) -> Script {
  (hold, is_keyed) = (act("hold", into: "key", repeatable: true), variable("key").equals(number(1)))
  var parts: List<List<Step>> = [[if rng.chance(0.5) { act("charge") } else { invoke("pay") }]]
  for name in rng.sample(["a", "b", "c", "d"], 3) {
    here = checkpoint(name)
    parts.push(match rng.below(4) {
      0 => [hold, here]
      1 => [invoke("queue"), here]
      2 => [hold, when(is_keyed, [here])]
      else => [hold, repeat_while(is_keyed, [hold, here])]
    })
  }

  rng.shuffle(edit parts)
  main_with(parts.flat_map(part => part) + [act("ship")])
}

data Caller { ticket: Ticket, has_paid: Bool = false }
data Day { moved_frames: Int = 0, paid: Int = 0, unpaid: Int = 0 }

fn run_day(seed: Int, protected: [Text]) -> Day {
  var rng = random.new(seed), callers = List<Caller>(), day = Day {}
  var runtime = Runtime.new([any_version(edit rng)] + others)
  for _ in 0..200 {
    if rng.chance(0.3) {
      report = runtime.upgrade_protecting([any_version(edit rng)], protected) catch WouldMiss(_) {
        continue
      }

      day.moved_frames += report.moved_frames
      continue
    }

    (call, had_paid) = if callers.size < 4 {
      (runtime.start("main"), false)
    } else {
      caller = callers.remove(rng.below(callers.size))
      runtime.answer(caller.ticket, rng.below(2))
      (caller.ticket.call, caller.has_paid)
    }

    :action(action) = runtime.run(call) else continue
    has_paid = had_paid or action.name() == "charge"
    if action.name() == "ship" {
      if has_paid { day.paid += 1 } else { day.unpaid += 1 }
    }

    callers.push(Caller { ticket: action.ticket, has_paid })
  }

  day
}

test "no order ships unpaid if every upgrade protects the charge" (seed: Int) {
  expect run_day(seed, ["charge"]).unpaid == 0
}

test "callers still move and pay then, and without protection many don't pay" {
  guarded = List.filled_by(20, seed => run_day(seed, ["charge"]))
  expect guarded.sum(day => day.moved_frames) > 100 and guarded.sum(day => day.paid) > 100
  expect List.filled_by(20, seed => run_day(seed, [])).sum(day => day.unpaid) > 50
}
