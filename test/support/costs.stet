// Measures what an edit costs a host with many calls in progress.

import callflow { Obstacle, Report, Runtime, Straggler, Ticket }
import exec
import callflow/script { Number, Script }
import ./checks { Timing, timed, usage, verify }

const time_limit = 2s

pub data Edit {
  before: List<Script>,
  after: List<Script>,

  // The calls are spread evenly over these scripts and arguments, and then get some rounds.
  starts: List<(Text, List<Number>)>,
  callers: Size = 50_000,
  rounds: Size = 0,

  // What the upgrade has to do. Every frame that stays has the same reason.
  moved: Size = 0,
  stayed: Size = 0,
  obstacle: Obstacle = :between_checkpoints,

  // What every caller gets in the next round, and whether they've all moved by then.
  next: Text? = none,
  moves_next: Bool = false,

  // A preview spells out each variable that a frame loses or gains, which may take far more memory.
  lists_many_variables: Bool = false,
}

unique type Host {
  runtime: Runtime,
  tickets: List<Ticket> = [],
  timing: Timing = :within_processor_time(time_limit),
}

// Measures each edit in a process of its own, and panics at the first that's wrong or too costly.
// Given a number as its argument, a program measures just that one.
pub fn measure_each<T: Shown>(cases: [T], edit_for: fn(T) -> Edit) {
  if Env.args() is [only] {
    return measure(edit_for(cases[only.to_int() else panic("a number")]))
  }

  for at, case in cases {
    Console.print("{at}: {case}")
    result = exec.run("/proc/self/exe {at}")
    Console.print(result.unchecked_output.utf8_lossy() + result.error.utf8_lossy())
    verify(result.code() == 0, "{case}")
  }
}

fn measure(change: Edit) {
  (report, plain_peak) = upgrade_plainly(change)
  verify(upgrade_protecting(change) == report, "the protected upgrade's report")
  verify(usage().peak_bytes <= 3 * plain_peak, "the protected upgrade's memory")
  verify(preview(change) == report, "the preview's report")
  verify(
    usage().peak_bytes <= 3 * plain_peak or change.lists_many_variables,
    "the preview's memory",
  )
}

fn upgrade_protecting(change: Edit) -> Report {
  var host = Host.new(change)
  timed("a protected upgrade", host.timing, () => host.runtime.upgrade_protecting(change.after, [
    "charge",
  ]))
}

fn preview(change: Edit) -> Report {
  host = Host.new(change)
  timed("a preview", host.timing, () => host.runtime.preview(change.after).report)
}

// Returns the report, and the most memory that the process had taken by then.
fn upgrade_plainly(change: Edit) -> (Report, Int) {
  var host = Host.new(change)
  report = timed("an upgrade", host.timing, () => host.runtime.upgrade(change.after))
  peak = usage().peak_bytes
  verify(report.moved_frames == change.moved, "the frames that moved")
  verify_stragglers(report.stragglers, change)
  verify_stragglers(timed("a listing", host.timing, () => host.runtime.stragglers()), change)
  for round in 1..=2 {
    expected = if round == 1 or not change.moves_next { change.next } else { none }
    timed("round {round}", copy host.timing, () => host.serve(expected))
    if change.moves_next {
      verify(host.runtime.stragglers().is_empty(), "that everyone has moved")
      verify(host.runtime.loaded_versions().all(code => not code.is_old), "that old code is freed")
    } else if change.next is not none {
      verify_stragglers(host.runtime.stragglers(), change)
    }
  }

  (report, peak)
}

fn verify_stragglers(stragglers: [Straggler], change: Edit) {
  verify(stragglers.size == change.stayed, "the frames that stayed")
  verify(stragglers.all(straggler => straggler.obstacle == change.obstacle), "why they stayed")
}

fn Host.new(change: Edit) -> Host {
  start = usage().processor_time
  var host = Host { runtime: Runtime.new(change.before) }
  for line in 0..change.callers {
    (script, arguments) = change.starts[line % change.starts.size]
    call = host.runtime.start(script, arguments)
    :action(action) = host.runtime.run(call) else panic("a call begins with an action")
    host.tickets.push(action.ticket)
  }

  for _ in 0..change.rounds { host.serve(none) }

  // On a slow or busy machine, getting this far takes longer too.
  host.timing = :within_processor_time(max(time_limit, (usage().processor_time - start) * 2))
  host
}

// Answers every call with 1, and runs it to its next action.
fn Host.serve(edit self, expected: Text?) {
  for edit ticket in @tickets {
    @runtime.answer(ticket, 1)
    :action(action) = @runtime.run(ticket.call) else panic("no call ends")
    verify(expected is none or expected == action.name(), "the next action")
    ticket = action.ticket
  }
}
