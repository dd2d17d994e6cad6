// Checks and times the work of the programs in test/, which panic if anything is wrong.

import unix { Process }

pub type Timing =
  | within(Duration)
  | within_processor_time(Duration)  // Other tests that run at the same time don't add to this.
  | per(Int, Text)                   // Has no limit. It's shown for each of so many units.

pub data Usage { processor_time: Duration, peak_bytes: Int }

// This leaves room for a slow or busy machine.
pub const without_a_stall = Timing.within(3s)

pub fn verify(is_right: Bool, what: Str) {
  if not is_right { panic("wrong: {what}") }
}

// Does the work, prints what it cost, and checks that against any limit.
pub fn timed<R, E>(label: Str, timing: Timing, work: fn() -> R fails E) -> R fails E {
  before = usage()
  var elapsed = 0s
  result = add_time(edit elapsed, work)
  after = usage()
  time = if timing is :within_processor_time(_) {
    after.processor_time - before.processor_time
  } else {
    elapsed
  }

  cost = "{label.pad_end(60)}{time.ms()} ms"
  match timing {
    :within(limit) | :within_processor_time(limit) => {
      Console.print("{cost}, and {after.peak_bytes >> 20} MB so far")
      verify(time < limit, "{label} without a stall")
    }
    :per(count, unit) =>
      Console.print("{cost}, {(time.float_seconds() * 1e9 / F64(count)).to_fixed(1)} ns per {unit}")
  }

  result
}

// Does the work, and adds the time that it took to a total.
pub fn add_time<R, E>(edit total: Duration, work: fn() -> R fails E) -> R fails E {
  start = Clock.monotonic()
  result = work()
  total += Clock.monotonic() - start
  result
}

// What this process has used so far.
pub fn usage() -> Usage {
  :ok(user, system, peak) = Process.resource_usage() else panic("a process can see its usage")
  Usage { processor_time: Duration.from_ms((user + system) / 1_000), peak_bytes: peak }
}
