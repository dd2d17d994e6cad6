// Times a busy call center's day, with an upgrade and a listing after every two answers a line.
//
// Usage: day [LINES ROUNDS [in-turn]]. The full day is `day 50000 200`. With no arguments, it's a
// short one whose outcome is checked.

import ./support/checks { add_time }
import ./support/host { Host, Totals }

fn run_day(lines: Size, rounds: Size, in_turn: Bool) -> Totals {
  var host = Host.new(lines, 1), serving = 0s, upgrading = 0s, listing = 0s
  for _ in 0..rounds {
    add_time(edit serving, () => host.serve(2 * lines, in_turn))
    add_time(edit upgrading, () => host.upgrade())
    add_time(edit listing, () => host.list_stragglers())
  }

  Log.line("answers {serving.ms()} ms, upgrades {upgrading.ms()} ms, listings {listing.ms()} ms")
  host.totals
}

fn main() {
  [lines, rounds, ..] = Env.args() else {
    totals = run_day(50_000, 12, false)
    if totals.fingerprint != 12_964_616_010_990_785_526 {
      panic("the day went differently: {totals}")
    }

    return
  }

  Console.print("{run_day(count_in(lines), count_in(rounds), Env.args().size > 2)}")
}

fn count_in(argument: Str) -> Size {
  Size.of(argument.to_int() else -1) else panic("usage: day [LINES ROUNDS [in-turn]]")
}
