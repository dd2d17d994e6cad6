// Upgrades a script with many variables, which fallbacks rename, among many calls.

import callflow/script {
  Fallback, Script, Step, act, checkpoint, fallback, number, repeat_while, set, variable,
}
import ./support/costs { Edit, measure_each }

const music = act("music", into: "answer", repeatable: true)
const notice = act("notice", repeatable: true)

// Sets its variables, holds for as long as the answer is above 0, and then sends them all.
fn form(prefix: Str, count: Size, hold: List<Step>, fallbacks: List<Fallback>) -> Script {
  steps = List.filled_by(count, at => set("{prefix} {at}", number(at))) + [
    set("answer", number(1)),
    repeat_while(variable("answer").is_above(number(0)), hold + [checkpoint("held", fallbacks)]),
    act("send", "", List.filled_by(count, at => variable("{prefix} {at}"))),
  ]

  Script { name: "form", steps }
}

fn renaming(at: Int) -> Fallback { fallback("new {at}", variable("old {at}")) }

type Case = one_missing | moving_later

fn edit_for(case: Case) -> Edit {
  (hold, given): (List<Step>, Size) = if case == :one_missing {
    ([music], 999)
  } else {
    ([notice, music], 1_000)
  }

  Edit {
    before: [form("old", 1_000, hold, [])],
    after: [form("new", 1_000, hold, List.filled_by(given, renaming))],
    entry: "form",
    stayed: 50_000,
    obstacle: if case == :one_missing { :no_value("new 999") } else { :between_checkpoints },
    next: "music",
    moves_next: case == :moving_later,
  }
}

fn main() { measure_each(Case.all, edit_for) }
