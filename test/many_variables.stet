// Upgrades a script with many variables, which fallbacks rename, among many calls.

import callflow/script {
  Fallback, Script, Step, act, checkpoint, fallback, finish, invoke, number, repeat_while, set,
  variable,
}
import ./support/costs { Edit, measure_each }

const count = 1_000
const music = act("music", into: "answer", repeatable: true)
const notice = act("notice", repeatable: true)
const play = Script { name: "play", steps: [music, finish(variable("answer"))] }

// Sets its variables, holds for as long as the answer is above 0, and then sends them all.
fn form(prefix: Str, hold: List<Step>, fallbacks: List<Fallback>) -> Script {
  steps = List.filled_by(count, at => set("{prefix} {at}", number(at))) + [
    set("answer", number(1)),
    repeat_while(variable("answer").is_above(number(0)), hold + [checkpoint("held", fallbacks)]),
    act("send", "", List.filled_by(count, at => variable("{prefix} {at}"))),
  ]

  Script { name: "form", steps }
}

// Which of the renamed variables get a value.
type Supply = every_one | all_by_second_try | all_but_first | all_but_last

// Where the callers are waiting at the upgrade.
type Wait = at_checkpoint | before_checkpoint | in_invoked_script

data Case { supply: Supply, wait: Wait, callers: Size }

fn fallbacks_for(supply: Supply) -> List<Fallback> {
  renamings = List.filled_by(count, at => fallback("new {at}", variable("old {at}")))
  match supply {
    :every_one => renamings
    :all_by_second_try =>
      renamings.map(each => fallback(each.variable, variable("none"))) + renamings
    :all_but_first => copy renamings[1..]
    :all_but_last => copy renamings[..count - 1]
  }
}

fn edit_for(case: Case) -> Edit {
  hold: List<Step> = match case.wait {
    :at_checkpoint => [music]
    :before_checkpoint => [notice, music]
    :in_invoked_script => [invoke("play", into: "answer")]
  }

  missing: Text? = match case.supply {
    :every_one | :all_by_second_try => none
    :all_but_first => "new 0"
    :all_but_last => "new {count - 1}"
  }

  is_early = case.wait == :before_checkpoint
  moved = if missing is none and not is_early { case.callers } else { 0 }
  Edit {
    before: [form("old", hold, []), play],
    after: [form("new", hold, fallbacks_for(case.supply))],
    starts: [("form", [])],
    callers: case.callers,
    moved,
    stayed: case.callers - moved,
    obstacle: if missing is some(name) and not is_early {
      :no_value(name)
    } else {
      :between_checkpoints
    },
    next: if is_early and missing is not none { none } else { "music" },
    moves_next: missing is none,
    lists_many_variables: moved > 0,
  }
}

fn main() {
  var cases: List<Case> = [
    Case { supply: :all_but_last, wait: :at_checkpoint, callers: 50_000 },
    Case { supply: :every_one, wait: :before_checkpoint, callers: 50_000 },
  ]

  for supply in Supply.all {
    for wait in Wait.all {
      // Where they all move at once, a preview lists 2,000 names for each.
      all_move = supply is :every_one | :all_by_second_try and wait != :before_checkpoint
      cases.push(Case { supply, wait, callers: if all_move { 3_000 } else { 10_000 } })
    }
  }

  measure_each(cases, edit_for)
}
