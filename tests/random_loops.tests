// Makes programs that go round a loop of invocations, and later ones with one-time actions in the
// scripts that it invokes.

import callflow/script {
  Condition, Script, Step, act, checkpoint, invoke, leave_loop, number, repeat, set, variable, when,
}
import random { Rng }
import ./helpers { main_with }

const desk_names: List<Text> = ["a", "b", "c"]
const turn = variable("turn")

// Every turn reaches an action, and may also issue one, pass a checkpoint or leave the loop.
pub fn looping_program(edit rng: Rng) -> List<Script> {
  var body: List<Step> = [any_invocation(edit rng)]
  for step in [act("sorry", repeatable: true), checkpoint("round"), leave_loop()] {
    if rng.chance(0.4) { body.push(when(once_in(rng.between(30, 130)), [step])) }
  }

  for _ in 0..rng.below(3) {
    body.push(when(once_in(rng.between(1, 3)), [any_invocation(edit rng)]))
  }

  rng.shuffle(edit body)
  body.insert(0, set("turn", turn.plus(number(1))))
  desks(edit rng, 1.0) + [main_with([set("turn", number(0)), repeat(body), act("bye")])]
}

pub fn straight_program(edit rng: Rng) -> List<Script> {
  var steps = desk_names.map(name => invoke(name)) + [checkpoint("round")]
  rng.shuffle(edit steps)
  desks(edit rng, 0.1) + [main_with(steps)]
}

// Each has one action, which may be another's in the next version. A call can be busy inside one.
fn desks(edit rng: Rng, chance_of_repeatable: F64) -> List<Script> {
  var actions: List<Text> = ["charge", "notice", "survey"]
  rng.shuffle(edit actions)
  scripts = List.filled_by(desk_names.size, at => {
    repeatable = rng.chance(chance_of_repeatable)
    action = act(actions[at], if repeatable { "again" } else { "once" }, repeatable: repeatable)
    var steps = [action, checkpoint("here"), invoke("pause")]
    rng.shuffle(edit steps)
    Script { name: desk_names[at], steps }
  })

  scripts + [Script { name: "pause", steps: [] }]
}

fn any_invocation(edit rng: Rng) -> Step { invoke(desk_names[rng.below(desk_names.size)]) }
fn once_in(turns: Int) -> Condition { turn.remainder(number(turns)).equals(number(0)) }
