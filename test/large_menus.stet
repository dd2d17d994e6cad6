// Adds or takes out ways to a menu that leads to a great many actions, among many calls.

import callflow/script {
  Condition, Script, Step, act, checkpoint, finish, invoke, number, variable, when,
}
import ./support/costs { Edit, measure_each }

fn holds(name: Str, value: Size) -> Condition { variable(name).equals(number(value)) }

fn say(name: Str) -> Step { act(name, into: "answer", repeatable: true) }

// Ten actions with names of their own, which may each have a checkpoint after it.
fn speech(script: Str, has_checkpoints: Bool) -> List<Step> {
  var steps = List<Step>()
  for at in 0..10 {
    steps.push(say("{script} step {at}"))
    if has_checkpoints { steps.push(checkpoint("said {at}")) }
  }

  steps
}

fn branches(options: Size) -> List<Step> {
  List.filled_by(options, at => when(holds("key", at), [invoke("option {at}"), finish(number(0))]))
}

// Every option could go back to the menu, and then none can.
fn without_ways_back(count: Size) -> Edit {
  options =
    List.filled_by(count, at => Script { name: "option {at}", steps: speech("option {at}", true) })

  way_back = when(holds("answer", 9), [invoke("menu", [variable("answer")])])
  menu = Script { name: "menu", parameters: ["key"], steps: branches(count) }
  Edit {
    before: [menu] + options.map(option => Script { ..option, steps: option.steps + [way_back] }),
    after: options,
    starts: List.filled_by(count, key => ("menu", [key])),
    rounds: 1,
    moved: 50_000,
  }
}

fn main() {
  measure_each([5_000, 10_000], count => without_ways_back(count))
}
