// Adds or takes out ways to a menu that leads to a great many actions, among many calls.

import callflow/script {
  Condition, Script, Step, act, checkpoint, finish, invoke, number, repeat_while, set, variable,
  when,
}
import ./support/costs { Edit, measure_each }

fn holds(name: Str, value: Size) -> Condition { variable(name).equals(number(value)) }

fn say(name: Str) -> Step { act(name, into: "answer", repeatable: true) }

// Ten actions with names of their own, which may each have a checkpoint after it.
fn speech(script: Str, has_checkpoints: Bool) -> List<Step> {
  var steps = List<Step>()
  for at in 0..10 {
    steps.push(say("{script} step {at}"))
    if has_checkpoints { steps.push(checkpoint("said {at}")) }
  }

  steps
}

fn branches(options: Size) -> List<Step> {
  List.filled_by(options, at => when(holds("key", at), [invoke("option {at}"), finish(number(0))]))
}

// Every option could go back to the menu, and then none can.
fn without_ways_back(count: Size) -> Edit {
  plain =
    List.filled_by(count, at => Script { name: "option {at}", steps: speech("option {at}", true) })

  way_back = when(holds("answer", 9), [invoke("menu", [variable("answer")])])
  menu = Script { name: "menu", parameters: ["key"], steps: branches(count) }
  Edit {
    before: [menu] + plain.map(option => Script { ..option, steps: option.steps + [way_back] }),
    after: plain,
    starts: List.filled_by(count, key => ("menu", [key])),
    rounds: 1,
    moved: 50_000,
  }
}

fn options(count: Size) -> List<Script> {
  List.filled_by(count, at => Script { name: "option {at}", steps: speech("option {at}", false) })
}

// Holds callers for as long as they answer above 0, and then gives them a menu.
fn queue_for(menu: Str) -> List<Script> {
  holding = repeat_while(variable("answer").is_above(number(0)), [invoke("play", into: "answer")])
  [
    Script { name: "play", steps: [say("music"), finish(variable("answer"))] },
    Script { name: "queue", steps: [set("answer", number(1)), holding, invoke(menu)] },
  ]
}

// Four scripts that are waiting for a queue each come to lead back to the menu that follows it.
fn with_tiers_leading_back(count: Size) -> Edit {
  tiers = List.filled_by(4, at => Script {
    name: "tier {at}",
    steps: [invoke(if at == 3 { "queue" } else { "tier {at + 1}" }), checkpoint("served")],
  })

  choose = act("choose", into: "key", repeatable: true)
  menu = Script { name: "menu", steps: [choose] + branches(count) }
  Edit {
    before: options(count) + [menu] + queue_for("menu") + tiers,
    after: tiers.map(tier => Script { ..tier, steps: tier.steps + [invoke("menu")] }),
    starts: [("tier 0", [])],
    stayed: 200_000,
    obstacle: :would_repeat("option 0 step 0"),
    next: "music",
  }
}

type Case = without_ways_back(Size) | with_tiers_leading_back(Size)

fn edit_for(case: Case) -> Edit {
  match case {
    :without_ways_back(count) => without_ways_back(count)
    :with_tiers_leading_back(count) => with_tiers_leading_back(count)
  }
}

fn main() {
  cases: List<Case> = [
    :without_ways_back(5_000),
    :without_ways_back(10_000),
    :with_tiers_leading_back(500),
    :with_tiers_leading_back(10_000),
  ]

  measure_each(cases, edit_for)
}
