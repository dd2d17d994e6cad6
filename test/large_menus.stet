// Adds or takes out ways to a menu that leads to a great many actions, among many calls.

import callflow/script {
  Condition, Script, Step, act, checkpoint, finish, invoke, number, repeat_while, set, variable,
  when,
}
import ./support/costs { Edit, measure_each }

fn holds(name: Str, value: Size) -> Condition { variable(name).equals(number(value)) }

const choose = act("choose", into: "key", repeatable: true)

fn say(name: Str) -> Step { act(name, into: "answer", repeatable: true) }

// Ten actions with names of their own, which may each have a checkpoint after it.
fn speech(script: Str, has_checkpoints: Bool) -> List<Step> {
  var steps = List<Step>()
  for at in 0..10 {
    steps.push(say("{script} step {at}"))
    if has_checkpoints { steps.push(checkpoint("said {at}")) }
  }

  steps
}

fn branch(option: Size) -> Step {
  when(holds("key", option), [invoke("option {option}"), finish(number(0))])
}

// Every option could go back to the menu, and then none can.
fn without_ways_back(count: Size) -> Edit {
  plain =
    List.filled_by(count, at => Script { name: "option {at}", steps: speech("option {at}", true) })

  way_back = when(holds("answer", 9), [invoke("menu", [variable("answer")])])
  menu = Script { name: "menu", parameters: ["key"], steps: List.filled_by(count, branch) }
  Edit {
    before: [menu] + plain.map(option => Script { ..option, steps: option.steps + [way_back] }),
    after: plain,
    starts: List.filled_by(count, key => ("menu", [key])),
    rounds: 1,
    moved: 50_000,
  }
}

fn options(count: Size) -> List<Script> {
  List.filled_by(count, at => Script { name: "option {at}", steps: speech("option {at}", false) })
}

// Holds callers for as long as they answer above 0, and then gives them a menu.
fn queue_for(menu: Str) -> List<Script> {
  holding = repeat_while(variable("answer").is_above(number(0)), [invoke("play", into: "answer")])
  [
    Script { name: "play", steps: [say("music"), finish(variable("answer"))] },
    Script { name: "queue", steps: [set("answer", number(1)), holding, invoke(menu)] },
  ]
}

// Four scripts that are waiting for a queue each come to lead back to the menu that follows it.
fn with_tiers_leading_back(count: Size) -> Edit {
  tiers = List.filled_by(4, at => Script {
    name: "tier {at}",
    steps: [invoke(if at == 3 { "queue" } else { "tier {at + 1}" }), checkpoint("served")],
  })

  menu = Script { name: "menu", steps: [choose] + List.filled_by(count, branch) }
  Edit {
    before: options(count) + [menu] + queue_for("menu") + tiers,
    after: tiers.map(tier => Script { ..tier, steps: tier.steps + [invoke("menu")] }),
    starts: [("tier 0", [])],
    stayed: 200_000,
    obstacle: :would_repeat("option 0 step 0"),
    next: "music",
  }
}

const size = 5_000

// What the callers' scripts end by invoking. Half of the menu is every other option, so that its
// actions' numbers are mixed in with the rest.
type Ending = nothing | half_of_menu | whole_menu

// The callers are spread over many short scripts, or over the checkpoints of one long one.
type Layout = many_scripts | one_script

// They're waiting for an action of their own script, or in a queue that leads to half of the menu.
type Wait = for_action | in_queue

data Shape { from: Ending, to: Ending, layout: Layout, wait: Wait }

fn lines(shape: Shape, ending: Ending, version: Size) -> List<Script> {
  first = set("version", number(version))
  waiting = List
    .filled_by(size, at => [
      if shape.wait == :in_queue { invoke("queue") } else { say("hold {at}") },
      checkpoint("served {at}"),
    ])
    .map(steps => copy steps[..])
  last: List<Step> = if ending == :nothing { [] } else { [invoke(ending.name)] }
  if shape.layout == :one_script {
    parts = List.filled_by(size, at => when(variable("key").is_below(number(at + 1)), waiting[at]))
    steps = [first] + parts + speech("line", false) + last
    return [Script { name: "line", parameters: ["key"], steps }]
  }

  List.filled_by(size, at => Script {
    name: "line {at}",
    steps: [first] + waiting[at] + speech("line {at}", true) + last,
  })
}

fn edit_of_shape(shape: Shape) -> Edit {
  menus = [
    Script {
      name: "half_of_menu",
      steps: [choose] + List.filled_by(size / 2, at => branch(2 * at)),
    },
    Script { name: "whole_menu", steps: [choose] + List.filled_by(size, branch) },
  ]

  // In the long script, only the last queue isn't followed by another, and so by half of the menu.
  callers = 4 * size
  is_held = shape.wait == :in_queue and shape.from == :nothing and shape.to != :nothing
  stayed = if not is_held { 0 } else if shape.layout == :one_script { 4 } else { callers }
  Edit {
    before: options(size) + menus + queue_for("half_of_menu") + lines(shape, shape.from, 1),
    after: lines(shape, shape.to, 2),
    starts: List.filled_by(size, at => {
      if shape.layout == :one_script { ("line", [at]) } else { ("line {at}", []) }
    }),
    callers,
    moved: callers - stayed,
    stayed,
    obstacle: :would_repeat("option 0 step 0"),
    next: if shape.wait == :in_queue { "music" } else { none },
  }
}

type Case = without_ways_back(Size) | with_tiers_leading_back(Size) | of_shape(Shape)

fn edit_for(case: Case) -> Edit {
  match case {
    :without_ways_back(count) => without_ways_back(count)
    :with_tiers_leading_back(count) => with_tiers_leading_back(count)
    :of_shape(shape) => edit_of_shape(shape)
  }
}

fn main() {
  var cases: List<Case> = [
    :without_ways_back(5_000),
    :without_ways_back(10_000),
    :with_tiers_leading_back(500),
    :with_tiers_leading_back(10_000),
  ]

  for from in Ending.all {
    for to in Ending.all {
      if from == to and to != :whole_menu { continue }
      for layout in Layout.all {
        for wait in Wait.all { cases.push(:of_shape(Shape { from, to, layout, wait })) }
      }
    }
  }

  measure_each(cases, edit_for)
}
