// The scripts of a made-up call center, in as many versions as its shift leads care to write.
//
// They're in tiers. A call begins in the first, and each script passes it on to one of the next
// tier or to a hold routine, so a call on hold is two to five frames deep. Any of them may also
// invoke a lookup, which soon returns.

import callflow/script {
  Condition, Expression, Script, Step, act, checkpoint, fallback, finish, invoke, number,
  repeat_while, set, variable, when,
}
import random { Rng }

pub const tier_size = 110
const tier_count = 4
const first_lookup = tier_count * tier_size

// Most callers wait in this one.
pub const main_hold = first_lookup + 40
pub const script_count = main_hold + 20

const variables: List<Text> = [
  "line", "place", "account", "balance", "choice", "language", "minutes", "score", "tries", "zone",
  "region",
]

pub fn name_of(index: Int) -> Text {
  kind = if index >= main_hold { "hold" } else if index >= first_lookup { "lookup" } else { "menu" }
  "{kind} {index}"
}

pub fn all_scripts(version: Int) -> List<Script> {
  List.filled_by(script_count, index => script_for(index, version))
}

type Writer {
  rng: Rng,
  index: Int,
  version: Int,
  steps: List<Step> = [],
  actions: Int = 0,
  checkpoints: Int = 0,
}

// Every version has new words and a new variable, which most checkpoints have a fallback for. Some
// rename a checkpoint, add an action, or repeat at the end an action from the start.
pub fn script_for(index: Int, version: Int) -> Script {
  var writer = Writer { rng: random.new(index), index, version }
  for name in variables[2..] { writer.steps.push(set(name, writer.first_value())) }
  writer.steps.push(set(writer.offer(), number(version)))

  length = writer.rng.between(4, 36)
  writer.add_work(length)
  if index >= main_hold {
    writer.add_hold_loop()
  } else if index < first_lookup {
    writer.add_transfer()
  }

  writer.add_work(length)
  if version % 4 == 3 { writer.steps.push(writer.action("survey {version}", true)) }
  if version % 8 == 5 { writer.steps.push(writer.action("step 1", true)) }
  writer.steps.push(finish(variable("score").plus(variable(writer.offer()))))
  Script { name: name_of(index), parameters: ["line", "place"], steps: writer.steps }
}

fn Writer.offer(self) -> Text { "offer {@version}" }
fn Writer.is_lookup(self) -> Bool { first_lookup <= @index < main_hold }
fn Writer.target(edit self) -> Text { variables[@rng.between(2, variables.size - 1)] }
fn Writer.operand(edit self) -> Expression { variable(variables[@rng.below(variables.size)]) }

fn Writer.first_value(edit self) -> Expression {
  if @rng.chance(0.5) { return number(@rng.below(100)) }
  variable("line").plus(number(@rng.below(100)))
}

fn Writer.value(edit self) -> Expression {
  small = number(@rng.between(2, 50))
  match @rng.below(6) {
    0 => @operand().plus(small)
    1 => @operand().minus(@operand())
    2 => @operand().plus(@operand()).remainder(number(10_007))
    3 => @operand().times(small).plus(@operand()).remainder(number(1_000_003))
    4 => @operand().divided_by(small)
    else => @operand()
  }
}

fn Writer.condition(edit self) -> Condition {
  match @rng.below(3) {
    0 => @operand().remainder(number(@rng.between(2, 4))).equals(number(0))
    1 => @operand().is_below(@operand())
    else => @operand().is_above(number(@rng.below(100)))
  }
}

fn Writer.action(edit self, name: Str, repeatable: Bool) -> Step {
  numbers = List.filled_by(@rng.below(3), _ => @operand())
  into: Text? = if @rng.chance(0.6) { @target() } else { none }
  act(
    "{name_of(@index)} {name}",
    "What {name} says in version {@version}",
    numbers,
    into,
    repeatable,
  )
}

// A lookup may be invoked twice in a call, so its actions have to be repeatable.
fn Writer.next_action(edit self) -> Step {
  @actions += 1
  @action("step {@actions}", @rng.chance(0.5) or @is_lookup())
}

fn Writer.next_checkpoint(edit self) -> Step {
  @checkpoints += 1
  name = if @checkpoints == 2 { "second {@version / 2}" } else { "point {@checkpoints}" }
  if @checkpoints % 5 == 4 { return checkpoint(name) }
  checkpoint(name, [fallback(@offer(), variable("line").remainder(number(10)))])
}

fn Writer.add_work(edit self, length: Int) {
  var left = length
  while left > 0 {
    match @rng.below(20) {
      0..=2 => {
        @steps.push(@next_action())
        if @rng.chance(0.7) { @steps.push(@next_checkpoint()) }
        left -= 2
      }
      3..=6 => {
        otherwise = if @rng.chance(0.3) { @next_action() } else { set(@target(), @value()) }
        @steps.push(when(@condition(), [set(@target(), @value())], [otherwise]))
        left -= 3
      }
      7 if @index < first_lookup => {
        lookup = name_of(@rng.between(first_lookup, main_hold - 1))
        @steps.push(when(@condition(), [invoke(lookup, [@operand(), @operand()], into: @target())]))
        left -= 2
      }
      else => {
        @steps.push(set(@target(), @value()))
        left -= 1
      }
    }
  }
}

fn Writer.add_transfer(edit self) {
  next_tier = (@index / tier_size + 1) * tier_size
  hold = if @rng.chance(0.85) { main_hold } else { @rng.between(main_hold, script_count - 1) }
  var transfer = pass_to(hold)
  if next_tier < first_lookup {
    for divisor in [3, 2] {
      is_chosen = variable("line").plus(number(@index)).remainder(number(divisor)).equals(number(0))
      transfer = when(is_chosen, [pass_to(next_tier + @rng.below(tier_size))], [transfer])
    }
  }

  @steps += [transfer, @next_checkpoint()]
}

fn pass_to(index: Int) -> Step {
  invoke(name_of(index), [variable("line").divided_by(number(3)), variable("place")], into: "score")
}

// Callers who are hearing the announcement aren't at a checkpoint, and a few who have only just
// arrived have nothing for the fallback to go by.
fn Writer.add_hold_loop(edit self) {
  (place, line) = (variable("place"), variable("line"))
  @steps += [
    when(line.remainder(number(8)).is_above(number(0)), [set("rank", line.remainder(number(5)))]),
    repeat_while(place.is_above(number(0)), [
      act("{name_of(@index)} music", "Tune {@version}", [place], "choice", repeatable: true),
      checkpoint("waiting", [fallback(@offer(), variable("rank").plus(number(1)))]),
      set("rank", line.remainder(number(5))),
      set("place", place.minus(number(1))),
      set("minutes", variable("minutes").plus(variable(@offer()))),
      when(place.remainder(number(6)).equals(number(0)), [@action("announcement", true)]),
    ]),
  ]
}
