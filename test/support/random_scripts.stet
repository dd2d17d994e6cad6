// Makes scripts from so few names that two of them often share checkpoints, variables and actions.

import random { Rng }
import callflow/script {
  Condition, Expression, Number, Operator, Script, Step, act, checkpoint, fallback, finish, invoke,
  leave_loop, number, repeat, set, variable, when,
}

pub data Style {
  script_names: List<Text> = ["a", "b", "c"],
  action_names: List<Text> = ["greet", "charge", "music"],

  // Whether to add unusual sizes: of numbers, of expressions, and of lists of variables or numbers.
  is_extreme: Bool = false,
}

pub const extreme = Style {
  script_names: ["a", "b", "c", "d", "e"],
  action_names: List.filled_by(12, number => "action {number}"),
  is_extreme: true,
}

const variable_names: List<Text> = ["p", "x", "y", "z"]

type Writer { rng: Rng, style: Style, unused_checkpoints: List<Text> = ["one", "two", "three"] }

// The script takes one argument. It's usually valid, but not always.
pub fn random_script(name: Str, seed: u64, style: Style) -> Script {
  var writer = Writer { rng: random.new(seed), style }, steps = List<Step>()
  writer.rng.shuffle(edit writer.unused_checkpoints)
  if style.is_extreme and writer.rng.chance(0.3) {
    count = writer.rng.below(6) + (if writer.rng.chance(0.1) { 248 } else { 11 })
    steps = List.filled_by(count, at => set("spare {at}", number(at)))
  }

  Script { name, parameters: ["p"], steps: steps + writer.steps(["p"], 0, false) }
}

// Returns an argument or an answer.
pub fn any_number(edit rng: Rng, style: Style) -> Number {
  if style.is_extreme and rng.chance(0.1) { edge_number(edit rng) } else { rng.below(4) }
}

// Returns a number that's next to a power of two, or to its negative.
fn edge_number(edit rng: Rng) -> Number {
  power = 1 << [7, 15, 30, 31, 31, 31, 32, 40, 44, 59][rng.below(10)]
  (if rng.chance(0.5) { power } else { -power }) + rng.between(-1, 1)
}

fn Writer.pick(edit self, names: [Text]) -> Text { names[@rng.below(names.size)] }

// `known` lists variables that are sure to have values.
// allow(may-not-terminate): steps only nest while `depth` is under 3.
fn Writer.steps(edit self, take known: List<Text>, depth: Int, is_in_loop: Bool) -> List<Step> {
  var steps = List<Step>()
  for _ in 0..@rng.below(if depth == 0 { 12 } else { 4 }) {
    target = @pick(variable_names)
    into: Text? = if @rng.chance(0.6) { target } else { none }
    value = @expression(known)
    match @rng.below(if depth < 3 { 17 } else { 13 }) {
      0..=1 => {
        steps.push(set(target, value))
        known.push(target)
      }
      2..=5 => {
        name = @pick(@style.action_names)
        repeatable = is_in_loop or @rng.chance(0.5)
        text = "{@rng.below(100)}"
        more =
          List.filled_by(if @style.is_extreme { @rng.below(6) } else { 1 }, _ => @expression(known))
        steps.push(act(name, text, [value] + more, into, repeatable))
        if into is not none { known.push(target) }
      }
      6 => {
        steps.push(invoke(@pick(@style.script_names), [value], into))
        if into is not none { known.push(target) }
      }
      7..=11 => if @unused_checkpoints.pop() is some(name) {
        fallbacks = List.filled_by(
          @rng.below(3),
          _ => fallback(@pick(variable_names), @expression(variable_names)),
        )
        steps.push(checkpoint(name, fallbacks))
      }
      12 => if is_in_loop {
        steps.push(leave_loop())
      } else if depth > 0 {
        steps.push(finish(value))
      }
      13..=14 => {
        condition = @condition(known)
        steps.push(
          when(
            condition,
            @steps(copy known, depth + 1, is_in_loop),
            @steps(copy known, depth + 1, is_in_loop),
          )
        )
      }
      15 => steps.push(repeat(@steps(copy known, depth + 1, true)))
      else => steps.push(
        repeat(@steps(copy known, depth + 1, true) + [when(@condition(known), [leave_loop()])])
      )
    }
  }

  steps
}

// allow(may-not-terminate): an expression has less than one operand on average.
fn Writer.expression(edit self, known: [Text]) -> Expression {
  if @style.is_extreme {
    match @rng.below(30) {
      0 => return number(edge_number(edit @rng))
      1..=4 => return @arithmetic(known)
      else => {}
    }
  }

  match @rng.below(200) {
    0 => variable(@pick(variable_names))
    1..=2 => number(999_999_999_999_999_999)
    3..=40 => @arithmetic(known)
    41..=90 => number(@rng.below(9) - 2)
    else => variable(@pick(known))
  }
}

fn Writer.arithmetic(edit self, known: [Text]) -> Expression {
  :arithmetic(Operator.all[@rng.below(5)], @expression(known), @expression(known))
}

// allow(may-not-terminate): a condition holds less than one other on average.
fn Writer.condition(edit self, known: [Text]) -> Condition {
  match @rng.below(8) {
    0 => @condition(known).negated()
    1 => @condition(known).and_also(@condition(known))
    2 => @condition(known).or_else(@condition(known))
    3..=4 => @expression(known).equals(@expression(known))
    else => @expression(known).is_below(@expression(known))
  }
}
