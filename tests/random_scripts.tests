// Makes scripts from so few names that two of them often share checkpoints, variables and actions.

import random { Rng }
import callflow/script {
  Condition, Expression, Operator, Script, Step, act, checkpoint, fallback, finish, invoke,
  leave_loop, number, repeat, set, variable, when,
}

pub const script_names: List<Text> = ["a", "b", "c"]
const variable_names: List<Text> = ["p", "x", "y", "z"]

type Writer { rng: Rng, unused_checkpoints: List<Text> = ["one", "two", "three"] }

// The script takes one argument. It's usually valid, but not always.
pub fn random_script(name: Str, seed: u64) -> Script {
  var writer = Writer { rng: random.new(seed) }
  writer.rng.shuffle(edit writer.unused_checkpoints)
  Script { name, parameters: ["p"], steps: writer.steps(["p"], 0, false) }
}

fn Writer.pick(edit self, names: [Text]) -> Text { names[@rng.below(names.size)] }

// `known` lists variables that are sure to have values.
fn Writer.steps(edit self, take known: List<Text>, depth: Int, is_in_loop: Bool) -> List<Step> {
  var steps = List<Step>()
  for _ in 0..@rng.below(if depth == 0 { 12 } else { 4 }) {
    target = @pick(variable_names)
    into: Text? = if @rng.chance(0.6) { target } else { none }
    value = @expression(known)
    match @rng.below(if depth < 3 { 17 } else { 13 }) {
      0..=1 => {
        steps.push(set(target, value))
        known.push(target)
      }
      2..=5 => {
        name = @pick(["greet", "charge", "music"])
        repeatable = is_in_loop or @rng.chance(0.5)
        steps.push(act(name, "{@rng.below(100)}", [value, @expression(known)], into, repeatable))
        if into is not none { known.push(target) }
      }
      6 => {
        steps.push(invoke(@pick(script_names), [value], into))
        if into is not none { known.push(target) }
      }
      7..=11 => if @unused_checkpoints.pop() is some(name) {
        fallbacks = List.filled_by(
          @rng.below(3),
          _ => fallback(@pick(variable_names), @expression(variable_names)),
        )
        steps.push(checkpoint(name, fallbacks))
      }
      12 => if is_in_loop {
        steps.push(leave_loop())
      } else if depth > 0 {
        steps.push(finish(value))
      }
      13..=14 => {
        condition = @condition(known)
        steps.push(
          when(
            condition,
            @steps(known, depth + 1, is_in_loop),
            @steps(known, depth + 1, is_in_loop),
          )
        )
      }
      15 => steps.push(repeat(@steps(known, depth + 1, true)))
      else => steps.push(
        repeat(@steps(known, depth + 1, true) + [when(@condition(known), [leave_loop()])])
      )
    }
  }

  steps
}

fn Writer.expression(edit self, known: [Text]) -> Expression {
  match @rng.below(200) {
    0 => variable(@pick(variable_names))
    1..=2 => number(999_999_999_999_999_999)
    3..=40 => :arithmetic(Operator.all[@rng.below(5)], @expression(known), @expression(known))
    41..=90 => number(@rng.below(9) - 2)
    else => variable(@pick(known))
  }
}

fn Writer.condition(edit self, known: [Text]) -> Condition {
  match @rng.below(8) {
    0 => @condition(known).negated()
    1 => @condition(known).and_also(@condition(known))
    2 => @condition(known).or_else(@condition(known))
    3..=4 => @expression(known).equals(@expression(known))
    else => @expression(known).is_below(@expression(known))
  }
}
