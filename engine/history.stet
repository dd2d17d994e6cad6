// What one call has asked of its host. This is kept apart from the call's frames and from any code,
// so an upgrade has no reason to touch it.

import ../script { Number, Prompt }

pub type History {
  // How many actions have been issued. They're numbered from 1.
  pub readonly issued: Size = 0,

  // The latest one, if it still needs its answer.
  pending: Frozen<Prompt>? = none,

  // The answers to one-time actions, by name.
  answers: Map<Text, Number> = Map(),
}

pub type Decision = issue(Size) | reuse_answer(Number)

pub fn History.new() -> History { History {} }
pub fn History.is_waiting(self) -> Bool { @pending is not none }

// Decides what to do with an action that a script has reached. One that's to be issued is given its
// number, and is recorded as waiting for its answer.
pub fn History.reach(edit self, prompt: Frozen<Prompt>) -> Decision {
  require not @is_waiting()
  claim (result is :reuse_answer(_))
    == (not prompt.is_repeatable and (old self).has_issued(prompt.name))
  claim match result {
    :issue(number) => number == old @issued + 1 and @awaits(number)
    :reuse_answer(answer) => @answers.get(prompt.name) == answer and identical(self, old self)
  }

  claim prompt.is_repeatable or @has_issued(prompt.name)
  claim every name: Text {
    if (old self).has_issued(name) { @has_issued(name) }
  }

  if not prompt.is_repeatable and @answers.get(prompt.name) is some(answer) {
    return :reuse_answer(answer)
  }

  @issued += 1
  @pending = prompt
  :issue(@issued)
}

// Accepts the answer to the action that's waiting for one. Returns false for any other action.
pub fn History.answer(edit self, number: Size, value: Number) -> Bool {
  claim result == (old self).awaits(number)
  claim if result {
    not @is_waiting() and @issued == old @issued
  } else {
    identical(self, old self)
  }

  claim every name: Text { @has_issued(name) == (old self).has_issued(name) }

  if number != @issued { return false }
  prompt = @pending.take() else return false
  if not prompt.is_repeatable { @answers[prompt.name] = value }
  true
}

pub spec fn History.awaits(self, number: Int) -> Bool { @pending is not none and number == @issued }

// Whether a one-time action of this name has been issued, answered or not.
pub spec fn History.has_issued(self, name: Str) -> Bool {
  @answers.has(name)
    or (@pending is some(prompt) and not prompt.is_repeatable and prompt.name == name)
}
