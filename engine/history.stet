// What one call has asked of its host. This is kept apart from the call's frames and from any code,
// so an upgrade has no reason to touch it.

import ../script { Number, Prompt }

pub type History {
  // How many actions have been issued. They're numbered from 1.
  pub readonly issued: Size = 0,

  // The latest one, if it still needs its answer.
  pending: Frozen<Prompt>? = none,

  // The answers to one-time actions, by name.
  answers: Map<Text, Number> = Map(),
}

pub type Decision = issue(Size) | reuse_answer(Number)

pub fn History.new() -> History { History {} }
pub fn History.is_waiting(self) -> Bool { @pending is not none }

// Decides what to do with an action that a script has reached. One that's to be issued is given its
// number, and is recorded as waiting for its answer.
pub fn History.reach(edit self, prompt: Frozen<Prompt>) -> Decision {
  require not @is_waiting()

  if not prompt.is_repeatable and @answers.get(prompt.name) is some(answer) {
    return :reuse_answer(answer)
  }

  @issued += 1
  @pending = prompt
  :issue(@issued)
}

// Accepts the answer to the action that's waiting for one. Returns false for any other action.
pub fn History.answer(edit self, number: Size, value: Number) -> Bool {
  if number != @issued { return false }
  prompt = @pending.take() else return false
  if not prompt.is_repeatable { @answers[prompt.name] = value }
  true
}
