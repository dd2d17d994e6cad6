// What one call has asked of its host. This is kept apart from the call's frames and from any code,
// so an upgrade has no reason to touch it.

import ../script { Number, Prompt }

pub type History {
  // How many actions have been issued. They're numbered from 1.
  pub readonly issued: Size = 0,

  // The latest one, if it still needs its answer.
  pending: Frozen<Prompt>? = none,

  // The name of every action that has been issued, with its answer if it's had one as one-time.
  pub readonly actions: Map<Text, Number?> = Map(),
}
  claim if @pending is some(prompt) { @actions.has(prompt.name) }

pub type Decision = issue(Size) | reuse_answer(Number)

pub fn History.new() -> History { History {} }
pub fn History.is_waiting(self) -> Bool { @pending is not none }

// Decides what to do with an action that a script has reached. One that's to be issued is given its
// number, and is recorded as waiting for its answer.
pub fn History.reach(edit self, prompt: Frozen<Prompt>) -> Decision {
  require not @is_waiting()
  claim (result is :reuse_answer(_))
    == (not prompt.is_repeatable and (old self).has_issued_one_time(prompt.name))
  claim match result {
    :issue(number) => number == old @issued + 1 and @awaits(number)
    :reuse_answer(answer) => @first_answer(prompt.name) == answer and identical(self, old self)
  }

  claim prompt.is_repeatable or @has_issued_one_time(prompt.name)
  claim every name: Text {
    if (old self).has_issued_one_time(name) { @has_issued_one_time(name) }
  }

  // Every action is remembered, however it's marked.
  claim every name: Text {
    @actions.has(name) == (name == prompt.name or (old @actions).has(name))
  }

  if not prompt.is_repeatable and @first_answer(prompt.name) is some(answer) {
    return :reuse_answer(answer)
  }

  _ = @actions.position_or_insert(prompt.name, none)
  @issued += 1
  @pending = prompt
  :issue(@issued)
}

// Accepts the answer to the action that's waiting for one. Returns false for any other action.
pub fn History.answer(edit self, number: Size, value: Number) -> Bool {
  claim result == (old self).awaits(number)
  claim if result {
    not @is_waiting() and @issued == old @issued
  } else {
    identical(self, old self)
  }

  claim every name: Text {
    @has_issued_one_time(name) == (old self).has_issued_one_time(name)
  }

  claim every name: Text { @actions.has(name) == (old @actions).has(name) }

  if number != @issued { return false }
  prompt = @pending.take() else return false
  if not prompt.is_repeatable { @actions[prompt.name] = value }
  true
}

pub spec fn History.awaits(self, number: Int) -> Bool { @pending is not none and number == @issued }

// Whether a one-time action of this name has been issued, answered or not.
pub fn History.has_issued_one_time(self, name: Str) -> Bool {
  @first_answer(name) is not none
    or (@pending is some(prompt) and not prompt.is_repeatable and prompt.name == name)
}

fn History.first_answer(self, name: Str) -> Number? { try @actions.get(name) }
