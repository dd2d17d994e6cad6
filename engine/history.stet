// What one call has asked of its host. This is kept apart from the call's frames and from any code,
// so an upgrade has no reason to touch it.

import ../script { Number }
import ./actions { Marked, Name, is_one_time, name_in }

pub type History {
  // How many actions have been issued. They're numbered from 1.
  pub readonly issued: Size = 0,

  // The latest one, if it still needs its answer.
  pending: Marked? = none,

  // The name of every action that has been issued, with its answer if it's had one as one-time.
  pub readonly actions: Map<Name, Number?> = Map(),
}
  claim if @pending is some(action) { @actions.has(name_in(action)) }

pub type Decision = issue(Size) | reuse_answer(Number)

pub fn History.new() -> History { History {} }
pub fn History.is_waiting(self) -> Bool { @pending is not none }

// Decides what to do with an action that a script has reached. One that's to be issued is given its
// number, and is recorded as waiting for its answer.
pub fn History.reach(edit self, action: Marked) -> Decision {
  require not @is_waiting()
  claim (result is :reuse_answer(_))
    == (is_one_time(action) and (old self).has_issued_one_time(name_in(action)))
  claim match result {
    :issue(number) => number == old @issued + 1 and @awaits(number)
    :reuse_answer(answer) => @first_answer(name_in(action)) == answer and identical(self, old self)
  }

  claim not is_one_time(action) or @has_issued_one_time(name_in(action))
  claim every name: Name {
    if (old self).has_issued_one_time(name) { @has_issued_one_time(name) }
  }

  // Every action is remembered, however it's marked.
  claim every name: Name {
    @actions.has(name) == (name == name_in(action) or (old @actions).has(name))
  }

  if is_one_time(action) and @first_answer(name_in(action)) is some(answer) {
    return :reuse_answer(answer)
  }

  _ = @actions.position_or_insert(name_in(action), none)
  @issued += 1
  @pending = action
  :issue(@issued)
}

// Accepts the answer to the action that's waiting for one. Returns false for any other action.
pub fn History.answer(edit self, number: Size, value: Number) -> Bool {
  claim result == (old self).awaits(number)
  claim if result {
    not @is_waiting() and @issued == old @issued
  } else {
    identical(self, old self)
  }

  claim every name: Name {
    @has_issued_one_time(name) == (old self).has_issued_one_time(name)
  }

  claim every name: Name { @actions.has(name) == (old @actions).has(name) }

  if number != @issued { return false }
  action = @pending.take() else return false
  if is_one_time(action) { @actions[name_in(action)] = value }
  true
}

pub spec fn History.awaits(self, number: Int) -> Bool { @pending is not none and number == @issued }

// Whether a one-time action of this name has been issued, answered or not.
pub fn History.has_issued_one_time(self, name: Name) -> Bool {
  @first_answer(name) is not none
    or (@pending is some(action) and is_one_time(action) and name_in(action) == name)
}

fn History.first_answer(self, name: Name) -> Number? { try @actions.get(name) }
