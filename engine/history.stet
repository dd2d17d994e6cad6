// What one call has asked of its host. This is kept apart from the call's frames and from any code,
// so an upgrade has no reason to touch it.

pub type History {
  // How many actions have been issued. They're numbered from 1.
  pub readonly issued: Size = 0,

  // Whether the latest one still needs its answer.
  pub readonly is_waiting: Bool = false,
}

pub fn History.new() -> History { History {} }

// Records that an action has gone to the host, and returns its number.
pub fn History.issue(edit self) -> Size {
  require not @is_waiting

  @issued += 1
  @is_waiting = true
  @issued
}

// Accepts the answer to the action that's waiting for one. Returns false for any other action.
pub fn History.answer(edit self, number: Size) -> Bool {
  if not @is_waiting or number != @issued { return false }
  @is_waiting = false
  true
}
