import ./action_set { ActionSet }
import ./shared_set { Algebra, SharedSet }

// A run of actions, as its start, its length and the gap between them. A few make a set with forks.
pub type Run = (u16, u8, u8)

pub fn flat_set(runs: [Run]) -> ActionSet {
  var actions = ActionSet.new()
  for (start, length, gap) in runs.first_items(6) {
    for at in 0..Int(length) {
      actions.add(u32(Int(start) % 8_000 + at * (1 + Int(gap) % 40)))
    }
  }

  actions
}

pub fn made_alone(actions: ActionSet) -> SharedSet {
  var algebra = Algebra.new()
  algebra.set_of(actions)
}
