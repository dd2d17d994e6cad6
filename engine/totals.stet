// Counts the calls that would miss each action.

import ./action_set { ActionSet }
import ./actions { Names, name_in }

// How many calls would miss an action at once, and how many others are at risk of missing it.
pub data Total { action: Text, at_once: Size, at_risk: Size }

// These have an entry for each name.
pub type Totals { at_once: List<Size>, at_risk: List<Size> }

pub fn Totals.new(names: Names) -> Totals {
  Totals { at_once: List.filled(names.end(), 0), at_risk: List.filled(names.end(), 0) }
}

// Takes the names that any of a call's moves miss, and those in any of its risks.
pub fn Totals.add_call(edit self, missed: ActionSet, risked: ActionSet) {
  for action in missed.list() { @at_once[name_in(action)] += 1 }
  for action in risked.names_not_in(missed).list() { @at_risk[name_in(action)] += 1 }
}

// Lists the actions that any call was counted for, sorted by name.
pub fn Totals.list(self, names: Names) -> List<Total> {
  var found = List<Total>()
  for name, at_once in @at_once {
    at_risk = @at_risk[name]
    if at_once > 0 or at_risk > 0 {
      found.push(Total { action: names.text_of(u32(name)), at_once, at_risk })
    }
  }

  found.sorted_by(total => total.action[..])
}
