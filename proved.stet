// Laws about several calls. This file is only here for its proofs, and users can't import it.

import ./engine/actions { Marked, Name, is_one_time, name_in }
import ./engine/history { History }
import ./script { Number }

// All that can happen to a call's history. An upgrade isn't among them, since it's proved to leave
// every history alone, but it may lead the call to reach any action at all.
pub type Happening = reach(Marked) | answer(Size, Number)

// Counts how often a one-time action of some name is issued.
pub fn times_issued(name: Name, happenings: [Happening]) -> Int {
  claim result <= 1

  var history = History.new(), count = 0
  for happening in happenings {
    invariant count == 0 or (count == 1 and history.has_issued_one_time(name))

    match happening {
      :answer(number, value) => _ = history.answer(number, value)
      :reach(action) => if not history.is_waiting() {
        decision = history.reach(action)
        if decision is :issue(_) and is_one_time(action) and name_in(action) == name { count += 1 }
      }
    }
  }

  count
}

// Counts how many answers are accepted for the action with some number.
pub fn times_answered(wanted: Size, happenings: [Happening]) -> Int {
  claim result <= 1

  var history = History.new(), count = 0
  for happening in happenings {
    invariant count == 0 or (count == 1 and wanted <= history.issued and not history.awaits(wanted))

    match happening {
      :answer(number, value) => if history.answer(number, value) and number == wanted { count += 1 }
      :reach(action) => if not history.is_waiting() { _ = history.reach(action) }
    }
  }

  count
}
