// Decides whether a move would open a way back to an action, and which one a report names.
//
// That's the first that the call has had. If it has had none, it's one that a frame above could
// issue: repeatable ones come before one-time ones, and then they go in the program's order.

import ./action_set { is_hinted }
import ./actions { Marked, Name, is_one_time, marked, name_in }
import ./history { History }
import ./program { Program }
import ./shared_set { Algebra, SharedSet }

// The order that the program first has its actions' names in, whenever they were installed.
pub type Ranks {
  of_name: List<u32> = [],

  // Changes whenever they may have, so that what was worked out from them is known to be stale.
  edition: u64 = 0,
}

pub fn Ranks.new() -> Ranks { Ranks {} }

pub fn Ranks.revise(edit self, program: Program, name_count: Size) {
  var of_name = List.filled(name_count, u32(0)), left = program.sum(code => code.requests.size)
  for code in reverse program {
    for request in reverse code.requests {
      left -= 1
      of_name[name_in(request.action)] = u32(left)
    }
  }

  self = Ranks { of_name, edition: @edition +% 1 }
}

pub fn Ranks.first_among(self, actions: [Marked]) -> Marked? {
  try actions.min_by(action => (is_one_time(action), @of_name[name_in(action)]))
}

fn Ranks.earlier(self, a: Marked?, b: Marked?) -> Marked? {
  @first_among([a else return b, b else return a])
}

// Thousands of frames ask about the same few sets, so this remembers what it has worked out.
pub type Search {
  pub algebra: Algebra = Algebra.new(),

  // The action that comes first in each set that it has looked at, by the set's serial.
  firsts: Map<u64, (SharedSet, Marked?)> = Map(),

  // The edition of the ranks that those go by, and how often the algebra had forgotten by then.
  firsts_from: (u64, u64) = (0, 0),
}
  claim every _, known in @firsts { is_sample(known.1, known.0) }

pub fn Search.new() -> Search { Search {} }

// Finds one of the reopened actions that a call has had, or could get from the frames `above`.
pub fn Search.reopened_action(
  edit self,
  reopened: SharedSet,
  history: History,
  above: SharedSet,
  ranks: Ranks,
) -> Name? {
  claim if result is some(name) { reopens(reopened, history, above, name) }
  claim if result is none {
    every name: Name { not reopens(reopened, history, above, name) }
  }

  // Most upgrades add nothing here, and then no call's history has to be read.
  if reopened.is_empty() { return none }
  hints = reopened.hints()
  for name in history.names() {
    if is_hinted(hints, name) and reopened.has(history.as_had(name)) { return name }
  }

  if above.is_empty() { return none }
  shared = @algebra.combine(:intersection, reopened, above)
  @forget_stale_firsts(ranks)
  name_in(try @first_to_come(shared, history, ranks))
}

// Whether only the new version could ask the host for the action again, either as things stand or
// once a frame above has issued it.
pub spec fn reopens(reopened: SharedSet, history: History, above: SharedSet, name: Name) -> Bool {
  (one_time, repeatable) = (marked(name, true), marked(name, false))
  if history.has_issued_one_time(name) { return reopened.holds(one_time) }
  (reopened.holds(one_time) and above.holds(one_time))
    or (reopened.holds(repeatable) and (history.has_issued(name) or above.holds(repeatable)))
}

// They'd be wrong under other ranks, and would keep sets in memory that the algebra has let go.
fn Search.forget_stale_firsts(edit self, ranks: Ranks) {
  now = (ranks.edition, @algebra.times_forgotten)
  if replace(edit @firsts_from, now) != now { @firsts.clear() }
}

// Finds the first of a set's actions that a call could still be issued.
fn Search.first_to_come(edit self, set: SharedSet, history: History, ranks: Ranks) -> Marked? {
  claim if result is some(action) {
    set.holds(action) and is_to_come(action, history)
  } else {
    every action: Marked { not (set.holds(action) and is_to_come(action, history)) }
  }

  first = try @first_in(set, ranks)
  if can_come(first, history) { return first }
  if set.halves() is some((low, high)) {
    return ranks.earlier(@first_to_come(low, history, ranks), @first_to_come(high, history, ranks))
  }

  var to_come = set.list()
  to_come.retain(action => can_come(action, history))
  ranks.first_among(to_come)
}

// A one-time action in the set may never be issued, so only the history excuses a repeatable one.
spec fn is_to_come(action: Marked, history: History) -> Bool {
  is_one_time(action) or not history.has_issued_one_time(name_in(action))
}

fn can_come(action: Marked, history: History) -> Bool {
  claim result == is_to_come(action, history)

  is_one_time(action) or history.as_had(name_in(action)) == action
}

fn Search.first_in(edit self, set: SharedSet, ranks: Ranks) -> Marked? {
  claim is_sample(result, set)

  if set.is_empty() { return none }
  if @firsts.get(set.serial()) is some(known) and known.0 == set { return known.1 }
  first = if set.halves() is some((low, high)) {
    ranks.earlier(@first_in(low, ranks), @first_in(high, ranks))
  } else {
    ranks.first_among(set.list())
  }

  @firsts[set.serial()] = (set, first)
  first
}

// Whether it's one of the set's actions, or none if there aren't any.
spec fn is_sample(sample: Marked?, set: SharedSet) -> Bool {
  if sample is some(action) {
    set.holds(action)
  } else {
    every action: Marked { not set.holds(action) }
  }
}
