// Counts the calls that would miss each action.

import ./action_set { ActionSet }
import ./actions { Names, name_in }
import ./bytecode { Position }
import ./library { CodeId }
import ./misses { Misses }
import ./shared_set { Algebra, SharedSet, tally }

// How many calls would miss an action at once, and how many others are at risk of missing it.
pub data Total { action: Text, at_once: Size, at_risk: Size }

// A frame that would miss something, either by moving at once or later.
pub data Loss { code: CodeId, position: Position, is_at_once: Bool, misses: Misses }

// Calls whose frames are at the same places have the same actions at stake, which may be thousands.
// So those are counted once for the whole group, and each call takes off what it has been issued.
pub type Totals { groups: Map<List<(CodeId, Position, Bool)>, Group> = Map(), issued: Counts }

data Group { first_call: List<Loss>, call_count: Size = 0 }

// These have an entry for each name.
data Counts { at_once: List<Size>, at_risk: List<Size> }

pub fn Totals.new(names: Names) -> Totals { Totals { issued: Counts.new(names) } }

pub fn Totals.add_call(edit self, losses: [Loss]) {
  places = losses.map(loss => (loss.code, loss.position, loss.is_at_once))
  @groups.get_or_insert_by(places, () => Group { first_call: copy losses }).call_count += 1
  @issued.add_issued(losses)
}

// Lists the actions that any call would miss or is at risk of missing, sorted by name. A call
// counts once for an action, and is only at risk of one that it wouldn't miss at once.
pub fn Totals.list(self, names: Names, edit algebra: Algebra) -> List<Total> {
  var at_once_in = List<(SharedSet, Size)>(), at_risk_in = List<(SharedSet, Size)>()
  for _, group in @groups {
    var now = SharedSet.new(), later = SharedSet.new()
    for loss in group.first_call {
      edit actions = if loss.is_at_once { now } else { later }
      algebra.add_all(edit actions, loss.misses.at_stake)
    }

    at_once_in.push((now, group.call_count))
    at_risk_in.push((algebra.combine(:names_not_in, later, now), group.call_count))
  }

  at_stake = Counts {
    at_once: tally(at_once_in, names.end()),
    at_risk: tally(at_risk_in, names.end()),
  }

  var found = List<Total>()
  for name in 0..names.end() {
    at_once = at_stake.at_once[name] - @issued.at_once[name]
    at_risk = at_stake.at_risk[name] - @issued.at_risk[name]
    if at_once > 0 or at_risk > 0 {
      found.push(Total { action: names.text_of(u32(name)), at_once, at_risk })
    }
  }

  found.sorted_by(total => total.action[..])
}

fn Counts.new(names: Names) -> Counts {
  Counts { at_once: List.filled(names.end(), 0), at_risk: List.filled(names.end(), 0) }
}

fn Counts.add_issued(edit self, losses: [Loss]) {
  var now = ActionSet.new(), later = ActionSet.new()
  for loss in losses {
    edit actions = if loss.is_at_once { now } else { later }
    actions.add_all(loss.misses.issued)
  }

  for action in now.list() { @at_once[name_in(action)] += 1 }
  for action in later.names_not_in(now).list() { @at_risk[name_in(action)] += 1 }
}
