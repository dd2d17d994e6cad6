// Counts how often each call has skipped each one-time action since it last issued any action.

must only panic explicitly

import ./actions { Name }

const max_skips = 99

// Few calls ever skip an action, so this is kept apart from them, and by their ids.
pub type Skips { tallies: Map<u64, Tally> = Map() }

// `issued` is how many actions the call had issued when these were counted. The next one makes them
// void, so issuing it costs nothing.
data Tally { issued: Size, counts: Map<Name, Count> = Map() }

type Count = u8 where it <= max_skips

pub fn Skips.new() -> Skips { Skips {} }

// How often a call has skipped an action since it issued the one with this number.
pub spec fn Skips.count(self, call: u64, issued: Int, name: Name) -> Int {
  tally = @tallies.get(call) else return 0
  if tally.issued == issued { tally.counts.get(name) else 0 } else { 0 }
}

// Counts one more skip, or returns false if that would be too many.
pub fn Skips.allow(edit self, call: u64, issued: Size, name: Name) -> Bool {
  claim result == ((old self).count(call, issued, name) < 99)
  claim every each: Name {
    @count(call, issued, each)
      == (old self).count(call, issued, each) + Int(result and each == name)
  }

  claim @spares_others(old self, call)

  edit tally = @tallies.get_or_insert_by(call, () => Tally { issued })
  if tally.issued != issued {
    tally.issued = issued
    tally.counts.clear()
  }

  edit count = tally.counts.get_or_insert(name, 0)
  if count == max_skips { return false }
  count += 1
  true
}

// Frees what was kept for a call that has ended.
pub inline fn Skips.forget(edit self, call: u64) {
  claim @spares_others(old self, call)

  if not @tallies.is_empty() { @tallies.swap_remove(call) }
}

// Whether no other call's counts have changed.
pub spec fn Skips.spares_others(self, before: Skips, call: u64) -> Bool {
  every other: u64 {
    other == call or identical(@tallies.get(other), before.tallies.get(other))
  }
}

// Whether none of this call's has fallen either.
pub spec fn Skips.grows_from(self, before: Skips, call: u64, issued: Int) -> Bool {
  @spares_others(before, call) and every name: Name {
    @count(call, issued, name) >= before.count(call, issued, name)
  }
}
