// What one call has asked of its host. This is kept apart from the call's frames and from any code,
// so an upgrade has no reason to touch it.

must only panic explicitly

import bitset { BitSet }
import ../script { Number }
import ./actions { Marked, Name, is_one_time, marked, name_in }
import ./record { NameReader, Record }

pub type History {
  // How many actions have been issued. They're numbered from 1.
  pub readonly issued: Size = 0,

  // The latest one, and whether it still needs its answer. It's recorded when it gets that.
  latest: Marked = 0,
  is_pending: Bool = false,
  record: Record = Record.new(),

  // These two save most reads and writes of the record, which is seldom in the cache. The first has
  // the signatures of its one-time actions. The second has some of its names, by their last bits.
  one_time: u64 = 0,
  recent: [u16; recent_count] = [0; recent_count],
}
  claim if @is_pending and is_one_time(@latest) { @record.answer_to(name_in(@latest)) is none }
  claim every name: Name {
    if @record.answer_to(name) is not none { has_name_signature(@one_time, name) }
  }
  claim every name: Name {
    if @recent[name % recent_count] == name / recent_count + 1 { @record.has(name) }
  }

const recent_count = 4

pub type Decision = issue(Size) | reuse_answer(Number)

pub fn History.new() -> History {
  claim not result.is_waiting() and result.issued == 0
  claim every name: Name {
    not result.has_issued(name) and not result.has_issued_one_time(name)
  }

  History {}
}

pub fn History.is_waiting(self) -> Bool { @is_pending }

// Decides what to do with an action that a script has reached. One that's to be issued is given its
// number, and is recorded as waiting for its answer.
pub inline fn History.reach(edit self, action: Marked) -> Decision {
  require not @is_waiting()
  claim (result is :reuse_answer(_))
    == (is_one_time(action) and (old self).has_issued_one_time(name_in(action)))
  claim match result {
    :issue(number) => @awaits(number) and @pending() == action and @follows(old self, action)
    :reuse_answer(answer) => @answer_to(name_in(action)) == answer and identical(self, old self)
  }

  if is_one_time(action) and @first_answer(name_in(action)) is some(answer) {
    return :reuse_answer(answer)
  }

  @issued += 1
  @latest = action
  @is_pending = true
  :issue(@issued)
}

// Accepts the answer to the action that's waiting for one. Returns false for any other action.
pub inline fn History.answer(edit self, number: Size, value: Number) -> Bool {
  claim result == (old self).awaits(number)
  claim if result {
    not @is_waiting() and @issued == old @issued
  } else {
    identical(self, old self)
  }

  // An answer changes nothing about which actions the call has had, or how.
  claim every name: Name {
    @has_issued_one_time(name) == (old self).has_issued_one_time(name)
      and @has_issued(name) == (old self).has_issued(name)
  }

  // A one-time action's answer is kept, and no other is changed.
  claim every name: Name {
    if result and (old self).pending() == marked(name, true) {
      @answer_to(name) == value
    } else {
      @answer_to(name) == (old self).answer_to(name)
    }
  }

  if number != @issued or not @is_pending { return false }
  @is_pending = false
  name = name_in(@latest)
  if is_one_time(@latest) {
    @one_time |= name_signature(name)
  } else if u16.of(name / recent_count + 1) is some(rest) {
    if replace(edit @recent[name % recent_count], rest) == rest { return true }
  }

  @record.add(@latest, value)
  true
}

pub spec fn History.awaits(self, number: Int) -> Bool { @is_pending and number == @issued }

// Whether this is `before` with one more action, which isn't a one-time action that it had.
pub spec fn History.follows(self, before: History, action: Marked) -> Bool {
  @issued == before.issued + 1
    and not (is_one_time(action) and before.has_issued_one_time(name_in(action)))
    and every name: Name {
      @has_issued(name) == (before.has_issued(name) or name == name_in(action))
        and @has_issued_one_time(name)
          == (before.has_issued_one_time(name) or action == marked(name, true))
        and @answer_to(name) == before.answer_to(name)
    }
}

// Whether this has all the actions that `before` had, and no more that are one-time.
pub spec fn History.has_same_one_time(self, before: History) -> Bool {
  every name: Name {
    (@has_issued(name) or not before.has_issued(name))
      and @has_issued_one_time(name) == before.has_issued_one_time(name)
  }
}

// The action that's waiting for its answer.
pub spec fn History.pending(self) -> Marked? {
  if @is_pending { @latest } else { none }
}

// The answer that the action had when it was one-time.
pub spec fn History.answer_to(self, name: Name) -> Int? { @record.answer_to(name) }

// Whether an action of this name has been issued, answered or not.
pub spec fn History.has_issued(self, name: Name) -> Bool {
  @record.has(name) or (@is_pending and name_in(@latest) == name)
}

// The same, of a one-time action.
pub spec fn History.has_issued_one_time(self, name: Name) -> Bool {
  @answer_to(name) is not none or (@is_pending and @latest == marked(name, true))
}

// Marks a name as one-time if the call has had it that way.
pub fn History.as_had(self, name: Name) -> Marked {
  claim result == marked(name, @has_issued_one_time(name))

  marked(name, @first_answer(name) is not none or (@is_pending and @latest == marked(name, true)))
}

// Goes through the names in the order that they were first issued. A name may come again.
pub inline fn History.names(self) -> NameReader {
  claim every name: Name { result.remaining().has(name) == @has_issued(name) }

  @record.names(if @is_pending { name_in(@latest) } else { none })
}

pub fn History.add_names_to(self, edit found: BitSet) {
  claim every name: Name {
    found.has(name) == ((old found).has(name) or @has_issued(name))
  }

  for name in @names() { found.add(name) }
}

inline fn History.first_answer(self, name: Name) -> Number? {
  claim result == @answer_to(name)

  if has_name_signature(@one_time, name) { @record.first_answer(name) } else { none }
}

inline fn has_name_signature(signatures: u64, name: Name) -> Bool {
  signatures & name_signature(name) == name_signature(name)
}

// Has up to three bits. A script's names are neighbors, and differ in the first.
inline fn name_signature(name: Name) -> u64 {
  mixed = name *% 0x9e37_79b1
  (u64(1) << (name % 64)) | (u64(1) << (mixed >> 26)) | (u64(1) << ((mixed >> 20) % 64))
}
