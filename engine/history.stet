// What one call has asked of its host. This is kept apart from the call's frames and from any code,
// so an upgrade has no reason to touch it.

import ../script { Number }
import ./actions { Marked, Name, is_one_time, name_in }
import ./record { Record }

pub type History {
  // How many actions have been issued. They're numbered from 1.
  pub readonly issued: Size = 0,

  // The latest one, and whether it still needs its answer. It's recorded when it gets that.
  latest: Marked = 0,
  is_pending: Bool = false,
  record: Record = Record.new(),

  // These two save most reads and writes of the record, which is seldom in the cache. The first has
  // the signatures of its one-time actions. The second has some of its names, by their last bits.
  one_time: u64 = 0,
  recent: [u16; recent_count] = [0; recent_count],
}

const recent_count = 4

pub type Decision = issue(Size) | reuse_answer(Number)

pub fn History.new() -> History { History {} }
pub fn History.is_waiting(self) -> Bool { @is_pending }

// Decides what to do with an action that a script has reached. One that's to be issued is given its
// number, and is recorded as waiting for its answer.
pub inline fn History.reach(edit self, action: Marked) -> Decision {
  require not @is_waiting()
  claim (result is :reuse_answer(_))
    == (is_one_time(action) and (old self).has_issued_one_time(name_in(action)))
  claim match result {
    :issue(number) => number == old @issued + 1 and @awaits(number)
    :reuse_answer(answer) => @first_answer(name_in(action)) == answer and identical(self, old self)
  }

  claim not is_one_time(action) or @has_issued_one_time(name_in(action))
  claim every name: Name {
    if (old self).has_issued_one_time(name) { @has_issued_one_time(name) }
  }

  // Every action is remembered, however it's marked.
  tested claim every name: Name {
    @has_issued(name) == (name == name_in(action) or (old self).has_issued(name))
  }

  if is_one_time(action) and @first_answer(name_in(action)) is some(answer) {
    return :reuse_answer(answer)
  }

  @issued += 1
  @latest = action
  @is_pending = true
  :issue(@issued)
}

// Accepts the answer to the action that's waiting for one. Returns false for any other action.
pub inline fn History.answer(edit self, number: Size, value: Number) -> Bool {
  claim result == (old self).awaits(number)
  claim if result {
    not @is_waiting() and @issued == old @issued
  } else {
    identical(self, old self)
  }

  // An answer changes nothing about which actions the call has had, or how.
  tested claim if (old self).is_consistent() {
    @is_consistent() and every name: Name {
      @has_issued_one_time(name) == (old self).has_issued_one_time(name)
        and @has_issued(name) == (old self).has_issued(name)
    }
  }

  if number != @issued or not @is_pending { return false }
  @is_pending = false
  name = name_in(@latest)
  if is_one_time(@latest) {
    @one_time |= signature(name)
  } else if u16.of(name / recent_count + 1) is some(rest) {
    if replace(edit @recent[name % recent_count], rest) == rest { return true }
  }

  @record.add(@latest, value)
  true
}

pub spec fn History.awaits(self, number: Int) -> Bool { @is_pending and number == @issued }

// Whether the two shortcuts agree with the record, as they do in any history that a call can have.
spec fn History.is_consistent(self) -> Bool {
  @record.is_well_formed()
    and @record.find(
      name => not may_have(@one_time, name) and @record.first_answer(name) is not none
    ) is none
    and every last_bits, rest in @recent {
      rest == 0
        or @record.find(name => name == (Int(rest) - 1) * recent_count + last_bits) is not none
    }
}

// Whether a one-time action of this name has been issued, answered or not.
pub fn History.has_issued_one_time(self, name: Name) -> Bool {
  @first_answer(name) is not none
    or (@is_pending and is_one_time(@latest) and name_in(@latest) == name)
}

pub fn History.has_issued(self, name: Name) -> Bool {
  @find_issued(each => each == name) is not none
}

// Goes through the names in the order that they were first issued, until one is wanted.
pub fn History.find_issued(self, is_wanted: fn(Name) -> Bool) -> Name? {
  if @record.find(is_wanted) is some(name) { return name }
  if @is_pending and is_wanted(name_in(@latest)) { name_in(@latest) } else { none }
}

inline fn History.first_answer(self, name: Name) -> Number? {
  if may_have(@one_time, name) { @record.first_answer(name) } else { none }
}

inline fn may_have(signatures: u64, name: Name) -> Bool {
  signatures & signature(name) == signature(name)
}

// Has up to three bits. A script's names are neighbors, and differ in the first.
inline fn signature(name: Name) -> u64 {
  mixed = name *% 0x9e37_79b1
  (u64(1) << (name % 64)) | (u64(1) << (mixed >> 26)) | (u64(1) << ((mixed >> 20) % 64))
}
