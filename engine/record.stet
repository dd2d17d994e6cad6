// The actions that one call has had. Most calls only ever add to this, and have a few dozen.

import leb128
import ../script { Number }
import ./actions { Marked, Name, is_one_time, marked, name_in }

// There are two logs, in the form that leb128 writes. One has the actions, some perhaps more than
// once, and the other has the answers to those that were one-time. Their ends are kept here, since
// a write to memory that isn't in the cache would hold up all the writes after it. The sizes make a
// call fill four cache lines.
pub type Record {
  older: Box<Older>? = none,
  actions: Tail<66> = Tail {},
  answers: Tail<36> = Tail {},
}

type Tail<room> { bytes: [u8; room] = [0; room], size: u8 = 0 } where size <= room

// A table has each name once, with its one-time answer.
type Older = logs(List<u8>, List<u8>) | table(Box<Map<Name, Number?>>)

// Past this many bytes, a log would be slow to search.
const longest_log = 250

pub fn Record.new() -> Record { Record {} }

pub inline fn Record.add(edit self, action: Marked, answer: Number) {
  folded = leb128.zigzag(answer)
  if not (@actions.has_room_for(action) and @answers.has_room_for(folded)) { @empty_tails() }
  @actions.put(action)
  if is_one_time(action) { @answers.put(folded) }
}

// The answer that the action had when it was one-time.
pub fn Record.first_answer(self, name: Name) -> Number? {
  earlier: Number? = match @older?.value {
    some(:table(answers)) => answers.get(name) else none
    some(:logs(actions, answers)) => answer_in_logs(actions, answers, name)
    none => none
  }

  earlier else answer_in_logs(@actions.log(), @answers.log(), name)
}

// Goes through the names in the order that the call first had them, until one is wanted. A name may
// come again.
pub fn Record.find(self, is_wanted: fn(Name) -> Bool) -> Name? {
  earlier: Name? = match @older?.value {
    some(:table(answers)) => find_in_table(answers, is_wanted)
    some(:logs(actions, _)) => find_in_log(actions, action => is_wanted(name_in(action)))
    none => none
  }

  earlier else find_in_log(@actions.log(), action => is_wanted(name_in(action)))
}

pub spec fn Record.is_well_formed(self) -> Bool {
  if @older?.value is some(:logs(actions, answers)) and not are_logs(actions, answers) {
    return false
  }

  are_logs(@actions.log(), @answers.log())
}

// Whether the bytes hold whole numbers, with an answer for each one-time action.
spec fn are_logs(actions: [u8], answers: [u8]) -> Bool {
  var is_first_byte = true, one_time_count = 0
  for byte in actions {
    if is_first_byte { one_time_count += Int(byte % 2) }
    is_first_byte = byte < 0x80
  }

  is_first_byte
    and (answers.last() else 0) < 0x80
    and answers.count(byte => byte < 0x80) == one_time_count
}

inline fn Tail.log(self) -> [u8] { @bytes[..@size] }

inline fn Tail.has_room_for(self, number: u64) -> Bool {
  (number | 1).bit_width() <= 7 * (room - @size)
}

inline fn Tail.put(edit self, number: u64) {
  var left = number
  while left >= 0x80 {
    @bytes[@size] = u8.wrap(left) | 0x80
    @size += 1
    left >>= 7
  }

  @bytes[@size] = u8(left)
  @size += 1
}

fn Record.empty_tails(edit self) {
  if @older is none { @older = Box.of(Older.logs([], [])) }
  edit older = @older else panic("it was just made")
  if older.value is :logs(actions, answers) and actions.size >= longest_log {
    var by_name = Map<Name, Number?>()
    add_to_table(edit by_name, actions, answers)
    older.value = :table(Box.of(by_name))
  }

  match edit older.value {
    :logs(actions, answers) => {
      actions.extend(@actions.log())
      answers.extend(@answers.log())
    }
    :table(by_name) => add_to_table(edit by_name.value, @actions.log(), @answers.log())
  }

  @actions.size = 0
  @answers.size = 0
}

fn add_to_table(edit by_name: Map<Name, Number?>, actions: [u8], answers: [u8]) {
  var at = 0
  _ = find_in_log(actions, action => {
    edit kept = by_name.get_or_insert(name_in(action), none)
    if is_one_time(action) { kept = read_answer(answers, edit at) }
    false
  })
}

fn answer_in_logs(actions: [u8], answers: [u8], name: Name) -> Number? {
  var earlier = 0, at = 0
  _ = try find_in_log(actions, action => {
    earlier += Int(is_one_time(action))
    action == marked(name, true)
  })

  for _ in 1..earlier { _ = read_answer(answers, edit at) }
  read_answer(answers, edit at)
}

fn read_answer(answers: [u8], edit at: Int) -> Number {
  leb128.from_zigzag(leb128.read(answers, edit at) else panic("each one-time action has an answer"))
}

inline fn find_in_log(actions: [u8], is_wanted: fn(Marked) -> Bool) -> Name? {
  var action: Marked = 0, shift = 0
  for byte in actions {
    action |= u32(byte & 0x7f) << shift
    shift += 7
    if byte >= 0x80 { continue }
    if is_wanted(action) { return name_in(action) }
    (action, shift) = (0, 0)
  }

  none
}

fn find_in_table(by_name: Map<Name, Number?>, is_wanted: fn(Name) -> Bool) -> Name? {
  for name, _ in by_name {
    if is_wanted(name) { return name }
  }

  none
}
