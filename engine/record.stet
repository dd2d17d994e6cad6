// The actions that one call has had. Most calls only ever add to this, and have a few dozen.

import leb128
import ../script { Number }
import ./actions { Marked, Name, is_one_time, name_in }

// A log has each action's number, followed by its answer if it was one-time, as leb128 writes them.
// It may have an action more than once. The end of it is kept here, since a write to memory that
// isn't in the cache would hold up all the writes after it.
pub type Record {
  older: Box<Older>? = none,
  tail: [u8; tail_room] = [0; tail_room],
  tail_size: u8 = 0,
}

// A table has each name once, with its one-time answer.
type Older = log(List<u8>) | table(Box<Map<Name, Number?>>)

// This makes a call fill three cache lines.
const tail_room = 39

// Past this many bytes, a log would be slow to search.
const longest_log = 480

pub fn Record.new() -> Record { Record {} }

pub inline fn Record.add(edit self, action: Marked, answer: Number) {
  folded = leb128.zigzag(answer)
  needed = size_in_log(action) + Int(is_one_time(action)) * size_in_log(folded)
  if @tail_size + needed > tail_room { @empty_tail() }
  @put(action)
  if is_one_time(action) { @put(folded) }
}

// The answer that the action had when it was one-time.
pub fn Record.first_answer(self, name: Name) -> Number? {
  earlier: Number? = match @older?.value {
    some(:table(answers)) => answers.get(name) else none
    some(:log(bytes)) => answer_in_log(bytes, name)
    none => none
  }

  earlier else answer_in_log(@tail[..@tail_size], name)
}

// Goes through the names in the order that the call first had them, until one is wanted. A name may
// come again.
pub fn Record.find(self, is_wanted: fn(Name) -> Bool) -> Name? {
  if @older is some(older) {
    match older.value {
      :table(answers) => for name, _ in answers.value {
        if is_wanted(name) { return name }
      }
      :log(bytes) => if find_in_log(bytes, (name, _) => is_wanted(name)) is some(name) {
        return name
      }
    }
  }

  find_in_log(@tail[..@tail_size], (name, _) => is_wanted(name))
}

inline fn size_in_log(number: u64) -> Int { ((number | 1).bit_width() + 6) / 7 }

inline fn Record.put(edit self, number: u64) {
  var left = number
  while left >= 0x80 {
    @tail[@tail_size] = u8.wrap(left) | 0x80
    @tail_size += 1
    left >>= 7
  }

  @tail[@tail_size] = u8(left)
  @tail_size += 1
}

fn Record.empty_tail(edit self) {
  if @older is none { @older = Box.of(Older.log([])) }
  edit older = @older else panic("it was just made")
  if older.value is :log(bytes) and bytes.size >= longest_log {
    var answers = Map<Name, Number?>()
    add_to_table(edit answers, bytes)
    older.value = :table(Box.of(answers))
  }

  match edit older.value {
    :log(bytes) => {
      bytes.reserve_exact(@tail_size)
      bytes.extend(@tail[..@tail_size])
    }
    :table(answers) => add_to_table(edit answers.value, @tail[..@tail_size])
  }

  @tail_size = 0
}

fn add_to_table(edit answers: Map<Name, Number?>, log: [u8]) {
  _ = find_in_log(log, (name, answer) => {
    edit kept = answers.get_or_insert(name, none)
    if kept is none { kept = answer }
    false
  })
}

fn answer_in_log(log: [u8], wanted: Name) -> Number? {
  var found: Number? = none
  _ = find_in_log(log, (name, answer) => {
    if name == wanted { found = answer }
    found is not none
  })

  found
}

fn find_in_log(log: [u8], is_wanted: fn(Name, Number?) -> Bool) -> Name? {
  var at = 0
  while leb128.read(log, edit at) is some(number) {
    action = Marked(number)
    var answer: Number? = none
    if is_one_time(action) {
      answer =
        leb128.from_zigzag(leb128.read(log, edit at) else panic("it's added with its answer"))
    }

    if is_wanted(name_in(action), answer) { return name_in(action) }
  }

  none
}
