// The actions that one call has had. Most calls only ever add to this, and have a few dozen.

import leb128
import ../script { Number }
import ./actions { Marked, Name, is_one_time, name_in }

// A log has each action's number, followed by its answer if it was one-time, in a few bytes. It may
// have an action more than once. A table has each name once, with its one-time answer.
pub type Record = log(List<u8>) | table(Box<Map<Name, Number?>>)

// Most calls never need more than the first. Past the second, a log would be slow to search.
const first_capacity = 64
const longest_log = 480

pub fn Record.new() -> Record { :log([]) }

pub fn Record.add(edit self, action: Marked, answer: Number) {
  if self is :log(bytes) and bytes.size >= longest_log { self = :table(Box.of(@as_table())) }
  match edit self {
    :log(bytes) => {
      if bytes.is_empty() { bytes.reserve_exact(first_capacity) }
      leb128.put(edit bytes, action)
      if is_one_time(action) { leb128.put_zigzag(edit bytes, answer) }
    }
    :table(answers) =>
      put(edit answers.value, name_in(action), if is_one_time(action) { answer } else { none })
  }
}

// The answer that the action had when it was one-time.
pub fn Record.first_answer(self, name: Name) -> Number? {
  if self is :table(answers) { return try answers.get(name) }
  var found: Number? = none
  _ = @find((each, answer) => {
    if each == name { found = answer }
    found is not none
  })

  found
}

// Goes through the names in the order that the call first had them, until one is wanted. A name may
// come again, and has its one-time answer on one of those visits.
pub fn Record.find(self, is_wanted: fn(Name, Number?) -> Bool) -> Name? {
  match self {
    :log(bytes) => {
      var at = 0
      while leb128.read(bytes, edit at) is some(number) {
        action = Marked(number)
        answer: Number? = if is_one_time(action) { read_answer(bytes, edit at) } else { none }
        if is_wanted(name_in(action), answer) { return name_in(action) }
      }
    }
    :table(answers) => for name, answer in answers.value {
      if is_wanted(name, answer) { return name }
    }
  }

  none
}

fn read_answer(bytes: [u8], edit at: Int) -> Number {
  leb128.from_zigzag(leb128.read(bytes, edit at) else panic("a one-time action has its answer"))
}

fn Record.as_table(self) -> Map<Name, Number?> {
  var answers = Map<Name, Number?>()
  _ = @find((name, answer) => {
    put(edit answers, name, answer)
    false
  })

  answers
}

fn put(edit answers: Map<Name, Number?>, name: Name, answer: Number?) {
  edit kept = answers.get_or_insert(name, none)
  if kept is none { kept = answer }
}
