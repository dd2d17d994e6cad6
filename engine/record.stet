// The actions that one call has had. Most calls only ever add to this, and have a few dozen.

must only panic explicitly

import leb128
import ../script { Number }
import ./actions { Marked, Name, is_one_time, marked, name_in }
import ./log { Log, Reader, Tail }

// There are two logs. One has the actions, some perhaps more than once, and the other has the
// answers to those that were one-time. Their ends are kept here, since a write to memory that isn't
// in the cache would hold up all the writes after it. The sizes make a call fill four cache lines.
pub type Record {
  older: Box<Older>? = none,
  actions: Tail<66> = Tail.new(),
  answers: Tail<36> = Tail.new(),
}
  claim are_logs(@actions.numbers, @answers.numbers)
  claim if @older?.value is some(:logs(actions, answers)) {
    are_logs(actions.numbers, answers.numbers)
  }

type Older = logs(Log, Log) | table(Box<Table>)

// Has each name once, with its one-time answer.
type Table = Map<Name, Number?>

// Past this many bytes, a log would be slow to search.
const longest_log = 250

pub fn Record.new() -> Record {
  claim every name: Name { not result.has(name) and result.answer_to(name) is none }

  Record {}
}

// Whether the call has had an action of this name, however it was marked.
pub spec fn Record.has(self, name: Name) -> Bool {
  is_older: Bool = match @older?.value {
    some(:table(by_name)) => by_name.value.has(name)
    some(:logs(actions, _)) => is_logged(actions.numbers, name)
    none => false
  }

  is_older or is_logged(@actions.numbers, name)
}

// The answer that the action had when it was first one-time.
pub spec fn Record.answer_to(self, name: Name) -> Int? {
  claim if result is not none { @has(name) }

  earlier: Int? = match @older?.value {
    some(:table(by_name)) => answer_in_table(by_name.value, name)
    some(:logs(actions, answers)) => logged_answer(actions.numbers, answers.numbers, name)
    none => none
  }

  earlier else logged_answer(@actions.numbers, @answers.numbers, name)
}

pub inline fn Record.add(edit self, action: Marked, answer: Number) {
  claim every name: Name {
    @has(name) == ((old self).has(name) or name == name_in(action))
  }

  claim every name: Name {
    @answer_to(name)
      == if (old self).answer_to(name) is none and action == marked(name, true) {
        some(Int(answer))
      } else {
        (old self).answer_to(name)
      }
  }

  folded = leb128.zigzag(answer)
  if not (@actions.has_room_for(action) and @answers.has_room_for(folded)) {
    @empty_tails()
    proof @actions.has_room_when_empty(action)
    proof @answers.has_room_when_empty(folded)
  }

  proof joined_logs(
    @actions.numbers,
    @answers.numbers,
    [u64(action)],
    if is_one_time(action) { [folded] } else { [] },
  )
  @actions.put(action)
  if is_one_time(action) { @answers.put(folded) }
}

pub fn Record.first_answer(self, name: Name) -> Number? {
  claim result == @answer_to(name)

  earlier: Number? = match @older?.value {
    some(:table(answers)) => answers.get(name) else none
    some(:logs(actions, answers)) => answer_in_logs(actions.read(), answers.read(), name)
    none => none
  }

  earlier else answer_in_logs(@actions.read(), @answers.read(), name)
}

// Goes through the names in the order that the call first had them, and then gives `last`. A name
// may come again.
pub inline fn Record.names(self, last: Name?) -> NameReader {
  claim every name: Name { result.remaining().has(name) == (@has(name) or name == last) }

  var names = NameReader { older: Reader.empty(), newer: @actions.read(), last }
  match @older?.value {
    some(:table(by_name)) => names.table = by_name.value
    some(:logs(actions, _)) => names.older = actions.read()
    none => {}
  }

  names
}

pub type NameReader {
  table: read Table? = none,
  at: Size = 0,
  older: Reader,
  newer: Reader,
  last: Name?,
}
  claim every action in @older.remaining() + @newer.remaining() { action < 1 << 32 }
  claim if @table is some(by_name) { @at <= by_name.size }

pub spec fn NameReader.remaining(self) -> [Int] {
  in_table: [Int] = if @table is some(by_name) {
    by_name.entry_list()[@at..].map(entry => Int(entry.key))
  } else {
    []
  }

  at_end: [Int] = if @last is some(name) { [Int(name)] } else { [] }
  in_table + names_in(@older.remaining()) + names_in(@newer.remaining()) + at_end
}

pub NameReader is Iterator {
  inline fn next(edit self) -> Name? {
    claim match result {
      some(name) => (old self).remaining() == [Int(name)] + @remaining()
      none => (old self).remaining() == [] and @remaining() == []
    }

    if @table is some(by_name) and @at < by_name.size {
      @at += 1
      return by_name.key_at(@at - 1)
    }

    action = @older.next() else @newer.next() else return @last.take()
    name_in(u32(action))
  }
}

fn Record.empty_tails(edit self) {
  claim @actions.numbers == [] and @answers.numbers == []
  claim every name: Name { @has(name) == (old self).has(name) }
  claim every name: Name { @answer_to(name) == (old self).answer_to(name) }

  if @older is none { @older = Box.of(Older.logs(Log.new(), Log.new())) }
  edit older = @older else panic("it was just made")
  if older.value is :logs(actions, answers) and actions.byte_count() >= longest_log {
    var by_name = Table()
    add_to_table(edit by_name, actions.read(), answers.read())
    older.value = :table(Box.of(by_name))
  }

  match edit older.value {
    :logs(actions, answers) => {
      proof joined_logs(actions.numbers, answers.numbers, @actions.numbers, @answers.numbers)
      actions.extend(@actions)
      answers.extend(@answers)
    }
    :table(by_name) => add_to_table(edit by_name.value, @actions.read(), @answers.read())
  }

  @actions.clear()
  @answers.clear()
}

fn add_to_table(edit by_name: Table, take actions: Reader, take answers: Reader) {
  spec all_actions = (old actions).remaining()
  spec all_answers = (old answers).remaining()
  proved require are_logs(all_actions, all_answers)
  claim every name: Name {
    by_name.has(name) == ((old by_name).has(name) or is_logged(all_actions, name))
  }

  claim every name: Name {
    answer_in_table(by_name, name)
      == (answer_in_table(old by_name, name) else logged_answer(all_actions, all_answers, name))
  }

  while actions.next() is some(action) {
    invariant are_logs(actions.remaining(), answers.remaining())
    invariant every name: Name {
      (by_name.has(name) or is_logged(actions.remaining(), name))
        == ((old by_name).has(name) or is_logged(all_actions, name))
    }

    invariant every name: Name {
      (answer_in_table(by_name, name)
          else logged_answer(actions.remaining(), answers.remaining(), name))
        == (answer_in_table(old by_name, name) else logged_answer(all_actions, all_answers, name))
    }

    prove are_logs(actions.remaining(), answers.remaining()[Int(action % 2)..])
    edit kept = by_name.get_or_insert(name_in(u32(action)), none)
    if not is_one_time(u32(action)) { continue }
    answer = read_answer(edit answers)
    if kept is none { kept = answer }
  }
}

fn answer_in_logs(take actions: Reader, take answers: Reader, name: Name) -> Number? {
  spec all_actions = (old actions).remaining()
  spec all_answers = (old answers).remaining()
  proved require are_logs(all_actions, all_answers)
  claim result == logged_answer(all_actions, all_answers, name)

  var earlier = 0
  while actions.next() is some(action) {
    invariant 0 <= earlier <= all_answers.size
    invariant are_logs(actions.remaining(), all_answers[earlier..])
    invariant logged_answer(actions.remaining(), all_answers[earlier..], name)
      == logged_answer(all_actions, all_answers, name)
    decreases actions.remaining().size

    if action == marked(name, true) {
      for skipped in 0..earlier {
        invariant answers.remaining() == all_answers[skipped..]

        _ = answers.next()
      }

      return read_answer(edit answers)
    }

    earlier += Int(is_one_time(u32(action)))
  }

  none
}

inline fn read_answer(edit answers: Reader) -> Number {
  proved require answers.remaining().first() is some(folded) and is_answer(folded)

  leb128.from_zigzag(answers.next() else panic("each one-time action has an answer"))
}

// Whether there's an answer for each one-time action.
spec fn are_logs(actions: [u64], answers: [u64]) -> Bool {
  claim if result {
    every action in actions { action < 1 << 32 }
  }

  action = actions.first() else return answers.is_empty()
  if action >= 1 << 32 { return false }
  if action % 2 == 0 { return are_logs(actions[1..], answers) }
  answers.first() is some(answer) and is_answer(answer) and are_logs(actions[1..], answers[1..])
}

spec fn is_answer(folded: u64) -> Bool { Number.of(leb128.from_zigzag(folded)) is not none }

spec fn is_logged(actions: [u64], name: Name) -> Bool {
  any action in actions { action / 2 == name }
}

spec fn names_in(actions: [u64]) -> [Int] { actions.map(action => Int(action / 2)) }

spec fn logged_answer(actions: [u64], answers: [u64], name: Name) -> Int? {
  claim if result is not none { is_logged(actions, name) }

  action = try actions.first()
  if action % 2 == 0 { return logged_answer(actions[1..], answers, name) }
  answer = try answers.first()
  if action / 2 == name {
    leb128.from_zigzag(answer)
  } else {
    logged_answer(actions[1..], answers[1..], name)
  }
}

spec fn answer_in_table(by_name: Table, name: Name) -> Int? {
  if by_name.get(name) is some(some(answer)) { Int(answer) } else { none }
}

proof fn joined_logs(actions: [u64], answers: [u64], more_actions: [u64], more_answers: [u64]) {
  require are_logs(actions, answers), are_logs(more_actions, more_answers)
  claim are_logs(actions + more_actions, answers + more_answers)
  claim every name: Name {
    logged_answer(actions + more_actions, answers + more_answers, name)
      == (logged_answer(actions, answers, name)
        else logged_answer(more_actions, more_answers, name))
  }

  if actions.first() is some(action) {
    joined_logs(
      actions[1..],
      if action % 2 == 1 { answers[1..] } else { answers },
      more_actions,
      more_answers,
    )
  }
}
