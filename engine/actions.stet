// Actions as numbers, and the names that those stand for.

import bitset { BitSet }
import ../script { Prompt }

// Stands for an action's name.
pub type Name = u32 where it < 1 << 31

// A name, and whether it's marked as one-time, which is the lowest bit.
pub type Marked = u32

pub fn marked(name: Name, is_one_time: Bool) -> Marked { 2 * name + u32(Int(is_one_time)) }
pub fn name_in(action: Marked) -> Name { action >> 1 }
pub fn is_one_time(action: Marked) -> Bool { action & 1 == 1 }

pub type Names {
  numbers: Map<Text, Name> = Map(),
  texts: List<Text> = [],
  vacant: List<Name> = [],

  // How many names were left by the last `retain`.
  retained: Size = 0,
}
  // No two texts have the same number, and a number that's free for reuse has no text.
  claim every text, name in @numbers { @texts.get(name) == text and not @vacant.has(name) }
  claim every j, name in @vacant {
    name < @texts.size and every i in 0..j { @vacant[i] != name }
  }

// Numbers for texts that have none yet, which aren't theirs until `add_all`.
pub type Fresh = Map<Text, Name>

pub fn Names.new() -> Names { Names {} }

pub spec fn Names.number_of(self, text: Str) -> Name? { @numbers.get(text) }

// Whether a number stands for some text.
pub spec fn Names.has(self, name: Name) -> Bool {
  @texts.get(name) is some(text) and @number_of(text) == name
}

// Whether this is the prompt's action, and is marked as the prompt is.
pub spec fn Names.stands_for(self, action: Marked, prompt: Prompt) -> Bool {
  @number_of(prompt.name) == name_in(action) and is_one_time(action) == not prompt.is_repeatable
}

// Whether every text that had a number has the same one.
pub spec fn Names.extends(self, before: Names) -> Bool {
  every text, name in before.numbers { @number_of(text) == name }
}

pub fn Names.text_of(self, name: Name) -> Str {
  claim every text: Text {
    if @number_of(text) == name { result == text }
  }

  @texts[name]
}

// Every name is below this.
pub fn Names.end(self) -> Size { @texts.size }

// Whether `propose` could have given these numbers, in this order.
pub spec fn Names.can_add(self, fresh: Fresh) -> Bool {
  every at, entry in fresh.entry_list() {
    not @numbers.has(entry.key) and entry.value == @next_after(at)
  }
}

// Numbers a prompt's action. A new name goes in `fresh`, so that nothing changes until `add_all`.
pub fn Names.propose(self, prompt: Prompt, edit fresh: Fresh) -> Marked {
  claim name_in(result) == (@number_of(prompt.name) else fresh.get(prompt.name))
  claim is_one_time(result) == not prompt.is_repeatable
  claim every text, name in old fresh { fresh.get(text) == name }
  claim if @can_add(old fresh) { @can_add(fresh) }

  name = @numbers.get(prompt.name) else fresh.get_or_insert(prompt.name, @unused(fresh.size))
  marked(name, not prompt.is_repeatable)
}

pub fn Names.add_all(edit self, fresh: Fresh) {
  proved require @can_add(fresh)
  claim every text: Text {
    @number_of(text) == ((old self).number_of(text) else fresh.get(text))
  }

  for at in 0..fresh.size {
    invariant every later in at..fresh.size {
      not @numbers.has(fresh.key_at(later)) and fresh.value_at(later) == @next_after(later - at)
    }

    @add(fresh.key_at(at), fresh.value_at(at))
  }
}

fn Names.add(edit self, text: Str, name: Name) {
  proved require name == @next_after(0) and not @numbers.has(text)
  claim every each: Text {
    @numbers.get(each) == if each == text { some(name) } else { (old @numbers).get(each) }
  }

  claim every skipped: Size { @next_after(skipped) == (old self).next_after(skipped + 1) }

  @numbers[text] = name
  if @vacant.pop() is none { @texts.push(text) } else { @texts[name] = text }
}

// Whether enough names have been added to pay for a search of all the code and all the calls.
pub fn Names.is_due_for_retain(self, call_count: Size) -> Bool {
  @numbers.size > 2 * @retained + call_count / 8
}

// Forgets the names that aren't in use, so that their numbers can stand for others.
pub fn Names.retain(edit self, in_use: BitSet) {
  claim every text: Text {
    @number_of(text)
      == if (old self).number_of(text) is some(name) and in_use.has(name) {
        some(name)
      } else {
        none
      }
  }

  for text, name in @numbers {
    invariant every each, number in @numbers {
      if _rest.has(each) or in_use.has(number) {
        @texts.get(number) == each and not @vacant.has(number)
      }
    }

    if in_use.has(name) { continue }
    @texts[name] = ""
    @vacant.push(name)
  }

  @numbers.retain((_, name) => in_use.has(name))
  @retained = @numbers.size
}

// The number that the next name will get, after `skipped` others.
fn Names.unused(self, skipped: Size) -> Name {
  claim result == @next_after(skipped)

  @vacant.get(@vacant.size - 1 - skipped) else u32(@texts.size + skipped - @vacant.size)
}

spec fn Names.next_after(self, skipped: Int) -> Int {
  if 0 <= skipped < @vacant.size {
    @vacant[@vacant.size - 1 - skipped]
  } else {
    @texts.size + skipped - @vacant.size
  }
}
