// Actions as numbers, and the names that those stand for.

import bitset { BitSet }
import ../script { Prompt }

// Stands for an action's name.
pub type Name = u32 where it < 1 << 31

// A name, and whether it's marked as one-time, which is the lowest bit.
pub type Marked = u32

pub fn marked(name: Name, is_one_time: Bool) -> Marked { 2 * name + u32(Int(is_one_time)) }
pub fn name_in(action: Marked) -> Name { action >> 1 }
pub fn is_one_time(action: Marked) -> Bool { action & 1 == 1 }

pub type Names {
  numbers: Map<Text, Name> = Map(),
  texts: List<Text> = [],
  vacant: List<Name> = [],

  // How many names were left by the last `retain`.
  retained: Size = 0,
}

pub fn Names.new() -> Names { Names {} }
pub fn Names.text_of(self, name: Name) -> Str { @texts[name] }

// Every name is below this.
pub fn Names.end(self) -> Size { @texts.size }

// Numbers a prompt's action. A new name goes in `fresh`, so that nothing changes until `add_all`.
pub fn Names.propose(self, prompt: Prompt, edit fresh: Map<Text, Name>) -> Marked {
  name = @numbers.get(prompt.name) else fresh.get_or_insert(prompt.name, @unused(fresh.size))
  marked(name, not prompt.is_repeatable)
}

pub fn Names.add_all(edit self, fresh: Map<Text, Name>) {
  for text, name in fresh {
    @numbers[text] = name
    if @vacant.pop() is none { @texts.push(text) } else { @texts[name] = text }
  }
}

// Whether enough names have been added to pay for a search of all the code and all the calls.
pub fn Names.is_due_for_retain(self, call_count: Size) -> Bool {
  @numbers.size > 2 * @retained + call_count / 8
}

// Forgets the names that aren't in use, so that their numbers can stand for others.
pub fn Names.retain(edit self, in_use: BitSet) {
  for _, name in @numbers {
    if in_use.has(name) { continue }
    @texts[name] = ""
    @vacant.push(name)
  }

  @numbers.retain((_, name) => in_use.has(name))
  @retained = @numbers.size
}

// The number that the next name will get, after `skipped` others.
fn Names.unused(self, skipped: Size) -> Name {
  @vacant.get(@vacant.size - 1 - skipped) else u32(@texts.size + skipped - @vacant.size)
}
