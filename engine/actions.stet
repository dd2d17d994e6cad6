// Actions as numbers, and the names that those stand for.

import bitset { BitSet }
import ../script { Prompt }
import ./numbering { Fresh, Numbering }

// Stands for an action's name.
pub type Name = u32 where it < 1 << 31

// A name, and whether it's marked as one-time, which is the lowest bit.
pub type Marked = u32

pub fn marked(name: Name, is_one_time: Bool) -> Marked { 2 * name + u32(Int(is_one_time)) }
pub fn name_in(action: Marked) -> Name { action >> 1 }
pub fn is_one_time(action: Marked) -> Bool { action & 1 == 1 }

pub type Names {
  numbering: Numbering = Numbering.new(),

  // Has an entry for each number, which is empty while that's free for reuse.
  texts: List<Text> = [],

  // How many names were left by the last `retain`.
  retained: Size = 0,
} where texts.size <= 1 << 31
  claim every text, name in @numbering.numbers { @texts.get(name) == text }

pub fn Names.new() -> Names { Names {} }

pub spec fn Names.number_of(self, text: Str) -> Name? { try @numbering.number_of(text) }

// Whether a number stands for some text.
pub spec fn Names.has(self, name: Name) -> Bool {
  @texts.get(name) is some(text) and @number_of(text) == name
}

// Whether this is the prompt's action, and is marked as the prompt is.
pub spec fn Names.stands_for(self, action: Marked, prompt: Prompt) -> Bool {
  @number_of(prompt.name) == name_in(action) and is_one_time(action) == not prompt.is_repeatable
}

// Whether every text that had a number has the same one.
pub spec fn Names.extends(self, before: Names) -> Bool {
  every text: Text {
    if before.number_of(text) is some(name) { @number_of(text) == name }
  }
}

pub fn Names.text_of(self, name: Name) -> Str {
  claim every text: Text {
    if @number_of(text) == name { result == text }
  }

  @texts[name]
}

// Every name is below this.
pub fn Names.end(self) -> Size { @texts.size }

pub spec fn Names.can_add(self, fresh: Fresh) -> Bool { @numbering.can_add(fresh) }

// Numbers a prompt's action. A new name goes in `fresh`, so that nothing changes until `add_all`.
pub fn Names.propose(self, prompt: Prompt, edit fresh: Fresh) -> Marked {
  claim name_in(result) == (@number_of(prompt.name) else fresh.get(prompt.name))
  claim is_one_time(result) == not prompt.is_repeatable
  claim every text, name in old fresh { fresh.get(text) == name }
  claim if @can_add(old fresh) { @can_add(fresh) }

  marked(@numbering.propose(prompt.name, edit fresh), not prompt.is_repeatable)
}

pub fn Names.add_all(edit self, fresh: Fresh) {
  proved require @can_add(fresh)
  claim every text: Text {
    @number_of(text) == ((old self).number_of(text) else fresh.get(text))
  }

  @numbering.add_all(fresh)
  @texts.grow_to(@numbering.end, "")
  for text, name in fresh {
    invariant every each, number in @numbering.numbers {
      _rest.has(each) or @texts.get(number) == each
    }

    @texts[name] = text
  }
}

// Whether enough names have been added to pay for a search of all the code and all the calls.
pub fn Names.is_due_for_retain(self, call_count: Size) -> Bool {
  @numbering.numbers.size > 2 * @retained + call_count / 8
}

// Forgets the names that aren't in use, so that their numbers can stand for others.
pub fn Names.retain(edit self, in_use: BitSet) {
  claim every text: Text {
    @number_of(text)
      == if (old self).number_of(text) is some(name) and in_use.has(name) {
        some(name)
      } else {
        none
      }
  }

  for _, name in @numbering.numbers {
    if not in_use.has(name) { @texts[name] = "" }
  }

  @numbering.retain(in_use)
  @retained = @numbering.numbers.size
}
