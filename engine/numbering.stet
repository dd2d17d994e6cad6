// Gives texts small numbers, and reuses those that are given up. Scripts and actions each have one.

import bitset { BitSet }

pub type Numbering {
  pub readonly numbers: Map<Text, u32> = Map(),

  // Every number is below this.
  pub readonly end: Size = 0,

  // The numbers that are free for reuse.
  vacant: List<u32> = [],
}
  claim every _, number in @numbers { number < @end and not @vacant.has(number) }
  // No two texts have the same number.
  claim every text, number in @numbers {
    every other, other_number in @numbers { text == other or number != other_number }
  }
  claim every j, number in @vacant {
    number < @end and every i in 0..j { @vacant[i] != number }
  }

// Numbers for texts that have none yet, which aren't theirs until `add_all`.
pub type Fresh = Map<Text, u32>

pub fn Numbering.new() -> Numbering { Numbering {} }
pub fn Numbering.number_of(self, text: Str) -> u32? { @numbers.get(text) }

// The number that a text has, or else will have once the fresh ones are added.
pub fn Numbering.number_with(self, text: Str, fresh: Fresh) -> u32? {
  @number_of(text) else fresh.get(text)
}

// Whether `propose` could have given these numbers, in this order.
pub spec fn Numbering.can_add(self, fresh: Fresh) -> Bool {
  every at, entry in fresh.entry_list() {
    not @numbers.has(entry.key) and entry.value == @next_after(at)
  }
}

// Numbers a text. A new one goes in `fresh`, so that nothing changes until `add_all`.
pub fn Numbering.propose(self, text: Str, edit fresh: Fresh) -> u32 {
  claim result == @number_with(text, fresh)
  claim every each: Text {
    fresh.get(each) == (old fresh).get(each) or (each == text and not (old fresh).has(each))
  }

  claim if @can_add(old fresh) { @can_add(fresh) }

  @number_of(text) else fresh.get_or_insert(text, @unused(fresh.size))
}

pub fn Numbering.add_all(edit self, fresh: Fresh) {
  proved require @can_add(fresh)
  claim every text: Text { @number_of(text) == (old self).number_with(text, fresh) }
  claim @end >= old @end

  for at in 0..fresh.size {
    invariant every later in at..fresh.size {
      not @numbers.has(fresh.key_at(later)) and fresh.value_at(later) == @next_after(later - at)
    }

    @add(fresh.key_at(at), fresh.value_at(at))
  }
}

fn Numbering.add(edit self, text: Str, number: u32) {
  proved require number == @next_after(0) and not @numbers.has(text)
  claim every each: Text {
    @number_of(each) == if each == text { some(number) } else { (old self).number_of(each) }
  }

  claim every skipped: Size { @next_after(skipped) == (old self).next_after(skipped + 1) }
  claim @end >= old @end

  @numbers[text] = number
  if @vacant.pop() is none { @end += 1 }
}

// Forgets the texts whose numbers aren't in use, and frees those for reuse.
pub fn Numbering.retain(edit self, in_use: BitSet) {
  claim every text: Text {
    @number_of(text)
      == if (old self).number_of(text) is some(number) and in_use.has(number) {
        some(number)
      } else {
        none
      }
  }

  for _, number in @numbers {
    invariant every each, kept in @numbers {
      if _rest.has(each) or in_use.has(kept) { not @vacant.has(kept) }
    }

    if not in_use.has(number) { @vacant.push(number) }
  }

  @numbers.retain((_, number) => in_use.has(number))
}

// Forgets these texts, and frees every number that's left with none, unless it's `reserved`.
pub fn Numbering.remove_all(edit self, texts: Set<Text>, take reserved: BitSet) {
  claim every text: Text {
    @number_of(text) == if texts.has(text) { none } else { (old self).number_of(text) }
  }

  @numbers.retain((text, _) => not texts.has(text))
  for _, number in @numbers { reserved.add(number) }
  @vacant.clear()
  for number in 0..@end {
    if not reserved.has(number) { @vacant.push(u32(number)) }
  }
}

// The number that the next text will get, after `skipped` others.
fn Numbering.unused(self, skipped: Size) -> u32 {
  claim result == @next_after(skipped)

  @vacant.get(@vacant.size - 1 - skipped) else u32(@end + skipped - @vacant.size)
}

spec fn Numbering.next_after(self, skipped: Int) -> Int {
  if 0 <= skipped < @vacant.size {
    @vacant[@vacant.size - 1 - skipped]
  } else {
    @end + skipped - @vacant.size
  }
}
