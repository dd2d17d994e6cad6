// Actions as numbers, and sets of them.

import bitset { BitSet }
import ../script { Prompt }

// Stands for an action's name.
pub type Name = u32 where it < 1 << 31

// A name, and whether it's marked as one-time, which is the lowest bit.
pub type Marked = u32

pub fn marked(name: Name, is_one_time: Bool) -> Marked { 2 * name + u32(Int(is_one_time)) }
pub fn name_in(action: Marked) -> Name { action >> 1 }
pub fn is_one_time(action: Marked) -> Bool { action & 1 == 1 }

pub type Names {
  numbers: Map<Text, Name> = Map(),
  texts: List<Text> = [],
  vacant: List<Name> = [],

  // How many names were left by the last `retain`.
  retained: Size = 0,
}

pub fn Names.new() -> Names { Names {} }
pub fn Names.text_of(self, name: Name) -> Str { @texts[name] }

// Every name is below this.
pub fn Names.end(self) -> Size { @texts.size }

// Numbers a prompt's action. A new name goes in `fresh`, so that nothing changes until `add_all`.
pub fn Names.propose(self, prompt: Prompt, edit fresh: Map<Text, Name>) -> Marked {
  name = @numbers.get(prompt.name) else fresh.get_or_insert(prompt.name, @unused(fresh.size))
  marked(name, not prompt.is_repeatable)
}

pub fn Names.add_all(edit self, fresh: Map<Text, Name>) {
  for text, name in fresh {
    @numbers[text] = name
    if @vacant.pop() is none { @texts.push(text) } else { @texts[name] = text }
  }
}

// Whether enough names have been added to pay for a search of all the code and all the calls.
pub fn Names.is_due_for_retain(self, call_count: Size) -> Bool {
  @numbers.size > 2 * @retained + call_count / 8
}

// Forgets the names that aren't in use, so that their numbers can stand for others.
pub fn Names.retain(edit self, in_use: BitSet) {
  for _, name in @numbers {
    if in_use.has(name) { continue }
    @texts[name] = ""
    @vacant.push(name)
  }

  @numbers.retain((_, name) => in_use.has(name))
  @retained = @numbers.size
}

// The number that the next name will get, after `skipped` others.
fn Names.unused(self, skipped: Size) -> Name {
  @vacant.get(@vacant.size - 1 - skipped) else u32(@texts.size + skipped - @vacant.size)
}

// A script's names have neighboring numbers, and it reaches few of a program's scripts. So this is
// a bit set that leaves out its empty blocks. Each of the others has its number in its upper half,
// and 32 bits in its lower half. They're in ascending order.
pub type ActionSet { blocks: List<u64> = [] }

ActionSet is Equal

fn block_of(action: Marked) -> u64 { (u64(action >> 5) << 32) | (1 << (action & 31)) }
fn number_of(block: u64) -> u64 { block >> 32 }
fn bits_of(block: u64) -> u32 { u32.wrap(block) }

// This holds of any set that the functions here make.
pub spec fn ActionSet.is_well_formed(self) -> Bool {
  every at, block in @blocks {
    bits_of(block) != 0
      and number_of(block) < 1 << 27
      and (at == 0 or number_of(@blocks[at - 1]) < number_of(block))
  }
}

pub fn ActionSet.new() -> ActionSet { ActionSet {} }
pub fn ActionSet.is_empty(self) -> Bool { @blocks.is_empty() }
pub fn ActionSet.clear(edit self) { @blocks.clear() }

pub fn ActionSet.has(self, action: Marked) -> Bool {
  wanted = block_of(action)
  @blocks.get(@place_of(wanted)) is some(block)
    and number_of(block) == number_of(wanted)
    and bits_of(block & wanted) != 0
}

// Folds all the blocks onto two, for a quick test of many names by `may_have`.
pub fn ActionSet.hints(self) -> u64 {
  var hints: u64 = 0
  for block in @blocks {
    hints |= u64(bits_of(block)) << (32 * (number_of(block) % 2))
  }

  hints
}

// Is only false if the set has no action of this name.
pub inline fn may_have(hints: u64, name: Name) -> Bool { (hints >> (2 * (name % 32))) & 3 != 0 }

pub fn ActionSet.add(edit self, action: Marked) {
  added = block_of(action)
  at = @place_of(added)
  if at < @blocks.size and number_of(@blocks[at]) == number_of(added) {
    @blocks[at] |= added
  } else {
    @blocks.insert(at, added)
  }
}

pub fn ActionSet.add_all(edit self, other: ActionSet) {
  if other.is_empty() { return }

  // This merges from the end, into room for the blocks that only `other` has.
  var missing = 0
  other.pair_with(self, (_, bits) => { missing += Int(bits == 0) })
  var unmoved = @blocks.size, free = @blocks.size + missing
  @blocks.grow_by(missing, 0)
  for block in reverse other.blocks {
    var merged = block
    while unmoved > 0 and number_of(@blocks[unmoved - 1]) >= number_of(block) {
      unmoved -= 1
      if number_of(@blocks[unmoved]) == number_of(block) {
        merged |= @blocks[unmoved]
      } else {
        free -= 1
        @blocks[free] = @blocks[unmoved]
      }
    }

    free -= 1
    @blocks[free] = merged
  }
}

pub fn ActionSet.has_all(self, other: ActionSet) -> Bool {
  var missing: u32 = 0
  other.pair_with(self, (block, bits) => { missing |= bits_of(block) & ~bits })
  missing == 0
}

pub fn ActionSet.has_any(self, other: ActionSet) -> Bool {
  var common: u32 = 0
  other.pair_with(self, (block, bits) => { common |= bits_of(block) & bits })
  common != 0
}

pub fn ActionSet.shared_with(self, other: ActionSet) -> List<Marked> {
  var found = List<Marked>()
  @pair_with(other, (block, bits) => {
    var left = bits_of(block) & bits
    while left != 0 {
      found.push(u32(number_of(block) * 32) + u32(left.trailing_zeros()))
      left &= left - 1
    }
  })

  found
}

// Lists each action that a call could have had, such that reaching these would ask the host for it
// again, and reaching the others wouldn't.
pub fn ActionSet.asks_again_unlike(self, other: ActionSet) -> ActionSet {
  var blocks = List<u64>()
  @pair_with(other, (block, bits) => {
    only_here = asked_again(bits_of(block)) & ~asked_again(bits)
    if only_here != 0 { blocks.push((number_of(block) << 32) | u64(only_here)) }
  })

  ActionSet { blocks }
}

// A repeatable action is asked for however the call has had it. A one-time action is only asked for
// if the call has had it as repeatable, since otherwise it gets its first answer.
fn asked_again(reached: u32) -> u32 {
  repeatable = reached & 0x5555_5555
  one_time = reached & 0xaaaa_aaaa
  repeatable | (repeatable << 1) | (one_time >> 1)
}

fn ActionSet.place_of(self, block: u64) -> Int {
  @blocks.partition_point(each => number_of(each) < number_of(block))
}

// Visits each block, along with the bits that the other set has there.
fn ActionSet.pair_with(self, other: ActionSet, visit: fn(u64, u32)) {
  var at = 0
  for block in @blocks {
    while at < other.blocks.size and number_of(other.blocks[at]) < number_of(block) { at += 1 }
    is_paired = at < other.blocks.size and number_of(other.blocks[at]) == number_of(block)
    visit(block, if is_paired { bits_of(other.blocks[at]) } else { 0 })
  }
}
