// Sets of actions.

must only panic explicitly

import ./actions { Marked, Name, is_one_time, marked, name_in }

// An action has 32 bits, of which the lowest five give its place in a block.
pub const block_number_bits = 27

pub type BlockNumber = u32 where it < 1 << block_number_bits

// Has a bit for each of 32 actions.
data Block { number: BlockNumber, bits: u32 }

// A script's names have neighboring numbers, and it reaches few of a program's scripts. So this is
// a bit set that leaves out its empty blocks.
pub type ActionSet { blocks: List<Block> = [] }
  claim are_ascending(@blocks)
  claim every block in @blocks { block.bits != 0 }

ActionSet is Equal

pub spec fn ActionSet.holds(self, action: Marked) -> Bool { is_among(@blocks, action) }

pub spec fn ActionSet.has_name(self, name: Name) -> Bool {
  @holds(marked(name, false)) or @holds(marked(name, true))
}

// Whether reaching these actions would ask the host again for one that a call has had. A repeatable
// action is asked for however the call has had it. A one-time action is only asked for if the call
// has had it as repeatable, since otherwise it gets its first answer.
pub spec fn ActionSet.asks_again(self, had: Marked) -> Bool {
  @holds(marked(name_in(had), false))
    or (not is_one_time(had) and @holds(marked(name_in(had), true)))
}

pub fn ActionSet.new() -> ActionSet {
  claim every action: Marked { not result.holds(action) }

  ActionSet {}
}

pub fn ActionSet.of(action: Marked) -> ActionSet { ActionSet { blocks: [block_of(action)] } }

pub fn ActionSet.is_empty(self) -> Bool {
  claim if result {
    every action: Marked { not @holds(action) }
  }

  @blocks.is_empty()
}

pub fn ActionSet.block_count(self) -> Size { @blocks.size }

// The numbers of the first and the last of its blocks.
pub fn ActionSet.span(self) -> (BlockNumber, BlockNumber)? {
  claim every action: Marked {
    if @holds(action) {
      result is some((first, last)) and first <= action / 32 <= last
    }
  }

  ((try @blocks.first()).number, (try @blocks.last()).number)
}

// Returns the blocks that come before a number, and the rest.
pub fn ActionSet.split(self, number: BlockNumber) -> (ActionSet, ActionSet) {
  claim every action: Marked {
    result.0.holds(action) == (@holds(action) and action / 32 < number)
      and result.1.holds(action) == (@holds(action) and action / 32 >= number)
  }

  at = @place_of(number)
  (ActionSet { blocks: copy @blocks[..at] }, ActionSet { blocks: copy @blocks[at..] })
}

pub fn ActionSet.clear(edit self) {
  claim every action: Marked { not @holds(action) }

  @blocks.clear()
}

pub fn ActionSet.has(self, action: Marked) -> Bool {
  claim result == @holds(action)

  wanted = block_of(action)
  block = @blocks.get(@place_of(wanted.number)) else return false
  block.number == wanted.number and block.bits & wanted.bits != 0
}

// Folds all the blocks onto two, for a quick test of many names by `is_hinted`.
pub fn ActionSet.hints(self) -> u64 {
  claim every action: Marked {
    if @holds(action) { is_hinted(result, name_in(action)) }
  }

  var hints: u64 = 0
  for block in @blocks { hints = with_hints(hints, block) }

  hints
}

inline fn with_hints(hints: u64, block: Block) -> u64 {
  claim every action: Marked {
    if is_hinted(hints, name_in(action)) or is_in(block, action) {
      is_hinted(result, name_in(action))
    }
  }

  hints | (u64(block.bits) << (32 * (block.number % 2)))
}

// Is only false if the set that gave the hints has no action of this name.
pub inline fn is_hinted(hints: u64, name: Name) -> Bool { (hints >> (2 * (name % 32))) & 3 != 0 }

pub fn ActionSet.add(edit self, action: Marked) {
  claim every each: Marked { @holds(each) == ((old self).holds(each) or each == action) }

  added = block_of(action)
  at = @place_of(added.number)
  if at < @blocks.size and @blocks[at].number == added.number {
    @blocks[at] = @blocks[at].joined(added)
  } else {
    @blocks.insert(at, added)
  }
}

pub fn ActionSet.add_all(edit self, other: ActionSet) {
  claim every action: Marked {
    @holds(action) == ((old self).holds(action) or other.holds(action))
  }

  if other.is_empty() { return }
  spec before = @blocks
  proof merges_well(before, other.blocks)

  // This merges from the end, and then closes the gap that's left by the blocks that both had.
  var unmoved = @blocks.size, left = other.blocks.size
  @blocks.grow_by(left, Block { number: 0, bits: 0 })
  var free = @blocks.size
  while left > 0 {
    invariant unmoved + left <= free <= @blocks.size and @blocks[..unmoved] == before[..unmoved]
    invariant merged(before[..unmoved], other.blocks[..left]) + @blocks[free..]
      == merged(before, other.blocks)
    decreases free

    next = other.blocks[left - 1]
    free -= 1
    if unmoved == 0 or @blocks[unmoved - 1].number < next.number {
      @blocks[free] = next
      left -= 1
    } else if @blocks[unmoved - 1].number == next.number {
      @blocks[free] = @blocks[unmoved - 1].joined(next)
      (unmoved, left) = (unmoved - 1, left - 1)
    } else {
      @blocks[free] = @blocks[unmoved - 1]
      unmoved -= 1
    }
  }

  @blocks.remove_range(unmoved, free)
}

pub fn ActionSet.has_all(self, other: ActionSet) -> Bool {
  claim if result {
    every action: Marked { @holds(action) or not other.holds(action) }
  }

  var at: Size = 0
  for done, block in other.blocks {
    invariant at == 0 or (done > 0 and @blocks[at - 1].number < other.blocks[done - 1].number)
    invariant every action: Marked { @holds(action) or not is_among(other.blocks[..done], action) }

    if block.bits & ~@bits_at(block.number, edit at) != 0 { return false }
  }

  true
}

pub fn ActionSet.intersection(self, other: ActionSet) -> ActionSet {
  claim every action: Marked {
    result.holds(action) == (@holds(action) and other.holds(action))
  }

  var blocks = List<Block>(), at: Size = 0
  for done, block in @blocks {
    invariant at <= other.blocks.size
    invariant at == 0 or (done > 0 and other.blocks[at - 1].number < @blocks[done - 1].number)
    invariant every each in blocks { done > 0 and each.number <= @blocks[done - 1].number }
    invariant every action: Marked {
      is_among(blocks, action)
        == (done > 0
          and action / 32 <= @blocks[done - 1].number
          and @holds(action)
          and other.holds(action))
    }

    bits = block.bits & other.bits_at(block.number, edit at)
    if bits != 0 { blocks.push(Block { ..block, bits }) }
  }

  ActionSet { blocks }
}

// Lists each action that a call could have had, such that reaching these would ask the host for it
// again, and reaching the others wouldn't.
pub fn ActionSet.asks_again_unlike(self, other: ActionSet) -> ActionSet {
  claim every had: Marked {
    result.holds(had) == (@asks_again(had) and not other.asks_again(had))
  }

  var blocks = List<Block>(), at: Size = 0
  for done, block in @blocks {
    invariant at <= other.blocks.size
    invariant at == 0 or (done > 0 and other.blocks[at - 1].number < @blocks[done - 1].number)
    invariant every each in blocks { done > 0 and each.number <= @blocks[done - 1].number }
    invariant every had: Marked {
      is_among(blocks, had)
        == (done > 0
          and had / 32 <= @blocks[done - 1].number
          and @asks_again(had)
          and not other.asks_again(had))
    }

    bits = asked_again(block.bits) & ~asked_again(other.bits_at(block.number, edit at))
    if bits != 0 { blocks.push(Block { ..block, bits }) }
  }

  ActionSet { blocks }
}

// The names that this has and the other doesn't, however either marks them. They come out marked as
// repeatable.
pub fn ActionSet.names_not_in(self, other: ActionSet) -> ActionSet {
  claim every action: Marked {
    result.holds(action)
      == (not is_one_time(action)
        and @has_name(name_in(action))
        and not other.has_name(name_in(action)))
  }

  var blocks = List<Block>(), at: Size = 0
  for done, block in @blocks {
    invariant at <= other.blocks.size
    invariant at == 0 or (done > 0 and other.blocks[at - 1].number < @blocks[done - 1].number)
    invariant every action: Marked {
      is_among(blocks, action)
        == (done > 0
          and action / 32 <= @blocks[done - 1].number
          and not is_one_time(action)
          and @has_name(name_in(action))
          and not other.has_name(name_in(action)))
    }

    bits = name_bits(block.bits) & ~name_bits(other.bits_at(block.number, edit at))
    if bits != 0 { blocks.push(Block { ..block, bits }) }
  }

  ActionSet { blocks }
}

// Lists the actions in order of their numbers.
pub fn ActionSet.list(self) -> List<Marked> {
  claim every action: Marked { result.has(action) == @holds(action) }

  var found = List<Marked>()
  for block in @blocks { list_actions(edit found, block) }
  found
}

// Marks each action in a block as repeatable, so that one bit stands for each name.
fn name_bits(bits: u32) -> u32 {
  claim every action: Marked {
    has_bit(result, action)
      == (not is_one_time(action)
        and (has_bit(bits, marked(name_in(action), false))
          or has_bit(bits, marked(name_in(action), true))))
  }

  (bits | (bits >> 1)) & 0x5555_5555
}

fn asked_again(reached: u32) -> u32 {
  claim every had: Marked {
    has_bit(result, had)
      == (has_bit(reached, marked(name_in(had), false))
        or (not is_one_time(had) and has_bit(reached, marked(name_in(had), true))))
  }

  repeatable = reached & 0x5555_5555
  one_time = reached & 0xaaaa_aaaa
  repeatable | (repeatable << 1) | (one_time >> 1)
}

fn list_actions(edit found: List<Marked>, block: Block) {
  claim every action: Marked {
    found.has(action) == ((old found).has(action) or is_in(block, action))
  }

  var left = block.bits
  while left != 0 {
    invariant every action: Marked {
      (found.has(action) or is_in(Block { ..block, bits: left }, action))
        == ((old found).has(action) or is_in(block, action))
    }

    decreases left

    proof drops_lowest_bit(left)
    found.push(32 * block.number + u32(left.trailing_zeros()))
    left &= left - 1
  }
}

fn ActionSet.place_of(self, number: BlockNumber) -> Size {
  claim result <= @blocks.size
  claim every at, block in @blocks { (at < result) == (block.number < number) }

  @blocks.partition_point(block => block.number < number)
}

// For a caller that asks for blocks in ascending order. `at` is how far the search has got.
inline fn ActionSet.bits_at(self, number: BlockNumber, edit at: Size) -> u32 {
  spec is_in_order = old at <= @blocks.size and (old at == 0 or @blocks[old at - 1].number < number)
  claim if is_in_order {
    at <= @blocks.size and (at == 0 or @blocks[at - 1].number < number)
  }

  claim if is_in_order {
    every action: Marked {
      if action / 32 == number { has_bit(result, action) == @holds(action) }
    }
  }

  while at < @blocks.size and @blocks[at].number < number { at += 1 }
  if at < @blocks.size and @blocks[at].number == number { @blocks[at].bits } else { 0 }
}

fn block_of(action: Marked) -> Block {
  claim every each: Marked { is_in(result, each) == (each == action) }

  Block { number: action >> 5, bits: 1 << (action & 31) }
}

fn Block.joined(self, other: Block) -> Block {
  claim result.number == @number
  claim if other.number == @number {
    every action: Marked {
      is_in(result, action) == (is_in(self, action) or is_in(other, action))
    }
  }

  Block { number: @number, bits: @bits | other.bits }
}

spec fn has_bit(bits: u32, action: Marked) -> Bool {
  opaque
  (bits >> (action % 32)) & 1 == 1
}

spec fn is_in(block: Block, action: Marked) -> Bool {
  block.number == action / 32 and has_bit(block.bits, action)
}

spec fn is_among(blocks: [Block], action: Marked) -> Bool {
  any block in blocks { is_in(block, action) }
}

spec fn are_ascending(blocks: [Block]) -> Bool {
  every j in 0..blocks.size {
    every i in 0..j { blocks[i].number < blocks[j].number }
  }
}

spec fn merged(a: [Block], b: [Block]) -> [Block] {
  decreases a.size + b.size

  last_b = b.last() else return a
  if a.is_empty() or a[a.size - 1].number < last_b.number {
    return merged(a, b[..b.size - 1]) + [last_b]
  }

  last_a = a[a.size - 1]
  if last_a.number > last_b.number { return merged(a[..a.size - 1], b) + [last_a] }
  merged(a[..a.size - 1], b[..b.size - 1]) + [last_a.joined(last_b)]
}

proof fn merges_well(a: [Block], b: [Block]) {
  require are_ascending(a), are_ascending(b)
  decreases a.size + b.size
  claim are_ascending(merged(a, b))
  claim if every block in a + b { block.bits != 0 } {
    every block in merged(a, b) { block.bits != 0 }
  }

  claim every block in merged(a, b) {
    (a.size > 0 and block.number <= a[a.size - 1].number)
      or (b.size > 0 and block.number <= b[b.size - 1].number)
  }

  claim every action: Marked {
    is_among(merged(a, b), action) == (is_among(a, action) or is_among(b, action))
  }

  if b.size > 0 { merges_well(a, b[..b.size - 1]) }
  if a.size > 0 { merges_well(a[..a.size - 1], b) }
  if a.size > 0 and b.size > 0 { merges_well(a[..a.size - 1], b[..b.size - 1]) }
}

proof fn no_bits(action: Marked) {
  about has_bit(0, action)
  claim not has_bit(0, action)
}

proof fn common_bits(a: u32, b: u32, action: Marked) {
  about has_bit(a & b, action)
  claim has_bit(a & b, action) == (has_bit(a, action) and has_bit(b, action))
}

proof fn other_bits(bits: u32, action: Marked) {
  about has_bit(~bits, action)
  claim has_bit(~bits, action) == not has_bit(bits, action)
}

proof fn drops_lowest_bit(bits: u32) {
  require bits != 0
  claim every action: Marked {
    has_bit(bits, action)
      == (has_bit(bits & (bits - 1), action) or action % 32 == bits.trailing_zeros())
  }
}
