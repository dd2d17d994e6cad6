// Sets of actions that share their parts with the sets that they were made from.
//
// One menu may lead to 100,000 actions, and each checkpoint that leads to it has nearly the same
// set. So a large set is a tree, and making another from it only copies the branch that differs.

import ./action_set { ActionSet, BlockNumber, block_number_bits, is_hinted }
import ./actions { Marked, Name, is_one_time, marked, name_in }

// `==` doesn't look inside a node that both sides share, and stops at the serial of one that they
// don't. So it's quick, and sets with the same actions are only equal if they were made from one.
//
// That `==` is why `run` and `answer` allow "deep values", though a tree has at most 28 levels.
// Only it can see that two nodes are one and the same. A comparison written by hand has to walk
// them both, which takes a round of answers in test/large_menus.stet from 45 ms to 1.7 s. Serials
// alone won't do, since each algebra hands out its own.
pub type SharedSet { root: Frozen<Node>? = none }

SharedSet is Equal

type Node { serial: u64, first: BlockNumber, last: BlockNumber, hints: u64, body: Body }
  claim every action: Marked {
    if @body.holds(action) {
      @first <= action / 32 <= @last and is_hinted(@hints, name_in(action))
    }
  }

Node is Equal

type Body = leaf(ActionSet) | fork(SharedSet, SharedSet)

const max_leaf_blocks = 32

// An algebra starts with room for this many outcomes, which keeps it small if its sets are.
const least_room = 256

// It then keeps room for this many times what its costliest operation added. That may have to be
// worked out again each time that it forgets, and this keeps it to a sixteenth of the work between.
const room_factor = 16

spec fn Body.holds(self, action: Marked) -> Bool {
  match self {
    :leaf(actions) => actions.holds(action)
    :fork(low, high) => low.holds(action) or high.holds(action)
  }
}

pub spec fn SharedSet.holds(self, action: Marked) -> Bool {
  @root is some(node) and node.body.holds(action)
}

pub spec fn SharedSet.has_name(self, name: Name) -> Bool {
  @holds(marked(name, false)) or @holds(marked(name, true))
}

// As for an ActionSet.
pub spec fn SharedSet.asks_again(self, had: Marked) -> Bool {
  @holds(marked(name_in(had), false))
    or (not is_one_time(had) and @holds(marked(name_in(had), true)))
}

pub fn SharedSet.new() -> SharedSet {
  claim every action: Marked { not result.holds(action) }

  SharedSet {}
}

pub fn SharedSet.is_empty(self) -> Bool { @root is none }

// For a quick test of many names by `is_hinted`.
pub fn SharedSet.hints(self) -> u64 {
  claim every action: Marked {
    if @holds(action) { is_hinted(result, name_in(action)) }
  }

  @root?.hints else 0
}

pub fn SharedSet.has(self, action: Marked) -> Bool {
  claim result == @holds(action)

  node = @root else return false
  node.first <= action / 32 <= node.last and match node.body {
    :leaf(actions) => actions.has(action)
    :fork(low, high) => low.has(action) or high.has(action)
  }
}

pub fn SharedSet.is_within(self, other: ActionSet) -> Bool {
  claim if result {
    every action: Marked { other.holds(action) or not @holds(action) }
  }

  match (@root else return true).body {
    :leaf(actions) => other.has_all(actions)
    :fork(low, high) => low.is_within(other) and high.is_within(other)
  }
}

// Lists the actions in order of their numbers.
pub fn SharedSet.list(self) -> List<Marked> {
  claim every action: Marked { result.has(action) == @holds(action) }

  match (@root else return []).body {
    :leaf(actions) => actions.list()
    :fork(low, high) => low.list() + high.list()
  }
}

// A large set's lower and upper parts, which other sets may share. A small set has none.
pub fn SharedSet.halves(self) -> (read SharedSet, read SharedSet)? {
  claim if result is some((low, high)) {
    every action: Marked { @holds(action) == (low.holds(action) or high.holds(action)) }
  }

  :fork(low, high) = (try @root).body else return none
  (low, high)
}

// A key for caches. Sets from two algebras may have the same one, so compare the sets too.
pub fn SharedSet.serial(self) -> u64 { @root?.serial else 0 }

fn SharedSet.is_before(self, number: BlockNumber) -> Bool { (@root else return true).last < number }
fn SharedSet.is_from(self, number: BlockNumber) -> Bool { (@root else return true).first >= number }

// Whether the other set is empty, or is a leaf that one of this set's has all of. This only reads,
// so it's much quicker than working that out by an operation.
fn SharedSet.covers(self, other: SharedSet) -> Bool {
  claim result or not other.is_empty()
  claim if result {
    every action: Marked { @holds(action) or not other.holds(action) }
  }

  part = other.root else return true
  node = @root else return false
  :leaf(wanted) = part.body else return false
  node.first <= part.first and part.last <= node.last and match node.body {
    :leaf(actions) => actions.has_all(wanted)
    :fork(low, high) => low.covers(other) or high.covers(other)
  }
}

// For each name, adds up the weights of the sets that have it. A node that many of them share is
// only looked into once, since it's reached after all the nodes that span more.
pub fn tally(sets: [(SharedSet, Size)], name_count: Size) -> List<Size> {
  var totals = List<Size>.filled(name_count, 0)
  var by_height = List.filled(max_height + 1, List<(SharedSet, Size)>())
  for (set, weight) in sets { by_height[set.height()].push((set, weight)) }
  for height in reverse 0..by_height.size {
    var pending = by_height[height].take()
    pending.sort_by(entry => entry.0.serial())
    for copies in pending.chunks_by(entry => entry.0) {
      weight = copies.sum(entry => entry.1)
      match (copies[0].0.root else continue).body {
        :leaf(actions) => for action in actions.list() { totals[name_in(action)] += weight }
        :fork(low, high) => for half in [low, high] {
          by_height[half.height()].push((half, weight))
        }
      }
    }
  }

  totals
}

const max_height = block_number_bits

// How many low bits its blocks' numbers may differ in. A fork's is more than its halves'.
fn SharedSet.height(self) -> Size {
  node = @root else return 0
  (node.first ^ node.last).bit_width()
}

// The last two are as for an ActionSet.
pub type Operation = union | intersection | asks_again_unlike | names_not_in

pub spec fn Operation.keeps(self, action: Marked, a: SharedSet, b: SharedSet) -> Bool {
  match self {
    :union => a.holds(action) or b.holds(action)
    :intersection => a.holds(action) and b.holds(action)
    :asks_again_unlike => a.asks_again(action) and not b.asks_again(action)
    :names_not_in =>
      not is_one_time(action) and a.has_name(name_in(action)) and not b.has_name(name_in(action))
  }
}

data Outcome { operation: Operation, a: SharedSet, b: SharedSet, set: SharedSet }

spec fn Outcome.is_right(self) -> Bool {
  every action: Marked { @set.holds(action) == @operation.keeps(action, @a, @b) }
}

// Makes sets, and remembers what it has lately made of each pair of nodes. So the part that many
// sets share is only worked on once, and their results share it too.
pub type Algebra {
  last_serial: u64 = 0,
  outcomes: Map<(Operation, u64, u64), Outcome> = Map(),

  // It forgets them all once it has this many. That grows a little each time, in case the same ones
  // are being forgotten over and over.
  room: Int = least_room,
  pub readonly times_forgotten: u64 = 0,
}
  claim every _, outcome in @outcomes { outcome.is_right() }

pub fn Algebra.new() -> Algebra { Algebra {} }

// allow(may-not-terminate): each level takes a bit off the span of the blocks' numbers.
pub fn Algebra.set_of(edit self, actions: ActionSet) -> SharedSet {
  claim every action: Marked { result.holds(action) == actions.holds(action) }

  (first, last) = actions.span() else return SharedSet {}
  if actions.block_count() > max_leaf_blocks {
    (low, high) = actions.split(middle_of(first, last))
    return @join(@set_of(low), @set_of(high))
  }

  node = Node {
    serial: @next_serial(),
    first,
    last,
    hints: actions.hints(),
    body: :leaf(copy actions),
  }

  SharedSet { root: Frozen.of(node) }
}

pub fn Algebra.add_all(edit self, edit set: SharedSet, more: SharedSet) {
  claim every action: Marked {
    set.holds(action) == ((old set).holds(action) or more.holds(action))
  }

  set = @combine(:union, set, more)
}

// Returns a set with the same actions, which is equal to `model` if that has just those.
//
// `combine` gives back its first set whenever the actions come out the same. So the intersection is
// `model` itself if `set` has all of it, and the union still is if `set` has nothing more. That
// holds of each branch too, so where they differ, the result shares the parts of `model` that it
// can.
pub fn Algebra.reusing(edit self, model: SharedSet, set: SharedSet) -> SharedSet {
  claim every action: Marked { result.holds(action) == set.holds(action) }

  common = @combine(:intersection, model, set)
  @combine(:union, common, set)
}

// The result is equal to `a` if it has just the same actions.
pub fn Algebra.combine(edit self, operation: Operation, a: SharedSet, b: SharedSet) -> SharedSet {
  claim every action: Marked { result.holds(action) == operation.keeps(action, a, b) }

  if @outcomes.size >= @room {
    @outcomes.clear()
    @times_forgotten +%= 1
    @room = @room.saturating_add(least_room)
  }

  known = @outcomes.size
  set = @recall(operation, a, b)
  @room = max(@room, room_factor * (@outcomes.size - known))
  set
}

// allow(may-not-terminate): each level takes a bit off the span of the blocks' numbers.
fn Algebra.recall(edit self, operation: Operation, a: SharedSet, b: SharedSet) -> SharedSet {
  claim Outcome { operation, a, b, set: result }.is_right()

  if operation == :union and (a == b or a.covers(b)) { return a }
  if operation == :intersection and b.is_empty() { return b }
  if a == b or b.covers(a) {
    return match operation {
      :union => b
      :intersection => a
      :asks_again_unlike | :names_not_in => SharedSet {}
    }
  }

  // Nodes from two algebras may have the same serial, so a key only says where to look.
  key = (operation, a.serial(), b.serial())
  if @outcomes.get(key) is some(known)
      and known.operation == operation
      and known.a == a
      and known.b == b {
    return known.set
  }

  set = @work_out(operation, a, b)
  @outcomes[key] = Outcome { operation, a, b, set }
  set
}

fn Algebra.work_out(edit self, operation: Operation, a: SharedSet, b: SharedSet) -> SharedSet {
  proved require not a.is_empty()
  claim Outcome { operation, a, b, set: result }.is_right()

  ours = a.root else panic("it isn't empty")
  theirs = b.root else ours
  if ours.body is :leaf(left) and theirs.body is :leaf(right) {
    actions = combine_leaves(operation, left, if b.is_empty() { no_actions } else { right })
    if actions == left { return a }
    if actions == right { return b }
    return @set_of(actions)
  }

  middle = middle_of(min(ours.first, theirs.first), max(ours.last, theirs.last))
  (a_low, a_high) = @split(a, middle)
  (b_low, b_high) = @split(b, middle)
  (low, high) = (@recall(operation, a_low, b_low), @recall(operation, a_high, b_high))
  if low == a_low and high == a_high { return a }
  if low == b_low and high == b_high { return b }
  @join(low, high)
}

const no_actions = ActionSet.new()

fn combine_leaves(operation: Operation, a: ActionSet, b: ActionSet) -> ActionSet {
  match operation {
    :union => {
      var both = copy a
      both.add_all(b)
      both
    }
    :intersection => a.intersection(b)
    :asks_again_unlike => a.asks_again_unlike(b)
    :names_not_in => a.names_not_in(b)
  }
}

// The roundest number after `first` and up to `last`, so that all sets fork at the same places.
fn middle_of(first: BlockNumber, last: BlockNumber) -> BlockNumber {
  low_bits = ((first ^ last) >> 1).bit_width()
  (last >> low_bits) << low_bits
}

fn Algebra.split(edit self, set: SharedSet, middle: BlockNumber) -> (SharedSet, SharedSet) {
  claim every action: Marked {
    result.0.holds(action) == (set.holds(action) and action / 32 < middle)
      and result.1.holds(action) == (set.holds(action) and action / 32 >= middle)
  }

  node = set.root else return (set, set)
  if node.last < middle { return (set, SharedSet {}) }
  if node.first >= middle { return (SharedSet {}, set) }
  match node.body {
    :leaf(actions) => {
      (low, high) = actions.split(middle)
      (@set_of(low), @set_of(high))
    }

    // Sets fork at the same places, so the last arm only makes this true of any `middle`.
    :fork(low, high) if low.is_before(middle) and high.is_from(middle) => (low, high)
    :fork(low, high) => {
      (lower, upper) = (@split(low, middle), @split(high, middle))
      (@join(lower.0, upper.0), @join(lower.1, upper.1))
    }
  }
}

fn Algebra.join(edit self, low: SharedSet, high: SharedSet) -> SharedSet {
  claim every action: Marked {
    result.holds(action) == (low.holds(action) or high.holds(action))
  }

  (a, b) = (low.root else return high, high.root else return low)
  node = Node {
    serial: @next_serial(),
    first: min(a.first, b.first),
    last: max(a.last, b.last),
    hints: joined_hints(low.hints(), high.hints()),
    body: :fork(low, high),
  }

  SharedSet { root: Frozen.of(node) }
}

fn joined_hints(a: u64, b: u64) -> u64 {
  claim every action: Marked {
    if is_hinted(a, name_in(action)) or is_hinted(b, name_in(action)) {
      is_hinted(result, name_in(action))
    }
  }

  a | b
}

fn Algebra.next_serial(edit self) -> u64 {
  @last_serial +%= 1
  @last_serial
}
