import random
import ./actions { marked }

const charge_name = 7

fn charge(is_repeatable: Bool) -> Marked { marked(charge_name, not is_repeatable) }

test "an action is on record from when it's issued, however it's marked" {
  var history = History.new()
  is_repeatable = each(true, false)
  expect history.reach(charge(is_repeatable)) == :issue(1)
  expect history.names().list() == [charge_name]
  expect history.as_had(charge_name) == charge(is_repeatable)
}

test "only a one-time action's answer is kept, and a repeat doesn't disturb it" {
  var history = History.new()
  for at, is_repeatable in [true, false, true] {
    expect history.reach(charge(is_repeatable)) == :issue(at + 1)
    expect history.answer(at + 1, 10 + at)
  }

  expect history.reach(charge(false)) == :reuse_answer(11)
}

test "a history agrees with a map, however long it gets" (seed: Int) {
  var rng = random.new(seed), history = History.new(), plain = Map<Name, Number?>()
  names = List.filled_by(1 << rng.below(9), _ => u32(rng.below(1 << rng.below(31))))
  for _ in 0..rng.below(300) {
    name = names[rng.below(names.size)]
    is_once = rng.chance(0.5)
    decision = history.reach(marked(name, is_once))
    if is_once and plain.get(name) is some(some(first)) {
      expect decision == :reuse_answer(first)
      continue
    }

    value = rng.between(-999_999_999_999_999_999, 999_999_999_999_999_999) >> rng.below(63)
    expect decision is :issue(number) and history.answer(number, value)
    _ = plain.position_or_insert(name, none)
    if is_once { plain[name] = value }
  }

  expect Set.of(history.names().list()).keys() == plain.keys()
  for name in names {
    expect history.as_had(name) == marked(name, plain.get(name) is some(some(_)))
  }
}
