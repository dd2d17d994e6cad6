import ./actions { marked }

const charge_name = 7

fn charge(is_repeatable: Bool) -> Marked { marked(charge_name, not is_repeatable) }

test "an action is on record from when it's issued, however it's marked" {
  var history = History.new()
  is_repeatable = each(true, false)
  expect history.reach(charge(is_repeatable)) == :issue(1)
  expect history.actions.keys() == [charge_name]
  expect history.has_issued_one_time(charge_name) == not is_repeatable
}

test "only a one-time action's answer is kept, and a repeat doesn't disturb it" {
  var history = History.new()
  for at, is_repeatable in [true, false, true] {
    expect history.reach(charge(is_repeatable)) == :issue(at + 1)
    expect history.answer(at + 1, 10 + at)
  }

  expect history.reach(charge(false)) == :reuse_answer(11)
}
