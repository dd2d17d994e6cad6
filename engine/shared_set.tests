import ./sample_sets { Run, flat_set, made_alone }

test "a SharedSet has what it was made from" (runs: List<Run>, other: List<Run>) {
  var algebra = Algebra.new()
  (actions, others) = (flat_set(runs), flat_set(other))
  set = algebra.set_of(actions)
  expect set.list() == actions.list() and set.hints() == actions.hints()
  expect set.is_empty() == actions.is_empty()
  expect set.is_within(actions) and set.is_within(others) == others.has_all(actions)
  for action in others.list() { expect set.has(action) == actions.has(action) }
}

// Each set begins in an algebra of its own, so their nodes' serials clash.
test "results that are made from each other agree with ActionSets" (
  first: (List<Run>, List<Run>, List<Run>),
  steps: List<(Operation, u8, u8)>,
  room: u8,
) {
  var algebra = Algebra { room }, flat = [first.0, first.1, first.2].map(runs => flat_set(runs))
  var sets = flat.map(actions => made_alone(actions))
  for (operation, left, right) in steps.first_items(20) {
    (a, b) = (Int(left) % sets.size, Int(right) % sets.size)
    set = algebra.combine(operation, sets[a], sets[b])
    actions = combine_leaves(operation, flat[a], flat[b])
    expect set.list() == actions.list() and set.is_empty() == actions.is_empty()
    expect (set == sets[a]) == (actions == flat[a])
    expect (algebra.reusing(sets[b], set) == sets[b]) == (actions == flat[b])
    sets.push(set)
    flat.push(actions)
  }
}

fn every_other(start: Int, count: Int) -> ActionSet {
  var actions = ActionSet.new()
  for at in 0..count { actions.add(marked(u32(start + 2 * at), at % 3 == 0)) }
  actions
}

test "a set that's nearly one that has been worked on only takes a few new nodes" {
  var algebra = Algebra.new()
  operation = each(Operation.all)
  (evens, odds) = (algebra.set_of(every_other(0, 50_000)), algebra.set_of(every_other(1, 50_000)))
  _ = algebra.combine(operation, evens, odds)

  made = algebra.last_serial
  var nearly = evens
  algebra.add_all(edit nearly, made_alone(every_other(777, 3)))
  _ = algebra.combine(operation, nearly, odds)
  expect algebra.last_serial - made < 30
}

test "a tally counts each set's weight for each of its actions" (
  first: List<Run>,
  changes: List<(List<Run>, Bool, u8)>,
) {
  var algebra = Algebra.new()
  var sets = List<(SharedSet, Size)>()
  var expected = List<Size>.filled(10_000, 0)
  base = algebra.set_of(flat_set(first))
  for (runs, is_added, weight) in changes.first_items(10) {
    change = made_alone(flat_set(runs))
    set = algebra.combine(if is_added { :union } else { :names_not_in }, base, change)
    sets.push((set, weight))
    for action in set.list() { expected[name_in(action)] += weight }
  }

  expect tally(sets, expected.size) == expected
}
