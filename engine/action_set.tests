fn set_of(actions: [u8]) -> ActionSet {
  var found = ActionSet.new()
  for action in actions { found.add(action) }
  found
}

test "an ActionSet agrees with a Set" (a: List<u8>, b: List<u8>) {
  var union = set_of(a)
  union.add_all(set_of(b))
  for action in 0..=255 { expect union.has(u32(action)) == (a + b).has(u8(action)) }
  for action in a { expect is_hinted(union.hints(), name_in(action)) }
  expect union == set_of(b + a) and union.has_all(set_of(b))
  expect set_of(a).has_all(set_of(b)) == Set.of(a).has_all(Set.of(b))
  expect set_of(a).intersection(set_of(b)) == set_of(a.filter(action => b.has(action)))
}

test "the shared actions are listed in order" (a: List<u8>, b: List<u8>) {
  expect set_of(a).intersection(set_of(b)).list()
    == Set.of(a).intersection(Set.of(b)).map(n => u32(n)).sorted()
}

fn asks_again(reached: ActionSet, had: Marked) -> Bool {
  name = name_in(had)
  reached.has(marked(name, false)) or (not is_one_time(had) and reached.has(marked(name, true)))
}

test "an action is listed if just one set would ask for it again" (a: List<u8>, b: List<u8>) {
  (moving, staying) = (set_of(a), set_of(b))
  found = moving.asks_again_unlike(staying)
  for had in 0..256 {
    expect found.has(u32(had))
      == (asks_again(moving, u32(had)) and not asks_again(staying, u32(had)))
  }
}

test "a name is left if just the first set has it, however it's marked" (a: List<u8>, b: List<u8>) {
  (first, second) = (Set.of(a.map(n => n / 2)), Set.of(b.map(n => n / 2)))
  expect set_of(a).names_not_in(set_of(b)).list()
    == first.difference(second).map(name => marked(u32(name), false)).sorted()
}

test "a set splits between its blocks" (a: List<u8>, at: u8) {
  number = u32(at % 9)
  expect set_of(a).split(number)
    == (set_of(a.filter(n => n / 32 < number)), set_of(a.filter(n => n / 32 >= number)))
  expect set_of(a).span()?.0 == a.min().map(n => u32(n / 32))
  expect set_of(a).span()?.1 == a.max().map(n => u32(n / 32))
}
