fn set_of(actions: [u8]) -> ActionSet {
  var found = ActionSet.new()
  for action in actions { found.add(action) }
  found
}

test "an ActionSet agrees with a Set" (a: List<u8>, b: List<u8>) {
  var union = set_of(a)
  union.add_all(set_of(b))
  for action in 0..=255 { expect union.has(u32(action)) == (a + b).has(u8(action)) }
  expect union == set_of(b + a) and union.has_all(set_of(b))
  expect set_of(a).has_all(set_of(b)) == Set.of(a).has_all(Set.of(b))
  expect set_of(a).has_any(set_of(b)) == Set.of(a).has_any(Set.of(b))
}
