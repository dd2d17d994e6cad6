import ./engine/actions { marked }

// Generated happenings seldom answer the right action, so these do.
test "a one-time action is issued once, however often it's reached" (reached: List<(u8, Bool)>) {
  var happenings = List<Happening>(), history = History.new()
  for (number, is_once) in reached {
    action = marked(u32(number), is_once)
    _ = history.reach(action)
    _ = history.answer(history.issued, number)
    happenings += [:reach(action), :answer(history.issued, number)]
  }

  for (number, _) in reached.first_items(3) {
    expect times_issued(u32(number), happenings) == Int(reached.has((number, true)))
  }
}
