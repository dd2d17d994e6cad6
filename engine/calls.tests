import idmap { Id, IdMap }

test "calls get the ids and the order that an IdMap would give them" (removals: List<u8?>) {
  var calls = Calls.new(0), plain = IdMap<Int>.new(), ids = List<CallId>()
  for removal in removals {
    if removal is some(choice) and not ids.is_empty() {
      id = ids[Int(choice) % ids.size]
      expect (calls.find(id) is none) == (plain.remove(Id.from_number(id.number)) is none)
      if calls.find(id) is some(slot) { calls.remove(slot) }
      expect calls.find(id) is none
    } else {
      ids.push(calls.add(Frame { code: 0 }))
      expect ids.last()?.number == plain.add(0).number()
    }

    expect calls.order.map(visit => calls.id_at(visit.slot).number)
      == plain.ids().map(id => id.number())
  }
}

test "a vacant slot's next id isn't a call yet, and a slot's last id is never given again" {
  var calls = Calls.new(0)
  calls.remove(calls.find(calls.add(Frame { code: 0 })) else panic("it was added"))
  expect calls.find(CallId { number: 1 << 32 }) is none

  calls.slots[0].generation = u32.max_value()
  last = calls.add(Frame { code: 0 })
  calls.remove(0)
  expect calls.add(Frame { code: 0 }).number == 1 and calls.find(last) is none
}

test "a call is visited if any of its frames is in a replaced script" (
  below: u8,
  top: u8,
  other: u8,
) {
  var calls = Calls.new(0)
  _ = calls.add(Frame { code: top })
  calls.at(0).note_waiting(Executable { script: below })
  var executables = List.filled(256, Executable {})
  expect calls.maybe_behind([other, below], executables) == [Visit { slot: 0, lowest: 0 }]
  expect calls.maybe_behind([], executables).is_empty()
  executables[top].is_old = true
  expect calls.maybe_behind([other], executables).size == 1
}
