const edge = 1 << 31

test "a frame is packed exactly when its numbers fit, and keeps them either way" {
  value: Cell = each(0, -1, edge - 1, edge, 1 - edge, -edge, 1 << 32, unset + 1, unset)
  at = each(0, packed_count - 1)
  var cells = List<Cell>.filled(packed_size, unset), packed = [i32(0); packed_count]
  cells[zero_slot] = 0
  cells[first_variable + at] = value
  is_small = value == unset or Int(value).abs() < edge
  expect pack(cells, edit packed) == is_small
  expect Cells.new(packed_size, cells[first_variable..])
    == if is_small { :packed(packed) } else { :wide(cells) }

  var unpacked = List<Cell>.filled(packed_size, 0)
  unpack(packed, edit unpacked)
  expect not is_small or unpacked[first_variable..] == cells[first_variable..]
}

test "the pool reuses the frames that calls have returned to" {
  var pool = Pool.new(), tops = [Frame { code: 10 }, Frame { code: 20 }]
  var under: Under = proof_only([])
  for _ in 0..3 {
    for _ in 0..2 {
      for edit top in tops { pool.push(edit top, edit under, top.code + 1) }
    }

    for depth in reverse 0..2 {
      for edit top in tops { pool.pop(edit top, edit under) }
      expect tops.map(top => Int(top.code)) == [10 + depth, 20 + depth]
    }
  }

  expect pool.frames.size == 4
}
