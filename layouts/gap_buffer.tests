test "it agrees with a list wherever the gap and the edits are" {
  var plain: List<Text> = ["a", "b", "c", "d"]
  var buffer = GapBuffer<Text>.of(Packed.of(plain), each(0..=4))

  // Eight fill the gap, and nine make it grow.
  added = each(0..=4)
  for count in 0..each(1, 8, 9) {
    buffer.insert(added, "new {count}")
    plain.insert(added, "new {count}")
    expect buffer.gap == added + 1
  }

  for index, item in plain { expect buffer.at(index) == item }

  removed = each(0..plain.size)
  expect buffer.remove(removed) == plain.remove(removed)
  expect buffer.gap == removed
  expect buffer.into_list() == plain
}

test "the gap can jump far, in either direction" {
  plain = List.filled_by(1000, index => index)
  var buffer = GapBuffer.of(Packed.of(plain), each(0, 10, 500, 990, 1000))
  buffer.move_gap(each(0, 10, 500, 990, 1000))
  for item in plain { expect buffer.at(item) == item }
}
