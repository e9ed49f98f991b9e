import ./moves { no_moves }

test "it agrees with a list wherever the gap and the edits are" {
  var moved = no_moves()
  var plain: List<Text> = ["a", "b", "c", "d"]
  var buffer = GapBuffer<Text>.of(SlotRow.of(plain, edit moved), each(0..=4), edit moved)

  // Eight fill the gap, and nine make it grow.
  added = each(0..=4)
  for count in 0..each(1, 8, 9) {
    buffer.insert(added, "new {count}", edit moved)
    plain.insert(added, "new {count}")
    expect buffer.gap == added + 1
  }

  for index, item in plain { expect buffer.at(index) == item }

  removed = each(0..plain.size)
  expect buffer.remove(removed, edit moved) == plain.remove(removed)
  expect buffer.gap == removed
  expect buffer.into_list(edit moved) == plain
}

test "it agrees with a list wherever the gap and the blocks are" {
  var moved = no_moves()
  var plain: List<Text> = ["a", "b", "c", "d"]
  var buffer = GapBuffer<Text>.of(SlotRow.of(plain, edit moved), each(0..=4), edit moved)

  // Eight fill the gap, nine make it grow, and thirty need more than it would grow by.
  block = List.filled_by(each(2, 8, 9, 30), count => "new {count}")
  added = each(0..=4)
  buffer.insert_all(added, block, edit moved)
  plain.replace_range(added, added, block)
  expect buffer.gap == added + block.size

  start = each(0, 1, 4)
  end = each(start + 1, plain.size - 1, plain.size)
  expect buffer.remove_range(start, end, edit moved) == plain[start..end]
  expect buffer.gap == start
  expect buffer.into_list(edit moved) == plain[..start] + plain[end..]
}

test "the gap can jump far, in either direction" {
  var moved = no_moves()
  plain = List.filled_by(1000, index => index)
  var buffer = GapBuffer.of(SlotRow.of(plain, edit moved), each(0, 10, 500, 990, 1000), edit moved)
  buffer.move_gap(each(0, 10, 500, 990, 1000), edit moved)
  for item in plain { expect buffer.at(item) == item }
}
