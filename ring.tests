import ./moves { no_moves }

test "it agrees with a list wherever it starts and the edits are" {
  var moved = no_moves()
  var plain: List<Text> = ["a", "b", "c", "d", "e", "f"]
  var ring = Ring<Text>.of(SlotRow.of(plain, edit moved))
  for _ in 0..each(0..14) {
    first = ring.remove(0, edit moved)
    ring.insert(5, first, edit moved)
    plain.rotate_left(1)
  }

  // Eight fill the slots, and nine make them grow.
  added = each(0..=6)
  for count in 0..each(1, 8, 9) {
    ring.insert(added, "new {count}", edit moved)
    plain.insert(added, "new {count}")
  }

  for index, item in plain { expect ring.at(index) == item }

  removed = each(0..plain.size)
  expect ring.remove(removed, edit moved) == plain.remove(removed)
  expect ring.into_list(edit moved) == plain
}

test "it agrees with a list wherever it starts and the blocks are" {
  var moved = no_moves()
  var plain: List<Text> = ["a", "b", "c", "d"]
  var ring = Ring<Text>.of(SlotRow.of(plain, edit moved))
  for _ in 0..each(0..12) {
    first = ring.remove_range(0, 1, edit moved)
    ring.insert_all(3, first, edit moved)
    plain.rotate_left(1)
  }

  // Eight fill the slots, nine make them grow, and thirty need more than they'd grow by.
  block = List.filled_by(each(2, 8, 9, 30), count => "new {count}")
  added = each(0..=4)
  ring.insert_all(added, block, edit moved)
  plain.replace_range(added, added, block)

  start = each(0, 1, 4)
  end = each(start + 2, plain.size - 1, plain.size)
  expect ring.remove_range(start, end, edit moved) == plain[start..end]
  expect ring.into_list(edit moved) == plain[..start] + plain[end..]
}
