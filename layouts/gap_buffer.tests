test "an edit moves just the items between it and the gap" {
  var cost = Cost {}
  var buffer = GapBuffer<Int>.of([0, 1, 2, 3, 4], 5, edit cost)
  buffer.insert(2, 9, edit cost)
  expect cost.moves == 3

  // Deleting on either side of the gap moves nothing more.
  expect buffer.remove(3, edit cost) == 2
  expect buffer.remove(2, edit cost) == 9
  expect cost.moves == 3
  expect buffer.into_list(edit cost) == [0, 1, 3, 4]
}

test "it agrees with a list wherever the gap and the edits are" {
  var plain: List<Text> = ["a", "b", "c", "d"], cost = Cost {}
  var buffer = GapBuffer<Text>.of(plain, each(0..=4), edit cost)

  added = each(0..=4)
  buffer.insert(added, "new", edit cost)
  plain.insert(added, "new")
  for index, item in plain { expect buffer.at(index) == item }

  removed = each(0..=4)
  expect buffer.remove(removed, edit cost) == plain.remove(removed)
  expect buffer.into_list(edit cost) == plain
}
