test "an edit moves just the items between it and the gap" {
  var cost = Cost {}
  var buffer = GapBuffer<Int>.of([0, 1, 2, 3, 4], 5, edit cost)
  buffer.insert(2, 9, edit cost)
  expect cost.moves == 3

  // Deleting on either side of the gap moves nothing more.
  expect buffer.remove(3, edit cost) == 2
  expect buffer.remove(2, edit cost) == 9
  expect cost.moves == 3
  expect buffer.into_list(edit cost) == [0, 1, 3, 4]
}
