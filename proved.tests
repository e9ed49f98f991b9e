import ./tuninglist { Layout }

test "reading and writing through `get`, in every layout" {
  var list = TuningList.of(List.filled_by(each(3, 300), index => index))
  list.lock(each(Layout.all))
  list.insert(1, -1)

  expect read_through_get(edit list, each(-1, list.size())) is none
  expect read_through_get(edit list, 1) == -1

  index = each(0, 1, 2, list.size() - 1)
  write_through_get(edit list, index, -2)
  expect read_through_get(edit list, index) == -2
}
