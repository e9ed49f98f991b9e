import ./tuninglist { Layout }

test "reading and writing through `get`, in every layout" {
  var list = TuningList.of(List.filled_by(each(3, 300), index => index))
  list.lock(each(Layout.all))
  list.insert(1, -1)

  expect read_through_get(edit list, each(-1, list.size())) is none
  expect read_through_get(edit list, 1) == -1

  index = each(0, 1, 2, list.size() - 1)
  write_through_get(edit list, index, -2)
  expect read_through_get(edit list, index) == -2
}

test "a cut that's pasted back leaves the items as they were, in every layout" {
  plain = List.filled_by(300, index => index)
  var list = TuningList.of(plain)
  list.lock(each(Layout.all))
  cut_and_paste_back(edit list, each(0, 100), each(100, 299, 300))
  expect list.to_list() == plain
}

test "packing twice switches once, from every layout but an array" {
  layout = each(Layout.all)
  var list = TuningList.of(List.filled_by(300, index => index))
  list.lock(layout)
  list.unlock()
  _ = list.take_switches()
  pack_twice(edit list)
  expect list.layout() == :array and list.switches().size == Int(layout != :array)
}
