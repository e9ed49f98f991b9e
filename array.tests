import ./moves { no_moves }

test "any range can be removed and put back" {
  var moved = no_moves()
  plain = List.filled_by(each(1..14), index => "item {index}")
  start = each(0..plain.size)
  end = each(start + 1..=plain.size)

  var items = copy plain
  removed = remove_range(edit items, start, end, edit moved)
  expect removed == plain[start..end] and items == plain[..start] + plain[end..]

  insert_all(edit items, start, removed, edit moved)
  expect items == plain
}
