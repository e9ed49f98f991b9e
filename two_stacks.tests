import ./moves { no_moves }

test "it agrees with a list wherever the gap and the edits are" {
  var moved = no_moves()
  var plain: List<Text> = ["a", "b", "c", "d"]
  var stacks = TwoStacks<Text>.of(plain, each(0..=4), edit moved)

  added = each(0..=4)
  stacks.insert(added, "new", edit moved)
  plain.insert(added, "new")
  expect stacks.gap() == added + 1
  for index, item in plain { expect stacks.at(index) == item }

  removed = each(0..=4)
  expect stacks.remove(removed, edit moved) == plain.remove(removed)
  expect stacks.gap() == removed
  expect stacks.into_list(edit moved) == plain
}

test "it agrees with a list wherever the gap and the blocks are" {
  var moved = no_moves()
  var plain: List<Text> = ["a", "b", "c", "d"]
  var stacks = TwoStacks<Text>.of(plain, each(0..=4), edit moved)

  added = each(0..=4)
  stacks.insert_all(added, ["x", "y"], edit moved)
  plain.replace_range(added, added, ["x", "y"])
  expect stacks.gap() == added + 2

  start = each(0..6)
  end = each(start + 1..=6)
  expect stacks.remove_range(start, end, edit moved) == plain[start..end]
  expect stacks.gap() == start
  expect stacks.into_list(edit moved) == plain[..start] + plain[end..]
}
