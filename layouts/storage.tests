fn numbers(size: Size, layout: Layout, gap: Size) -> Storage<Int> {
  var cost = Cost {}
  Storage.of(List.filled_by(size, index => index), layout, gap, edit cost)
}

test "any layout converts to any other with its items in order" {
  size = each(0, 1, 300)
  target = each(Layout.all)
  var storage = numbers(size, each(Layout.all), size / 3), cost = Cost {}
  storage.convert(target, size / 2, edit cost)
  expect storage.layout() == target
  expect storage.into_list(edit cost) == List.filled_by(size, index => index)
}

test "every layout edits as a list does" {
  var storage = numbers(200, each(Layout.all), 100), cost = Cost {}
  var plain = List.filled_by(200, index => index)
  added = each(0, 64, 100, 200)
  storage.insert(added, -1, edit cost)
  plain.insert(added, -1)

  removed = each(0, 65, 200)
  expect storage.remove(removed, edit cost) == plain.remove(removed)
  expect storage.set(150, -2, edit cost) == replace(edit plain[150], -2)
  expect storage.size() == plain.size
  for index, item in plain { expect storage.peek(index) == item }
}

// The tree's chunks start at 0, 64, 128 and 192.
fn insert_cost(layout: Layout, index: Size) -> Cost {
  var storage = numbers(300, layout, gap: 100), cost = Cost {}
  storage.insert(index, 0, edit cost)
  cost
}

test insert_cost {
  :array, 0        => Cost { moves: 301, lookups: 1 }
  :array, 300      => Cost { moves: 1, lookups: 1 }
  :ring, 0         => Cost { moves: 1, lookups: 2 }
  :ring, 100       => Cost { moves: 101, lookups: 2 }
  :ring, 290       => Cost { moves: 11, lookups: 2 }
  :gap_buffer, 90  => Cost { moves: 11, lookups: 2 }
  :gap_buffer, 100 => Cost { moves: 1, lookups: 2 }
  :gap_buffer, 300 => Cost { moves: 201, lookups: 2 }
  :tree, 0         => Cost { moves: 65, lookups: 2 }
  :tree, 100       => Cost { moves: 29, lookups: 3 }
  :tree, 300       => Cost { moves: 1, lookups: 5 }
}
