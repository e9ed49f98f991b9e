fn numbers(size: Size, layout: Layout, gap: Size) -> Storage<Int> {
  var cost = Cost {}
  Storage.of(List.filled_by(size, index => index), layout, gap, edit cost)
}

// The tree's chunks start at 0, 64, 128 and 192.
fn insert_cost(layout: Layout, index: Size) -> Cost {
  var storage = numbers(300, layout, gap: 100), cost = Cost {}
  storage.insert(index, 0, edit cost)
  cost
}

test insert_cost {
  :array, 0        => Cost { moves: 301, lookups: 1 }
  :array, 300      => Cost { moves: 1, lookups: 1 }
  :ring, 0         => Cost { moves: 1, lookups: 2 }
  :ring, 100       => Cost { moves: 101, lookups: 2 }
  :ring, 290       => Cost { moves: 11, lookups: 2 }
  :gap_buffer, 90  => Cost { moves: 11, lookups: 2 }
  :gap_buffer, 100 => Cost { moves: 1, lookups: 2 }
  :gap_buffer, 300 => Cost { moves: 201, lookups: 2 }
  :tree, 0         => Cost { moves: 65, lookups: 2 }
  :tree, 100       => Cost { moves: 29, lookups: 3 }
  :tree, 300       => Cost { moves: 1, lookups: 5 }
}
