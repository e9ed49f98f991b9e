import sim
import ./moves { no_moves }

fn numbers(size: Size, layout: Layout, gap: Size) -> Storage<Int> {
  var moved = no_moves()
  Storage.of(List.filled_by(size, index => index), layout, gap, edit moved)
}

test "any layout converts to any other with its items in order" {
  var moved = no_moves()
  size = each(0, 1, 300)
  target = each(Layout.all)
  var storage = numbers(size, each(Layout.all), size / 3)
  storage.convert(target, size / 2, edit moved)
  expect storage.layout() == target
  expect storage.into_list(edit moved) == List.filled_by(size, index => index)
}

test "every layout edits as a list does" {
  var moved = no_moves()
  var storage = numbers(200, each(Layout.all), 100)
  var plain = List.filled_by(200, index => index)
  added = each(0, 64, 100, 200)
  _ = storage.insert(added, -1, edit moved)
  plain.insert(added, -1)

  removed = each(0, 65, 200)
  expect storage.remove(removed, edit moved).0 == plain.remove(removed)
  _ = storage.find(150)
  expect replace(edit storage.at(150), -2) == replace(edit plain[150], -2)
  expect storage.size() == plain.size
  for index, item in plain { expect storage.peek(index) == item }
}

test "a long array converts to a gap buffer and back without moving the items before the gap" {
  var moved = no_moves()
  var storage = numbers(5000, :array, 0)
  allocated = sim.bytes_allocated(() => {
    storage.convert(:gap_buffer, 4990, edit moved)
    storage.convert(:array, 4990, edit moved)
  })

  expect allocated < 1000
}

test "a long gap buffer converts to an array without moving the items before the gap" {
  var moved = no_moves()
  first_size = each(0, 256, 5000)
  var storage = numbers(first_size, each(Layout.array, :ring, :tree), 0)
  storage.convert(:gap_buffer, first_size, edit moved)
  for item in first_size..5000 { _ = storage.insert(item, item, edit moved) }

  expect sim.bytes_allocated(() => storage.convert(:array, 5000, edit moved)) < 1000
  expect storage.into_list(edit moved) == List.filled_by(5000, index => index)
}

test "packing any layout moves its items once, to an array with no spare room" {
  var moved = no_moves()
  size = each(5, 200, 5000)
  var storage = numbers(each(size, 3 * size), each(Layout.all), size / 3)
  _ = storage.replace_range(size, storage.size(), [], edit moved)
  _ = storage.replace_range(each(0, size / 2), size, [], edit moved)
  for item in storage.size()..size { _ = storage.insert(item, item, edit moved) }
  if each(true, false) {
    _ = storage.insert(1, storage.remove(1, edit moved).0, edit moved)
  }

  // A tree may first put down an item that it holds, and so grow one chunk.
  _ = storage.find(0)
  expect sim.bytes_allocated(() => storage.pack(edit moved)) == 8 * size
  :array(items) = take storage else panic("a packed list is an array")
  expect items == List.filled_by(size, index => index)

  var full = items
  expect sim.bytes_allocated(() => full.reserve_exact(1)) > 0
}

test "every layout replaces a range as a list does" {
  var moved = no_moves()
  size = each(200, 400)
  var storage = numbers(size, each(Layout.all), 100)
  plain = List.filled_by(size, index => index)
  start = each(0, 90, 100, 130)
  end = start + each(0, 1, 20, 70)
  block = List.filled_by(each(0, 1, 20, 300), index => -index)
  expect storage.replace_range(start, end, block, edit moved).0 == plain[start..end]
  expect storage.into_list(edit moved) == plain[..start] + block + plain[end..]
}
