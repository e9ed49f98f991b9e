// The plain version's layouts count their work as they do it.

import ./tests/plain/costs as plain_costs
import ./tests/plain/storage as plain

fn built(layout: Layout, shape: Shape) -> plain.Storage<u8> {
  var cost = plain_costs.Cost {}
  plain.Storage.of(List.filled(shape.size, u8(0)), layout, shape.gap, edit cost)
}

fn measured(edit stored: plain.Storage<u8>, operation: Operation) -> Cost {
  var cost = plain_costs.Cost {}
  match operation.action {
    :get => _ = stored.find(operation.index, edit cost)
    :set => _ = stored.set(operation.index, 1, edit cost)
    :insert => stored.insert(operation.index, 1, edit cost)
    :remove => _ = stored.remove(operation.index, edit cost)
  }

  Cost { moves: cost.moves, lookups: cost.lookups }
}

test "estimates match the real work of an array, a ring or a gap buffer" (steps: [(Action, u8)]) {
  for layout in [Layout.array, :ring, :gap_buffer] {
    var shape = Shape { size: 5, gap: 5 }
    var stored = built(layout, shape)
    for (action, pick) in steps {
      choices = if action == :insert { shape.size + 1 } else { shape.size }
      if choices == 0 { continue }
      operation = Operation { action, index: Int(pick) % choices }
      expect operation_cost(layout, shape, operation) == measured(edit stored, operation)
      shape = shape.after(operation)
    }
  }
}

test "estimates match the real work of a newly built tree" {
  shape = Shape { size: each(1, 64, 126, 128, 1000, 1024, 9000, 70_000), gap: 0 }
  action = each(Action.all)
  last = if action == :insert { shape.size } else { shape.size - 1 }
  for step in 0..=23 {
    operation = Operation { action, index: last * step / 23 }
    var stored = built(:tree, shape)
    expect operation_cost(:tree, shape, operation) == measured(edit stored, operation)
  }
}

test "a tree's estimate leaves out the split of a full chunk, and nothing else" {
  // The last chunk has 127 items.
  shape = Shape { size: each(127, 191, 1023), gap: 0 }
  for index in 0..=shape.size {
    operation = Operation { action: :insert, index }
    var stored = built(:tree, shape)
    estimated = operation_cost(:tree, shape, operation)
    split = if index >= shape.size - 127 { 64 } else { 0 }
    expect measured(edit stored, operation) == Cost { ..estimated, moves: estimated.moves + split }
  }
}

test "a block of one has the estimates and the shape of the single edit" {
  size = each(1, 5, 127, 128, 1000)
  shape = Shape { size, gap: each(0, size / 2, size) }
  layout = each(Layout.all)
  for index in 0..=size {
    for action in [Action.insert, :set, :remove] {
      end = index + Int(action != :insert)
      if end > size { continue }
      operation = Operation { action, index }
      splice = Splice { start: index, end, added: Int(action != :remove) }
      expect splice_cost(layout, shape, splice) == operation_cost(layout, shape, operation)
      expect shape.after_splice(splice) == shape.after(operation)
    }
  }
}

test "a conversion moves the items that it's charged for, apart from those before a gap" {
  size = each(0, 10, 500)
  shape = Shape { size, gap: each(0, size / 3, size) }
  source = each(Layout.all)
  target = each(Layout.all)
  var stored = built(source, shape), cost = plain_costs.Cost {}
  stored.convert(target, shape.gap, edit cost)
  unmoved = shape.gap * [source, target].count(layout => layout == :gap_buffer)
  expect cost.moves == items_charged(source, target, size) - unmoved
}
