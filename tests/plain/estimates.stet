// Works out what an operation would cost in a layout, without building it.

import tuninglist { Layout }
import ./costs { Cost }
import ./storage { slot_lookups }
import ./tree { branch_width, chunk_width }

pub type Action = get | set | insert | remove
pub data Operation { action: Action, index: Size }

// All that an estimate needs to know about a list. The gap is where the last insert or removal was,
// which is where a gap buffer would have its gap.
pub data Shape { size: Size, gap: Size } where gap <= size

pub fn Shape.after(self, operation: Operation) -> Shape {
  match operation.action {
    :get | :set => self
    :insert => Shape { size: @size + 1, gap: operation.index + 1 }
    :remove => Shape { size: @size - 1, gap: operation.index }
  }
}

// This is exact, except that a tree is taken to be newly built.
pub fn operation_cost(layout: Layout, shape: Shape, operation: Operation) -> Cost {
  // An edit leaves the items before `start`, and those from `end` on.
  start = operation.index
  end = if operation.action == :remove { start + 1 } else { start }

  var lookups = slot_lookups(layout)
  shifted = match layout {
    :array => shape.size - end
    :ring => min(start, shape.size - end)
    :gap_buffer => max(start - shape.gap, shape.gap - end)
    :tree => {
      search = search_new_tree(shape.size, start)
      lookups += search.lookups
      search.chunk_end - end
    }
  }

  moves = match operation.action {
    :get => 0
    :set => 1
    :insert | :remove => 1 + shifted
  }

  Cost { moves, lookups }
}

// A block edit, as the items that it overwrites from `start` on, and those that it then inserts or
// removes.
pub data Splice { start: Size, overwritten: Size, inserted: Size, removed: Size }

pub fn Splice.new(start: Size, end: Size, added: Size) -> Splice {
  overwritten = min(end - start, added)
  Splice { start, overwritten, inserted: added - overwritten, removed: end - start - overwritten }
}

pub fn Shape.after_splice(self, splice: Splice) -> Shape {
  if splice.inserted == 0 and splice.removed == 0 { return self }
  Shape {
    size: @size + splice.inserted - splice.removed,
    gap: splice.start + splice.overwritten + splice.inserted,
  }
}

pub fn splice_cost(layout: Layout, shape: Shape, splice: Splice) -> Cost {
  first = splice.start + splice.overwritten
  end = first + splice.removed
  shifted = match layout {
    _ if splice.inserted == 0 and splice.removed == 0 => 0
    :array => shape.size - end
    :ring => min(first, shape.size - end)
    :gap_buffer if shape.gap < first => first - shape.gap
    :gap_buffer if shape.gap > end => shape.gap - end
    :gap_buffer => 0
    :tree =>
      search_new_tree(shape.size, if splice.removed > 0 { end - 1 } else { first }).chunk_end - end
  }

  own_moves = splice.overwritten + splice.inserted + splice.removed
  var lookups = slot_lookups(layout)
  if layout == :tree {
    search = search_new_tree(shape.size, splice.start)
    for _ in 0..own_moves by 64 { lookups += search.lookups }
  }

  Cost { moves: own_moves + shifted, lookups }
}

pub data Search { lookups: Size, chunk_end: Size }

// Follows the path from an index's chunk up to the root. A search reads the size of each node on
// that path, and of the siblings before it.
pub fn search_new_tree(size: Size, index: Size) -> Search {
  var nodes = max(size / chunk_width, 1)
  var node = min(index / chunk_width, nodes - 1)
  chunk_end = if node == nodes - 1 { size } else { (node + 1) * chunk_width }

  var lookups = 0
  while nodes > 1 {
    nodes = max(nodes / branch_width, 1)
    parent = min(node / branch_width, nodes - 1)
    lookups += node - parent * branch_width + 1
    node = parent
  }

  Search { lookups, chunk_end }
}
