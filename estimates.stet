// Works out what an operation or a conversion would cost in a layout, without building it.

import ./accounts { estimate, splice_estimate, work_in }
import ./costs { Cost, Count }
import ./layouts { Layout, slot_lookups }
import ./new_tree
import ./overflow { grown, resized }

pub type Action = get | set | insert | remove
pub data Operation { action: Action, index: Size }

// A block edit, which puts `added` items in place of those from `start` up to `end`.
pub data Splice { start: Size, end: Size, added: Size } where start <= end

// All that an estimate needs to know about a list. The gap is where the last insert or removal was,
// which is where a gap buffer would have its gap.
pub data Shape { size: Size, gap: Size } where gap <= size

pub spec fn Shape.allows(self, operation: Operation) -> Bool {
  operation.index < @size + Int(operation.action == :insert)
}

pub inline fn Shape.after(self, operation: Operation) -> Shape {
  match operation.action {
    :get | :set => self
    :insert => Shape { size: resized(@size, 1), gap: operation.index + 1 }
    :remove => Shape { size: @size - 1, gap: operation.index }
  }
}

// This is exact, except that a tree is taken to be newly built, and not to split a chunk. A real
// one splits once, where a list that hovers at that size would be charged on every insert.
internal inline fn operation_cost(layout: Layout, shape: Shape, operation: Operation) -> Cost {
  proved require shape.allows(operation)
  claim never panics
  claim work_in(result) == estimate(layout, shape.size, shape.gap, operation)

  // An edit leaves the items before `start`, and those from `end` on.
  start = operation.index
  end = if operation.action == :remove { start + 1 } else { start }

  shifted = match layout {
    :array => shape.size - end
    :ring => min(start, shape.size - end)
    :gap_buffer => max(start - shape.gap, shape.gap - end)
    :tree => new_tree.chunk_end(shape.size, start) - end
  }

  lookups = if layout == :tree { new_tree.search_lookups(shape.size, start) } else { 0 }
  with_base_cost(layout, operation.action, Cost { moves: shifted, lookups })
}

// Besides a search and an edit's shifts, an operation reaches a slot, and may move an item in or
// out.
pub inline fn with_base_cost(layout: Layout, action: Action, cost: Cost) -> Cost {
  moves = match action {
    :get => 0
    :set => 1
    :insert | :remove => 1 + cost.moves
  }

  Cost { moves, lookups: slot_lookups(layout) + cost.lookups }
}

internal fn Shape.after_splice(self, splice: Splice) -> Shape {
  proved require splice.end <= @size

  size = grown(@size - (splice.end - splice.start), splice.added)
  if size == @size { self } else { Shape { size, gap: splice.start + splice.added } }
}

// This is exact too, except that a tree is taken to be newly built, and not to split or join.
internal inline fn splice_cost(layout: Layout, shape: Shape, splice: Splice) -> Cost {
  proved require splice.end <= shape.size
  claim never panics
  claim work_in(result) == splice_estimate(layout, shape.size, shape.gap, splice)

  // The items before `kept` stay or are overwritten, and those from `end` on stay.
  (end, removed) = (splice.end, splice.end - splice.start)
  kept = splice.start + min(removed, splice.added)

  shifted = match layout {
    _ if removed == splice.added => 0
    :array => shape.size - end
    :ring => min(kept, shape.size - end)
    :gap_buffer => max(max(kept - shape.gap, shape.gap - end), 0)
    :tree => new_tree.chunk_end(shape.size, end - Int(kept < end)) - end
  }

  // A real tree goes a chunk at a time, and searches for each.
  own = max(removed, splice.added)
  searches = own.ceil_div(new_tree.chunk_width)
  search = if layout == :tree { new_tree.search_lookups(shape.size, splice.start) } else { 0 }
  Cost { moves: own + shifted, lookups: slot_lookups(layout) + searches * search }
}

// What a conversion costs besides its items. This stands for allocating the new layout, and keeps a
// short list from switching for the sake of a few moves.
pub const conversion_overhead = 256

pub inline fn cost_to_convert(source: Layout, target: Layout, size: Size) -> Count {
  if target == source { 0 } else { conversion_overhead + items_charged(source, target, size) }
}

// The items that a conversion is charged for. A gap buffer needn't move those before its gap, but a
// charge that left them out would let cheap switches keep wiping out a better layout's savings.
pub inline fn items_charged(source: Layout, target: Layout, size: Size) -> Int {
  claim never panics

  (Int(source != :array) + Int(target != :array)) * size
}
