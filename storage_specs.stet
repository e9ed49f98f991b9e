// The terms for claims about a storage.

part of storage

import ./accounts { own_moves, shifts, splice_shifts }
import ./estimates { Splice }
import ./tree_limits { max_extra_moves }

pub spec fn Storage.items(self) -> List<T> {
  opaque

  claim if @is_valid() { result.size == @length() }

  match self {
    :array(items) => items
    :ring(ring) => ring.items()
    :gap_buffer(buffer) => buffer.items()
    :two_stacks(stacks) => stacks.items()
    :tree(tree) => tree.items()
  }
}

// This is `size`, for claims on types and for `proved require`. If one of those called code that
// has a guard, every program that uses the package would have to prove it all again.
pub spec fn Storage.length(self) -> Int {
  match self {
    :array(items) => items.size
    :ring(ring) => ring.size
    :gap_buffer(buffer) => buffer.length()
    :two_stacks(stacks) => stacks.length()
    :tree(tree) => tree.size
  }
}

pub spec fn Storage.is_valid(self) -> Bool {
  match self {
    :gap_buffer(buffer) => buffer.length() <= longest_in_slots
    :tree(tree) => tree.is_valid()
    else => true
  }
}

// `at` can be used for this index.
pub spec fn Storage.has_found(self, index: Int) -> Bool {
  0 <= index < @size() and if self is :tree(tree) { tree.has_found(index) } else { true }
}

// Only a gap buffer has a real gap.
spec fn Storage.gap(self) -> Int {
  match self {
    :gap_buffer(buffer) => buffer.gap
    :two_stacks(stacks) => stacks.gap()
    else => 0
  }
}

pub spec fn Storage.has_any_gap_at(self, gap: Int) -> Bool {
  @layout() != :gap_buffer or @gap() == gap
}

// How many items an edit has to shift. A tree counts its own.
spec fn Storage.shifts_for(self, operation: Operation, cost: Cost) -> Int {
  if self is :tree(_) { cost.moves } else { shifts(@layout(), @items().size, @gap(), operation) }
}

// A block edit has made just the moves that the rules give. A tree has made those that it counted.
spec fn Storage.allows_moves(self, splice: Splice, moves: Int, counted: Int) -> Bool {
  extra = moves - own_moves(splice)
  if self is :tree(_) {
    most = if splice.end - splice.start == splice.added { 0 } else { max_extra_moves }
    moves == counted and 0 <= extra <= most
  } else {
    extra == splice_shifts(@layout(), @length(), @gap(), splice)
  }
}

// The items that a conversion moves, by way of a flat array. With a gap buffer, that can be fewer
// than it's charged for.
spec fn items_converted(source: Layout, target: Layout, size: Int, gap: Int) -> Int {
  items_flattened(source, size, gap) + items_flattened(target, size, gap)
}

spec fn items_flattened(layout: Layout, size: Int, gap: Int) -> Int {
  if layout == :array { 0 } else if layout == :gap_buffer { size - gap } else { size }
}
