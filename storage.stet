// One set of list operations over the four layouts.
//
// The costs that they return are just a tree's search and shifts. The other layouts' work follows
// from the size, the gap and the index, so the tuner works it out.

part storage_blocks, storage_specs

import ./array
import ./costs { Cost }
import ./estimates { Operation, conversion_overhead }
import ./gap_buffer { GapBuffer }
import ./layouts { Layout }
import ./moves { Moved, count_moves, no_moves }
import ./order { is_insertion }
import ./overflow { overflowed }
import ./ring { Ring }
import ./slots { SlotRow }
import ./tree { Tree }
import ./tree_limits { is_small }
import ./two_stacks { TwoStacks }

// A gap buffer of up to this many items is kept in slots, and a longer one as two stacks. Putting
// an array's items in slots moves each once more than it's charged for, so a conversion's overhead
// has to pay for that.
const longest_in_slots = conversion_overhead

pub type Storage<T: Owned> =
  | array(List<T>)
  | ring(Ring<T>)
  | gap_buffer(GapBuffer<T>)
  | two_stacks(TwoStacks<T>)
  | tree(Box<Tree<T>>)

// The gap only matters to a gap buffer.
pub fn Storage.of(take items: List<T>, layout: Layout, gap: Size, edit moved: Moved) -> Storage<T> {
  require gap <= items.size
  claim never panics
  claim result.layout() == layout and result.has_any_gap_at(gap)
  claim result.is_valid() and identical(result.items(), old items)
  claim moved.items
    == old moved.items
      + items_flattened(layout, old items.size, gap)
      + if result is :gap_buffer(_) { old items.size } else { 0 }

  match layout {
    :array => :array(items)
    :ring => :ring(Ring.of(SlotRow.of(items, edit moved)))
    :gap_buffer if items.size > longest_in_slots =>
      :two_stacks(TwoStacks.of(items, gap, edit moved))
    :gap_buffer => :gap_buffer(GapBuffer.of(SlotRow.of(items, edit moved), gap, edit moved))
    :tree => :tree(Box.of(Tree.of(items, edit moved)))
  }
}

internal fn Storage.into_list(take self, edit moved: Moved) -> List<T> {
  proved require @is_valid()
  claim never panics
  claim identical(result, old @items())
  claim moved.items
    == old moved.items
      + if old self is :two_stacks(stacks) {
        stacks.size() - stacks.gap()
      } else if old self is :array(_) {
        0
      } else {
        old @size()
      }

  match take self {
    :array(items) => items
    :ring(ring) => ring.into_list(edit moved)
    :gap_buffer(buffer) => buffer.into_list(edit moved)
    :two_stacks(stacks) => stacks.into_list(edit moved)
    :tree(tree) => tree.into_list(edit moved)
  }
}

// Every conversion is counted as going by way of a flat array, though some take a short cut.
internal fn Storage.convert(edit self, layout: Layout, gap: Size, edit moved: Moved) {
  require gap <= @size()
  proved require @is_valid()
  claim never panics
  claim @layout() == layout and @has_any_gap_at(gap)
  claim @is_valid() and identical(@items(), old @items())
  claim if layout != old @layout() and (old self).has_any_gap_at(gap) {
    extra = moved.items - old moved.items - items_converted(old @layout(), layout, @size(), gap)
    extra <= conversion_overhead
      and (extra == 0 or old self is :gap_buffer(_) or self is :gap_buffer(_))
  }

  self = match take replace(edit self, :array([])) {
    :ring(ring) if layout == :gap_buffer and ring.slot_count() <= longest_in_slots =>
      :gap_buffer(GapBuffer.of(ring.into_slot_row(edit moved), gap, edit moved))
    :gap_buffer(buffer) if layout == :ring => :ring(Ring.of(buffer.into_slot_row(edit moved)))
    other => Storage.of(other.into_list(edit moved), layout, gap, edit moved)
  }
}

// Makes a flat array with no spare room. The other layouts fill one of just the right size, since
// shrinking it afterwards would move each item twice. An array's own shrinking, like its growing,
// isn't counted.
internal fn Storage.pack(edit self, edit moved: Moved) {
  proved require @is_valid()
  claim never panics
  claim self is :array(_) and identical(@items(), old @items())
  claim moved.items == old moved.items + if old self is :array(_) { 0 } else { @length() }

  self = :array(match take replace(edit self, :array([])) {
    :array(items) => array.shrunk(items)
    :ring(ring) => ring.into_list(edit moved, :exact)
    :gap_buffer(buffer) => buffer.into_list(edit moved, :exact)
    :two_stacks(stacks) => stacks.into_exact_list(edit moved)
    :tree(tree) => tree.into_list(edit moved)
  })
}

pub fn Storage.layout(self) -> Layout {
  match self {
    :array(_) => :array
    :ring(_) => :ring
    :gap_buffer(_) | :two_stacks(_) => :gap_buffer
    :tree(_) => :tree
  }
}

pub fn Storage.size(self) -> Size {
  match self {
    :array(items) => items.size
    :ring(ring) => ring.size
    :gap_buffer(buffer) => buffer.size()
    :two_stacks(stacks) => stacks.size()
    :tree(tree) => tree.size
  }
}

// In a tree, the index has to be the one that was just found.
pub inline fn Storage.at(self, index: Size) -> edit T {
  match edit self {
    :array(items) => items[index]
    :ring(ring) => ring.at(index)
    :gap_buffer(buffer) => buffer.at(index)
    :two_stacks(stacks) => stacks.at(index)
    :tree(tree) => tree.at(index)
  }
}

// This has to come before `at`.
internal inline fn Storage.find(edit self, index: Size) -> Cost {
  proved require @is_valid() and index < @length()
  claim is_small(result)
  claim never panics
  claim @is_valid() and @has_found(index) and identical(@items(), old @items())
  claim old self is :tree(_) or identical(self, old self)
  claim @layout() == old @layout()

  if edit self is :tree(tree) { Cost { lookups: tree.find(index) } } else { Cost {} }
}

internal fn Storage.peek(self, index: Size) -> read T {
  proved require @is_valid() and index < @length()
  claim never panics
  claim identical(result, @items()[index])

  match self {
    :array(items) => items[index]
    :ring(ring) => ring.at(index)
    :gap_buffer(buffer) => buffer.at(index)
    :two_stacks(stacks) => stacks.at(index)
    :tree(tree) => tree.segment_from(index)[0]
  }
}

internal inline fn Storage.set(
  edit self,
  index: Size,
  take item: T,
  edit moved: Moved,
) -> (T, Cost) {
  proved require @is_valid() and index < @length()
  claim is_small(result.1)
  claim never panics
  claim @layout() == old @layout() and @gap() == old @gap()
  claim @is_valid() and identical(@items(), (old @items()).with_item_at(index, old item))
  claim identical(result.0, (old @items())[index])
  claim moved.items == old moved.items + 1

  cost = @find(index)
  count_moves(edit moved, 1)
  (replace(edit @at(index), item), cost)
}

internal inline fn Storage.insert(edit self, index: Size, take item: T, edit moved: Moved) -> Cost {
  proved require @is_valid() and index <= @length()
  claim is_small(result)
  claim never panics except [overflowed, "deep recursion"]
  claim @layout() == old @layout() and @has_any_gap_at(index + 1)
  claim @is_valid() and is_insertion(old @items(), index, old item, @items())
  claim moved.items
    == old moved.items + 1 + (old self).shifts_for(Operation { action: :insert, index }, result)

  @make_room(1)
  match edit self {
    :array(items) => {
      count_moves(edit moved, 1 + items.size - index)
      array.insert(edit items, index, item)
    }
    :ring(ring) => ring.insert(index, item, edit moved)
    :gap_buffer(buffer) => buffer.insert(index, item, edit moved)
    :two_stacks(stacks) => stacks.insert(index, item, edit moved)
    :tree(tree) => {
      cost = tree.insert(index, item)
      count_moves(edit moved, 1 + cost.moves)
      return cost
    }
  }

  Cost {}
}

// Makes sure that a gap buffer can take this many more items.
inline fn Storage.make_room(edit self, added: Size) {
  if self is :gap_buffer(buffer) and buffer.size() + added > longest_in_slots { @outgrow_slots() }
}

// This is how a gap buffer in slots grows, so moving its items to the stacks isn't counted.
fn Storage.outgrow_slots(edit self) {
  proved require self is :gap_buffer(_)
  claim never panics
  claim self is :two_stacks(_) and identical(@items(), old @items()) and @gap() == old @gap()

  :gap_buffer(buffer) = take replace(edit self, :array([])) else panic("only slots are outgrown")
  gap = buffer.gap
  var uncounted = no_moves()
  self = :two_stacks(TwoStacks.of(buffer.into_list(edit uncounted), gap, edit uncounted))
}

internal inline fn Storage.remove(edit self, index: Size, edit moved: Moved) -> (T, Cost) {
  proved require @is_valid() and index < @length()
  claim is_small(result.1)
  claim never panics except [overflowed, "deep recursion"]
  claim @layout() == old @layout() and @has_any_gap_at(index)
  claim @is_valid() and is_insertion(@items(), index, result.0, old @items())
  claim moved.items
    == old moved.items + 1 + (old self).shifts_for(Operation { action: :remove, index }, result.1)

  item = match edit self {
    :array(items) => {
      count_moves(edit moved, items.size - index)
      items.remove(index)
    }
    :ring(ring) => ring.remove(index, edit moved)
    :gap_buffer(buffer) => buffer.remove(index, edit moved)
    :two_stacks(stacks) => stacks.remove(index, edit moved)
    :tree(tree) => {
      (removed, cost) = tree.remove(index)
      count_moves(edit moved, 1 + cost.moves)
      return (removed, cost)
    }
  }

  (item, Cost {})
}
