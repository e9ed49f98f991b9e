// One set of list operations over the four layouts.
//
// Only the tree adds its work to a Cost. The others' work follows from the size, the gap and the
// index, so the tuner works it out.

import ../costs { Cost }
import ./gap_buffer { GapBuffer }
import ./ring { Ring }
import ./slots { Packed }
import ./tree { Slot, Tree }

pub table Layout | title: Str {
  array          | "flat array"
  ring           | "ring"
  gap_buffer     | "gap buffer"
  tree           | "chunked tree"
}

pub const layout_count = 4

pub type Storage<T: Owned> =
  | array(List<T>)
  | ring(Ring<T>)
  | gap_buffer(GapBuffer<T>)
  | tree(Box<Tree<T>>)

pub spec fn Storage.items(self) -> List<T> {
  match self {
    :array(items) => items
    :ring(ring) => ring.items()
    :gap_buffer(buffer) => buffer.items()
    :tree(tree) => tree.items()
  }
}

pub spec fn Storage.has_any_gap_at(self, gap: Int) -> Bool {
  if self is :gap_buffer(buffer) { buffer.gap == gap } else { true }
}

// The gap only matters to a gap buffer.
pub fn Storage.of(take items: List<T>, layout: Layout, gap: Size) -> Storage<T> {
  require gap <= items.size

  match layout {
    :array => :array(items)
    :ring => :ring(Ring.of(Packed.of(items)))
    :gap_buffer => :gap_buffer(GapBuffer.of(Packed.of(items), gap))
    :tree => :tree(Box.of(Tree.of(items)))
  }
}

pub fn Storage.into_list(take self) -> List<T> {
  match take self {
    :array(items) => items
    :ring(ring) => ring.into_packed().into_list()
    :gap_buffer(buffer) => buffer.into_packed().into_list()
    :tree(tree) => tree.into_list()
  }
}

// Every conversion goes by way of a flat array. Between a ring and a gap buffer, it's in place.
pub fn Storage.convert(edit self, layout: Layout, gap: Size) {
  require gap <= @size()

  self = match take replace(edit self, :array([])) {
    :ring(ring) if layout == :gap_buffer => :gap_buffer(GapBuffer.of(ring.into_packed(), gap))
    :gap_buffer(buffer) if layout == :ring => :ring(Ring.of(buffer.into_packed()))
    other => Storage.of(other.into_list(), layout, gap)
  }
}

pub fn Storage.layout(self) -> Layout {
  match self {
    :array(_) => :array
    :ring(_) => :ring
    :gap_buffer(_) => :gap_buffer
    :tree(_) => :tree
  }
}

pub fn Storage.size(self) -> Size {
  match self {
    :array(items) => items.size
    :ring(ring) => ring.size
    :gap_buffer(buffer) => buffer.size()
    :tree(tree) => tree.size()
  }
}

// Any layout but a tree counts as a single chunk.
pub fn Storage.find(self, index: Size, edit cost: Cost) -> Slot {
  cost.lookups += 1
  if self is :tree(tree) { tree.find(index, edit cost) } else { Slot { chunk: 0, offset: index } }
}

pub inline fn Storage.at(self, slot: Slot) -> edit T {
  match edit self {
    :array(items) => items[slot.offset]
    :ring(ring) => ring.at(slot.offset)
    :gap_buffer(buffer) => buffer.at(slot.offset)
    :tree(tree) => tree.at(slot)
  }
}

pub fn Storage.peek(self, index: Size) -> read T {
  var uncounted = Cost {}
  @at(@find(index, edit uncounted))
}

pub fn Storage.set(edit self, index: Size, take item: T, edit cost: Cost) -> T {
  cost.moves += 1
  slot = @find(index, edit cost)
  replace(edit @at(slot), item)
}

pub inline fn Storage.insert(edit self, index: Size, take item: T, edit cost: Cost) {
  match edit self {
    :array(items) => if index == items.size { items.push(item) } else { items.insert(index, item) }
    :ring(ring) => ring.insert(index, item)
    :gap_buffer(buffer) => buffer.insert(index, item)
    :tree(tree) => {
      count_edit(edit cost)
      tree.insert(index, item, edit cost)
    }
  }
}

pub inline fn Storage.remove(edit self, index: Size, edit cost: Cost) -> T {
  match edit self {
    :array(items) => if index == items.size - 1 {
      items.swap_remove(index)
    } else {
      items.remove(index)
    }
    :ring(ring) => ring.remove(index)
    :gap_buffer(buffer) => buffer.remove(index)
    :tree(tree) => {
      count_edit(edit cost)
      tree.remove(index, edit cost)
    }
  }
}

// Reaching a slot is one lookup, after one more to see where a ring starts or where a gap is. A
// tree counts its own search for the chunk.
pub table slot_lookups(layout: Layout) -> Size {
  :array or :tree      => 1
  :ring or :gap_buffer => 2
}

// Besides what it shifts, an edit reaches a slot and moves one item in or out.
fn count_edit(edit cost: Cost) {
  cost.lookups += slot_lookups(:tree)
  cost.moves += 1
}
