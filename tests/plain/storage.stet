// One set of list operations over the four layouts. Each adds the work that it does to a Cost.

import tuninglist { Layout }
import ./costs { Cost }
import ./estimates { Splice }
import ./gap_buffer { GapBuffer }
import ./tree { Slot, Tree, cut }

pub type Storage<T: Owned> =
  | array(List<T>)
  | ring(Deque<T>)
  | gap_buffer(GapBuffer<T>)
  | tree(Tree<T>)

// The gap only matters to a gap buffer.
pub fn Storage.of(take items: List<T>, layout: Layout, gap: Size, edit cost: Cost) -> Storage<T> {
  require gap <= items.size

  match layout {
    :array => :array(items)
    :ring => {
      cost.moves += items.size
      :ring(Deque.of(items))
    }
    :gap_buffer => :gap_buffer(GapBuffer.of(items, gap, edit cost))
    :tree => :tree(Tree.of(items, edit cost))
  }
}

pub fn Storage.into_list(take self, edit cost: Cost) -> List<T> {
  match take self {
    :array(items) => items
    :ring(ring) => {
      cost.moves += ring.size
      ring.into_list()
    }
    :gap_buffer(buffer) => buffer.into_list(edit cost)
    :tree(tree) => tree.into_list(edit cost)
  }
}

// Every conversion goes by way of a flat array.
pub fn Storage.convert(edit self, layout: Layout, gap: Size, edit cost: Cost) {
  require gap <= @size()

  items = replace(edit self, :array([])).into_list(edit cost)
  self = Storage.of(items, layout, gap, edit cost)
}

pub fn Storage.layout(self) -> Layout {
  match self {
    :array(_) => :array
    :ring(_) => :ring
    :gap_buffer(_) => :gap_buffer
    :tree(_) => :tree
  }
}

pub fn Storage.size(self) -> Size {
  match self {
    :array(items) => items.size
    :ring(ring) => ring.size
    :gap_buffer(buffer) => buffer.size()
    :tree(tree) => tree.size()
  }
}

// Any layout but a tree counts as a single chunk.
pub fn Storage.find(self, index: Size, edit cost: Cost) -> Slot {
  require index < @size()

  cost.lookups += slot_lookups(@layout())
  if self is :tree(tree) { tree.find(index, edit cost) } else { Slot { chunk: 0, offset: index } }
}

pub fn Storage.at(self, slot: Slot) -> edit T {
  match edit self {
    :array(items) => items[slot.offset]
    :ring(ring) => ring[slot.offset]
    :gap_buffer(buffer) => buffer.at(slot.offset)
    :tree(tree) => tree.at(slot)
  }
}

pub fn Storage.peek(self, index: Size) -> read T {
  require index < @size()

  var uncounted = Cost {}
  @at(@find(index, edit uncounted))
}

pub fn Storage.set(edit self, index: Size, take item: T, edit cost: Cost) -> T {
  require index < @size()

  cost.moves += 1
  slot = @find(index, edit cost)
  replace(edit @at(slot), item)
}

pub fn Storage.insert(edit self, index: Size, take item: T, edit cost: Cost) {
  require index <= @size()

  count_edit(@layout(), edit cost)
  match edit self {
    :array(items) => {
      cost.moves += items.size - index
      items.insert(index, item)
    }
    :ring(ring) => {
      cost.moves += min(index, ring.size - index)
      ring.insert(index, item)
    }
    :gap_buffer(buffer) => buffer.insert(index, item, edit cost)
    :tree(tree) => tree.insert(index, item, edit cost)
  }
}

pub fn Storage.remove(edit self, index: Size, edit cost: Cost) -> T {
  require index < @size()

  count_edit(@layout(), edit cost)
  match edit self {
    :array(items) => {
      cost.moves += items.size - index - 1
      items.remove(index)
    }
    :ring(ring) => {
      cost.moves += min(index, ring.size - index - 1)
      ring.remove(index)
    }
    :gap_buffer(buffer) => buffer.remove(index, edit cost)
    :tree(tree) => tree.remove(index, edit cost)
  }
}

// Returns the old items.
pub fn Storage.replace_range(
  edit self,
  splice: Splice,
  take block: List<T>,
  edit cost: Cost,
) -> List<T> {
  cost.lookups += slot_lookups(@layout())
  rest = block.split_off(splice.overwritten)

  // A tree only searches again when the edit comes to another chunk.
  var latest: Size? = none
  for at, edit item in block {
    slot = if self is :tree(tree) {
      tree.reach(splice.start + at, edit latest, edit cost)
    } else {
      Slot { chunk: 0, offset: splice.start + at }
    }

    swap(edit @at(slot), edit item)
    cost.moves += 1
  }

  first = splice.start + splice.overwritten
  if splice.inserted > 0 { @insert_all(first, rest, latest, edit cost) }
  if splice.removed > 0 {
    block.append(@remove_range(first, first + splice.removed, latest, edit cost))
  }

  block
}

fn Storage.insert_all(edit self, index: Size, take block: List<T>, latest: Size?, edit cost: Cost) {
  if self is not :tree(_) { cost.moves += block.size }
  match edit self {
    :array(items) => {
      cost.moves += items.size - index
      items.replace_range(index, index, block)
    }
    :ring(ring) => {
      cost.moves += min(index, ring.size - index)
      var items = replace(edit ring, Deque()).into_list()
      items.replace_range(index, index, block)
      ring = Deque.of(items)
    }
    :gap_buffer(buffer) => buffer.insert_all(index, block, edit cost)
    :tree(tree) => tree.insert_all(index, block, latest, edit cost)
  }
}

fn Storage.remove_range(
  edit self,
  start: Size,
  end: Size,
  latest: Size?,
  edit cost: Cost,
) -> List<T> {
  if self is not :tree(_) { cost.moves += end - start }
  match edit self {
    :array(items) => {
      cost.moves += items.size - end
      cut(edit items, start, end)
    }
    :ring(ring) => {
      cost.moves += min(start, ring.size - end)
      var items = replace(edit ring, Deque()).into_list()
      removed = cut(edit items, start, end)
      ring = Deque.of(items)
      removed
    }
    :gap_buffer(buffer) => buffer.remove_range(start, end, edit cost)
    :tree(tree) => tree.remove_range(start, end, latest, edit cost)
  }
}

// Reaching a slot is one lookup, after one more to see where a ring starts or where a gap is. A
// tree counts its own search for the chunk.
pub table slot_lookups(layout: Layout) -> Size {
  :array or :tree      => 1
  :ring or :gap_buffer => 2
}

// Besides what it shifts, an edit reaches a slot and moves one item in or out.
fn count_edit(layout: Layout, edit cost: Cost) {
  cost.lookups += slot_lookups(layout)
  cost.moves += 1
}
