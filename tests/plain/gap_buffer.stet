// A gap buffer keeps its free space where the last edit was, so edits near that spot are cheap.

import ./costs { Cost }

// The two sides are stacks whose tops face the gap, so `after` is in reverse order.
pub type GapBuffer<T: Owned> { before: List<T>, after: List<T> }

pub fn GapBuffer.of(take items: List<T>, gap: Size, edit cost: Cost) -> GapBuffer<T> {
  require gap <= items.size

  var buffer = GapBuffer<T> { before: items, after: [] }
  buffer.move_gap(gap, edit cost)
  buffer
}

pub fn GapBuffer.into_list(take self, edit cost: Cost) -> List<T> {
  @move_gap(@size(), edit cost)
  take @before
}

pub fn GapBuffer.size(self) -> Size { @before.size + @after.size }

// The number of items before the gap.
pub fn GapBuffer.gap(self) -> Size { @before.size }

pub fn GapBuffer.at(self, index: Size) -> edit T {
  if index < @before.size { @before[index] } else { @after[@size() - 1 - index] }
}

pub fn GapBuffer.insert(edit self, index: Size, take item: T, edit cost: Cost) {
  require index <= @size()

  @move_gap(index, edit cost)
  @before.push(item)
}

pub fn GapBuffer.remove(edit self, index: Size, edit cost: Cost) -> T {
  require index < @size()

  if index < @gap() {
    @move_gap(index + 1, edit cost)
    pop_top(edit @before)
  } else {
    @move_gap(index, edit cost)
    pop_top(edit @after)
  }
}

pub fn GapBuffer.insert_all(edit self, index: Size, take block: List<T>, edit cost: Cost) {
  for at, item in take block { @insert(index + at, item, edit cost) }
}

// The items that are between the gap and the range's start go first, nearest first.
pub fn GapBuffer.remove_range(edit self, start: Size, end: Size, edit cost: Cost) -> List<T> {
  var removed = List<T>()
  for index in reverse start..@gap().clamp(start, end) { removed.push(@remove(index, edit cost)) }

  removed.reverse()
  while removed.size < end - start { removed.push(@remove(start, edit cost)) }
  removed
}

fn GapBuffer.move_gap(edit self, gap: Size, edit cost: Cost) {
  require gap <= @size()

  while @before.size > gap {
    @after.push(pop_top(edit @before))
    cost.moves += 1
  }

  while @before.size < gap {
    @before.push(pop_top(edit @after))
    cost.moves += 1
  }
}

fn pop_top<T: Owned>(edit side: List<T>) -> T {
  side.pop() else panic("the gap never moves past an end")
}
