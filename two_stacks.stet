// A gap buffer whose sides are stacks with their tops facing the gap. It can take twice the memory
// of one in slots, but converts to and from an array without touching the items before the gap.

import ./moves { Moved, count_moves }
import ./order { is_cut, is_insertion, is_overwrite, is_paste }
import ./slots { list_for }

const before = 0
const after = 1

// The side after the gap is in reverse order.
pub type TwoStacks<T: Owned> { sides: [List<T>; 2] }

pub spec fn TwoStacks.items(self) -> List<T> { @sides[before] + @sides[after].reversed() }

pub spec fn TwoStacks.length(self) -> Int { @sides[before].size + @sides[after].size }

internal fn TwoStacks.of(take items: List<T>, gap: Size, edit moved: Moved) -> TwoStacks<T> {
  proved require gap <= items.size
  claim never panics
  claim identical(result.items(), old items) and result.gap() == gap
  claim moved.items == old moved.items + old items.size - gap

  var stacks = TwoStacks<T> { sides: [items, []] }
  stacks.move_gap(gap, edit moved)
  stacks
}

pub fn TwoStacks.into_list(take self, edit moved: Moved) -> List<T> {
  claim never panics
  claim identical(result, old @items())
  claim moved.items == old moved.items + old @size() - old @gap()

  @move_gap(@size(), edit moved)
  @sides[before].take()
}

// This moves the items before the gap too, and so leaves their stack's spare room behind.
pub fn TwoStacks.into_exact_list(take self, edit moved: Moved) -> List<T> {
  claim never panics
  claim identical(result, old @items())
  claim moved.items == old moved.items + old @size()

  var items = list_for<T>(@size(), :exact)
  count_moves(edit moved, @gap())
  items.append(@sides[before].take())
  move_tops(edit @sides[after], edit items, @sides[after].size, edit moved)
  items
}

pub fn TwoStacks.size(self) -> Size { @sides[before].size + @sides[after].size }

// The number of items before the gap.
pub fn TwoStacks.gap(self) -> Size { @sides[before].size }

pub fn TwoStacks.before_gap(self) -> [T] { @sides[before] }

pub fn TwoStacks.after_gap_reversed(self) -> [T] { @sides[after] }

pub inline fn TwoStacks.at(self, index: Size) -> edit T {
  from_end = @size() - 1 - index
  @sides[Int(index >= @gap())][if index >= @gap() { from_end } else { index }]
}

internal inline fn TwoStacks.insert(edit self, index: Size, take item: T, edit moved: Moved) {
  proved require index <= @length()
  claim never panics
  claim is_insertion(old @items(), index, old item, @items()) and @gap() == index + 1
  claim moved.items == old moved.items + 1 + (index - old @gap()).abs()

  if index != @gap() { @move_gap(index, edit moved) }
  @sides[before].push(item)
  count_moves(edit moved, 1)
}

internal inline fn TwoStacks.remove(edit self, index: Size, edit moved: Moved) -> T {
  proved require index < @length()
  claim never panics
  claim is_insertion(@items(), index, result, old @items()) and @gap() == index
  claim moved.items == old moved.items + 1 + max(index - old @gap(), old @gap() - index - 1)

  side = Int(index >= @gap())
  if index + 1 - side != @gap() { @move_gap(index + 1 - side, edit moved) }
  pop_top(edit @sides[side], edit moved)
}

internal fn TwoStacks.insert_all(edit self, index: Size, take block: List<T>, edit moved: Moved) {
  proved require index <= @length()
  claim never panics
  claim is_paste(old @items(), index, old block, @items()) and @gap() == index + old block.size
  claim moved.items == old moved.items + old block.size + (index - old @gap()).abs()

  @move_gap(index, edit moved)
  count_moves(edit moved, block.size)
  @sides[before].append(block)
}

internal fn TwoStacks.remove_range(
  edit self,
  start: Size,
  end: Size,
  edit moved: Moved,
) -> List<T> {
  proved require start <= end <= @length()
  claim never panics
  claim is_cut(old @items(), start, end, result, @items()) and @gap() == start
  claim moved.items
    == old moved.items + end - start + max(max(start - old @gap(), old @gap() - end), 0)

  gap = @gap().clamp(start, end)
  @move_gap(gap, edit moved)
  var removed = @sides[before].split_off(start)
  count_moves(edit moved, removed.size)
  move_tops(edit @sides[after], edit removed, end - gap, edit moved)
  removed
}

// Swaps a block's items with those from `start` on.
internal fn TwoStacks.overwrite(edit self, start: Size, edit block: [T], edit moved: Moved) {
  proved require start + block.size <= @length()
  claim never panics
  claim is_overwrite(old @items(), start, old block, block, @items()) and @gap() == old @gap()
  claim moved.items == old moved.items + block.size

  for done in 0..block.size {
    invariant is_overwrite(old @items(), start, (old block)[..done], block[..done], @items())

    swap(edit @at(start + done), edit block[done])
    count_moves(edit moved, 1)
  }
}

fn TwoStacks.move_gap(edit self, gap: Size, edit moved: Moved) {
  proved require gap <= @length()
  claim never panics
  claim identical(@items(), old @items()) and @gap() == gap
  claim moved.items == old moved.items + (gap - old @gap()).abs()

  distance = gap - @gap()
  if distance < 0 {
    move_tops(edit @sides[before], edit @sides[after], -distance, edit moved)
  } else {
    move_tops(edit @sides[after], edit @sides[before], distance, edit moved)
  }
}

inline fn move_tops<T: Owned>(
  edit source: List<T>,
  edit target: List<T>,
  count: Size,
  edit moved: Moved,
) {
  require count <= source.size
  claim identical(source, (old source)[..old source.size - count])
  claim identical(target, old target + (old source)[source.size..].reversed())
  claim moved.items == old moved.items + count

  target.reserve(count)
  for _ in 0..count { target.push(pop_top(edit source, edit moved)) }
}

inline fn pop_top<T: Owned>(edit side: List<T>, edit moved: Moved) -> T {
  count_moves(edit moved, 1)
  side.pop() else panic("the gap never moves past an end")
}
