// A ring's items wrap around the end of its slots, so an edit only shifts those on its shorter
// side.

import ./moves { Moved, count_moves }
import ./order { is_cut, is_insertion, is_overwrite, is_paste }
import ./slots {
  Fit, SlotRow, distance, growth_for, insert_empty, list_for, put_items, take_item, take_items,
  wrapped,
}

pub type Ring<T: Owned> { slots: List<T?>, start: Size, pub readonly size: Size }
  claim @start < @slots.size and @size <= @slots.size
  claim every at in 0..@slots.size {
    (@slots[at] is not none) == (@start <= at < @start + @size or at < @start + @size - @slots.size)
  }

pub spec fn Ring.items(self) -> List<T> {
  opaque

  claim result.size == @size
  claim every index in 0..@size { identical(@slots[@position_of(index)], some(result[index])) }

  range_list(0, @size).map(index => @slots[@position_of(index)] else never)
}

spec fn Ring.position_of(self, index: Int) -> Int {
  if @start + index < @slots.size { @start + index } else { @start + index - @slots.size }
}

internal fn Ring.of(take row: SlotRow<T>) -> Ring<T> {
  proved require row.is_valid()
  claim never panics
  claim identical(result.items(), (old row).items())

  SlotRow { slots, size } = take row
  Ring { slots, start: 0, size }
}

pub fn Ring.slot_count(self) -> Size { @slots.size }

// This moves the empty slots too, and a ring that was once long still has all of its slots.
pub fn Ring.into_slot_row(take self, edit moved: Moved) -> SlotRow<T> {
  claim never panics
  claim result.is_valid() and identical(result.items(), old @items())
  claim moved.items == old moved.items + old @slot_count()

  @slots.rotate_left(@start)
  count_moves(edit moved, @slots.size)
  SlotRow { size: @size, slots: take @slots }
}

pub fn Ring.into_list(take self, edit moved: Moved, fit: Fit = :roomy) -> List<T> {
  claim never panics
  claim identical(result, old @items())
  claim moved.items == old moved.items + old @size

  (start, size) = (@start, @size)
  var left = take @slots, items = list_for<T>(size, fit)
  for index in 0..size {
    // The items so far are out, and the rest are still in their slots.
    invariant identical(items, (old @items())[..index])
    invariant every later in index..size {
      identical(left[wrapped(start + later, left.size)], some((old @items())[later]))
    }

    items.push(take_item(edit left, wrapped(start + index, left.size), edit moved))
  }

  items
}

inline fn Ring.slot_of(self, index: Size) -> Int { wrapped(@start + index, @slots.size) }

pub inline fn Ring.at(self, index: Size) -> edit T {
  @slots[@slot_of(index)] else panic("an item's slot is never empty")
}

// Returns an item's slot, and those of the items that are stored right after it.
pub fn Ring.segment_from(self, index: Size) -> [T?] {
  @slots[@slot_of(index)..].first_items(@size - index)
}

pub inline fn Ring.insert(edit self, index: Size, take item: T, edit moved: Moved) {
  require index <= @size
  claim never panics
  claim is_insertion(old @items(), index, old item, @items())
  claim moved.items == old moved.items + 1 + min(index, old @size - index)

  if @size == @slots.size { @make_room(1) }
  if index == @size {
    @slots[@slot_of(index)] = some(item)
  } else if index == 0 {
    start = @slot_of(@slots.size - 1)
    @slots[start] = some(item)
    @start = start
  } else {
    @insert_inside(index, item, edit moved)
    return
  }

  count_moves(edit moved, 1)
  @size += 1
}

pub inline fn Ring.remove(edit self, index: Size, edit moved: Moved) -> T {
  require index < @size
  claim never panics
  claim is_insertion(@items(), index, result, old @items())
  claim moved.items == old moved.items + 1 + min(index, @size - index)

  var at = @start
  if index == 0 {
    @start = @slot_of(1)
  } else if index == @size - 1 {
    at = @slot_of(index)
  } else {
    return @remove_inside(index, edit moved)
  }

  @size -= 1
  take_item(edit @slots, at, edit moved)
}

internal fn Ring.insert_all(edit self, index: Size, take block: List<T>, edit moved: Moved) {
  proved require index <= @size and block.size > 0
  claim never panics
  claim is_paste(old @items(), index, old block, @items())
  claim moved.items == old moved.items + old block.size + min(index, old @size - index)

  width = block.size
  if @size + width > @slots.size { @make_room(width) }
  if index < @size - index {
    start = @slot_of(@slots.size - width)
    slide_down(edit @slots, start, width, index, edit moved)
    @start = start
  } else {
    first = @slot_of(index)
    slide_up(edit @slots, first, width, @size - index, edit moved)
  }

  put_items(edit @slots, wrapped(@start + index, @slots.size), block, edit moved)
  @size += width
}

internal fn Ring.remove_range(edit self, start: Size, end: Size, edit moved: Moved) -> List<T> {
  proved require start < end <= @size
  claim never panics
  claim is_cut(old @items(), start, end, result, @items())
  claim moved.items == old moved.items + end - start + min(start, old @size - end)

  (first, width) = (@slot_of(start), end - start)
  removed = take_items(edit @slots, first, width, edit moved)
  if start < @size - end {
    slide_up(edit @slots, @start, width, start, edit moved)
    @start = wrapped(@start + width, @slots.size)
  } else {
    slide_down(edit @slots, first, width, @size - end, edit moved)
  }

  @size -= width
  removed
}

// Swaps a block's items with those from `start` on.
internal fn Ring.overwrite(edit self, start: Size, edit block: [T], edit moved: Moved) {
  proved require start + block.size <= @size
  claim never panics
  claim is_overwrite(old @items(), start, old block, block, @items())
  claim moved.items == old moved.items + block.size

  for done in 0..block.size {
    invariant is_overwrite(old @items(), start, (old block)[..done], block[..done], @items())

    swap(edit @at(start + done), edit block[done])
    count_moves(edit moved, 1)
  }
}

fn Ring.make_room(edit self, count: Size) {
  claim never panics
  claim identical(@items(), old @items()) and @size + count <= @slots.size

  added = max(growth_for(@slots.size), count)
  insert_empty(edit @slots, @start, added)
  @start += added
}

fn Ring.insert_inside(edit self, index: Size, take item: T, edit moved: Moved) {
  require 0 < index < @size < @slots.size
  claim never panics
  claim is_insertion(old @items(), index, old item, @items())
  claim moved.items == old moved.items + 1 + min(index, old @size - index)

  if index < @size - index {
    (start, at) = (@slot_of(@slots.size - 1), @slot_of(index - 1))
    _ = shift_down(edit @slots, start, at, some(item), edit moved)
    @start = start
  } else {
    (at, end) = (@slot_of(index), @slot_of(@size))
    _ = shift_up(edit @slots, at, end, some(item), edit moved)
  }

  @size += 1
}

fn Ring.remove_inside(edit self, index: Size, edit moved: Moved) -> T {
  require index < @size
  claim never panics
  claim is_insertion(@items(), index, result, old @items())
  claim moved.items == old moved.items + 1 + min(index, @size - index)

  at = @slot_of(index)
  slot = if index < @size - 1 - index {
    second = @slot_of(1)
    shift_up(edit @slots, replace(edit @start, second), at, none, edit moved)
  } else {
    last = @slot_of(@size - 1)
    shift_down(edit @slots, at, last, none, edit moved)
  }

  @size -= 1
  slot else panic("an item's slot is never empty")
}

// Shifts the slots from `first` round to `last` up by one, puts `added` before them, and returns
// the one that's pushed out.
inline fn shift_up<T: Owned>(
  edit slots: [T?],
  first: Size,
  last: Size,
  take added: T?,
  edit moved: Moved,
) -> T? {
  var start = first, carried = added
  if first > last {
    carried = shift_row_up(edit slots[first..], carried, edit moved)
    start = 0
  }

  carried = shift_row_up(edit slots[start..last + 1], carried, edit moved)
  carried
}

// Shifts the same slots down by one, and puts `added` after them.
inline fn shift_down<T: Owned>(
  edit slots: [T?],
  first: Size,
  last: Size,
  take added: T?,
  edit moved: Moved,
) -> T? {
  var end = last + 1, carried = added
  if first > last {
    carried = shift_row_down(edit slots[..end], carried, edit moved)
    end = slots.size
  }

  carried = shift_row_down(edit slots[first..end], carried, edit moved)
  carried
}

inline fn shift_row_up<T: Owned>(edit row: [T], take added: T, edit moved: Moved) -> T {
  claim identical(result, if row.size == 0 { old added } else { (old row)[row.size - 1] })
  claim every at in 0..row.size {
    identical(row[at], if at == 0 { old added } else { (old row)[at - 1] })
  }

  claim moved.items == old moved.items + row.size

  var carried = added
  for next in 0..row.size {
    swap(edit row[next], edit carried)
    count_moves(edit moved, 1)
  }

  carried
}

inline fn shift_row_down<T: Owned>(edit row: [T], take added: T, edit moved: Moved) -> T {
  claim identical(result, (old row).first() else old added)
  claim every at in 0..row.size { identical(row[at], (old row).get(at + 1) else old added) }
  claim moved.items == old moved.items + row.size

  var carried = added
  for next in reverse 0..row.size {
    invariant identical(carried, (old row).get(next) else old added)

    swap(edit row[next], edit carried)
    count_moves(edit moved, 1)
  }

  carried
}

// The `width` slots from `first` on are empty. This shifts the next `count` down into them.
fn slide_down<T: Owned>(
  edit slots: [T?],
  first: Size,
  width: Size,
  count: Size,
  edit moved: Moved,
) {
  proved require first < slots.size and width + count <= slots.size
  proved require every at in 0..slots.size {
    distance(first, at, slots.size) >= width or slots[at] is none
  }

  claim never panics
  claim has_slid(slots, old slots, first, 0, count, -width)
  claim moved.items == old moved.items + count

  for next in 0..count {
    // The empty slots travel up, just ahead of the items that have been shifted.
    invariant has_slid(slots, old slots, first, 0, next, -width)

    slots.swap(wrapped(first + next, slots.size), wrapped(first + next + width, slots.size))
    count_moves(edit moved, 1)
  }
}

// Shifts `count` slots from `first` on up into the `width` empty ones after them.
fn slide_up<T: Owned>(edit slots: [T?], first: Size, width: Size, count: Size, edit moved: Moved) {
  proved require first < slots.size and width + count <= slots.size
  proved require every at in 0..slots.size {
    not (count <= distance(first, at, slots.size) < count + width) or slots[at] is none
  }

  claim never panics
  claim has_slid(slots, old slots, first, width, count + width, width)
  claim moved.items == old moved.items + count

  for next in reverse 0..count {
    invariant has_slid(slots, old slots, first, next + width, count + width, width)

    slots.swap(wrapped(first + next, slots.size), wrapped(first + next + width, slots.size))
    count_moves(edit moved, 1)
  }
}

// The slots from `low` to `high` after `first` have been shifted there by `change`, and have left
// empty ones behind them.
spec fn has_slid<T: Exact>(
  slots: [T?],
  was: [T?],
  first: Int,
  low: Int,
  high: Int,
  change: Int,
) -> Bool {
  slots.size == was.size and every at in 0..slots.size {
    offset = distance(first, at, slots.size)
    source = if at < change {
      at - change + slots.size
    } else if at - change >= slots.size {
      at - change - slots.size
    } else {
      at - change
    }

    if low <= offset < high {
      0 <= source < was.size and identical(slots[at], was[source])
    } else if min(low, low - change) <= offset < max(high, high - change) {
      slots[at] is none
    } else {
      identical(slots[at], was[at])
    }
  }
}
