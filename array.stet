// A flat array is a List. These keep a short one from doubling its memory as it grows, and move
// blocks of items that can't be copied.

import ./moves { Moved, count_moves }
import ./order { is_cut, is_paste }

// An array grows by this many slots at a time, until it's long enough to be left to double.
const growth_step = 16
const doubling_size = 256

pub inline fn push<T: Owned>(edit items: List<T>, take item: T) {
  make_room(edit items)
  items.push(item)
}

pub inline fn insert<T: Owned>(edit items: List<T>, index: Int, take item: T) {
  make_room(edit items)
  items.insert(index, item)
}

inline fn make_room<T: Owned>(edit items: List<T>) {
  if growth_step <= items.size < doubling_size {
    items.reserve_exact(growth_step - items.size % growth_step)
  }
}

// This moves every item, even if there's no room to free.
pub fn shrunk<T: Owned>(take items: List<T>) -> List<T> {
  items.shrink_to_fit()
  items
}

internal fn insert_all<T: Owned>(
  edit items: List<T>,
  index: Size,
  take block: List<T>,
  edit moved: Moved,
) {
  proved require index <= items.size
  claim never panics
  claim is_paste(old items, index, old block, items)
  claim moved.items == old moved.items + items.size - index

  size = items.size + block.size
  if growth_step <= size < doubling_size {
    items.reserve_exact(size.round_up(growth_step) - items.size)
  }

  count_moves(edit moved, size - index)
  items.replace_range(index, index, block)
}

// A List only gives up a row of items from its end. So the later items are carried down in rows as
// long as the range, each taking the place of the next, until the range's own are left over.
internal fn remove_range<T: Owned>(
  edit items: List<T>,
  start: Size,
  end: Size,
  edit moved: Moved,
) -> List<T> {
  spec all = old items

  proved require start < end <= items.size
  claim never panics
  claim is_cut(all, start, end, result, items)
  claim moved.items == old moved.items + all.size - start

  width = end - start
  if width == 1 {
    count_moves(edit moved, items.size - start)
    return [items.remove(start)]
  }

  rows = (items.size - end) / width
  var carried = take_last_row(edit items, start + rows * width, width, edit moved)
  for row in reverse 0..rows {
    spec done = start + row * width

    invariant is_cut(all, done, done + width, carried, items)
    invariant moved.items == old moved.items + all.size - done

    at = start + row * width
    swap_rows(edit items[at..at + width], edit carried, edit moved)
  }

  carried
}

// Removes the last whole row. The few items after it take the places of its first.
fn take_last_row<T: Owned>(
  edit items: List<T>,
  start: Int,
  width: Int,
  edit moved: Moved,
) -> List<T> {
  proved require start >= 0 and 0 <= items.size - start - width < width
  claim never panics
  claim is_cut(old items, start, start + width, result, items)
  claim moved.items == old moved.items + old items.size - start

  count_moves(edit moved, width)
  if items.size == start + width { return items.split_off(start) }

  var row = items.split_off(start + width)
  rest_of_row = items.split_off(start + row.size)
  swap_rows(edit items[start..], edit row, edit moved)
  row.append(rest_of_row)
  row
}

pub inline fn swap_rows<T: Owned>(edit row: [T], edit other: [T], edit moved: Moved) {
  require row.size == other.size
  claim identical(row, old other) and identical(other, old row)
  claim moved.items == old moved.items + row.size

  for at in 0..row.size {
    swap(edit row[at], edit other[at])
    count_moves(edit moved, 1)
  }
}
