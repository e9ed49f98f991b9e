// A gap buffer keeps its free space where the last edit was, so edits near that spot are cheap.

import ./moves { Moved, count_moves }
import ./order { is_cut, is_insertion, is_overwrite, is_paste }
import ./slots {
  Fit, SlotRow, growth_for, insert_empty, list_for, put_items, take_item, take_items,
}

// `gap` is the number of items before the gap.
pub type GapBuffer<T: Owned> { slots: List<T?>, pub readonly gap: Size, gap_size: Size }
  claim @slots.size > 0 and @gap + @gap_size <= @slots.size
  claim every at in 0..@slots.size { (@slots[at] is none) == (@gap <= at < @gap + @gap_size) }

pub spec fn GapBuffer.items(self) -> List<T> {
  opaque

  claim result.size == @length()
  claim every index in 0..@length() { identical(@slots[@position_of(index)], some(result[index])) }

  range_list(0, @length()).map(index => @slots[@position_of(index)] else never)
}

spec fn GapBuffer.position_of(self, index: Int) -> Int {
  if index < @gap { index } else { index + @gap_size }
}

pub spec fn GapBuffer.length(self) -> Int { @slots.size - @gap_size }

internal fn GapBuffer.of(take row: SlotRow<T>, gap: Size, edit moved: Moved) -> GapBuffer<T> {
  proved require row.is_valid()
  proved require gap <= row.size
  claim never panics
  claim identical(result.items(), (old row).items()) and result.gap == gap
  claim moved.items == old moved.items + old row.size - gap

  SlotRow { slots, size } = take row
  var buffer = GapBuffer<T> { gap: size, gap_size: slots.size - size, slots }
  buffer.move_gap(gap, edit moved)
  buffer
}

pub fn GapBuffer.into_slot_row(take self, edit moved: Moved) -> SlotRow<T> {
  claim never panics
  claim result.is_valid() and identical(result.items(), old @items())
  claim moved.items == old moved.items + old @size() - old @gap

  @move_gap(@size(), edit moved)
  SlotRow { size: @gap, slots: take @slots }
}

pub fn GapBuffer.into_list(take self, edit moved: Moved, fit: Fit = :roomy) -> List<T> {
  claim never panics
  claim identical(result, old @items())
  claim moved.items == old moved.items + old @size()

  (size, gap, gap_size) = (@size(), @gap, @gap_size)
  var left = take @slots, items = list_for<T>(size, fit)
  for index in 0..size {
    items.push(take_item(edit left, if index < gap { index } else { index + gap_size }, edit moved))
  }

  items
}

pub fn GapBuffer.size(self) -> Size { @slots.size - @gap_size }

inline fn GapBuffer.slot_of(self, index: Size) -> Int { index + Int(index >= @gap) * @gap_size }

pub inline fn GapBuffer.at(self, index: Size) -> edit T {
  @slots[@slot_of(index)] else panic("only the gap is empty")
}

// Returns an item's slot, and those of the items that are stored right after it.
pub fn GapBuffer.segment_from(self, index: Size) -> [T?] {
  if index < @gap { @slots[index..@gap] } else { @slots[index + @gap_size..] }
}

pub inline fn GapBuffer.insert(edit self, index: Size, take item: T, edit moved: Moved) {
  require index <= @size()
  claim never panics
  claim is_insertion(old @items(), index, old item, @items()) and @gap == index + 1
  claim moved.items == old moved.items + 1 + (index - old @gap).abs()

  if @gap_size == 0 { @make_room(1) }
  if index != @gap { @move_gap(index, edit moved) }
  @slots[index] = some(item)
  count_moves(edit moved, 1)
  @gap = index + 1
  @gap_size -= 1
}

pub inline fn GapBuffer.remove(edit self, index: Size, edit moved: Moved) -> T {
  require index < @size()
  claim never panics
  claim is_insertion(@items(), index, result, old @items()) and @gap == index
  claim moved.items == old moved.items + 1 + max(index - old @gap, old @gap - index - 1)

  nearer_side = index + Int(index < @gap)
  if nearer_side != @gap { @move_gap(nearer_side, edit moved) }
  slot = @slots[@slot_of(index)].take()
  count_moves(edit moved, 1)
  @gap = index
  @gap_size += 1
  slot else panic("only the gap is empty")
}

internal fn GapBuffer.insert_all(edit self, index: Size, take block: List<T>, edit moved: Moved) {
  proved require index <= @length()
  claim never panics
  claim is_paste(old @items(), index, old block, @items()) and @gap == index + old block.size
  claim moved.items == old moved.items + old block.size + (index - old @gap).abs()

  width = block.size
  if @gap_size < width { @make_room(width) }
  @move_gap(index, edit moved)
  put_items(edit @slots, index, block, edit moved)
  @gap += width
  @gap_size -= width
}

internal fn GapBuffer.remove_range(
  edit self,
  start: Size,
  end: Size,
  edit moved: Moved,
) -> List<T> {
  proved require start <= end <= @length()
  claim never panics
  claim is_cut(old @items(), start, end, result, @items()) and @gap == start
  claim moved.items == old moved.items + end - start + max(max(start - old @gap, old @gap - end), 0)

  gap = @gap.clamp(start, end)
  @move_gap(gap, edit moved)
  var removed = take_items(edit @slots, start, gap - start, edit moved)
  removed.append(take_items(edit @slots, gap + @gap_size, end - gap, edit moved))
  @gap = start
  @gap_size += end - start
  removed
}

// Swaps a block's items with those from `start` on.
internal fn GapBuffer.overwrite(edit self, start: Size, edit block: [T], edit moved: Moved) {
  proved require start + block.size <= @length()
  claim never panics
  claim is_overwrite(old @items(), start, old block, block, @items()) and @gap == old @gap
  claim moved.items == old moved.items + block.size

  for done in 0..block.size {
    invariant is_overwrite(old @items(), start, (old block)[..done], block[..done], @items())

    swap(edit @at(start + done), edit block[done])
    count_moves(edit moved, 1)
  }
}

fn GapBuffer.make_room(edit self, count: Size) {
  claim never panics
  claim identical(@items(), old @items()) and @gap == old @gap and @gap_size >= count

  added = max(growth_for(@slots.size), count)
  insert_empty(edit @slots, @gap, added)
  @gap_size += added
}

fn GapBuffer.move_gap(edit self, gap: Size, edit moved: Moved) {
  require gap <= @size()
  claim never panics
  claim identical(@items(), old @items()) and @gap == gap and @gap_size == old @gap_size
  claim moved.items == old moved.items + (gap - old @gap).abs()

  width = @gap_size
  if gap < @gap {
    move_gap_down(edit @slots[gap..@gap + width], width, edit moved)
  } else {
    move_gap_up(edit @slots[@gap..gap + width], width, edit moved)
  }

  @gap = gap
}

// Moves the gap from the end of these slots to their start.
inline fn move_gap_down<T: Owned>(edit row: [T?], width: Size, edit moved: Moved) {
  proved require width <= row.size and every at in row.size - width..row.size { row[at] is none }
  claim every at in 0..row.size {
    identical(row[at], if at < width { none } else { (old row)[at - width] })
  }

  claim moved.items == old moved.items + row.size - width

  for next in reverse 0..row.size - width {
    invariant every at in 0..next { identical(row[at], (old row)[at]) }
    invariant every at in next..row.size {
      identical(row[at], if at < next + width { none } else { (old row)[at - width] })
    }

    row.swap(next, next + width)
    count_moves(edit moved, 1)
  }
}

// Moves the gap from the start of these slots to their end.
inline fn move_gap_up<T: Owned>(edit row: [T?], width: Size, edit moved: Moved) {
  proved require width <= row.size and every at in 0..width { row[at] is none }
  claim every at in 0..row.size { identical(row[at], (old row).get(at + width) else none) }
  claim moved.items == old moved.items + row.size - width

  for next in 0..row.size - width {
    invariant every at in 0..next { identical(row[at], (old row)[at + width]) }

    // The gap comes next, and then the items that haven't moved yet.
    invariant every at in next..row.size {
      identical(row[at], if at < next + width { none } else { (old row)[at] })
    }

    row.swap(next, next + width)
    count_moves(edit moved, 1)
  }
}
