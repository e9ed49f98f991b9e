// The ring and the gap buffer both keep their items in one row of slots, some of them empty.

import ./moves { Moved, count_moves }

// The items in order, and then the empty slots.
pub data SlotRow<T: Owned> { slots: List<T?>, size: Size }

pub spec fn SlotRow.is_valid(self) -> Bool {
  @slots.size > 0
    and @size <= @slots.size
    and every at in 0..@slots.size { (@slots[at] is none) == (at >= @size) }
}

pub spec fn SlotRow.holds(self, items: List<T>) -> Bool {
  @is_valid()
    and items.size == @size
    and every at in 0..@size { identical(@slots[at], some(items[at])) }
}

pub spec fn SlotRow.items(self) -> List<T> {
  require @is_valid()
  claim @holds(result)

  range_list(0, @size).map(at => @slots[at] else never)
}

const fewest_spare = 8

pub fn SlotRow.of(take items: List<T>, edit moved: Moved) -> SlotRow<T> {
  claim never panics
  claim result.is_valid() and identical(result.items(), old items)
  claim moved.items == old moved.items + old items.size

  size = items.size
  var slots = empty_slots<T>(size + spare_for(size))
  for at in reverse 0..size {
    invariant identical(items, (old items)[..at]) and moved.items == old moved.items + size - at
    invariant every slot in 0..slots.size {
      identical(slots[slot], if at <= slot < size { some((old items)[slot]) } else { none })
    }

    slots[at] = items.pop()
    count_moves(edit moved, 1)
  }

  SlotRow { slots, size }
}

pub inline fn take_item<T: Owned>(edit slots: [T?], at: Int, edit moved: Moved) -> T {
  claim moved.items == old moved.items + 1

  count_moves(edit moved, 1)
  slots[at].take() else panic("an item's slot is never empty")
}

pub inline fn wrapped(at: Int, slot_count: Size) -> Int {
  if at >= slot_count { at - slot_count } else { at }
}

// How far a slot is after `first`, going round the end.
pub spec fn distance(first: Int, at: Int, slot_count: Int) -> Int {
  if at >= first { at - first } else { at - first + slot_count }
}

// Puts a block in the slots from `first` on, going round the end.
internal fn put_items<T: Owned>(
  edit slots: [T?],
  first: Size,
  take block: List<T>,
  edit moved: Moved,
) {
  spec items = old block

  proved require first <= slots.size and block.size <= slots.size
  claim never panics
  claim every at in 0..slots.size {
    offset = distance(first, at, slots.size)
    identical(slots[at], if offset < items.size { some(items[offset]) } else { (old slots)[at] })
  }

  claim moved.items == old moved.items + items.size

  for next in reverse 0..block.size {
    invariant identical(block, items[..next]) and moved.items == old moved.items + items.size - next
    invariant every at in 0..slots.size {
      offset = distance(first, at, slots.size)
      identical(
        slots[at],
        if next <= offset < items.size { some(items[offset]) } else { (old slots)[at] },
      )
    }

    slots[wrapped(first + next, slots.size)] = block.pop()
    count_moves(edit moved, 1)
  }
}

// Takes a block out of the slots from `first` on, going round the end.
internal fn take_items<T: Owned>(
  edit slots: [T?],
  first: Size,
  count: Size,
  edit moved: Moved,
) -> List<T> {
  proved require first <= slots.size and count <= slots.size
  proved require every at in 0..slots.size {
    distance(first, at, slots.size) >= count or slots[at] is not none
  }

  claim never panics
  claim result.size == count and every offset, item in result {
    identical(some(item), (old slots)[wrapped(first + offset, slots.size)])
  }

  claim every at in 0..slots.size {
    identical(
      slots[at],
      if distance(first, at, slots.size) < count { none } else { (old slots)[at] },
    )
  }

  claim moved.items == old moved.items + count

  var items = List<T>()
  items.reserve_exact(count)
  for next in 0..count {
    invariant every at in 0..slots.size {
      identical(
        slots[at],
        if distance(first, at, slots.size) < next { none } else { (old slots)[at] },
      )
    }

    items.push(take_item(edit slots, wrapped(first + next, slots.size), edit moved))
  }

  items
}

// Whether a new list has room for a few more items.
pub type Fit = roomy | exact

// An empty list, with room for the items that a conversion is about to put in it.
pub fn list_for<T: Owned>(size: Size, fit: Fit) -> List<T> {
  var items = List<T>()
  items.reserve_exact(if fit == :exact { size } else { size + spare_for(size) })
  items
}

// How much room a conversion leaves for more items.
fn spare_for(size: Size) -> Size { max(size / 16, fewest_spare) }

// How many slots to add when they're all full.
pub fn growth_for(size: Size) -> Size { max(size / 2, fewest_spare) }

pub fn insert_empty<T: Owned>(edit slots: List<T?>, at: Size, count: Size) {
  require at <= slots.size
  claim never panics
  claim slots.size == old slots.size + count
  claim every slot in 0..slots.size {
    identical(
      slots[slot],
      if slot < at {
        (old slots)[slot]
      } else if slot < at + count {
        none
      } else {
        (old slots)[slot - count]
      },
    )
  }

  slots.reserve_exact(count)
  slots.replace_range(at, at, empty_slots<T>(count))
}

fn empty_slots<T: Owned>(count: Size) -> List<T?> { List<T?>.filled_by(count, _ => none) }
