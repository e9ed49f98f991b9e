// The ring and the gap buffer both keep their items in one row of slots, some of them empty.

// The items in order, and then the empty slots.
pub data Packed<T: Owned> { slots: List<T?>, size: Size }

const fewest_spare = 8

pub fn Packed.of(take items: List<T>) -> Packed<T> { Packed.of_chunks([items]) }

pub fn Packed.of_chunks(take chunks: List<List<T>>) -> Packed<T> {
  size = chunks.sum(chunk => chunk.size)
  spare = max(size / 16, fewest_spare)
  var slots = List<T?>()
  slots.reserve_exact(size + spare)
  for chunk in take chunks {
    for item in take chunk { slots.push(some(item)) }
  }

  insert_empty(edit slots, size, spare)
  Packed { slots, size }
}

pub fn Packed.into_list(take self) -> List<T> {
  var items = List<T>()
  items.reserve_exact(@slots.size)
  for slot in take @slots {
    if take slot is some(item) { items.push(item) }
  }

  items
}

// How many slots to add when they're all full.
pub fn growth_for(size: Size) -> Size { max(size / 2, fewest_spare) }

pub fn insert_empty<T: Owned>(edit slots: List<T?>, at: Size, count: Size) {
  slots.reserve_exact(count)
  slots.replace_range(at, at, List<T?>.filled_by(count, _ => none))
}

// Shifts the slots up by one to put `first` before them, and returns the one that's pushed out.
pub inline fn shift_up<T: Owned>(edit slots: [T?], take first: T?) -> T? {
  var carried = first
  for edit slot in slots { swap(edit slot, edit carried) }
  carried
}

// Shifts the slots down by one to put `last` after them, and returns the one that's pushed out.
pub inline fn shift_down<T: Owned>(edit slots: [T?], take last: T?) -> T? {
  var carried = last
  for at in reverse 0..slots.size { swap(edit slots[at], edit carried) }
  carried
}
