// The ring and the gap buffer both keep their items in one row of slots, some of them empty.

// The items in order, and then the empty slots.
pub data Packed<T: Owned> { slots: List<T?>, size: Size }

pub spec fn Packed.is_valid(self) -> Bool {
  @slots.size > 0
    and @size <= @slots.size
    and every at in 0..@slots.size { (@slots[at] is none) == (at >= @size) }
}

const fewest_spare = 8

pub fn Packed.of(take items: List<T>) -> Packed<T> {
  claim result.is_valid() and result.size == old items.size

  size = items.size
  var slots = empty_slots<T>(size + spare_for(size))
  for edit slot in reverse slots[..size] { slot = items.pop() }
  Packed { slots, size }
}

pub inline fn take_item<T: Owned>(edit slots: [T?], at: Int) -> T {
  slots[at].take() else panic("an item's slot is never empty")
}

// `item_at` is called once for each index, in order.
pub inline fn list_by<T: Owned>(size: Size, item_at: fn(Size) -> T) -> List<T> {
  var items = List<T>()
  items.reserve_exact(size + spare_for(size))
  for index in 0..size { items.push(item_at(index)) }
  items
}

// How much room a conversion leaves for more items.
fn spare_for(size: Size) -> Size { max(size / 16, fewest_spare) }

// How many slots to add when they're all full.
pub fn growth_for(size: Size) -> Size { max(size / 2, fewest_spare) }

pub fn insert_empty<T: Owned>(edit slots: List<T?>, at: Size, count: Size) {
  slots.reserve_exact(count)
  slots.replace_range(at, at, empty_slots<T>(count))
}

fn empty_slots<T: Owned>(count: Size) -> List<T?> { List<T?>.filled_by(count, _ => none) }
