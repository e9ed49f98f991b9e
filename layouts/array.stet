// A flat array is a List. These keep a short one from doubling its memory as it grows.

const short_size = 256
const short_step = 16

pub inline fn push<T: Owned>(edit items: List<T>, take item: T) {
  make_room(edit items)
  items.push(item)
}

pub inline fn insert<T: Owned>(edit items: List<T>, index: Int, take item: T) {
  make_room(edit items)
  items.insert(index, item)
}

inline fn make_room<T: Owned>(edit items: List<T>) {
  if short_step <= items.size < short_size {
    items.reserve_exact(short_step - items.size % short_step)
  }
}
