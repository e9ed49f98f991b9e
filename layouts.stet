// The four layouts, for code that names them but never sees an item.

pub table Layout | title: Str {
  array          | "flat array"
  ring           | "ring"
  gap_buffer     | "gap buffer"
  tree           | "chunked tree"
}

pub const layout_count = 4

// Reaching a slot is one lookup, after one more to see where a ring starts or where a gap is. A
// tree counts its own search for the chunk.
pub table slot_lookups(layout: Layout) -> Size {
  :array or :tree      => 1
  :ring or :gap_buffer => 2
}
