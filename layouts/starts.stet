// Where each of a node's children starts, which is the number of items under those before it. A
// search compares them all at once.

import masks
import ./new_tree { branch_width }

// A node splits when it has this many children.
pub const lanes = 2 * branch_width

// A node this high has at most 16 * 15^5 * 127 items, which is less than `narrow_nowhere`.
const max_narrow_height = 5

// The start of a child that isn't there.
const narrow_nowhere: i32 = 2_000_000_000
const wide_nowhere = 1 << 62

pub type Change = i8

pub type Starts = narrow([i32; lanes]) | wide(Box<[Int; lanes]>)

pub fn Starts.new(height: Size) -> Starts {
  if height <= max_narrow_height {
    :narrow([narrow_nowhere; lanes])
  } else {
    :wide(Box.of([wide_nowhere; lanes]))
  }
}

// Returns which child holds an index, and the index within that child. The end belongs to the last.
pub inline fn Starts.find(self, index: Int) -> (Int, Int) {
  match self {
    :narrow(starts) => {
      narrow_index = i32(index)
      at = masks.bitmask_x16(lane => starts[lane] > narrow_index).trailing_zeros() - 1
      (at, index - starts[at])
    }
    :wide(starts) => {
      at = starts.partition_point(start => start <= index) - 1
      (at, index - starts[at])
    }
  }
}

// Notes a change in the size of the child that holds an index.
pub inline fn Starts.resize(edit self, index: Int, change: Change) {
  match edit self {
    :narrow(starts) => {
      narrow_index = i32(index)
      for at in 0..lanes {
        start = starts[at]
        starts[at] = if (start > narrow_index) & (start < narrow_nowhere) {
          start + change
        } else {
          start
        }
      }
    }
    :wide(starts) => for edit start in starts {
      if index < start < wide_nowhere { start += change }
    }
  }
}

pub fn Starts.get(self, at: Size) -> Int? {
  match self {
    :narrow(starts) => if starts[at] == narrow_nowhere { none } else { Int(starts[at]) }
    :wide(starts) => if starts[at] == wide_nowhere { none } else { starts[at] }
  }
}

pub fn Starts.set(edit self, at: Size, start: Int?) {
  match edit self {
    :narrow(starts) => starts[at] = i32(start else narrow_nowhere)
    :wide(starts) => starts[at] = start else wide_nowhere
  }
}

pub fn Starts.swap_with_next(edit self, at: Size) {
  match edit self {
    :narrow(starts) => starts.swap(at, at + 1)
    :wide(starts) => starts.swap(at, at + 1)
  }
}
