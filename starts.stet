// Where each of a node's children starts, which is the number of items under those before it. A
// search compares them all at once.

import masks
import ./new_tree { branch_width }

// A node splits when it has this many children.
pub const lanes = 2 * branch_width

// A node this high has fewer items than `narrow_nowhere`.
pub const max_narrow_height = 5

// The start of a child that isn't there.
const narrow_nowhere: i32 = 2_000_000_000
const wide_nowhere = 1 << 62

pub type Change = i8

pub type Starts = narrow([i32; lanes]) | wide(Box<[Int; lanes]>)

// The number that stands for no child at this height. Every index has to be below it.
pub spec fn nowhere_at(height: Int) -> Int {
  if height <= max_narrow_height { narrow_nowhere } else { wide_nowhere }
}

pub spec fn Starts.nowhere(self) -> Int {
  if self is :narrow(_) { narrow_nowhere } else { wide_nowhere }
}

pub spec fn Starts.lane(self, at: Int) -> Int {
  require 0 <= at < lanes

  match self {
    :narrow(starts) => starts[at]
    :wide(starts) => starts[at]
  }
}

pub spec fn Starts.is_in_order(self) -> Bool {
  every later in 0..lanes {
    every at in 0..later { @lane(at) <= @lane(later) }
  }
}

pub fn Starts.new(height: Size) -> Starts {
  claim never panics
  claim result.nowhere() == nowhere_at(height)
  claim every at in 0..lanes { result.lane(at) == result.nowhere() }

  if height <= max_narrow_height {
    :narrow([narrow_nowhere; lanes])
  } else {
    :wide(Box.of([wide_nowhere; lanes]))
  }
}

// Returns which child holds an index, and the index within that child. The end belongs to the last.
internal inline fn Starts.find(self, index: Int) -> (Int, Int) {
  proved require @is_in_order() and @lane(0) <= index < @nowhere() and @lane(0) == 0
  claim never panics
  claim 0 <= result.0 < lanes and result.1 == index - @lane(result.0) and result.1 >= 0
  claim result.0 == lanes - 1 or index < @lane(result.0 + 1)

  match self {
    :narrow(starts) => {
      narrow_index = i32(index)
      at = masks.bitmask_x16(lane => starts[lane] > narrow_index).trailing_zeros() - 1
      (at, index - starts[at])
    }
    :wide(starts) => {
      at = starts.partition_point(start => start <= index) - 1
      (at, index - starts[at])
    }
  }
}

// Notes a change in the size of the child that holds an index.
internal inline fn Starts.resize(edit self, index: Int, change: Change) {
  proved require 0 <= index < @nowhere()
  claim never panics
  claim @nowhere() == (old self).nowhere()
  claim every at in 0..lanes {
    start = (old self).lane(at)
    @lane(at) == if index < start < @nowhere() { start + change } else { start }
  }

  match edit self {
    :narrow(starts) => {
      narrow_index = i32(index)
      for at in 0..lanes {
        start = starts[at]
        starts[at] = if (start > narrow_index) & (start < narrow_nowhere) {
          start + change
        } else {
          start
        }
      }
    }
    :wide(starts) => for edit start in starts {
      if index < start < wide_nowhere { start += change }
    }
  }
}

pub fn Starts.get(self, at: Size) -> Int? {
  require at < lanes
  claim never panics
  claim result == if @lane(at) == @nowhere() { none } else { some(@lane(at)) }

  match self {
    :narrow(starts) => if starts[at] == narrow_nowhere { none } else { Int(starts[at]) }
    :wide(starts) => if starts[at] == wide_nowhere { none } else { starts[at] }
  }
}

internal fn Starts.set(edit self, at: Size, start: Int?) {
  proved require at < lanes and 0 <= (start else 0) < @nowhere()
  claim never panics
  claim @nowhere() == (old self).nowhere()
  claim every other in 0..lanes {
    @lane(other) == if other == at { start else @nowhere() } else { (old self).lane(other) }
  }

  match edit self {
    :narrow(starts) => starts[at] = i32(start else narrow_nowhere)
    :wide(starts) => starts[at] = start else wide_nowhere
  }
}

pub fn Starts.swap_with_next(edit self, at: Size) {
  require at < lanes - 1
  claim never panics
  claim @nowhere() == (old self).nowhere()
  claim every other in 0..lanes {
    @lane(other)
      == (old self).lane(if other == at { at + 1 } else if other == at + 1 { at } else { other })
  }

  match edit self {
    :narrow(starts) => starts.swap(at, at + 1)
    :wide(starts) => starts.swap(at, at + 1)
  }
}
