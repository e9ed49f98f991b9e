// Where a tree's nodes are among its items. Only proofs know this, since a node just stores how far
// each child is from its first.
//
// The last chunk also gets the position after the last item, so that no node or child is ever
// without a position, even in an empty tree.

import ./starts { Starts, lanes, nowhere_at }

// Child `at` has the positions from `cuts[at]` up to `cuts[at + 1]`. An unused node has no cuts.
pub spec data Span { height: Int = 0, cuts: List<Int> = [] }

pub spec fn Span.is_used(self) -> Bool { @cuts.size > 0 }

pub spec fn Span.count(self) -> Int { max(@cuts.size - 1, 0) }

pub spec fn Span.start(self) -> Int { @cuts.first() else 0 }

pub spec fn Span.end(self) -> Int { @cuts.last() else 0 }

pub spec fn Span.width(self) -> Int { @end() - @start() }

pub spec fn Span.covers(self, index: Int) -> Bool { @start() <= index < @end() }

pub spec fn Span.child_covers(self, at: Int, index: Int) -> Bool {
  0 <= at < @count() and @cuts[at] <= index < @cuts[at + 1]
}

pub spec fn Span.is_sound(self) -> Bool {
  @cuts.size != 1 and @count() <= lanes and @width() < nowhere_at(@height) and is_rising(@cuts)
}

pub spec fn is_rising(cuts: [Int]) -> Bool {
  every later in 0..cuts.size {
    every at in 0..later { cuts[at] < cuts[later] }
  }
}

pub spec fn Span.describes(self, starts: Starts) -> Bool {
  opaque

  (not @is_used() or starts.nowhere() == nowhere_at(@height)) and every at in 0..lanes {
    starts.lane(at) == if at < @count() { @cuts[at] - @start() } else { starts.nowhere() }
  }
}

pub spec fn Span.is_apart_from(self, other: Span) -> Bool {
  not @is_used()
    or not other.is_used()
    or @height != other.height
    or @end() <= other.start()
    or other.end() <= @start()
}

// No two nodes on one level share a position.
pub spec fn are_apart(spans: [Span]) -> Bool {
  opaque

  every one in 0..spans.size {
    every other in 0..spans.size { one == other or spans[one].is_apart_from(spans[other]) }
  }
}

// Where a cut goes if the chunk that holds an index changes in size.
pub spec fn cut_after(cut: Int, index: Int, change: Int) -> Int {
  if cut > index { cut + change } else { cut }
}

pub spec fn Span.after_resize(self, index: Int, change: Int) -> Span {
  opaque

  claim result.is_moved_from(self, index, change)

  Span { height: @height, cuts: @cuts.map(cut => cut_after(cut, index, change)) }
}

pub spec fn Span.is_moved_from(self, was: Span, index: Int, change: Int) -> Bool {
  @height == was.height
    and @cuts.size == was.cuts.size
    and every at in 0..@cuts.size { @cuts[at] == cut_after(was.cuts[at], index, change) }
}

pub spec fn is_level_moved(
  spans: [Span],
  was: [Span],
  height: Int,
  index: Int,
  change: Int,
) -> Bool {
  spans.size == was.size and every number, span in spans {
    if was[number].height == height {
      span.is_moved_from(was[number], index, change)
    } else {
      span == was[number]
    }
  }
}

// The child that holds an index would still have a position after this change in its size.
pub spec fn Span.survives(self, index: Int, change: Int) -> Bool {
  every at in 0..@count() {
    if @child_covers(at, index) { @cuts[at] < @cuts[at + 1] + change }
  }
}

// No child of a node this high has more positions than this. Only the nodes with narrow starts need
// a close limit.
pub spec fn widest_child(height: Int) -> Int {
  match max(height, 0) {
    0 => 129
    1 => 129 * 15
    2 => 129 * 15 * 15
    3 => 129 * 15 * 15 * 15
    4 => 129 * 15 * 15 * 15 * 15
    5 => 129 * 15 * 15 * 15 * 15 * 15
    else => 1 << 57
  }
}

pub proof fn sum_of_widths(span: Span, count: Int) {
  require span.is_used() and 0 <= count <= span.count()
  require every at in 0..span.count() {
    span.cuts[at + 1] - span.cuts[at] <= widest_child(span.height)
  }

  claim span.cuts[count] - span.start() <= count * widest_child(span.height)

  if count > 0 { sum_of_widths(span, count - 1) }
}

// Which child has a position.
pub spec fn Span.child_at(self, index: Int) -> Int {
  opaque

  require @covers(index)
  claim @child_covers(result, index)

  (@cuts.find_where(cut => cut > index) else never) - 1
}
