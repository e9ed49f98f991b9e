// The nodes of a tree, and how neighbors share their children.

import ./new_tree { branch_width }
import ./starts { Starts, lanes, nowhere_at }

// What fills a node's unused places.
pub trait Blank { blank() -> Self }

pub type Node<C: Owned> { pub starts: Starts, pub children: [C; lanes], pub readonly count: Size }

// The lanes after the last child's have no start.
pub spec fn Node.is_padded(self) -> Bool {
  @count <= lanes and every at in @count..lanes { @starts.lane(at) == @starts.nowhere() }
}

// This node has a child, and its start, that another had at `was_at`.
spec fn Node.has_from(self, at: Int, other: Node<C>, was_at: Int) -> Bool {
  require 0 <= at < lanes and 0 <= was_at < lanes

  @starts.lane(at) == other.starts.lane(was_at) and identical(@children[at], other.children[was_at])
}

pub fn Node.empty<C: Owned + Blank>(height: Size) -> Node<C> {
  claim never panics
  claim result.count == 0 and result.is_padded() and result.starts.nowhere() == nowhere_at(height)

  // An array of values that may not be copied has to be written out.
  children = [
    C.blank(),
    C.blank(),
    C.blank(),
    C.blank(),
    C.blank(),
    C.blank(),
    C.blank(),
    C.blank(),
    C.blank(),
    C.blank(),
    C.blank(),
    C.blank(),
    C.blank(),
    C.blank(),
    C.blank(),
    C.blank(),
  ]

  Node { starts: Starts.new(height), children, count: 0 }
}

internal fn Node.start_of(self, at: Size) -> Int {
  require at < lanes
  proved require 0 <= @starts.lane(at) < @starts.nowhere()
  claim never panics
  claim result == @starts.lane(at)

  @starts.get(at) else panic("each child has a start")
}

// The new child's items come out of the child before it, so the later ones start where they did.
internal fn Node.insert(edit self, at: Size, start: Int, take child: C) {
  require at <= @count < lanes
  proved require 0 <= start < @starts.nowhere()
  claim never panics
  claim @count == old @count + 1 and @starts.nowhere() == (old @starts).nowhere()
  claim if (old self).is_padded() { @is_padded() }
  claim every other in 0..@count {
    if other == at {
      @starts.lane(at) == start and identical(@children[at], old child)
    } else {
      @has_from(other, old self, other - Int(other > at))
    }
  }

  @starts.set(@count, start)
  @children[@count] = child
  spec added = self
  for later in reverse at..@count {
    invariant every other in 0..lanes {
      @has_from(
        other,
        added,
        if other == later { @count } else { other - Int(later < other <= @count) },
      )
    }

    @swap_with_next(later)
  }

  @count += 1
}

// The child's items go to the child before it.
pub fn Node.remove<C: Owned + Blank>(edit self, at: Size) -> C {
  require at < @count <= lanes
  claim never panics
  claim @count == old @count - 1 and @starts.nowhere() == (old @starts).nowhere()
  claim if (old self).is_padded() { @is_padded() }
  claim identical(result, (old @children)[at])
  claim every other in 0..@count { @has_from(other, old self, other + Int(other >= at)) }

  @count -= 1
  for later in at..@count {
    invariant every other in 0..lanes {
      @has_from(other, old self, if other == later { at } else { other + Int(at <= other < later) })
    }

    @swap_with_next(later)
  }

  @starts.set(@count, none)
  replace(edit @children[@count], C.blank())
}

fn Node.swap_with_next(edit self, at: Size) {
  @starts.swap_with_next(at)
  @children.swap(at, at + 1)
}

pub fn Node.is_overfull(self) -> Bool { @count == lanes }

pub fn Node.is_sparse(self) -> Bool { @count < branch_width / 2 }

// Moves children between neighbors until the left one has `count`. `boundary` is the number of
// items in the left one, and the new number is returned, unless the right one ends up empty.
internal fn share<C: Owned + Blank>(
  edit left: Node<C>,
  edit right: Node<C>,
  boundary: Int,
  count: Size,
) -> Int? {
  spec total = old left.count + old right.count
  spec row = Row<C> { left: old left, right: old right, boundary }

  proved require left.is_padded() and right.is_padded() and count <= total
  proved require count <= lanes and total - count <= lanes and row.fits()
  claim never panics
  claim left.count == count and row.is_in(left, 0, 0)
  claim right.count == total - count and row.is_in(right, count, result else 0)
  claim if result is none { count == total } else { count < total and right.starts.lane(0) == 0 }
  claim left.starts.nowhere() == (old left).starts.nowhere()
  claim right.starts.nowhere() == (old right).starts.nowhere()

  var all = List<(Int, C)>()
  all.reserve(left.count + right.count)
  while right.count > 0 {
    invariant left.count + right.count + all.size == total and row.ends_with(all)
    invariant row.is_in(right, left.count, boundary)
    invariant right.starts.nowhere() == (old right).starts.nowhere()

    all.push((boundary + right.start_of(right.count - 1), right.remove(right.count - 1)))
  }

  while left.count > count {
    invariant left.count + all.size == total and row.ends_with(all) and row.is_in(left, 0, 0)

    all.push((left.start_of(left.count - 1), left.remove(left.count - 1)))
  }

  while left.count < count and take all.pop() is some((start, child)) {
    invariant left.count + all.size == total and row.ends_with(all)

    left.insert(left.count, start, child)
  }

  new_boundary = (try all.last()).0
  while take all.pop() is some((start, child)) {
    invariant count + right.count + all.size == total and row.ends_with(all)
    invariant new_boundary == row.start(count)
    invariant if right.count == 0 {
      all.last()?.0 == new_boundary
    } else {
      right.starts.lane(0) == 0
    }

    right.insert(right.count, start - new_boundary, child)
  }

  new_boundary
}

// The children of two neighbors, as one row.
pub spec data Row<C: Owned> { left: Node<C>, right: Node<C>, boundary: Int }

pub spec fn Row.start(self, at: Int) -> Int {
  (node, lane) = if at < @left.count { (@left, at) } else { (@right, at - @left.count) }
  origin = if at < @left.count { 0 } else { @boundary }
  if 0 <= lane < lanes { origin + node.starts.lane(lane) } else { 0 }
}

// The starts are in order, and either node could hold any of them.
pub spec fn Row.fits(self) -> Bool {
  @boundary >= 0
    and @left.starts.nowhere() == @right.starts.nowhere()
    and (every at in 0..min(@right.count, lanes) { @right.starts.lane(at) >= 0 })
    and every later in 0..@left.count + @right.count {
      0 <= @start(later) < @left.starts.nowhere()
        and every at in 0..later { @start(at) <= @start(later) }
    }
}

// Whether this is the row's child at `at`, and where it starts.
pub spec fn Row.has(self, at: Int, start: Int, child: C) -> Bool {
  (node, lane) = if at < @left.count { (@left, at) } else { (@right, at - @left.count) }

  0 <= lane < min(node.count, lanes)
    and start == @start(at)
    and identical(child, node.children[lane])
}

// The node has the row's children from `first` on, and counts their starts from `origin`.
pub spec fn Row.is_in(self, node: Node<C>, first: Int, origin: Int) -> Bool {
  node.is_padded() and every at in 0..node.count {
    @has(first + at, origin + node.starts.lane(at), node.children[at])
  }
}

spec fn Row.ends_with(self, reversed: [(Int, C)]) -> Bool {
  every at in 0..reversed.size {
    @has(@left.count + @right.count - 1 - at, reversed[at].0, reversed[at].1)
  }
}

pub data NodeId { number: Size }

pub NodeId is Blank {
  fn blank() -> NodeId { NodeId { number: 0 } }
}

pub List<T: Owned> is Blank {
  fn blank() -> List<T> { [] }
}
