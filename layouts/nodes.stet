// The branches of a tree. Each says where its children start, so a search compares them all at
// once.

import masks
import ./new_tree { branch_width }

// A node splits before it has this many children.
const lanes = 2 * branch_width

// The start of a child that isn't there.
const nowhere = 1 << 62

// What fills a node's unused places.
pub trait Blank { blank() -> Self }

pub data Child<C: Owned> { size: Size, value: C }

// A child's start is the number of items under the children before it.
pub type Node<C: Owned> { starts: [Int; lanes], pub children: [C; lanes], pub readonly count: Size }

pub fn Node.empty<C: Owned + Blank>() -> Node<C> {
  // An array of values that may not be copied has to be written out.
  children = [
    C.blank(),
    C.blank(),
    C.blank(),
    C.blank(),
    C.blank(),
    C.blank(),
    C.blank(),
    C.blank(),
    C.blank(),
    C.blank(),
    C.blank(),
    C.blank(),
    C.blank(),
    C.blank(),
    C.blank(),
    C.blank(),
  ]

  Node { starts: [nowhere; lanes], children, count: 0 }
}

// Returns which child holds an index, and the index within that child. The end belongs to the last.
pub inline fn Node.find(self, index: Size) -> (Size, Size) {
  later = masks.bitmask_x16(at => @starts[at] > index)
  at = later.trailing_zeros() - 1
  (at, index - @starts[at])
}

// Notes a change in the size of the child that holds an index.
pub inline fn Node.resize(edit self, index: Size, change: Change) {
  for at in 0..lanes {
    start = @starts[at]
    @starts[at] = if (start > index) & (start < nowhere) { start + change } else { start }
  }
}

pub type Change = i8

pub fn Node.start_of(self, at: Size) -> Size { @starts[at] }

// The new child's items come out of the child before it, so the later ones start where they did.
pub fn Node.insert(edit self, at: Size, start: Size, take child: C) {
  @starts[@count] = start
  @children[@count] = child
  for later in reverse at..@count { @swap_with_next(later) }
  @count += 1
}

// The child's items go to the child before it.
pub fn Node.remove<C: Owned + Blank>(edit self, at: Size) -> C {
  @count -= 1
  for later in at..@count { @swap_with_next(later) }
  @starts[@count] = nowhere
  replace(edit @children[@count], C.blank())
}

fn Node.swap_with_next(edit self, at: Size) {
  @starts.swap(at, at + 1)
  @children.swap(at, at + 1)
}

// The sum of the children's sizes, or none if one is missing or the starts don't follow from them.
pub spec fn Node.checked_size(self, sizes: [Int?]) -> Int? {
  known = sizes.filter_map(size => size)
  if known.size == @count and @count.all_below(at => @starts[at] == known[..at].sum()) {
    known.sum()
  } else {
    none
  }
}

pub fn Node.is_overfull(self) -> Bool { @count == lanes }

pub fn Node.is_sparse(self) -> Bool { @count < branch_width / 2 }

// Moves children between neighbors until the left one has `count`. `boundary` is the number of
// items in the left one, and the new number is returned, unless the right one ends up empty.
fn share<C: Owned + Blank>(
  edit left: Node<C>,
  edit right: Node<C>,
  boundary: Size,
  count: Size,
) -> Size? {
  var all = List<(Size, C)>()
  all.reserve(left.count + right.count)
  while right.count > 0 {
    all.push((boundary + right.start_of(right.count - 1), right.remove(right.count - 1)))
  }

  while left.count > count {
    all.push((left.start_of(left.count - 1), left.remove(left.count - 1)))
  }

  while left.count < count and take all.pop() is some((start, child)) {
    left.insert(left.count, start, child)
  }

  new_boundary = (try all.last()).0
  while take all.pop() is some((start, child)) {
    right.insert(right.count, start - new_boundary, child)
  }

  new_boundary
}

pub data NodeId { number: Size }

pub NodeId is Blank {
  fn blank() -> NodeId { NodeId { number: 0 } }
}

pub List<T: Owned> is Blank {
  fn blank() -> List<T> { [] }
}

// Nodes are kept in a pool and not inside their parents, so that a loop can go down the tree, and
// an item can be lent to a caller.
pub type Pool<C: Owned> { nodes: List<Node<C>>, vacant: List<NodeId> }

pub fn Pool.new(room: Size) -> Pool<C> {
  var nodes = List<Node<C>>()
  nodes.reserve_exact(room)
  Pool { nodes, vacant: [] }
}

pub inline fn Pool.at(self, id: NodeId) -> edit Node<C> { @nodes[id.number] }

pub fn Pool.used(self) -> Size { @nodes.size - @vacant.size }

pub spec fn Pool.valid_node(self, id: NodeId) -> Node<C>? {
  node = try @nodes.get(id.number)
  if 0 < node.count < lanes and node.starts[node.count..].all(start => start == nowhere) {
    node
  } else {
    none
  }
}

// Returns an empty node.
pub fn Pool.add<C: Owned + Blank>(edit self) -> NodeId {
  if @vacant.pop() is some(id) { return id }
  @nodes.push(Node<C>.empty())
  NodeId { number: @nodes.size - 1 }
}

// The node has to be empty.
pub fn Pool.free(edit self, id: NodeId) { @vacant.push(id) }

// Builds the level above some children. The last node takes the remainder too.
pub fn Pool.add_level<C: Owned + Blank>(
  edit self,
  take children: List<Child<C>>,
) -> List<Child<NodeId>> {
  count = max(children.size / branch_width, 1)
  var parents = List.filled_by(count, _ => Child { size: 0, value: @add() })
  for at, child in take children {
    edit parent = parents[min(at / branch_width, count - 1)]
    edit node = @at(parent.value)
    node.insert(node.count, parent.size, take child.value)
    parent.size += child.size
  }

  parents
}

// Moves a node's second half into a new one. Returns the size of the first half, and the new node.
pub fn Pool.split<C: Owned + Blank>(edit self, id: NodeId) -> (Size, NodeId) {
  new = @add()
  boundary = @nodes.edit_two(
    id.number,
    new.number,
    (edit left, edit right) => share(edit left, edit right, 0, left.count / 2),
  )
  (boundary else panic("each half has children"), new)
}

// Joins two neighbors and frees the right one, or evens them out if they're too many for one node.
// `boundary` is the number of items in the left one, and the new number is returned if both remain.
pub fn Pool.join<C: Owned + Blank>(
  edit self,
  left_id: NodeId,
  right_id: NodeId,
  boundary: Size,
) -> Size? {
  new_boundary = @nodes.edit_two(left_id.number, right_id.number, (edit left, edit right) => {
    count = left.count + right.count
    share(edit left, edit right, boundary, if count < lanes { count } else { count / 2 })
  })

  if new_boundary is none { @free(right_id) }
  new_boundary
}
