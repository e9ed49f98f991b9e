// A chunked tree is a B-tree that's searched by position. Its leaves are short arrays of items, all
// at one depth, so an edit anywhere shifts only part of one chunk.

import ../costs { Cost }

// How wide a newly built node is. A node splits at twice that, and joins a neighbor below half.
pub const chunk_width = 64
pub const branch_width = 8

pub type Tree<T: Owned> { root: Node<T> }

// The size counts all the items under the node.
type Node<T: Owned> { size: Size, content: Content<T> }
type Content<T: Owned> = chunk(List<T>) | branch(List<Node<T>>)

pub fn Tree.of(take items: List<T>, edit cost: Cost) -> Tree<T> {
  cost.moves += items.size

  var nodes = List<Node<T>>()
  for group in take into_groups(items, chunk_width) { nodes.push(Node.chunk(group)) }

  while nodes.size > 1 {
    for group in take into_groups(nodes.take(), branch_width) { nodes.push(Node.branch(group)) }
  }

  Tree { root: nodes.remove(0) }
}

// The last group takes the remainder too, so only a lone group can be narrower than `width`.
fn into_groups<T: Owned>(take items: List<T>, width: Size) -> List<List<T>> {
  require width > 0

  var groups = List<List<T>>()
  for group in reverse 0..max(items.size / width, 1) { groups.push(items.split_off(group * width)) }
  groups.reverse()
  groups
}

pub fn Tree.into_list(take self, edit cost: Cost) -> List<T> {
  cost.moves += @size()

  var items = List<T>()
  items.reserve(@size())
  (take @root).drain_into(edit items)
  items
}

pub fn Tree.size(self) -> Size { @root.size }

// Returns the item at an index, followed by the rest of its chunk.
pub fn Tree.chunk_from(self, index: Size, edit cost: Cost) -> [T] {
  require index < @size()

  @root.chunk_from(index, edit cost)
}

pub fn Tree.set(edit self, index: Size, take item: T, edit cost: Cost) -> T {
  require index < @size()

  @root.set(index, item, edit cost)
}

pub fn Tree.insert(edit self, index: Size, take item: T, edit cost: Cost) {
  require index <= @size()

  @root.insert(index, item, edit cost)
  if @root.is_overfull() {
    var left = replace(edit @root, Node<T>.chunk([]))
    right = left.split(edit cost)
    @root = Node.branch([left, right])
  }
}

pub fn Tree.remove(edit self, index: Size, edit cost: Cost) -> T {
  require index < @size()

  item = @root.remove(index, edit cost)
  if edit @root.content is :branch(children) and children.size == 1 {
    only_child = children.remove(0)
    @root = only_child
  }

  item
}

fn Node.chunk(take items: List<T>) -> Node<T> { Node { size: items.size, content: :chunk(items) } }

fn Node.branch(take children: List<Node<T>>) -> Node<T> {
  Node { size: children.sum(child => child.size), content: :branch(children) }
}

fn Node.drain_into(take self, edit out: List<T>) {
  match take @content {
    :chunk(items) => out.append(items)
    :branch(children) => for child in take children { child.drain_into(edit out) }
  }
}

fn Node.chunk_from(self, index: Size, edit cost: Cost) -> [T] {
  match @content {
    :chunk(items) => items[index..]
    :branch(children) => {
      (at, offset) = find_child(children, index, edit cost)
      children[at].chunk_from(offset, edit cost)
    }
  }
}

fn Node.set(edit self, index: Size, take item: T, edit cost: Cost) -> T {
  match edit @content {
    :chunk(items) => replace(edit items[index], item)
    :branch(children) => {
      (at, offset) = find_child(children, index, edit cost)
      children[at].set(offset, item, edit cost)
    }
  }
}

// This may leave the node overfull, for its parent to split.
fn Node.insert(edit self, index: Size, take item: T, edit cost: Cost) {
  match edit @content {
    :chunk(items) => {
      cost.moves += items.size - index
      items.insert(index, item)
    }
    :branch(children) => {
      (at, offset) = find_child(children, index, edit cost)
      children[at].insert(offset, item, edit cost)
      split_if_overfull(edit children, at, edit cost)
    }
  }

  @size += 1
}

// This may leave the node sparse, for its parent to join to a neighbor.
fn Node.remove(edit self, index: Size, edit cost: Cost) -> T {
  item = match edit @content {
    :chunk(items) => {
      cost.moves += items.size - index - 1
      items.remove(index)
    }
    :branch(children) => {
      (at, offset) = find_child(children, index, edit cost)
      removed = children[at].remove(offset, edit cost)
      join_if_sparse(edit children, at, edit cost)
      removed
    }
  }

  @size -= 1
  item
}

// Returns which child holds an index, and the index within that child. The end belongs to the last.
fn find_child<T: Owned>(children: [Node<T>], index: Size, edit cost: Cost) -> (Size, Size) {
  var at: Size = 0, offset = index
  while at < children.size - 1 and offset >= children[at].size {
    offset -= children[at].size
    at += 1
  }

  cost.lookups += at + 1
  (at, offset)
}

fn split_if_overfull<T: Owned>(edit children: List<Node<T>>, at: Size, edit cost: Cost) {
  if not children[at].is_overfull() { return }
  right = children[at].split(edit cost)
  children.insert(at + 1, right)
}

fn join_if_sparse<T: Owned>(edit children: List<Node<T>>, at: Size, edit cost: Cost) {
  if not children[at].is_sparse() { return }
  left_at = if at == 0 { 0 } else { at - 1 }
  right = children.remove(left_at + 1)
  children[left_at].append(right, edit cost)
  split_if_overfull(edit children, left_at, edit cost)
}

fn Node.is_overfull(self) -> Bool {
  match @content {
    :chunk(items) => items.size >= 2 * chunk_width
    :branch(children) => children.size >= 2 * branch_width
  }
}

fn Node.is_sparse(self) -> Bool {
  match @content {
    :chunk(items) => items.size < chunk_width / 2
    :branch(children) => children.size < branch_width / 2
  }
}

// Moves the second half into a new node.
fn Node.split(edit self, edit cost: Cost) -> Node<T> {
  right = match edit @content {
    :chunk(items) => {
      half = items.split_off(items.size / 2)
      cost.moves += half.size
      Node.chunk(half)
    }
    :branch(children) => Node.branch(children.split_off(children.size / 2))
  }

  @size -= right.size
  right
}

fn Node.append(edit self, take right: Node<T>, edit cost: Cost) {
  Node { size, content } = take right
  match edit @content {
    :chunk(items) => {
      :chunk(more) = take content else panic("a chunk's neighbors are chunks")
      cost.moves += more.size
      items.append(more)
    }
    :branch(children) => {
      :branch(more) = take content else panic("a branch's neighbors are branches")
      children.append(more)
    }
  }

  @size += size
}
