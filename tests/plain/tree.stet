// A chunked tree is a B-tree that's searched by position. Its leaves are short arrays of items, all
// at one depth, so an edit anywhere shifts only part of one chunk.

part tree_blocks

import ./costs { Cost }

// How wide a newly built node is. A node splits at twice that, and joins a neighbor below half.
pub const chunk_width = 64
pub const branch_width = 8

// The chunks are kept beside the nodes and not inside them, so that `at` can lend an item to its
// caller, which a recursive search can't do.
pub type Tree<T: Owned> { root: Node, chunks: Chunks<T> }

// The size counts all the items under the node.
type Node { size: Size, content: Content }

type Content = chunk(ChunkId) | branch(List<Node>)

type ChunkId = Size

type Chunks<T: Owned> { lists: List<List<T>>, vacant: List<ChunkId> }

// Where an item is stored, until the next insert or removal.
pub data Slot { chunk: Size, offset: Size }

pub fn Tree.of(take items: List<T>, edit cost: Cost) -> Tree<T> {
  cost.moves += items.size
  groups = into_groups(items, chunk_width)

  var chunks = Chunks<T> { lists: [], vacant: [] }, nodes = List<Node>()
  for group in take groups {
    leaf = chunks.add(group)
    nodes.push(leaf)
  }

  while nodes.size > 1 { nodes = parents_of(nodes) }

  Tree { root: nodes.remove(0), chunks }
}

fn parents_of(take nodes: List<Node>) -> List<Node> {
  groups = into_groups(nodes, branch_width)

  var parents = List<Node>()
  for group in take groups { parents.push(Node.branch(group)) }

  parents
}

// The last group takes the remainder too, so only a lone group can be narrower than `width`.
fn into_groups<T: Owned>(take items: List<T>, width: Size) -> List<List<T>> {
  require width > 0

  var groups = List<List<T>>()
  for at in reverse 0..max(items.size / width, 1) { groups.push(items.split_off(at * width)) }

  groups.reverse()
  groups
}

pub fn Tree.into_list(take self, edit cost: Cost) -> List<T> {
  cost.moves += @size()
  Tree { root, chunks } = take self
  var left = take chunks, items = List<T>()
  items.reserve(root.size)
  root.drain(edit left, edit items)
  items
}

pub fn Tree.size(self) -> Size { @root.size }

pub fn Tree.find(self, index: Size, edit cost: Cost) -> Slot {
  require index < @size()

  (id, offset) = @root.find(index, edit cost)
  Slot { chunk: id, offset }
}

pub fn Tree.at(self, slot: Slot) -> edit T { @chunks.lists[slot.chunk][slot.offset] }

pub fn Tree.insert(edit self, index: Size, take item: T, edit cost: Cost) {
  require index <= @size()

  @root.insert(edit @chunks, index, item, edit cost)
  @mend_root(edit cost)
}

pub fn Tree.remove(edit self, index: Size, edit cost: Cost) -> T {
  require index < @size()

  item = @root.remove(edit @chunks, index, edit cost)
  @mend_root(edit cost)
  item
}

fn Tree.mend_root(edit self, edit cost: Cost) {
  if @root.is_overfull() {
    right = @root.split(edit @chunks, edit cost)
    left = replace(edit @root, Node.branch([]))
    @root = Node.branch([left, right])
  } else if edit @root.content is :branch(children) and children.size == 1 {
    only_child = children.remove(0)
    @root = only_child
  }
}

// Stores a chunk, and returns the leaf that refers to it.
fn Chunks.add(edit self, take items: List<T>) -> Node {
  id = @vacant.pop() else @lists.size
  leaf = Node { size: items.size, content: :chunk(id) }
  if id == @lists.size { @lists.push(items) } else { @lists[id] = items }
  leaf
}

fn Chunks.remove(edit self, id: ChunkId) -> List<T> {
  @vacant.push(id)
  @lists[id].take()
}

fn Node.branch(take children: List<Node>) -> Node {
  Node { size: children.sum(child => child.size), content: :branch(children) }
}

fn Node.drain<T: Owned>(self, edit chunks: Chunks<T>, edit out: List<T>) {
  match @content {
    :chunk(id) => out.append(chunks.remove(id))
    :branch(children) => for child in children { child.drain(edit chunks, edit out) }
  }
}

// Returns which chunk holds an index, and the index within that chunk.
fn Node.find(self, index: Size, edit cost: Cost) -> (ChunkId, Size) {
  match @content {
    :chunk(id) => (id, index)
    :branch(children) => {
      (at, offset) = find_child(children, index, edit cost)
      found = children[at].find(offset, edit cost)
      found
    }
  }
}

// This may leave the node overfull, for its parent to split.
fn Node.insert<T: Owned>(
  edit self,
  edit chunks: Chunks<T>,
  index: Size,
  take item: T,
  edit cost: Cost,
) {
  match edit @content {
    :chunk(id) => {
      cost.moves += @size - index
      chunks.lists[id].insert(index, item)
    }
    :branch(children) => {
      (at, offset) = find_child(children, index, edit cost)
      children[at].insert(edit chunks, offset, item, edit cost)
      split_if_overfull(edit children, at, edit chunks, edit cost)
    }
  }

  @size += 1
}

// This may leave the node sparse, for its parent to join to a neighbor.
fn Node.remove<T: Owned>(edit self, edit chunks: Chunks<T>, index: Size, edit cost: Cost) -> T {
  item = match edit @content {
    :chunk(id) => {
      cost.moves += @size - index - 1
      chunks.lists[id].remove(index)
    }
    :branch(children) => {
      (at, offset) = find_child(children, index, edit cost)
      removed = children[at].remove(edit chunks, offset, edit cost)
      join_if_sparse(edit children, at, edit chunks, edit cost)
      removed
    }
  }

  @size -= 1
  item
}

// Returns which child holds an index, and the index within that child. The end belongs to the last.
fn find_child(children: [Node], index: Size, edit cost: Cost) -> (Size, Size) {
  var at: Size = 0, offset = index
  while at < children.size - 1 and offset >= children[at].size {
    offset -= children[at].size
    at += 1
  }

  cost.lookups += at + 1
  (at, offset)
}

fn split_if_overfull<T: Owned>(
  edit children: List<Node>,
  at: Size,
  edit chunks: Chunks<T>,
  edit cost: Cost,
) {
  if not children[at].is_overfull() { return }
  right = children[at].split(edit chunks, edit cost)
  children.insert(at + 1, right)
}

fn join_if_sparse<T: Owned>(
  edit children: List<Node>,
  at: Size,
  edit chunks: Chunks<T>,
  edit cost: Cost,
) {
  if not children[at].is_sparse() { return }
  left_at = if at == 0 { 0 } else { at - 1 }
  right = children.remove(left_at + 1)
  children[left_at].append(right, edit chunks, edit cost)
  split_if_overfull(edit children, left_at, edit chunks, edit cost)
}

fn Node.is_overfull(self) -> Bool {
  match @content {
    :chunk(_) => @size >= 2 * chunk_width
    :branch(children) => children.size >= 2 * branch_width
  }
}

fn Node.is_sparse(self) -> Bool {
  match @content {
    :chunk(_) => @size < chunk_width / 2
    :branch(children) => children.size < branch_width / 2
  }
}

// Moves the second half into a new node.
fn Node.split<T: Owned>(edit self, edit chunks: Chunks<T>, edit cost: Cost) -> Node {
  right = match edit @content {
    :chunk(id) => {
      half = chunks.lists[id].split_off(@size / 2)
      cost.moves += half.size
      chunks.add(half)
    }
    :branch(children) => Node.branch(children.split_off(children.size / 2))
  }

  @size -= right.size
  right
}

fn Node.append<T: Owned>(edit self, take right: Node, edit chunks: Chunks<T>, edit cost: Cost) {
  Node { size, content } = take right
  match edit @content {
    :chunk(id) => {
      :chunk(right_id) = content else panic("a chunk's neighbors are chunks")
      more = chunks.remove(right_id)
      cost.moves += more.size
      chunks.lists[id].append(more)
    }
    :branch(children) => {
      :branch(more) = take content else panic("a branch's neighbors are branches")
      children.append(more)
    }
  }

  @size += size
}
