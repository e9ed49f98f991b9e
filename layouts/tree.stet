// A chunked tree is a B-tree that's searched by position. Its leaves are short arrays of items, all
// at one depth, so an edit anywhere shifts only part of one chunk.

part tree_proofs

import ../costs { Cost }
import ./new_tree { branch_width, chunk_width }

// No search reads more sizes than this. A branch has from 4 to 15 children, so even the longest
// list would have under 32 levels.
pub const max_search_lookups = 16 * 32

// The chunks are kept beside the nodes and not inside them, so that `at` can lend an item to its
// caller, which a recursive search can't do.
pub type Tree<T: Owned> { root: Node, chunks: Chunks<T> }
  claim @chunks.holds(@root.leaves())

// The size counts all the items under the node.
type Node { size: Size, content: Content }
  claim if @content is :branch(children) { @size == children.sum(child => child.size) }

type Content = chunk(ChunkId) | branch(List<Node>)

type ChunkId = Size

type Chunks<T: Owned> { lists: List<List<T>>, vacant: List<ChunkId> }
  claim every id in @vacant { id < @lists.size and @vacant.count_of(id) == 1 }

// Where an item is stored, until the next insert or removal.
pub data Slot { chunk: Size, offset: Size }

pub spec fn Tree.items(self) -> List<T> {
  claim result.size == @size() by {
    size_counts_leaves(@root)
    leaves_count_items(@chunks, @root.leaves())
  }

  @chunks.items(@root.leaves())
}

pub fn Tree.of(take items: List<T>) -> Tree<T> {
  claim identical(result.items(), old items)

  groups = into_groups(items, chunk_width)
  spec all_groups = groups

  var chunks = Chunks<T> { lists: [], vacant: [] }, nodes = List<Node>()
  for at, group in take groups {
    invariant chunks.holds(leaves_of(nodes))
    invariant identical(chunks.items(leaves_of(nodes)), all_groups[..at].flat_map(each => each))

    spec before = chunks
    leaf = chunks.add(group)
    proof splice(before, nodes, nodes.size, nodes.size, chunks, [leaf])
    nodes.push(leaf)
  }

  while nodes.size > 1 {
    invariant chunks.holds(leaves_of(nodes))
      and identical(chunks.items(leaves_of(nodes)), old items)

    nodes = parents_of(nodes)
  }

  Tree { root: nodes.remove(0), chunks }
}

fn parents_of(take nodes: List<Node>) -> List<Node> {
  claim leaves_of(result) == leaves_of(old nodes)

  groups = into_groups(nodes, branch_width)
  spec all_groups = groups

  var parents = List<Node>()
  for at, group in take groups {
    invariant leaves_of(parents) == leaves_of(all_groups[..at].flat_map(each => each))

    parents.push(Node.branch(group))
  }

  parents
}

// The last group takes the remainder too, so only a lone group can be narrower than `width`.
fn into_groups<T: Owned>(take items: List<T>, width: Size) -> List<List<T>> {
  require width > 0
  claim identical(result.flat_map(group => group), old items)

  var groups = List<List<T>>()
  for at in reverse 0..max(items.size / width, 1) {
    invariant identical(items + groups.reversed().flat_map(group => group), old items)
    invariant at > 0 or items.is_empty()

    groups.push(items.split_off(at * width))
  }

  groups.reverse()
  groups
}

pub fn Tree.into_list(take self) -> List<T> {
  claim identical(result, old @items())

  Tree { root, chunks } = take self
  var left = take chunks, items = List<T>()
  items.reserve(root.size)
  root.drain(edit left, edit items)
  items
}

pub fn Tree.size(self) -> Size { @root.size }

pub fn Tree.find(self, index: Size, edit cost: Cost) -> Slot {
  require index < @size()
  claim identical(@chunks.list(result.chunk)[result.offset], @items()[index])

  // Changing what's in that slot changes this item and no other.
  claim every edited: Chunks<T> {
    if differ_only_at(@chunks, edited, result.chunk, result.offset) {
      identical(
        edited.items(@root.leaves()),
        @items().with_item_at(index, edited.list(result.chunk)[result.offset]),
      )
    }
  } by {
    item_edited(@chunks, edited, @root.leaves(), index, result.chunk, result.offset)
  }

  (id, offset) = @root.find(index, edit cost)
  proof item_found(@chunks, @root.leaves(), index, id, offset)
  Slot { chunk: id, offset }
}

pub fn Tree.at(self, slot: Slot) -> edit T { @chunks.lists[slot.chunk][slot.offset] }

// Returns the item at an index, followed by the rest of its chunk.
pub fn Tree.chunk_from(self, index: Size) -> [T] {
  var uncounted = Cost {}
  slot = @find(index, edit uncounted)
  @chunks.lists[slot.chunk][slot.offset..]
}

pub fn Tree.insert(edit self, index: Size, take item: T, edit cost: Cost) {
  require index <= @size()
  claim identical(@items(), (old @items())[..index] + [old item] + (old @items())[index..])

  @root.insert(edit @chunks, index, item, edit cost)
  if @root.is_overfull() {
    right = @root.split(edit @chunks, edit cost)
    left = replace(edit @root, Node.branch([]))
    @root = Node.branch([left, right])
  }
}

pub fn Tree.remove(edit self, index: Size, edit cost: Cost) -> T {
  require index < @size()
  claim identical(result, (old @items())[index])
  claim identical(@items(), (old @items()).without(index))

  item = @root.remove(edit @chunks, index, edit cost)
  if edit @root.content is :branch(children) and children.size == 1 {
    only_child = children.remove(0)
    @root = only_child
  }

  item
}

// Stores a chunk, and returns the leaf that refers to it.
fn Chunks.add(edit self, take items: List<T>) -> Node {
  id = @vacant.pop() else @lists.size
  leaf = Node { size: items.size, content: :chunk(id) }
  if id == @lists.size { @lists.push(items) } else { @lists[id] = items }
  leaf
}

fn Chunks.remove(edit self, id: ChunkId) -> List<T> {
  proved require @is_used(id)

  @vacant.push(id)
  @lists[id].take()
}

fn Node.branch(take children: List<Node>) -> Node {
  Node { size: children.sum(child => child.size), content: :branch(children) }
}

fn Node.drain<T: Owned>(self, edit chunks: Chunks<T>, edit out: List<T>) {
  proved require chunks.holds(@leaves())
  spec all = old out + (old chunks).items(@leaves())

  claim is_local_edit(old chunks, @leaves(), chunks, []) and identical(out, all)

  match @content {
    :chunk(id) => out.append(chunks.remove(id))
    :branch(children) => for at, child in children {
      invariant is_local_edit(old chunks, @leaves(), chunks, leaves_of(children[at..]))
      invariant identical(out + chunks.items(leaves_of(children[at..])), all)

      spec before = chunks
      proof focus(before, children[at..], 0, 1)
      child.drain(edit chunks, edit out)
      proof splice(before, children[at..], 0, 1, chunks, [])
    }
  }
}

// Returns which chunk holds an index, and the index within that chunk.
fn Node.find(self, index: Size, edit cost: Cost) -> (ChunkId, Size) {
  claim if index < @size { leads_to(@leaves(), index, result.0, result.1) }

  match @content {
    :chunk(id) => (id, index)
    :branch(children) => {
      (at, offset) = find_child(children, index, edit cost)
      found = children[at].find(offset, edit cost)
      proof found_in_child(children, at, offset, found.0, found.1)
      found
    }
  }
}

// This may leave the node overfull, for its parent to split.
fn Node.insert<T: Owned>(
  edit self,
  edit chunks: Chunks<T>,
  index: Size,
  take item: T,
  edit cost: Cost,
) {
  proved require chunks.holds(@leaves()) and index <= @size
  claim is_local_edit(old chunks, old @leaves(), chunks, @leaves()) and @size == old @size + 1
  claim is_insertion((old chunks).items(old @leaves()), index, old item, chunks.items(@leaves()))

  match edit @content {
    :chunk(id) => {
      cost.moves += @size - index
      chunks.lists[id].insert(index, item)
    }
    :branch(children) => {
      (at, offset) = find_child(children, index, edit cost)
      spec was = children
      proof if at < was.size { focus(chunks, was, at, at + 1) }
      children[at].insert(edit chunks, offset, item, edit cost)
      proof child_edited(old chunks, was, at, chunks, children, offset, old item)
      split_if_overfull(edit children, at, edit chunks, edit cost)
    }
  }

  @size += 1
}

// This may leave the node sparse, for its parent to join to a neighbor.
fn Node.remove<T: Owned>(edit self, edit chunks: Chunks<T>, index: Size, edit cost: Cost) -> T {
  proved require chunks.holds(@leaves()) and index < @size
  claim is_local_edit(old chunks, old @leaves(), chunks, @leaves()) and @size == old @size - 1
  claim is_insertion(chunks.items(@leaves()), index, result, (old chunks).items(old @leaves()))

  item = match edit @content {
    :chunk(id) => {
      cost.moves += @size - index - 1
      chunks.lists[id].remove(index)
    }
    :branch(children) => {
      (at, offset) = find_child(children, index, edit cost)
      spec was = children
      proof if at < was.size { focus(chunks, was, at, at + 1) }
      removed = children[at].remove(edit chunks, offset, edit cost)
      proof child_edited(old chunks, was, at, chunks, children, offset, removed)
      join_if_sparse(edit children, at, edit chunks, edit cost)
      removed
    }
  }

  @size -= 1
  item
}

// Returns which child holds an index, and the index within that child. The end belongs to the last.
fn find_child(children: [Node], index: Size, edit cost: Cost) -> (Size, Size) {
  claim result.0 <= children.size
    and children[..result.0].sum(child => child.size) + result.1 == index
  claim result.0 >= children.size - 1 or result.1 < children[result.0].size

  var at: Size = 0, offset = index
  while at < children.size - 1 and offset >= children[at].size {
    offset -= children[at].size
    at += 1
  }

  cost.lookups += at + 1
  (at, offset)
}

fn split_if_overfull<T: Owned>(
  edit children: List<Node>,
  at: Size,
  edit chunks: Chunks<T>,
  edit cost: Cost,
) {
  proved require chunks.holds(leaves_of(children))
  claim is_regrouping(old chunks, leaves_of(old children), chunks, leaves_of(children))
  claim children.sum(child => child.size) == (old children).sum(child => child.size)

  if not children[at].is_overfull() { return }
  proof focus(chunks, children, at, at + 1)
  right = children[at].split(edit chunks, edit cost)
  spec halves: List<Node> = [children[at], right]
  children.insert(at + 1, right)
  prove identical(children, (old children)[..at] + halves + (old children)[at + 1..])
  proof splice(old chunks, old children, at, at + 1, chunks, halves)
}

fn join_if_sparse<T: Owned>(
  edit children: List<Node>,
  at: Size,
  edit chunks: Chunks<T>,
  edit cost: Cost,
) {
  proved require chunks.holds(leaves_of(children))
  claim is_regrouping(old chunks, leaves_of(old children), chunks, leaves_of(children))
  claim children.sum(child => child.size) == (old children).sum(child => child.size)

  if not children[at].is_sparse() { return }
  left_at = if at == 0 { 0 } else { at - 1 }
  right = children.remove(left_at + 1)
  proof focus(chunks, old children, left_at, left_at + 2)
  prove leaves_of((old children)[left_at..left_at + 2])
    == children[left_at].leaves() + right.leaves()
  children[left_at].append(right, edit chunks, edit cost)
  prove identical(
    children,
    (old children)[..left_at] + [children[left_at]] + (old children)[left_at + 2..],
  )
  proof splice(old chunks, old children, left_at, left_at + 2, chunks, [children[left_at]])
  split_if_overfull(edit children, left_at, edit chunks, edit cost)
}

fn Node.is_overfull(self) -> Bool {
  match @content {
    :chunk(_) => @size >= 2 * chunk_width
    :branch(children) => children.size >= 2 * branch_width
  }
}

fn Node.is_sparse(self) -> Bool {
  match @content {
    :chunk(_) => @size < chunk_width / 2
    :branch(children) => children.size < branch_width / 2
  }
}

// Moves the second half into a new node.
fn Node.split<T: Owned>(edit self, edit chunks: Chunks<T>, edit cost: Cost) -> Node {
  proved require chunks.holds(@leaves())
  claim is_regrouping(old chunks, old @leaves(), chunks, @leaves() + result.leaves())

  right = match edit @content {
    :chunk(id) => {
      half = chunks.lists[id].split_off(@size / 2)
      cost.moves += half.size
      chunks.add(half)
    }
    :branch(children) => Node.branch(children.split_off(children.size / 2))
  }

  @size -= right.size
  right
}

fn Node.append<T: Owned>(edit self, take right: Node, edit chunks: Chunks<T>, edit cost: Cost) {
  proved require chunks.holds(@leaves() + right.leaves())
  claim is_regrouping(old chunks, old @leaves() + (old right).leaves(), chunks, @leaves())

  Node { size, content } = take right
  match edit @content {
    :chunk(id) => {
      :chunk(right_id) = content else panic("a chunk's neighbors are chunks")
      more = chunks.remove(right_id)
      cost.moves += more.size
      chunks.lists[id].append(more)
    }
    :branch(children) => {
      :branch(more) = take content else panic("a branch's neighbors are branches")
      children.append(more)
    }
  }

  @size += size
}
