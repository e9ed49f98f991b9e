// The terms and lemmas for the tree's claims. They see a tree as just its leaves, in order, so that
// an edit at any depth replaces one run of leaves with another.

part of tree

spec data Leaf { id: Int, size: Int }

spec fn Node.leaves(self) -> List<Leaf> {
  match @content {
    :chunk(id) => [Leaf { id, size: @size }]
    :branch(children) => children.flat_map(child => child.leaves())
  }
}

spec fn leaves_of(nodes: [Node]) -> List<Leaf> { nodes.flat_map(child => child.leaves()) }

spec fn size_of(leaves: [Leaf]) -> Int { leaves.sum(leaf => leaf.size) }

spec fn Chunks.list(self, id: Int) -> List<T> {
  if 0 <= id < @lists.size { @lists[id] } else { [] }
}

spec fn Chunks.items(self, leaves: [Leaf]) -> List<T> { leaves.flat_map(leaf => @list(leaf.id)) }

spec fn Chunks.is_used(self, id: Int) -> Bool {
  0 <= id < @lists.size and every free in @vacant { free != id }
}

// Each leaf has a chunk of the right size, all to itself.
spec fn Chunks.holds(self, leaves: [Leaf]) -> Bool {
  (every leaf in leaves { @is_used(leaf.id) and @list(leaf.id).size == leaf.size })
    and every i in 0..leaves.size {
      every j in 0..i { leaves[i].id != leaves[j].id }
    }
}

spec fn lacks(leaves: [Leaf], id: Int) -> Bool {
  every leaf in leaves { leaf.id != id }
}

// Some leaves were replaced by others, and no other leaf's chunk was touched.
spec fn is_local_edit<T: Owned>(
  before: Chunks<T>,
  was: [Leaf],
  after: Chunks<T>,
  now: [Leaf],
) -> Bool {
  after.holds(now) and every id in 0..before.lists.size {
    if before.is_used(id) and lacks(was, id) {
      after.is_used(id) and lacks(now, id) and identical(after.list(id), before.list(id))
    }
  }
}

// A local edit that leaves the items as they were.
spec fn is_regrouping<T: Owned>(
  before: Chunks<T>,
  was: [Leaf],
  after: Chunks<T>,
  now: [Leaf],
) -> Bool {
  is_local_edit(before, was, after, now) and identical(after.items(now), before.items(was))
}

proof fn size_counts_leaves(node: Node) {
  claim node.size == size_of(node.leaves())

  if node.content is :branch(children) {
    prove every child in children { child.size == size_of(child.leaves()) } by {
      size_counts_leaves(child)
    }

    sizes_add_up(children)
  }
}

proof fn sizes_add_up(nodes: [Node]) {
  require every node in nodes { node.size == size_of(node.leaves()) }
  claim nodes.sum(child => child.size) == size_of(leaves_of(nodes))
}

proof fn sizes_count_leaves(nodes: [Node]) {
  claim nodes.sum(child => child.size) == size_of(leaves_of(nodes))

  prove every node in nodes { node.size == size_of(node.leaves()) } by { size_counts_leaves(node) }

  sizes_add_up(nodes)
}

proof fn leaves_count_items<T: Owned>(chunks: Chunks<T>, leaves: [Leaf]) {
  require every leaf in leaves { chunks.list(leaf.id).size == leaf.size }
  claim chunks.items(leaves).size == size_of(leaves)
}

proof fn edit_between<T: Owned>(
  before: Chunks<T>,
  after: Chunks<T>,
  left: [Leaf],
  was: [Leaf],
  now: [Leaf],
  right: [Leaf],
) {
  require before.holds(left + was + right), is_local_edit(before, was, after, now)
  claim is_local_edit(before, left + was + right, after, left + now + right)
  claim identical(
    after.items(left + now + right),
    before.items(left) + after.items(now) + before.items(right),
  )

  untouched(before, after, was, now, left)
  untouched(before, after, was, now, right)
}

proof fn untouched<T: Owned>(
  before: Chunks<T>,
  after: Chunks<T>,
  was: [Leaf],
  now: [Leaf],
  others: [Leaf],
) {
  require before.holds(others), is_local_edit(before, was, after, now)
  require every leaf in others { lacks(was, leaf.id) }
  claim after.holds(others) and every leaf in others { lacks(now, leaf.id) }
  claim identical(after.items(others), before.items(others))
}

// How a run of nodes, from `start` up to `end`, sits among its siblings.
proof fn focus<T: Owned>(chunks: Chunks<T>, nodes: [Node], start: Int, end: Int) {
  require 0 <= start <= end <= nodes.size, chunks.holds(leaves_of(nodes))

  spec left = leaves_of(nodes[..start])
  spec middle = leaves_of(nodes[start..end])
  spec right = leaves_of(nodes[end..])

  claim leaves_of(nodes) == left + middle + right
  claim if end == start + 1 { middle == nodes[start].leaves() }
  claim chunks.holds(middle)
  claim identical(
    chunks.items(leaves_of(nodes)),
    chunks.items(left) + chunks.items(middle) + chunks.items(right),
  )
  claim chunks.items(left).size == nodes[..start].sum(child => child.size)
  claim chunks.items(middle).size == nodes[start..end].sum(child => child.size)

  leaves_count_items(chunks, left)
  sizes_count_leaves(nodes[..start])
}

// A local edit of a run of nodes is also one of all their siblings.
proof fn splice<T: Owned>(
  before: Chunks<T>,
  nodes: [Node],
  start: Int,
  end: Int,
  after: Chunks<T>,
  run: [Node],
) {
  require 0 <= start <= end <= nodes.size, before.holds(leaves_of(nodes))
  require is_local_edit(before, leaves_of(nodes[start..end]), after, leaves_of(run))

  spec left = leaves_of(nodes[..start])
  spec right = leaves_of(nodes[end..])
  spec now = leaves_of(nodes[..start] + run + nodes[end..])

  claim is_local_edit(before, leaves_of(nodes), after, now)
  claim identical(
    after.items(now),
    before.items(left) + after.items(leaves_of(run)) + before.items(right),
  )

  focus(before, nodes, start, end)
  edit_between(before, after, left, leaves_of(nodes[start..end]), leaves_of(run), right)
}

spec fn is_insertion<T: Exact>(shorter: [T], index: Int, item: T, longer: [T]) -> Bool {
  0 <= index <= shorter.size and identical(longer, shorter[..index] + [item] + shorter[index..])
}

proof fn insertion_between<T: Exact>(
  left: [T],
  shorter: [T],
  index: Int,
  item: T,
  longer: [T],
  right: [T],
) {
  claim if is_insertion(shorter, index, item, longer) {
    is_insertion(left + shorter + right, left.size + index, item, left + longer + right)
  }
}

// Inserting or removing an item in one child does the same to all the children together.
proof fn child_edited<T: Owned>(
  before: Chunks<T>,
  was: [Node],
  at: Int,
  after: Chunks<T>,
  now: [Node],
  offset: Int,
  item: T,
) {
  require 0 <= at < was.size, now.size == was.size, identical(now, was.with_item_at(at, now[at]))
  require before.holds(leaves_of(was)),
    is_local_edit(before, was[at].leaves(), after, now[at].leaves())

  spec index = was[..at].sum(child => child.size) + offset
  spec child_before = before.items(was[at].leaves())
  spec child_after = after.items(now[at].leaves())

  claim is_local_edit(before, leaves_of(was), after, leaves_of(now))
  claim if is_insertion(child_before, offset, item, child_after) {
    is_insertion(before.items(leaves_of(was)), index, item, after.items(leaves_of(now)))
  }

  claim if is_insertion(child_after, offset, item, child_before) {
    is_insertion(after.items(leaves_of(now)), index, item, before.items(leaves_of(was)))
  }

  focus(before, was, at, at + 1)
  prove identical(now, was[..at] + [now[at]] + was[at + 1..])
  splice(before, was, at, at + 1, after, [now[at]])
  left = before.items(leaves_of(was[..at]))
  right = before.items(leaves_of(was[at + 1..]))
  insertion_between(left, child_after, offset, item, child_before, right)
}

spec fn is_in_leaf(leaves: [Leaf], at: Int, index: Int, id: Int, offset: Int) -> Bool {
  0 <= at < leaves.size
    and leaves[at].id == id
    and 0 <= offset < leaves[at].size
    and size_of(leaves[..at]) + offset == index
}

// Counting along the leaves to an index ends at this offset in this chunk.
spec fn leads_to(leaves: [Leaf], index: Int, id: Int, offset: Int) -> Bool {
  any at in 0..leaves.size { is_in_leaf(leaves, at, index, id, offset) }
}

proof fn found_between(
  left: [Leaf],
  middle: [Leaf],
  right: [Leaf],
  index: Int,
  id: Int,
  offset: Int,
) {
  spec all = left + middle + right

  claim if leads_to(middle, index, id, offset) { leads_to(all, size_of(left) + index, id, offset) }
}

proof fn found_in_child(nodes: [Node], at: Int, index: Int, id: Int, offset: Int) {
  require 0 <= at < nodes.size
  claim if leads_to(nodes[at].leaves(), index, id, offset) {
    leads_to(leaves_of(nodes), nodes[..at].sum(child => child.size) + index, id, offset)
  }

  left = leaves_of(nodes[..at])
  right = leaves_of(nodes[at + 1..])
  sizes_count_leaves(nodes[..at])
  found_between(left, nodes[at].leaves(), right, index, id, offset)
}

proof fn item_found<T: Owned>(chunks: Chunks<T>, leaves: [Leaf], index: Int, id: Int, offset: Int) {
  require chunks.holds(leaves), leads_to(leaves, index, id, offset)

  spec is_found = 0 <= offset < chunks.list(id).size
    and 0 <= index < chunks.items(leaves).size
    and identical(chunks.list(id)[offset], chunks.items(leaves)[index])

  claim is_found

  prove every at in 0..leaves.size {
    if is_in_leaf(leaves, at, index, id, offset) { is_found }
  } by {
    leaves_count_items(chunks, leaves[..at])
  }
}

spec fn differ_only_at<T: Owned>(
  before: Chunks<T>,
  after: Chunks<T>,
  id: Int,
  offset: Int,
) -> Bool {
  0 <= offset < before.list(id).size
    and offset < after.list(id).size
    and identical(
      after.lists,
      before.lists.with_item_at(id, before.list(id).with_item_at(offset, after.list(id)[offset])),
    )
}

proof fn item_edited<T: Owned>(
  before: Chunks<T>,
  after: Chunks<T>,
  leaves: [Leaf],
  index: Int,
  id: Int,
  offset: Int,
) {
  require before.holds(leaves),
    leads_to(leaves, index, id, offset),
    differ_only_at(before, after, id, offset)

  spec is_edited = 0 <= index < before.items(leaves).size
    and identical(
      after.items(leaves),
      before.items(leaves).with_item_at(index, after.list(id)[offset]),
    )

  claim is_edited

  prove every at in 0..leaves.size {
    if is_in_leaf(leaves, at, index, id, offset) { is_edited }
  } by {
    leaves_count_items(before, leaves[..at])
    same_chunks(before, after, leaves[..at])
    same_chunks(before, after, leaves[at + 1..])
  }
}

proof fn same_chunks<T: Owned>(before: Chunks<T>, after: Chunks<T>, leaves: [Leaf]) {
  require every leaf in leaves { identical(after.list(leaf.id), before.list(leaf.id)) }
  claim identical(after.items(leaves), before.items(leaves))
}
