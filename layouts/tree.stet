// A chunked tree is a B-tree that's searched by position. Its leaves are short arrays of items, all
// at one depth, so an edit anywhere shifts only part of one chunk. A chunk or a node splits at
// twice the width that it's built with, and joins a neighbor below half.

part tree_specs

import ../costs { Cost }
import ./array
import ./new_tree { branch_width, chunk_width }
import ./nodes { Child, NodeId, Pool }
import ./starts { Change }

// No search reads more sizes than this. A node has from 4 to 15 children, so even the longest list
// would have under 32 levels.
pub const max_search_lookups = 16 * 32

// Twigs are the nodes that hold chunks. `height` is the number of levels of branches above them.
pub type Tree<T: Owned> {
  finger: Finger,
  // An item that belongs at `held_offset` in the finger's chunk, or nothing. It's put there by the
  // next operation, so that the chunk has time to reach the cache, and the processor can shift it
  // alongside the next search.
  held: List<T> = [],
  held_offset: Size = 0,
  pub readonly size: Size,
  root: NodeId,
  height: Size,
  twigs: Pool<List<T>>,
  branches: Pool<NodeId>,
}

// A chunk, the index of its first item, and how many sizes a search for it reads.
data Place { twig: NodeId, at: u8, start: Size, lookups: u16 }

// The chunk that was used last, so that using it again needs no search. The nodes above it only
// learn of its `growth` since that search when the finger leaves. One that's lifted has no size.
data Finger { place: Place, size: u8 = 0, growth: Change = 0 }

// There has to be at least one chunk, and each has to be as wide as in a newly built tree.
pub fn Tree.of(take chunks: List<List<T>>) -> Tree<T> {
  var twigs = Pool<List<T>>(chunks.size / branch_width + 1)
  var branches = Pool<NodeId>(chunks.size / (branch_width * (branch_width - 1)))
  var leaves = List<Child<List<T>>>()
  for chunk in take chunks { leaves.push(Child { size: chunk.size, value: chunk }) }

  var level = twigs.add_level(leaves, 0), height = 0
  while level.size > 1 {
    height += 1
    level = branches.add_level(level, height)
  }

  root = level[0]
  finger = Finger { place: Place { twig: root.value, at: 0, start: 0, lookups: 0 } }
  Tree { finger, size: root.size, root: root.value, height, twigs, branches }
}

pub fn Tree.into_chunks(take self) -> List<List<T>> {
  @lift_finger()
  var chunks = List<List<T>>(), index = 0
  while index < @size {
    edit twig = @twigs.at(@search(index).twig)
    for at in 0..twig.count {
      index += twig.children[at].size
      chunks.push(twig.children[at].take())
    }
  }

  chunks
}

// Returns the item at an index, and those that are stored right after it.
pub simd fn Tree.run_from(self, index: Size) -> [T] {
  if @has_finger_on(index) {
    (chunk, offset) = (@chunk(@finger.place)[..], index - @finger.place.start)
    if @held.is_empty() { return chunk[offset..] }
    if offset < @held_offset { return chunk[offset..@held_offset] }
    return if offset == @held_offset { @held[..] } else { chunk[offset - 1..] }
  }

  known_index = if index < @finger.place.start { index } else { index - @finger.growth }
  place = @search(known_index)
  @chunk(place)[known_index - place.start..]
}

// Returns how many sizes are read on the way to an index's chunk.
pub inline fn Tree.find(edit self, index: Size) -> u16 {
  if @has_finger_on(index) { @put_down_held() } else { @move_finger(index, 0) }
  @finger.place.lookups
}

// The index has to be the one that was just found.
pub inline fn Tree.at(self, index: Size) -> edit T {
  @chunk(@finger.place)[index - @finger.place.start]
}

// The cost is of the search, and of the items that are shifted.
pub inline fn Tree.insert(edit self, index: Size, take item: T) -> Cost {
  require index <= @size

  has_searched = @resize_chunk(min(index, @size - 1), 1)
  place = @finger.place
  edit chunk = @twigs.at(place.twig).children[place.at]
  size = chunk.size
  offset = index - place.start
  if has_searched {
    @held.push(item)
    @held_offset = offset
  } else {
    array.insert(edit chunk, offset, item)
  }

  split_moves = if size + 1 == 2 * chunk_width { @mend() } else { 0 }
  Cost { moves: size - offset + split_moves, lookups: place.lookups }
}

pub inline fn Tree.remove(edit self, index: Size) -> (T, Cost) {
  require index < @size

  _ = @resize_chunk(index, -1)
  place = @finger.place
  edit chunk = @chunk(place)
  offset = index - place.start
  item = chunk.remove(offset)
  size = chunk.size

  join_moves = if size < chunk_width / 2 and size < @size { @mend() } else { 0 }
  (item, Cost { moves: size - offset + join_moves, lookups: place.lookups })
}

inline fn Tree.chunk(self, place: Place) -> edit List<T> {
  @twigs.at(place.twig).children[place.at]
}

inline fn Tree.has_finger_on(self, index: Int) -> Bool {
  offset = index - @finger.place.start
  (offset >= 0) & (offset < @finger.size)
}

// Puts the finger on an item's chunk, and notes that its size is about to change. Returns whether
// that took a search.
inline fn Tree.resize_chunk(edit self, index: Int, change: Change) -> Bool {
  is_there = @has_finger_on(index)
  if is_there {
    @put_down_held()
    @finger.growth += change
  } else {
    @move_finger(max(index, 0), change)
  }

  @finger.size = u8(Int(@finger.size) + change)
  @size += change
  not is_there
}

simd fn Tree.move_finger(edit self, index: Size, change: Change) {
  if @finger.growth != 0 { @lift_finger() }
  place = @search_and_resize(index, change)
  if change != 0 { prefetch_from(@chunk(place), index - place.start) }
  @put_down_held()
  @finger = Finger { place, size: u8(@chunk(place).size) }
}

inline fn prefetch_from<T: Owned>(chunk: [T], offset: Int) {
  step = (chunk.size - offset + 7) >> 3
  for eighth in 0..=8 { chunk.prefetch(offset + eighth * step) }
}

inline fn Tree.put_down_held(edit self) {
  if take @held.pop() is some(item) {
    (place, offset) = (@finger.place, @held_offset)
    array.insert(edit @chunk(place), offset, item)
  }
}

simd fn Tree.lift_finger(edit self) {
  @put_down_held()
  _ = @search_and_resize(@finger.place.start, @finger.growth)
  @finger = Finger { place: @finger.place }
}

inline fn Tree.search(self, index: Size) -> Place {
  var id = @root, offset = index, lookups = 0
  for _ in 0..@height {
    branch = @branches.at(id)
    (at, within) = branch.starts.find(offset)
    (id, offset, lookups) = (branch.children[at], within, lookups + at + 1)
  }

  @place_in(id, index, offset, lookups)
}

inline fn Tree.search_and_resize(edit self, index: Size, change: Change) -> Place {
  var id = @root, offset = index, lookups = 0
  for _ in 0..@height {
    edit branch = @branches.at(id)
    (at, within) = branch.starts.find(offset)
    branch.starts.resize(offset, change)
    (id, offset, lookups) = (branch.children[at], within, lookups + at + 1)
  }

  // These would otherwise only be asked for once the twig's starts had arrived.
  for at in 0..=branch_width by 2 { @twigs.at(id).children.prefetch(at) }

  place = @place_in(id, index, offset, lookups)
  @twigs.at(id).starts.resize(offset, change)
  place
}

// Ends a search, which has come to an offset within a twig. A lone chunk counts as the root.
inline fn Tree.place_in(self, id: NodeId, index: Size, offset: Int, lookups: Int) -> Place {
  twig = @twigs.at(id)
  (at, within) = twig.starts.find(offset)
  is_lone = @height == 0 and twig.count == 1
  Place {
    twig: id,
    at: u8(at),
    start: index - within,
    lookups: if is_lone { 0 } else { u16(lookups + at + 1) },
  }
}

// Splits or joins the finger's chunk, and then any nodes above it that need it. Returns how many
// items were moved.
fn Tree.mend(edit self) -> u8 {
  @lift_finger()
  moves = @mend_under(@root, @height, @finger.place.start)

  if @is_overfull(@root, @height) {
    below = replace(edit @root, @branches.add(@height + 1))
    @branches.at(@root).insert(0, 0, below)
    @split_child(@root, 0, @height)
    @height += 1
  } else if @height > 0 and @branches.at(@root).count == 1 {
    only_child = @branches.at(@root).remove(0)
    @branches.free(replace(edit @root, only_child))
    @height -= 1
  }

  u8(moves)
}

// allow(deep-input): a tree has under 32 levels.
fn Tree.mend_under(edit self, id: NodeId, height: Size, index: Size) -> Int {
  decreases height

  if height == 0 { return mend_chunk(edit @twigs.at(id), @finger.place.at) }

  (at, offset) = @branches.at(id).starts.find(index)
  child = @branches.at(id).children[at]
  moves = @mend_under(child, height - 1, offset)
  if @is_overfull(child, height - 1) {
    @split_child(id, at, height - 1)
  } else if @is_sparse(child, height - 1) {
    @join_children(id, max(at, 1), height - 1)
  }

  moves
}

fn Tree.is_overfull(self, id: NodeId, height: Size) -> Bool {
  if height == 0 { @twigs.at(id).is_overfull() } else { @branches.at(id).is_overfull() }
}

fn Tree.is_sparse(self, id: NodeId, height: Size) -> Bool {
  if height == 0 { @twigs.at(id).is_sparse() } else { @branches.at(id).is_sparse() }
}

fn Tree.split_child(edit self, id: NodeId, at: Size, child_height: Size) {
  child = @branches.at(id).children[at]
  (boundary, right) = if child_height == 0 {
    @twigs.split(child, 0)
  } else {
    @branches.split(child, child_height)
  }

  edit branch = @branches.at(id)
  branch.insert(at + 1, branch.start_of(at) + boundary, right)
}

// Joins a child to the one before it.
fn Tree.join_children(edit self, id: NodeId, at: Size, child_height: Size) {
  parent = @branches.at(id)
  (left, right) = (parent.children[at - 1], parent.children[at])
  start = parent.start_of(at - 1)
  boundary = parent.start_of(at) - start
  new_boundary = if child_height == 0 {
    @twigs.join(left, right, boundary)
  } else {
    @branches.join(left, right, boundary)
  }

  edit branch = @branches.at(id)
  _ = branch.remove(at)
  if new_boundary is some(size) { branch.insert(at, start + size, right) }
}

// Returns how many items were moved.
fn mend_chunk<T: Owned>(edit twig: nodes.Node<List<T>>, changed: Size) -> Int {
  var at = changed, moves = 0
  if twig.children[at].size < chunk_width / 2 {
    at = max(at - 1, 0)
    right = twig.remove(at + 1)
    moves += right.size
    twig.children[at].reserve_exact(right.size)
    twig.children[at].append(right)
  }

  size = twig.children[at].size
  if size >= 2 * chunk_width {
    half = twig.children[at].split_off(size / 2)
    moves += half.size
    twig.insert(at + 1, twig.start_of(at) + size / 2, half)
  }

  moves
}
