// A chunked tree is a B-tree that's searched by position. Its leaves are short arrays of items, all
// at one depth, so an edit anywhere shifts only part of one chunk. A chunk or a node splits at
// twice the width that it's built with, and joins a neighbor below half.

part tree_block_proofs, tree_blocks, tree_proofs, tree_specs

import ./array
import ./chunks
import ./costs { Cost }
import ./moves { Moved, count_moves }
import ./new_tree { branch_width, chunk_width }
import ./nodes { NodeId }
import ./order { is_insertion, is_part }
import ./outline {
  Outline, can_join, child_is_linked, chunk_size, chunks_are_apart, is_good_width, is_mended,
  keeps_cuts, level_is_built,
}
import ./overflow { overflowed, resized }
import ./pool { Child, Pool }
import ./regrouping {
  Regrouping, pair_is_sound, regrouping_keeps_balance, regrouping_keeps_links, root_is_added,
  root_is_removed,
}
import ./spans { Span }
import ./starts { Change, lanes }
import ./tree_limits { is_small, max_mend_moves, max_search_lookups }

// Twigs are the nodes that hold chunks. `height` is the number of levels of branches above them.
pub type Tree<T: Owned> {
  finger: Finger,
  // An item that belongs at `held_offset` in the finger's chunk, or nothing. It's put there by the
  // next operation, so that the chunk has time to reach the cache, and the processor can shift it
  // alongside the next search.
  held: List<T> = [],
  held_offset: Size = 0,
  pub readonly size: Size,
  root: NodeId,
  height: Size,
  twigs: Pool<List<T>>,
  branches: Pool<NodeId>,
  others: ProofOnly<Others<T>>,
}

// A chunk, the index of its first item, and how many sizes a search for it reads.
data Place { twig: NodeId, at: u8, start: Size, lookups: u16 }

// The chunk that was used last, so that using it again needs no search. The nodes above it only
// learn of its `growth` since that search when the finger leaves. One that's lifted has no size.
data Finger { place: Place, size: u8 = 0, growth: Change = 0 }

pub fn Tree.of(take items: List<T>, edit moved: Moved) -> Tree<T> {
  claim never panics
  claim result.is_valid() and identical(result.items(), old items) and result.size == old items.size
  claim moved.items == old moved.items + old items.size

  size = items.size
  leaves = chunks.from_list(items, edit moved)
  var twigs = Pool<List<T>>(leaves.size / branch_width + 1)
  var branches = Pool<NodeId>(leaves.size / (branch_width * (branch_width - 1)))
  spec (no_twigs, all_leaves, others) = (twigs, leaves, Others { before: old items })
  var level = twigs.add_level(leaves, 0, proof_only(size + 1)), height = 0
  proof twigs_are_built(twigs, no_twigs, level, all_leaves, others, branches)

  while level.size > 1 {
    spec built = Outline { root: 0, height, size, twigs: twigs.spans, branches }

    invariant 0 <= height <= 16 and level.size <= 1 << (48 - 3 * height)
    invariant built.is_built_up_to(level)

    spec (below, was) = (level, built)
    height += 1
    level = branches.add_level(level, height, proof_only(size + 1))
    proof level_is_built(Outline { ..was, height, branches }, level, was, below)
  }

  root = level[0].value
  finger = Finger { place: Place { twig: root, at: 0, start: 0, lookups: 0 } }
  tree = Tree { finger, size, root, height, twigs, branches, others: proof_only(others) }
  proof new_tree_is_valid(tree, level)
  tree
}

internal fn Tree.into_list(take self, edit moved: Moved) -> List<T> {
  proved require @is_valid()
  claim never panics
  claim identical(result, old @items())
  claim moved.items == old moved.items + old @size

  @lift_finger()
  spec lifted = self
  proof twigs_have_items(lifted)
  var items = List<T>()
  items.reserve_exact(@size)
  while items.size < @size {
    invariant @twigs.spans == lifted.twigs.spans and is_part(items, old @items(), 0, items.size)
    invariant items.size == @size or every number in 0..@twigs.spans.size {
      span = @twigs.span(number)
      span.end() <= items.size
        or (span.start() >= items.size and has_chunks_of(@twigs, number, old @items(), -1))
    }

    id = @search(items.size).twig
    spec span = @twigs.span(id.number)
    prove span.start() == items.size and has_chunks_of(@twigs, id.number, old @items(), -1)
    for at in 0..@twigs.at(id).count {
      invariant is_part(items, old @items(), 0, min(span.cuts[at], @size))

      count_moves(edit moved, @twigs.child_of(id, at).size)
      items.append(@twigs.child_of(id, at).take())
    }

    prove every number in 0..@twigs.spans.size {
      number == id.number or @twigs.span(number).is_apart_from(span)
    }
  }

  items
}

// Returns the item at an index, and those that are stored right after it.
internal simd fn Tree.segment_from(self, index: Size) -> [T] {
  proved require @is_valid() and index < @size
  claim never panics
  claim result.size > 0 and is_part(result, @items(), index, index + result.size)

  if @has_finger_on(index) {
    (chunk, offset) = (@chunk(@finger.place)[..], index - @finger.place.start)
    if @held.is_empty() { return chunk[offset..] }
    if offset < @held_offset { return chunk[offset..@held_offset] }
    return if offset == @held_offset { @held[..] } else { chunk[offset - 1..] }
  }

  known_index = if index < @finger.place.start { index } else { index - @finger.growth }
  place = @search(known_index)
  proof chunk_has_items(self, @loose_chunk(), place.twig.number, place.at)
  proof if @others.has_finger {
    chunks_are_apart(@outline(), @finger.place.twig.number, @finger.place.at)
  }

  @chunk(place)[known_index - place.start..]
}

// Returns how many sizes are read on the way to an index's chunk.
internal inline fn Tree.find(edit self, index: Size) -> u16 {
  proved require @is_valid() and index < @size
  claim never panics
  claim @has_found(index) and identical(@items(), old @items()) and @size == old @size
  claim (result == 0) == @is_lone_chunk() and @is_lone_chunk() == old @is_lone_chunk()
  claim result <= max_search_lookups

  if @has_finger_on(index) { @put_down_held() } else { @move_finger(index, 0) }

  @finger.place.lookups
}

// The index has to be the one that was just found.
pub inline fn Tree.at(self, index: Size) -> edit T {
  @chunk(@finger.place)[index - @finger.place.start]
}

// The cost is of the search, and of the items that are shifted.
internal inline fn Tree.insert(edit self, index: Size, take item: T) -> Cost {
  require index <= @size
  proved require @is_valid()
  claim never panics except [overflowed, "deep recursion"]
  claim @is_valid()
    and is_insertion(old @items(), index, old item, @items())
    and @size == old @size + 1
  claim is_small(result)

  has_searched = @resize_chunk(min(index, @size - 1), 1)
  spec ready = self
  place = @finger.place
  edit chunk = @twigs.child_of(place.twig, place.at)
  size = chunk.size
  offset = index - place.start
  if has_searched {
    @held.push(item)
    @held_offset = offset
  } else {
    array.insert(edit chunk, offset, item)
  }

  proof edit_keeps_others(@others, @twigs, ready.twigs, @known_size())
  prove is_insertion(ready.finger_items(), offset, old item, @finger_items())
  prove is_insertion(old @items(), index, old item, @items())
  split_moves = if size + 1 == 2 * chunk_width { @mend() } else { 0 }
  Cost { moves: size - offset + split_moves, lookups: place.lookups }
}

internal inline fn Tree.remove(edit self, index: Size) -> (T, Cost) {
  require index < @size
  proved require @is_valid()
  claim never panics except [overflowed, "deep recursion"]
  claim @is_valid()
    and is_insertion(@items(), index, result.0, old @items())
    and @size == old @size - 1
  claim is_small(result.1)

  _ = @resize_chunk(index, -1)
  spec ready = self
  place = @finger.place
  edit chunk = @chunk(place)
  offset = index - place.start
  item = chunk.remove(offset)
  size = chunk.size

  proof edit_keeps_others(@others, @twigs, ready.twigs, @known_size())
  prove is_insertion(@finger_items(), offset, item, ready.finger_items())
  prove is_insertion(@items(), index, item, old @items())
  join_moves = if size < chunk_width / 2 and size < @size { @mend() } else { 0 }
  (item, Cost { moves: size - offset + join_moves, lookups: place.lookups })
}

inline fn Tree.chunk(self, place: Place) -> edit List<T> { @twigs.child_of(place.twig, place.at) }

inline fn Tree.has_finger_on(self, index: Int) -> Bool {
  offset = index - @finger.place.start
  (offset >= 0) & (offset < @finger.size)
}

// Puts the finger on an item's chunk, and notes that its size is about to change. Returns whether
// that took a search.
inline fn Tree.resize_chunk(edit self, index: Int, change: Change) -> Bool {
  proved require @is_valid() and (change == 1 or change == -1)
  proved require 0 <= index < @size or (index == -1 and @size == 0 and change == 1)
  claim never panics except [overflowed]
  claim @awaits_edit(index, change) and identical(@items(), old @items())
  claim @size == old @size + change and (not result or @finger.growth == 0)

  is_there = @has_finger_on(index)
  if is_there {
    @put_down_held()
    proof edit_keeps_others(@others, @twigs, old @twigs, @known_size())
    @finger.growth += change
  } else {
    @move_finger(max(index, 0), change)
  }

  @finger.size = u8(Int(@finger.size) + change)
  @size = resized(@size, change)
  not is_there
}

simd fn Tree.move_finger(edit self, index: Size, change: Change) {
  proved require @is_valid() and -1 <= change <= 1
  proved require index < @size or (index == 0 and change == 1)
  claim never panics
  claim @others.has_finger and @is_laid_out(@finger.place.start) and @held.is_empty()
  claim @known_size() == @size + change and @finger.growth == 0 and @size == old @size
  claim @known_width(@finger.place) == @finger.size + change
  claim @chunk(@finger.place).size == @finger.size and is_good_width(@finger.size, @size)
  claim @finger.place.start <= index and (index < @finger.place.start + @finger.size or @size == 0)
  claim identical(@items(), old @items()) and @is_lone_chunk() == old @is_lone_chunk()

  if @finger.growth != 0 { @lift_finger() }
  spec was = self
  proof chunks_are_good(was)

  place = @search_and_resize(index, change, proof_only(-1))
  spec twig = place.twig.number
  proof chunk_is_sound(was, twig, place.at, -1)
  proof resize_keeps_chunks(@outline(), was.outline(), twig, place.at, index, change, -1)
  prove are_moved(@twigs.spans, was.twigs.spans, index, change)

  if change != 0 { prefetch_from(@chunk(place), index - place.start) }
  @put_down_held()
  proof moving_keeps_items(@twigs, was, place, index, change)
  prove @known_width(place) == was.known_width(place) + change

  @finger = Finger { place, size: u8(@chunk(place).size) }
  @others = proof_only(was.others_around(place))
}

inline fn prefetch_from<T: Owned>(chunk: [T], offset: Int) {
  step = (chunk.size - offset + 7) >> 3
  for eighth in 0..=8 { chunk.prefetch(offset + eighth * step) }
}

inline fn Tree.put_down_held(edit self) {
  proved require @held.is_empty() or (@held.size == 1 and @others.has_finger)
  proved require @held.is_empty()
    or (@finger.place.twig.number < @twigs.spans.size
      and @finger.place.at < lanes
      and @held_offset <= @finger_chunk().size)
  claim never panics
  claim @held.is_empty() and @twigs.spans == old @twigs.spans
  claim (old self).has_same_chunks(@twigs)

  if take @held.pop() is some(item) {
    (place, offset) = (@finger.place, @held_offset)
    array.insert(edit @chunk(place), offset, item)
  }
}

simd fn Tree.lift_finger(edit self) {
  spec start = old @finger.place.start
  spec loose = (old self).loose_chunk()

  proved require @is_sound(loose) and @finger.size <= 2 * chunk_width
  proved require not @others.has_finger or @finger.size > 0 or @size == 0
  claim never panics
  claim not @others.has_finger and @is_sound(loose) and identical(@items(), old @items())
  claim if (old self).is_valid() { @is_valid() }
  claim @size == old @size and @finger.place == old @finger.place
  claim @is_lone_chunk() == old @is_lone_chunk()
  claim if old @others.has_finger {
    @has_place(@finger.place) and @known_width(@finger.place) == old @finger.size
  }

  spec was = self
  spec (twig, at) = (@finger.place.twig.number, @finger.place.at)
  proof if @others.has_finger {
    chunks_are_apart(was.outline(), twig, at)
    chunk_is_sound(was, twig, at, loose)
  }

  @put_down_held()
  _ = @search_and_resize(@finger.place.start, @finger.growth, proof_only(loose))
  proof lifting_keeps_items(@twigs, was, loose)
  proof if @others.has_finger {
    resize_keeps_chunks(@outline(), was.outline(), twig, at, start, @finger.growth, loose)
    prove @twigs.span(twig).is_moved_from(was.twigs.span(twig), start, @finger.growth)
  } else {
    no_change_keeps_chunks(@outline(), was.outline(), start)
  }

  @finger = Finger { place: @finger.place }
  @others = proof_only(Others { before: was.items() })
}

inline fn Tree.search(self, index: Size) -> Place {
  proved require @outline().has_root() and @outline().is_linked() and index <= @known_size()
  claim never panics
  claim @is_place_of(result, index)

  var id = @root, offset = index, lookups = 0
  for level in 0..@height {
    invariant @outline().is_on_path(id.number, @height - level, index, offset)
    invariant 0 <= lookups <= lanes * level and offset <= index

    (at, within) = @branches.find(id, offset)
    (id, offset, lookups) = (@branches.child_of(id, at), within, lookups + at + 1)
  }

  @place_in(id, index, offset, lookups)
}

inline fn Tree.search_and_resize(
  edit self,
  index: Size,
  change: Change,
  loose: ProofOnly<Int>,
) -> Place {
  spec was = old @outline()

  proved require was.has_root() and was.is_linked() and index <= was.size <= 1 << 57
  proved require change <= 0 or (was.is_balanced() and was.has_good_chunks_except(loose))
  proved require every number in 0..was.twigs.size { was.twig(number).survives(index, change) }
  claim never panics
  claim (old self).is_place_of(result, index) and @has_place(result)
  claim are_moved(@twigs.spans, was.twigs, index, change) and @twigs.has_children_of(old @twigs)
  claim @outline().has_root() and @outline().is_linked() and @outline().has_counts_of(was)
  claim @outline().is_balanced() or not was.is_balanced()
  claim @known_size() == was.size + change and @is_lone_chunk() == old @is_lone_chunk()

  var id = @root, offset = index, lookups = 0
  for level in 0..@height {
    invariant was.is_on_path(id.number, @height - level, index, offset)
    invariant 0 <= lookups <= lanes * level and offset <= index

    // The levels above this one have been resized.
    invariant is_resized(@outline(), was, @height - level + 1, index, change)

    proof can_resize(was, id.number, @height - level, index, change, loose)
    spec above = @outline()
    proof is_not_resized_yet(above, was, id.number, @height - level, index, change)
    (at, within) = @branches.find(id, offset)
    proof child_is_linked(was, id.number, at)
    @branches.resize(id, offset, change)
    proof resize_goes_down(@outline(), above, was, id.number, @height - level, index, change)
    (id, offset, lookups) = (@branches.child_of(id, at), within, lookups + at + 1)
  }

  // These would otherwise only be asked for once the twig's starts had arrived.
  for at in 0..=branch_width by 2 { @twigs.at(id).children.prefetch(at) }

  proof can_resize(was, id.number, 0, index, change, loose)
  spec above = @outline()
  proof is_not_resized_yet(above, was, id.number, 0, index, change)
  place = @place_in(id, index, offset, lookups)
  @twigs.resize(id, offset, change)
  proof resize_goes_down(@outline(), above, was, id.number, 0, index, change)
  proof resize_keeps_links(@outline(), was, index, change)
  place
}

// Ends a search, which has come to an offset within a twig. A lone chunk counts as the root.
inline fn Tree.place_in(self, id: NodeId, index: Size, offset: Int, lookups: Int) -> Place {
  proved require @outline().is_on_path(id.number, 0, index, offset)
    and 0 <= lookups <= lanes * @height
    and @height < 32
  proved require offset <= index
  proved require @height > 0 or id == @root
  claim never panics
  claim @is_place_of(result, index)

  (at, within) = @twigs.find(id, offset)
  is_root = @height == 0 and @twigs.at(id).count == 1
  Place {
    twig: id,
    at: u8(at),
    start: index - within,
    lookups: if is_root { 0 } else { u16(lookups + at + 1) },
  }
}

// Splits or joins the finger's chunk, and then any nodes above it that need it. Returns how many
// items were moved.
fn Tree.mend(edit self) -> u8 {
  proved require @others.has_finger and @is_sound(@finger.place.start)
  proved require needs_mending(@finger.size, @size)
  claim never panics except ["deep recursion"]
  claim @is_valid() and identical(@items(), old @items()) and @size == old @size

  @lift_finger()
  spec lifted = self
  (twig, at) = (@finger.place.twig, @finger.place.at)
  proof if @twigs.span(twig.number).count() == 1 { has_a_neighbor(@outline(), twig.number) }
  prove @twigs.span(twig.number).count() < lanes and @outline().encloses(@twigs.span(twig.number))
  moves = mend_chunk(edit @twigs, twig, at, @others)
  proof mending_keeps_links(self, lifted, twig.number, at)
  @mend_nodes()
  u8(moves)
}

// Splits or joins the finger's twig if it needs it, and then any nodes above it that do.
fn Tree.mend_nodes(edit self) {
  proved require @awaits_mending() and @finger.size == 0 and @finger.growth == 0
  proved require @held.is_empty()
  claim never panics except ["deep recursion"]
  claim @is_valid() and identical(@others, old @others) and @size == old @size
  claim keeps_cuts(@twigs.spans, old @twigs.spans)

  twig = @finger.place.twig
  if not @is_overfull(twig, 0) and not @is_sparse(twig, 0) {
    proof is_mended(@outline(), twig.number, 0)
    return
  }

  @mend_under(@root, @height, @finger.place.start)
  if @is_overfull(@root, @height) {
    @add_root()
    @split_child(@root, 0, @height - 1)
    proof is_mended(@outline(), @root.number, @height)
  } else if @height > 0 and @branches.at(@root).count == 1 {
    @remove_root()
  } else {
    proof is_mended(@outline(), @root.number, @height)
  }
}

// Puts a branch above the root. It has just that child, until that's split.
fn Tree.add_root(edit self) {
  proved require @is_mended_except(@root.number, @height)
    and @outline().span(@root.number, @height).count() == lanes
  claim never panics
  claim @height == old @height + 1 and @branches.span(@root.number).count() == 1
  claim @branches.child_of(@root, 0) == old @root
  claim @outline().span(old @root.number, old @height).count() == lanes
  claim @is_lifted_and_linked() and @outline().is_balanced_except(old @root.number, old @height)

  spec span = Span { height: @height + 1, cuts: [0, @size + 1] }
  var below = [Child { start: 0, value: @root }]
  @root = @branches.add_parent(edit below, @height + 1, proof_only(span))
  @height += 1
  proof root_is_added(@outline(), old @outline())
}

fn Tree.remove_root(edit self) {
  proved require @is_mended_except(@root.number, @height)
  proved require @height > 0 and @branches.span(@root.number).count() == 1
  claim never panics
  claim @is_lifted_and_linked() and @outline().is_balanced()

  proof child_is_linked(@outline(), @root.number, 0)
  @root = @branches.dissolve(@root)
  @height -= 1
  proof root_is_removed(@outline(), old @outline())
}

// allow(deep-input): a tree has under 32 levels.
fn Tree.mend_under(edit self, id: NodeId, height: Size, index: Size) {
  decreases height
  proved require @awaits_mending()
  proved require @outline().is_on_path(id.number, height, @finger.place.start, index)
  claim never panics except ["deep recursion"]
  claim @is_mended_except(id.number, height)
  claim @outline().is_same_above(old @outline(), id.number, height)
  claim keeps_cuts(@twigs.spans, old @twigs.spans)

  if height == 0 { return }

  (at, offset) = @branches.find(id, index)
  child = @branches.child_of(id, at)
  prove @outline().links_down(id.number) and 2 <= @branches.span(id.number).count() < lanes
  @mend_under(child, height - 1, offset)
  prove @outline().is_same_above(old @outline(), id.number, height)
  if @is_overfull(child, height - 1) {
    @split_child(id, at, height - 1)
  } else if @is_sparse(child, height - 1) {
    @join_children(id, max(at, 1), height - 1, proof_only(child.number))
  } else {
    proof is_mended(@outline(), child.number, height - 1)
  }
}

fn Tree.is_overfull(self, id: NodeId, height: Size) -> Bool {
  if height == 0 { @twigs.at(id).is_overfull() } else { @branches.at(id).is_overfull() }
}

fn Tree.is_sparse(self, id: NodeId, height: Size) -> Bool {
  if height == 0 { @twigs.at(id).is_sparse() } else { @branches.at(id).is_sparse() }
}

fn Tree.split_child(edit self, id: NodeId, at: Size, child_height: Size) {
  spec span = (old @branches).span(id.number)

  proved require @outline().has(id.number, child_height + 1) and at < span.count() < lanes
  proved require @is_mended_except(@branches.child(id.number, at).number, child_height)
  proved require @outline().span(@branches.child(id.number, at).number, child_height).count()
    == lanes
  claim never panics
  claim @is_mended_except(id.number, child_height + 1)
  claim @outline().is_same_above(old @outline(), id.number, child_height + 1)
  claim @branches.span(id.number).count() == span.count() + 1
  claim keeps_cuts(@twigs.spans, old @twigs.spans)

  proof child_is_linked(@outline(), id.number, at)
  child = @branches.child_of(id, at)
  (boundary, right) = if child_height == 0 {
    @twigs.split(child, 0)
  } else {
    @branches.split(child, child_height)
  }

  spec change = Regrouping {
    was: old @outline(),
    regrouped: @outline(),
    parent: id.number,
    at,
    left: child.number,
    right: right.number,
    height: child_height,
  }

  prove change.changes_only_the_pair()
  proof pair_is_sound(change)
  proof if child_height == 0 {
    regrouping_keeps_chunks(@twigs, old self, child.number, right.number)
  }

  @branches.insert(id, at + 1, @branches.start_of(id, at) + boundary, right)
  proof regrouping_keeps_links(change, @outline())
  proof regrouping_keeps_balance(change, @outline(), child.number)
}

// Joins a child to the one before it.
fn Tree.join_children(edit self, id: NodeId, at: Size, child_height: Size, sparse: ProofOnly<Int>) {
  spec span = (old @branches).span(id.number)

  proved require @outline().has(id.number, child_height + 1) and 0 < at < span.count()
  proved require sparse == @branches.child(id.number, at - 1).number
    or sparse == @branches.child(id.number, at).number
  proved require @is_mended_except(sparse, child_height)
  proved require @outline().span(sparse, child_height).count() < branch_width / 2
  claim never panics
  claim @is_mended_except(id.number, child_height + 1)
  claim @outline().is_same_above(old @outline(), id.number, child_height + 1)
  claim keeps_cuts(@twigs.spans, old @twigs.spans)

  spec was = @outline()
  proof child_is_linked(was, id.number, at - 1)
  proof child_is_linked(was, id.number, at)
  proof can_join(was, id.number, at, child_height, sparse)

  (left, right) = (@branches.child_of(id, at - 1), @branches.child_of(id, at))
  start = @branches.start_of(id, at - 1)
  boundary = @branches.start_of(id, at) - start
  new_boundary = if child_height == 0 {
    @twigs.join(left, right, boundary)
  } else {
    @branches.join(left, right, boundary)
  }

  spec change = Regrouping {
    was,
    regrouped: @outline(),
    parent: id.number,
    at: at - 1,
    left: left.number,
    right: right.number,
    height: child_height,
  }

  prove change.changes_only_the_pair()
  proof pair_is_sound(change)
  proof if child_height == 0 {
    regrouping_keeps_chunks(@twigs, old self, left.number, right.number)
  }

  _ = @branches.remove(id, at)
  if new_boundary is some(size) { @branches.insert(id, at, start + size, right) }
  prove change.leads_to(@outline())
  proof regrouping_keeps_links(change, @outline())
  proof regrouping_keeps_balance(change, @outline(), sparse)
}

// Returns how many items were moved.
fn mend_chunk<T: Owned>(
  edit twigs: Pool<List<T>>,
  id: NodeId,
  changed: Size,
  others: ProofOnly<Others<T>>,
) -> Int {
  spec items = others.before
  spec span = (old twigs).span(id.number)

  proved require changed < span.count() < lanes and span.end() <= items.size + 1
  proved require has_chunks_of(twigs, id.number, items, span.cuts[changed])
  proved require needs_mending(chunk_size(span, changed, items.size), items.size)
  proved require span.count() > 1 or chunk_size(span, changed, items.size) == items.size
  claim never panics
  claim 0 <= result <= max_mend_moves
  claim twigs.differs_only_at(old twigs, id.number, id.number)
    and has_chunks_of(twigs, id.number, items, -1)
  claim twigs.span(id.number).is_used() and twigs.span(id.number).height == span.height
  claim twigs.span(id.number).start() == span.start() and twigs.span(id.number).end() == span.end()

  var at = changed, moves = 0
  if twigs.child_of(id, at).size < chunk_width / 2 {
    at = max(at - 1, 0)
    right = twigs.remove(id, at + 1)
    moves += right.size
    twigs.child_of(id, at).reserve_exact(right.size)
    twigs.child_of(id, at).append(right)
  }

  spec joined = twigs.span(id.number)
  prove at < joined.count() < lanes
    and joined.start() == span.start()
    and joined.end() == span.end()
  prove every other in 0..joined.count() {
    end = joined.cuts[other + 1]
    width = chunk_size(joined, other, items.size)
    is_part(twigs.child(id.number, other), items, joined.cuts[other], min(end, items.size))
      and end != items.size
      and if other == at {
        chunk_width / 2 <= width < 3 * chunk_width
      } else {
        is_good_width(width, items.size)
      }
  }

  size = twigs.child_of(id, at).size
  if size >= 2 * chunk_width {
    half = twigs.child_of(id, at).split_off(size / 2)
    moves += half.size
    twigs.insert(id, at + 1, twigs.start_of(id, at) + size / 2, half)
  }

  moves
}
