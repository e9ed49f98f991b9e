// The lemmas for a tree's proofs.

part of tree

import ./outline { all_have_good_chunks, has_good_chunks, is_cut_at, node_is_narrow, node_survives }
import ./regrouping { twig_keeps_links }
import ./spans { are_apart, cut_after, is_level_moved }
import ./starts { max_narrow_height, nowhere_at }

// What the tree's rules say of one chunk.
proof fn chunk_is_sound<T: Owned>(tree: Tree<T>, number: Int, at: Int, loose: Int) {
  spec span = tree.twigs.span(number)
  spec size = tree.known_size()

  require tree.is_linked()
    and tree.outline().has_good_chunks_except(loose)
    and 0 <= at < span.count()

  claim 0 <= span.cuts[at] < span.cuts[at + 1] <= size + 1 and span.cuts[at + 1] != size
  claim span.cuts[at] == loose or is_good_width(chunk_size(span, at, size), size)
  claim tree.others.agree_with(tree.twigs.child(number, at), span.cuts[at], span.cuts[at + 1], size)
}

// Each chunk is the part of the items that it seems to be, once the finger's growth is allowed for.
proof fn chunk_has_items<T: Owned>(tree: Tree<T>, loose: Int, number: Int, at: Int) {
  spec cuts = tree.twigs.span(number).cuts
  spec start = cut_after(cuts[at], tree.finger.place.start, tree.finger.growth)
  spec end = cut_after(cuts[at + 1], tree.finger.place.start, tree.finger.growth)

  require tree.is_sound(loose) and 0 <= at < tree.twigs.span(number).count()

  claim tree.items().size == tree.size
  claim is_part(tree.full_chunk(number, at), tree.items(), start, min(end, tree.size))

  chunk_is_sound(tree, number, at, loose)
  if tree.others.has_finger {
    chunks_are_apart(tree.outline(), tree.finger.place.twig.number, tree.finger.place.at)
  }
}

// Editing the finger's chunk leaves the others alone.
proof fn edit_keeps_others<T: Owned>(
  others: Others<T>,
  twigs: Pool<List<T>>,
  was: Pool<List<T>>,
  size: Int,
) {
  require others.has_finger and others.are_in(was, size) and twigs.spans == was.spans
  require every number in 0..twigs.spans.size {
    every at in 0..twigs.span(number).count() {
      twigs.span(number).cuts[at] == others.before.size
        or identical(twigs.child(number, at), was.child(number, at))
    }
  }

  claim others.are_in(twigs, size)
}

spec fn are_moved(spans: [Span], was: [Span], index: Int, change: Int) -> Bool {
  spans.size == was.size
    and every number, span in spans { span.is_moved_from(was[number], index, change) }
}

proof fn lifting_keeps_items<T: Owned>(twigs: Pool<List<T>>, was: Tree<T>, loose: Int) {
  require was.is_sound(loose) and was.has_same_chunks(twigs)
  require are_moved(twigs.spans, was.twigs.spans, was.finger.place.start, was.finger.growth)
  claim Others { before: was.items() }.are_in(twigs, was.size)

  prove every number in 0..twigs.spans.size {
    every at in 0..twigs.span(number).count() {
      span = twigs.span(number)
      is_part(twigs.child(number, at), was.items(), span.cuts[at], min(span.cuts[at + 1], was.size))
    }
  } by {
    chunk_has_items(was, loose, number, at)
  }
}

spec fn Tree.others_around(self, place: Place) -> Others<T> {
  require @has_place(place) and 0 <= @known_width(place) <= @items().size - place.start

  after = @items()[place.start + @known_width(place)..]
  Others { before: @items()[..place.start], after, has_finger: true }
}

proof fn moving_keeps_items<T: Owned>(
  twigs: Pool<List<T>>,
  was: Tree<T>,
  place: Place,
  index: Int,
  change: Int,
) {
  spec end = place.start + was.known_width(place)

  require was.is_valid() and was.finger.growth == 0 and was.is_place_of(place, index)
  require was.has_same_chunks(twigs) and are_moved(twigs.spans, was.twigs.spans, index, change)
  require was.known_width(place) + change >= 0

  claim was.items().size == was.size
    and is_part(twigs.child(place.twig.number, place.at), was.items(), place.start, end)
  claim was.others_around(place).are_in(twigs, was.size + change)

  chunk_has_items(was, was.loose_chunk(), place.twig.number, place.at)
  chunks_are_apart(was.outline(), place.twig.number, place.at)
  others = was.others_around(place)
  prove every number in 0..twigs.spans.size {
    every at in 0..twigs.span(number).count() {
      span = twigs.span(number)
      others.agree_with(
        twigs.child(number, at),
        span.cuts[at],
        span.cuts[at + 1],
        was.size + change,
      )
    }
  } by {
    chunk_has_items(was, was.loose_chunk(), number, at)
  }
}

proof fn no_change_keeps_chunks(tree: Outline, was: Outline, index: Int) {
  require was.has_good_chunks_except(-1)
    and tree.size == was.size
    and are_moved(tree.twigs, was.twigs, index, 0)
  claim tree.has_good_chunks_except(-1)
}

proof fn chunks_are_good<T: Owned>(tree: Tree<T>) {
  require tree.is_valid() and tree.finger.growth == 0
  claim tree.outline().has_good_chunks_except(-1)

  if tree.others.has_finger {
    chunks_are_apart(tree.outline(), tree.finger.place.twig.number, tree.finger.place.at)
  }
}

// A node has room in its starts for its chunk to change in size.
proof fn can_resize(tree: Outline, number: Int, height: Int, index: Int, change: Int, loose: Int) {
  require tree.is_linked()
  require change <= 0 or (tree.is_balanced() and tree.has_good_chunks_except(loose))
  require tree.has(number, height) and height >= 0 and change < 128 and tree.size <= 1 << 57
  require every twig in 0..tree.twigs.size { tree.twig(twig).survives(index, change) }
  claim tree.span(number, height).survives(index, change)
  claim tree.span(number, height).width() + change < nowhere_at(height)

  node_survives(tree, number, height, index, change)
  if change > 0 and height <= max_narrow_height {
    node_is_narrow(tree, number, height, -1, -1, loose)
  }
}

// The nodes from this height up have learned of a change in the size of the chunk for an index.
spec fn is_resized(tree: Outline, was: Outline, height: Int, index: Int, change: Int) -> Bool {
  opaque

  tree.branches.has_children_of(was.branches)
    and tree.twigs.size == was.twigs.size
    and (every number in 0..was.branches.spans.size {
      is_resized_span(
        tree.branches.span(number),
        was.branches.span(number),
        was.size,
        height,
        index,
        change,
      )
    })
    and every number in 0..was.twigs.size {
      is_resized_span(tree.twig(number), was.twig(number), was.size, height, index, change)
    }
}

spec fn is_resized_span(
  span: Span,
  was: Span,
  size: Int,
  height: Int,
  index: Int,
  change: Int,
) -> Bool {
  if was.height < height {
    span == was
  } else {
    span.is_moved_from(was, index, change)
      and (not span.is_used() or (0 <= span.start() and span.end() <= size + change + 1))
  }
}

// A level's nodes stay within the tree when one of them changes in size.
proof fn level_is_resized(tree: Outline, number: Int, height: Int, index: Int, change: Int) {
  require tree.is_linked() and tree.has(number, height) and tree.span(number, height).covers(index)
  require tree.span(number, height).survives(index, change)
  claim every other: Int {
    span = tree.span(other, height)
    if tree.has(other, height) {
      0 <= cut_after(span.start(), index, change)
        and cut_after(span.end(), index, change) <= tree.size + change + 1
    }
  }
}

// The next level down has learned of the change too.
proof fn resize_goes_down(
  tree: Outline,
  above: Outline,
  was: Outline,
  number: Int,
  height: Int,
  index: Int,
  change: Int,
) {
  require was.is_linked() and height >= 0 and was.has(number, height)
  require was.span(number, height).covers(index)
    and was.span(number, height).survives(index, change)
  require is_resized(above, was, height + 1, index, change)
  require if height == 0 {
    identical(tree.branches, above.branches)
      and is_level_moved(tree.twigs, above.twigs, 0, index, change)
  } else {
    tree.twigs == above.twigs
      and tree.branches.has_children_of(above.branches)
      and is_level_moved(tree.branches.spans, above.branches.spans, height, index, change)
  }

  claim is_resized(tree, was, height, index, change)

  level_is_resized(was, number, height, index, change)
  unfold is_resized(above, was, height + 1, index, change)
  unfold is_resized(tree, was, height, index, change)
}

proof fn is_not_resized_yet(
  tree: Outline,
  was: Outline,
  number: Int,
  height: Int,
  index: Int,
  change: Int,
) {
  require is_resized(tree, was, height + 1, index, change) and was.has(number, height)
  claim tree.span(number, height) == was.span(number, height)
  claim tree.branches.has_children_of(was.branches)
}

proof fn resize_keeps_links(tree: Outline, was: Outline, index: Int, change: Int) {
  require was.has_root() and was.is_linked() and 0 <= index <= was.size
  require tree.root == was.root and tree.height == was.height
  require tree.size == tree.span(tree.root, tree.height).end() - 1
  require is_resized(tree, was, 0, index, change)
  require are_apart(tree.twigs)
    and every number in 0..tree.twigs.size { tree.twig(number).is_sound() }
  claim tree.has_root() and tree.is_linked() and tree.has_counts_of(was)
  claim tree.is_balanced() or not was.is_balanced()
  claim are_moved(tree.twigs, was.twigs, index, change) and tree.size == was.size + change

  unfold is_resized(tree, was, 0, index, change)
  prove every number in 0..tree.branches.spans.size { tree.links_down(number) } by {
    prove was.links_down(number)
  }
}

// Every chunk but one is as wide as it was.
proof fn resize_keeps_chunks(
  tree: Outline,
  was: Outline,
  twig: Int,
  at: Int,
  index: Int,
  change: Int,
  loose: Int,
) {
  require was.is_linked() and was.twig(twig).child_covers(at, index)
  require was.has_good_chunks_except(loose) and (loose == -1 or loose == was.twig(twig).cuts[at])
  require are_moved(tree.twigs, was.twigs, index, change) and tree.size == was.size + change
  require 0 <= chunk_size(was.twig(twig), at, was.size) + change <= 2 * chunk_width
  require chunk_size(was.twig(twig), at, was.size) + change > 0 or tree.size == 0
  claim tree.has_good_chunks_except(was.twig(twig).cuts[at])
  claim if is_good_width(chunk_size(was.twig(twig), at, was.size) + change, tree.size) {
    tree.has_good_chunks_except(-1)
  }

  chunks_are_apart(was, twig, at)
}

proof fn regrouping_keeps_chunks<T: Owned>(
  twigs: Pool<List<T>>,
  was: Tree<T>,
  left: Int,
  right: Int,
) {
  require was.is_lifted_and_linked() and twigs.is_regrouped(was.twigs, left, right)
  claim was.others.are_in(twigs, was.size)
  claim every number in 0..twigs.spans.size { has_good_chunks(twigs.span(number), was.size, -1) }
  claim keeps_cuts(twigs.spans, was.twigs.spans)

  prove every position: Int {
    if is_cut_at(was.twigs.spans, position) { is_cut_at(twigs.spans, position) }
  } by {
    regrouping_keeps_cut(twigs, was.twigs, left, right, position)
  }

  prove every number in 0..twigs.spans.size {
    every at in 0..twigs.span(number).count() {
      span = twigs.span(number)
      was.others.agree_with(twigs.child(number, at), span.cuts[at], span.cuts[at + 1], was.size)
        and span.cuts[at + 1] != was.size
        and is_good_width(chunk_size(span, at, was.size), was.size)
    }
  } by {
    origin = twigs.origin(was.twigs, left, right, number, at)
    chunk_is_sound(was, origin.0, origin.1, -1)
  }
}

proof fn regrouping_keeps_cut<T: Owned>(
  twigs: Pool<List<T>>,
  was: Pool<List<T>>,
  left: Int,
  right: Int,
  position: Int,
) {
  require twigs.is_regrouped(was, left, right) and is_cut_at(was.spans, position)
  claim is_cut_at(twigs.spans, position)
}

// A twig with just one chunk is the root, so that chunk has all the items.
proof fn has_a_neighbor(tree: Outline, twig: Int) {
  require tree.has_root() and tree.is_linked() and tree.is_balanced()
  require tree.twig(twig).count() == 1
  claim chunk_size(tree.twig(twig), 0, tree.size) == tree.size
}

proof fn mending_keeps_links<T: Owned>(tree: Tree<T>, was: Tree<T>, twig: Int, at: Int) {
  spec span = was.twigs.span(twig)

  require 0 <= at < span.count() and not was.others.has_finger and was.is_sound(span.cuts[at])
  require identical(tree, Tree { ..was, twigs: tree.twigs })
  require tree.twigs.differs_only_at(was.twigs, twig, twig)
  require tree.outline().has_node_at(twig, 0, span.start(), span.end())
  require has_chunks_of(tree.twigs, twig, was.others.before, -1)

  claim tree.is_mended_except(twig, 0)

  (now, before) = (tree.outline(), was.outline())
  prove now.size == before.size
  twig_keeps_links(now, before, twig)
  chunks_are_apart(before, twig, at)
  prove every number in 0..now.twigs.size { has_good_chunks(now.twigs[number], now.size, -1) } by {
    prove has_good_chunks(before.twig(number), now.size, span.cuts[at])
  }
}

// A new tree's first level, whose twigs are the parents of its chunks.
proof fn twigs_are_built<T: Owned>(
  twigs: Pool<List<T>>,
  was: Pool<List<T>>,
  level: [Child<NodeId>],
  leaves: [Child<List<T>>],
  others: Others<T>,
  branches: Pool<NodeId>,
) {
  spec size = others.before.size

  require was.spans.size == 0 and twigs.has_added_level(was, level, leaves, 0, size + 1)
  require branches.spans.size == 0 and branches.has_no_vacancies() and not others.has_finger
  require chunks.are_cut_from(leaves, others.before)

  claim Outline { root: 0, height: 0, size, twigs: twigs.spans, branches }.is_built_up_to(level)
  claim others.are_in(twigs, size) and all_have_good_chunks(twigs.spans, size, -1)

  prove every number in 0..twigs.spans.size {
    span = twigs.span(number)
    has_chunks_of(twigs, number, others.before, -1)
      and span.height == 0
      and 0 <= span.start()
      and span.end() <= size + 1
      and (if level.size == 1 { 1 } else { branch_width }) <= span.count() < lanes
  } by {
    prove level[number].value.number == number and twigs.has_group(number, leaves, number, size + 1)
  }
}

// A caller of `at` can put anything there.
proof fn any_item_will_do<T: Owned>(tree: Tree<T>, was: Tree<T>, index: Int) {
  about tree.is_valid(), was.has_found(index)

  require was.has_found(index) and identical(tree, Tree { ..was, twigs: tree.twigs })
  require tree.twigs.spans == was.twigs.spans
    and tree.finger_chunk().size == was.finger_chunk().size
  require tree.twigs.differs_only_in_child(
    was.twigs, was.finger.place.twig.number, was.finger.place.at,
  )

  claim tree.is_valid()

  unfold was.has_found(index)
  edit_keeps_others(was.others, tree.twigs, was.twigs, was.known_size())
}

proof fn new_tree_is_valid<T: Owned>(tree: Tree<T>, level: [Child<NodeId>]) {
  spec built = Outline {
    root: 0,
    height: tree.height,
    size: tree.size,
    twigs: tree.twigs.spans,
    branches: tree.branches,
  }

  require built.is_built_up_to(level) and level.size == 1 and level[0].value == tree.root
  require tree.height < 32 and tree.others.before.size == tree.size and not tree.others.has_finger
  require tree.others.are_in(tree.twigs, tree.size) and built.has_good_chunks_except(-1)
  require tree.held.is_empty() and tree.finger.size == 0 and tree.finger.growth == 0
  require tree.finger.place.start == 0

  claim tree.is_valid() and identical(tree.items(), tree.others.before)

  any_root_is_linked(built, tree.root.number)
}

proof fn any_root_is_linked(tree: Outline, root: Int) {
  require tree.is_linked()
  claim Outline { ..tree, root }.is_linked()
}

proof fn twigs_have_items<T: Owned>(tree: Tree<T>) {
  require tree.is_valid() and not tree.others.has_finger
  claim tree.outline().has_root() and tree.outline().is_linked()
  claim tree.known_size() == tree.size and tree.items().size == tree.size
  claim every number in 0..tree.twigs.spans.size {
    has_chunks_of(tree.twigs, number, tree.items(), -1)
      and 0 <= tree.twigs.span(number).start()
      and tree.twigs.span(number).end() <= tree.size + 1
  }

  unfold tree.is_valid()
  unfold tree.items()
}
