// The lemmas for a tree's block edits.

part of tree

import ./outline { all_have_good_chunks, chunk_is_between_cuts, is_cut_at, nodes_are_apart }

// Every twig but one has the chunks that it had, and has moved along if it's after that one.
spec fn are_moved_around<T: Owned>(
  twigs: Pool<List<T>>,
  was: Pool<List<T>>,
  twig: Int,
  index: Int,
  change: Int,
) -> Bool {
  every number in 0..twigs.spans.size {
    if number != twig {
      number < was.spans.size
        and twigs.span(number).is_moved_from(was.span(number), index, change)
        and every at in 0..lanes { identical(twigs.child(number, at), was.child(number, at)) }
    }
  }
}

// Two lists have the same items before a twig, and after it.
spec fn agree_around<T: Owned>(items: List<T>, was: List<T>, span: Span) -> Bool {
  end = span.end() + items.size - was.size
  0 <= span.start() <= min(items.size, was.size)
    and (span.start() == 0 or span.start() < items.size)
    and identical(items[..span.start()], was[..span.start()])
    and (span.end() > was.size
      or (span.start() <= end and identical(items[end..], was[span.end()..])))
}

// If the twig that was edited has the right chunks, then so have all the others.
proof fn twig_edit_keeps_chunks<T: Owned>(
  twigs: Pool<List<T>>,
  was: Tree<T>,
  twig: Int,
  index: Int,
  items: List<T>,
) {
  require was.is_valid() and not was.others.has_finger and was.twigs.span(twig).covers(index)
  require are_moved_around(twigs, was.twigs, twig, index, items.size - was.size)
  require agree_around(items, was.others.before, was.twigs.span(twig))
  require has_chunks_of(twigs, twig, items, -1)

  claim Others { before: items }.are_in(twigs, items.size)
  claim all_have_good_chunks(twigs.spans, items.size, -1)

  prove every number in 0..twigs.spans.size {
    every at in 0..twigs.span(number).count() { has_chunk_of(twigs, number, at, items) }
  } by {
    if number != twig {
      nodes_are_apart(was.outline(), number, twig, 0)
      chunk_is_sound(was, number, at, -1)
    }
  }
}

spec fn has_chunk_of<T: Owned>(twigs: Pool<List<T>>, number: Int, at: Int, items: List<T>) -> Bool {
  span = twigs.span(number)
  0 <= at < span.count()
    and span.cuts[at + 1] != items.size
    and is_good_width(chunk_size(span, at, items.size), items.size)
    and is_part(twigs.child(number, at), items, span.cuts[at], min(span.cuts[at + 1], items.size))
}

// Once a detached chunk's positions have gone too, its twig's other chunks are where they belong.
proof fn detaching_keeps_chunks<T: Owned>(
  twigs: Pool<List<T>>,
  detached: Pool<List<T>>,
  was: Pool<List<T>>,
  place: Place,
  old_items: List<T>,
  items: List<T>,
) {
  spec twig = place.twig.number
  spec span = was.span(twig)
  spec width = old_items.size - items.size

  require is_detached(detached, was, place) and has_chunks_of(was, twig, old_items, -1)
  require span.cuts[place.at] == place.start and width == chunk_size(span, place.at, old_items.size)
  require span.end() <= old_items.size + 1 and (span.count() > 1 or items.size == 0)
  require identical(items, old_items[..place.start] + old_items[place.start + width..])
  require twigs.has_children_of(detached)
  require twigs.span(twig)
    .is_moved_from(detached.span(twig), place.start - Int(place.at > 0), -width)

  claim has_chunks_of(twigs, twig, items, -1)

  if span.count() > 1 {
    prove every at in 0..span.count() - 1 { has_chunk_of(twigs, twig, at, items) } by {
      (was_at, shift) = if at < place.at { (at, 0) } else { (at + 1, width) }
      prove has_chunk_of(was, twig, was_at, old_items)
        and has_chunk_of(was, twig, place.at, old_items)
    }
  }
}

// What a lifted tree's rules say of the chunk that a search has found.
proof fn place_is_sound<T: Owned>(tree: Tree<T>, place: Place) {
  require tree.is_valid() and not tree.others.has_finger and tree.has_place(place)
  claim has_chunks_of(tree.twigs, place.twig.number, tree.others.before, -1)
  claim tree.outline().has_node_at(
    place.twig.number,
    0,
    tree.twigs.span(place.twig.number).start(),
    tree.twigs.span(place.twig.number).end(),
  )
  claim tree.outline().encloses(tree.twigs.span(place.twig.number))
  claim tree.twigs.span(place.twig.number).count() < lanes
  claim tree.twigs.span(place.twig.number).count() > 1 or tree.known_width(place) == tree.size
  claim is_cut_at(tree.twigs.spans, place.start)

  twigs_have_items(tree)
  chunk_is_between_cuts(tree.outline(), place.twig.number, place.at)
  if tree.twigs.span(place.twig.number).count() == 1 {
    has_a_neighbor(tree.outline(), place.twig.number)
  }
}

proof fn is_lifted<T: Owned>(tree: Tree<T>) {
  require tree.is_valid() and not tree.others.has_finger
  claim tree.is_sound(-1) and identical(tree.items(), tree.others.before)
}

// What's known once `find` has put the finger on a chunk.
proof fn finger_is_sound<T: Owned>(tree: Tree<T>, index: Int) {
  spec start = tree.finger.place.start

  require tree.has_found(index)

  claim tree.is_valid() and tree.has_found(start) and tree.is_sound(start)
  claim tree.others.has_finger and tree.held.is_empty() and tree.items().size == tree.size
  claim start <= index < start + tree.finger.size <= tree.size
  claim is_good_width(tree.finger.size, tree.size)
  claim identical(tree.items(), tree.others.before + tree.finger_chunk() + tree.others.after)
}
