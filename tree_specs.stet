// The terms for claims about a tree.

part of tree

import ./outline { has_good_chunks, is_cut_at, is_lone }

// The items that come before and after the finger's chunk. If the finger is lifted, they all count
// as before it. The chunk's own items are left out, because a caller of `at` can change them.
spec data Others<T: Owned> { before: List<T>, after: List<T> = [], has_finger: Bool = false }

pub spec fn Tree.items(self) -> List<T> {
  opaque

  if @others.has_finger { @others.before + @finger_items() + @others.after } else { @others.before }
}

spec fn Tree.finger_chunk(self) -> List<T> {
  (twig, at) = (@finger.place.twig.number, @finger.place.at)
  if twig < @twigs.spans.size and at < lanes { @twigs.child(twig, at) } else { [] }
}

// The finger's chunk, with the held item in its place.
spec fn Tree.finger_items(self) -> List<T> {
  chunk = @finger_chunk()
  if @held.is_empty() or @held_offset > chunk.size { return chunk }
  chunk[..@held_offset] + @held + chunk[@held_offset..]
}

// The tree is balanced, and its chunks have its items in order.
pub spec fn Tree.is_valid(self) -> Bool {
  opaque

  @is_sound(@loose_chunk()) and (not @others.has_finger or is_good_width(@finger.size, @size))
}

// The nodes needn't know how wide the finger's chunk is.
spec fn Tree.loose_chunk(self) -> Int {
  if @others.has_finger { @finger.place.start } else { -1 }
}

// The same, except that the chunk which starts at `loose` may need mending.
spec fn Tree.is_sound(self, loose: Int) -> Bool {
  @is_laid_out(loose)
    and @knows_sizes()
    and if @others.has_finger {
      @finger_chunk().size + @held.size == @finger.size
        and (@held.is_empty()
          or (@held.size == 1 and @held_offset < @finger.size and @finger.growth == 0))
    } else {
      @finger.size == 0 and @finger.growth == 0 and @held.is_empty()
    }
}

spec fn Tree.knows_sizes(self) -> Bool {
  @known_size() + @finger.growth == @size
    and @finger.place.start <= @size
    and @known_size() <= 1 << 56
    and (@finger.growth == 0 or @finger.growth < @finger.size)
    and (not @others.has_finger or @others.before.size + @finger.size + @others.after.size == @size)
}

// The nodes fit together, and every chunk but the finger's has the items that belong in it.
spec fn Tree.is_laid_out(self, loose: Int) -> Bool {
  @outline().is_balanced() and @outline().has_good_chunks_except(loose) and @is_linked()
}

spec fn Tree.is_linked(self) -> Bool {
  (before, after) = (@others.before.size, @others.after.size)
  @outline().has_root()
    and @outline().is_linked()
    and @others.are_in(@twigs, @known_size())
    and if @others.has_finger {
      @has_place(@finger.place)
        and before == @finger.place.start
        and before + @known_width(@finger.place) + after == @known_size()
    } else {
      before == @known_size()
    }
}

spec fn Others.are_in(self, twigs: Pool<List<T>>, size: Int) -> Bool {
  opaque

  every number in 0..twigs.spans.size {
    span = twigs.span(number)
    every at in 0..span.count() {
      @agree_with(twigs.child(number, at), span.cuts[at], span.cuts[at + 1], size)
    }
  }
}

// The later chunks are placed from the end, so the size of the finger's chunk doesn't matter.
spec fn Others.agree_with(self, chunk: List<T>, start: Int, end: Int, size: Int) -> Bool {
  skipped = size - @after.size
  if not @has_finger or start < @before.size {
    is_part(chunk, @before, start, min(end, size))
  } else {
    start == @before.size or is_part(chunk, @after, start - skipped, min(end, size) - skipped)
  }
}

spec fn Tree.outline(self) -> Outline {
  Outline {
    root: @root.number,
    height: @height,
    size: @known_size(),
    twigs: @twigs.spans,
    branches: @branches,
  }
}

// The number of items that the nodes know of, which leaves out the finger's growth.
spec fn Tree.known_size(self) -> Int {
  if @height == 0 {
    @twigs.span(@root.number).end() - 1
  } else {
    @branches.span(@root.number).end() - 1
  }
}

spec fn Tree.known_width(self, place: Place) -> Int {
  require @has_place(place)

  chunk_size(@twigs.span(place.twig.number), place.at, @known_size())
}

spec fn Tree.has_place(self, place: Place) -> Bool {
  twig = @twigs.span(place.twig.number)
  place.at < twig.count()
    and twig.cuts[place.at] == place.start
    and (place.lookups == 0) == @is_lone_chunk()
    and place.lookups <= max_search_lookups
}

spec fn Tree.is_place_of(self, place: Place, index: Int) -> Bool {
  @has_place(place) and @twigs.span(place.twig.number).child_covers(place.at, index)
}

// A search of such a tree reads no sizes.
pub spec fn Tree.is_lone_chunk(self) -> Bool { is_lone(@twigs.spans, @root.number, @height) }

// `at` can be used for this index.
pub spec fn Tree.has_found(self, index: Int) -> Bool {
  opaque

  offset = index - @finger.place.start
  @is_valid() and @others.has_finger and 0 <= offset < @finger.size and @held.is_empty()
}

// A chunk, with the held item if that belongs in it.
spec fn Tree.full_chunk(self, number: Int, at: Int) -> List<T> {
  require 0 <= number < @twigs.spans.size and 0 <= at < lanes

  has_finger = @others.has_finger and number == @finger.place.twig.number and at == @finger.place.at
  if has_finger { @finger_items() } else { @twigs.child(number, at) }
}

// These twigs have this tree's chunks, with the held item put down.
spec fn Tree.has_same_chunks(self, twigs: Pool<List<T>>) -> Bool {
  twigs.spans.size == @twigs.spans.size and every number in 0..twigs.spans.size {
    every at in 0..lanes { identical(twigs.child(number, at), @full_chunk(number, at)) }
  }
}

// The finger is on the chunk for an index, and every size allows for a change that its items have
// yet to undergo.
spec fn Tree.awaits_edit(self, index: Int, change: Int) -> Bool {
  start = @finger.place.start
  @others.has_finger
    and @is_laid_out(start)
    and @held.is_empty()
    and @finger_chunk().size + change == @finger.size
    and @knows_sizes()
    and is_good_width(@finger.size - change, @size - change)
    and (start <= index < start + @finger.size - change or @size == change)
}

spec fn needs_mending(width: Int, size: Int) -> Bool {
  width == 2 * chunk_width or 0 < width < min(chunk_width / 2, size)
}

// The finger is lifted, and all that may be wrong is how many children the nodes have.
spec fn Tree.is_lifted_and_linked(self) -> Bool {
  not @others.has_finger
    and @is_linked()
    and @known_size() == @size
    and @outline().has_good_chunks_except(-1)
}

spec fn Tree.is_mended_except(self, number: Int, height: Int) -> Bool {
  @is_lifted_and_linked() and @outline().is_balanced_except(number, height)
}

// Only the finger's twig may have too many or too few children.
spec fn Tree.awaits_mending(self) -> Bool {
  twig = @finger.place.twig.number
  @is_mended_except(twig, 0)
    and @twigs.span(twig).covers(@finger.place.start)
    and (@height == 0 or @branches.span(@root.number).count() >= 2)
}

// These are a twig's chunks, and all but one are as wide as they should be.
spec fn has_chunks_of<T: Owned>(
  twigs: Pool<List<T>>,
  number: Int,
  items: List<T>,
  loose: Int,
) -> Bool {
  span = twigs.span(number)
  has_good_chunks(span, items.size, loose) and every at in 0..span.count() {
    is_part(twigs.child(number, at), items, span.cuts[at], min(span.cuts[at + 1], items.size))
  }
}

// Nothing has changed but the items in the finger's chunk.
spec fn Tree.differs_only_in_finger_chunk(self, was: Tree<T>) -> Bool {
  identical(self, Tree { ..was, twigs: @twigs })
    and @twigs.spans == was.twigs.spans
    and @twigs.differs_only_in_child(was.twigs, was.finger.place.twig.number, was.finger.place.at)
}

// The finger is lifted, and this index is between two chunks or at an end.
spec fn Tree.is_open_at(self, seam: Int) -> Bool {
  @is_valid()
    and not @others.has_finger
    and 0 <= seam <= @size
    and (seam == @size or is_cut_at(@twigs.spans, seam))
}

// Only a lone chunk may be narrow, so that goes for one that's added, and for one that's there.
spec fn can_add(size: Int, width: Int) -> Bool {
  width > 0 and (size == 0 or min(size, width) >= chunk_width / 2)
}

// A twig has lost the chunk at this place, but not yet its positions.
spec fn is_detached<T: Owned>(twigs: Pool<List<T>>, was: Pool<List<T>>, place: Place) -> Bool {
  twig = place.twig.number
  span = was.span(twig)
  if twig >= twigs.spans.size or place.at >= span.count() { return false }
  if span.count() == 1 {
    return twigs.span(twig) == span and twigs.child(twig, 0).is_empty()
  }

  twigs.span(twig).cuts == span.cuts.without(max(place.at, 1)) and every at in 0..span.count() - 1 {
    identical(twigs.child(twig, at), was.child(twig, at + Int(at >= place.at)))
  }
}
