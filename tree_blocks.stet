// A tree's block edits. One that fits in a chunk is done there, as a single edit is. Any other
// takes chunks out of the tree and puts chunks in, whole, so that only the items at its two ends
// move more than once.
//
// A seam is an index that's between two chunks, or at an end. Each function adds to the cost beside
// the statements that move items.

part of tree

import ./moves { no_moves }
import ./order { is_cut, is_overwrite, is_paste }
import ./outline { chunk_is_between_cuts, counts_keep_balance }
import ./overflow { grown }
import ./regrouping { twig_keeps_links }
import ./tree_limits { max_chunk_moves, max_extra_moves }

// Swaps a block's items with those from `start` on.
internal fn Tree.overwrite(edit self, start: Size, edit block: [T], edit cost: Cost) {
  spec items = old @items()

  proved require @is_valid() and start + block.size <= @size
  claim never panics except [overflowed]
  claim @is_valid() and @size == old @size
  claim is_overwrite(items, start, old block, block, @items())
  claim cost.moves == old cost.moves + block.size

  var done = 0
  while done < block.size {
    decreases block.size - done
    invariant is_overwrite(items, start, (old block)[..done], block[..done], @items())
    invariant identical(block[done..], (old block)[done..]) and cost.moves == old cost.moves + done

    @reach(start + done, edit cost)
    count = min(block.size - done, @finger.place.start + @finger.size - start - done)
    @overwrite_in_chunk(start + done, edit block[done..done + count])
    cost.add_moves(count)
    done += count
  }
}

internal fn Tree.insert_all(edit self, index: Size, take block: List<T>, edit cost: Cost) {
  spec width = old block.size

  proved require @is_valid() and index <= @size and block.size > 0
  claim never panics except [overflowed, "deep recursion"]
  claim @is_valid() and is_paste(old @items(), index, old block, @items())
  claim @size == old @size + width
    and width <= cost.moves - old cost.moves <= width + max_chunk_moves

  if @size == 0 {
    @lift_finger()
    @add_with_block(0, [], 0, block, edit cost)
    return
  }

  @reach(min(index, @size - 1), edit cost)
  seam = @finger.place.start
  if @finger.size + block.size <= 2 * chunk_width {
    @insert_in_chunk(index, block, edit cost)
    return
  }

  @lift_finger()
  proof place_is_sound(self, @finger.place)
  chunk = @take_chunk(seam, edit cost)
  @add_with_block(seam, chunk, index - seam, block, edit cost)
}

internal fn Tree.remove_range(edit self, start: Size, end: Size, edit cost: Cost) -> List<T> {
  proved require @is_valid() and start < end <= @size
  claim never panics except [overflowed, "deep recursion"]
  claim @is_valid() and is_cut(old @items(), start, end, result, @items())
  claim @size == old @size - (end - start)
  claim 0 <= cost.moves - old cost.moves - (end - start) <= max_extra_moves

  @reach(start, edit cost)
  seam = @finger.place.start
  if end <= seam + @finger.size and end - start < @finger.size {
    return @remove_in_chunk(start, end, edit cost)
  }

  @lift_finger()
  proof place_is_sound(self, @finger.place)
  (removed, kept) = @take_chunks(seam, start, end, edit cost)
  if kept.size >= chunk_width / 2 {
    @add_chunks(seam, kept, edit cost)
  } else if not kept.is_empty() {
    @insert_all(seam, kept, edit cost)
  }

  removed
}

// Puts the finger on an item's chunk. That counts as a search, unless this edit has just made it.
fn Tree.reach(edit self, index: Size, edit cost: Cost) {
  proved require @is_valid() and index < @size
  claim never panics except [overflowed]
  claim @has_found(index) and identical(@items(), old @items()) and @size == old @size
  claim cost.moves == old cost.moves

  is_counted = cost.lookups > 0 and @has_finger_on(index)
  lookups = @find(index)
  if not is_counted { cost.add_lookups(lookups) }
}

fn Tree.overwrite_in_chunk(edit self, start: Size, edit block: [T]) {
  proved require @has_found(start) and start + block.size <= @finger.place.start + @finger.size
  claim never panics
  claim @is_valid() and is_overwrite(old @items(), start, old block, block, @items())

  var untallied = no_moves()
  (place, offset) = (@finger.place, start - @finger.place.start)
  array.swap_rows(edit @chunk(place)[offset..offset + block.size], edit block, edit untallied)
}

fn Tree.insert_in_chunk(edit self, index: Size, take block: List<T>, edit cost: Cost) {
  spec width = old block.size

  proved require @has_found(min(index, @size - 1)) and index <= @size
  proved require @finger.size + block.size <= 2 * chunk_width
  claim never panics except [overflowed, "deep recursion"]
  claim @is_valid() and is_paste(old @items(), index, old block, @items())
  claim @size == old @size + width
    and width <= cost.moves - old cost.moves <= width + max_chunk_moves

  proof finger_is_sound(self, min(index, @size - 1))
  var untallied = no_moves()
  (place, offset) = (@finger.place, index - @finger.place.start)
  cost.add_moves(@finger.size - offset + block.size)
  array.insert_all(edit @chunk(place), offset, block, edit untallied)
  @refit_finger(proof_only(old self), edit cost)
}

fn Tree.remove_in_chunk(edit self, start: Size, end: Size, edit cost: Cost) -> List<T> {
  proved require @has_found(start) and start < end <= @finger.place.start + @finger.size
  proved require end - start < @finger.size
  claim never panics except [overflowed, "deep recursion"]
  claim @is_valid() and is_cut(old @items(), start, end, result, @items())
  claim @size == old @size - (end - start)
    and 0 <= cost.moves - old cost.moves - (end - start) <= max_chunk_moves

  var untallied = no_moves()
  place = @finger.place
  cost.add_moves(place.start + @finger.size - start)
  removed =
    array.remove_range(edit @chunk(place), start - place.start, end - place.start, edit untallied)
  @refit_finger(proof_only(old self), edit cost)
  removed
}

// Notes the new size of the finger's chunk, and mends it if it needs that.
fn Tree.refit_finger(edit self, was: ProofOnly<Tree<T>>, edit cost: Cost) {
  proved require was.has_found(was.finger.place.start) and @differs_only_in_finger_chunk(was)
  proved require 0 < @finger_chunk().size <= 2 * chunk_width
  claim never panics except [overflowed, "deep recursion"]
  claim @is_valid() and identical(@items(), old @items())
  claim @size == old @size + old @finger_chunk().size - old @finger.size
  claim 0 <= cost.moves - old cost.moves <= max_mend_moves

  proof finger_is_sound(was, was.finger.place.start)
  width = @chunk(@finger.place).size
  @size = grown(@size - @finger.size, width)
  @finger.growth = Change(@finger.growth + (width - @finger.size))
  @finger.size = u8(width)
  proof edit_keeps_others(@others, @twigs, was.twigs, @known_size())
  if width == 2 * chunk_width or width < min(chunk_width / 2, @size) { cost.add_moves(@mend()) }
}

// Takes out every chunk that has some of a range, from the seam before it on. Returns the range's
// items, and the others.
fn Tree.take_chunks(
  edit self,
  seam: Size,
  start: Size,
  end: Size,
  edit cost: Cost,
) -> (List<T>, List<T>) {
  spec items = old @items()

  proved require @is_open_at(seam) and seam <= start < end <= @size
  proved require @has_place(@finger.place) and @finger.place.start == seam
  proved require start < seam + @known_width(@finger.place) <= end
  claim never panics except [overflowed, "deep recursion"]
  claim @is_open_at(seam) and (@size == 0 or @size >= chunk_width / 2)
  claim is_part(result.0, items, start, end) and result.1.size < 4 * chunk_width
  claim @size == old @size - (end - start) - result.1.size and @items().size == @size
  claim is_paste(@items(), seam, result.1, items[..start] + items[end..])
  claim 0 <= cost.moves - old cost.moves - (end - start) < 4 * chunk_width

  var kept = @take_chunk(seam, edit cost)
  var removed = kept.split_off(start - seam)
  cost.add_moves(removed.size)
  removed.reserve_exact(end - start - removed.size)
  while removed.size < end - start {
    spec reached = old @size - @size + seam

    decreases end - start - removed.size
    invariant start <= reached <= items.size
      and identical(@items(), items[..seam] + items[reached..])
    invariant is_part(removed, items, start, min(reached, end)) and reached < end + 2 * chunk_width
    invariant identical(kept, items[seam..start] + items[end..max(reached, end)])
    invariant cost.moves == old cost.moves + removed.size + 2 * max(reached - end, 0)

    var chunk = @take_chunk(seam, edit cost)
    if chunk.size > end - start - removed.size {
      rest = chunk.split_off(end - start - removed.size)
      cost.add_moves(2 * rest.size)
      kept.reserve_exact(rest.size)
      kept.append(rest)
    }

    cost.add_moves(chunk.size)
    removed.append(chunk)
  }

  (removed, kept)
}

// Puts a chunk back at a seam, with a block inside it. Most of a long block goes straight into
// chunks of its own.
fn Tree.add_with_block(
  edit self,
  seam: Size,
  take chunk: List<T>,
  offset: Size,
  take block: List<T>,
  edit cost: Cost,
) {
  spec width = old block.size

  proved require @is_open_at(seam) and offset <= chunk.size < 2 * chunk_width
  proved require can_add(@size, chunk.size + block.size)
  claim never panics except [overflowed, "deep recursion"]
  claim @is_valid() and @size == old @size + old chunk.size + width
  claim is_paste(
    old @items(),
    seam,
    (old chunk)[..offset] + old block + (old chunk)[offset..],
    @items(),
  )
  claim width <= cost.moves - old cost.moves <= width + max_chunk_moves

  if block.size >= 2 * chunk_width {
    var last = block.split_off(block.size - chunk_width)
    rest = chunk.split_off(offset)
    cost.add_moves(last.size + 2 * rest.size)
    last.reserve_exact(rest.size)
    last.append(rest)
    @add_chunks(seam, last, edit cost)
    @add_later_chunks(seam, edit block, edit cost)
  }

  var untallied = no_moves()
  cost.add_moves(chunk.size - offset + block.size)
  array.insert_all(edit chunk, offset, block, edit untallied)
  @add_chunks(seam, chunk, edit cost)
}

fn Tree.add_chunks(edit self, seam: Size, take items: List<T>, edit cost: Cost) {
  proved require @is_open_at(seam) and can_add(@size, items.size)
  claim never panics except [overflowed, "deep recursion"]
  claim @is_open_at(seam) and is_paste(old @items(), seam, old items, @items())
  claim @size == old @size + old items.size
  claim 0 <= cost.moves - old cost.moves <= max(old items.size - chunk_width, 0)

  @add_later_chunks(seam, edit items, edit cost)
  @add_chunk(seam, items, edit cost)
}

// Cuts chunks from the end of some items and adds them at a seam, until the rest would fit in one.
fn Tree.add_later_chunks(edit self, seam: Size, edit items: List<T>, edit cost: Cost) {
  spec all = old items

  proved require @is_open_at(seam) and can_add(@size, chunk_width)
  claim never panics except [overflowed, "deep recursion"]
  claim min(all.size, chunk_width) <= items.size < 2 * chunk_width
    and is_part(items, all, 0, items.size)
  claim @is_open_at(seam) and is_paste(old @items(), seam, all[items.size..], @items())
  claim @size == old @size + all.size - items.size and can_add(@size, chunk_width)
  claim cost.moves == old cost.moves + all.size - items.size

  while items.size >= 2 * chunk_width {
    decreases items.size

    // Each chunk goes in before the last one, so the seam stays where it is.
    invariant @is_open_at(seam) and is_paste(old @items(), seam, all[items.size..], @items())

    // The prover can find these, but then takes longer in every program that imports the package.
    invariant min(all.size, chunk_width) <= items.size and is_part(items, all, 0, items.size)
    invariant @size == old @size + all.size - items.size and can_add(@size, chunk_width)
    invariant cost.moves == old cost.moves + all.size - items.size

    cost.add_moves(chunk_width)
    @add_chunk(seam, items.split_off(items.size - chunk_width), edit cost)
  }
}

// The chunk joins the twig of the one before the seam, or else of the first.
fn Tree.add_chunk(edit self, seam: Size, take chunk: List<T>, edit cost: Cost) {
  proved require @is_open_at(seam) and can_add(@size, chunk.size) and chunk.size < 2 * chunk_width
  claim never panics except [overflowed, "deep recursion"]
  claim @is_open_at(seam) and is_paste(old @items(), seam, old chunk, @items())
  claim @size == old @size + old chunk.size and cost.moves == old cost.moves

  proof is_lifted(self)
  spec items = @others.before[..seam] + chunk + @others.before[seam..]
  (index, width) = (max(seam - 1, 0), chunk.size)
  place = @search_and_resize(index, Change(width), proof_only(-1))
  cost.add_lookups(place.lookups)
  spec (resized, twig) = (@outline(), place.twig.number)
  proof place_is_sound(old self, place)
  attach(edit @twigs, place, seam, chunk, proof_only(old @twigs), @others)

  @size = grown(@size, width)
  @finger = Finger { place }
  @others = proof_only(Others { before: items })
  proof twig_keeps_links(@outline(), resized, twig)
  proof twig_edit_keeps_chunks(@twigs, old self, twig, index, items)
  proof chunk_is_between_cuts(@outline(), twig, place.at + Int(seam > 0))
  @mend_nodes()
}

// Takes out the chunk that starts at a seam.
fn Tree.take_chunk(edit self, seam: Size, edit cost: Cost) -> List<T> {
  proved require @is_open_at(seam) and seam < @size
  claim never panics except [overflowed, "deep recursion"]
  claim @is_open_at(seam) and is_cut(old @items(), seam, seam + result.size, result, @items())
  claim 0 < result.size < 2 * chunk_width
  claim if (old self).has_place(old @finger.place) and old @finger.place.start == seam {
    result.size == (old self).known_width(old @finger.place)
  }

  claim @size == old @size - result.size and (@size == 0 or @size >= chunk_width / 2)
  claim cost.moves == old cost.moves

  proof is_lifted(self)
  place = @search(seam)
  cost.add_lookups(place.lookups)
  spec twig = place.twig.number
  proof place_is_sound(self, place)
  proof chunks_are_apart(@outline(), twig, place.at)
  prove place.start == seam
  chunk = detach(edit @twigs, place)
  spec items = @others.before[..seam] + @others.before[seam + chunk.size..]
  spec (detached, twigs) = (@outline(), @twigs)
  proof twig_keeps_links(detached, old @outline(), twig)

  // Its positions have gone to a neighbor.
  index = seam - Int(place.at > 0)
  neighbor = @search_and_resize(index, Change(-chunk.size), proof_only(-1))
  @size -= chunk.size
  @finger = Finger { place: neighbor }
  @others = proof_only(Others { before: items })
  proof counts_keep_balance(@outline(), detached, twig)
  prove neighbor.twig == place.twig
  proof detaching_keeps_chunks(@twigs, twigs, old @twigs, place, old @others.before, items)
  proof twig_edit_keeps_chunks(@twigs, old self, twig, index, items)
  proof chunk_is_between_cuts(@outline(), twig, max(place.at - 1, 0))
  @mend_nodes()
  chunk
}

// Adds a chunk to a twig, in the positions that the chunk at `place` has just gained.
fn attach<T: Owned>(
  edit twigs: Pool<List<T>>,
  place: Place,
  seam: Size,
  take chunk: List<T>,
  was: ProofOnly<Pool<List<T>>>,
  others: ProofOnly<Others<T>>,
) {
  spec items = others.before
  spec twig = place.twig.number
  spec span = was.span(twig)

  proved require place.at < span.count() < lanes and span.cuts[place.at] == place.start
  proved require has_chunks_of(was, twig, items, -1) and span.end() <= items.size + 1
  proved require if seam == 0 {
    place.at == 0 and place.start == 0
  } else {
    place.start < seam and seam == min(span.cuts[place.at + 1], items.size)
  }

  proved require twigs.has_children_of(was)
    and twigs.span(twig).is_moved_from(span, max(seam - 1, 0), chunk.size)
  proved require can_add(items.size, chunk.size) and chunk.size < 2 * chunk_width
  claim never panics
  claim twigs.differs_only_at(old twigs, twig, twig) and twigs.has_bounds_of(old twigs, twig)
  claim has_chunks_of(twigs, twig, items[..seam] + old chunk + items[seam..], -1)
  claim place.at + Int(seam > 0) < twigs.span(twig).count()
    and twigs.span(twig).cuts[place.at + Int(seam > 0)] == seam

  if seam > 0 {
    start = twigs.start_of(place.twig, place.at) + (seam - place.start)
    twigs.insert(place.twig, place.at + 1, start, chunk)
    return
  }

  width = chunk.size
  first = replace(edit twigs.child_of(place.twig, 0), chunk)
  if not first.is_empty() { twigs.insert(place.twig, 1, width, first) }
}

// Removes a chunk from its twig, and leaves its positions to a neighbor. A lone chunk leaves an
// empty one.
fn detach<T: Owned>(edit twigs: Pool<List<T>>, place: Place) -> List<T> {
  spec twig = place.twig.number
  spec span = (old twigs).span(twig)

  proved require place.at < span.count()
  claim never panics
  claim twigs.differs_only_at(old twigs, twig, twig) and twigs.has_bounds_of(old twigs, twig)
  claim identical(result, (old twigs).child(twig, place.at))
  claim is_detached(twigs, old twigs, place)

  if place.at > 0 { return twigs.remove(place.twig, place.at) }
  second = if twigs.at(place.twig).count > 1 { twigs.remove(place.twig, 1) } else { [] }
  replace(edit twigs.child_of(place.twig, 0), second)
}
