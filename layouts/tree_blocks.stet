// A tree's block edits. One that fits in a chunk is done there, as a single edit is. Any other
// takes chunks out of the tree and puts chunks in, whole, so that only the items at its two ends
// move more than once.
//
// A seam is an index that's between two chunks, or at an end. Each function adds to the cost beside
// the statements that move items.

part of tree

// No block edit makes more moves than this, besides its own.
pub const max_extra_moves = 1000

// Swaps a block's items with those from `start` on.
pub fn Tree.overwrite(edit self, start: Size, edit block: [T], edit cost: BlockCost) {
  spec items = old @items()

  proved require @is_valid() and start + block.size <= @size
  claim never panics except [overflowed]
  claim @is_valid() and @size == old @size
  claim is_overwrite(items, start, old block, block, @items())
  claim cost.moves == old cost.moves + block.size

  var done = 0
  while done < block.size {
    decreases block.size - done
    invariant 0 <= done <= block.size and @is_valid() and @size == old @size
    invariant is_overwrite(items, start, (old block)[..done], block[..done], @items())
    invariant identical(block[done..], (old block)[done..]) and cost.moves == old cost.moves + done

    @reach(start + done, edit cost)
    count = min(block.size - done, @finger.place.start + @finger.size - start - done)
    @overwrite_in_chunk(start + done, edit block[done..done + count])
    cost.add_moves(count)
    done += count
  }
}

pub fn Tree.insert_all(edit self, index: Size, take block: List<T>, edit cost: BlockCost) {
  spec width = old block.size

  proved require @is_valid() and index <= @size and block.size > 0
  claim never panics except [overflowed, "deep recursion"]
  claim @is_valid() and is_paste(old @items(), index, old block, @items())
  claim @size == old @size + width and width <= cost.moves - old cost.moves <= width + 512

  if @size == 0 {
    @lift_finger()
    @add_with_block(0, [], 0, block, edit cost)
    return
  }

  @reach(min(index, @size - 1), edit cost)
  seam = @finger.place.start
  if @finger.size + block.size <= 2 * chunk_width {
    @insert_in_chunk(index, block, edit cost)
    return
  }

  @lift_finger()
  chunk = @take_chunk(seam, edit cost)
  @add_with_block(seam, chunk, index - seam, block, edit cost)
}

pub fn Tree.remove_range(edit self, start: Size, end: Size, edit cost: BlockCost) -> List<T> {
  proved require @is_valid() and start < end <= @size
  claim never panics except [overflowed, "deep recursion"]
  claim @is_valid() and is_cut(old @items(), start, end, result, @items())
  claim @size == old @size - (end - start)
  claim 0 <= cost.moves - old cost.moves - (end - start) <= max_extra_moves

  @reach(start, edit cost)
  seam = @finger.place.start
  if end <= seam + @finger.size and end - start < @finger.size {
    return @remove_in_chunk(start, end, edit cost)
  }

  @lift_finger()
  (removed, kept) = @take_chunks(seam, start, end, edit cost)
  if kept.size >= chunk_width / 2 {
    @add_chunks(seam, kept, edit cost)
  } else if not kept.is_empty() {
    @insert_all(seam, kept, edit cost)
  }

  removed
}

// Puts the finger on an item's chunk. That counts as a search, unless this edit has just made it.
fn Tree.reach(edit self, index: Size, edit cost: BlockCost) {
  proved require @is_valid() and index < @size
  claim never panics except [overflowed]
  claim @has_found(index) and identical(@items(), old @items()) and @size == old @size
  claim cost.moves == old cost.moves

  is_counted = cost.lookups > 0 and @has_finger_on(index)
  lookups = @find(index)
  if not is_counted { cost.add_lookups(lookups) }
}

fn Tree.overwrite_in_chunk(edit self, start: Size, edit block: [T]) {
  proved require @has_found(start) and start + block.size <= @finger.place.start + @finger.size
  claim never panics
  claim @is_valid() and is_overwrite(old @items(), start, old block, block, @items())

  var untallied = no_moves()
  (place, offset) = (@finger.place, start - @finger.place.start)
  array.swap_rows(edit @chunk(place)[offset..offset + block.size], edit block, edit untallied)
  proof any_item_will_do(self, old self, start)
}

fn Tree.insert_in_chunk(edit self, index: Size, take block: List<T>, edit cost: BlockCost) {
  spec width = old block.size

  proved require @has_found(min(index, @size - 1)) and index <= @size
  proved require @finger.size + block.size <= 2 * chunk_width
  claim never panics except [overflowed, "deep recursion"]
  claim @is_valid() and is_paste(old @items(), index, old block, @items())
  claim @size == old @size + width and width <= cost.moves - old cost.moves <= width + 512

  var untallied = no_moves()
  (place, offset) = (@finger.place, index - @finger.place.start)
  cost.add_moves(@finger.size - offset + block.size)
  array.insert_all(edit @chunk(place), offset, block, edit untallied)
  @refit_finger(proof_only(old self), edit cost)
}

fn Tree.remove_in_chunk(edit self, start: Size, end: Size, edit cost: BlockCost) -> List<T> {
  proved require @has_found(start) and start < end <= @finger.place.start + @finger.size
  proved require end - start < @finger.size
  claim never panics except [overflowed, "deep recursion"]
  claim @is_valid() and is_cut(old @items(), start, end, result, @items())
  claim @size == old @size - (end - start)
    and 0 <= cost.moves - old cost.moves - (end - start) <= 512

  var untallied = no_moves()
  place = @finger.place
  cost.add_moves(place.start + @finger.size - start)
  removed =
    array.remove_range(edit @chunk(place), start - place.start, end - place.start, edit untallied)
  @refit_finger(proof_only(old self), edit cost)
  removed
}

// Notes the new size of the finger's chunk, and mends it if it needs that.
fn Tree.refit_finger(edit self, was: ProofOnly<Tree<T>>, edit cost: BlockCost) {
  proved require was.has_found(was.finger.place.start) and @differs_only_in_finger_chunk(was)
  proved require 0 < @finger_chunk().size <= 2 * chunk_width
  claim never panics except [overflowed, "deep recursion"]
  claim @is_valid() and identical(@items(), old @items())
  claim @size == old @size + old @finger_chunk().size - old @finger.size
  claim 0 <= cost.moves - old cost.moves <= 255

  width = @chunk(@finger.place).size
  @size = grown(@size - @finger.size, width)
  @finger.growth = Change(@finger.growth + (width - @finger.size))
  @finger.size = u8(width)
  proof edit_keeps_others(@others, @twigs, was.twigs, @known_size())
  if width == 2 * chunk_width or width < min(chunk_width / 2, @size) { cost.add_moves(@mend()) }
}

// Takes out every chunk that has some of a range, from the seam before it on. Returns the range's
// items, and the others.
fn Tree.take_chunks(
  edit self,
  seam: Size,
  start: Size,
  end: Size,
  edit cost: BlockCost,
) -> (List<T>, List<T>) {
  var kept = @take_chunk(seam, edit cost)
  var removed = kept.split_off(start - seam)
  cost.add_moves(removed.size)
  removed.reserve_exact(end - start - removed.size)
  while removed.size < end - start {
    var chunk = @take_chunk(seam, edit cost)
    if chunk.size > end - start - removed.size {
      rest = chunk.split_off(end - start - removed.size)
      cost.add_moves(2 * rest.size)
      kept.reserve_exact(rest.size)
      kept.append(rest)
    }

    cost.add_moves(chunk.size)
    removed.append(chunk)
  }

  (removed, kept)
}

// Puts a chunk back at a seam, with a block inside it. Most of a long block goes straight into
// chunks of its own.
fn Tree.add_with_block(
  edit self,
  seam: Size,
  take chunk: List<T>,
  offset: Size,
  take block: List<T>,
  edit cost: BlockCost,
) {
  if block.size >= 2 * chunk_width {
    var last = block.split_off(block.size - chunk_width)
    rest = chunk.split_off(offset)
    cost.add_moves(last.size + 2 * rest.size)
    last.reserve_exact(rest.size)
    last.append(rest)
    @add_chunks(seam, last, edit cost)
    @add_later_chunks(seam, edit block, edit cost)
  }

  var untallied = no_moves()
  cost.add_moves(chunk.size - offset + block.size)
  array.insert_all(edit chunk, offset, block, edit untallied)
  @add_chunks(seam, chunk, edit cost)
}

fn Tree.add_chunks(edit self, seam: Size, take items: List<T>, edit cost: BlockCost) {
  @add_later_chunks(seam, edit items, edit cost)
  @add_chunk(seam, items, edit cost)
}

// Cuts chunks from the end of some items and adds them at a seam, until the rest would fit in one.
fn Tree.add_later_chunks(edit self, seam: Size, edit items: List<T>, edit cost: BlockCost) {
  while items.size >= 2 * chunk_width {
    cost.add_moves(chunk_width)
    @add_chunk(seam, items.split_off(items.size - chunk_width), edit cost)
  }
}

// The chunk joins the twig of the one before the seam, or else of the first.
fn Tree.add_chunk(edit self, seam: Size, take chunk: List<T>, edit cost: BlockCost) {
  width = chunk.size
  place = @search_and_resize(max(seam - 1, 0), Change(width), proof_only(-1))
  cost.add_lookups(place.lookups)
  if seam > 0 {
    start = @twigs.start_of(place.twig, place.at) + seam - place.start
    @twigs.insert(place.twig, place.at + 1, start, chunk)
  } else {
    first = replace(edit @twigs.child_of(place.twig, 0), chunk)
    if @size > 0 { @twigs.insert(place.twig, 1, width, first) }
  }

  @size = grown(@size, width)
  @finger = Finger { place }
  @mend_nodes()
}

// Takes out the chunk that starts at a seam. A lone chunk leaves an empty one.
fn Tree.take_chunk(edit self, seam: Size, edit cost: BlockCost) -> List<T> {
  place = @search(seam)
  cost.add_lookups(place.lookups)
  chunk = if place.at > 0 {
    @twigs.remove(place.twig, place.at)
  } else {
    second = if @twigs.at(place.twig).count > 1 { @twigs.remove(place.twig, 1) } else { [] }
    replace(edit @twigs.child_of(place.twig, 0), second)
  }

  // Its positions have gone to a neighbor.
  neighbor = @search_and_resize(seam - Int(place.at > 0), Change(-chunk.size), proof_only(-1))
  @size -= chunk.size
  @finger = Finger { place: neighbor }
  @mend_nodes()
  chunk
}
