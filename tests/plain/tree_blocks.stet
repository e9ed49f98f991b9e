// A block edit that doesn't fit in one chunk takes whole chunks out, and puts whole chunks in.
// `latest` is the chunk that the edit last searched for.

part of tree

pub fn Tree.reach(self, index: Size, edit latest: Size?, edit cost: Cost) -> Slot {
  var search = Cost {}
  (id, offset) = @root.find(index, edit search)
  if latest != id { cost.lookups += search.lookups }
  latest = id
  Slot { chunk: id, offset }
}

pub fn Tree.insert_all(
  edit self,
  index: Size,
  take block: List<T>,
  take latest: Size?,
  edit cost: Cost,
) {
  slot = @reach(index, edit latest, edit cost)
  seam = index - slot.offset
  if @size() > 0 and @chunks.lists[slot.chunk].size + block.size <= 2 * chunk_width {
    paste(edit @chunks.lists[slot.chunk], slot.offset, block, edit cost)
    @refit(seam, edit cost)
    return
  }

  var chunk = @take_chunk(seam, edit cost)
  if block.size >= 2 * chunk_width {
    var last = split(edit block, block.size - chunk_width, edit cost)
    rest = split(edit chunk, slot.offset, edit cost)
    paste(edit last, last.size, rest, edit cost)
    @add_chunks(seam, last, edit cost)
    @add_later_chunks(seam, edit block, edit cost)
  }

  paste(edit chunk, slot.offset, block, edit cost)
  @add_chunks(seam, chunk, edit cost)
}

pub fn Tree.remove_range(
  edit self,
  start: Size,
  end: Size,
  take latest: Size?,
  edit cost: Cost,
) -> List<T> {
  slot = @reach(start, edit latest, edit cost)
  (seam, count, width) = (start - slot.offset, end - start, @chunks.lists[slot.chunk].size)
  if count < width and slot.offset + count <= width {
    cost.moves += width - slot.offset
    removed = cut(edit @chunks.lists[slot.chunk], slot.offset, slot.offset + count)
    @refit(seam, edit cost)
    return removed
  }

  var kept = @take_chunk(seam, edit cost)
  var removed = split(edit kept, slot.offset, edit cost)
  while removed.size < count {
    var chunk = @take_chunk(seam, edit cost)
    rest = split(edit chunk, min(count - removed.size, chunk.size), edit cost)
    paste(edit kept, kept.size, rest, edit cost)
    paste(edit removed, removed.size, chunk, edit cost)
  }

  if kept.size >= chunk_width / 2 {
    @add_chunks(seam, kept, edit cost)
  } else if kept.size > 0 {
    @insert_all(seam, kept, none, edit cost)
  }

  removed
}

pub fn cut<T: Owned>(edit items: List<T>, start: Size, end: Size) -> List<T> {
  later = items.split_off(end)
  removed = items.split_off(start)
  items.append(later)
  removed
}

fn split<T: Owned>(edit items: List<T>, at: Size, edit cost: Cost) -> List<T> {
  cost.moves += items.size - at
  items.split_off(at)
}

fn paste<T: Owned>(edit items: List<T>, at: Size, take more: List<T>, edit cost: Cost) {
  cost.moves += items.size - at + more.size
  items.replace_range(at, at, more)
}

fn Tree.add_chunks(edit self, seam: Size, take items: List<T>, edit cost: Cost) {
  @add_later_chunks(seam, edit items, edit cost)
  @add_chunk(seam, items, edit cost)
}

fn Tree.add_later_chunks(edit self, seam: Size, edit items: List<T>, edit cost: Cost) {
  while items.size >= 2 * chunk_width {
    chunk = split(edit items, items.size - chunk_width, edit cost)
    @add_chunk(seam, chunk, edit cost)
  }
}

// What happens to the chunk that a search ends at.
type Change = refit | add_before(Node) | add_after(Node) | remove

fn Tree.refit(edit self, seam: Size, edit cost: Cost) { @change_at(seam, :refit, edit cost) }

fn Tree.add_chunk(edit self, seam: Size, take items: List<T>, edit cost: Cost) {
  index = max(seam - 1, 0)
  (id, _) = @root.find(index, edit cost)
  if @size() == 0 {
    @chunks.lists[id] = items
    @refit(0, edit cost)
  } else {
    leaf = @chunks.add(items)
    @change_at(index, if seam == 0 { :add_before(leaf) } else { :add_after(leaf) }, edit cost)
  }
}

fn Tree.take_chunk(edit self, seam: Size, edit cost: Cost) -> List<T> {
  (id, _) = @root.find(seam, edit cost)
  items = @chunks.lists[id].take()
  @change_at(seam, if items.size == @size() { :refit } else { :remove }, edit cost)
  items
}

fn Tree.change_at(edit self, index: Size, change: Change, edit cost: Cost) {
  if @root.content is :chunk(id) {
    @root.size = @chunks.lists[id].size
    if change is not :refit { @root = Node.branch([@root]) }
  }

  @root.change_at(edit @chunks, index, change, edit cost)
  @mend_root(edit cost)
}

fn Node.change_at<T: Owned>(
  edit self,
  edit chunks: Chunks<T>,
  index: Size,
  change: Change,
  edit cost: Cost,
) {
  :branch(children) = edit @content else return
  var counted_already = Cost {}
  (at, offset) = find_child(children, index, edit counted_already)
  if children[at].content is :chunk(id) {
    match change {
      :refit => children[at].size = chunks.lists[id].size
      :add_before(leaf) => children.insert(at, copy leaf)
      :add_after(leaf) => children.insert(at + 1, copy leaf)
      :remove => {
        _ = chunks.remove(id)
        children.remove(at)
      }
    }
  } else {
    children[at].change_at(edit chunks, offset, change, edit cost)
  }

  if at < children.size and children[at].is_sparse() {
    join_if_sparse(edit children, at, edit chunks, edit cost)
  } else if at < children.size {
    split_if_overfull(edit children, at, edit chunks, edit cost)
  }

  @size = children.sum(child => child.size)
}
