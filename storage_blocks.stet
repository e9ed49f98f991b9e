// A storage's block edits. Only a tree adds to the cost, and it counts the block's own moves too.

part of storage

import ./estimates { Splice }
import ./order { is_cut, is_overwrite, is_part, is_paste }

// Overwrites as much of a range as it can, and then inserts or removes the rest. Returns the old
// items.
internal fn Storage.replace_range(
  edit self,
  start: Size,
  end: Size,
  take block: List<T>,
  edit moved: Moved,
) -> (List<T>, Cost) {
  spec splice = Splice { start, end, added: old block.size }

  proved require @is_valid() and start <= end <= @length()
  claim never panics except [overflowed, "deep recursion"]
  claim @layout() == old @layout()
  claim @has_any_gap_at(if splice.added == end - start { old @gap() } else { start + splice.added })
  claim @is_valid() and is_part(result.0, old @items(), start, end)
  claim identical(@items(), (old @items())[..start] + old block + (old @items())[end..])
  claim (old self).allows_moves(splice, moved.items - old moved.items, result.1.moves)

  var cost = Cost {}
  if start == end {
    if not block.is_empty() { @insert_all(end, block, edit cost, edit moved) }
    return ([], cost)
  }

  if block.is_empty() {
    removed = @remove_range(start, end, edit cost, edit moved)
    return (removed, cost)
  }

  // The old items take the new ones' places in the block.
  rest = block.split_off(min(end - start, block.size))
  @overwrite(start, edit block, edit cost, edit moved)
  if not rest.is_empty() {
    @insert_all(end, rest, edit cost, edit moved)
    block.shrink_to_fit()
  } else if start + block.size < end {
    removed = @remove_range(start + block.size, end, edit cost, edit moved)
    block.append(removed)
  }

  (block, cost)
}

// Swaps a block's items with those from `start` on.
fn Storage.overwrite(edit self, start: Size, edit block: [T], edit cost: Cost, edit moved: Moved) {
  proved require @is_valid() and start + block.size <= @length()
  claim never panics except [overflowed]
  claim @layout() == old @layout() and @gap() == old @gap()
  claim @is_valid() and is_overwrite(old @items(), start, old block, block, @items())
  claim moved.items == old moved.items + block.size
  claim self is not :tree(_) or cost.moves == old cost.moves + block.size

  match edit self {
    :array(items) => array.swap_rows(edit items[start..start + block.size], edit block, edit moved)
    :ring(ring) => ring.overwrite(start, edit block, edit moved)
    :gap_buffer(buffer) => buffer.overwrite(start, edit block, edit moved)
    :two_stacks(stacks) => stacks.overwrite(start, edit block, edit moved)
    :tree(tree) => {
      tree.overwrite(start, edit block, edit cost)
      count_moves(edit moved, block.size)
    }
  }
}

fn Storage.insert_all(
  edit self,
  index: Size,
  take block: List<T>,
  edit cost: Cost,
  edit moved: Moved,
) {
  spec splice = Splice { start: index, end: index, added: old block.size }

  proved require @is_valid() and index <= @length() and block.size > 0
  claim never panics except [overflowed, "deep recursion"]
  claim @layout() == old @layout() and @has_any_gap_at(index + splice.added)
  claim @is_valid() and is_paste(old @items(), index, old block, @items())
  claim (old self).allows_moves(splice, moved.items - old moved.items, cost.moves - old cost.moves)

  @make_room(block.size)
  match edit self {
    :array(items) => array.insert_all(edit items, index, block, edit moved)
    :ring(ring) => ring.insert_all(index, block, edit moved)
    :gap_buffer(buffer) => buffer.insert_all(index, block, edit moved)
    :two_stacks(stacks) => stacks.insert_all(index, block, edit moved)
    :tree(tree) => {
      before = cost.moves
      tree.insert_all(index, block, edit cost)
      count_moves(edit moved, cost.moves - before)
    }
  }
}

fn Storage.remove_range(
  edit self,
  start: Size,
  end: Size,
  edit cost: Cost,
  edit moved: Moved,
) -> List<T> {
  spec splice = Splice { start, end, added: 0 }

  proved require @is_valid() and start < end <= @length()
  claim never panics except [overflowed, "deep recursion"]
  claim @layout() == old @layout() and @has_any_gap_at(start)
  claim @is_valid() and is_cut(old @items(), start, end, result, @items())
  claim (old self).allows_moves(splice, moved.items - old moved.items, cost.moves - old cost.moves)

  match edit self {
    :array(items) => array.remove_range(edit items, start, end, edit moved)
    :ring(ring) => ring.remove_range(start, end, edit moved)
    :gap_buffer(buffer) => buffer.remove_range(start, end, edit moved)
    :two_stacks(stacks) => stacks.remove_range(start, end, edit moved)
    :tree(tree) => {
      before = cost.moves
      removed = tree.remove_range(start, end, edit cost)
      count_moves(edit moved, cost.moves - before)
      removed
    }
  }
}
