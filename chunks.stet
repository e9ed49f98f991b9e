// Cuts items into the chunks of a newly built tree.

import ./moves { Moved, count_moves }
import ./new_tree { chunk_width }
import ./order { is_part }
import ./pool { Child, cut_at }

// The last chunk takes the remainder too, so only a lone chunk can be narrow.
pub spec fn are_cut_from<T: Owned>(chunks: [Child<List<T>>], items: List<T>) -> Bool {
  chunks.size == max(items.size / chunk_width, 1) and every at, chunk in chunks {
    chunk.start == at * chunk_width
      and is_part(chunk.value, items, chunk.start, cut_at(chunks, at + 1, items.size))
  }
}

pub fn from_list<T: Owned>(take items: List<T>, edit moved: Moved) -> List<Child<List<T>>> {
  spec all = old items

  claim never panics
  claim are_cut_from(result, all) and moved.items == old moved.items + all.size

  count = max(items.size / chunk_width, 1)
  var chunks = List<Child<List<T>>>()
  for next in reverse 0..count {
    invariant chunks.size == count - next

    // The chunks are cut from the end, so the items before them are left.
    invariant identical(items, all[..if next == count { all.size } else { next * chunk_width }])
    invariant every at, chunk in chunks {
      end = if at == 0 { all.size } else { chunk.start + chunk_width }
      chunk.start == (count - 1 - at) * chunk_width and is_part(chunk.value, all, chunk.start, end)
    }

    start = next * chunk_width
    count_moves(edit moved, items.size - start)
    chunks.push(Child { start, value: items.split_off(start) })
  }

  chunks.reverse()
  chunks
}
