// Cuts items into the chunks of a newly built tree, and puts a tree's chunks back together.

import ./new_tree { chunk_end, chunk_width }

// The last chunk takes the remainder too, so only a lone chunk can be narrow.
pub fn from_list<T: Owned>(take items: List<T>) -> List<List<T>> {
  var chunks = List<List<T>>()
  for at in reverse 0..max(items.size / chunk_width, 1) {
    chunks.push(items.split_off(at * chunk_width))
  }

  chunks.reverse()
  chunks
}

// `take_item` is called once for each index, in order.
pub inline fn filled_by<T: Owned>(size: Size, take_item: fn(Size) -> T) -> List<List<T>> {
  List.filled_by(max(size / chunk_width, 1), at => {
    start = at * chunk_width
    List.filled_by(chunk_end(size, start) - start, offset => take_item(start + offset))
  })
}

pub fn into_list<T: Owned>(take chunks: List<List<T>>) -> List<T> {
  var items = List<T>()
  items.reserve(chunks.sum(chunk => chunk.size))
  for chunk in take chunks { items.append(chunk) }
  items
}
