// Cuts items into the chunks of a newly built tree, and puts a tree's chunks back together.

import ./new_tree { chunk_end, chunk_width }

// The last chunk takes the remainder too, so only a lone chunk can be narrow.
pub fn from_list<T: Owned>(take items: List<T>) -> List<List<T>> {
  var chunks = List<List<T>>()
  for at in reverse 0..max(items.size / chunk_width, 1) {
    chunks.push(items.split_off(at * chunk_width))
  }

  chunks.reverse()
  chunks
}

pub fn into_list<T: Owned>(take chunks: List<List<T>>) -> List<T> {
  var items = List<T>()
  items.reserve(chunks.sum(chunk => chunk.size))
  for chunk in take chunks { items.append(chunk) }
  items
}
