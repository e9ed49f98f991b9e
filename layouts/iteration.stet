// Goes through a layout's items in order.

import ./storage { Storage }

// In a tree, `chunk` is what's left of the current chunk, which saves a search for each item.
pub type Items<T: Owned> { storage: read Storage<T>, index: Size, chunk: [T] }

pub fn items_of<T: Owned>(stored: Storage<T>) -> Items<T> {
  Items { storage: stored, index: 0, chunk: [] }
}

pub Items<T> is Iterator {
  fn next(edit self) -> read T? {
    index = @index
    if index == @storage.size() { return none }
    @index += 1

    :tree(tree) = @storage else return some(@storage.peek(index))
    chunk = if @chunk.is_empty() { tree.chunk_from(index) } else { @chunk }
    @chunk = chunk[1..]
    some(chunk[0])
  }
}
