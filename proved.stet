// `get` lends a place, so it can't have claims of its own. They're made here instead.

import ./tuninglist { TuningList }

pub fn read_through_get(edit list: TuningList<Int>, index: Int) -> Int? {
  tested claim result == (old list).items().get(index)
  tested claim list.items() == (old list).items()
  claim list.follows_from(old list)
  claim list.is_prompt_since(old list)

  list.get(index)
}

pub fn write_through_get(edit list: TuningList<Int>, index: Int, new_item: Int) {
  require 0 <= index < list.size()
  tested claim list.items() == (old list).items().with_item_at(index, new_item)

  if edit list.get(index) is some(item) { item = new_item }
}
