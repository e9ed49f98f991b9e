// Claims that no one method can make. `get` lends a place, so it can't have any of its own.

import ./tuninglist { Layout, TuningList }

pub fn read_through_get(edit list: TuningList<Int>, index: Int) -> Int? {
  claim result == (old list).items().get(index)
  claim list.items() == (old list).items()
  claim list.follows_from(old list)
  claim list.is_prompt_since(old list)
  claim if result is none {
    identical(list, old list)
  } else {
    list.has_counted(old list, :get, index)
  }

  list.get(index)
}

pub fn write_through_get(edit list: TuningList<Int>, index: Int, new_item: Int) {
  require 0 <= index < list.size()
  claim list.items() == (old list).items().with_item_at(index, new_item)
  claim list.has_counted(old list, :get, index)

  if edit list.get(index) is some(item) { item = new_item }
}

// Every call leaves the list prompt. This says what that means for the numbers that a user reads.
pub proof fn leaves_no_switch_due(earlier: TuningList<Int>, list: TuningList<Int>, layout: Layout) {
  require list.is_prompt_since(earlier)
  claim if list.costs().operations != earlier.costs().operations and not list.is_locked() {
    list.savings(layout).amount() <= list.conversion_cost(layout)
  }
}
