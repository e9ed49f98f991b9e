// Takes a list of a million items through every layout. Its edits would take minutes if it stayed
// in the wrong one.

import random
import tuninglist { Layout, TuningList }

const size = 1_000_000

fn main() {
  var list = TuningList<Int>.new(), rng = random.new(1)

  for item in reverse 0..size { list.push_front(item) }
  check(list, :ring)

  for index in 0..size { take_out_and_put_back(edit list, index) }
  check(list, :gap_buffer)

  for _ in 0..size { take_out_and_put_back(edit list, rng.below(size)) }
  check(list, :tree)

  for index in 0..size {
    if list.get(index) != index { panic("`get` returned the wrong item at {index}") }
  }

  check(list, :array)
}

fn take_out_and_put_back(edit list: TuningList<Int>, index: Int) {
  item = list.remove(index)
  list.insert(index, item)
}

fn check(list: TuningList<Int>, layout: Layout) {
  if list.layout() != layout {
    panic("the list is a {list.layout().title}, not a {layout.title}")
  }

  if list.to_list() != List.filled_by(size, index => index) { panic("the items have changed") }

  costs = list.costs()
  if costs.spent.total() + costs.switching > 50 * costs.operations {
    panic("the average operation cost more than 50")
  }
}
