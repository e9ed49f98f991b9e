// Each pop makes a list cheaper to convert, so a switch can fall due while no savings rise.

import tuninglist { Layout, Tally, TuningList }
import ./helpers { history, numbers }

// It has 129 items, and a tree's savings end up at 260.
fn edited_list() -> TuningList<Int> {
  var list = numbers(131)
  list.insert(29, 7)
  for index in [41, 29, 15] { list.remove(index) }
  list
}

const edited_list_switch = "After 130 operations: flat array to chunked tree for a cost of 259, "
  + "because the last 130 operations would have cost 407 instead of 667."

fn pop_times(edit list: TuningList<Int>, count: Int) {
  for _ in 0..count { list.pop() }
}

test "popping until the cost of converting equals the savings isn't enough" {
  var list = edited_list()
  pop_times(edit list, 125)
  expect list.layout() == :array and list.to_list() == [0, 1, 2, 3]
  expect list.switches().is_empty()
  expect list.savings(:tree).amount() == 260 and list.conversion_cost(:tree) == 260
}

test "the pop that takes the cost of converting below the savings switches" {
  var list = edited_list()
  pop_times(edit list, 126)
  expect list.layout() == :tree and list.to_list() == [0, 1, 2]
  expect history(list) == [edited_list_switch] and list.switches()[0].size == 3
  expect list.costs().switching == 259
  expect Layout.all.all(layout => list.savings(layout).amount() == 0)
}

test "a switch isn't put off until the pops are over" {
  var list = edited_list()
  pop_times(edit list, 129)
  list.push_front(7)
  expect list.layout() == :tree and history(list) == [edited_list_switch]
  expect list.costs().operations == 134
  expect list.costs().spent == Tally { moves: 541, lookups: 134 }
}

type Emptying = by_popping | by_index | unlocking_between_pops

test "a list switches in the same operation however it's emptied" {
  var list = edited_list()
  emptying = each(Emptying.all)
  while not list.is_empty() {
    if emptying == :by_index { list.remove(list.size() - 1) } else { list.pop() }
    if emptying == :unlocking_between_pops { list.unlock() }
  }

  expect list.layout() == :tree and history(list) == [edited_list_switch]
  expect list.costs().operations == 133
  expect list.costs().spent == Tally { moves: 540, lookups: 133 }
}

test "a locked list that's popped empty switches on the first operation after it's unlocked" {
  var list = edited_list()
  list.lock(:array)
  pop_times(edit list, 129)
  expect list.layout() == :array and list.switches().is_empty()

  list.unlock()
  list.push(7)
  expect history(list) == [
    "After 134 operations: flat array to chunked tree for a cost of 257, because the last 134 "
      + "operations would have cost 415 instead of 675.",
  ]
}

test "savings from before a list was cleared pay for a switch as it's popped" {
  var list = numbers(700)
  list.lock(:array)
  list.insert(350, 7)
  list.clear()
  for item in 0..100 { list.push(item) }
  list.unlock()
  pop_times(edit list, 100)
  expect list.layout() == :tree
  expect history(list) == [
    "After 148 operations: flat array to chunked tree for a cost of 309, because the last 148 "
      + "operations would have cost 336 instead of 646.",
  ]

  expect list.switches()[0].size == 53
}
