// When a list switches, to which layout, and what it keeps, each with its exact numbers.

import tuninglist { Layout, Tally, TuningList }
import ./helpers { block, history, numbers }

test "the layout with the most to spare wins, though another has saved more" {
  var list = numbers(1000)
  list.lock(:tree)
  for _ in 0..500 { _ = list.get(999) }
  list.push_front(-1)
  list.unlock()
  expect list.savings(:array).amount() == 6565 and list.conversion_cost(:array) == 1257
  expect list.savings(:ring).amount() == 7064 and list.conversion_cost(:ring) == 2258

  _ = list.get(999)
  expect history(list)[1..] == [
    "After 502 operations: chunked tree to flat array for a cost of 1,257, because the last 502 "
      + "operations would have cost 1,503 instead of 8,083.",
  ]
}

test "a tie between a ring and a gap buffer goes to the ring" {
  var list = numbers(1000)
  list.pop_front()
  list.lock(:tree)
  list.unlock()
  for _ in 0..39 { list.pop_front() }
  expect list.layout() == :tree and list.savings(:ring) == list.savings(:gap_buffer)

  list.pop_front()
  expect history(list)[1..] == [
    "After 41 operations: chunked tree to ring for a cost of 2,174, because the last 40 operations "
      + "would have cost 120 instead of 2,372.",
  ]
}

fn pasted_into(locked: Layout) -> TuningList<Int> {
  var list = numbers(100_000)
  list.lock(locked)
  list.insert_all(50_000, block(0, 10_000))
  list
}

test "while the list is a tree, a tree's estimate is the real cost" {
  costs = pasted_into(:tree).costs()
  expect costs.spent == Tally { moves: 10_096, lookups: 2215 }
  expect costs.estimated(:tree) == costs.spent
  expect pasted_into(:array).costs().estimated(:tree) == Tally { moves: 10_048, lookups: 2356 }
}

test "savings outlast a lock and packing" {
  var list = numbers(20_000)
  list.lock(:array)
  for k in 1..=100 { list.insert(7919 * k % 20_000, -k) }
  list.unlock()
  list.pack()
  expect list.layout() == :array and list.switches().is_empty()

  _ = list.get(0)
  expect history(list) == [
    "After 101 operations: flat array to chunked tree for a cost of 20,356, because the last 101 "
      + "operations would have cost 4,679 instead of 1,014,201.",
  ]
}

test "reading and overwriting leave the gap where it is" {
  var list = numbers(1000)
  list.lock(:gap_buffer)
  list.insert(100, -1)
  _ = list.get(900)
  list.set(900, -2)
  list.replace_range(500, 510, block(0, 10))
  expect list.costs().spent == Tally { moves: 912, lookups: 8 }

  list.insert(101, -3)
  expect list.costs().spent == Tally { moves: 913, lookups: 10 }
}

fn pushed_on_front(count: Int) -> TuningList<Int> {
  var list = TuningList<Int>.new()
  for item in 0..count { list.push_front(item) }
  list
}

const switch_to_ring = "After 26 operations: flat array to ring for a cost of 282, because the "
  + "last 24 operations would have cost 72 instead of 372."

test "taking the history and clearing the list leave the counts" {
  var list = pushed_on_front(26)
  expect list.take_switches().map(switch => "{switch}") == [switch_to_ring]

  list.clear()
  expect list.is_empty() and list.layout() == :ring and list.switches().is_empty()

  costs = list.costs()
  expect costs.operations == 26 and costs.spent == Tally { moves: 351, lookups: 26 }
  expect costs.switching == 282
  expect Layout.all.map(layout => list.conversion_cost(layout)) == [256, 0, 256, 256]
}

test "a copy goes on alone" {
  var first = pushed_on_front(25)
  var second = copy first
  second.push_front(25)
  expect history(second) == [switch_to_ring]

  expect first.layout() == :array and first.size() == 25 and first.switches().is_empty()
  expect first.costs().operations == 25 and first.costs().spent.moves == 325
  expect first.savings(:ring).amount() == 276

  first.push_front(25)
  expect history(first) == [switch_to_ring] and first == second
}
