// Packing, with the numbers that its rules give.

import sim
import tuninglist { Layout, Tally, TuningList }
import ./helpers { Ticket, block, history, numbers }

fn do_rounds(edit list: TuningList<Int>, rounds: Int) {
  for round in 0..rounds {
    list.push(-1 - round)
    list.pop_front()
  }
}

fn ring() -> TuningList<Int> {
  var list = numbers(1000)
  do_rounds(edit list, 5)
  expect list.layout() == :ring
  list
}

fn expect_packing_to_change_nothing(edit list: TuningList<Int>) {
  before = copy list
  list.pack()
  expect list == before and list.layout() == before.layout()
  expect list.is_locked() == before.is_locked()
  expect list.costs() == before.costs() and list.switches() == before.switches()
  for layout in Layout.all { expect list.savings(layout) == before.savings(layout) }
}

test "packing a ring is a switch that's asked for, and not an operation" {
  var list = ring()
  before = list.costs()
  list.pack()
  expect list.layout() == :array and not list.is_locked()
  expect list.to_list() == block(0, 1000)[5..] + [-1, -2, -3, -4, -5]

  costs = list.costs()
  expect costs.operations == 10 and costs.spent == Tally { moves: 2010, lookups: 16 }
  expect costs.switching == 1256 and costs.locking == 1256
  for layout in Layout.all {
    expect costs.estimated(layout) == before.estimated(layout)
    expect list.savings(layout).amount() == 0
  }

  expect history(list)[1..]
    == ["After 10 operations: ring to flat array for a cost of 1,256, because the list was packed."]

  expect_packing_to_change_nothing(edit list)
}

test "a packed list goes on tuning itself" {
  var list = ring()
  list.pack()
  do_rounds(edit list, 2)
  expect history(list)[2..] == [
    "After 14 operations: flat array to ring for a cost of 1,256, because the last 3 operations "
      + "would have cost 9 instead of 2,006.",
  ]
}

test "packing a tree keeps its items" {
  var list = numbers(10_000), plain = block(0, 10_000)
  for k in 1..=100 {
    list.insert(7919 * k % 10_000, -k)
    plain.insert(7919 * k % 10_000, -k)
  }

  expect list.layout() == :tree
  list.pack()
  expect list.to_list() == plain
  expect history(list)[1..] == [
    "After 100 operations: chunked tree to flat array for a cost of 10,356, because the list was "
      + "packed.",
  ]
}

test "packing a flat array keeps its savings" {
  var list = numbers(1000)
  list.push_front(-1)
  expect_packing_to_change_nothing(edit list)
  expect list.switches().is_empty() and list.savings(:ring).amount() == 999

  list.push_front(-2)
  expect history(list) == [
    "After 2 operations: flat array to ring for a cost of 1,258, because the last 2 operations "
      + "would have cost 6 instead of 2,005.",
  ]
}

test "packing a gap buffer leaves the gap where it was" {
  var list = numbers(1000)
  for k in 0..200 { list.insert(990 + k, -k) }
  expect list.layout() == :gap_buffer
  list.pack()
  before = list.costs()
  expect before.locking == 1456

  list.insert(1190, 0)
  expect list.costs().spent.moves == before.spent.moves + 11
  expect list.costs().estimated(:gap_buffer).moves == before.estimated(:gap_buffer).moves + 1
}

test "an empty list only switches if it isn't a flat array" {
  var list = ring()
  list.clear()
  list.pack()
  expect history(list)[1..]
    == ["After 10 operations: ring to flat array for a cost of 256, because the list was packed."]

  var empty = TuningList<Int>.new()
  expect_packing_to_change_nothing(edit empty)
}

test "packing is the reason even if an array has saved enough" {
  var list = numbers(100)
  list.lock(:ring)
  for _ in 0..1000 { _ = list.get(0) }
  list.unlock()
  list.pack()
  expect list.switches().map(switch => switch.reason) == [:locked, :packed]
  expect list.costs().switching == 0 and list.costs().locking == 2 * 356
}

test "a locked list keeps its layout, and can be packed once it's unlocked" {
  var list = ring()
  list.lock(each(Layout.all))
  do_rounds(edit list, 5)
  expect_packing_to_change_nothing(edit list)

  list.unlock()
  list.pack()
  expect list.layout() == :array
}

test "a list that's locked as a flat array gives up its spare room" {
  var list = numbers(1000)
  list.lock(:array)
  list.remove_range(10, 1000)
  expect sim.bytes_allocated(() => list.pack()) == 8 * 10
}

fn packed(layout: Layout) -> TuningList<Int> {
  var list = numbers(1000)
  list.lock(layout)
  list.unlock()
  list.pack()
  list
}

test "packing again moves nothing, whatever reads came between" {
  var list = packed(each(Layout.all))
  for index in 0..each(0, 1, 50) { _ = list.get(index) }
  if each(true, false) {
    list.lock(:array)
    list.append([])
    _ = list.take_switches()
  }

  expect sim.bytes_allocated(() => list.pack()) == 0
}

// Each of these leaves the list with as many items as it had, and room for more.
type Detour = push_and_pop | insert_and_remove | paste_and_cut | lock_and_back | clear_and_refill

test "packing again frees the room that has been added since, though the size is the same" {
  var list = packed(each(Layout.all))

  // After a read, pushes and pops are only added up later.
  if each(true, false) { _ = list.get(0) }
  match each(Detour.all) {
    :push_and_pop => {
      list.push(0)
      list.pop()
    }
    :insert_and_remove => {
      list.insert(999, 0)
      list.remove(999)
    }
    :paste_and_cut => {
      list.append(block(0, 500))
      list.remove_range(1000, 1500)
    }
    :lock_and_back => for layout in [Layout.ring, :array] { list.lock(layout) }
    :clear_and_refill => {
      list.clear()
      for item in 0..1000 { list.push(item) }
    }
  }

  expect list.layout() == :array
  expect sim.bytes_allocated(() => list.pack()) == 8 * 1000
  expect list.to_list() == block(0, 1000)
}

test "a list that's made from a List with spare room gives it up" {
  var items = block(0, 1000)
  items.truncate(10)
  var list = TuningList.of(items)
  expect sim.bytes_allocated(() => list.pack()) == 8 * 10
}

test "items that can't be copied are packed from every layout" {
  size = each(0, 1, 100, 1000)
  var tickets = TuningList<Ticket>.new()
  tickets.lock(each(Layout.all))
  for number in reverse 0..size { tickets.push_front(Ticket { number }) }
  tickets.unlock()
  tickets.pack()
  expect tickets.layout() == :array
  expect tickets.into_list().map(ticket => ticket.number) == block(0, size)
}
