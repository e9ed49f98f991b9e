// Which layout a list ends up in, when its use stays the same.

import random { Rng }
import tuninglist { Layout, TuningList }
import ./helpers { history, numbers }

test "a million items that are edited all over their last 10,000 become a tree" {
  var list = numbers(1_000_000)
  for round in 0..10_000 {
    list.insert(1_000_000 - 7919 * round % 10_000, round)
    list.remove(1_000_000 - 3571 * round % 10_000)
  }

  expect list.layout() == :tree
  expect history(list) == [
    "After 200 operations: flat array to chunked tree for a cost of 1,000,256, because the last "
      + "198 operations would have cost 14,350 instead of 1,015,896.",
  ]

  expect list.costs().spent.total() == 2_460_927
}

test "a list that's edited in two spots by turns becomes a tree" {
  var list = numbers(100_000)
  for round in 0..100 {
    for spot in [0, 80_000] {
      for _ in 0..6 {
        list.insert(spot, round)
        list.remove(spot)
      }
    }
  }

  expect list.layout() == :tree
  expect history(list) == [
    "After 2 operations: flat array to ring for a cost of 100,256, because the last 2 operations "
      + "would have cost 6 instead of 200,004.",
    "After 23 operations: ring to chunked tree for a cost of 200,258, because the last 11 "
      + "operations would have cost 886 instead of 220,033.",
  ]

  expect list.costs().spent.total() == 598_347 and list.costs().switching == 300_514
}

// The items that are edited, and how many come before and after them.
data Stretch { before: u16, width: Width, after: u16 }
type Width = Int where 1000 <= it <= 20_000

type Editing = inserting | inserting_and_removing | putting_back

fn Stretch.edit_once(self, edit list: TuningList<Int>, editing: Editing, edit rng: Rng) {
  width = list.size() - @before - @after
  index = @before + rng.below(width)
  match editing {
    :inserting => list.insert(index, 0)
    :inserting_and_removing => {
      list.insert(index, 0)
      list.remove(@before + rng.below(width))
    }
    :putting_back => {
      item = list.remove(index)
      list.insert(index, item)
    }
  }
}

test "edits all over any stretch settle as a tree" (
  stretch: Stretch,
  first_layout: Layout,
  editing: Editing,
  seed: u8,
) {
  var list = numbers(stretch.width + stretch.before + stretch.after), rng = random.new(seed)
  list.lock(first_layout)
  list.unlock()

  // This is enough to pay for a switch to a gap buffer, and for another from there.
  for _ in 0..100 + list.size() / 50 { stretch.edit_once(edit list, editing, edit rng) }
  expect list.layout() == :tree

  _ = list.take_switches()
  for _ in 0..500 { stretch.edit_once(edit list, editing, edit rng) }
  expect list.switches().is_empty()
}

type Use = stack | queue | reading | one_spot

// Each round leaves the size as it was.
fn Use.repeat(self, edit list: TuningList<Int>, spot: Size, rounds: Int) {
  for round in 0..rounds {
    match self {
      :stack => {
        list.push(round)
        list.pop()
      }
      :queue => {
        list.push(round)
        list.pop_front()
      }
      :reading => _ = list.get(7919 * round % list.size())
      :one_spot => {
        list.insert(spot, round)
        list.remove(spot)
      }
    }
  }
}

test "a steady use ends up in a layout that no other beats" (
  before: u8,
  after: u8,
  first_layout: Layout,
  use: Use,
) {
  var list = numbers(1 + Int(before) + after)
  list.lock(first_layout)
  list.unlock()
  use.repeat(edit list, before, rounds: 2000)

  settled = list.costs()
  use.repeat(edit list, before, rounds: 1000)
  costs = list.costs()
  expect costs.switching == settled.switching
  for layout in Layout.all {
    estimated = costs.estimated(layout).total() - settled.estimated(layout).total()
    expect costs.spent.total() - settled.spent.total() <= estimated
  }
}

// Blocks of one width are pasted and cut at random among `spread` places, with `after` items
// behind.
data Pasting { before: u16, spread: Spread, after: u8, width: BlockWidth }
type Spread = Int where 1 <= it <= 1500
type BlockWidth = Int where 1 <= it <= 3000

fn Pasting.new_list(self) -> TuningList<Int> { numbers(@before + @spread + @after) }

fn Pasting.repeat(self, edit list: TuningList<Int>, rounds: Int, edit rng: Rng) {
  for _ in 0..rounds {
    list.insert_all(@before + rng.below(@spread), List.filled(@width, 0))
    start = @before + rng.below(@spread)
    list.remove_range(start, start + @width)
  }
}

// Whether an edit really costs nearly the same in a tree as in the best other layout.
fn Pasting.is_near_tie(self, edit rng: Rng) -> Bool {
  var list = @new_list()
  list.lock(:tree)
  @repeat(edit list, 200, edit rng)

  costs = list.costs()
  others = [Layout.array, :ring, :gap_buffer].map(layout => costs.estimated(layout).total())
  difference = Int(costs.spent.total() - min(others[0], min(others[1], others[2])))
  difference.abs() / costs.operations <= 200 + @width / 10
}

test "steady pasting doesn't keep leaving a tree, unless it's a near tie" (
  pasting: Pasting,
  first_layout: Layout,
  seed: u8,
) {
  var list = pasting.new_list(), rng = random.new(seed)
  list.lock(first_layout)
  list.unlock()
  pasting.repeat(edit list, 200 + list.size() / 50, edit rng)
  _ = list.take_switches()

  // A tree may still be a step on the way to a better layout.
  pasting.repeat(edit list, 200 + list.size() / 25, edit rng)
  departures = list.switches().count(switch => switch.source == :tree)
  expect departures <= 1 or pasting.is_near_tie(edit rng)
}

// This is the limit that README.md gives.
test "a use that alternates as fast as the list can switch misses its best layout" {
  var list = numbers(1000)
  for round in 0..100 {
    list.push_front(round)
    list.remove(333)
    for step in 0..300 { _ = list.get(7919 * step % 1000) }
  }

  costs = list.costs()
  expect list.switches().size == 200
  expect list.switches().all(switch => switch.target is :array | :tree)
  expect costs.spent.total() == 323_600 and costs.switching == 251_200
  expect costs.estimated(:ring).total() == 93_900
}
