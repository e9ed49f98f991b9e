// Block edits, with the numbers that their rules give.

import sim
import tasks
import tuninglist { Layout, Tally, TuningList }
import ./helpers { Ticket, block, history, numbers }

test "blocks are inserted, removed, replaced and read alike in every layout" {
  locked: Layout? = each(none, some(Layout.array), some(:ring), some(:gap_buffer), some(:tree))
  var list = numbers(10)
  if locked is some(layout) { list.lock(layout) }

  list.insert_all(4, [100, 101, 102])
  expect list.remove_range(2, 5) == [2, 3, 100]
  expect list.replace_range(1, 3, [20, 21, 22]) == [1, 101]
  list.append([50, 51])
  expect list.replace_range(6, 10, [30]) == [5, 6, 7, 8]

  expect list.to_list() == [0, 20, 21, 22, 102, 4, 30, 9, 50, 51]
  expect list.iter_range(3, 7).map(item => Int(item)) == [22, 102, 4, 30]
  expect list.costs().operations == 5
  if locked is some(layout) and layout != :tree {
    expect list.costs().spent.moves == [39, 27, 34][Int(layout)]
  }
}

// An edit, and the moves and lookups that it adds for each layout.
data Row { start: Size, end: Size, added: Size, costs: [(Int, Int); 4] }

const rows: List<Row> = [
  Row { start: 300, end: 300, added: 200, costs: [(900, 1), (500, 2), (900, 2), (220, 21)] },
  Row { start: 450, end: 550, added: 0, costs: [(750, 1), (550, 2), (100, 2), (126, 19)] },
  Row { start: 900, end: 950, added: 50, costs: [(50, 1), (50, 2), (50, 2), (50, 10)] },
  Row { start: 100, end: 110, added: 30, costs: [(1020, 1), (140, 2), (370, 2), (48, 4)] },
  Row { start: 700, end: 800, added: 40, costs: [(420, 1), (420, 2), (710, 2), (132, 11)] },
]

fn added_since(now: Tally, earlier: Tally) -> (Int, Int) {
  (Int(now.moves - earlier.moves), Int(now.lookups - earlier.lookups))
}

test "each kind of edit adds its moves and lookups to each layout's estimate" {
  locked = each(Layout.array, :ring, :gap_buffer)
  var list = numbers(1000)
  list.lock(locked)
  for row in rows {
    earlier = list.costs()
    list.replace_range(row.start, row.end, block(0, row.added))
    now = list.costs()
    expect added_since(now.spent, earlier.spent) == row.costs[Int(locked)]
    for layout in Layout.all {
      expect added_since(now.estimated(layout), earlier.estimated(layout)) == row.costs[Int(layout)]
    }
  }
}

fn tree_estimate(size: Size, removed: Size, added: Size) -> Tally {
  var list = numbers(size)
  list.lock(:array)
  list.replace_range(size / 2, size / 2 + removed, block(0, added))
  list.costs().estimated(:tree)
}

test "a tree's estimate has a search for every 64 of the block's own moves, rounded up" {
  expect tree_estimate(100_000, 0, 1) == Tally { moves: 49, lookups: 16 }
  expect tree_estimate(100_000, 0, 64) == Tally { moves: 112, lookups: 16 }
  expect tree_estimate(100_000, 0, 65) == Tally { moves: 113, lookups: 31 }
  expect tree_estimate(100_000, 0, 128) == Tally { moves: 176, lookups: 31 }
  expect tree_estimate(100_000, 0, 129) == Tally { moves: 177, lookups: 46 }
  expect tree_estimate(100_000, 0, 10_000) == Tally { moves: 10_048, lookups: 2356 }
  expect tree_estimate(100_000, 1000, 1000) == Tally { moves: 1000, lookups: 241 }

  // This list is one chunk, so it has no search.
  expect tree_estimate(100, 0, 1000) == Tally { moves: 1050, lookups: 1 }
}

test "a new tree spends its estimate on an edit within a chunk that needs no split or join" {
  (start, end) = (650, 650 + each(0, 1, 10, 30))
  added = each(1, 10, 40)
  var tree = numbers(1000), array = numbers(1000)
  tree.lock(:tree)
  expect tree.replace_range(start, end, block(0, added))
    == array.replace_range(start, end, block(0, added))
  expect tree.costs().spent == array.costs().estimated(:tree)
}

test "a queue of blocks becomes a ring" {
  var list = numbers(10_000)
  for round in 0..100 {
    list.append(block(10_000 + 1000 * round, 1000))
    expect list.remove_range(0, 1000) == block(1000 * round, 1000)
  }

  expect list.costs().operations == 200
  expect list.costs().spent == Tally { moves: 220_000, lookups: 396 }
  expect history(list) == [
    "After 4 operations: flat array to ring for a cost of 10,256, because the last 3 operations "
      + "would have cost 3,006 instead of 23,003.",
  ]
}

test "a stack of blocks stays a flat array" {
  var list = numbers(100_000)
  for _ in 0..300 {
    list.append(block(0, 1000))
    list.remove_range(100_000, 101_000)
  }

  expect list.switches().is_empty()
}

test "a switch waits for the whole edit, and is charged for the new size" {
  var list = numbers(10_000)
  list.push_front(-1)
  expect list.layout() == :array and list.savings(:ring).amount() == 9999

  list.remove_range(5000, 10_001)
  expect list.switches().map(switch => switch.size) == [5000]
  expect history(list) == [
    "After 2 operations: flat array to ring for a cost of 5,256, because the last 2 operations "
      + "would have cost 5,006 instead of 15,004.",
  ]
}

test "pasting and cutting all over makes a tree" {
  var list = numbers(100_000)
  for round in 0..1000 {
    first = list.costs().spent.moves
    list.insert_all(7919 * round % 100_000, block(0, 1000))
    second = list.costs().spent.moves
    start = 35_711 * (round + 1) % 100_000
    list.remove_range(start, start + 1000)
    expect round == 0 or max(second - first, list.costs().spent.moves - second) <= 2000
  }

  expect list.layout() == :tree
  expect history(list) == [
    "After 2 operations: flat array to chunked tree for a cost of 100,256, because the last 2 "
      + "operations would have cost 2,395 instead of 166,291.",
  ]
}

test "pasting and cutting near the end makes a gap buffer, which stays" {
  var list = numbers(100_000)
  for round in 0..20_000 {
    list.insert_all(100_000 - 7919 * round % 500, List.filled(1000, 0))
    start = 100_000 - 3571 * round % 500
    list.remove_range(start, start + 1000)
  }

  expect list.switches().size == 1
  expect list.costs().spent == Tally { moves: 45_115_805, lookups: 79_182 }
  expect history(list) == [
    "After 818 operations: flat array to gap buffer for a cost of 100,256, because the last 815 "
      + "operations would have cost 920,077 instead of 1,020,536.",
  ]
}

test "an edit with nothing to do changes nothing, but removing everything is counted" {
  var list = numbers(1000)
  list.lock(:array)
  list.push_front(-1)
  list.push_front(-2)
  list.unlock()

  list.insert_all(500, [])
  list.append([])
  expect list.remove_range(7, 7).is_empty() and list.replace_range(9, 9, []).is_empty()
  expect list.layout() == :array and list.costs().operations == 2

  expect list.remove_range(0, 1002) == block(-2, 1002)
  expect history(list) == [
    "After 3 operations: flat array to ring for a cost of 256, because the last 3 operations "
      + "would have cost 1,010 instead of 3,008.",
  ]
}

type RangeCall = insert_all | remove_range | replace_range | iter_range

fn panics(layout: Layout, call: RangeCall, start: Int, end: Int) -> Bool {
  tasks.isolated(() => {
    var list = numbers(10)
    list.lock(layout)
    match call {
      :insert_all => list.insert_all(start, [])
      :remove_range => _ = list.remove_range(start, end)
      :replace_range => _ = list.replace_range(start, end, [])
      :iter_range => _ = list.iter_range(start, end)
    }
  }) catch _ {
    return true
  }

  false
}

test "a range that isn't in the list panics, even if there's nothing to do" {
  sim.allow_panics(30)
  layout = each(Layout.all)
  for index in [-1, 11] { expect panics(layout, :insert_all, index, index) }
  for call in [RangeCall.remove_range, :replace_range, :iter_range] {
    for (start, end) in [(5, 4), (-1, 2), (8, 11), (11, 11), (-1, -1), (0, Int.min_value())] {
      expect panics(layout, call, start, end)
    }
  }

  for call in RangeCall.all { expect not panics(layout, call, 10, 10) }
}

test "a tree moves little more than the block, however long that is" {
  var list = numbers(1_000_000)
  list.lock(:tree)
  list.insert_all(123_457, List.filled(500_000, -1))
  inserting = list.costs().spent.moves
  expect 500_000 <= inserting <= 501_000

  expect list.remove_range(1, 1_499_999).size == 1_499_998
  expect 1_499_998 <= list.costs().spent.moves - inserting <= 1_500_998
  expect list.to_list() == [0, 999_999]
  expect list.layout() == :tree and list.costs().operations == 2
}

test "the README's example is the same with blocks of one" {
  var jobs = TuningList.of(List.filled_by(1000, number => "job {number}"))
  for _ in 0..5 {
    jobs.append(["another job"])
    jobs.remove_range(0, 1)
  }

  expect history(jobs) == [
    "After 4 operations: flat array to ring for a cost of 1,256, because the last 3 operations "
      + "would have cost 9 instead of 2,006.",
  ]

  expect jobs.costs().spent.moves == 2010 and jobs.costs().estimated(:array).moves == 5010
}

fn tickets(first: Int, size: Size) -> List<Ticket> {
  List.filled_by(size, index => Ticket { number: first + index })
}

test "a block's items may be impossible to copy" {
  var list = TuningList.of(tickets(0, 100))
  list.lock(each(Layout.all))
  list.append(tickets(400, 100))
  list.insert_all(100, tickets(100, 300))

  // These are cut and pasted back.
  cut = list.replace_range(50, 450, tickets(-10, 10))
  expect list.replace_range(50, 60, cut).map(ticket => ticket.number) == block(-10, 10)

  expect list.remove_range(0, 200).map(ticket => ticket.number) == block(0, 200)
  expect list.iter_range(1, 300).map(ticket => ticket.number) == block(201, 299)
}
