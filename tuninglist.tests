import random
import ./tests/helpers { Ticket, history, numbers }

test "it works as a list" {
  var words = TuningList<Text>.new()
  words.push("c")
  words.push_front("a")
  words.insert(1, "b")
  words.push("d")
  expect words.set(2, "C") == "c"
  expect words.get(1) == "b"
  expect words.remove(1) == "b"
  expect words.pop() == "d"
  expect words.pop_front() == "a"
  expect words.into_list() == ["C"]
}

test "asking for an item that isn't there returns none, and costs nothing" {
  var list = numbers(0)
  expect list.get(each(Int.min_value(), -1, 0, Int.max_value())) is none
  expect list.pop() is none
  expect list.pop_front() is none
  expect list.costs().operations == 0
}

test "the running costs have the real work, and an estimate for each layout" {
  var list = numbers(100)
  list.insert(10, 0)
  _ = list.get(50)

  running = list.costs()
  expect running.operations == 2
  expect running.spent == Tally { moves: 91, lookups: 2 }
  expect running.estimated(:array) == running.spent
  expect running.estimated(:ring) == Tally { moves: 11, lookups: 4 }
  expect running.estimated(:gap_buffer) == Tally { moves: 91, lookups: 4 }
  expect running.estimated(:tree) == Tally { moves: 91, lookups: 2 }
}

test "an item can be changed in place in every layout" {
  var words = TuningList<Text>.of(["a", "b"])
  words.lock(each(Layout.all))
  if edit words.get(1) is some(word) { word.add("!") }
  expect words.into_list() == ["a", "b!"]
}

test "locking another layout converts the list, and the history says why" {
  var list = numbers(1000)
  list.lock(:array)
  expect list.is_locked() and list.switches().is_empty()

  list.push(0)
  list.lock(:ring)
  expect list.layout() == :ring
  expect list.costs().locking == 256 + 1001
  expect list.take_switches().map(switch => "{switch}") == [
    "After 1 operation: flat array to ring for a cost of 1,257, because that layout was locked.",
  ]

  list.unlock()
  expect not list.is_locked() and list.layout() == :ring and list.switches().is_empty()
}

test "a conversion is charged for every item, once for each layout that isn't an array" {
  var list = numbers(1000)
  expect Layout.all.map(layout => list.conversion_cost(layout)) == [0, 1256, 1256, 1256]

  list.lock(:gap_buffer)
  expect list.costs().locking == 1256
  expect history(list) == [
    "After 0 operations: flat array to gap buffer for a cost of 1,256, because that layout was "
      + "locked.",
  ]

  list.insert(500, 0)
  expect Layout.all.map(layout => list.conversion_cost(layout)) == [1257, 2258, 0, 2258]

  list.clear()
  expect Layout.all.map(layout => list.conversion_cost(layout)) == [256, 256, 0, 256]
}

fn insert_and_remove(edit list: TuningList<Int>, index: Size, rounds: Int) {
  for round in 0..rounds {
    list.insert(index, round)
    list.remove(index)
  }
}

test "a gap buffer has to save the whole charge, even if its gap is near the end" {
  var list = numbers(10_000)
  insert_and_remove(edit list, 9900, rounds: 52)
  expect list.layout() == :array
  expect list.savings(:gap_buffer).amount() == 10_197
  expect list.conversion_cost(:gap_buffer) == 10_256

  insert_and_remove(edit list, 9900, rounds: 48)
  expect list.layout() == :gap_buffer and list.costs().switching == 10_257
  expect history(list) == [
    "After 105 operations: flat array to gap buffer for a cost of 10,257, because the last 104 "
      + "operations would have cost 312 instead of 10,608.",
  ]
}

test "savings that only equal the conversion cost aren't enough" {
  // An array saves one lookup on each read of a ring, and converting costs 256 + 100.
  var list = numbers(100)
  list.lock(:ring)
  list.unlock()
  for _ in 0..356 { _ = list.get(0) }
  expect list.savings(:array).amount() == 356 and list.conversion_cost(:array) == 356
  expect list.layout() == :ring

  _ = list.get(0)
  expect list.layout() == :array
  expect Layout.all.all(layout => list.savings(layout).amount() == 0)
}

type Workload = queue | typing | scattered | reading

table best_layout(workload: Workload) -> Layout {
  :queue     => :ring
  :typing    => :gap_buffer
  :scattered => :tree
  :reading   => :array
}

// Each workload leaves the size as it was.
fn run(edit list: TuningList<Int>, workload: Workload, rounds: Int) {
  var rng = random.new(7)
  for round in 0..rounds {
    match workload {
      :queue => {
        list.push(round)
        list.pop_front()
      }
      :typing => {
        cursor = list.size() / 3 + round % 2
        list.insert(cursor, round)
        list.remove(cursor + 1)
      }
      :scattered => {
        list.insert(rng.below(list.size()), round)
        list.remove(rng.below(list.size()))
      }
      :reading => _ = list.get(rng.below(list.size()))
    }
  }
}

test "it follows a change of use, however long the last one went on, and then stays put" {
  var list = numbers(3000)
  run(edit list, each(Workload.all), rounds: 30_000)

  workload = each(Workload.all)
  run(edit list, workload, rounds: 4000)
  expect list.layout() == best_layout(workload)

  switches_so_far = list.switches().size
  run(edit list, workload, rounds: 10_000)
  expect list.switches().size == switches_so_far
}

// Edits all over the 1,000 items from `start` on.
fn edit_stretch(edit list: TuningList<Int>, start: Size) {
  var rng = random.new(7)
  for round in 0..2500 {
    list.insert(start + rng.below(1000), round)
    list.remove(start + rng.below(1000))
  }
}

test "a long list that's edited all over one stretch settles as a tree" {
  var list = numbers(50_000)
  edit_stretch(edit list, each(0, 25_000, 45_000, 49_000))
  expect list.layout() == :tree and list.switches().size <= 2
}

test "a switch says what led to it" {
  var list = numbers(1000)
  run(edit list, :queue, rounds: 5)
  expect list.costs().switching == 1256
  expect history(list) == [
    "After 4 operations: flat array to ring for a cost of 1,256, because the last 3 operations "
      + "would have cost 9 instead of 2,006.",
  ]
}

test "the README's example has the switch and the moves that it shows" {
  var jobs = TuningList.of(List.filled_by(1000, number => "job {number}"))
  for _ in 0..5 {
    jobs.push("another job")
    jobs.pop_front()
  }

  expect jobs.take_switches().map(switch => "{switch}") == [
    "After 4 operations: flat array to ring for a cost of 1,256, because the last 3 operations "
      + "would have cost 9 instead of 2,006.",
  ]

  expect jobs.costs().spent.moves == 2010 and jobs.costs().estimated(:array).moves == 5010
}

test "the read that causes a switch still lends the right item" {
  var list = numbers(500)
  list.lock(each(Layout.ring, Layout.gap_buffer, Layout.tree))
  list.unlock()
  for index in 0..1000 {
    edit item = list.get(index % 500) else panic("the index is in range")
    item += 1
  }

  expect list.layout() == :array
  expect list.into_list() == List.filled_by(500, index => index + 2)
}

test "a locked list keeps counting, and only switches once it's unlocked" {
  var list = numbers(1000)
  list.lock(:array)
  run(edit list, :queue, rounds: 100)
  expect list.layout() == :array
  expect list.savings(:ring).amount() > list.conversion_cost(:ring)

  list.unlock()
  expect list.layout() == :array
  list.push(0)
  expect list.layout() == :ring
}

test "a stack stays a flat array" {
  var list = numbers(0)
  for item in 0..5000 { list.push(item) }
  for item in reverse 0..5000 { expect list.pop() == item }
  expect list.switches().is_empty()
}

test "peek and to_list see the items in order in every layout, and count nothing" {
  var plain = List.filled_by(each(0, 1, 1100), index => index)
  var list = TuningList.of(plain)
  list.lock(each(Layout.all))
  list.insert(plain.size / 2, -1)
  plain.insert(plain.size / 2, -1)

  expect list.to_list() == plain
  for index in -1..=plain.size { expect list.peek(index) == plain.get(index) }
  expect list.costs().operations == 1
}

test "going through a range sees just its items in every layout, and counts nothing" {
  var plain = List.filled_by(each(0, 40, 1100), index => index)
  var list = TuningList.of(plain)
  list.lock(each(Layout.all))

  // These wrap a ring, put a gap in the middle and leave a tree holding an item.
  for index in [0, plain.size / 2] {
    list.insert(index, -1)
    plain.insert(index, -1)
  }

  (middle, size) = (plain.size / 2, plain.size)
  bounds = [0, 1, middle - 1, middle, middle + 1, size - 1, size]
  for start in bounds {
    for end in bounds.filter(end => end >= start) {
      expect list.iter_range(start, end).map(item => Int(item)) == plain[start..end]
    }
  }

  expect list.costs().operations == 2
}

test "lists are equal when their items are, whatever their layouts" {
  var list = numbers(200)
  list.lock(each(Layout.all))
  expect list == numbers(200)
  expect list != numbers(199) and list != numbers(201)

  list.set(199, 0)
  expect list != numbers(200)
}

test "clearing a list keeps its layout, its lock and its costs" {
  layout = each(Layout.all)
  var list = numbers(200)
  list.lock(layout)
  list.push(1)
  list.clear()
  expect list.is_empty() and list.layout() == layout and list.is_locked()

  list.push(2)
  expect list.costs().operations == 2
  expect list.into_list() == [2]
}

test "items may be optional, or impossible to copy" {
  var optionals = TuningList<Int?>.of([none])
  optionals.lock(each(Layout.all))
  expect optionals.get(0) is some(none) and optionals.peek(0) is some(none)
  expect optionals.iter().count() == 1
  expect optionals.pop() is some(none) and optionals.pop() is none

  var tickets = TuningList<Ticket>.new()
  for number in 0..500 { tickets.push_front(Ticket { number }) }
  tickets.lock(optionals.layout())
  expect tickets.get(0)?.number == 499 and tickets.pop()?.number == 0
}
