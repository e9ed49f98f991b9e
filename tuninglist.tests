fn numbers(size: Size) -> TuningList<Int> { TuningList.of(List.filled_by(size, index => index)) }

test "it works as a list" {
  var words = TuningList<Text>.new()
  words.push("c")
  words.push_front("a")
  words.insert(1, "b")
  words.push("d")
  expect words.set(2, "C") == "c"
  expect words.get(1) == "b"
  expect words.remove(1) == "b"
  expect words.pop() == "d"
  expect words.pop_front() == "a"
  expect words.into_list() == ["C"]
}

test "asking for an item that isn't there returns none, and costs nothing" {
  var list = numbers(0)
  expect list.get(each(Int.min_value(), -1, 0, Int.max_value())) is none
  expect list.pop() is none
  expect list.pop_front() is none
  expect list.costs().operations == 0
}

test "the running costs have the real work, and an estimate for each layout" {
  var list = numbers(100)
  list.insert(10, 0)
  _ = list.get(50)

  running = list.costs()
  expect running.operations == 2
  expect running.spent == Tally { moves: 91, lookups: 2 }
  expect running.estimated(:array) == running.spent
  expect running.estimated(:ring) == Tally { moves: 11, lookups: 4 }
  expect running.estimated(:gap_buffer) == Tally { moves: 91, lookups: 4 }
  expect running.estimated(:tree) == Tally { moves: 91, lookups: 2 }
}

test "an item can be changed in place in every layout" {
  var words = TuningList<Text>.of(["a", "b"])
  words.lock(each(Layout.all))
  if edit words.get(1) is some(word) { word.add("!") }
  expect words.into_list() == ["a", "b!"]
}

test "locking another layout converts the list, and the history says why" {
  var list = numbers(1000)
  list.lock(:array)
  expect list.is_locked() and list.switches().is_empty()

  list.push(0)
  list.lock(:ring)
  expect list.layout() == :ring
  expect list.costs().locking == 256 + 1001
  expect list.take_switches().map(switch => "{switch}") == [
    "After 1 operation: flat array to ring for a cost of 1,257, because that layout was locked.",
  ]

  list.unlock()
  expect not list.is_locked() and list.layout() == :ring and list.switches().is_empty()
}
