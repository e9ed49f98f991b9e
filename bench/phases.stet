// Takes unlocked lists of three sizes through equal phases of ordinary use.
//
// It logs each phase's time, and prints a digest of every item, cost and switch that it saw, so two
// builds can be compared. The argument is the number of operations, 120 million by default.

import random { Rng }
import tuninglist { Layout, Tally, TuningList }

type Phase = stack | queue | typing | scattered | in_order | at_random | searching

trait Sample {
  numbered(number: Int) -> Self
  weight(self) -> Int
}

Int is Sample {
  fn numbered(number: Int) -> Int { number }
  fn weight(self) -> Int { self }
}

Text is Sample {
  fn numbered(number: Int) -> Text { "w{number}" }
  fn weight(self) -> Int { @size }
}

fn main() -> u8 {
  argument = match Env.args() {
    [] => some(120_000_000)
    [text] => text.to_int()
    else => none
  }

  if argument is some(operations) and operations > 0 {
    var rng = random.new(1)
    run<Int>("1 list of a million Ints", [1_000_000], operations / 3)
    run<Text>("100 lists of 10,000 Texts", List.filled(100, 10_000), operations / 3)
    short_sizes = List.filled_by(100_000, _ => 1 + rng.below(100))
    run<Int>("100,000 lists of up to 100 Ints", short_sizes, operations / 3)
    return 0
  }

  Log.line("usage: phases [NUMBER_OF_OPERATIONS]")
  2
}

fn run<T: Sample + Owned>(title: Str, sizes: [Int], operations: Int) {
  var lists = sizes.map(size => TuningList.of(List.filled_by(size, number => T.numbered(number))))
  var rng = random.new(2), digest = 0
  steps = operations.ceil_div(Phase.all.size * lists.size)
  for phase in Phase.all {
    start = Clock.monotonic()
    for edit list in lists {
      mix(edit digest, match phase {
        :stack => push_and_pop(edit list, steps)
        :queue => serve_queue(edit list, steps)
        :typing => type_and_delete(edit list, steps, edit rng)
        :scattered => edit_all_over(edit list, steps, edit rng)
        :in_order => read_in_order(edit list, steps)
        :at_random => read_at_random(edit list, steps, edit rng)
        :searching => search(edit list, steps, edit rng)
      })

      inspect(list, edit digest)
    }

    micros = (Clock.monotonic() - start).micros()
    Log.line("{phase}: {micros * 1_000_000 / (steps * lists.size)} ps an operation")
  }

  switches = lists.sum(list => list.switches().size)
  Console.print("{title}: {switches.with_commas()} switches, digest {digest}")
}

fn push_and_pop<T: Sample + Owned>(edit list: TuningList<T>, steps: Int) -> Int {
  var sum = 0
  for round in 0..steps / 14 {
    for _ in 0..7 { list.push(T.numbered(round)) }
    for _ in 0..7 {
      sum += (list.pop() else panic("an item was just pushed")).weight()
    }
  }

  sum
}

fn serve_queue<T: Sample + Owned>(edit list: TuningList<T>, steps: Int) -> Int {
  var sum = 0
  for round in 0..steps / 2 {
    list.push(T.numbered(round))
    sum += (list.pop_front() else panic("an item was just pushed")).weight()
  }

  sum
}

// Types five items, and then deletes two behind the cursor and three ahead of it.
fn type_and_delete<T: Sample + Owned>(edit list: TuningList<T>, steps: Int, edit rng: Rng) -> Int {
  var sum = 0, cursor = 0
  for round in 0..steps.ceil_div(10) {
    if round % 30 == 0 { cursor = rng.below(list.size()) }
    for _ in 0..5 {
      list.insert(cursor, T.numbered(round))
      cursor += 1
    }

    for deleted in 0..5 {
      if deleted < 2 or cursor == list.size() { cursor -= 1 }
      sum += list.remove(cursor).weight()
    }
  }

  sum
}

fn edit_all_over<T: Sample + Owned>(edit list: TuningList<T>, steps: Int, edit rng: Rng) -> Int {
  var sum = 0
  for round in 0..steps / 2 {
    list.insert(rng.below(list.size() + 1), T.numbered(round))
    sum += list.remove(rng.below(list.size())).weight()
  }

  sum
}

fn read_in_order<T: Sample + Owned>(edit list: TuningList<T>, steps: Int) -> Int {
  var sum = 0, index = 0
  for _ in 0..steps {
    if list.get(index) is some(item) { sum += item.weight() }
    index = if index + 1 == list.size() { 0 } else { index + 1 }
  }

  sum
}

fn read_at_random<T: Sample + Owned>(edit list: TuningList<T>, steps: Int, edit rng: Rng) -> Int {
  var sum = 0
  for _ in 0..steps {
    if list.get(rng.below(list.size())) is some(item) { sum += item.weight() }
  }

  sum
}

// The items aren't sorted, so each search closes in on a position.
fn search<T: Sample + Owned>(edit list: TuningList<T>, steps: Int, edit rng: Rng) -> Int {
  var sum = 0, low = 0, high = 0, wanted = 0
  for _ in 0..steps {
    if low == high {
      (low, high, wanted) = (0, list.size(), rng.below(list.size()))
    }

    middle = (low + high) / 2
    if list.get(middle) is some(item) { sum += item.weight() }
    if middle < wanted { low = middle + 1 } else { high = middle }
  }

  sum
}

fn inspect<T: Sample + Owned>(list: TuningList<T>, edit digest: Int) {
  var sum = 0, sum_of_sums = 0
  for item in list.iter() {
    sum += item.weight()
    sum_of_sums = sum_of_sums +% sum
  }

  mix(edit digest, sum_of_sums)

  costs = list.costs()
  mix(edit digest, costs.operations)
  mix(edit digest, costs.switching)
  mix_tally(edit digest, costs.spent)
  for layout in Layout.all { mix_tally(edit digest, costs.estimated(layout)) }

  for switch in list.switches() {
    mix(edit digest, switch.after_operations)
    mix(edit digest, switch.conversion_cost)
    if switch.reason is :savings(savings) {
      for count in [savings.operations, savings.spent, savings.estimated] {
        mix(edit digest, count)
      }
    }
  }
}

fn mix_tally(edit digest: Int, tally: Tally) {
  mix(edit digest, Int(tally.moves))
  mix(edit digest, Int(tally.lookups))
}

fn mix(edit digest: Int, number: Int) { digest = digest *% 31 +% number }
