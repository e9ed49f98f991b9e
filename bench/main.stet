// Times five workloads on a plain List, on a self-tuning list and on each locked layout. The
// argument is the number of items, which is a million by default.

import random
import tuninglist { Layout, TuningList }
import ./timing { print_row, time_rounds }

const time_per_run = 300ms

type Workload = stack | queue | typing | scattered | reading

// Where a round inserts an item, and where it then removes one. Reading does neither.
fn Workload.edits(self, size: Int, edit rng: random.Rng) -> (Int, Int)? {
  match self {
    :stack => (size, size)
    :queue => (size, 0)
    :typing => (size / 3, size / 3 + 1)
    :scattered => (rng.below(size), rng.below(size))
    :reading => none
  }
}

// Returns the nanoseconds per round. Each round returns the item that it read or removed.
fn time_items(round: fn(edit random.Rng) -> Int) -> Int {
  var sum = 0
  timed = time_rounds(time_per_run, (edit rng) => { sum += round(edit rng) })

  // Using the items keeps the compiler from dropping the reads.
  if sum != timed.rounds { panic("every item is 1") }
  timed.nanos_per_round
}

fn time_plain(workload: Workload, size: Size) -> Int {
  var list = List.filled(size, 1)
  time_items((edit rng) => {
    (added, removed) = workload.edits(size, edit rng) else return list[rng.below(size)]
    list.insert(added, 1)
    list.remove(removed)
  })
}

fn time_tuning(workload: Workload, size: Size, locked: Layout?) -> Int {
  var list = TuningList.of(List.filled(size, 1))
  if locked is some(layout) { list.lock(layout) }
  time_items((edit rng) => {
    (added, removed) = workload.edits(size, edit rng) else {
      return list.get(rng.below(size)) else panic("the index is in range")
    }

    list.insert(added, 1)
    list.remove(removed)
  })
}

fn main() -> u8 {
  size = match Env.args() {
    [] => some(1_000_000)
    [argument] => argument.to_int()
    else => none
  }

  if size is some(items) and items > 0 {
    print_times(items)
    return 0
  }

  Log.line("usage: bench [NUMBER_OF_ITEMS]")
  2
}

fn print_times(size: Size) {
  print_row("ns a round", ["List", "self-tuning"] + Layout.all.map(layout => "{layout.title}"))
  for workload in Workload.all {
    var times: List<Int> = [time_plain(workload, size), time_tuning(workload, size, none)]
    for layout in Layout.all { times.push(time_tuning(workload, size, layout)) }
    print_row(workload.name, times.map(time => time.with_commas()))
  }
}
