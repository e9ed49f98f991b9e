// What the benchmarks that print a table have in common.

import random { Rng }

pub data Timing { rounds: Int, nanos_per_round: Int }

// Repeats a round for at least this long. The batches double, so that the clock is seldom read.
pub fn time_rounds(least_time: Duration, round: fn(edit Rng)) -> Timing {
  var rng = random.new(1), rounds = 0
  start = Clock.monotonic()
  while Clock.monotonic() - start < least_time {
    for _ in 0..=rounds { round(edit rng) }
    rounds += rounds + 1
  }

  Timing { rounds, nanos_per_round: (Clock.monotonic() - start).micros() * 1000 / rounds }
}

pub fn print_row(label: Str, cells: [Text]) {
  Console.print(label.pad_end(12) + cells.map(cell => cell.pad_start(13)).join(""))
}
