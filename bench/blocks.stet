// Times blocks of 1,000 items among 100,000, as block edits and as loops of single edits.

import random
import tuninglist { Layout, TuningList }
import ./timing { print_row, time_rounds }

const size = 100_000
const width = 1000
const time_per_run = 200ms

type Workload = stack | queue | one_spot | scattered | overwriting

// Where a round pastes a block, and where it then cuts one. Overwriting only uses the first.
fn Workload.spots(self, edit rng: random.Rng) -> (Int, Int) {
  match self {
    :stack => (size, size)
    :queue => (size, 0)
    :one_spot => (size / 3, size / 3)
    :scattered | :overwriting => (rng.below(size - width), rng.below(size - width))
  }
}

// Returns the nanoseconds per round. Each round is given the block that the last one returned.
fn time_pasting(workload: Workload, round: fn(Int, Int, take List<Int>) -> List<Int>) -> Int {
  var block = List.filled(width, 1)
  timed = time_rounds(time_per_run, (edit rng) => {
    (pasted, cut) = workload.spots(edit rng)
    block = round(pasted, cut, block.take())
  })

  if block.sum() != width { panic("every item is 1") }
  timed.nanos_per_round
}

fn time_plain(workload: Workload) -> Int {
  var list = List.filled(size, 1)
  time_pasting(workload, (pasted, cut, take block) => {
    if workload == :overwriting {
      replaced = copy list[pasted..pasted + width]
      list.replace_range(pasted, pasted + width, block)
      return replaced
    }

    list.replace_range(pasted, pasted, block)
    removed = copy list[cut..cut + width]
    list.remove_range(cut, cut + width)
    removed
  })
}

fn list_in(locked: Layout?) -> TuningList<Int> {
  var list = TuningList.of(List.filled(size, 1))
  if locked is some(layout) { list.lock(layout) }
  list
}

fn time_blocks(workload: Workload, locked: Layout?) -> Int {
  var list = list_in(locked)
  time_pasting(workload, (pasted, cut, take block) => {
    if workload == :overwriting { return list.replace_range(pasted, pasted + width, block) }
    list.insert_all(pasted, block)
    list.remove_range(cut, cut + width)
  })
}

fn time_loops(workload: Workload, locked: Layout?) -> Int {
  var list = list_in(locked)
  time_pasting(workload, (pasted, cut, take block) => {
    if workload == :overwriting {
      return List.filled_by(width, at => list.set(pasted + at, block[at]))
    }

    for at, item in block { list.insert(pasted + at, item) }
    List.filled_by(width, _ => list.remove(cut))
  })
}

fn main() {
  print_row("ns a round", ["List", "self-tuning"] + Layout.all.map(layout => "{layout.title}"))
  locks: List<Layout?> = [none, some(:array), some(:ring), some(:gap_buffer), some(:tree)]
  for workload in Workload.all {
    blocks = [time_plain(workload)] + locks.map(locked => time_blocks(workload, locked))
    print_row(workload.name, blocks.map(time => time.with_commas()))
    print_row("  by loops", [""] + locks.map(locked => time_loops(workload, locked).with_commas()))
  }
}
