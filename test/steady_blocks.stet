// A list that's pasted into and cut from at a steady size has to fit in a fixed amount of memory.
// Each run moves hundreds of times that much through the list.

import random
import tasks
import tuninglist { Layout, TuningList }

const size = 20_000
const most_bytes = 4 << 20

// `trimmed` keeps just the start of each long paste, which mustn't keep the whole block's memory.
type Use = queue | scattered | replacing | trimmed

fn main() {
  for layout in Layout.all {
    for use in Use.all {
      tasks.isolated(limits: tasks.Limits { memory: most_bytes }, () => run(layout, use)) catch e {
        Log.line("a {layout.title} that's used as `{use}` was stopped: {e}")
        panic("a list of a steady size keeps growing")
      }
    }
  }
}

fn run(layout: Layout, use: Use) {
  var list = TuningList.of(List.filled(size, 0)), rng = random.new(1)
  list.lock(layout)
  for round in 0..10_000 {
    width = 100 + rng.below(size)
    block = List.filled(width, round)
    spot = 64 * rng.below(size / 64)
    match use {
      :queue => {
        list.append(block)
        list.remove_range(0, width)
      }
      :scattered => {
        list.insert_all(rng.below(size), block)
        list.remove_range(spot, spot + width)
      }
      :replacing => {
        replaced = list.replace_range(spot, spot + 50, block)
        start = rng.below(size - 50)
        list.replace_range(start, start + width, replaced)
      }
      :trimmed => {
        list.insert_all(spot, block)
        list.remove_range(spot + 64, spot + width)
        list.remove_range(size, size + 64)
      }
    }
  }

  if list.size() != size { panic("the size isn't steady") }
}
