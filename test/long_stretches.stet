// Edits a narrow stretch of a very long list, where a tree takes longest to pay for its switch.

import random
import tuninglist { Layout, TuningList }

const size = 20_000_000
const width = 1000

fn main() {
  for start in [0, size / 2, size - 2 * width, size - width] {
    for layout in Layout.all { check(start, layout) }
  }
}

fn check(start: Size, first_layout: Layout) {
  var list = TuningList.of(List.filled(size, u8(0))), rng = random.new(1)
  list.lock(first_layout)
  list.unlock()
  for _ in 0..size / 100 {
    list.insert(start + rng.below(width), 1)
    list.remove(start + rng.below(width))
  }

  if list.layout() != :tree or list.switches().count(switch => switch.source == :tree) > 0 {
    Log.line("edits from {start} on a {first_layout.title} made {list.switches().size} switches")
    panic("the list didn't settle as a tree")
  }
}
