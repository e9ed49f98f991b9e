// Packed lists have to give their memory back, and be quick to pack again. The counts show neither.

import tasks
import tuninglist { Layout, TuningList }

const most_bytes = 8_000_000

fn main() {
  for layout in Layout.all {
    tasks.isolated(limits: tasks.Limits { memory: most_bytes }, () => keep_many(layout)) catch e {
      Log.line("keeping lists that each began as a {layout.title} was stopped: {e}")
      panic("packed lists hold on to their room")
    }
  }

  pack_again_and_again()
}

fn keep_many(layout: Layout) {
  var kept = List<TuningList<Int>>()
  for _ in 0..200 {
    var list = TuningList<Int>.new()
    list.lock(layout)
    if layout == :array { list.unlock() }
    for item in 0..100_000 { list.push(item) }
    while list.size() > 10 { list.pop() }
    list.unlock()
    list.pack()
    kept.push(list)
  }

  first_ten = List.filled_by(10, index => index)
  if kept.any(list => list.to_list() != first_ten) { panic("the items have changed") }
}

// Moving the items each time would take a quarter of an hour.
fn pack_again_and_again() {
  var list = TuningList.of(List.filled_by(1_000_000, index => index))
  before = list.costs()
  start = Clock.monotonic()
  for _ in 0..1000 {
    for _ in 0..1000 { list.pack() }
    if Clock.monotonic() - start >= 1s { panic("packing again is slow") }
  }

  if list.costs() != before or not list.switches().is_empty() { panic("packing was counted") }
}
