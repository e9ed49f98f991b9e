// Uses one list in four ways, and prints each switch that it makes and what the whole run cost.

import random
import tuninglist { Layout, TuningList }

fn main() {
  var list = TuningList<Int>.new()

  for item in 0..10_000 { list.push(item) }
  print_switches(edit list, "Appending")

  for item in 0..5000 {
    list.push(item)
    list.pop_front()
  }

  print_switches(edit list, "Serving a queue")

  for item in 0..2000 { list.insert(4000 + item, item) }
  print_switches(edit list, "Typing in one spot")

  var rng = random.new(1)
  for item in 0..2000 { list.insert(rng.below(list.size()), item) }
  print_switches(edit list, "Inserting all over")

  for _ in 0..100_000 { _ = list.get(rng.below(list.size())) }
  print_switches(edit list, "Reading")

  costs = list.costs()
  Console.print("\nMoves and lookups for all {costs.operations.with_commas()} operations")
  print_total("self-tuning", costs.spent.total() + costs.switching)
  for layout in Layout.all {
    print_total("always a {layout.title}", costs.estimated(layout).total())
  }
}

fn print_switches(edit list: TuningList<Int>, heading: Str) {
  Console.print("{heading}: ends as a {list.layout().title}")
  for switch in list.take_switches() { Console.print("  {switch}") }
}

fn print_total(label: Str, total: i128) {
  Console.print("  {label.pad_end(22)}{Int(total).with_commas().pad_start(12)}")
}
