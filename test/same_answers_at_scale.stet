// Compares a list of a million items with its plain version, through every kind of use.

import ../tests/pair { Pair }
import ../tests/steps { Calls, Spot }

fn main() {
  var lists = Pair.new(1_000_000)
  for spot in Spot.all {
    for calls in [Calls.edits, :gets, :inserts, :mixed, :removals, :sets] {
      lists.run(calls, spot, 100_000)
      if not lists.has_same_items() { panic("the items differ from the plain version's") }
    }
  }

  // This takes the tree down through each of its heights, and up again.
  for calls in [Calls.removals, :inserts] {
    lists.run(calls, :anywhere, 1_100_000)
    if not lists.has_same_items() { panic("the items differ from the plain version's") }
  }
}
