// Compares short lists that are near a switch with their plain version, through a long burst of
// each kind of call, however it's made. Generated steps seldom stop so near.

import random { Rng }
import tuninglist { Layout, TuningList }
import ../tests/pair { Manner, Pair }
import ../tests/steps { Calls, Spot, Step }

fn main() {
  var rng = random.new(1)
  for _ in 0..1000 {
    (size, steps) = draw_near_a_switch(edit rng)
    for manner in Manner.all {
      start = pair_after(size, steps, manner)
      for calls in Calls.all {
        for spot in [Spot.front, :back, :anywhere] {
          var lists = copy start
          lists.take_step(:burst(calls, spot, 255))
          if not lists.has_same_items() { panic("the items differ from the plain version's") }
        }
      }
    }
  }
}

// Returns a first size, and the steps to take from there.
fn draw_near_a_switch(edit rng: Rng) -> (Size, List<Step>) {
  loop {
    size = rng.below(256)
    steps = List.filled_by(1 + rng.below(6), _ => short_step(edit rng))
    if is_near_a_switch(pair_after(size, steps, :by_index).tuned) { return (size, steps) }
  }
}

fn short_step(edit rng: Rng) -> Step {
  layout = Layout.all[rng.below(Layout.all.size)]
  match rng.below(16) {
    0 => :lock(layout)
    1 => :start_from(layout)
    2 => :unlock
    3 => :clear
    4 => :pack
    else => :burst(
      Calls.all[rng.below(Calls.all.size)],
      Spot.all[rng.below(Spot.all.size)],
      u8(rng.below(4)),
    )
  }
}

fn pair_after(size: Size, steps: [Step], manner: Manner) -> Pair {
  var lists = Pair.new(size, manner)
  for step in steps { lists.take_step(step) }
  lists.take_step(:unlock)
  lists
}

// Some layout has saved over three quarters of what converting would cost.
fn is_near_a_switch(list: TuningList<Int>) -> Bool {
  Layout.all.any(layout => 4 * list.savings(layout).amount() > 3 * list.conversion_cost(layout))
}
