// The units that work is counted in.

import tuninglist { Count, Tally }

// What one operation or conversion costs. A move puts an item in, takes it out or shifts it to
// another slot. A lookup reaches a slot, or reads one piece of bookkeeping on the way to it.
pub data Cost { moves: Count = 0, lookups: Count = 0 }

pub fn Cost.total(self) -> Count { @moves + @lookups }

pub fn Cost.add_to(self, edit tally: Tally) {
  tally.moves += @moves
  tally.lookups += @lookups
}
