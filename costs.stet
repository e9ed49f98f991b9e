// The units that work is counted in.

import ./overflow { overflowed }

pub type Count = Int where it >= 0

// One operation's moves or lookups. None comes near this limit, which lets a total fit in an Int.
type Units = Int where 0 <= it <= 1 << 60

// What one operation costs, whether it's on one item or a block. A move puts an item in, takes it
// out or shifts it to another slot. A lookup reaches a slot, or reads one piece of bookkeeping on
// the way to it.
pub data Cost { moves: Units = 0, lookups: Units = 0 }

pub inline fn Cost.total(self) -> Count { @moves + @lookups }

pub inline fn Cost.add_moves(edit self, moves: Size) {
  @moves = Units.of(@moves + moves) else overflowed()
}

pub inline fn Cost.add_lookups(edit self, lookups: Size) {
  @lookups = Units.of(@lookups + lookups) else overflowed()
}

// The costs of many operations. Estimates add up far faster than real work can, and those for a
// large, busy queue would overflow an Int within days.
pub data Tally { moves: i128 = 0, lookups: i128 = 0 }

pub fn Tally.total(self) -> i128 { @moves + @lookups }
