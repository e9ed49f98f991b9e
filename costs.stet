// The units that work is counted in.

pub type Count = Int where it >= 0

// What one operation or conversion costs. A move puts an item in, takes it out or shifts it to
// another slot. A lookup reaches a slot, or reads one piece of bookkeeping on the way to it.
pub data Cost { moves: Count = 0, lookups: Count = 0 }

pub inline fn Cost.total(self) -> Count { @moves + @lookups }

// The costs of many operations. Estimates add up far faster than real work can, and those for a
// large, busy queue would overflow an Int within days.
pub data Tally { moves: i128 = 0, lookups: i128 = 0 }

pub fn Tally.total(self) -> i128 { @moves + @lookups }

// This is the one panic that a valid call can reach. It takes 2^56 items, or centuries of work.
pub fn overflowed() -> never { panic("a list's size or one of its counts has overflowed") }

internal inline fn resized(size: Size, change: Int) -> Size {
  proved require -1 <= change <= 1 and size + change >= 0

  Size.of(size + change) else overflowed()
}

// What a tree has done so far for a block edit, apart from reaching its first slot.
pub data BlockCost { moves: Size = 0, lookups: Size = 0 }

pub inline fn grown(size: Size, more: Size) -> Size { Size.of(size + more) else overflowed() }

pub inline fn BlockCost.add_moves(edit self, moves: Size) { @moves = grown(@moves, moves) }

pub inline fn BlockCost.add_lookups(edit self, lookups: Size) {
  @lookups = grown(@lookups, lookups)
}
