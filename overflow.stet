// Changes to a list's size that check for overflow, and the panic if a size or a count overflows.

// This is the one panic that a valid call can reach. It takes 2^56 items, or centuries of work.
pub fn overflowed() -> never { panic("a list's size or one of its counts has overflowed") }

internal inline fn resized(size: Size, change: Int) -> Size {
  proved require -1 <= change <= 1 and size + change >= 0

  Size.of(size + change) else overflowed()
}

pub inline fn grown(size: Size, more: Size) -> Size { Size.of(size + more) else overflowed() }
