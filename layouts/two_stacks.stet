// A gap buffer whose sides are stacks with their tops facing the gap. It can take twice the memory
// of one in slots, but converts to and from an array without touching the items before the gap.

import ./order { is_insertion }

const before = 0
const after = 1

// The side after the gap is in reverse order.
pub type TwoStacks<T: Owned> { sides: [List<T>; 2] }

pub spec fn TwoStacks.items(self) -> List<T> { @sides[before] + @sides[after].reversed() }

pub fn TwoStacks.of(take items: List<T>, gap: Size) -> TwoStacks<T> {
  claim identical(result.items(), old items) and result.gap() == gap

  var stacks = TwoStacks<T> { sides: [items, []] }
  stacks.move_gap(gap)
  stacks
}

pub fn TwoStacks.into_list(take self) -> List<T> {
  claim identical(result, old @items())

  @move_gap(@size())
  @sides[before].take()
}

pub fn TwoStacks.size(self) -> Size { @sides[before].size + @sides[after].size }

// The number of items before the gap.
pub fn TwoStacks.gap(self) -> Size { @sides[before].size }

pub fn TwoStacks.before_gap(self) -> [T] { @sides[before] }

pub fn TwoStacks.after_gap_reversed(self) -> [T] { @sides[after] }

pub inline fn TwoStacks.at(self, index: Size) -> edit T {
  from_end = @size() - 1 - index
  @sides[Int(index >= @gap())][if index >= @gap() { from_end } else { index }]
}

pub inline fn TwoStacks.insert(edit self, index: Size, take item: T) {
  claim is_insertion(old @items(), index, old item, @items()) and @gap() == index + 1

  if index != @gap() { @move_gap(index) }
  @sides[before].push(item)
}

pub inline fn TwoStacks.remove(edit self, index: Size) -> T {
  claim is_insertion(@items(), index, result, old @items()) and @gap() == index

  side = Int(index >= @gap())
  if index + 1 - side != @gap() { @move_gap(index + 1 - side) }
  pop_top(edit @sides[side])
}

fn TwoStacks.move_gap(edit self, gap: Size) {
  claim identical(@items(), old @items()) and @gap() == gap

  distance = gap - @gap()
  if distance < 0 {
    move_tops(edit @sides[before], edit @sides[after], -distance)
  } else {
    move_tops(edit @sides[after], edit @sides[before], distance)
  }
}

inline fn move_tops<T: Owned>(edit source: List<T>, edit target: List<T>, count: Size) {
  require count <= source.size
  claim identical(source, (old source)[..old source.size - count])
  claim identical(target, old target + (old source)[source.size..].reversed())

  target.reserve(count)
  for _ in 0..count { target.push(pop_top(edit source)) }
}

inline fn pop_top<T: Owned>(edit side: List<T>) -> T {
  side.pop() else panic("the gap never moves past an end")
}
