// Goes through a range of a layout's items in order.

import ./storage { Storage }

// The items come in segments that are stored together. `index` is where the next segment starts,
// and `at` is the position in this one.
pub type Items<T: Owned> {
  storage: read Storage<T>,
  index: Size,
  end: Size,
  segment: Segment<T>,
  at: Size,
}
  claim @storage.is_valid() and @segment.size() <= @index <= @end <= @storage.length()
  claim @at <= @segment.size() and @segment.is_part_of(@storage.items(), @index - @segment.size())

// Only one of these has any items.
data Segment<T: Owned> { items: [T] = [], slots: [T?] = [], reversed: [T] = [] }

spec fn Segment.size(self) -> Int { @items.size + @slots.size + @reversed.size }

spec fn Segment.is_part_of(self, whole: List<T>, start: Int) -> Bool {
  0 <= start <= whole.size - @size()
    and (@size() == @items.size or @size() == @slots.size or @size() == @reversed.size)
    and (every at, item in @items { identical(item, whole[start + at]) })
    and (every at, slot in @slots { identical(slot, some(whole[start + at])) })
    and every at, item in @reversed { identical(item, whole[start + @size() - 1 - at]) }
}

// The items that `next` has yet to return.
pub spec fn Items.remaining(self) -> List<T> {
  @storage.items()[@index - @segment.size() + @at..@end]
}

internal fn items_of<T: Owned>(stored: Storage<T>, start: Size, end: Size) -> Items<T> {
  proved require stored.is_valid() and start <= end <= stored.length()
  claim identical(result.remaining(), stored.items()[start..end])

  Items { storage: stored, index: start, end, segment: Segment {}, at: 0 }
}

pub Items<T> is Iterator {
  inline fn next(edit self) -> read T? {
    claim never panics
    claim if result is some(item) {
      identical((old self).remaining(), [item] + @remaining())
    } else {
      (old self).remaining().is_empty() and @remaining().is_empty()
    }

    loop {
      invariant identical(@remaining(), (old self).remaining())

      at = @at
      if at < @segment.items.size {
        @at += 1
        return some(@segment.items[at])
      }

      if at < @segment.slots.size {
        @at += 1
        return some(@segment.slots[at] else panic("a segment has no empty slots"))
      }

      if at < @segment.reversed.size {
        @at += 1
        return some(@segment.reversed[@segment.reversed.size - 1 - at])
      }

      if @index == @end { return none }
      @segment = segment_from(@storage, @index, @end)
      @index += @segment.items.size + @segment.slots.size + @segment.reversed.size
      @at = 0
    }
  }
}

fn segment_from<T: Owned>(stored: Storage<T>, index: Size, end: Size) -> Segment<T> {
  proved require stored.is_valid() and index < end <= stored.length()
  claim never panics
  claim 0 < result.size() <= end - index and result.is_part_of(stored.items(), index)

  left = end - index
  match stored {
    :array(items) => Segment { items: items[index..end] }
    :ring(ring) => Segment { slots: ring.segment_from(index).first_items(left) }
    :gap_buffer(buffer) => Segment { slots: buffer.segment_from(index).first_items(left) }
    :two_stacks(stacks) if index < stacks.gap() => Segment {
      items: stacks.before_gap()[index..].first_items(left),
    }
    :two_stacks(stacks) => Segment {
      reversed: stacks.after_gap_reversed()[stacks.size() - end..stacks.size() - index],
    }
    :tree(tree) => Segment { items: tree.segment_from(index).first_items(left) }
  }
}
