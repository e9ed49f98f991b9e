// Goes through a range of a layout's items in order.

import ./storage { Storage }

// The items come in runs that are stored together. `index` is where the next run starts, and `at`
// is the position in this one.
pub type Items<T: Owned> { storage: read Storage<T>, index: Size, end: Size, run: Run<T>, at: Size }
  claim @storage.is_valid() and @run.size() <= @index <= @end <= @storage.length()
  claim @at <= @run.size() and @run.is_part_of(@storage.items(), @index - @run.size())

// Only one of these has any items.
data Run<T: Owned> { items: [T] = [], slots: [T?] = [], reversed: [T] = [] }

spec fn Run.size(self) -> Int { @items.size + @slots.size + @reversed.size }

spec fn Run.is_part_of(self, whole: List<T>, start: Int) -> Bool {
  0 <= start <= whole.size - @size()
    and (@size() == @items.size or @size() == @slots.size or @size() == @reversed.size)
    and (every at, item in @items { identical(item, whole[start + at]) })
    and (every at, slot in @slots { identical(slot, some(whole[start + at])) })
    and every at, item in @reversed { identical(item, whole[start + @size() - 1 - at]) }
}

// The items that `next` has yet to return.
pub spec fn Items.remaining(self) -> List<T> { @storage.items()[@index - @run.size() + @at..@end] }

internal fn items_of<T: Owned>(stored: Storage<T>, start: Size, end: Size) -> Items<T> {
  proved require stored.is_valid() and start <= end <= stored.length()
  claim identical(result.remaining(), stored.items()[start..end])

  Items { storage: stored, index: start, end, run: Run {}, at: 0 }
}

pub Items<T> is Iterator {
  inline fn next(edit self) -> read T? {
    claim never panics
    claim if result is some(item) {
      identical((old self).remaining(), [item] + @remaining())
    } else {
      (old self).remaining().is_empty() and @remaining().is_empty()
    }

    loop {
      invariant identical(@remaining(), (old self).remaining())

      at = @at
      if at < @run.items.size {
        @at += 1
        return some(@run.items[at])
      }

      if at < @run.slots.size {
        @at += 1
        return some(@run.slots[at] else panic("a run has no empty slots"))
      }

      if at < @run.reversed.size {
        @at += 1
        return some(@run.reversed[@run.reversed.size - 1 - at])
      }

      if @index == @end { return none }
      @run = run_from(@storage, @index, @end)
      @index += @run.items.size + @run.slots.size + @run.reversed.size
      @at = 0
    }
  }
}

fn run_from<T: Owned>(stored: Storage<T>, index: Size, end: Size) -> Run<T> {
  proved require stored.is_valid() and index < end <= stored.length()
  claim never panics
  claim 0 < result.size() <= end - index and result.is_part_of(stored.items(), index)

  left = end - index
  match stored {
    :array(items) => Run { items: items[index..end] }
    :ring(ring) => Run { slots: ring.run_from(index).first_items(left) }
    :gap_buffer(buffer) => Run { slots: buffer.run_from(index).first_items(left) }
    :two_stacks(stacks) if index < stacks.gap() => Run {
      items: stacks.before_gap()[index..].first_items(left),
    }
    :two_stacks(stacks) => Run {
      reversed: stacks.after_gap_reversed()[stacks.size() - end..stacks.size() - index],
    }
    :tree(tree) => Run { items: tree.run_from(index).first_items(left) }
  }
}
