// Goes through a layout's items in order.

import ./storage { Storage }

// The items come in runs that are stored together. `index` is where the next run starts, and `at`
// is the position in this one.
pub type Items<T: Owned> { storage: read Storage<T>, index: Size, run: Run<T>, at: Size }

// Only one of these has any items.
data Run<T: Owned> { items: [T] = [], slots: [T?] = [], reversed: [T] = [] }

pub fn items_of<T: Owned>(stored: Storage<T>) -> Items<T> {
  Items { storage: stored, index: 0, run: Run {}, at: 0 }
}

pub Items<T> is Iterator {
  inline fn next(edit self) -> read T? {
    loop {
      at = @at
      if at < @run.items.size {
        @at += 1
        return some(@run.items[at])
      }

      if at < @run.slots.size {
        @at += 1
        return some(@run.slots[at] else panic("a run has no empty slots"))
      }

      if at < @run.reversed.size {
        @at += 1
        return some(@run.reversed[@run.reversed.size - 1 - at])
      }

      if @index == @storage.size() { return none }
      @run = run_from(@storage, @index)
      @index += @run.items.size + @run.slots.size + @run.reversed.size
      @at = 0
    }
  }
}

// The index has to be where a run starts.
fn run_from<T: Owned>(stored: Storage<T>, index: Size) -> Run<T> {
  match stored {
    :array(items) => Run { items: items[index..] }
    :ring(ring) => Run { slots: ring.run_from(index) }
    :gap_buffer(buffer) => Run { slots: buffer.run_from(index) }
    :two_stacks(stacks) if index < stacks.gap() => Run { items: stacks.before_gap() }
    :two_stacks(stacks) => Run { reversed: stacks.after_gap_reversed() }
    :tree(tree) => Run { items: tree.run_from(index) }
  }
}
