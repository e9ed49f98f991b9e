// Makes the same calls on a list and on its plain version, and panics if any answer differs.

import tuninglist { Layout, TuningList }
import ./plain/plain_list { PlainList }
import ./steps { BlockEdit, Blocks, Call, Calls, Picker, Spot, Step, block_edits_per_step }

// How the list is called. An edit at an end can give its index, or be a push or a pop. One that's
// `interrupted` goes by the ends, with calls that change nothing in between. One that goes
// `by_blocks` is a block of one. The plain version is always just given the index.
pub type Manner = either_way | by_index | by_ends | interrupted | by_blocks

type IdleCall =
  | restate_lock
  | lock_and_unlock
  | miss
  | pop_nothing
  | clear_nothing
  | splice_nothing
  | pack_in_place

pub type Pair {
  pub readonly tuned: TuningList<Int>,
  plain: PlainList<Int>,
  manner: Manner,
  picker: Picker,
}

pub fn Pair.new(size: Size, manner: Manner = :either_way) -> Pair {
  items = List.filled_by(size, index => index)
  Pair { tuned: TuningList.of(items), plain: PlainList.of(items), manner, picker: Picker(size) }
}

// Compares the accounts after every call.
pub fn Pair.take_step(edit self, step: Step) {
  match step {
    :burst(calls, spot, repeats) => for _ in 0..=Int(repeats) { @run(calls, spot, 1) }
    :blocks(blocks, spot, length) => @run_blocks(blocks, spot, length.longest, block_edits_per_step)
    :lock(layout) => @lock(layout)
    :unlock => @unlock()
    :start_from(layout) => {
      @lock(layout)
      @unlock()
    }
    :clear => {
      @tuned.clear()
      @plain.clear()
    }
    :pack => {
      @tuned.pack()
      @plain.pack()
    }
  }

  @compare_accounts()
}

fn Pair.lock(edit self, layout: Layout) {
  @tuned.lock(layout)
  @plain.lock(layout)
}

fn Pair.unlock(edit self) {
  @tuned.unlock()
  @plain.unlock()
}

// Only compares the accounts at the end.
pub fn Pair.run(edit self, calls: Calls, spot: Spot, count: Int) {
  for _ in 0..count {
    if @picker.call(calls, spot, @plain.size()) is some((call, index)) { @make_call(call, index) }
  }

  @compare_accounts()
}

// Edits blocks of up to this many items, and compares the accounts after each.
pub fn Pair.run_blocks(edit self, blocks: Blocks, spot: Spot, longest: Size, count: Int) {
  for _ in 0..count {
    BlockEdit { start, end, added } = @picker.block_edit(blocks, spot, longest, @plain.size())
    first_item = -@picker.rng.below(1_000_000)
    block = List.filled_by(added, at => first_item - at)
    replaced = @plain.replace_range(start, end, block)
    same("iter_range", @tuned.iter_range(start, end).map(item => Int(item)) == replaced)
    same("replace_range", @tuned.replace_range(start, end, block) == replaced)
    @compare_accounts()
  }
}

fn Pair.make_call(edit self, call: Call, index: Int) {
  item = -@picker.rng.below(1_000_000)
  size = @plain.size()
  by_ends = match @manner {
    :either_way => item % 4 != 0
    :by_index | :by_blocks => false
    :by_ends | :interrupted => true
  }

  match call {
    :get => same("get", @tuned.get(index) == @plain.get(index))
    :set if @manner == :by_blocks => same(
      "replace_range",
      @tuned.replace_range(index, index + 1, [item]) == [@plain.set(index, item)],
    )
    :insert if @manner == :by_blocks => {
      @plain.insert(index, item)
      @tuned.insert_all(index, [item])
    }
    :remove if @manner == :by_blocks =>
      same("remove_range", @tuned.remove_range(index, index + 1) == [@plain.remove(index)])
    :set => same("set", @tuned.set(index, item) == @plain.set(index, item))
    :insert => {
      @plain.insert(index, item)
      if index == size and by_ends {
        @tuned.push(item)
      } else if index == 0 and by_ends {
        @tuned.push_front(item)
      } else {
        @tuned.insert(index, item)
      }
    }
    :remove => {
      removed = if index == size - 1 and by_ends {
        @tuned.pop()
      } else if index == 0 and by_ends {
        @tuned.pop_front()
      } else {
        some(@tuned.remove(index))
      }

      same("remove", removed == @plain.remove(index))
    }
  }

  nearby = index + @picker.rng.below(300) - 150
  same("peek", @tuned.peek(nearby) == @plain.peek(nearby))
  if @manner == :interrupted {
    @change_nothing(IdleCall.all[@picker.rng.below(IdleCall.all.size)])
  }
}

fn Pair.change_nothing(edit self, call: IdleCall) {
  edit list = @tuned
  match call {
    :restate_lock => if list.is_locked() { list.lock(list.layout()) } else { list.unlock() }
    :lock_and_unlock => if not list.is_locked() {
      list.lock(list.layout())
      list.unlock()
    }
    :miss => same("get", list.get(list.size()) is none)
    :pop_nothing => if list.is_empty() {
      same("pop", list.pop() is none and list.pop_front() is none)
    }
    :clear_nothing => if list.is_empty() { list.clear() }
    :splice_nothing => {
      index = @picker.rng.below(list.size() + 1)
      same("replace_range", list.replace_range(index, index, []).is_empty())
    }
    :pack_in_place => if list.layout() == :array or list.is_locked() { list.pack() }
  }
}

fn Pair.compare_accounts(edit self) {
  same("size", @tuned.size() == @plain.size())
  same("layout", @tuned.layout() == @plain.layout())
  same("is_locked", @tuned.is_locked() == @plain.is_locked())
  same("take_switches", @tuned.take_switches() == @plain.take_switches())

  costs = @tuned.costs()
  plain_costs = @plain.costs()
  same("operations", costs.operations == plain_costs.operations)
  same("spent", costs.spent == plain_costs.spent)
  same("switching", costs.switching == plain_costs.switching)
  same("locking", costs.locking == plain_costs.locking)
  for layout in Layout.all {
    same("estimated", costs.estimated(layout) == plain_costs.estimated(layout))
    same("savings", @tuned.savings(layout) == @plain.savings(layout))
    same("conversion_cost", @tuned.conversion_cost(layout) == @plain.conversion_cost(layout))
  }
}

pub fn Pair.has_same_items(self) -> Bool {
  items = (copy @plain).into_list()
  @tuned.to_list() == items and (copy @tuned).into_list() == items
}

fn same(name: Str, is_same: Bool) {
  if not is_same { panic("`{name}` differs from the plain version's") }
}
