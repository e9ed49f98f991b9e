// The rules for counting and switching, one operation at a time, as README.md gives them. This is
// only for claims. It shares no code with the tuner, apart from how a new tree is searched.

import ./costs { Cost, Tally }
import ./estimates { Action, Operation, Splice }
import ./layouts { Layout }
import ./new_tree
import ./switches { Reason, Savings, Switch }

pub spec data Work { moves: Int = 0, lookups: Int = 0 }

pub spec fn Work.total(self) -> Int { @moves + @lookups }

pub spec fn Work.plus(self, more: Work) -> Work {
  Work { moves: @moves + more.moves, lookups: @lookups + more.lookups }
}

pub spec fn Work.minus(self, less: Work) -> Work {
  Work { moves: @moves - less.moves, lookups: @lookups - less.lookups }
}

pub spec fn work_in(cost: Cost) -> Work { Work { moves: cost.moves, lookups: cost.lookups } }

pub spec fn work_of(tally: Tally) -> Work { Work { moves: tally.moves, lookups: tally.lookups } }

// A layout's savings: what the latest few operations cost, and what they'd have cost there.
pub spec data Gain { operations: Int = 0, spent: Int = 0, estimated: Int = 0 }

pub spec fn Gain.amount(self) -> Int { @spent - @estimated }

pub spec fn gain_of(savings: Savings) -> Gain {
  Gain { operations: savings.operations, spent: savings.spent, estimated: savings.estimated }
}

// What's kept for each layout.
pub spec data Column { estimated: Work = Work {}, savings: Gain = Gain {} }

// Savings that are used up start again from nothing.
pub spec fn Column.after(self, operations: Int, spent: Work, estimate: Work) -> Column {
  savings = Gain {
    operations: @savings.operations + operations,
    spent: @savings.spent + spent.total(),
    estimated: @savings.estimated + estimate.total(),
  }

  Column {
    estimated: @estimated.plus(estimate),
    savings: if savings.amount() > 0 { savings } else { Gain {} },
  }
}

pub spec data Books {
  operations: Int = 0,
  spent: Work = Work {},
  switching: Int = 0,
  locking: Int = 0,
  array: Column = Column {},
  ring: Column = Column {},
  gap_buffer: Column = Column {},
  tree: Column = Column {},
}

pub spec fn Books.column(self, layout: Layout) -> Column {
  match layout {
    :array => @array
    :ring => @ring
    :gap_buffer => @gap_buffer
    :tree => @tree
  }
}

// What some operations would cost in each layout.
pub spec data Estimates { array: Work, ring: Work, gap_buffer: Work, tree: Work }

pub spec fn Estimates.of(self, layout: Layout) -> Work {
  match layout {
    :array => @array
    :ring => @ring
    :gap_buffer => @gap_buffer
    :tree => @tree
  }
}

pub spec fn Books.after(self, operations: Int, current: Layout, costs: Estimates) -> Books {
  spent = costs.of(current)
  Books {
    ..self,
    operations: @operations + operations,
    spent: @spent.plus(spent),
    array: @array.after(operations, spent, costs.array),
    ring: @ring.after(operations, spent, costs.ring),
    gap_buffer: @gap_buffer.after(operations, spent, costs.gap_buffer),
    tree: @tree.after(operations, spent, costs.tree),
  }
}

// Every layout's savings start again. A lock or packing asks for a switch, and the list chooses the
// rest.
pub spec fn Books.after_switch(self, cost: Int, reason: Reason) -> Books {
  Books {
    ..self,
    switching: @switching + if reason is :savings(_) { cost } else { 0 },
    locking: @locking + if reason is :locked | :packed { cost } else { 0 },
    array: Column { estimated: @array.estimated },
    ring: Column { estimated: @ring.estimated },
    gap_buffer: Column { estimated: @gap_buffer.estimated },
    tree: Column { estimated: @tree.estimated },
  }
}

// Everything that a list's counts and switches depend on, apart from the shape of its tree.
pub spec data Accounts {
  size: Int,
  gap: Int,
  layout: Layout = :array,
  is_locked: Bool = false,
  books: Books = Books {},
}

// How many items an insert or a removal has to shift, in a list with this size and gap.
pub spec fn shifts(layout: Layout, size: Int, gap: Int, operation: Operation) -> Int {
  before = operation.index
  after = size - before - Int(operation.action == :remove)
  match layout {
    :array => after
    :ring => min(before, after)
    :gap_buffer => max(before - gap, after - (size - gap))
    :tree => after - (size - new_tree.end_of_chunk(size, before))
  }
}

pub spec fn is_edit(action: Action) -> Bool { action == :insert or action == :remove }

pub spec fn estimate(layout: Layout, size: Int, gap: Int, operation: Operation) -> Work {
  shifted = if is_edit(operation.action) { shifts(layout, size, gap, operation) } else { 0 }
  lookups = match layout {
    :array => 1
    :ring | :gap_buffer => 2
    :tree => 1 + new_tree.lookups_for(size, operation.index)
  }

  Work { moves: Int(operation.action != :get) + shifted, lookups }
}

// An operation costs what's estimated for the list's layout. A real tree may not be as a new one
// is, but it reaches a slot too, and only an insert or a removal shifts anything.
pub spec fn Accounts.allows(self, operation: Operation, work: Work) -> Bool {
  shifted = work.moves - Int(operation.action != :get)
  if @layout == :tree {
    work.lookups >= 1 and shifted >= 0 and (shifted == 0 or is_edit(operation.action))
  } else {
    work == estimate(@layout, @size, @gap, operation)
  }
}

// The accounts once an operation that did this much work has been counted, but before any switch.
pub spec fn Accounts.after(self, operation: Operation, work: Work) -> Accounts {
  opaque

  claim result.layout == @layout and result.is_locked == @is_locked
  claim result.books.operations == @books.operations + 1
  claim if @allows(operation, work) { result.books.spent == @books.spent.plus(work) }
  claim result.size == @size + Int(operation.action == :insert) - Int(operation.action == :remove)
  claim result.gap
    == if is_edit(operation.action) {
      operation.index + Int(operation.action == :insert)
    } else {
      @gap
    }

  costs = Estimates {
    array: estimate(:array, @size, @gap, operation),
    ring: estimate(:ring, @size, @gap, operation),
    gap_buffer: estimate(:gap_buffer, @size, @gap, operation),
    tree: if @layout == :tree { work } else { estimate(:tree, @size, @gap, operation) },
  }

  (size, gap) = match operation.action {
    :get | :set => (@size, @gap)
    :insert => (@size + 1, operation.index + 1)
    :remove => (@size - 1, operation.index)
  }

  Accounts { ..self, size, gap, books: @books.after(1, @layout, costs) }
}

// A block edit moves each item that it overwrites, inserts or removes.
pub spec fn own_moves(splice: Splice) -> Int { max(splice.end - splice.start, splice.added) }

// It overwrites what it can, and then inserts or removes the rest just after those.
pub spec fn splice_shifts(layout: Layout, size: Int, gap: Int, splice: Splice) -> Int {
  removed = splice.end - splice.start
  if removed == splice.added { return 0 }

  before = splice.start + min(removed, splice.added)
  after = size - splice.end
  match layout {
    :array => after
    :ring => min(before, after)
    :gap_buffer => if gap < before { before - gap } else { max(gap - splice.end, 0) }
    :tree => {
      index = if splice.added > removed { before } else { splice.end - 1 }
      new_tree.end_of_chunk(size, index) - splice.end
    }
  }
}

// A tree makes the search at the range's start once for every 64 of the block's own moves, rounded
// up, and reaches one slot.
pub spec fn splice_estimate(layout: Layout, size: Int, gap: Int, splice: Splice) -> Work {
  lookups = if layout == :tree {
    1 + (own_moves(splice) + 63) / 64 * new_tree.lookups_for(size, splice.start)
  } else {
    estimate(layout, size, gap, Operation { action: :get, index: splice.start }).lookups
  }

  Work { moves: own_moves(splice) + splice_shifts(layout, size, gap, splice), lookups }
}

// A real tree makes at most 1,000 moves besides the block's own, and none if the size stays.
pub spec fn Accounts.allows_splice(self, splice: Splice, work: Work) -> Bool {
  most = if splice.end - splice.start == splice.added { 0 } else { 1000 }
  if @layout == :tree {
    work.lookups >= 1 and 0 <= work.moves - own_moves(splice) <= most
  } else {
    work == splice_estimate(@layout, @size, @gap, splice)
  }
}

// The accounts once a block edit that did this much work has been counted, but before any switch.
pub spec fn Accounts.after_splice(self, splice: Splice, work: Work) -> Accounts {
  opaque

  claim result.layout == @layout and result.is_locked == @is_locked
  claim result.books.operations == @books.operations + 1
  claim if @allows_splice(splice, work) { result.books.spent == @books.spent.plus(work) }
  claim result.size == @size - (splice.end - splice.start) + splice.added
  claim result.gap == if result.size == @size { @gap } else { splice.start + splice.added }

  costs = Estimates {
    array: splice_estimate(:array, @size, @gap, splice),
    ring: splice_estimate(:ring, @size, @gap, splice),
    gap_buffer: splice_estimate(:gap_buffer, @size, @gap, splice),
    tree: if @layout == :tree { work } else { splice_estimate(:tree, @size, @gap, splice) },
  }

  size = @size - (splice.end - splice.start) + splice.added
  gap = if size == @size { @gap } else { splice.start + splice.added }
  Accounts { ..self, size, gap, books: @books.after(1, @layout, costs) }
}

pub spec fn cost_of_converting(source: Layout, target: Layout, size: Int) -> Int {
  if target == source { return 0 }
  if source == :array or target == :array { 256 + size } else { 256 + 2 * size }
}

pub spec fn Accounts.conversion_cost(self, target: Layout) -> Int {
  cost_of_converting(@layout, target, @size)
}

spec fn Accounts.surplus(self, layout: Layout) -> Int {
  @books.column(layout).savings.amount() - @conversion_cost(layout)
}

// The first of the layouts whose savings exceed the cost of converting by the most.
pub spec fn Accounts.due_layout(self) -> Layout? {
  opaque

  most = max(max(@surplus(:array), @surplus(:ring)), max(@surplus(:gap_buffer), @surplus(:tree)))
  if @is_locked or most <= 0 { return none }
  if @surplus(:array) == most { return some(:array) }
  if @surplus(:ring) == most { return some(:ring) }
  if @surplus(:gap_buffer) == most { some(:gap_buffer) } else { some(:tree) }
}

// A list can truly give this reason for a switch. Only a lock can switch one that's locked.
pub spec fn Accounts.allows_switch(self, target: Layout, reason: Reason) -> Bool {
  match reason {
    :savings(savings) => not @is_locked and gain_of(savings) == @books.column(target).savings
    :locked => @is_locked
    :packed => not @is_locked and target == :array
  }
}

pub spec fn Accounts.after_switch(self, target: Layout, reason: Reason) -> Accounts {
  Accounts { ..self, layout: target, books: @books.after_switch(@conversion_cost(target), reason) }
}

// A history has gained one switch, whose numbers are those of these accounts.
pub spec fn Accounts.is_recorded(
  self,
  target: Layout,
  reason: Reason,
  earlier: [Switch],
  later: [Switch],
) -> Bool {
  switch = later.last() else return false
  later == earlier + [switch]
    and switch.after_operations == @books.operations
    and switch.size == @size
    and switch.source == @layout
    and switch.target == target
    and switch.conversion_cost == @conversion_cost(target)
    and switch.reason == reason
    and @allows_switch(target, reason)
}

// A list has gone from these accounts to `after` by a switch whose reason is its savings. This is
// opaque and isn't given the list, which keeps the proof for `get` quick, here and in importers.
pub spec fn Accounts.is_chosen(
  self,
  target: Layout,
  after: Accounts,
  earlier: [Switch],
  later: [Switch],
) -> Bool {
  opaque

  reason = later.last()?.reason else return false
  reason is :savings(_)
    and after == @after_switch(target, reason)
    and @is_recorded(target, reason, earlier, later)
}
