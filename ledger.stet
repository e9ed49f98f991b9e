// A list's running costs and savings, kept so that an operation has little to add up.

import ./accounts { Books, Column, Gain, Work, gain_of, work_of }
import ./costs { Count, Tally }
import ./layouts { Layout, layout_count, slot_lookups }
import ./overflow { overflowed }
import ./switches { Reason, Savings }

// A list's running costs, since it was made.
pub type Costs {
  pub readonly operations: Count,
  // The work that those operations really did.
  pub readonly spent: Tally,
  // What conversions have cost: those that the list chose, and those that `lock` or `pack` asked
  // for.
  pub readonly switching: Count,
  pub readonly locking: Count,
  estimates: [Tally; layout_count],
}

Costs is Equal

// What all the operations would have cost if the list had always had one layout.
pub fn Costs.estimated(self, layout: Layout) -> Tally { @estimates[Int(layout)] }

internal spec fn Costs.reports(self, books: Books) -> Bool {
  @operations == books.operations
    and work_of(@spent) == books.spent
    and @switching == books.switching
    and @locking == books.locking
    and every layout: Layout {
      work_of(@estimated(layout)) == books.column(layout).estimated
    }
}

// What a layout has saved, and what the running costs were when it began to.
data Lead { amount: Count = 0, operations_before: Count = 0, spent_before: Int = 0 }

// The current layout has no lead, so the tree's takes its place.
const lead_count = layout_count - 1

inline fn lead_of(other: Layout, current: Layout) -> Size {
  if other == :tree { Int(current) } else { Int(other) }
}

// The first sums are each layout's losses, apart from those that came out of its savings. So its
// estimate is the real work, plus that sum, minus its savings.
const work_done = layout_count
const tree_searches = layout_count + 1
const sum_count = layout_count + 2

// A sum that's about to overflow gives up this much, and counts one carry.
const carry_size = 1 << 62

pub type Ledger {
  pub readonly operations: Count = 0,
  sums: [Int; sum_count] = [0; sum_count],
  leads: [Lead; lead_count] = [Lead {}; lead_count],
  // Few lists live long enough to need these.
  carries: Box<[Count; sum_count]>? = none,
  // The real lookups minus those estimated for the current layout. Only a switch changes this.
  extra_lookups: i128 = 0,
  pub readonly switching: Count = 0,
  locking: Count = 0,
}

// The numbers that a ledger stands for, while the list has this layout.
pub spec fn Ledger.books(self, current: Layout) -> Books {
  Books {
    operations: @operations,
    spent: work_with(@exact_sum(work_done), @exact_lookups(current) + @extra_lookups),
    switching: @switching,
    locking: @locking,
    array: @column(:array, current),
    ring: @column(:ring, current),
    gap_buffer: @column(:gap_buffer, current),
    tree: @column(:tree, current),
  }
}

spec fn Ledger.column(self, layout: Layout, current: Layout) -> Column {
  savings = if layout == current {
    Gain {}
  } else {
    @gain(Int(if layout == :tree { current } else { layout }))
  }

  total = @exact_sum(work_done) + @exact_sum(Int(layout)) - savings.amount()
  Column { estimated: work_with(total, @exact_lookups(layout)), savings }
}

pub spec fn Ledger.lead(self, layout: Layout, current: Layout) -> Int {
  @column(layout, current).savings.amount()
}

spec fn Ledger.gain(self, at: Int) -> Gain {
  opaque

  require 0 <= at < lead_count
  claim result.amount() == @leads[at].amount

  lead = @leads[at]
  spent = @sums[work_done] - lead.spent_before
  Gain { operations: @operations - lead.operations_before, spent, estimated: spent - lead.amount }
}

spec fn Ledger.exact_sum(self, at: Int) -> Int {
  opaque

  require 0 <= at < sum_count

  @sums[at] + carried(@carries, at)
}

spec fn carried(carries: Box<[Count; sum_count]>?, at: Int) -> Int {
  opaque

  require 0 <= at < sum_count
  claim result >= 0

  if carries is some(counts) { counts[at] * carry_size } else { 0 }
}

spec fn Ledger.exact_lookups(self, layout: Layout) -> Int {
  match layout {
    :array => @operations
    :ring | :gap_buffer => 2 * @operations
    :tree => @operations + @exact_sum(tree_searches)
  }
}

spec fn work_with(total: Int, lookups: Int) -> Work { Work { moves: total - lookups, lookups } }

pub fn Ledger.new() -> Ledger {
  claim result.is_balanced() and result.books(:array) == Books {}

  Ledger {}
}

// `search_lookups` is what a tree reads on the way to the operations' chunks.
pub inline fn Ledger.add_work(edit self, operations: Count, cost: Count, search_lookups: Count) {
  claim never panics except [overflowed]
  claim @operations == old @operations + operations
  claim @sums[work_done] >= 0 or old @sums[work_done] < 0
  claim every at in 0..layout_count { @exact_sum(at) == (old self).exact_sum(at) }
  claim @exact_sum(work_done) == (old self).exact_sum(work_done) + cost
  claim @exact_sum(tree_searches) == (old self).exact_sum(tree_searches) + search_lookups
  claim every at in 0..lead_count {
    was = (old self).gain(at)
    @gain(at) == Gain {
      operations: was.operations + operations,
      spent: was.spent + cost,
      estimated: was.estimated + cost,
    }
  }

  @operations = @operations.checked_add(operations) else overflowed()
  @add(tree_searches, search_lookups)
  @add(work_done, cost)
}

// Enters what a layout would have saved on the work that was just added, or lost if it's negative,
// and returns its savings. Savings that are used up start again from nothing, since a debt would
// let old use outweigh recent use.
internal inline fn Ledger.add_saving(
  edit self,
  layout: Layout,
  current: Layout,
  saving: Int,
) -> ignorable Count {
  spec left = (old self).saved(layout, current) + saving

  proved require saving > Int.min_value()
  claim never panics except [overflowed]
  claim result == @saved(layout, current) and @operations == old @operations
  claim @sums[work_done] >= 0 or old @sums[work_done] < 0
  claim every at in 0..sum_count {
    loss = if at == Int(layout) and layout != current { max(-left, 0) } else { 0 }
    @exact_sum(at) == (old self).exact_sum(at) + loss
  }

  claim every at in 0..lead_count {
    was = (old self).gain(at)
    @gain(at)
      == if layout == current or at != lead_of(layout, current) {
        was
      } else if left > 0 {
        Gain { ..was, estimated: was.estimated - saving }
      } else {
        Gain {}
      }
  }

  if layout == current { return 0 }
  at = lead_of(layout, current)
  amount = @leads[at].amount.checked_add(saving) else overflowed()
  if amount > 0 {
    @leads[at].amount = amount
    return amount
  }

  @leads[at] = Lead { operations_before: @operations, spent_before: @sums[work_done] }
  @add(Int(layout), -amount)
  0
}

pub fn Ledger.add_switch(edit self, source: Layout, target: Layout, cost: Count, reason: Reason) {
  claim never panics except [overflowed]
  claim @books(target) == (old self).books(source).after_switch(cost, reason)

  edit total = if reason is :savings(_) { @switching } else { @locking }
  total = total.checked_add(cost) else overflowed()

  @extra_lookups = @extra_lookups.checked_add(@lookups(source) - @lookups(target)) else overflowed()
  for layout in Layout.all {
    at = Int(layout)
    @sums[at] = @sums[at].checked_sub(@saved(layout, source)) else overflowed()
  }

  @leads = [Lead { operations_before: @operations, spent_before: @sums[work_done] }; lead_count]
}

// A layout has saved no more than was spent since its mark, and that work hasn't paid for a switch.
// If it has no savings, they're marked as beginning with the next operation.
pub spec fn Ledger.is_balanced(self) -> Bool {
  opaque

  @sums[work_done] >= 0 and every at in 0..lead_count {
    gain = @gain(at)
    gain.operations >= 0
      and gain.estimated >= 0
      and (gain.amount() > 0 or gain == Gain {})
      and @switching + gain.spent <= @exact_sum(work_done)
  }
}

pub inline fn Ledger.saved(self, layout: Layout, current: Layout) -> Count {
  if layout == current { 0 } else { @leads[lead_of(layout, current)].amount }
}

internal fn Ledger.savings(self, layout: Layout, current: Layout) -> Savings {
  proved require @is_balanced()
  claim never panics except [overflowed]
  claim gain_of(result) == @books(current).column(layout).savings

  if @saved(layout, current) == 0 { return Savings {} }
  lead = @leads[lead_of(layout, current)]
  spent = @sums[work_done].checked_sub(lead.spent_before) else overflowed()
  Savings {
    operations: @operations - lead.operations_before,
    spent,
    estimated: spent - lead.amount,
  }
}

pub fn Ledger.costs(self, current: Layout) -> Costs {
  claim never panics except [overflowed]
  claim result.reports(@books(current))

  Costs {
    operations: @operations,
    spent: tally_of(
      @sum(work_done),
      @lookups(current).checked_add(@extra_lookups) else overflowed(),
    ),
    switching: @switching,
    locking: @locking,
    estimates: [
      @estimated(:array, current),
      @estimated(:ring, current),
      @estimated(:gap_buffer, current),
      @estimated(:tree, current),
    ],
  }
}

inline fn Ledger.estimated(self, layout: Layout, current: Layout) -> Tally {
  tally_of(@sum(work_done) + @sum(Int(layout)) - @saved(layout, current), @lookups(layout))
}

inline fn Ledger.lookups(self, layout: Layout) -> i128 {
  slots = i128(@operations) * slot_lookups(layout)
  if layout == :tree { slots + @sum(tree_searches) } else { slots }
}

inline fn tally_of(total: i128, lookups: i128) -> Tally {
  Tally { moves: total.checked_sub(lookups) else overflowed(), lookups }
}

inline fn Ledger.sum(self, at: Size) -> i128 {
  require at < sum_count
  claim result == @exact_sum(at)

  if @carries is some(carries) { i128(carries[at]) * carry_size + @sums[at] } else { @sums[at] }
}

// One sum has risen, whether or not it carried.
spec fn Ledger.has_added(self, was: Ledger, at: Int, amount: Int) -> Bool {
  (@sums[work_done] >= 0 or was.sums[work_done] < 0)
    and (every sum in 0..sum_count {
      @exact_sum(sum) == was.exact_sum(sum) + if sum == at { amount } else { 0 }
    })
    and every lead in 0..lead_count {
      @leads[lead].amount == was.leads[lead].amount
        and @leads[lead].operations_before == was.leads[lead].operations_before
        and @gain(lead).spent == was.gain(lead).spent + if at == work_done { amount } else { 0 }
    }
}

inline fn Ledger.add(edit self, at: Size, amount: Count) {
  proved require at < sum_count
  claim never panics except [overflowed]
  claim @has_added(old self, at, amount)

  if @sums[at].checked_add(amount) is some(sum) {
    @sums[at] = sum
    return
  }

  @add_with_carry(at, amount)
}

fn Ledger.add_with_carry(edit self, at: Size, amount: Count) {
  proved require at < sum_count and @sums[at] + amount >= carry_size
  claim never panics except [overflowed]
  claim @has_added(old self, at, amount)

  @sums[at] = @sums[at].checked_add(amount - carry_size) else overflowed()
  var carries = @carries.take() else Box.of([Count(0); sum_count])
  carries[at] = carries[at].checked_add(1) else overflowed()
  @carries = carries
  if at == work_done {
    for edit lead in @leads {
      lead.spent_before = lead.spent_before.checked_sub(carry_size) else overflowed()
    }
  }
}
