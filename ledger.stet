// A list's running costs and savings, kept so that an operation has little to add up.

import ./costs { Count, Tally }
import ./layouts/storage { Layout, layout_count, slot_lookups }
import ./switches { Savings }

// A list's running costs, since it was made.
pub type Costs {
  pub readonly operations: Count,
  // The work that those operations really did.
  pub readonly spent: Tally,
  // What conversions have cost: those that the list chose, and those that `lock` asked for.
  pub readonly switching: Count,
  pub readonly locking: Count,
  estimates: [Tally; layout_count],
}

Costs is Equal

// What all the operations would have cost if the list had always had one layout.
pub fn Costs.estimated(self, layout: Layout) -> Tally { @estimates[Int(layout)] }

// What a layout has saved, and what the running costs were when it began to.
data Lead { amount: Count = 0, operations_before: Count = 0, spent_before: Int = 0 }

// The current layout has no lead, so the tree's takes its place.
const lead_count = layout_count - 1

inline fn lead_of(other: Layout, current: Layout) -> Size {
  if other == :tree { Int(current) } else { Int(other) }
}

// The first sums are each layout's losses, apart from those that came out of its savings. So its
// estimate is the real work, plus that sum, minus its savings.
const work_done = layout_count
const tree_searches = layout_count + 1
const sum_count = layout_count + 2

// A sum that's about to overflow gives up this much, and counts one carry.
const carry_size = 1 << 62

pub type Ledger {
  pub readonly operations: Count = 0,
  sums: [Int; sum_count] = [0; sum_count],
  leads: [Lead; lead_count] = [Lead {}; lead_count],
  // Few lists live long enough to need these.
  carries: Box<[Count; sum_count]>? = none,
  // The real lookups minus those estimated for the current layout. Only a switch changes this.
  extra_lookups: i128 = 0,
  pub readonly switching: Count = 0,
  locking: Count = 0,
}

pub fn Ledger.new() -> Ledger { Ledger {} }

// `search_lookups` is what a tree reads on the way to the operations' chunks.
pub inline fn Ledger.add_work(edit self, operations: Count, cost: Count, search_lookups: Count) {
  @operations += operations
  @add(tree_searches, search_lookups)
  @add(work_done, cost)
}

// Enters what a layout would have saved on the work that was just added, or lost if it's negative,
// and returns its savings. Savings that are used up start again from nothing, since a debt would
// let old use outweigh recent use.
pub inline fn Ledger.add_saving(
  edit self,
  layout: Layout,
  current: Layout,
  saving: Int,
) -> ignorable Count {
  if layout == current { return 0 }
  at = lead_of(layout, current)
  amount = @leads[at].amount + saving
  if amount > 0 {
    @leads[at].amount = amount
    return amount
  }

  @leads[at] = Lead { operations_before: @operations, spent_before: @sums[work_done] }
  @add(Int(layout), -amount)
  0
}

pub fn Ledger.add_switch(edit self, source: Layout, target: Layout, cost: Count, is_locked: Bool) {
  edit total = if is_locked { @locking } else { @switching }
  total += cost

  @extra_lookups += @lookups(source) - @lookups(target)
  for layout in Layout.all { @sums[Int(layout)] -= @saved(layout, source) }
  @leads = [Lead { operations_before: @operations, spent_before: @sums[work_done] }; lead_count]
}

// A layout has saved no more than was spent since its mark, and that work hasn't paid for a switch.
// If it has no savings, they're marked as beginning with the next operation.
pub spec fn Ledger.is_balanced(self) -> Bool {
  @sums[work_done] >= 0 and every lead in @leads {
    spent = @sums[work_done] - lead.spent_before
    lead.amount <= spent
      and (lead.amount > 0 or spent == 0)
      and @switching + spent <= @sum(work_done)
      and lead.operations_before <= @operations
  }
}

pub inline fn Ledger.saved(self, layout: Layout, current: Layout) -> Count {
  if layout == current { 0 } else { @leads[lead_of(layout, current)].amount }
}

pub fn Ledger.savings(self, layout: Layout, current: Layout) -> Savings {
  if @saved(layout, current) == 0 { return Savings {} }
  lead = @leads[lead_of(layout, current)]
  spent = @sums[work_done] - lead.spent_before
  Savings {
    operations: @operations - lead.operations_before,
    spent,
    estimated: spent - lead.amount,
  }
}

pub fn Ledger.costs(self, current: Layout) -> Costs {
  Costs {
    operations: @operations,
    spent: tally_of(@sum(work_done), @lookups(current) + @extra_lookups),
    switching: @switching,
    locking: @locking,
    estimates: [
      @estimated(:array, current),
      @estimated(:ring, current),
      @estimated(:gap_buffer, current),
      @estimated(:tree, current),
    ],
  }
}

inline fn Ledger.estimated(self, layout: Layout, current: Layout) -> Tally {
  tally_of(@sum(work_done) + @sum(Int(layout)) - @saved(layout, current), @lookups(layout))
}

inline fn Ledger.lookups(self, layout: Layout) -> i128 {
  slots = i128(@operations) * slot_lookups(layout)
  if layout == :tree { slots + @sum(tree_searches) } else { slots }
}

inline fn tally_of(total: i128, lookups: i128) -> Tally {
  Tally { moves: total - lookups, lookups }
}

inline fn Ledger.sum(self, at: Size) -> i128 {
  if @carries is some(carries) { i128(carries[at]) * carry_size + @sums[at] } else { @sums[at] }
}

inline fn Ledger.add(edit self, at: Size, amount: Count) {
  if @sums[at].checked_add(amount) is some(sum) {
    @sums[at] = sum
    return
  }

  @add_with_carry(at, amount)
}

fn Ledger.add_with_carry(edit self, at: Size, amount: Count) {
  @sums[at] += amount - carry_size
  var carries = @carries.take() else Box.of([Count(0); sum_count])
  carries[at] += 1
  @carries = carries
  if at == work_done {
    for edit lead in @leads { lead.spent_before -= carry_size }
  }
}
