// Keeps a list's accounts, and decides when it should switch. It never sees the items.

import tuninglist { Count, Layout, Reason, Savings, Switch, Tally }
import ./costs { Cost }
import ./estimates { Operation, Shape, Splice, operation_cost, splice_cost }

const layout_count = 4
const no_savings: [Savings; layout_count] = [Savings {}; layout_count]

// What a conversion costs besides its items. This stands for allocating the new layout, and keeps a
// short list from switching for the sake of a few moves.
pub const conversion_overhead = 256

// A list's running costs, since it was made.
pub type Costs {
  pub readonly operations: Count = 0,
  // The work that those operations really did.
  pub readonly spent: Tally = Tally {},
  // What conversions have cost: those that the list chose, and those that `lock` or `pack` asked
  // for.
  pub readonly switching: Count = 0,
  pub readonly locking: Count = 0,
  estimates: [Tally; layout_count] = [Tally {}; layout_count],
}

Costs is Equal

// What all the operations would have cost if the list had always had one layout.
pub fn Costs.estimated(self, layout: Layout) -> Tally { @estimates[Int(layout)] }

pub type Tuner {
  pub readonly layout: Layout,
  pub readonly shape: Shape,
  pub readonly costs: Costs = Costs {},
  pub readonly is_locked: Bool = false,
  pub readonly switches: List<Switch> = [],
  savings_by_layout: [Savings; layout_count] = no_savings,
}

pub fn Tuner.new(size: Size) -> Tuner { Tuner { layout: :array, shape: Shape { size, gap: size } } }

pub fn Tuner.savings(self, layout: Layout) -> Savings { @savings_by_layout[Int(layout)] }

pub fn Tuner.conversion_cost(self, target: Layout) -> Count {
  if target == @layout { return 0 }
  conversion_overhead + @shape.size * [@layout, target].count(layout => layout != :array)
}

// Returns the layout whose savings exceed its conversion cost by the most, if there is one and the
// list is free to switch. A tie goes to the earlier, simpler layout.
pub fn Tuner.better_layout(self) -> Layout? {
  if @is_locked { return none }

  var best: Layout? = none, best_gain = 0
  for layout in Layout.all {
    gain = @savings(layout).amount() - @conversion_cost(layout)
    if gain > best_gain {
      best = layout
      best_gain = gain
    }
  }

  best
}

pub fn Tuner.record(edit self, operation: Operation, cost: Cost) {
  @enter(cost, Layout.all.map(layout => operation_cost(layout, @shape, operation)))
  @shape = @shape.after(operation)
}

pub fn Tuner.record_splice(edit self, splice: Splice, cost: Cost) {
  @enter(cost, Layout.all.map(layout => splice_cost(layout, @shape, splice)))
  @shape = @shape.after_splice(splice)
}

fn Tuner.enter(edit self, cost: Cost, estimates: [Cost]) {
  @costs.operations += 1
  cost.add_to(edit @costs.spent)
  for layout in Layout.all {
    estimate = if layout == @layout { cost } else { estimates[Int(layout)] }
    estimate.add_to(edit @costs.estimates[Int(layout)])
    @savings_by_layout[Int(layout)] = savings_after(@savings(layout), cost, estimate)
  }
}

// Savings that are used up start again from nothing. A debt would let old use outweigh recent use.
fn savings_after(savings: Savings, cost: Cost, estimate: Cost) -> Savings {
  spent = savings.spent + cost.total()
  estimated = savings.estimated + estimate.total()
  if spent <= estimated { return Savings {} }
  Savings { operations: savings.operations + 1, spent, estimated }
}

pub fn Tuner.record_switch(edit self, target: Layout, reason: Reason) {
  conversion_cost = @conversion_cost(target)
  edit total = if reason is :savings(_) { @costs.switching } else { @costs.locking }
  total += conversion_cost

  @switches.push(Switch {
    after_operations: @costs.operations,
    size: @shape.size,
    source: @layout,
    target,
    conversion_cost,
    reason,
  })

  @layout = target
  @savings_by_layout = no_savings
}

pub fn Tuner.record_clear(edit self) { @shape = Shape { size: 0, gap: 0 } }

pub fn Tuner.set_locked(edit self, is_locked: Bool) { @is_locked = is_locked }

pub fn Tuner.take_switches(edit self) -> List<Switch> { @switches.take() }
