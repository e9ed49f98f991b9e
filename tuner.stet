// Keeps a list's accounts, and decides when it should switch. It never sees the items.

import ./costs { Cost, Count, Tally }
import ./estimates { Operation, Shape, conversion_moves, operation_cost }
import ./layouts/storage { Layout }
import ./switches { Reason, Savings, Switch }

const layout_count = 4
const no_savings: [Savings; layout_count] = [Savings {}; layout_count]

// What a conversion costs besides the items that it moves. This stands for allocating the new
// layout, and keeps a short list from switching for the sake of a few moves.
pub const conversion_overhead = 256

// A list's running costs, since it was made.
pub type Costs {
  pub readonly operations: Count = 0,
  // The work that those operations really did.
  pub readonly spent: Tally = Tally {},
  // What conversions have cost: those that the list chose, and those that `lock` asked for.
  pub readonly switching: Count = 0,
  pub readonly locking: Count = 0,
  estimates: [Tally; layout_count] = [Tally {}; layout_count],
}

Costs is Equal

// What all the operations would have cost if the list had always had one layout.
pub fn Costs.estimated(self, layout: Layout) -> Tally { @estimates[Int(layout)] }

pub type Tuner {
  pub readonly layout: Layout,
  pub readonly shape: Shape,
  pub readonly costs: Costs = Costs {},
  pub readonly is_locked: Bool = false,
  pub readonly switches: List<Switch> = [],
  savings_by_layout: [Savings; layout_count] = no_savings,
}
  claim every switch in @switches { switch.is_justified() }
  claim @savings(@layout).amount() == 0

  // Switching never costs more than the operations did, and no work pays for two switches.
  claim every layout: Layout {
    @costs.switching + @savings(layout).spent <= @costs.spent.moves + @costs.spent.lookups
  }

pub fn Tuner.new(size: Size) -> Tuner { Tuner { layout: :array, shape: Shape { size, gap: size } } }

pub fn Tuner.savings(self, layout: Layout) -> Savings { @savings_by_layout[Int(layout)] }

pub fn Tuner.conversion_cost(self, target: Layout) -> Count {
  if target == @layout {
    0
  } else {
    conversion_overhead + conversion_moves(@layout, target, @shape)
  }
}

pub spec fn Tuner.pays_to_switch(self, layout: Layout) -> Bool {
  @savings(layout).amount() > @conversion_cost(layout)
}

// Returns the layout whose savings exceed its conversion cost by the most, if there is one and the
// list is free to switch. A tie goes to the earlier, simpler layout.
pub fn Tuner.better_layout(self) -> Layout? {
  claim if result is some(layout) { not @is_locked and @pays_to_switch(layout) }
  claim if result is none and not @is_locked {
    every layout: Layout { not @pays_to_switch(layout) }
  }

  if @is_locked { return none }

  var best: Layout? = none, best_gain = 0
  for layout in Layout.all {
    gain = @savings(layout).amount() - @conversion_cost(layout)
    if gain > best_gain {
      best = layout
      best_gain = gain
    }
  }

  best
}

pub fn Tuner.record(edit self, operation: Operation, cost: Cost) {
  // Every layout but the tree counts just the work that would have been estimated for it.
  proved require @layout == :tree or cost == operation_cost(@layout, @shape, operation)

  // Savings change by the difference between the real and the estimated running costs.
  claim @costs.spent.total() == old @costs.spent.total() + cost.total()
  claim every layout: Layout {
    estimate = @costs.estimated(layout).total() - (old @costs).estimated(layout).total()
    @savings(layout).amount()
      == max((old self).savings(layout).amount() + cost.total() - estimate, 0)
  }

  @costs.operations += 1
  cost.add_to(edit @costs.spent)
  for layout in Layout.all {
    estimate = if layout == @layout { cost } else { operation_cost(layout, @shape, operation) }
    estimate.add_to(edit @costs.estimates[Int(layout)])
    @savings_by_layout[Int(layout)] = savings_after(@savings(layout), cost, estimate)
  }

  @shape = @shape.after(operation)
}

// Savings that are used up start again from nothing. A debt would let old use outweigh recent use.
fn savings_after(savings: Savings, cost: Cost, estimate: Cost) -> Savings {
  claim result.amount() == max(savings.amount() + cost.total() - estimate.total(), 0)

  spent = savings.spent + cost.total()
  estimated = savings.estimated + estimate.total()
  if spent <= estimated { return Savings {} }
  Savings { operations: savings.operations + 1, spent, estimated }
}

pub fn Tuner.record_switch(edit self, target: Layout, moves: Count) {
  proved require target != @layout and conversion_overhead + moves == @conversion_cost(target)
  proved require @is_locked or @pays_to_switch(target)
  claim every layout: Layout { @savings(layout) == Savings {} }
  claim @is_locked or @costs.switching == old @costs.switching + (old self).conversion_cost(target)

  reason: Reason = if @is_locked { :locked } else { :savings(@savings(target)) }
  conversion_cost = conversion_overhead + moves
  edit total = if @is_locked { @costs.locking } else { @costs.switching }
  total += conversion_cost

  @switches.push(Switch {
    after_operations: @costs.operations,
    size: @shape.size,
    source: @layout,
    target,
    conversion_cost,
    reason,
  })

  @layout = target
  @savings_by_layout = no_savings
}

pub fn Tuner.record_clear(edit self) { @shape = Shape { size: 0, gap: 0 } }

pub fn Tuner.set_locked(edit self, is_locked: Bool) { @is_locked = is_locked }

pub fn Tuner.take_switches(edit self) -> List<Switch> { @switches.take() }
