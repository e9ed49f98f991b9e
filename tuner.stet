// Keeps a list's accounts. It never sees the items.

import ./costs { Cost, Count, Tally }
import ./estimates { Operation, Shape, operation_cost }
import ./layouts/storage { Layout }

const layout_count = 4

// A list's running costs, since it was made.
pub type Costs {
  pub readonly operations: Count = 0,
  // The work that those operations really did.
  pub readonly spent: Tally = Tally {},
  estimates: [Tally; layout_count] = [Tally {}; layout_count],
}

// What all the operations would have cost if the list had always had one layout.
pub fn Costs.estimated(self, layout: Layout) -> Tally { @estimates[Int(layout)] }

pub type Tuner {
  pub readonly layout: Layout,
  pub readonly shape: Shape,
  pub readonly costs: Costs = Costs {},
}

pub fn Tuner.new(size: Size) -> Tuner { Tuner { layout: :array, shape: Shape { size, gap: size } } }

pub fn Tuner.record(edit self, operation: Operation, cost: Cost) {
  @costs.operations += 1
  cost.add_to(edit @costs.spent)
  for layout in Layout.all {
    estimate = if layout == @layout { cost } else { operation_cost(layout, @shape, operation) }
    estimate.add_to(edit @costs.estimates[Int(layout)])
  }

  @shape = @shape.after(operation)
}
