// Keeps a list's accounts. It never sees the items.

import ./costs { Cost, Count, Tally }
import ./estimates { Operation, Shape, operation_cost }
import ./layouts/storage { Layout }
import ./switches { Switch }

const layout_count = 4

// What a conversion costs besides the items that it moves. This stands for allocating the new
// layout, and keeps a short list from switching for the sake of a few moves.
pub const conversion_overhead = 256

// A list's running costs, since it was made.
pub type Costs {
  pub readonly operations: Count = 0,
  // The work that those operations really did.
  pub readonly spent: Tally = Tally {},
  // What the conversions that `lock` asked for have cost.
  pub readonly locking: Count = 0,
  estimates: [Tally; layout_count] = [Tally {}; layout_count],
}

// What all the operations would have cost if the list had always had one layout.
pub fn Costs.estimated(self, layout: Layout) -> Tally { @estimates[Int(layout)] }

pub type Tuner {
  pub readonly layout: Layout,
  pub readonly shape: Shape,
  pub readonly costs: Costs = Costs {},
  pub readonly is_locked: Bool = false,
  pub readonly switches: List<Switch> = [],
}

pub fn Tuner.new(size: Size) -> Tuner { Tuner { layout: :array, shape: Shape { size, gap: size } } }

pub fn Tuner.record(edit self, operation: Operation, cost: Cost) {
  @costs.operations += 1
  cost.add_to(edit @costs.spent)
  for layout in Layout.all {
    estimate = if layout == @layout { cost } else { operation_cost(layout, @shape, operation) }
    estimate.add_to(edit @costs.estimates[Int(layout)])
  }

  @shape = @shape.after(operation)
}

pub fn Tuner.record_switch(edit self, target: Layout, moves: Count) {
  conversion_cost = conversion_overhead + moves
  @costs.locking += conversion_cost
  @switches.push(Switch {
    after_operations: @costs.operations,
    size: @shape.size,
    source: @layout,
    target,
    conversion_cost,
    reason: :locked,
  })

  @layout = target
}

pub fn Tuner.set_locked(edit self, is_locked: Bool) { @is_locked = is_locked }

pub fn Tuner.take_switches(edit self) -> List<Switch> { @switches.take() }
