// The record of a change of layout, and the savings that justify one.

import ./costs { Count }
import ./layouts { Layout }

// What the latest few operations really cost, and what they would have cost in another layout.
pub data Savings { operations: Count = 0, spent: Count = 0, estimated: Count = 0 }

pub fn Savings.amount(self) -> Int { @spent - @estimated }

// Why a list switched: it chose to because of these savings, or `lock` or `pack` asked it to.
pub type Reason = savings(Savings) | locked | packed

pub data Switch {
  // How many operations the list had done, and how many items it held.
  after_operations: Count,
  size: Size,
  source: Layout,
  target: Layout,
  conversion_cost: Count,
  reason: Reason,
}

pub spec fn Switch.is_justified(self) -> Bool {
  @source != @target and match @reason {
    :savings(savings) => savings.spent - savings.estimated > @conversion_cost
    :locked | :packed => true
  }
}

Switch is Shown {
  fn text(self) -> Text {
    when = @after_operations.with_noun("operation", "operations")
    what = "{@source.title} to {@target.title} for a cost of {@conversion_cost.with_commas()}"
    why = match @reason {
      :savings(savings) => {
        latest = savings.operations.with_noun("operation", "operations")
        estimated = savings.estimated.with_commas()
        "the last {latest} would have cost {estimated} instead of {savings.spent.with_commas()}"
      }
      :locked => "that layout was locked"
      :packed => "the list was packed"
    }

    "After {when}: {what}, because {why}."
  }
}
