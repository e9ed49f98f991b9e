// The record of a change of layout.

import ./costs { Count }
import ./layouts/storage { Layout }

pub type Reason = locked

pub data Switch {
  // How many operations the list had done, and how many items it held.
  after_operations: Count,
  size: Size,
  source: Layout,
  target: Layout,
  conversion_cost: Count,
  reason: Reason,
}

Switch is Shown {
  fn text(self) -> Text {
    when = @after_operations.with_noun("operation", "operations")
    what = "{@source.title} to {@target.title} for a cost of {@conversion_cost.with_commas()}"
    why = match @reason {
      :locked => "that layout was locked"
    }

    "After {when}: {what}, because {why}."
  }
}
