// Keeps a list's accounts, and decides when it should switch. It never sees the items.
//
// The functions that run on every operation are inline and take their layouts as literals, so that
// each call and layout gets straight-line code of its own.

import hint
import ./costs { Cost, Count }
import ./estimates { Operation, Shape, conversion_moves, operation_cost, with_base_cost }
import ./layouts/storage { Layout, slot_lookups }
import ./layouts/tree { max_search_lookups }
import ./ledger { Costs, Ledger }
import ./switches { Reason, Savings, Switch }

// What a conversion costs besides the items that it moves. This stands for allocating the new
// layout, and keeps a short list from switching for the sake of a few moves.
pub const conversion_overhead = 256

// A run of reads that isn't in the ledger or the savings yet. During one, each layout's savings
// only rise or only fall, so entering it as a whole gives the same numbers as entering each read.
// `allowed` is how long it can get with no switch falling due.
data Reads { count: u32 = 0, allowed: u32 = 0, search_lookups: u32 = 0 }

// A longer run is entered in parts, so that its lookups fit in a u32.
const longest_run = 1 << 20

pub type Tuner {
  pub readonly shape: Shape,
  reads: Reads = Reads {},
  pub readonly layout: Layout = :array,
  pub readonly is_locked: Bool = false,
  ledger: Ledger = Ledger.new(),
  pub readonly switches: List<Switch> = [],
}
  claim every switch in @switches { switch.is_justified() }
  claim @savings(@layout).amount() == 0
  claim every layout: Layout { layout == @layout or @ledger.is_marked(layout) }

  // Deferring a read never delays a switch.
  claim @reads.count <= @reads.allowed
  claim @reads.search_lookups <= Int(@reads.count) * max_search_lookups
  claim @reads.count == 0 or @is_locked or every layout: Layout { not @pays_to_switch(layout) }

  // Switching never costs more than the operations did, and no work pays for two switches.
  claim every layout: Layout {
    @costs().switching + @savings(layout).spent <= @costs().spent.total()
  }

pub fn Tuner.new(size: Size) -> Tuner { Tuner { shape: Shape { size, gap: size } } }

pub fn Tuner.costs(self) -> Costs { @full_ledger().costs(@layout) }

pub fn Tuner.savings(self, layout: Layout) -> Savings { @full_ledger().savings(layout) }

inline fn Tuner.full_ledger(self) -> Ledger {
  var ledger = copy @ledger
  @reads.add_to(edit ledger, @layout)
  ledger
}

pub fn Tuner.conversion_cost(self, target: Layout) -> Count {
  cost_to_convert(@layout, target, @shape)
}

inline fn cost_to_convert(source: Layout, target: Layout, shape: Shape) -> Count {
  if target == source {
    0
  } else {
    conversion_overhead + conversion_moves(source, target, shape)
  }
}

pub spec fn Tuner.pays_to_switch(self, layout: Layout) -> Bool {
  @savings(layout).amount() > @conversion_cost(layout)
}

// Returns the layout whose savings exceed its conversion cost by the most, if there is one and the
// list is free to switch. A tie goes to the earlier, simpler layout.
pub fn Tuner.better_layout(self) -> Layout? {
  claim if result is some(layout) { not @is_locked and @pays_to_switch(layout) }
  claim if result is none and not @is_locked {
    every layout: Layout { not @pays_to_switch(layout) }
  }

  if @is_locked { return none }

  var best: Layout? = none, best_gain = 0
  for layout in Layout.all {
    gain = @ledger.saved(layout) - @conversion_cost(layout)
    if gain > best_gain {
      best = layout
      best_gain = gain
    }
  }

  best
}

// Returns whether some layout's savings now exceed its conversion cost. `tree_cost` is only used if
// the list is a tree, since the other layouts' estimates are exact.
pub inline fn Tuner.record(edit self, operation: Operation, tree_cost: Cost) -> Bool {
  claim result == Layout.all.any(layout => @pays_to_switch(layout))

  // Savings change by the difference between the real and the estimated running costs.
  spec cost = if old @layout == :tree {
    with_base_cost(:tree, operation.action, tree_cost)
  } else {
    operation_cost(old @layout, old @shape, operation)
  }

  claim @costs().spent.total() == (old self).costs().spent.total() + cost.total()
  claim every layout: Layout {
    estimate = @costs().estimated(layout).total() - (old self).costs().estimated(layout).total()
    @savings(layout).amount()
      == max((old self).savings(layout).amount() + cost.total() - estimate, 0)
  }

  @end_reads()
  shape = @shape
  @shape = shape.after(operation)
  match @layout {
    :array => enter(edit @ledger, :array, shape, operation, tree_cost)
    :ring => enter(edit @ledger, :ring, shape, operation, tree_cost)
    :gap_buffer => enter(edit @ledger, :gap_buffer, shape, operation, tree_cost)
    :tree => enter(edit @ledger, :tree, shape, operation, tree_cost)
  }
}

inline fn enter(
  edit ledger: Ledger,
  current: Layout,
  shape: Shape,
  operation: Operation,
  tree_cost: Cost,
) -> Bool {
  array = operation_cost(:array, shape, operation).total()
  ring = operation_cost(:ring, shape, operation).total()
  gap_buffer = operation_cost(:gap_buffer, shape, operation).total()
  tree = if current == :tree {
    with_base_cost(:tree, operation.action, tree_cost)
  } else {
    operation_cost(:tree, shape, operation)
  }

  spent = match current {
    :array => array
    :ring => ring
    :gap_buffer => gap_buffer
    :tree => tree.total()
  }

  after = shape.after(operation)
  ledger.add_work(1, spent, tree.lookups - slot_lookups(:tree))
  add_saving(edit ledger, current, :array, spent - array, after)
    | add_saving(edit ledger, current, :ring, spent - ring, after)
    | add_saving(edit ledger, current, :gap_buffer, spent - gap_buffer, after)
    | add_saving(edit ledger, current, :tree, spent - tree.total(), after)
}

// Returns whether it would now pay to switch to the other layout.
inline fn add_saving(
  edit ledger: Ledger,
  current: Layout,
  other: Layout,
  saving: Int,
  shape: Shape,
) -> Bool {
  other != current and ledger.add_saving(other, saving, cost_to_convert(current, other, shape))
}

pub inline fn Tuner.can_defer_read(self) -> Bool { @reads.count < @reads.allowed }

// Counts a read that can't cause a switch. The lookups are those of a tree's search for its chunk.
pub inline fn Tuner.defer_read(edit self, search_lookups: u16) {
  @reads.count += 1
  @reads.search_lookups += search_lookups
}

// Works out how many reads can be deferred from here on.
pub fn Tuner.begin_reads(edit self) {
  // Against a tree, these two save on some reads and tie on others, so it matters which read starts
  // their savings.
  if @layout == :tree and min(@ledger.saved(:ring), @ledger.saved(:gap_buffer)) == 0 { return }

  var room = longest_run

  // No layout reads faster than an array.
  if not @is_locked and @layout != :array {
    for layout in Layout.all {
      if layout == @layout { continue }
      room = min(room, @conversion_cost(layout) - @ledger.saved(layout))
    }

    // On one read, another layout saves at most a tree's search, or else one lookup.
    if @layout == :tree { room /= max_search_lookups }
  }

  @reads.allowed = u32(room)
}

pub inline fn Tuner.end_reads(edit self) {
  if @reads.count != 0 { @enter_reads() }
  @reads.allowed = 0
}

fn Tuner.enter_reads(edit self) {
  hint.no_inline()
  @reads.add_to(edit @ledger, @layout)
  @reads = Reads {}
}

inline fn Reads.cost(self, layout: Layout) -> Count {
  searches: Int = if layout == :tree { @search_lookups } else { 0 }
  Int(@count) * slot_lookups(layout) + searches
}

inline fn Reads.add_to(self, edit ledger: Ledger, current: Layout) {
  spent = @cost(current)
  ledger.add_work(@count, spent, @search_lookups)
  for layout in Layout.all { _ = ledger.add_saving(layout, spent - @cost(layout), 0) }
}

pub fn Tuner.record_switch(edit self, target: Layout) {
  proved require target != @layout and (@is_locked or @pays_to_switch(target))
  claim every layout: Layout { @savings(layout) == Savings {} }
  claim @is_locked
    or @costs().switching == (old self).costs().switching + (old self).conversion_cost(target)

  @end_reads()
  conversion_cost = @conversion_cost(target)
  @switches.push(Switch {
    after_operations: @ledger.operations,
    size: @shape.size,
    source: @layout,
    target,
    conversion_cost,
    reason: if @is_locked { :locked } else { :savings(@savings(target)) },
  })

  @ledger.add_switch(@layout, target, conversion_cost, @is_locked)
  @layout = target
}

pub fn Tuner.record_clear(edit self) {
  @end_reads()
  @shape = Shape { size: 0, gap: 0 }
}

pub fn Tuner.set_locked(edit self, is_locked: Bool) {
  @end_reads()
  @is_locked = is_locked
}

pub fn Tuner.take_switches(edit self) -> List<Switch> { @switches.take() }
