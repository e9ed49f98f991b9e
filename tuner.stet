// Keeps a list's accounts, and decides when it should switch. It never sees the items.
//
// The functions that run on every operation are inline and take their layouts as literals, so that
// each call and layout gets straight-line code of its own.

import ./accounts {
  Accounts, Estimates, Gain, Work, cost_of_converting, estimate, gain_of, is_edit, splice_estimate,
  work_in,
}
import ./costs { Cost, Count }
import ./estimates {
  Operation, Shape, Splice, conversion_overhead, cost_to_convert, operation_cost, splice_cost,
  with_base_cost,
}
import ./layouts { Layout, slot_lookups }
import ./ledger { Costs, Ledger }
import ./new_tree
import ./overflow { overflowed }
import ./switches { Reason, Savings, Switch }
import ./tree_limits { is_small, max_search_lookups }

// The latest operations, if they aren't in the ledger yet. They're reads, and in an array also
// edits at the end that would shift nothing in any layout. Over such a run each layout's savings
// only rise or only fall, so entering it as a whole gives the same numbers as entering each
// operation.
data Run {
  count: u32 = 0,
  edits: u32 = 0,
  search_lookups: u32 = 0,
  // How long the run can get, and how short the list, with no switch falling due.
  allowed: u32 = 0,
  least_size: Size = 0,
}

// A longer run is entered in parts, so that its lookups fit in a u32.
const longest_run = 1 << 20

// A history this short has no spare memory.
const short_history = 8

pub type Tuner {
  pub readonly shape: Shape,
  run: Run = Run {},
  pub readonly layout: Layout = :array,
  pub readonly is_locked: Bool = false,
  ledger: Ledger = Ledger.new(),
  pub readonly switches: List<Switch> = [],
}
  claim every switch in @switches { switch.is_justified() }

  // Switching never costs more than the operations did, and no work pays for two switches.
  claim @ledger.is_balanced()

  claim @run.edits <= @run.count <= @run.allowed and (@run.edits == 0 or @layout == :array)
  claim @run.search_lookups <= Int(@run.count) * max_search_lookups and @run.allowed <= longest_run

  claim @layout == :tree or @has_searches_of(@shape.size < 2 * new_tree.chunk_width)

  // Against a tree, these two have savings already, so a read that ties can't end them.
  claim @run.allowed == 0 or @layout != :tree or min(@saved(:ring), @saved(:gap_buffer)) > 0

  // A run never delays a switch. None is due now, and none can fall due within the run's limits.
  claim @run.allowed == 0 or not @is_overdue()
  claim @run.allowed == 0
    or @is_locked
    or if @layout == :array {
      max(@saved(:ring), @saved(:tree)) <= conversion_overhead + @run.least_size
    } else {
      every layout: Layout {
        layout == @layout
          or @saved(layout) + Int(@run.allowed) * most_saved_by_a_read(@layout)
            <= @threshold(layout)
      }
    }

// The numbers that the tuner stands for, with the run entered as a whole.
pub spec fn Tuner.accounts(self) -> Accounts {
  opaque

  claim result.size == @shape.size and result.gap == @shape.gap
  claim result.layout == @layout and result.is_locked == @is_locked
  claim result.books.operations == @operations()

  books = @ledger.books(@layout).after(@run.count, @layout, @run.estimates())
  Accounts { size: @shape.size, gap: @shape.gap, layout: @layout, is_locked: @is_locked, books }
}

pub fn Tuner.new(size: Size) -> Tuner {
  claim result.accounts() == Accounts { size, gap: size } and result.switches.is_empty()

  Tuner { shape: Shape { size, gap: size } }
}

pub fn Tuner.costs(self) -> Costs {
  claim never panics except [overflowed]
  claim result.operations == @operations()
  claim result.reports(@accounts().books) and result.switching <= result.spent.total()

  @full_ledger().costs(@layout)
}

pub fn Tuner.savings(self, layout: Layout) -> Savings {
  claim never panics except [overflowed]
  claim result.amount() == @saved_with_run(layout)
  claim gain_of(result) == @accounts().books.column(layout).savings

  @full_ledger().savings(layout, @layout)
}

// This leaves out the run.
inline fn Tuner.saved(self, layout: Layout) -> Count { @ledger.saved(layout, @layout) }

inline fn Tuner.full_ledger(self) -> Ledger {
  claim never panics except [overflowed]
  claim result.is_balanced() and result.books(@layout) == @accounts().books

  var ledger = copy @ledger
  if @run.count != 0 { @run.add_to(edit ledger, @layout) }
  ledger
}

pub fn Tuner.conversion_cost(self, target: Layout) -> Count {
  claim result == @accounts().conversion_cost(target)

  cost_to_convert(@layout, target, @shape.size)
}

pub spec fn Tuner.is_settled(self) -> Bool { @run.count == 0 }

spec fn Tuner.saved_with_run(self, layout: Layout) -> Int {
  costs = @run.estimates()
  max(@ledger.lead(layout, @layout) + costs.of(@layout).total() - costs.of(layout).total(), 0)
}

pub spec fn Tuner.pays_to_switch(self, layout: Layout) -> Bool {
  @saved_with_run(layout) > @threshold(layout)
}

spec fn Tuner.threshold(self, layout: Layout) -> Int {
  cost_of_converting(@layout, layout, @shape.size)
}

pub spec fn Tuner.is_overdue(self) -> Bool {
  opaque

  not @is_locked and any layout: Layout { @pays_to_switch(layout) }
}

pub spec fn Tuner.operations(self) -> Int { @ledger.operations + @run.count }

// Returns the layout whose savings exceed its conversion cost by the most, if there is one and the
// list is free to switch. A tie goes to the earlier, simpler layout.
internal fn Tuner.better_layout(self) -> Layout? {
  proved require @is_settled()
  claim never panics
  claim if result is some(layout) { not @is_locked and @pays_to_switch(layout) }
  claim if result is none and not @is_locked {
    every layout: Layout { not @pays_to_switch(layout) }
  }

  claim result == @accounts().due_layout()

  if @is_locked { return none }

  var best: Layout? = none, best_gain = 0
  for layout in Layout.all {
    gain = @saved(layout) - @conversion_cost(layout)
    if gain > best_gain {
      best = layout
      best_gain = gain
    }
  }

  best
}

// Returns whether some layout's savings now exceed its conversion cost. `tree_cost` is what a tree
// has spent on its search and its shifts. It's only used if the list is one.
internal inline fn Tuner.record(edit self, operation: Operation, tree_cost: Cost) -> Bool {
  spec was = (old self).accounts()
  spec work = real_work(old @layout, old @shape, operation, tree_cost)

  proved require @shape.allows(operation)
  proved require is_small(tree_cost)
  claim never panics except [overflowed]
  claim @is_settled() and result == Layout.all.any(layout => @pays_to_switch(layout))
  claim result or (not @is_overdue() and @accounts().due_layout() is none)
  claim was.allows(operation, work) and @accounts() == was.after(operation, work)

  @end_run()
  shape = @shape
  @shape = shape.after(operation)
  match @layout {
    :array => enter(edit @ledger, :array, shape, operation, tree_cost)
    :ring => enter(edit @ledger, :ring, shape, operation, tree_cost)
    :gap_buffer => enter(edit @ledger, :gap_buffer, shape, operation, tree_cost)
    :tree => enter(edit @ledger, :tree, shape, operation, tree_cost)
  }
}

pub spec fn real_work(
  current: Layout,
  shape: Shape,
  operation: Operation,
  tree_cost: Cost,
) -> Work {
  if current != :tree { return estimate(current, shape.size, shape.gap, operation) }
  shifted = if is_edit(operation.action) { tree_cost.moves } else { 0 }
  Work { moves: Int(operation.action != :get) + shifted, lookups: 1 + tree_cost.lookups }
}

inline fn enter(
  edit ledger: Ledger,
  current: Layout,
  shape: Shape,
  operation: Operation,
  tree_cost: Cost,
) -> Bool {
  spec was = Accounts {
    size: shape.size,
    gap: shape.gap,
    layout: current,
    books: (old ledger).books(current),
  }

  proved require ledger.is_balanced() and shape.allows(operation)
  proved require is_small(tree_cost)
  claim never panics except [overflowed]
  claim ledger.books(current)
    == was.after(operation, real_work(current, shape, operation, tree_cost)).books
  claim ledger.is_balanced()
  claim result == Layout.all.any(
    other => ledger.saved(other, current)
      > cost_to_convert(current, other, shape.after(operation).size)
  )

  real = with_base_cost(:tree, operation.action, tree_cost)
  costs = LayoutCosts.of(current, real, layout => operation_cost(layout, shape, operation))
  enter_costs(edit ledger, current, costs, shape.after(operation))
}

// Counts a block edit, as `record` does a single one. Here `tree_cost` is all that a tree has
// spent, apart from reaching its first slot.
internal fn Tuner.record_splice(edit self, splice: Splice, tree_cost: Cost) -> Bool {
  spec was = (old self).accounts()
  spec work = splice_work(old @layout, old @shape, splice, tree_cost)

  proved require splice.end <= @shape.size
  claim never panics except [overflowed]
  claim @is_settled() and (result or (not @is_overdue() and @accounts().due_layout() is none))
  claim @accounts() == was.after_splice(splice, work)

  @end_run()
  shape = @shape
  @shape = shape.after_splice(splice)
  var real = copy tree_cost
  real.add_lookups(slot_lookups(:tree))
  costs = LayoutCosts.of(@layout, real, layout => splice_cost(layout, shape, splice))

  // Without this, the proof takes a far longer search, here and in an importer that has claims.
  prove was.after_splice(splice, work).books
    == @ledger.books(@layout).after(1, @layout, costs.estimates())
  enter_costs(edit @ledger, @layout, costs, @shape)
}

pub spec fn splice_work(current: Layout, shape: Shape, splice: Splice, tree_cost: Cost) -> Work {
  if current != :tree {
    return splice_estimate(current, shape.size, shape.gap, splice)
  }

  Work { moves: tree_cost.moves, lookups: 1 + tree_cost.lookups }
}

// What one operation costs in each layout, whether it's on one item or a block.
data LayoutCosts { array: Cost, ring: Cost, gap_buffer: Cost, tree: Cost }

// Only a tree's estimate can be wrong, so a list that's a tree uses its real cost instead.
inline fn LayoutCosts.of(
  current: Layout,
  real_tree: Cost,
  estimate_for: fn(Layout) -> Cost,
) -> LayoutCosts {
  LayoutCosts {
    array: estimate_for(:array),
    ring: estimate_for(:ring),
    gap_buffer: estimate_for(:gap_buffer),
    tree: if current == :tree { real_tree } else { estimate_for(:tree) },
  }
}

inline fn LayoutCosts.total(self, layout: Layout) -> Count {
  match layout {
    :array => @array.total()
    :ring => @ring.total()
    :gap_buffer => @gap_buffer.total()
    :tree => @tree.total()
  }
}

spec fn LayoutCosts.estimates(self) -> Estimates {
  Estimates {
    array: work_in(@array),
    ring: work_in(@ring),
    gap_buffer: work_in(@gap_buffer),
    tree: work_in(@tree),
  }
}

// Enters one operation, and returns whether it would now pay to switch.
inline fn enter_costs(
  edit ledger: Ledger,
  current: Layout,
  costs: LayoutCosts,
  after: Shape,
) -> Bool {
  ledger.add_work(1, costs.total(current), costs.tree.lookups - slot_lookups(:tree))

  var is_due = false
  add_saving(edit ledger, current, :array, costs, after, edit is_due)
  add_saving(edit ledger, current, :ring, costs, after, edit is_due)
  add_saving(edit ledger, current, :gap_buffer, costs, after, edit is_due)
  add_saving(edit ledger, current, :tree, costs, after, edit is_due)
  is_due
}

// Sets `is_due` if it would now pay to switch to the other layout.
inline fn add_saving(
  edit ledger: Ledger,
  current: Layout,
  other: Layout,
  costs: LayoutCosts,
  shape: Shape,
  edit is_due: Bool,
) {
  saved = ledger.add_saving(other, current, costs.total(current) - costs.total(other))
  if saved > conversion_overhead and saved > cost_to_convert(current, other, shape.size) {
    is_due = true
  }
}

// A list is either one chunk, which a tree finds with no lookups, or else every search takes some.
// So in a run, no layout saves on one read and loses on another.
pub spec fn Tuner.has_searches_of(self, is_lone_chunk: Bool) -> Bool {
  @layout == :array
    or if is_lone_chunk { @run.search_lookups == 0 } else { @run.search_lookups >= @run.count }
}

pub inline fn Tuner.can_defer_read(self) -> Bool { @run.count < @run.allowed }

// Counts a read that can't cause a switch. The lookups are those of a tree's search for its chunk.
internal inline fn Tuner.defer_read(edit self, index: ProofOnly<Size>, search_lookups: u16) {
  spec was = (old self).accounts()
  spec operation = Operation { action: :get, index }
  spec work = Work {
    lookups: slot_lookups(was.layout) + if was.layout == :tree { search_lookups } else { 0 },
  }

  proved require @run.count < @run.allowed and index < @shape.size
  proved require @layout != :tree or @has_searches_of(search_lookups == 0)
  proved require @layout == :tree or search_lookups == new_tree.lookups_for(@shape.size, index)
  require search_lookups <= max_search_lookups
  claim never panics
  claim was.allows(operation, work) and @accounts() == was.after(operation, work)
  claim not @is_overdue()
    and @accounts().due_layout() is none
    and @has_searches_of(search_lookups == 0)

  @run.count += 1
  @run.search_lookups += search_lookups
}

// This only applies to an array.
pub inline fn Tuner.can_defer_push(self) -> Bool { @can_defer_read() and @shape.gap == @shape.size }

pub inline fn Tuner.can_defer_pop(self) -> Bool {
  @can_defer_push() and @shape.size > @run.least_size
}

// Counts a push or a pop, which leaves the list with this size.
internal inline fn Tuner.defer_edit_at_end(edit self, size: Size) {
  spec was = (old self).accounts()
  spec operation = Operation {
    action: if size > old @shape.size { :insert } else { :remove },
    index: min(size, old @shape.size),
  }

  spec work = Work { moves: 1, lookups: 1 }

  proved require @layout == :array and @run.count < @run.allowed and @shape.gap == @shape.size
  proved require size == @shape.size + 1 or (size == @shape.size - 1 and size >= @run.least_size)
  claim never panics
  claim was.allows(operation, work) and @accounts() == was.after(operation, work)
  claim not @is_overdue() and @accounts().due_layout() is none

  proof if size < @shape.size { new_tree.end_is_in_last_chunk(@shape.size) }
  @run.count += 1
  @run.search_lookups += new_tree.search_lookups(@shape.size, @shape.size)
  @run.edits += 1
  @shape = Shape { size, gap: size }
}

// Works out how many operations can be deferred from here on.
internal fn Tuner.begin_run(edit self) {
  proved require @is_settled() and not @is_overdue()
  claim never panics
  claim @accounts() == (old self).accounts() and @is_settled() and not @is_overdue()

  // Against a tree, these two save on some reads and tie on others, so it matters which read starts
  // their savings.
  if @layout == :tree and min(@saved(:ring), @saved(:gap_buffer)) == 0 { return }

  var room = longest_run

  if not @is_locked and @layout == :array {
    // No savings rise in an array's run, but each pop makes the other layouts cheaper to build. A
    // gap buffer needs no limit, since each pop takes as much off its savings.
    @run.least_size = max(max(@saved(:ring), @saved(:tree)) - conversion_overhead, 0)
  } else if not @is_locked {
    for layout in Layout.all {
      if layout == @layout { continue }
      room = min(room, @conversion_cost(layout) - @saved(layout))
    }

    room /= most_saved_by_a_read(@layout)
  }

  @run.allowed = u32(room)
}

// Another layout saves at most a tree's search, or else one lookup.
inline fn most_saved_by_a_read(current: Layout) -> Int {
  if current == :tree { max_search_lookups } else { 1 }
}

inline fn Tuner.end_run(edit self) {
  claim never panics except [overflowed]
  claim @accounts() == (old self).accounts() and @run.allowed == 0

  if @run.allowed != 0 {
    if @run.count != 0 { @run.add_to(edit @ledger, @layout) }
    @run = Run {}
  }
}

inline fn Run.cost(self, layout: Layout) -> Count {
  searches: Int = if layout == :tree { @search_lookups } else { 0 }
  Int(@count) * slot_lookups(layout) + searches + @edits
}

spec fn Run.estimates(self) -> Estimates {
  Estimates {
    array: Work { moves: @edits, lookups: @count },
    ring: Work { moves: @edits, lookups: 2 * @count },
    gap_buffer: Work { moves: @edits, lookups: 2 * @count },
    tree: Work { moves: @edits, lookups: @count + @search_lookups },
  }
}

fn Run.add_to(self, edit ledger: Ledger, current: Layout) {
  proved require ledger.is_balanced()
  claim never panics except [overflowed]
  claim ledger.is_balanced()
  claim ledger.books(current)
      == (old ledger).books(current).after(@count, current, @estimates()) by {
    cases current
  }

  spent = @cost(current)
  ledger.add_work(@count, spent, @search_lookups)
  ledger.add_saving(:array, current, spent - @cost(:array))
  ledger.add_saving(:ring, current, spent - @cost(:ring))
  ledger.add_saving(:gap_buffer, current, spent - @cost(:gap_buffer))
  ledger.add_saving(:tree, current, spent - @cost(:tree))
}

// The reason is true, and if it's the savings, they pay for the switch.
pub spec fn Tuner.may_switch(self, target: Layout, reason: Reason) -> Bool {
  target != @layout
    and @accounts().allows_switch(target, reason)
    and (reason is not :savings(_) or @pays_to_switch(target))
}

internal fn Tuner.record_switch(edit self, target: Layout, reason: Reason) {
  proved require @may_switch(target, reason)
  claim never panics except [overflowed]
  claim every layout: Layout { @accounts().books.column(layout).savings == Gain {} }
  claim @accounts() == (old self).accounts().after_switch(target, reason)
    and @is_settled()
    and not @is_overdue()
  claim (old self).accounts().is_recorded(target, reason, old @switches, @switches)
  claim if reason is :savings(_) {
    @ledger.switching == old @ledger.switching + (old self).threshold(target)
  }

  @end_run()
  conversion_cost = @conversion_cost(target)
  if @switches.size < short_history { @switches.reserve_exact(1) }
  @switches.push(Switch {
    after_operations: @ledger.operations,
    size: @shape.size,
    source: @layout,
    target,
    conversion_cost,
    reason,
  })

  @ledger.add_switch(@layout, target, conversion_cost, reason)
  @layout = target
}

pub fn Tuner.record_clear(edit self) {
  claim never panics except [overflowed]
  claim @accounts() == Accounts { ..(old self).accounts(), size: 0, gap: 0 } and @is_settled()

  @end_run()
  @shape = Shape { size: 0, gap: 0 }
}

pub fn Tuner.set_locked(edit self, is_locked: Bool) {
  claim never panics except [overflowed]
  claim @accounts() == Accounts { ..(old self).accounts(), is_locked } and @is_settled()

  @end_run()
  @is_locked = is_locked
}

pub fn Tuner.take_switches(edit self) -> List<Switch> {
  claim @accounts() == (old self).accounts()

  @switches.take()
}
