// A list that changes its layout to suit how it's being used.
//
// It counts the item moves and lookups of each operation, and estimates them for its other layouts.
// When one of those would have saved more than it costs to convert, the list converts itself.

pub module

import ./accounts { Accounts, Work, gain_of }
import ./array
import ./costs
import ./estimates { Action, Operation, Splice }
import ./iteration
import ./layouts
import ./ledger
import ./moves { Moved, count_moves, no_moves }
import ./new_tree
import ./order { is_insertion }
import ./overflow { overflowed }
import ./storage { Storage }
import ./switches
import ./tuner { Tuner }

// One of `:array`, `:ring`, `:gap_buffer` and `:tree`.
pub type Layout = layouts.Layout

pub type Costs = ledger.Costs
pub type Count = costs.Count
pub type Tally = costs.Tally
pub type Switch = switches.Switch
pub type Reason = switches.Reason
pub type Savings = switches.Savings
pub type Items<T: Owned> = iteration.Items<T>

pub type TuningList<T: Owned> {
  storage: Storage<T>,
  tuner: Tuner,
  // The list may have spare room once its `wear` reaches this, so a new one may have some at once.
  // An optional "wear when packed" would make every list 8 bytes larger, and a little slower.
  roomy_from_wear: i128 = 0,
  // The items that the layouts have really moved, for operations and for conversions.
  moved: Moved = no_moves(),
  converted: Moved = no_moves(),
}
  claim @tuner.layout == @storage.layout()
  claim @storage.has_any_gap_at(@tuner.shape.gap)
  claim @storage.is_valid() and @tuner.shape.size == @storage.length()
  claim if @storage is :tree(tree) { @tuner.has_searches_of(tree.is_lone_chunk()) }
  claim accounts_for(@tuner, @moved, @converted)
  claim every method except [get, lock, unlock, pack, take_switches, switch_to] {
    @follows_from(old self)
  }
  claim every method except [get, switch_to] { @is_prompt_since(old self) }
  claim every method except [get, lock, pack, switch_to, tune] { @counts_or_keeps_costs(old self) }

// The moves that the list reports are the tallied ones, and conversions move no more than they're
// charged. This leaves the storage out, so that it plainly still holds after a write through `get`.
spec fn accounts_for(tuner: Tuner, moved: Moved, converted: Moved) -> Bool {
  opaque

  books = tuner.accounts().books
  moved.items == books.spent.moves and converted.items <= books.switching + books.locking
}

// The items in order, whatever the layout.
pub spec fn TuningList.items(self) -> List<T> { @storage.items() }

// An operation leaves the layout alone, unless the list is unlocked and its history gains a switch
// whose savings exceed the cost of converting.
pub spec fn TuningList.follows_from(self, earlier: TuningList<T>) -> Bool {
  opaque

  if @is_locked() != earlier.is_locked() { return false }
  if @layout() == earlier.layout() { return @switches() == earlier.switches() }

  switch = @switches().last() else return false
  not @is_locked()
    and @switches() == earlier.switches() + [switch]
    and switch.source == earlier.layout()
    and switch.target == @layout()
    and switch.reason is :savings(_)
    and switch.is_justified()
}

// After a counted operation on an unlocked list, no layout's savings exceed the cost of converting.
pub spec fn TuningList.is_prompt_since(self, earlier: TuningList<T>) -> Bool {
  opaque

  @tuner.operations() == earlier.tuner.operations() or not @tuner.is_overdue()
}

spec fn TuningList.counts_or_keeps_costs(self, earlier: TuningList<T>) -> Bool {
  opaque

  (books, was) = (@accounts().books, earlier.accounts().books)
  books.operations == was.operations + 1 or books == was
}

// The numbers that `costs`, `savings` and `conversion_cost` report.
internal spec fn TuningList.accounts(self) -> Accounts { @tuner.accounts() }

// The list has counted just this one operation, by the rules in accounts.stet, and then made the
// switch that was due, if any.
internal spec fn TuningList.has_counted(
  self,
  earlier: TuningList<T>,
  action: Action,
  index: Size,
) -> Bool {
  opaque

  operation = Operation { action, index }
  work = @accounts().books.spent.minus(earlier.accounts().books.spent)
  earlier.accounts().allows(operation, work)
    and @is_tuned_from(earlier.accounts().after(operation, work), earlier.switches())
}

// The same for a block edit. One with nothing to do changes nothing.
internal spec fn TuningList.has_counted_splice(
  self,
  earlier: TuningList<T>,
  start: Size,
  end: Size,
  added: Size,
) -> Bool {
  opaque

  if start > end { return false }
  if start == end and added == 0 { return identical(self, earlier) }

  splice = Splice { start, end, added }
  work = @accounts().books.spent.minus(earlier.accounts().books.spent)
  earlier.accounts().allows_splice(splice, work)
    and @is_tuned_from(earlier.accounts().after_splice(splice, work), earlier.switches())
}

spec fn TuningList.is_tuned_from(self, counted: Accounts, history: [Switch]) -> Bool {
  if counted.due_layout() is some(target) {
    counted.is_chosen(target, @accounts(), history, @switches())
  } else {
    @has_accounts(counted, history)
  }
}

spec fn TuningList.has_switched(
  self,
  before: Accounts,
  history: [Switch],
  target: Layout,
  reason: Reason,
) -> Bool {
  opaque

  @accounts() == before.after_switch(target, reason)
    and before.is_recorded(target, reason, history, @switches())
}

spec fn TuningList.has_accounts(self, expected: Accounts, history: [Switch]) -> Bool {
  opaque

  @accounts() == expected and @switches() == history
}

// Two lists are equal if their items are, whatever their layouts and costs.
TuningList<T: Equal + Owned> is Equal {
  fn equals(self, other: Self) -> Bool {
    claim never panics
    claim result == (@items() == other.items())

    if @size() != other.size() { return false }

    var others = other.iter()
    spec var done = 0
    for item in @iter() {
      invariant 0 <= done <= @size() and identical(_rest.remaining(), @items()[done..])
      invariant identical(others.remaining(), other.items()[done..])
      invariant every at in 0..done { other.items()[at] == @items()[at] }

      if not (others.next() is some(next) and next == item) { return false }
      spec done += 1
    }

    true
  }
}

pub fn TuningList.new() -> TuningList<T> {
  claim never panics
  claim result.items().size == 0
  claim result.has_accounts(Accounts { size: 0, gap: 0 }, [])

  TuningList<T>.of([])
}

// The list starts as a flat array, with nothing counted.
pub fn TuningList.of(take items: List<T>) -> TuningList<T> {
  claim never panics
  claim identical(result.items(), old items)
  claim result.has_accounts(Accounts { size: old items.size, gap: old items.size }, [])

  TuningList { tuner: Tuner.new(items.size), storage: :array(items) }
}

pub fn TuningList.into_list(take self) -> List<T> {
  claim never panics
  claim identical(result, old @items())

  var uncounted = no_moves()
  (take @storage).into_list(edit uncounted)
}

// Copies the items, and leaves the list as it is.
pub fn TuningList.to_list<T: Owned + Copy>(self) -> List<T> {
  claim never panics
  claim identical(result, @items())

  var items = List<T>()
  for item in @iter() { items.push(item) }
  items
}

pub fn TuningList.size(self) -> Size {
  claim result == @items().size

  @tuner.shape.size
}

pub fn TuningList.is_empty(self) -> Bool {
  claim result == @items().is_empty()

  @size() == 0
}

// Returns the item itself, which can be changed in place, or none if the index is out of range. A
// read is counted like any other operation, so it edits the list.
pub fn TuningList.get(edit self, index: Int) -> edit T? {
  if not (0 <= index < @size()) { return none }
  @find_and_count(index)
  @storage.at(index)
}

// Reads an item without counting it, so this works on a read-only list and never causes a switch.
pub fn TuningList.peek(self, index: Int) -> read T? {
  claim never panics
  claim identical(result, @items().get(index))

  if 0 <= index < @size() { some(@storage.peek(index)) } else { none }
}

// Goes through the items in order. Like `peek`, it isn't counted.
pub fn TuningList.iter(self) -> Items<T> {
  claim never panics
  claim identical(result.remaining(), @items())

  iteration.items_of(@storage, 0, @size())
}

// Goes through the items from `start` up to but not including `end`, and doesn't pass over those
// before them. It isn't counted either.
pub fn TuningList.iter_range(self, start: Int, end: Int) -> Items<T> {
  require 0 <= start <= end <= @size()
  claim never panics
  claim identical(result.remaining(), @items()[start..end])

  iteration.items_of(@storage, start, end)
}

// Replaces an item, and returns the old one.
pub fn TuningList.set(edit self, index: Int, take item: T) -> ignorable T {
  require 0 <= index < @size()
  claim never panics except [overflowed]
  claim identical(result, (old @items())[index])
  claim identical(@items(), (old @items()).with_item_at(index, old item))
  claim @has_counted(old self, :set, index)

  (replaced, cost) = @storage.set(index, item, edit @moved)
  if @tuner.record(Operation { action: :set, index }, cost) { @tune() }
  replaced
}

pub fn TuningList.insert(edit self, index: Int, take item: T) {
  require 0 <= index <= @size()
  claim never panics except [overflowed, "deep recursion"]
  claim identical(@items(), (old @items())[..index] + [old item] + (old @items())[index..])
  claim @has_counted(old self, :insert, index)

  @insert_at(index, item)
}

pub fn TuningList.remove(edit self, index: Int) -> ignorable T {
  require 0 <= index < @size()
  claim never panics except [overflowed, "deep recursion"]
  claim identical(result, (old @items())[index])
  claim identical(@items(), (old @items()).without(index))
  claim @has_counted(old self, :remove, index)

  @remove_at(index)
}

pub inline fn TuningList.push(edit self, take item: T) {
  claim never panics except [overflowed, "deep recursion"]
  claim identical(@items(), old @items() + [old item])
  claim @has_counted(old self, :insert, old @size())

  if edit @storage is :array(items) and @tuner.can_defer_push() {
    array.push(edit items, item)
    count_moves(edit @moved, 1)
    @tuner.defer_edit_at_end(@tuner.shape.size + 1)
    proof is_counted(self, old self, Operation { action: :insert, index: old @size() })
  } else {
    @push_and_record(item)
  }
}

pub fn TuningList.push_front(edit self, take item: T) {
  claim never panics except [overflowed, "deep recursion"]
  claim identical(@items(), [old item] + old @items())
  claim @has_counted(old self, :insert, 0)

  @insert_at(0, item)
}

pub inline fn TuningList.pop(edit self) -> ignorable T? {
  claim never panics except [overflowed, "deep recursion"]
  claim (result is none) == (old self).is_empty()
  claim identical(old @items(), if result is some(item) { @items() + [item] } else { @items() })
  claim if result is none {
    identical(self, old self)
  } else {
    @has_counted(old self, :remove, @size())
  }

  if edit @storage is :array(items) and @tuner.can_defer_pop() {
    @tuner.defer_edit_at_end(@tuner.shape.size - 1)
    count_moves(edit @moved, 1)
    item = items.pop() else panic("the array has as many items as the tuner counts")
    proof is_counted(self, old self, Operation { action: :remove, index: @size() })
    return some(item)
  }

  if @is_empty() { none } else { some(@pop_and_record()) }
}

pub fn TuningList.pop_front(edit self) -> ignorable T? {
  claim never panics except [overflowed, "deep recursion"]
  claim (result is none) == (old self).is_empty()
  claim identical(old @items(), if result is some(item) { [item] + @items() } else { @items() })
  claim if result is none { identical(self, old self) } else { @has_counted(old self, :remove, 0) }

  if @is_empty() { none } else { some(@remove_at(0)) }
}

// This and the next three are block edits. Each is one operation, unless it has nothing to do.
pub fn TuningList.insert_all(edit self, index: Int, take block: List<T>) {
  require 0 <= index <= @size()
  claim never panics except [overflowed, "deep recursion"]
  claim identical(@items(), (old @items())[..index] + old block + (old @items())[index..])
  claim @has_counted_splice(old self, index, index, old block.size)

  _ = @replace_range(index, index, block)
}

pub fn TuningList.append(edit self, take block: List<T>) {
  claim never panics except [overflowed, "deep recursion"]
  claim identical(@items(), old @items() + old block)
  claim @has_counted_splice(old self, old @size(), old @size(), old block.size)

  @insert_all(@size(), block)
}

// Removes the items from `start` up to but not including `end`, and returns them in order.
pub fn TuningList.remove_range(edit self, start: Int, end: Int) -> ignorable List<T> {
  require 0 <= start <= end <= @size()
  claim never panics except [overflowed, "deep recursion"]
  claim identical(result, (old @items())[start..end])
  claim identical(@items(), (old @items())[..start] + (old @items())[end..])
  claim @has_counted_splice(old self, start, end, 0)

  @replace_range(start, end, [])
}

// Replaces those items by a block of any length, and returns them in order.
pub fn TuningList.replace_range(
  edit self,
  start: Int,
  end: Int,
  take block: List<T>,
) -> ignorable List<T> {
  require 0 <= start <= end <= @size()
  claim never panics except [overflowed, "deep recursion"]
  claim identical(result, (old @items())[start..end])
  claim identical(@items(), (old @items())[..start] + old block + (old @items())[end..])
  claim @has_counted_splice(old self, start, end, old block.size)

  if start == end and block.is_empty() { return [] }

  splice = Splice { start, end, added: block.size }
  (replaced, cost) = @storage.replace_range(start, end, block, edit @moved)
  if @tuner.record_splice(splice, cost) { @tune() }
  replaced
}

// Removes all the items. That shifts nothing and isn't counted, so the layout and the costs stay.
pub fn TuningList.clear(edit self) {
  claim never panics except [overflowed]
  claim @items().size == 0
  claim @has_accounts(Accounts { ..old @accounts(), size: 0, gap: 0 }, old @switches())

  @storage = Storage<T>.of([], @layout(), 0, edit @moved)
  @tuner.record_clear()
}

// Makes the list a flat array, and frees the room that its items don't need. This isn't counted as
// an operation. A list that's locked in another layout is left as it is.
pub fn TuningList.pack(edit self) {
  claim never panics except [overflowed]
  claim identical(@items(), old @items()) and @is_locked() == old @is_locked()
  claim @layout() == if @is_locked() { old @layout() } else { :array }
  claim if @layout() == old @layout() {
    @has_accounts(old @accounts(), old @switches())
  } else {
    @has_switched(old @accounts(), old @switches(), :array, :packed)
  }

  claim @converted.items - old @converted.items <= (old @accounts()).conversion_cost(@layout())

  if @layout() == :array {
    // A List doesn't tell whether it has spare room, and shrinking one always moves all its items.
    if @wear() < @roomy_from_wear { return }
    @storage.pack(edit @converted)
  } else {
    if @is_locked() { return }
    @switch_to(:array, :packed)
  }

  @roomy_from_wear = @wear().checked_add(1) else overflowed()
}

// This rises with each edit or conversion that could leave spare room, and never with a read. It
// comes from the running costs, so the edits have no more to do.
fn TuningList.wear(self) -> i128 {
  claim never panics except [overflowed]

  running = @costs()
  running.spent.moves.checked_add(i128(running.switching) + running.locking) else overflowed()
}

pub fn TuningList.layout(self) -> Layout {
  claim result == @accounts().layout

  @storage.layout()
}

pub fn TuningList.costs(self) -> Costs {
  claim never panics except [overflowed]
  claim result.reports(@accounts().books)
  claim result.switching <= result.spent.total()

  @tuner.costs()
}

// What a layout would have saved lately. This starts again at each switch, and is never negative.
pub fn TuningList.savings(self, layout: Layout) -> Savings {
  claim never panics except [overflowed]
  claim gain_of(result) == @accounts().books.column(layout).savings and result.amount() >= 0

  @tuner.savings(layout)
}

// What converting would cost now, which is the amount that a layout's savings have to exceed.
pub fn TuningList.conversion_cost(self, layout: Layout) -> Count {
  claim never panics
  claim result == @accounts().conversion_cost(layout)

  @tuner.conversion_cost(layout)
}

// The switches so far, oldest first. Each one prints as a sentence that says why it happened.
pub fn TuningList.switches(self) -> [Switch] { @tuner.switches }

// Returns the switches and forgets them, so that a long-lived list's history needn't keep growing.
pub fn TuningList.take_switches(edit self) -> List<Switch> {
  claim never panics
  claim result == (old self).switches() and @switches().is_empty()
  claim identical(@storage, old @storage) and @is_locked() == (old self).is_locked()
  claim @accounts() == old @accounts()

  @tuner.take_switches()
}

// Converts the list now, unless it has that layout already, and keeps it so until `unlock`.
pub fn TuningList.lock(edit self, layout: Layout) {
  spec locked = Accounts { ..old @accounts(), is_locked: true }

  claim never panics except [overflowed]
  claim @is_locked() and @layout() == layout
  claim identical(@items(), old @items())
  claim if layout == old @layout() {
    @has_accounts(locked, old @switches()) and identical(@storage, old @storage)
  } else {
    @has_switched(locked, old @switches(), layout, :locked)
  }

  @tuner.set_locked(true)
  if layout != @layout() { @switch_to(layout, :locked) }
}

pub fn TuningList.unlock(edit self) {
  claim never panics except [overflowed]
  claim identical(@storage, old @storage) and not @is_locked()
  claim @has_accounts(Accounts { ..old @accounts(), is_locked: false }, old @switches())

  @tuner.set_locked(false)
}

pub fn TuningList.is_locked(self) -> Bool {
  claim result == @accounts().is_locked

  @tuner.is_locked
}

fn TuningList.push_and_record(edit self, take item: T) {
  claim never panics except [overflowed, "deep recursion"]
  claim @has_counted(old self, :insert, old @size())

  @insert_at(@size(), item)
  if @storage is :array(_) { @tuner.begin_run() }
}

fn TuningList.pop_and_record(edit self) -> T {
  require not @is_empty()
  claim never panics except [overflowed, "deep recursion"]
  claim @has_counted(old self, :remove, @size())

  item = @remove_at(@size() - 1)
  if @storage is :array(_) { @tuner.begin_run() }
  item
}

// These two are inline so that the calls at an end get code of their own.
inline fn TuningList.insert_at(edit self, index: Size, take item: T) {
  proved require index <= @tuner.shape.size
  claim never panics except [overflowed, "deep recursion"]
  claim is_insertion(old @items(), index, old item, @items())
  claim @has_counted(old self, :insert, index) and @tuner.is_settled()

  operation = Operation { action: :insert, index }
  cost = @storage.insert(index, item, edit @moved)
  if @tuner.record(operation, cost) { @tune() }
}

inline fn TuningList.remove_at(edit self, index: Size) -> T {
  proved require index < @tuner.shape.size
  claim never panics except [overflowed, "deep recursion"]
  claim is_insertion(@items(), index, result, old @items())
  claim @has_counted(old self, :remove, index) and @tuner.is_settled()

  operation = Operation { action: :remove, index }
  (item, cost) = @storage.remove(index, edit @moved)
  if @tuner.record(operation, cost) { @tune() }
  item
}

inline fn TuningList.find_and_count(edit self, index: Size) {
  proved require index < @tuner.shape.size
  claim never panics except [overflowed]
  claim @storage.has_found(index) and identical(@items(), old @items())
  claim @has_counted(old self, :get, index)

  if not @tuner.can_defer_read() {
    @find_and_record(index)
  } else if edit @storage is :tree(tree) {
    @tuner.defer_read(proof_only(index), tree.find(index))
  } else {
    @tuner.defer_read(proof_only(index), new_tree.search_lookups(@size(), index))
  }
}

fn TuningList.find_and_record(edit self, index: Size) {
  require index < @size()
  claim never panics except [overflowed]
  claim @storage.has_found(index) and identical(@items(), old @items())
  claim @has_counted(old self, :get, index)

  if @tuner.record(Operation { action: :get, index }, @storage.find(index)) {
    // A switch moves the item, so it has to be found again.
    @tune()
    _ = @storage.find(index)
  }

  @tuner.begin_run()
}

// Every change of layout comes through here.
fn TuningList.switch_to(edit self, layout: Layout, reason: Reason) {
  proved require @tuner.may_switch(layout, reason)
  claim never panics except [overflowed]
  claim identical(@items(), old @items())
  claim @has_switched(old @accounts(), old @switches(), layout, reason)
  claim @converted.items - old @converted.items <= (old @accounts()).conversion_cost(layout)

  match reason {
    :savings(_) | :locked => @storage.convert(layout, @tuner.shape.gap, edit @converted)
    :packed => @storage.pack(edit @converted)
  }

  @tuner.record_switch(layout, reason)
}

fn TuningList.tune(edit self) {
  proved require @tuner.is_settled()
  claim never panics except [overflowed]
  claim identical(@items(), old @items())
  claim @follows_from(old self) and @tuner.is_settled() and not @tuner.is_overdue()
  claim @is_tuned_from(old @accounts(), old @switches())

  if @tuner.better_layout() is some(target) { @switch_to(target, :savings(@savings(target))) }
}

// A deferred push or pop keeps the rules for every operation.
proof fn is_counted<T: Owned>(list: TuningList<T>, earlier: TuningList<T>, operation: Operation) {
  spec work = Work { moves: 1, lookups: 1 }

  require earlier.accounts().allows(operation, work)
  require list.accounts() == earlier.accounts().after(operation, work)
  require list.accounts().due_layout() is none and not list.tuner.is_overdue()
  require list.tuner.switches == earlier.tuner.switches

  claim list.has_counted(earlier, operation.action, operation.index)
  claim list.follows_from(earlier)
    and list.is_prompt_since(earlier)
    and list.counts_or_keeps_costs(earlier)
}
