// The list as it was before it was tuned, for tests/same_answers.tests to compare with. Its layouts
// count their own work, and it brings every account up to date after each operation.

import tuninglist { Count, Layout, Reason, Savings, Switch }
import ./costs { Cost }
import ./estimates { Operation, Splice }
import ./storage { Storage }
import ./tree { Slot }
import ./tuner { Costs, Tuner }

pub type PlainList<T: Owned> { storage: Storage<T>, tuner: Tuner }

// The list starts as a flat array, with nothing counted.
pub fn PlainList.of(take items: List<T>) -> PlainList<T> {
  PlainList { tuner: Tuner.new(items.size), storage: :array(items) }
}

pub fn PlainList.into_list(take self) -> List<T> {
  var uncounted = Cost {}
  (take @storage).into_list(edit uncounted)
}

pub fn PlainList.size(self) -> Size { @storage.size() }

pub fn PlainList.is_empty(self) -> Bool { @size() == 0 }

// Returns the item itself, which can be changed in place, or none if the index is out of range. A
// read is counted like any other operation, so it edits the list.
pub fn PlainList.get(edit self, index: Int) -> edit T? {
  if not (0 <= index < @size()) { return none }
  slot = @find_and_count(index)
  @storage.at(slot)
}

// Reads an item without counting it, so this works on a read-only list and never causes a switch.
pub fn PlainList.peek(self, index: Int) -> read T? {
  if 0 <= index < @size() { some(@storage.peek(index)) } else { none }
}

// Replaces an item, and returns the old one.
pub fn PlainList.set(edit self, index: Int, take item: T) -> ignorable T {
  require 0 <= index < @size()

  var cost = Cost {}
  replaced = @storage.set(index, item, edit cost)
  @tuner.record(Operation { action: :set, index }, cost)
  @tune()
  replaced
}

pub fn PlainList.insert(edit self, index: Int, take item: T) {
  require 0 <= index <= @size()

  var cost = Cost {}
  @storage.insert(index, item, edit cost)
  @tuner.record(Operation { action: :insert, index }, cost)
  @tune()
}

pub fn PlainList.remove(edit self, index: Int) -> ignorable T {
  require 0 <= index < @size()

  var cost = Cost {}
  item = @storage.remove(index, edit cost)
  @tuner.record(Operation { action: :remove, index }, cost)
  @tune()
  item
}

pub fn PlainList.push(edit self, take item: T) { @insert(@size(), item) }

pub fn PlainList.push_front(edit self, take item: T) { @insert(0, item) }

pub fn PlainList.pop(edit self) -> ignorable T? {
  if @is_empty() { none } else { some(@remove(@size() - 1)) }
}

pub fn PlainList.pop_front(edit self) -> ignorable T? {
  if @is_empty() { none } else { some(@remove(0)) }
}

pub fn PlainList.replace_range(edit self, start: Int, end: Int, take block: List<T>) -> List<T> {
  require 0 <= start <= end <= @size()

  if start == end and block.is_empty() { return [] }

  var cost = Cost {}
  splice = Splice(start, end, block.size)
  replaced = @storage.replace_range(splice, block, edit cost)
  @tuner.record_splice(splice, cost)
  @tune()
  replaced
}

// Removes all the items. That shifts nothing and isn't counted, so the layout and the costs stay.
pub fn PlainList.clear(edit self) {
  var uncounted = Cost {}
  @storage = Storage<T>.of([], @layout(), 0, edit uncounted)
  @tuner.record_clear()
}

// Spare room doesn't show in any answer, so this only converts.
pub fn PlainList.pack(edit self) {
  if @layout() != :array and not @is_locked() { @switch_to(:array, :packed) }
}

pub fn PlainList.layout(self) -> Layout { @storage.layout() }

pub fn PlainList.costs(self) -> Costs { @tuner.costs }

// What a layout would have saved lately. This starts again at each switch, and is never negative.
pub fn PlainList.savings(self, layout: Layout) -> Savings { @tuner.savings(layout) }

// What converting would cost now, which is the amount that a layout's savings have to exceed.
pub fn PlainList.conversion_cost(self, layout: Layout) -> Count { @tuner.conversion_cost(layout) }

// The switches so far, oldest first. Each one prints as a sentence that says why it happened.
pub fn PlainList.switches(self) -> [Switch] { @tuner.switches }

// Returns the switches and forgets them, so that a long-lived list's history needn't keep growing.
pub fn PlainList.take_switches(edit self) -> List<Switch> { @tuner.take_switches() }

// Converts the list now, unless it has that layout already, and keeps it so until `unlock`.
pub fn PlainList.lock(edit self, layout: Layout) {
  @tuner.set_locked(true)
  if layout != @layout() { @switch_to(layout, :locked) }
}

pub fn PlainList.unlock(edit self) { @tuner.set_locked(false) }

pub fn PlainList.is_locked(self) -> Bool { @tuner.is_locked }

fn PlainList.find_and_count(edit self, index: Size) -> Slot {
  require index < @size()

  var cost = Cost {}
  slot = @storage.find(index, edit cost)
  @tuner.record(Operation { action: :get, index }, cost)
  target = @tuner.better_layout() else return slot

  // The switch moves the item, so it has to be found again.
  @switch_to(target, :savings(@savings(target)))
  var uncounted = Cost {}
  @storage.find(index, edit uncounted)
}

fn PlainList.switch_to(edit self, layout: Layout, reason: Reason) {
  var cost = Cost {}
  @storage.convert(layout, @tuner.shape.gap, edit cost)
  if cost.moves > @conversion_cost(layout) { panic("a conversion moved more than it's charged") }
  @tuner.record_switch(layout, reason)
}

fn PlainList.tune(edit self) {
  if @tuner.better_layout() is some(target) { @switch_to(target, :savings(@savings(target))) }
}
