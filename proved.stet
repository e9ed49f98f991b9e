// Claims that no one method can make. `get` lends a place, so it can't have any of its own.

import ./accounts { Accounts, Books, Work }
import ./estimates { Operation, Splice }
import ./overflow { overflowed }
import ./tuninglist { Layout, TuningList }

pub fn read_through_get(edit list: TuningList<Int>, index: Int) -> Int? {
  claim never panics except [overflowed]
  claim result == (old list).items().get(index)
  claim list.items() == (old list).items()
  claim list.follows_from(old list)
  claim list.is_prompt_since(old list)
  claim if result is none {
    identical(list, old list)
  } else {
    list.has_counted(old list, :get, index)
  }

  list.get(index)
}

pub fn write_through_get(edit list: TuningList<Int>, index: Int, new_item: Int) {
  require 0 <= index < list.size()
  claim never panics except [overflowed]
  claim list.items() == (old list).items().with_item_at(index, new_item)
  claim list.has_counted(old list, :get, index)

  if edit list.get(index) is some(item) { item = new_item }
}

// Every call leaves the list prompt. This says what that means for the numbers that a user reads.
pub proof fn leaves_no_switch_due(earlier: TuningList<Int>, list: TuningList<Int>, layout: Layout) {
  require list.is_prompt_since(earlier)
  claim if list.costs() returns now
      and earlier.costs() returns then
      and list.savings(layout) returns savings {
    now.operations == then.operations
      or list.is_locked()
      or savings.amount() <= list.conversion_cost(layout)
  }
}

// Nothing in a list's past, such as where it was last edited, changes the cost of converting it.
pub proof fn charges_lists_alike(one: TuningList<Int>, other: TuningList<Int>, target: Layout) {
  require one.layout() == other.layout() and one.size() == other.size()
  claim one.conversion_cost(target) == other.conversion_cost(target)
}

// A switch wipes out all the savings, so layouts that are cheap to reach could hold off a better
// one for good. Only an array can be chosen over a layout that has saved more.
pub proof fn passes_over_no_better_layout(accounts: Accounts, chosen: Layout, other: Layout) {
  spec books = accounts.books

  require 0 <= accounts.gap <= accounts.size
  require accounts.due_layout() == chosen and chosen != accounts.layout and chosen != :array

  claim books.column(other).savings.amount() <= books.column(chosen).savings.amount()
}

// A block of one is counted as the single edit is, and so leads to the same switch. For a tree,
// that leaves out whether it really does the same work.
pub proof fn counts_one_item_alike(
  accounts: Accounts,
  operation: Operation,
  splice: Splice,
  work: Work,
) {
  require 0 <= accounts.gap <= accounts.size and splice.end <= accounts.size
  require operation.action != :get and splice.start == operation.index
  require splice.end == splice.start + Int(operation.action != :insert)
  require splice.added == Int(operation.action != :remove)

  claim accounts.after_splice(splice, work) == accounts.after(operation, work)
  claim accounts.layout == :tree
    or accounts.allows_splice(splice, work) == accounts.allows(operation, work)
}

// Nothing is lost, repeated or reordered by a cut and a paste, whatever switches they cause.
pub fn cut_and_paste_back(edit list: TuningList<Int>, start: Int, end: Int) {
  require 0 <= start <= end <= list.size()
  claim never panics except [overflowed, "deep recursion"]
  claim list.items() == (old list).items()

  cut = list.remove_range(start, end)
  list.insert_all(start, cut)
}

// Packing is never charged as work or as a switch that the list chose, and never breaks a lock.
// However often it's repeated, it makes one switch at most.
pub fn pack_twice(edit list: TuningList<Int>) {
  spec was = (old list).accounts()

  claim never panics except [overflowed]
  claim list.items() == (old list).items() and list.accounts().gap == was.gap
  claim have_same_work(list.accounts().books, was.books)
  claim list.switches().size <= (old list).switches().size + 1
  claim if was.is_locked or was.layout == :array {
    list.accounts() == was and list.switches() == (old list).switches()
  }

  list.pack()
  list.pack()
}

spec fn have_same_work(one: Books, other: Books) -> Bool {
  one.operations == other.operations
    and one.spent == other.spent
    and one.switching == other.switching
    and every layout: Layout {
      one.column(layout).estimated == other.column(layout).estimated
    }
}

// A generic function is only proved for the types that it's called with, so these two have every
// method proved for Int and for Text. A proof's own lists may hold texts and lists that are longer
// than code's can be, so what's proved for Int may fail for those, in a program that imports this.
pub fn make_every_call_on_numbers(items: [Int], index: Int, layout: Layout) {
  make_every_call(items, index, layout)
}

pub fn make_every_call_on_texts(items: [Text], index: Int, layout: Layout) {
  make_every_call(items, index, layout)
}

fn make_every_call<T: Owned + Copy + Equal>(items: [T], index: Int, layout: Layout) {
  var list = TuningList<T>.of(items)
  list.lock(layout)
  list.unlock()
  list.push(items[0])
  list.push_front(items[0])
  list.insert(index, items[0])
  _ = (list.set(index, items[0]), list.remove(index), list.pop(), list.pop_front())
  list.insert_all(index, items)
  list.append(items)
  _ = (list.replace_range(0, index, items), list.remove_range(0, index))
  _ = list.get(index)
  _ = (list.peek(index), list.iter().count(), list.iter_range(0, index).count(), list.to_list())
  _ = (list.size(), list.is_empty(), list.layout(), list.is_locked(), list == TuningList<T>.new())
  _ = (list.costs(), list.savings(layout), list.conversion_cost(layout), list.switches().size)
  _ = list.take_switches()
  list.pack()
  list.clear()
  _ = list.into_list()
}
