// Runs generated steps on a list, and checks each against a plain list and an audit of its costs.

import tuninglist { Layout, Switch, TuningList }
import ./steps { BlockEdit, Call, Picker, Step, Steps, block_edits_per_step }

type Event = call(Call, Int) | block_edit(BlockEdit) | lock(Layout) | unlock | clear | pack

// Each call and block edit among these is counted as one operation.
fn events_of(steps: [Step], first_size: Size) -> List<Event> {
  var events = List<Event>(), size = first_size, picker = Picker(3)
  for step in steps {
    match step {
      :burst(calls, spot, repeats) => for _ in 0..=Int(repeats) {
        (call, index) = picker.call(calls, spot, size) else continue
        events.push(:call(call, index))
        size += Int(call == :insert) - Int(call == :remove)
      }
      :blocks(blocks, spot, length) => for _ in 0..block_edits_per_step {
        picked = picker.block_edit(blocks, spot, length.longest, size)
        if picked.start == picked.end and picked.added == 0 { continue }
        events.push(:block_edit(picked))
        size += picked.added - (picked.end - picked.start)
      }
      :lock(layout) => events.push(:lock(layout))
      :unlock => events.push(:unlock)
      :start_from(layout) => events.extend([:lock(layout), :unlock])
      :clear => {
        events.push(:clear)
        size = 0
      }
      :pack => events.push(:pack)
    }
  }

  events
}

// Returns the items that were read, replaced or removed.
fn apply<T: Owned + Copy>(edit list: TuningList<T>, event: Event, take item: T) -> List<T> {
  match event {
    :call(:get, index) => return [list.get(index) else panic("the index is in range")]
    :call(:set, index) => return [list.set(index, item)]
    :call(:insert, index) => list.insert(index, item)
    :call(:remove, index) => return [list.remove(index)]
    :block_edit(BlockEdit { start, end, added }) =>
      return list.replace_range(start, end, List.filled(added, item))
    :lock(layout) => list.lock(layout)
    :unlock => list.unlock()
    :clear => list.clear()
    :pack => list.pack()
  }

  []
}

fn apply_plainly(edit plain: List<Int>, event: Event, item: Int) -> List<Int> {
  match event {
    :call(:get, index) => return [plain[index]]
    :call(:set, index) => return [replace(edit plain[index], item)]
    :call(:insert, index) => plain.insert(index, item)
    :call(:remove, index) => return [plain.remove(index)]
    :block_edit(BlockEdit { start, end, added }) => {
      replaced = copy plain[start..end]
      plain.replace_range(start, end, List.filled(added, item))
      return replaced
    }
    :lock(_) | :unlock | :pack => {}
    :clear => plain.clear()
  }

  []
}

test "the items are always those of a plain list" (tens: u8, steps: Steps) {
  var plain = List.filled_by(10 * Int(tens), index => index)
  var list = TuningList.of(plain)
  for count, event in events_of(steps, plain.size) {
    expect apply(edit list, event, -count) == apply_plainly(edit plain, event, -count)
    expect list.size() == plain.size
    if not list.take_switches().is_empty() { expect list.to_list() == plain }
  }

  expect list.into_list() == plain
}

test "the same operations give the same switches and counts on any items" (tens: u8, steps: Steps) {
  size = 10 * Int(tens)
  var numbers = TuningList.of(List.filled(size, 0))
  var words = TuningList.of(List.filled_by(size, index => "{index}"))
  for count, event in events_of(steps, size) {
    _ = apply(edit numbers, event, count)
    _ = apply(edit words, event, "word")
    _ = words.peek(count)
  }

  expect numbers.switches() == words.switches()
  expect numbers.costs() == words.costs()
}

// The running costs at one moment.
data Reading { spent: i128, estimated: List<i128> }

fn reading_of(list: TuningList<Int>) -> Reading {
  costs = list.costs()
  estimated = Layout.all.map(layout => costs.estimated(layout).total())
  Reading { spent: costs.spent.total(), estimated }
}

fn Reading.lead(self, layout: Layout) -> i128 { @spent - @estimated[Int(layout)] }

// The readings since the last switch. A layout's savings are how far its lead has risen from the
// lowest that it has been among them.
type Audit { readings: List<Reading>, lowest_leads: List<i128> }

fn Audit.new(reading: Reading) -> Audit {
  Audit { readings: [reading], lowest_leads: Layout.all.map(layout => reading.lead(layout)) }
}

fn Audit.add(edit self, reading: Reading) {
  for at, layout in Layout.all {
    @lowest_leads[at] = min(@lowest_leads[at], reading.lead(layout))
  }

  @readings.push(reading)
}

fn Audit.savings(self, layout: Layout) -> i128 {
  @readings[@readings.size - 1].lead(layout) - @lowest_leads[Int(layout)]
}

fn Audit.expect_justifies(self, switch: Switch) {
  expect @savings(switch.target) > switch.conversion_cost

  :savings(savings) = switch.reason else panic("only `lock` and `pack` may switch without savings")
  expect 0 < savings.operations < @readings.size
  last = @readings[@readings.size - 1]
  first = @readings[@readings.size - 1 - savings.operations]
  target = Int(switch.target)
  expect savings.spent == last.spent - first.spent
  expect savings.estimated == last.estimated[target] - first.estimated[target]
}

test "it switches exactly when an audit of its costs says so" (tens: u8, steps: Steps) {
  var list = TuningList.of(List.filled(10 * Int(tens), 0))
  var audit = Audit.new(reading_of(list)), locked: Layout? = none
  for event in events_of(steps, list.size()) {
    source = list.layout()
    _ = apply(edit list, event, 0)
    match event {
      :call(_, _) | :block_edit(_) => audit.add(reading_of(list))
      :lock(layout) => locked = layout
      :unlock => locked = none
      :clear => {}
      :pack => expect list.layout() == (locked else :array)
    }

    switches = list.take_switches()
    expect switches.size == Int(list.layout() != source)
    for switch in switches {
      expect switch.source == source and switch.target == list.layout()
      expect switch.size == list.size() and switch.after_operations == list.costs().operations
      if event is :lock(_) {
        expect switch.reason is :locked
      } else if event is :pack {
        expect switch.reason is :packed
      } else {
        audit.expect_justifies(switch)
      }

      audit = Audit.new(reading_of(list))
    }

    expect locked is none or locked == list.layout()
    expect list.costs().switching <= list.costs().spent.total()
    for layout in Layout.all {
      expect list.savings(layout).amount() == audit.savings(layout)
      if event is :call(_, _) | :block_edit(_) and locked is none {
        expect audit.savings(layout) <= list.conversion_cost(layout)
      }
    }
  }
}
