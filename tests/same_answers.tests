// Every item, count and switch is what the plain version gives.

import tuninglist { Layout }
import ./pair { Manner, Pair }
import ./steps { Blocks, Calls, Spot, Step, Steps }

test "generated steps on a short list" (size: u8, steps: Steps) { compare(size, steps) }

test "generated steps on a longer list" (size: u8, steps: Steps) { compare(41 * Int(size), steps) }

test "generated steps, however the list is called" (size: u8, steps: Steps, manner: Manner) {
  compare(size, steps, manner)
}

fn compare(size: Size, steps: [Step], manner: Manner = :either_way) {
  var lists = Pair.new(size, manner)
  for step in steps {
    lists.take_step(step)
    expect lists.has_same_items()
  }
}

test "long phases of every kind of use" {
  var lists = Pair.new(each(0, 100, 1024, 10_000, 20_000))
  for spot in Spot.all {
    for calls in [Calls.edits, :gets, :inserts, :mixed, :removals, :sets] {
      lists.run(calls, spot, 1500)
      expect lists.has_same_items()
    }
  }
}

test "a locked list that grows and empties again" {
  var lists = Pair.new(0)
  lists.take_step(:lock(each(Layout.all)))
  spot = each(Spot.all)
  for calls in [Calls.inserts, :mixed, :removals] {
    lists.run(calls, spot, 2500)
    expect lists.has_same_items()
  }
}

test "blocks of one count and switch as single edits do, through splits and joins" {
  var lists = Pair.new(each(0, 1100), :by_blocks)
  lists.take_step(:lock(each(Layout.all)))
  if each(true, false) { lists.take_step(:unlock) }
  spot = each(Spot.all)
  for calls in [Calls.inserts, :mixed, :removals, :removals] {
    lists.run(calls, spot, 1100)
    expect lists.has_same_items()
  }
}

test "blocks of every kind, with single edits between them" {
  var lists = Pair.new(each(0, 3000))
  lists.take_step(:lock(each(Layout.all)))
  if each(true, false) { lists.take_step(:unlock) }
  longest = each(5, 100, 700)
  for spot in Spot.all {
    for blocks in [Blocks.pastes, :overwrites, :replacements, :cuts] {
      lists.run_blocks(blocks, spot, longest, 12)
      lists.run(:mixed, spot, 20)
    }

    expect lists.has_same_items()
  }
}

test "packing between phases of every kind of use" {
  var lists = Pair.new(each(0, 200, 3000))
  for spot in Spot.all {
    for calls in Calls.all {
      lists.run(calls, spot, 300)
      lists.take_step(:pack)
      expect lists.has_same_items()
    }
  }
}

// A ring saves nothing on a read of a low tree's first chunk, so its savings begin in mid-run.
test "reads at the front and then all over" {
  var lists = Pair.new(each(50, 300, 2000))
  lists.take_step(:lock(each(Layout.all)))
  if each(true, false) { lists.take_step(:unlock) }
  for spot in [Spot.front, :anywhere] { lists.take_step(:burst(:gets, spot, 20)) }
  expect lists.has_same_items()
}
