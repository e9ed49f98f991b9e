#!/bin/sh
# A program that has claims of its own proves this package's preconditions again, for its own types
# of item and without the searches that are saved in proofs/. This checks that such a program still
# passes.
set -eu
cd "$(dirname "$0")/.."
. tests/importer.sh

# This can't use `every_call`, whose function reaches README.md's limit on long functions when one
# program gives it these four kinds of item. This one is within the limit, and has to stay so.
cat > src/main.stet <<END
$(item_types)

fn use_unlocked<T: Owned>(make: fn() -> T) {
  var list = TuningList.of(List.filled_by(300, _ => make()))
  for layout in Layout.all {
    list.lock(layout)
    list.unlock()
    list.push(make())
    list.push_front(make())
    list.insert(1, make())
    _ = (list.set(2, make()), list.remove(3), list.pop(), list.pop_front())
    list.insert_all(1, [make(), make()])
    list.append([make()])
    _ = (list.replace_range(1, 3, [make()]), list.remove_range(2, 4), list.iter_range(1, 5).count())
    if edit list.get(4) is some(item) { item = make() }
    Console.print("{list.peek(5) is none} {list.iter().count()} {list.costs().operations}")
    Console.print("{list.savings(layout).amount()} {list.conversion_cost(layout)}")
    list.pack()
  }

  Console.print("{list.take_switches()}")
  list.clear()
  Console.print("{list.into_list().size}")
}

fn push_twice(edit list: TuningList<Int>) {
  claim list.size() == (old list).size() + 2

  list.push(1)
  list.push(2)
}

fn main() {
  var numbers = TuningList<Int>.new()
  push_twice(edit numbers)

  use_unlocked(() => Job { name: "a", weight: 1.0, tags: [], owners: Map() })
  use_unlocked(() => Shape.dot)
  use_unlocked(() => Ticket { number: 1 })
  use_unlocked(() => some(1.5))

  words = TuningList<Text>.of(["a"])
  Console.print("{words == TuningList.of(words.to_list())}")
}
END

stet prove --fresh --time-limit none

# These are README.md's ways to keep rules and an outline in such a program.
expect_release done <<END
$(every_call)

type Topic { title: Text, kids: TuningList<Int> }

fn adopt(edit topic: Topic, kid: Int) {
  claim topic.kids.size() == (old topic).kids.size() + 1

  topic.kids.push(kid)
}

fn main() {
  copy_and_use_every_call(() => some(Rule { run: double }))

  var topics = List.filled_by(2, at => Topic { title: "topic {at}", kids: TuningList<Int>.new() })
  adopt(edit topics[0], 1)
  check(topics[0].kids.iter().map(kid => topics[kid].title) == ["topic 1"])
  Console.print("done")
}
END

# This is README.md's way to change an item in place. It fails with the change in the long function.
expect_release 3 <<END
$(every_call 'change(edit list, 4, make())')

$(unrelated_claim)

fn change<T: Owned>(edit list: TuningList<T>, index: Int, take new_item: T) {
  if edit list.get(index) is some(item) { item = new_item }
}

fn main() {
  copy_and_use_every_call(() => Job { name: "a", weight: 1.0, tags: [], owners: Map() })
  copy_and_use_every_call(() => Shape.dot)
  copy_and_use_every_call(() => some(1.5))
  copy_and_use_every_call(() => some(Rule { run: double }))
  copy_and_use_every_call(() => Text("a"))
  Console.print("{triple(1)}")
}
END

# Showing that this index is in range takes the package's claims.
expect_release 3 <<'END'
must only panic explicitly

import local/tuninglist { TuningList }

fn main() {
  var list = TuningList<Int>.new()
  list.push(1)
  list.insert(1, 2)
  list.append([3])
  Console.print("{list.size()}")
}
END
