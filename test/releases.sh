#!/bin/sh
# A program that has no claims of its own is released, whatever its items are.
set -eu
. tests/importer.sh

# Releases a program whose one item has this type and value, and calls its function.
expect_rule_runs() {
  expect_release 42 <<END
import local/tuninglist { TuningList }

data Rule { run: fn(Int) -> Int }

fn double(n: Int) -> Int { n * 2 }

fn main() {
  var rules = TuningList<$1>.new()
  rules.push($2)
  for rule in rules.iter() { Console.print("{$3(21)}") }
}
END
}

expect_rule_runs 'Rule' 'Rule { run: double }' rule.run
expect_rule_runs 'fn(Int) -> Int' 'double' rule
expect_rule_runs 'Frozen<Rule>' 'Frozen.of(Rule { run: double })' rule.run

expect_release 1 <<'END'
import local/tuninglist { TuningList }

type Node { kids: TuningList<Node> }

fn main() {
  var root = Node { kids: TuningList<Node>.new() }
  root.kids.push(Node { kids: TuningList<Node>.new() })
  Console.print("{root.kids.size()}")
}
END

expect_release 1 <<'END'
import local/tuninglist { TuningList }

type Value = number(Int) | list(TuningList<Value>)

fn main() {
  var values = TuningList<Value>.new()
  values.push(:list(TuningList<Value>.of([:number(7)])))
  Console.print("{values.size()}")
}
END

expect_release done <<END
$(every_call)

fn main() {
  copy_and_use_every_call(() => Rule { run: double })
  copy_and_use_every_call(() => double(_))
  copy_and_use_every_call(() => Frozen.of(Rule { run: double }))
  copy_and_use_every_call(() => Box.of(Rule { run: double }))
  copy_and_use_every_call(() => (1, [Rule { run: double }]))
  copy_and_use_every_call(() => Node { kids: TuningList<Node>.new() })
  copy_and_use_every_call(() => Value.list(TuningList<Value>.of([:number(7)])))
  copy_and_use_every_call(() => Job { name: "a", weight: 1.0, tags: [], owners: Map() })
  copy_and_use_every_call(() => Shape.dot)
  copy_and_use_every_call(() => some(1.5))
  copy_and_use_every_call(() => Text("a"))
  use_every_call(() => Ticket { number: 1 })
  Console.print("done")
}
END
