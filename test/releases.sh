#!/bin/sh
# A program that has no claims of its own is released, whatever its items are.
set -eu
. tests/importer.sh

# Releases a program whose one item has this type and value, and calls its function.
expect_rule_runs() {
  expect_release 42 <<END
import local/tuninglist { TuningList }

data Rule { run: fn(Int) -> Int }

fn double(n: Int) -> Int { n * 2 }

fn main() {
  var rules = TuningList<$1>.new()
  rules.push($2)
  for rule in rules.iter() { Console.print("{$3(21)}") }
}
END
}

expect_rule_runs 'Rule' 'Rule { run: double }' rule.run
expect_rule_runs 'fn(Int) -> Int' 'double' rule
expect_rule_runs 'Frozen<Rule>' 'Frozen.of(Rule { run: double })' rule.run
