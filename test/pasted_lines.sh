#!/bin/sh
# A program or a library that pastes and cuts lines of text is proved, though it has to repeat this
# package's proofs for Text.
set -eu
. tests/importer.sh

# Releases a program that has a claim, starts with these lines, and runs these statements.
expect_edit() {
  expect_release "$3" <<END
import local/tuninglist { TuningList }

$(unrelated_claim)

fn main() {
  var lines = TuningList<Text>.of($1)
  $2
  Console.print("{lines.to_list().join(" ")}, {triple(1)}")
}
END
}

expect_edit '["a", "d"]' 'lines.insert_all(1, ["b", "c"])' 'a b c d, 3'
expect_edit '["a", "b", "c", "d"]' 'lines.append(["e"])' 'a b c d e, 3'
expect_edit '["a", "b", "c", "d"]' 'Console.print(lines.remove_range(1, 3).join(" "))' 'b c
a d, 3'
expect_edit '["a", "b", "c", "d"]' 'Console.print(lines.replace_range(1, 3, ["x"]).join(" "))' 'b c
a x d, 3'

# This has no claims, but showing that its index is in range takes the package's.
expect_release 3 <<'END'
must only panic explicitly

import local/tuninglist { TuningList }

fn main() {
  var lines = TuningList<Text>.new()
  lines.push("a")
  lines.insert(1, "b")
  lines.append(["c"])
  Console.print("{lines.size()}")
}
END

start_project document package
cat > document.stet <<'END'
pub module

import local/tuninglist { TuningList }

pub type Document { lines: TuningList<Text> }

pub fn Document.length(self) -> Int { @lines.size() }

pub fn Document.paste(edit self, take block: List<Text>) {
  claim @length() == (old self).length() + old block.size

  @lines.append(block)
}
END

stet prove
