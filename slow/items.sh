#!/bin/sh
# A program that has a claim and makes every call is released, for each of these kinds of item. Each
# has a program of its own, and all those that fail are listed at the end.
set -eu
cd "$(dirname "$0")/.."
. tests/importer.sh

failed=
while read -r item; do
  (expect_release 3) <<END || failed="$failed
$item"
$(every_call)

$(unrelated_claim)

data Line { text: Text }
type Cell = empty | text(Text)
type Title = Text where 1 <= it.size <= 320

fn title() -> Title { "a" }

fn main() {
  copy_and_use_every_call(() => $item)
  Console.print("{triple(1)}")
}
END
done <<'END'
Text("a")
some(Text("a"))
(1, Text("a"))
List.filled(2, 7)
List.filled(2, u8(7))
List.filled(2, Text("a"))
some(List.filled(2, List.filled(2, 1.5)))
title()
u8(7)
Line { text: "a" }
Cell.text("a")
Box.of(Text("a"))
Map<Text, Int>()
Set<Text>()
TuningList<Int>.of([7])
END

if [ -n "$failed" ]; then
  echo "These items stopped a release:$failed" >&2
  exit 1
fi
