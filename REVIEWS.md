# Reviews

## 2027-01-08, at e88b130

One bug. I saw no wrong item, count or switch, and no panic.

### Bug: a program whose items hold a TuningList of their own type can't be released

Run `stet new . tool empty`, add this package as `local/tuninglist`, and make this src/main.stet:

```stet
import local/tuninglist { TuningList }

type Node { kids: TuningList<Node> }

fn main() {
  var root = Node { kids: TuningList<Node>.new() }
  root.kids.push(Node { kids: TuningList<Node>.new() })
  Console.print("{root.kids.size()}")
}
```

**The right answer:** it proves and releases. It has no claims of its own, an outline or a document
tree is an ordinary use of a list, and the README said that the proofs pass in an importer for its
own types of item. The same program with a List is released.

**What happened:** `stet build` passes, and the program prints 1. But `stet prove --thorough` exits
with 3 after a minute, and `stet release` builds nothing: "release: FAILED: 21 claims aren't proved
(deps/local.tuninglist/costs.stet:21, …". Several of the messages blame "a bug in Stet", so the fault
may not all be this package's.

### For the owner to decide

1. **`pack` does nothing to a list that's locked in another layout, and doesn't say so.** This is the
   open question in NOTES.md. The packing ticket's case 7 peaks at about 2 MB if the lists are
   unlocked first. Left locked, it takes 206 MB as rings, 204 MB as gap buffers and 22 MB as trees.
2. **Steady block edits can switch for ever, and be slower than never switching.** Make a list of
   100,000. For each k from 0 to 19,999, insert 1,000 items at 100,000 − (7,919k mod 500), and remove
   the 1,000 that start at 100,000 − (3,571k mod 500). It makes 96 switches, and is still going
   between an array and a tree at the end. With the switching it spends 64.5 million, in 32 ms.
   Locked as an array it spends 50.0 million, in 11 ms. The README says that a long block costs a
   tree more than its estimate, but only warns of a missed layout for a use that alternates.
3. **While a list is a tree, `estimated(:tree)` grows by the real cost, and not by a new tree's.**
   Insert 10,000 items in the middle of 100,000. That estimate is 10,048 moves and 16 lookups if the
   list is locked as an array, but 10,096 and 2,215 if it's locked as a tree. It looks deliberate,
   and the README now says so.
4. **One `get` can undo packing.** Lock a list of 20,000 as an array, insert at (7,919k mod 20,000)
   for each k from 1 to 100, unlock it and pack it. `get(0)` makes it a tree, and peeking then leaves
   it so. That follows from two settled rules: savings outlast a lock, and packing an array keeps
   them.
5. **Packing after a `set` moves every item, though there's no room to free.** Among 2 million Ints,
   each `set` and `pack` takes 0.4 ms, against 24 ns if the write goes through `get`.

### What I tried

- Random single edits, block edits, writes through `get`, ranges, locks, clears and packs, against a
  List, with ten types of item. Those included Text, Bool, optionals, an empty record, a large record
  and TuningLists. The items always matched. The counts and the history matched those of a twin that
  used blocks of one, and was packed less often while it was an array.
- Peak memory after packing 200 lists from each layout, shrunk to 0, 10, 300 or 5,000 items by pops,
  cuts, a replacement or `clear`, or made from a List with spare room. The room was always freed.
- Times at 20,000 and 2 million items for short blocks, ranges and packing again, in each layout.
- 3,820 steady uses, on 1 to 100,000 items and from each layout: stacks at either end, queues both
  ways, and reads and edits in one spot. Each settled in a layout that no other beats.
- Cutting, pasting back and packing 150 million items, in each layout.
- Importers whose items are TuningLists of Int, Lists, ranged Ints, limited Texts and records with a
  claim. They all prove. Items that can't be copied are cut and packed correctly.

## 2027-01-08, a second review, at ac2ef98

One more bug. Again I saw no wrong item, count or switch, and no panic.

### Bug: a program whose items are functions, or records that hold one, can't be released

Set up a program as for the bug above, with this src/main.stet:

```stet
import local/tuninglist { TuningList }

data Rule { run: fn(Int) -> Int }

fn double(n: Int) -> Int { n * 2 }

fn main() {
  var rules = TuningList<Rule>.new()
  rules.push(Rule { run: double })
  for rule in rules.iter() { Console.print("{rule.run(21)}") }
}
```

**The right answer:** it proves and releases, as the same program with a List does. It has no claims
of its own, and a stored function is how Stet's guide says to keep a rule, a formatter or a command.
The README's only exception is an item that holds a TuningList of its own type.

**What happened:** `stet build` passes, and the program prints 42. But `stet prove --thorough` exits
with 3, and `stet release` builds nothing: "release: FAILED: 10 claims aren't proved
(deps/local.tuninglist/costs.stet:21, …". One message is "It couldn't prove `@items() == @items()`",
for `Ring.make_room<Rule>`. None of them blames a bug in Stet.

Items of type `fn(Int) -> Int` or `Frozen<Rule>` fail in the same way. A variant with a function in
one case, `skip | run(fn(Int) -> Int)`, is released.

### For the owner to decide

1. **Each copy of a drained queue takes as much memory as the queue once needed.** Make a list of
   1,000,000 Ints, and pop all but 10 from the front, which makes it a ring. Keeping 100 copies of it
   takes 925 MB, and about 1 ms each. It takes under 20 MB if it's packed first, or with a List.
   A Deque's copies are about as slow, so I don't call it a bug, but the README doesn't warn of it.
2. **A program that says `must not panic` can't be released if it calls `push`.** The release refuses
   the tree's recursion and the panic for an overflow, among others. The README names those two ways
   to panic, but not this result. `must only panic explicitly` proves.

### What I tried

- The same 2 million random steps in native, JavaScript and WebAssembly builds, against a List, with
  copies made along the way. The items matched, and so did the builds' counts, savings and histories.
- Releasing the package itself, a web page that keeps a list in a `var`, and a tool whose four tasks
  share one. Proving an importer with a claim of its own, and `==` on floats, Sets and TuningLists.
- Releasing importers with other items: Frozen Lists, Boxes, arrays, tuples, records that recur
  through a Map, secrets, JSON values, Deques, Heaps and a record with its own `equals`. All passed.
- 417,856 items with a `cleanup`, through every pair of layouts. Each was cleaned up exactly once.
- Passing a list its own items, ranges and whole contents, and items of up to 1 MB, in each layout.
- 1,040 runs of random edits over a stretch of 1,000 to 3,000 items, in lists of up to 262,143 and
  from each layout. Each settled as a tree.
- Growing to 4 million items and back by blocks of 1 to 129, in seven patterns. None was quadratic.
- 10 million cuts and pastes on an unlocked list, with 208,119 switches. Its peak stayed under 14 MB.
