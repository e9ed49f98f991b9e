# A map of the package

A TuningList has two halves. Its **storage** holds the items in one of four layouts. Its **tuner**
counts the work and decides when to switch, and never sees an item.

Start with `TuningList.set` in tuninglist.stet. It edits the storage, tells the tuner, and calls
`tune` if a switch is due, as every counted call does. Then read accounts.stet for the rules, and
tuner.stet and storage.stet for the two halves. `stet doc FILE --code` prints a file without its
proofs.

The modules share one folder so that they can call each other's `internal` functions.
[AGENTS.md](AGENTS.md) says why that matters.

## The list
| Module | What it holds |
|-|-|
| tuninglist | The public calls. It's the only module that an importer can use. |
| layouts | The names of the four layouts. |
| switches | The history's entries, and the `Reason` for a switch. |
| iteration | What `iter` and `iter_range` return. |
| overflow | The panic for a size or a count that overflows. |

## The layouts
| Module | What it holds |
|-|-|
| storage, storage_blocks | One set of operations over all the layouts, and the conversions between them. |
| array | The flat array. |
| ring | The ring. |
| gap_buffer, two_stacks | A short gap buffer, and a long one. |
| slots | The row of slots that the ring and the short gap buffer are made of. |
| tree, tree_blocks | The chunked tree's single edits, and its block edits. |
| pool, nodes, starts, chunks | Where a tree keeps its nodes, one node, the search within a node, and a new tree's chunks. |

## The counting
| Module | What it holds |
|-|-|
| tuner | The counting of each operation, and the choice of a layout. |
| ledger | The running costs and savings. |
| estimates | What an operation or a conversion would cost in each layout. |
| new_tree | What a search would read in a newly built tree, for its estimate. |
| tree_limits | The most work that a real tree does for one operation. |
| costs | The units of work. |

## The proofs
These are there to check the code. Keep them apart from it, even where they look like copies, or one
slip would change both.

| Module | What it holds |
|-|-|
| accounts | The rules of counting and switching, as README.md gives them. |
| moves | The tally of the items that really move. |
| order | The terms for claims about the order of items. |
| storage_specs, tree_specs | The terms for claims about a storage and a tree. |
| spans, outline | Where a tree's nodes are among its items, and how they fit together. |
| tree_proofs, tree_block_proofs, regrouping | The tree's lemmas. |
| proved | The claims about `get` and about several calls, and the calls that have each method proved for Text. |

proofs/found/ has the long searches that `stet prove --thorough` has saved. Commit it when it
changes.

## The tests
| Where | What's there | What runs it |
|-|-|-|
| NAME.tests | The tests of one module, which can see its private names. | `stet test` |
| tests/ | The tests that use the list as an importer does, and the helpers that all the tests and scripts share. | `stet test` |
| tests/plain/ | An untuned version of the whole list, which the real one is compared with. It's a check too, so keep it apart. | `stet test` |
| test/ | Scripts for what only a built program shows, such as the largest inputs, memory and an importer's release. This is the folder where Stet looks for scripts. | `stet test --scripts` |
| slow/ | Scripts that release importers with claims, for about twenty kinds of item. They take several minutes each. | You do, after changing a claim. |
| bench/ | The benchmarks. phases.stet also prints a digest of every answer, for comparing two builds. | `stet build` |
| demo/ | README.md's longer example. | `stet build` |
