# Notes

## Open questions
- **Can savings be negative?** The spec asks for switches that follow "recent use", and for "savings
  since the last switch". Here a layout's savings start at zero at each switch, rise and fall with
  each operation, and never go below zero. So they are its net savings over an unbroken run of the
  latest operations, all since the last switch. If losses were carried as a debt, a list that had
  spent long on scattered edits would stay a tree through millions of plain reads.
- **Does locking another layout convert the list?** Here it does, at once. It's the one switch that
  needs no savings, and the history gives the lock as its reason.

## Rules that must always hold
1. My items and their order are the same in every layout, and no switch changes them.
2. The list only switches by itself when the savings since its last switch exceed the cost of
   converting.
3. The list never spends more on switching by itself than it has spent on my operations.
4. A locked list stays in the layout that I chose.
5. The same operations always give the same switches and the same counts.
6. Every switch is in the history, with the numbers that led to it.
7. When my use changes for long enough, the list follows it, whatever came before.

## Other rules
- If several layouts qualify at once, the one whose savings exceed its conversion cost by the most
  wins. A tie goes to the first of array, ring, gap buffer and tree.
- A locked list goes on building savings, so it may switch on the first operation after `unlock`.
- Locking the current layout isn't a switch, and leaves the savings alone.
- A `get` that's out of range, or a pop from an empty list, isn't counted.
- `clear` keeps the layout, the lock, the costs, the savings and the history.
- The gap is where the last insert or removal was, in any layout. Reads and `set` don't move it.
