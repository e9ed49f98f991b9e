# Notes

## Open questions
None.

## Rules that must always hold
1. My items and their order are the same in every layout, and no switch changes them.
2. The list only switches by itself when the savings since its last switch exceed the cost of
   converting.
3. The list never spends more on switching by itself than it has spent on my operations.
4. A locked list stays in the layout that I chose.
5. The same operations always give the same switches and the same counts, whether I push and pop or
   give the index, and whatever calls that change nothing come between them.
6. Every switch is in the history, with the numbers that led to it.
7. When my use changes for long enough, the list follows it, whatever came before.
8. After any counted operation on an unlocked list, no layout's savings exceed the cost of
   converting to it.
9. Savings never go below zero.
10. Locking another layout converts the list at once. It's the one switch that needs no savings, and
    the history gives the lock as its reason.

## Other rules
- If several layouts qualify at once, the one whose savings exceed its conversion cost by the most
  wins. A tie goes to the first of array, ring, gap buffer and tree.
- A locked list goes on building savings, so it may switch on the first operation after `unlock`.
- Locking the current layout isn't a switch, and leaves the savings alone.
- A `get` that's out of range, or a pop from an empty list, isn't counted.
- `clear` keeps the layout, the lock, the costs, the savings and the history. It makes converting
  cheaper but never switches, so the list may switch on the first operation after it.
- The gap is where the last insert or removal was, in any layout. Reads and `set` don't move it.
