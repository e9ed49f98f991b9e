# Notes

## Open questions
**What should give way when switches keep wiping out the best layout's savings?** Rule 7 doesn't hold
there today. Insert and remove at random among the last 10,000 of a million items. An array and a gap
buffer convert cheaply near the end, so the list goes between them every 5 operations or so. Each
switch starts the tree's savings again, so they never reach the million that it needs. For as long as
that use lasts, an operation costs about 4,700 where a tree's would cost 70, and the history grows.

The list is following the spec and rule 8, so it's left as it is. Either of these made it a tree in a
trial, at about 80 an operation, and either would change other lists' switches too:
- Charge a conversion to or from a gap buffer for all the items, and not just those after the gap.
  This keeps to the spec, so it's the one to prefer. But the charge would be more than a conversion
  moves, and a list that's edited in one spot near its end would switch later.
- At a switch, let each layout keep what it has saved beyond the winner's savings. The spec's "since
  the last switch" would have to change.

Neither helps a milder case. A list of 1,000 items that repeats a `push_front`, a removal at 333 and
300 random reads goes between an array and a tree, for six times the cost of staying a ring.

## Rules that must always hold
1. My items and their order are the same in every layout, and no switch changes them.
2. The list only switches by itself when the savings since its last switch exceed the cost of
   converting.
3. The list never spends more on switching by itself than it has spent on my operations.
4. A locked list stays in the layout that I chose.
5. The same operations always give the same switches and the same counts, whether I push and pop or
   give the index, and whatever calls that change nothing come between them.
6. Every switch is in the history, with the numbers that led to it.
7. When my use changes for long enough, the list follows it, whatever came before. (See the open
   question.)
8. After any counted operation on an unlocked list, no layout's savings exceed the cost of
   converting to it.
9. Savings never go below zero.
10. Locking another layout converts the list at once. It's the one switch that needs no savings, and
    the history gives the lock as its reason.

## Other rules
- If several layouts qualify at once, the one whose savings exceed its conversion cost by the most
  wins. A tie goes to the first of array, ring, gap buffer and tree.
- A locked list goes on building savings, so it may switch on the first operation after `unlock`.
- Locking the current layout isn't a switch, and leaves the savings alone.
- A `get` that's out of range, or a pop from an empty list, isn't counted.
- `clear` keeps the layout, the lock, the costs, the savings and the history. It makes converting
  cheaper but never switches, so the list may switch on the first operation after it.
- The gap is where the last insert or removal was, in any layout. Reads and `set` don't move it.
