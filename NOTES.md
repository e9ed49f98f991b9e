# Notes

## Open questions
None.

## Rules that must always hold
1. My items and their order are the same in every layout, and no switch changes them.
2. The list only switches by itself when the savings since its last switch exceed the cost of
   converting.
3. The list never spends more on switching by itself than it has spent on my operations.
4. A locked list stays in the layout that I chose.
5. The same operations always give the same switches and the same counts, whether I push and pop or
   give the index, and whatever calls that change nothing come between them.
6. Every switch is in the history, with the numbers that led to it.
7. An unlocked list follows these uses if they go on for long enough, whichever layout it had, so
   long as I edit one item at a time:
   - If I insert and remove at random all over one stretch of 1,000 items or more, it settles as a
     tree, wherever the stretch is and however long the list is.
   - If it keeps its size, and I only use it as a stack, as a queue, for reading or for editing in
     one spot, it settles in a layout that no other beats.

   Other uses may miss their best layout, as the README says.
8. After any counted operation on an unlocked list, no layout's savings exceed the cost of
   converting to it.
9. Savings never go below zero.
10. Locking another layout converts the list at once, and so does packing an unlocked list that
    isn't a flat array. Those are the only switches that need no savings, and the history gives the
    lock or the packing as the reason.
11. The cost of converting depends only on the two layouts and the list's size. That one charge is
    what savings have to exceed, what the list reports, what a switch, a lock or packing adds to the
    running costs, and what the history gives.
12. A conversion may move fewer items than it's charged for, and never more.
13. In every layout, a block edit leaves and returns the same items, in the same order, as on a
    plain list.
14. A block edit is one operation, and the list only switches once all of it is done. If its range
    and its block are both empty, it changes nothing.
15. However long the block and the list, a tree makes at most 1,000 moves besides the block's own.
    The other layouts move exactly as many items as they count.
16. Inserting, removing or overwriting one item as a block gives just the counts and switches of the
    single edit, in every layout.
17. A list that I paste into and cut from for ever, at a steady size, doesn't keep growing in
    memory, apart from its history.
18. Packing never changes my items or their order.
19. Packing a flat array changes no count or switch, then or later.
20. Apart from the limits that README.md gives, my items don't stop my program's release or my
    library's proof, whichever calls it uses and whether or not it has claims. Items that hold
    functions, or lists of their own kind, don't stop one that has no claims of its own.
21. A tree's estimate for a block edit counts the search at the range's start once for every 64 of
    the block's own moves, rounded up.

## Other rules
- If several layouts qualify at once, the one whose savings exceed its conversion cost by the most
  wins. A tie goes to the first of array, ring, gap buffer and tree.
- A locked list goes on building savings, so it may switch on the first operation after `unlock`.
- Locking the current layout isn't a switch, and leaves the savings alone.
- A `get` that's out of range, or a pop from an empty list, isn't counted.
- `clear` keeps the layout, the lock, the costs, the savings and the history. It makes converting
  cheaper but never switches, so the list may switch on the first operation after it.
- The gap is where the last insert or removal was, in any layout. After a block edit it's just after
  the new items, or where the removed ones were. Reads, `set` and a replacement that keeps the size
  don't move it.
- Removing everything as a range is counted and may cause a switch, unlike `clear`.
- Packing never locks or unlocks a list. One that's locked as a flat array gives up its spare room.
- Savings that were built under a lock may cause a switch just after packing.
- Packing frees the room that was kept for items. The history's memory is freed by `take_switches`.
- A read by `get` isn't an edit, so packing again after one is still quick, unless it caused a
  switch. A `set` is an edit, so packing after one may move every item.
