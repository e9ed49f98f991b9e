# Notes

## Open questions
None.

## Rules that must always hold
1. In every layout, each read, edit and block edit leaves and returns the same items, in the same
   order, as on a plain list. No switch or packing changes them.
2. After each counted operation, an unlocked list switches if some layout's savings since the last
   switch exceed the cost of converting to it, and then no switch is left due. Only two switches
   need no savings: locking another layout, and packing an unlocked list that isn't a flat array.
   Both convert the list at once.
3. A locked list stays in the layout that I chose.
4. Every switch is in the history, with the numbers that led to it. Its reason is the savings, the
   lock or the packing.
5. Savings never go below zero.
6. The cost of converting depends only on the two layouts and the list's size. That one charge is
   what savings have to exceed, what the list reports, what a switch adds to the running costs, and
   what the history gives. A conversion may move fewer items than that, and never more.
7. The list never spends more on switching by itself than it has spent on my operations.
8. The same operations always give the same switches and the same counts, in every layout. That's so
   whether I push and pop, give the index or edit a block of one item, and whatever calls that
   change nothing come between them. Packing a flat array is such a call.
9. An unlocked list follows these uses if they go on for long enough, whichever layout it had, so
   long as I edit one item at a time:
   - If I insert and remove at random all over one stretch of 1,000 items or more, it settles as a
     tree, wherever the stretch is and however long the list is.
   - If it keeps its size, and I only use it as a stack, as a queue, for reading or for editing in
     one spot, it settles in a layout that no other beats.
10. A block edit is one operation, and the list only switches once all of it is done. If its range
    and its block are both empty, it changes nothing.
11. However long the block and the list, a tree makes at most 1,000 moves besides the block's own.
    The other layouts move exactly as many items as they count.
12. A tree's estimate for a block edit counts the search at the range's start once for every 64 of
    the block's own moves, rounded up.
13. A list that I paste into and cut from for ever, at a steady size, doesn't keep growing in
    memory, apart from its history.
14. Apart from the limits that README.md gives, my items don't stop my program's release or my
    library's proof, whichever calls it uses and whether or not it has claims. Items that hold
    functions, or lists of their own kind, don't stop one that has no claims of its own.

## Other rules
- If two layouts' savings exceed their conversion costs by the same amount, the switch goes to the
  first of array, ring, gap buffer and tree.
- Locking the current layout isn't a switch, and leaves the savings alone.
- `clear` keeps the layout, the lock, the costs, the savings and the history. It makes converting
  cheaper but never switches, so the list may switch on the first operation after it.
- Removing everything as a range is counted and may cause a switch, unlike `clear`.
- Packing never locks or unlocks a list. One that's locked as a flat array gives up its spare room.
- Savings that were built under a lock may cause a switch on the first operation after packing.
- Packing frees the room that was kept for items. The history's memory is freed by `take_switches`.
- A read by `get` isn't an edit, so packing again after one is still quick, unless it caused a
  switch. A `set` is an edit, so packing after one may move every item.
