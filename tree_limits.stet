// The most work that a tree does for one operation. The tuner relies on these to add up its counts
// without overflow. A chunk holds under 128 items, and the limits on moves follow from that.

import ./costs { Cost }

// No search reads more sizes than this. A node has from 4 to 15 children, so even the longest list
// would have under 32 levels.
pub const max_search_lookups = 16 * 32

// Mending a chunk may join it to a neighbor and then split the two, and each of those moves under
// 128 items. The count is returned as a u8.
pub const max_mend_moves = 255

// An insertion of any length, or a removal within a chunk, only disturbs one chunk, and makes no
// more moves than this besides its own. That's enough to move the chunk's other items twice, and
// then to mend it or cut it up.
pub const max_chunk_moves = 512

// No block edit makes more moves than this, besides its own. A cut sets aside what's left of the
// chunks at its two ends, and inserts that again. README.md promises this.
pub const max_extra_moves = 1000

// A tree's search and shifts for a single edit are within the limits.
pub spec fn is_small(cost: Cost) -> Bool {
  cost.moves < max_chunk_moves and cost.lookups <= max_search_lookups
}
