// A tally of the items that a layout really moves. Only proofs keep it, so it costs nothing. The
// code adds to it beside each statement that moves items, except when it grows an allocation. A
// statement that moves a whole row of slots counts the empty ones too, since they take as long.
// A tree's edits are the exception: the tally takes the tree's word for those.

pub spec data MoveCount { items: Int }

pub type Moved = ProofOnly<MoveCount>

pub fn no_moves() -> Moved { proof_only(MoveCount { items: 0 }) }

pub inline fn count_moves(edit moved: Moved, items: Int) {
  moved = proof_only(MoveCount { items: moved.items + items })
}
