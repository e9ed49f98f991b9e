// The terms for claims about the order of items.

// `longer` is `shorter` with one more item, at this index.
pub spec fn is_insertion<T: Exact>(shorter: [T], index: Int, item: T, longer: [T]) -> Bool {
  0 <= index <= shorter.size and identical(longer, shorter[..index] + [item] + shorter[index..])
}

pub spec fn is_part<T: Exact>(part: [T], whole: [T], start: Int, end: Int) -> Bool {
  0 <= start <= end <= whole.size and identical(part, whole[start..end])
}

// `longer` is `shorter` with a block of items at this index.
pub spec fn is_paste<T: Exact>(shorter: [T], index: Int, block: [T], longer: [T]) -> Bool {
  0 <= index <= shorter.size and identical(longer, shorter[..index] + block + shorter[index..])
}

// `left` is `whole` without a range, whose items are `cut`.
pub spec fn is_cut<T: Exact>(whole: [T], start: Int, end: Int, cut: [T], left: [T]) -> Bool {
  is_part(cut, whole, start, end) and identical(left, whole[..start] + whole[end..])
}

// `now` is `was` with a block in place of as many of its items, which are `replaced`.
pub spec fn is_overwrite<T: Exact>(
  was: [T],
  start: Int,
  block: [T],
  replaced: [T],
  now: [T],
) -> Bool {
  end = start + block.size
  is_part(replaced, was, start, end) and identical(now, was[..start] + block + was[end..])
}
