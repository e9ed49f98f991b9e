// The terms for claims about the order of items.

// `longer` is `shorter` with one more item, at this index.
pub spec fn is_insertion<T: Exact>(shorter: [T], index: Int, item: T, longer: [T]) -> Bool {
  0 <= index <= shorter.size and identical(longer, shorter[..index] + [item] + shorter[index..])
}

pub spec fn is_part<T: Exact>(part: [T], whole: [T], start: Int, end: Int) -> Bool {
  0 <= start <= end <= whole.size and identical(part, whole[start..end])
}
