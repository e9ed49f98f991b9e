import ./tests/plain/estimates { search_new_tree }

fn expect_plain_answers(size: Size, index: Size) {
  plain = search_new_tree(size, index)
  expect search_lookups(size, index) == plain.lookups and chunk_end(size, index) == plain.chunk_end
}

test "every chunk of every tree of up to three levels" {
  for size in 0..10_000 by 32 {
    for index in 0..=size by 63 { expect_plain_answers(size, index) }
    expect_plain_answers(size, size)
  }
}

test "trees of any size" (bits: u64, pick: u64) {
  for width in 0..=56 {
    for size in [1 << width, (1 << width) - 1, Int(bits >> 8) >> width] {
      for nearness in 0..=56 by 2 {
        distance = (Int(pick >> 8) % (size + 1)) >> nearness
        expect_plain_answers(size, distance)
        expect_plain_answers(size, size - distance)
      }
    }
  }
}
