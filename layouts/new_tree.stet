// Works out what a search would find in a newly built tree, without building one.
//
// Such a tree has 64 items to a chunk and 8 children to a branch, and the last node on each level
// takes the remainder too. A search reads the size of each node on its path, and of the siblings
// before it. So if every node were full, it would read one size for each level, plus the sum of the
// octal digits of the chunk's number. Where an index is in a level's remainder, it has 8 more
// siblings before it there, and 1 fewer on the level above. That's so on the levels where the
// index's leading digits are the same as the size's.

import arrays
import hint

pub const chunk_width = 64
pub const branch_width = 8

const chunk_bits = 6
const branch_bits = 3

// Returns where the chunk that holds an index ends.
pub inline fn chunk_end(size: Size, index: Size) -> Size {
  end = (index | (chunk_width - 1)) + 1
  if end + chunk_width > size { size } else { end }
}

// Returns how many sizes are read on the way to an index's chunk.
pub inline fn search_lookups(size: Size, index: Size) -> Int {
  if size < 2 * chunk_width { return 0 }
  digit_sum(index >> chunk_bits)
    + lookups_if_all_digits_match[top_bit(size)]
    - lookups_off_for_unmatched_digits[top_bit(index ^ size)]
}

inline fn top_bit(number: Int) -> Int { 63 - (number | 1).leading_zeros() }

const lookups_if_all_digits_match: [u8; 64] = arrays.filled_by(bit => {
  levels = max(bit - chunk_bits, 0).ceil_div(branch_bits)
  u8(levels + (branch_width - 1) * digits_up_to(bit))
})

// The items left over after the last full chunk are in that chunk, and not in the one after it.
const lookups_off_for_unmatched_digits: [u8; 64] = arrays.filled_by(bit => {
  u8(if bit < chunk_bits { branch_width } else { (branch_width - 1) * digits_up_to(bit) })
})

// How many octal digits a chunk's number has, if this is the top bit of its index.
fn digits_up_to(bit: Int) -> Int { max(bit + 1 - chunk_bits, 0).ceil_div(branch_bits) }

const four_digit_sums: [u8; 4096] = arrays.filled_by(number => {
  u8(number % 8 + number / 8 % 8 + number / 64 % 8 + number / 512)
})

inline fn digit_sum(number: Size) -> Int {
  var sum: Int = four_digit_sums[number & 4095], rest = number >> 12
  while rest >= 4096 {
    hint.cold_path()
    sum += four_digit_sums[rest & 4095]
    rest >>= 12
  }

  sum + four_digit_sums[rest]
}
