// Works out what a search would find in a newly built tree, without building one.
//
// Such a tree has 64 items to a chunk and 8 children to a branch, and the last node on each level
// takes the remainder too. A search reads the size of each node on its path, and of the siblings
// before it. So if every node were full, it would read one size for each level, plus the sum of the
// octal digits of the chunk's number. Where an index is in a level's remainder, it has 8 more
// siblings before it there, and 1 fewer on the level above. That's so on the levels where the
// index's leading digits are the same as the size's.

pub const chunk_width = 64
pub const branch_width = 8

const chunk_bits = 6
const branch_bits = 3
const group_levels = 4
const group_bits = group_levels * branch_bits
const group_size = 1 << group_bits

// Returns where the chunk that holds an index ends.
pub inline fn chunk_end(size: Size, index: Size) -> Size {
  end = (index | (chunk_width - 1)) + 1
  if end + chunk_width > size { size } else { end }
}

// Returns how many sizes are read on the way to an index's chunk. This takes four levels at a time.
pub inline fn search_lookups(size: Size, index: Size) -> u16 {
  if size < 2 * chunk_width { return 0 }

  var chunks = size >> chunk_bits, chunk = index >> chunk_bits, lookups = 0
  while chunks >= group_size {
    lookups += tables.digit_sums[chunk & (group_size - 1)]
    lookups += tables.for_lower_group[min(chunk ^ chunks, group_size)]
    chunks >>= group_bits
    chunk >>= group_bits
  }

  u16(
    lookups
      + tables.digit_sums[chunk]
      + tables.if_all_match[chunks]
      - tables.off_for_unmatched[chunk ^ chunks]
  )
}

type Table = [u8; group_size + 1]

fn table_of(entry: fn(Int) -> u8) -> Table {
  var entries = [u8(0); group_size + 1]
  for at in 0..entries.size { entries[at] = entry(at) }
  entries
}

// The last two are indexed by the bits in which a chunk's number differs from the number of chunks.
data Tables {
  digit_sums: Table,
  if_all_match: Table,
  off_for_unmatched: Table,
  for_lower_group: Table,
}

const tables = Tables {
  digit_sums: table_of(n => u8(n % 8 + n / 8 % 8 + n / 64 % 8 + n / 512)),
  if_all_match: table_of(chunks => u8(digit_count(chunks / 2) + 7 * digit_count(chunks))),
  off_for_unmatched: table_of(bits => u8(off_for_unmatched(bits))),
  for_lower_group: table_of(bits => u8(for_lower_group(bits))),
}

// The items left over after the last full chunk are in that chunk, and not in one after it.
fn off_for_unmatched(bits: Int) -> Int {
  if bits == 0 { 8 } else { 7 * digit_count(bits) }
}

// If all the higher digits match, this gives back what their group took off.
fn for_lower_group(bits: Int) -> Int {
  if bits == group_size { return group_levels }
  group_levels + 7 * group_levels + off_for_unmatched(0) - off_for_unmatched(bits)
}

fn digit_count(number: Int) -> Int { number.bit_width().ceil_div(branch_bits) }
