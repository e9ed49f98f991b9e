// Works out what a search would find in a newly built tree, without building one.
//
// Such a tree has 64 items to a chunk and 8 children to a branch, and the last node on each level
// takes the remainder too. A search reads the size of each node on its path, and of the siblings
// before it. So if every node were full, it would read one size for each level, plus the sum of the
// octal digits of the chunk's number. Where an index is in a level's remainder, it has 8 more
// siblings before it there, and 1 fewer on the level above. That's so on the levels where the
// index's leading digits are the same as the size's.

pub const chunk_width = 64
pub const branch_width = 8

const chunk_bits = 6
const branch_bits = 3
const group_levels = 4
const group_bits = group_levels * branch_bits
const group_size = 1 << group_bits

// Returns where the chunk that holds an index ends.
pub inline fn chunk_end(size: Size, index: Size) -> Size {
  claim never panics
  claim result == end_of_chunk(size, index)

  end = (index | (chunk_width - 1)) + 1
  if end + chunk_width > size { size } else { end }
}

pub spec fn end_of_chunk(size: Int, index: Int) -> Int {
  end = (index / chunk_width + 1) * chunk_width
  if size - end < chunk_width { size } else { end }
}

// Returns how many sizes are read on the way to an index's chunk. This takes four levels at a time.
internal inline fn search_lookups(size: Size, index: Size) -> u16 {
  proved require index <= size
  claim never panics
  claim terminates
  claim result == lookups_for(size, index)

  if size < 2 * chunk_width { return 0 }

  var chunks = size >> chunk_bits, chunk = index >> chunk_bits, lookups = 0
  while chunks >= group_size {
    invariant 0 <= chunk <= chunks and 0 < chunks <= 1 << 50
    invariant lookups + lookups_in_groups(chunks, chunk) == lookups_for(size, index)

    lookups += tables.digit_sums[chunk & (group_size - 1)]
    lookups += tables.for_lower_group[min(chunk ^ chunks, group_size)]
    chunks >>= group_bits
    chunk >>= group_bits
  }

  u16(
    lookups
      + tables.digit_sums[chunk]
      + tables.if_all_match[chunks]
      - tables.off_for_unmatched[chunk ^ chunks]
  )
}

// What `search_lookups` returns. That a real search reads as many sizes is left to tests.
pub spec fn lookups_for(size: Int, index: Int) -> Int {
  opaque

  claim 0 <= result <= 16 * 32
  claim if 0 <= index <= size <= 1 << 56 { (result == 0) == (size < 2 * chunk_width) }

  if size < 2 * chunk_width or not (0 <= index <= size <= 1 << 56) {
    0
  } else {
    lookups_in_groups(size >> chunk_bits, index >> chunk_bits)
  }
}

spec fn lookups_in_groups(chunks: Int, chunk: Int) -> Int {
  require 0 <= chunk <= chunks and 0 < chunks <= 1 << 50
  decreases chunks
  claim result >= if chunks == 1 { 0 } else { 1 }
  claim result <= 68 * group_count(chunks)

  if chunks < group_size { return in_top_group(chunks, chunk) }
  in_lower_group(chunk & (group_size - 1), min(chunk ^ chunks, group_size))
    + lookups_in_groups(chunks >> group_bits, chunk >> group_bits)
}

spec fn group_count(chunks: Int) -> Int {
  1
    + Int(chunks >= 1 << 12)
    + Int(chunks >= 1 << 24)
    + Int(chunks >= 1 << 36)
    + Int(chunks >= 1 << 48)
}

spec fn in_top_group(chunks: Int, chunk: Int) -> Int {
  opaque

  require 0 <= chunk <= chunks < group_size and chunks > 0
  claim (if chunks == 1 { 0 } else { 1 }) <= result <= 68 by {
    tables_are_sound(chunks)
    if chunk != chunks { tables_are_sound(chunk ^ chunks) }
  }

  Int(tables.digit_sums[chunk])
    + tables.if_all_match[chunks]
    - tables.off_for_unmatched[chunk ^ chunks]
}

spec fn in_lower_group(digits: Int, unmatched: Int) -> Int {
  opaque

  require 0 <= digits < group_size and 0 <= unmatched <= group_size
  claim 4 <= result <= 68

  Int(tables.digit_sums[digits]) + tables.for_lower_group[unmatched]
}

// The end of a list is in the same chunk as its last item.
pub proof fn end_is_in_last_chunk(size: Int) {
  require 0 < size <= 1 << 56
  claim lookups_for(size, size) == lookups_for(size, size - 1)

  if size >= 2 * chunk_width { remainder_is_in_last_chunk(size >> chunk_bits) }
}

proof fn remainder_is_in_last_chunk(chunks: Int) {
  require 0 < chunks <= 1 << 50
  decreases chunks
  claim lookups_in_groups(chunks, chunks) == lookups_in_groups(chunks, chunks - 1)

  if chunks < group_size {
    // There's just one group, so the table has the answer.
    last_digits_match(chunks)
  } else {
    (digits, higher) = (chunks % group_size, chunks / group_size)
    borrows_from_higher(chunks)
    if digits > 0 { last_digits_match(digits) } else { remainder_is_in_last_chunk(higher) }
    prove in_lower_group(group_size - 1, group_size) == in_lower_group(0, 0)
  }
}

proof fn borrows_from_higher(chunks: Int) {
  spec digits = chunks % group_size

  require group_size <= chunks <= 1 << 50

  claim chunks ^ chunks == 0
  claim if digits > 0 {
    (chunks - 1) ^ chunks == (digits - 1) ^ digits
  } else {
    (chunks - 1) ^ chunks >= group_size
  } by bits
}

proof fn last_digits_match(digits: Int) {
  require 0 < digits < group_size
  claim (digits - 1) ^ digits < group_size
    and in_top_group(digits, digits) == in_top_group(digits, digits - 1)
  claim in_lower_group(digits, 0) == in_lower_group(digits - 1, (digits - 1) ^ digits)

  tables_are_sound(digits)
}

// The build works this out, since a proof can't go through the tables.
const has_sound_tables: Bool = (group_size - 1).all_below(at => are_tables_sound_at(at + 1))

fn are_tables_sound_at(number: Int) -> Bool {
  require 0 < number < group_size

  digits = 1 + Int(number >= 8) + Int(number >= 64) + Int(number >= 512)
  (lost, unmatched) =
    (Int(tables.digit_sums[number]) - tables.digit_sums[number - 1], number ^ (number - 1))
  tables.digit_sums[number] > 0
    and tables.off_for_unmatched[number] == 7 * digits
    and tables.if_all_match[number] >= 7 * digits + Int(number > 1)
    and lost == Int(tables.off_for_unmatched[0]) - tables.off_for_unmatched[unmatched]
    and lost == Int(tables.for_lower_group[unmatched]) - tables.for_lower_group[0]
}

proof fn tables_are_sound(number: Int) {
  require 0 < number < group_size
  claim are_tables_sound_at(number)

  prove has_sound_tables
}

type Table = [u8; group_size + 1]

fn table_of(entry: fn(Int) -> u8) -> Table {
  var entries = [u8(0); group_size + 1]
  for at in 0..entries.size { entries[at] = entry(at) }
  entries
}

// The last two are indexed by the bits in which a chunk's number differs from the number of chunks.
data Tables {
  digit_sums: Table,
  if_all_match: Table,
  off_for_unmatched: Table,
  for_lower_group: Table,
}

const tables = Tables {
  digit_sums: table_of(n => u8(n % 8 + n / 8 % 8 + n / 64 % 8 + n / 512)),
  if_all_match: table_of(chunks => u8(digit_count(chunks / 2) + 7 * digit_count(chunks))),
  off_for_unmatched: table_of(bits => u8(off_for_unmatched(bits))),
  for_lower_group: table_of(bits => u8(for_lower_group(bits))),
}

// The items left over after the last full chunk are in that chunk, and not in one after it.
fn off_for_unmatched(bits: Int) -> Int {
  if bits == 0 { 8 } else { 7 * digit_count(bits) }
}

// If all the higher digits match, this gives back what their group took off.
fn for_lower_group(bits: Int) -> Int {
  if bits == group_size { return group_levels }
  group_levels + 7 * group_levels + off_for_unmatched(0) - off_for_unmatched(bits)
}

fn digit_count(number: Int) -> Int { number.bit_width().ceil_div(branch_bits) }
