// Compares a tree that's tall enough for its root to have wide starts with the plain version.

import random
import tuninglist { TuningList }
import ../tests/plain/plain_list { PlainList }

const size = 1 << 25

fn main() {
  items = List.filled_by(size, index => u8(index % 251))
  var tuned = TuningList.of(items), plain = PlainList.of(items), rng = random.new(1)
  tuned.lock(:tree)
  plain.lock(:tree)
  for _ in 0..100_000 {
    (source, target) = (rng.below(size), rng.below(size))
    item = tuned.remove(source)
    if item != plain.remove(source) { panic("`remove` returned the wrong item") }
    tuned.insert(target, item)
    plain.insert(target, item)
  }

  if tuned.costs().spent != plain.costs().spent { panic("the costs differ") }
  if tuned.into_list() != plain.into_list() { panic("the items differ") }
}
