// Compares blocks of up to a million items with the plain version, in every layout. They take a
// tree up and down through its heights.

import tuninglist { Layout }
import ../tests/pair { Pair }
import ../tests/steps { Blocks, Spot }

fn main() {
  for layout in Layout.all {
    var lists = Pair.new(1_000_000)
    lists.take_step(:lock(layout))
    for spot in Spot.all {
      for blocks in Blocks.all {
        for longest in [1000, 1_000_000] { lists.run_blocks(blocks, spot, longest, 4) }
        lists.run(:mixed, spot, 20)
      }

      if not lists.has_same_items() { panic("the items differ from the plain version's") }
    }
  }
}
