// The steps that generated tests take, and how a step picks its calls and their indexes.

import random { Rng }
import tuninglist { Layout }

pub type Spot = front | back | ends | cursor | anywhere | third
pub type Call = get | set | insert | remove
pub type Calls = gets | sets | inserts | removals | edits | mixed
pub type Blocks = pastes | cuts | overwrites | replacements

pub table Length | longest: Size {
  short          | 3
  medium         | 150
  long           | 1500
}

// Calls come in bursts, since a single one seldom causes a switch.
pub type Step =
  | burst(Calls, Spot, u8)
  | blocks(Blocks, Spot, Length)
  | lock(Layout)
  | unlock
  | start_from(Layout)
  | clear
  | pack

pub type Steps = List<Step> where it.size <= 24

pub const block_edits_per_step = 5

// A block edit, which puts `added` items in place of those from `start` up to `end`.
pub data BlockEdit { start: Size, end: Size, added: Size }

pub type Picker { pub rng: Rng, cursor: Int = 0 }

pub fn Picker.new(seed: Int) -> Picker { Picker { rng: random.new(seed) } }

// Returns a call and its index for a list of this size, or none if the call needs an item and
// there's none.
pub fn Picker.call(edit self, calls: Calls, spot: Spot, size: Size) -> (Call, Int)? {
  call: Call = match calls {
    :gets => :get
    :sets => :set
    :inserts => :insert
    :removals => :remove
    :edits => if @rng.below(2) == 0 { :insert } else { :remove }
    :mixed => Call.all[@rng.below(Call.all.size)]
  }

  choices = size + Int(call == :insert)
  if choices == 0 { none } else { (call, @index(spot, choices)) }
}

// Neither the range nor the block has more than `longest` items.
pub fn Picker.block_edit(
  edit self,
  blocks: Blocks,
  spot: Spot,
  longest: Size,
  size: Size,
) -> BlockEdit {
  width = if blocks == :pastes { 0 } else { min(@rng.below(longest + 1), size) }
  added = match blocks {
    :cuts => 0
    :overwrites => width
    :pastes | :replacements => @rng.below(longest + 1)
  }

  start = @index(spot, size - width + 1)
  BlockEdit { start, end: start + width, added }
}

fn Picker.index(edit self, spot: Spot, choices: Int) -> Int {
  match spot {
    :front => 0
    :back => choices - 1
    :ends => @rng.below(2) * (choices - 1)
    :cursor => {
      @cursor = if @rng.below(200) == 0 { @rng.below(choices) } else { @cursor + @rng.below(3) - 1 }
      @cursor.floor_mod(choices)
    }
    :anywhere => @rng.below(choices)
    :third => choices / 3
  }
}
