// Finds a number's position in a rising list of numbers, without a search or a hash.

import ./shapes { Id }

const block_size = 32

// `members` has a bit for each of the block's numbers, and `before` counts the earlier blocks'.
data Block { members: u32, before: u32 }

pub type Ranks { blocks: List<Block> = [], count: u32 = 0 }

pub fn Ranks.new() -> Ranks { Ranks {} }

// Numbers have to be added in rising order.
pub fn Ranks.add(edit self, id: Id) {
  @blocks.grow_to(Int(id / block_size) + 1, Block { members: 0, before: @count })
  @blocks[id / block_size].members |= bit_of(id)
  @count += 1
}

// How many of the numbers are less than this one.
pub inline fn Ranks.of(self, id: Id) -> Int {
  block = @blocks.get(id / block_size) else return @count
  Int(block.before) + (block.members & (bit_of(id) - 1)).count_ones()
}

inline fn bit_of(id: Id) -> u32 { u32(1) << (id % block_size) }
