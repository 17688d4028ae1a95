// Matches the positions that cells have in one list of runs with those that they have in another.

import ./geometry { Offset }
import ./runs { Run }

// Pairs the `size` positions that start at `from` with those that start at `to`, in order.
pub data Block { from: Size, to: Size, size: Size }

// Pairs the position of each source cell with that of the target cell that's `offset` away, if
// there is one. The pairs come in as few blocks as can hold them.
pub fn match_positions(sources: [Run], targets: [Run], offset: Offset = Offset {}) -> List<Block> {
  var blocks = List<Block>(), i: Size = 0, j: Size = 0
  while i < sources.size and j < targets.size {
    source = sources[i]
    target = targets[j].stepped_back(offset)
    if source.overlap(target) is some(both) {
      to = target.position + (both.x - target.x)
      push_joined(edit blocks, Block { from: both.position, to, size: both.size })
    }

    if source.ends_before(target) { i += 1 } else { j += 1 }
  }

  blocks
}

// A block that carries on from the last one on both sides becomes part of it, even from another
// row.
fn push_joined(edit blocks: List<Block>, block: Block) {
  if edit blocks.last() is some(last) {
    if last.from + last.size == block.from and last.to + last.size == block.to {
      last.size += block.size
      return
    }
  }

  blocks.push(block)
}
