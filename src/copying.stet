// Copies blocks of values from one array to another, on all cores.

import ./blocks { Block }
import ./meaning { stay_below }

// The number of values that a core takes at a time.
const share = 1 << 16

// Some blocks to copy, which needn't be stored as a list.
pub trait Copies {
  spec blocks(self) -> [Block]

  pure count(self) -> Size
    claim result == @blocks().size

  pure block(self, at: Size) -> Block
    proved require at < @blocks().size
    claim result == @blocks()[at]
}

pub data Listed { list: [Block] }

pub Listed is Copies {
  spec fn blocks(self) -> [Block] { @list }

  fn count(self) -> Size { @list.size }

  fn block(self, at: Size) -> Block { @list[at] }
}

// Counts the blocks that land wholly before `start`.
fn count_before<C: Copies>(copies: C, start: Size) -> Size {
  proved require are_in_order(copies.blocks())
  claim result <= copies.blocks().size
  claim every at, block in copies.blocks() { (at < result) == (block.to + block.size <= start) }

  copies.count().partition_point(at => copies.block(at).to + copies.block(at).size <= start)
}

// Makes each copy, and leaves the rest of the target alone.
pub fn copy_blocks<C: Copies, T: Copy>(copies: C, source: [T], edit target: [T]) {
  from source
  spec blocks = copies.blocks()

  proved require are_in_order(blocks), stay_below(blocks, source.size, target.size)
  claim has_copies(target, blocks, source)
  claim every to in 0..target.size {
    is_written(blocks, to) or identical(target[to], (old target)[to])
  }

  target.parallel_chunks(share, (start, edit part) => {
    invariant every block in blocks {
      every to in block.to..min(block.to + block.size, start) {
        identical(target[to], source[to - block.to + block.from])
      }
    }

    copy_part(copies, source, start, edit part)
  })
}

// Makes as much of each copy as lands in the part of the target that begins at `start`.
simd fn copy_part<C: Copies, T: Copy>(copies: C, source: [T], start: Size, edit part: [T]) {
  from source
  spec blocks = copies.blocks()

  proved require are_in_order(blocks),
    every block in blocks { block.from + block.size <= source.size }
  claim has_part(part, start, blocks, source)
  claim every to in start..start + part.size {
    is_written(blocks, to) or identical(part[to - start], (old part)[to - start])
  }

  for at in count_before(copies, start)..copies.count() {
    block = copies.block(at)
    if block.to >= start + part.size { break }
    (low, high) = (max(block.to, start), min(block.to + block.size, start + part.size))
    values = source[block.from + (low - block.to)..block.from + (high - block.to)]
    copy_values(values, edit part[low - start..high - start])
  }
}

inline fn copy_values<T: Copy>(source: [T], edit target: [T]) {
  from source
  require source.size == target.size
  claim every at in 0..target.size { identical(target[at], source[at]) }

  if target.size < 8 {
    for at in 0..target.size { target[at] = source[at] }
    return
  }

  // The last eight overlap the others, which saves a loop for the few that are left over.
  for at in 0..target.size - 8 by 8 { copy_eight(source[at..at + 8], edit target[at..at + 8]) }

  copy_eight(source[target.size - 8..], edit target[target.size - 8..])
}

inline fn copy_eight<T: Copy>(source: [T], edit target: [T]) {
  from source
  require source.size == 8, target.size == 8
  claim every at in 0..8 { identical(target[at], source[at]) }

  for at in 0..8 { target[at] = source[at] }
}

pub spec fn has_copies<T: Exact>(carried: [T], copies: [Block], values: [T]) -> Bool {
  every block in copies {
    block.to + block.size <= carried.size
      and block.from + block.size <= values.size
      and every to in block.to..block.to + block.size {
        identical(carried[to], values[to - block.to + block.from])
      }
  }
}

pub spec fn is_written(copies: [Block], to: Int) -> Bool {
  any block in copies { block.to <= to < block.to + block.size }
}

// Whether each block ends in the target before any later one starts.
pub spec fn are_in_order(blocks: [Block]) -> Bool {
  every j in 0..blocks.size {
    every i in 0..j { blocks[i].to + blocks[i].size <= blocks[j].to }
  }
}

spec fn has_part<T: Exact>(part: [T], start: Int, blocks: [Block], source: [T]) -> Bool {
  every block in blocks {
    block.from + block.size <= source.size
      and every to in max(block.to, start)..min(block.to + block.size, start + part.size) {
        identical(part[to - start], source[to - block.to + block.from])
      }
  }
}
