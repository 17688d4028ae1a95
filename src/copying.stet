// Copies blocks of values from one array to another, on all cores.

import ./blocks { Block }

// The number of values that a core takes at a time.
const share = 1 << 16

// Makes the copy that each item stands for. The copies have to be in order in `target`.
pub fn copy_blocks<Item, T: Copy>(
  items: [Item],
  block_of: pure fn(Item) -> Block,
  source: [T],
  edit target: [T],
) {
  from source

  target.parallel_chunks(share, (start, edit part) => {
    first = items.partition_point(item => block_of(item).to + block_of(item).size <= start)
    copy_part(items[first..], block_of, source, start, edit part)
  })
}

// Makes as much of each copy as lands in the part of the target that begins at `start`.
simd fn copy_part<Item, T: Copy>(
  items: [Item],
  block_of: pure fn(Item) -> Block,
  source: [T],
  start: Size,
  edit part: [T],
) {
  from source

  for item in items {
    block = block_of(item)
    if block.to >= start + part.size { break }
    (low, high) = (max(block.to, start), min(block.to + block.size, start + part.size))
    values = source[block.from + (low - block.to)..block.from + (high - block.to)]
    edit copied = part[low - start..high - start]
    if copied.size < 8 {
      for at in 0..copied.size { copied[at] = values[at] }
      continue
    }

    // The last eight overlap the others, which saves a loop for the few that are left over.
    for at in 0..copied.size - 8 by 8 { copy_eight(values[at..at + 8], edit copied[at..at + 8]) }
    copy_eight(values[copied.size - 8..], edit copied[copied.size - 8..])
  }
}

inline fn copy_eight<T: Copy>(source: [T], edit target: [T]) {
  from source
  require source.size == 8, target.size == 8

  for at in 0..8 { target[at] = source[at] }
}
