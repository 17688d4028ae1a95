// Fills and copies value arrays on all cores.

import parallel
import ./blocks { Block }

// The number of values that a core takes at a time.
const share = 1 << 16

// Makes an array that's about to be copied into.
pub fn filled<T: Copy>(size: Size, value: T) -> List<T> {
  if size <= share { List.filled(size, value) } else { parallel.filled_by(size, _ => value) }
}

// Makes the copy that each item stands for. The copies have to be in order in `target`.
pub fn copy_blocks<Item, T: Copy>(
  items: [Item],
  block_of: pure fn(Item) -> Block,
  source: [T],
  edit target: [T],
) {
  from source

  target.parallel_chunks(share, (start, edit part) => {
    first = items.partition_point(item => block_of(item).to + block_of(item).size <= start)
    copy_part(items[first..], block_of, source, start, edit part)
  })
}

// Makes as much of each copy as lands in the part of the target that begins at `start`.
simd fn copy_part<Item, T: Copy>(
  items: [Item],
  block_of: pure fn(Item) -> Block,
  source: [T],
  start: Size,
  edit part: [T],
) {
  from source

  for item in items {
    block = block_of(item)
    if block.to >= start + part.size { break }
    (low, high) = (max(block.to, start), min(block.to + block.size, start + part.size))
    values = source[block.from + (low - block.to)..block.from + (high - block.to)]
    edit copied = part[low - start..high - start]
    for at in 0..copied.size { copied[at] = values[at] }
  }
}
