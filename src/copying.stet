// Copies blocks of values from one array to another, on all cores.

import parallel
import ./blocks { Block }
import ./meaning { stay_below }

// The number of values that a core takes at a time.
const share = 1 << 16

// The most values that are gathered on one core, which takes a millisecond or two for numbers.
const most_appended = 1 << 22

// Some blocks to copy, which needn't be stored as a list.
pub trait Copies {
  spec blocks(self) -> [Block]

  pure count(self) -> Size
    claim result == @blocks().size

  pure block(self, at: Size) -> Block
    proved require at < @blocks().size
    claim result == @blocks()[at]
}

pub data StoredCopies { list: [Block] }

pub StoredCopies is Copies {
  spec fn blocks(self) -> [Block] { @list }

  fn count(self) -> Size { @list.size }

  fn block(self, at: Size) -> Block { @list[at] }
}

// Counts the blocks that land wholly before `start`.
fn count_before<C: Copies>(copies: C, start: Size) -> Size {
  proved require are_in_order(copies.blocks())
  claim result <= copies.blocks().size
  claim every at, block in copies.blocks() { (at < result) == (block.to + block.size <= start) }

  copies.count().partition_point(at => copies.block(at).to + copies.block(at).size <= start)
}

// Makes an array from the copies, with `filler` wherever none lands.
pub fn gather<C: Copies, T: Copy>(copies: C, source: [T], size: Size, filler: T) -> List<T> {
  from source, filler
  spec blocks = copies.blocks()

  proved require are_in_order(blocks), stay_below(blocks, source.size, size)
  claim result.size == size, has_copies(result, blocks, source), has_filler(result, blocks, filler)

  if size <= most_appended { return append_blocks(copies, source, size, filler) }
  overwrite_blocks(copies, source, size, filler)
}

// The same for copies that leave no gaps, in an array that's no longer than the source.
pub fn concatenate<C: Copies, T: Copy>(copies: C, source: [T], size: Size) -> List<T> {
  from source
  spec blocks = copies.blocks()

  proved require are_in_order(blocks), stay_below(blocks, source.size, size)
  proved require leave_no_gaps(blocks, size), size <= source.size
  claim result.size == size, has_copies(result, blocks, source)

  if size > most_appended {
    var overwritten = parallel.filled_by(size, to => source[to])
    copy_blocks(copies, source, edit overwritten)
    return overwritten
  }

  var target = List<T>()
  target.reserve_exact(size)
  for at in 0..copies.count() {
    invariant target.size == end_before(blocks, at), has_copies(target, blocks[..at], source)

    append_block(copies.block(at), source, edit target)
  }

  target
}

// Gathers on one core, and copies no value but those that the result holds.
fn append_blocks<C: Copies, T: Copy>(copies: C, source: [T], size: Size, filler: T) -> List<T> {
  from source, filler
  spec blocks = copies.blocks()

  proved require are_in_order(blocks), stay_below(blocks, source.size, size)
  claim result.size == size, has_copies(result, blocks, source), has_filler(result, blocks, filler)

  var target = List<T>()
  target.reserve_exact(size)
  for at in 0..copies.count() {
    invariant target.size == if at == 0 { 0 } else { blocks[at - 1].to + blocks[at - 1].size }
    invariant has_copies(target, blocks[..at], source), has_filler(target, blocks, filler)

    // A speckled mask has many gaps of one, for which a push takes half as long.
    block = copies.block(at)
    if block.to == target.size + 1 { target.push(filler) } else { target.grow_to(block.to, filler) }
    append_block(block, source, edit target)
  }

  target.grow_to(size, filler)
  target
}

// A push takes half as long for a block of one, and a speckled mask has many.
inline fn append_block<T: Copy>(block: Block, source: [T], edit target: List<T>) {
  from source

  if block.size == 1 {
    target.push(source[block.from])
  } else {
    target.extend(source[block.from..block.from + block.size])
  }
}

// Gathers on all cores, which need a full array to write to. Any one value may own a lot of memory,
// so that array starts as a copy of the source. The gaps are filled last, so that it never has more
// of `filler` than the result will.
fn overwrite_blocks<C: Copies, T: Copy>(copies: C, source: [T], size: Size, filler: T) -> List<T> {
  from source, filler
  spec blocks = copies.blocks()

  proved require are_in_order(blocks), stay_below(blocks, source.size, size)
  claim result.size == size, has_copies(result, blocks, source), has_filler(result, blocks, filler)

  var target = parallel.filled_by(size, to => if to < source.size { source[to] } else { filler })
  copy_blocks(copies, source, edit target)
  spec copied = target
  edit stale = target[..min(size, source.size)]
  stale.parallel_chunks(share, (start, edit part) => {
    invariant every to in 0..stale.size {
      identical(
        stale[to],
        if to < start and not is_written(blocks, to) { filler } else { copied[to] },
      )
    }

    fill_gaps(copies, filler, start, edit part)
  })

  target
}

// Puts `filler` wherever no copy lands, in the part of the target that begins at `start`.
simd fn fill_gaps<C: Copies, T: Copy>(copies: C, filler: T, start: Size, edit part: [T]) {
  from filler
  spec blocks = copies.blocks()

  proved require are_in_order(blocks)
  claim every to in start..start + part.size {
    identical(
      part[to - start],
      if is_written(blocks, to) { (old part)[to - start] } else { filler },
    )
  }

  first = count_before(copies, start)
  var done = 0
  for at in first..copies.count() {
    // Each gap before `done` is filled, and that's where the last block ended.
    invariant done == if at == first { 0 } else { blocks[at - 1].to + blocks[at - 1].size - start }
    invariant every to in start..start + part.size {
      identical(
        part[to - start],
        if to < start + done and not is_written(blocks, to) {
          filler
        } else {
          (old part)[to - start]
        },
      )
    }

    block = copies.block(at)
    if block.to >= start + part.size { break }
    fill_between(done, block.to - start, filler, edit part)
    done = block.to + block.size - start
  }

  fill_between(done, part.size, filler, edit part)
}

inline fn fill_between<T: Copy>(start: Int, end: Int, filler: T, edit target: [T]) {
  from filler
  require 0 <= start, end <= target.size
  claim every at in 0..target.size {
    identical(target[at], if start <= at < end { filler } else { (old target)[at] })
  }

  for at in start..end { target[at] = filler }
}

// Makes each copy, and leaves the rest of the target alone.
pub fn copy_blocks<C: Copies, T: Copy>(copies: C, source: [T], edit target: [T]) {
  from source
  spec blocks = copies.blocks()

  proved require are_in_order(blocks), stay_below(blocks, source.size, target.size)
  claim has_copies(target, blocks, source)
  claim every to in 0..target.size {
    is_written(blocks, to) or identical(target[to], (old target)[to])
  }

  target.parallel_chunks(share, (start, edit part) => {
    invariant every block in blocks {
      every to in block.to..min(block.to + block.size, start) {
        identical(target[to], source[to - block.to + block.from])
      }
    }

    copy_part(copies, source, start, edit part)
  })
}

// Makes as much of each copy as lands in the part of the target that begins at `start`.
simd fn copy_part<C: Copies, T: Copy>(copies: C, source: [T], start: Size, edit part: [T]) {
  from source
  spec blocks = copies.blocks()

  proved require are_in_order(blocks),
    every block in blocks { block.from + block.size <= source.size }
  claim has_part(part, start, blocks, source)
  claim every to in start..start + part.size {
    is_written(blocks, to) or identical(part[to - start], (old part)[to - start])
  }

  for at in count_before(copies, start)..copies.count() {
    block = copies.block(at)
    if block.to >= start + part.size { break }
    (low, high) = (max(block.to, start), min(block.to + block.size, start + part.size))
    values = source[block.from + (low - block.to)..block.from + (high - block.to)]
    copy_values(values, edit part[low - start..high - start])
  }
}

inline fn copy_values<T: Copy>(source: [T], edit target: [T]) {
  from source
  require source.size == target.size
  claim every at in 0..target.size { identical(target[at], source[at]) }

  if target.size < 8 {
    for at in 0..target.size { target[at] = source[at] }
    return
  }

  // The last eight overlap the others, which saves a loop for the few that are left over.
  for at in 0..target.size - 8 by 8 { copy_eight(source[at..at + 8], edit target[at..at + 8]) }

  copy_eight(source[target.size - 8..], edit target[target.size - 8..])
}

inline fn copy_eight<T: Copy>(source: [T], edit target: [T]) {
  from source
  require source.size == 8, target.size == 8
  claim every at in 0..8 { identical(target[at], source[at]) }

  for at in 0..8 { target[at] = source[at] }
}

pub spec fn has_copies<T: Exact>(carried: [T], copies: [Block], values: [T]) -> Bool {
  every block in copies {
    block.to + block.size <= carried.size
      and block.from + block.size <= values.size
      and every to in block.to..block.to + block.size {
        identical(carried[to], values[to - block.to + block.from])
      }
  }
}

spec fn has_filler<T: Exact>(target: [T], blocks: [Block], filler: T) -> Bool {
  every to in 0..target.size { is_written(blocks, to) or identical(target[to], filler) }
}

pub spec fn is_written(copies: [Block], to: Int) -> Bool {
  any block in copies { block.to <= to < block.to + block.size }
}

// Whether each block ends in the target before any later one starts.
pub spec fn are_in_order(blocks: [Block]) -> Bool {
  every j in 0..blocks.size {
    every i in 0..j { blocks[i].to + blocks[i].size <= blocks[j].to }
  }
}

// Whether the blocks land end to end, from 0 up to `size`.
pub spec fn leave_no_gaps(blocks: [Block], size: Int) -> Bool {
  end_before(blocks, blocks.size) == size
    and every at, block in blocks { block.to == end_before(blocks, at) }
}

spec fn end_before(blocks: [Block], at: Int) -> Int {
  if 0 < at <= blocks.size { blocks[at - 1].to + blocks[at - 1].size } else { 0 }
}

spec fn has_part<T: Exact>(part: [T], start: Int, blocks: [Block], source: [T]) -> Bool {
  every block in blocks {
    block.from + block.size <= source.size
      and every to in max(block.to, start)..min(block.to + block.size, start + part.size) {
        identical(part[to - start], source[to - block.to + block.from])
      }
  }
}
