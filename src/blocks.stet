// Matches the positions that cells have in one list of runs with those that they have in another.

import ./geometry { Offset }
import ./meaning {
  Point, are_joined, are_joined_by_start, are_ordered, pairs, places, positions_rise, stay_below,
  stepped,
}
import ./runs { Run }

// Pairs the `size` positions that start at `from` with those that start at `to`, in order.
pub data Block { from: Size, to: Size, size: Size }

// Pairs the position of each source cell with that of the target cell that's `offset` away, if
// there is one. The pairs come in as few blocks as can hold them.
pub fn match_positions(sources: [Run], targets: [Run], offset: Offset = Offset {}) -> List<Block> {
  proved require are_ordered(sources), are_ordered(targets)
  proved require positions_rise(sources, 1 << 56), positions_rise(targets, 1 << 56)
  claim are_joined(result), stay_below(result, end_of(sources), end_of(targets))
  claim every from: Size {
    every to: Size {
      pairs(result, from, to) == is_match(sources, targets, offset, from, to)
    }
  }

  var blocks = List<Block>(), i: Size = 0, j: Size = 0
  while i < sources.size and j < targets.size {
    invariant every a in i..sources.size {
      every b in j..targets.size {
        if sources[a].z + offset.z == targets[b].z and sources[a].y + offset.y == targets[b].y {
          stay_below(
            blocks,
            sources[a].position + max(0, targets[b].x - offset.x - sources[a].x),
            targets[b].position + max(0, sources[a].x + offset.x - targets[b].x),
          )
        }
      }
    }

    invariant every from: Size {
      every to: Size {
        (pairs(blocks, from, to) or is_match(sources[i..], targets[j..], offset, from, to))
          == is_match(sources, targets, offset, from, to)
      }
    }

    source = sources[i]
    target = targets[j].stepped_back(offset)
    if source.overlap(target) is some(both) {
      to = target.position + (both.x - target.x)
      push_joined(edit blocks, Block { from: both.position, to, size: both.size })
    }

    if source.ends_before(target) { i += 1 } else { j += 1 }
  }

  blocks
}

// Makes one list of two that start from different positions.
pub fn merge(take left: List<Block>, take right: List<Block>) -> List<Block> {
  proved require are_joined_by_start(left), are_joined_by_start(right), start_apart(left, right)
  claim are_joined_by_start(result)
  claim has_both(result, old left, old right)
  claim if (old right).is_empty() { result == old left }

  if right.is_empty() { return left }
  if left.is_empty() { return right }
  var merged = List<Block>(), done: Size = 0
  merged.reserve_exact(left.size + right.size)
  for at, block in right {
    invariant done == left.size or end_by(merged, left[done].from)
    invariant at == right.size or end_by(merged, right[at].from)
    invariant has_both(merged, left[..done], right[..at])

    var next = done
    while next < left.size and left[next].from < block.from { next += 1 }
    extend_joined(edit merged, left[done..next])
    push_joined(edit merged, block)
    done = next
  }

  extend_joined(edit merged, left[done..])
  merged
}

// Only the first of the later blocks can carry on from the last one, so the rest are just copied.
fn extend_joined(edit blocks: List<Block>, later: [Block]) {
  proved require are_joined_by_start(blocks), are_joined_by_start(later)
  proved require later.is_empty() or end_by(blocks, later[0].from)
  claim are_joined_by_start(blocks), has_both(blocks, old blocks, later)
  claim every from: Size {
    if end_by(old blocks, from) and end_by(later, from) { end_by(blocks, from) }
  }

  if later.is_empty() { return }
  push_joined(edit blocks, later[0])
  blocks.extend(later[1..])
}

// A block that carries on from the last one on both sides becomes part of it, even from another
// row.
fn push_joined(edit blocks: List<Block>, block: Block) {
  proved require are_joined_by_start(blocks), end_by(blocks, block.from), block.size > 0
  claim are_joined_by_start(blocks), end_by(blocks, block.from + block.size)
  claim if are_joined(old blocks) and stay_below(old blocks, block.from, block.to) {
    are_joined(blocks) and stay_below(blocks, block.from + block.size, block.to + block.size)
  }

  claim every from: Int {
    every to: Int {
      pairs(blocks, from, to)
        == (pairs(old blocks, from, to)
          or (block.to <= to < block.to + block.size and from - block.from == to - block.to))
    }
  }

  if edit blocks.last() is some(last) {
    if last.from + last.size == block.from and last.to + last.size == block.to {
      last.size += block.size
      return
    }
  }

  blocks.push(block)
}

// Whether the blocks have exactly the pairs that are in either list.
pub spec fn has_both(blocks: [Block], left: [Block], right: [Block]) -> Bool {
  every from: Int {
    every to: Int {
      pairs(blocks, from, to) == (pairs(left, from, to) or pairs(right, from, to))
    }
  }
}

pub spec fn is_paired(blocks: [Block], from: Int) -> Bool {
  any block in blocks { block.from <= from < block.from + block.size }
}

// Whether the blocks only start from positions below this one.
spec fn end_by(blocks: [Block], from: Int) -> Bool {
  every block in blocks { block.from + block.size <= from }
}

// Whether no position is paired in both lists.
pub spec fn start_apart(left: [Block], right: [Block]) -> Bool {
  every a in left {
    every b in right { a.from + a.size <= b.from or b.from + b.size <= a.from }
  }
}

// The position just past the last run.
pub spec fn end_of(runs: [Run]) -> Int {
  last = runs.last() else return 0
  last.position + last.size
}

// Whether a step of `offset` leads from the source cell at `from` to the target cell at `to`.
pub spec fn is_match(sources: [Run], targets: [Run], offset: Offset, from: Int, to: Int) -> Bool {
  any a in 0..sources.size {
    any b in 0..targets.size { leads(sources[a], targets[b], offset, from, to) }
  }
}

spec fn leads(source: Run, target: Run, offset: Offset, from: Int, to: Int) -> Bool {
  0 <= from - source.position < source.size
    and 0 <= to - target.position < target.size
    and source.z + offset.z == target.z
    and source.y + offset.y == target.y
    and source.x + (from - source.position) + offset.x == target.x + (to - target.position)
}

// Given where a cell and the one that's `offset` away are placed, it says what they match.
pub proof fn match_by_points(
  sources: [Run],
  targets: [Run],
  offset: Offset,
  point: Point,
  from: Int,
  to: Int,
) {
  require positions_rise(sources, 1 << 56), positions_rise(targets, 1 << 56)
  claim if places(sources, point, from) {
    is_match(sources, targets, offset, from, to) == places(targets, stepped(point, offset), to)
  }

  claim if places(targets, stepped(point, offset), to) {
    is_match(sources, targets, offset, from, to) == places(sources, point, from)
  }
}

// Blocks stay below a limit if their pairs do.
pub proof fn both_stay_below(blocks: [Block], left: [Block], right: [Block], from: Size, to: Size) {
  require has_both(blocks, left, right), are_joined_by_start(blocks)
  require stay_below(left, from, to), stay_below(right, from, to)
  claim stay_below(blocks, from, to)

  prove every block in blocks {
    block.from + block.size <= from and block.to + block.size <= to
  } by {
    prove pairs(blocks, block.from + block.size - 1, block.to + block.size - 1)
  }
}
