// Finds the blocks of cells that two bitmaps share, a word at a time.
//
// A block starts at a cell that's in both, and goes on until one that's in only one. So it's *open*
// at a place if the last cell before it that's in either bitmap is in both.

import ./bitmap { Bitmap, Pattern, Place }
import ./bits { are_clear, bit, rank, rank_rises, select }
import ./blocks { Block }
import ./marks { are_rising, first_after, is_listed }
import ./meaning { are_joined, pairs, stands_before, stay_below }
import ./spread

// Pairs the position in `before` of each cell that's in both bitmaps with the position in `target`
// of the cell that's `step` further on.
pub inline fn shared_blocks(
  before: Bitmap,
  after: Bitmap,
  target: Bitmap,
  step: Int,
) -> List<Block> {
  spec shared = Shared { olds: before.words, news: after.words, targets: target.words, step }

  require before.size == after.size
  claim if shared.keeps_pace(before.size) {
    are_joined(result)
      and stay_below(result, rank(before.words, before.size), rank(target.words, target.size))
      and shared.is_paired_by(result, before.size)
  }

  // Starts and ends take turns, and the end of the box closes a block that's still open.
  prove every place in before.size..before.size + 64 {
    not is_edge(before.words, after.words, place)
  }

  edges = marks.list(before.size, Edges { before, after })
  blocks = spread.filled_by(edges.size / 2, at => {
    (start, end) = (edges[2 * at], edges[2 * at + 1])
    from = before.count_before(start)
    Block { from, to: target.count_before(start + step), size: before.count_before(end) - from }
  })

  proof if shared.keeps_pace(before.size) {
    edges_give_blocks(shared, edges, blocks, before.size)
    prove every at, block in blocks { block.to + block.size <= rank(target.words, target.size) }
  }

  blocks
}

// The cells at which a block starts or ends.
type Edges { before: read Bitmap, after: read Bitmap }
  claim @before.size == @after.size

Edges is Pattern {
  spec fn has(self, place: Int) -> Bool { is_edge(@before.words, @after.words, place) }

  fn fill(self, first: Place, edit words: [u64]) { mark_edges(@before, @after, first, edit words) }
}

simd fn mark_edges(before: Bitmap, after: Bitmap, first: Place, edit marks: [u64]) {
  proved require first % 64 == 0, are_clear(marks)
  claim every place in 0..64 * marks.size {
    bit(marks, place) == is_edge(before.words, after.words, first + place)
  }

  // Skipping empty pieces also keeps each of them from looking back through all the others.
  end = first + 64 * marks.size
  if before.is_clear(first, end) and after.is_clear(first, end) { return }

  olds = before.words[first / 64..][..marks.size]
  news = after.words[first / 64..][..marks.size]
  var was_open = is_open_at(before.words, after.words, first / 64)
  for at in 0..marks.size {
    invariant was_open == is_open(before.words, after.words, first + 64 * at)
    invariant every place in 0..64 * at {
      bit(marks, place) == is_edge(before.words, after.words, first + place)
    }

    (kept, changed) = (olds[at] & news[at], olds[at] ^ news[at])
    proof word_has_edges(before.words, after.words, first / 64 + at)
    marks[at] = edges_in(kept, changed, was_open)
    was_open = ends_open(kept, changed, was_open)
  }
}

// Adding the changed bits sends a carry from each of them along to the next kept bit, and the same
// goes the other way round.
inline fn edges_in(kept: u64, changed: u64, was_open: Bool) -> u64 {
  starts = kept & (~kept +% changed +% u64(not was_open))
  ends = changed & (~changed +% kept +% u64(was_open))
  starts | ends
}

inline fn ends_open(kept: u64, changed: u64, was_open: Bool) -> Bool {
  (kept > changed) | (was_open & (changed == 0))
}

// Whether a block is open at the start of a word.
fn is_open_at(olds: [u64], news: [u64], word: Size) -> Bool {
  require word <= olds.size, word <= news.size
  claim result == is_open(olds, news, 64 * word)

  for at in reverse 0..word {
    proof word_has_edges(olds, news, at)
    if olds[at] | news[at] != 0 { return olds[at] & news[at] > olds[at] ^ news[at] }
  }

  false
}

// The words of the bitmaps that `shared_blocks` is given.
pub spec data Shared { olds: [u64], news: [u64], targets: [u64], step: Int }

// Whether the target has the same cells as the others where they agree, and those that are new.
pub spec fn Shared.keeps_pace(self, size: Int) -> Bool {
  every place in 0..size {
    (bit(@olds, place) and not bit(@news, place))
      or bit(@targets, place + @step) == bit(@news, place)
  }
}

// Whether a cell is in both bitmaps, and has these positions.
pub spec fn Shared.leads(self, place: Int, from: Int, to: Int) -> Bool {
  bit(@olds, place)
    and bit(@news, place)
    and from == rank(@olds, place)
    and to == rank(@targets, place + @step)
}

pub spec fn Shared.is_paired_by(self, blocks: [Block], size: Int) -> Bool {
  every from: Size {
    every to: Size {
      pairs(blocks, from, to) == any place in 0..size { @leads(place, from, to) }
    }
  }
}

spec fn Shared.spans(self, block: Block, start: Int, end: Int) -> Bool {
  block.from == rank(@olds, start)
    and block.to == rank(@targets, start + @step)
    and block.size == rank(@olds, end) - rank(@olds, start)
}

spec fn is_open(olds: [u64], news: [u64], place: Int) -> Bool {
  opaque

  if place <= 0 { return false }
  (was, now) = (bit(olds, place - 1), bit(news, place - 1))
  if was or now { was and now } else { is_open(olds, news, place - 1) }
}

spec fn is_edge(olds: [u64], news: [u64], place: Int) -> Bool {
  opaque

  is_open(olds, news, place + 1) != is_open(olds, news, place)
}

// Whether these are all the edges in order, and then `size`.
spec fn are_edges(olds: [u64], news: [u64], edges: [u32], size: Int) -> Bool {
  edges.size > 0
    and edges[edges.size - 1] == size
    and are_rising(edges)
    and every place in 0..size { is_edge(olds, news, place) == is_listed(edges, place) }
}

// The carries of the sum that finds a word's ends. Each is set if a block is open at its bit.
spec fn carries(kept: u64, changed: u64, was_open: Bool) -> u64 {
  (~changed +% kept +% u64(was_open)) ^ ~changed ^ kept
}

proof fn carries_step(was: u64, now: u64, was_open: Bool, lane: Int) {
  spec (kept, changed) = (was & now, was ^ now)
  spec open = has_bit(carries(kept, changed, was_open), lane)
  spec next = if has_bit(was, lane) or has_bit(now, lane) {
    has_bit(was, lane) and has_bit(now, lane)
  } else {
    open
  }

  require 0 <= lane < 64

  claim lane > 0 or open == was_open by bits
  claim lane == 63 or has_bit(carries(kept, changed, was_open), lane + 1) == next by bits
  claim lane < 63 or ends_open(kept, changed, was_open) == next by bits
  claim has_bit(edges_in(kept, changed, was_open), lane) == (next != open) by bits
}

proof fn carries_are_open(olds: [u64], news: [u64], at: Int, lane: Int) {
  require 0 <= at < olds.size, at < news.size, 0 <= lane < 64
  decreases lane
  claim is_open(olds, news, 64 * at + lane) == has_bit(
    carries(olds[at] & news[at], olds[at] ^ news[at], is_open(olds, news, 64 * at)),
    lane,
  )

  carries_step(olds[at], news[at], is_open(olds, news, 64 * at), max(lane - 1, 0))
  if lane > 0 { carries_are_open(olds, news, at, lane - 1) }
}

proof fn word_has_edges(olds: [u64], news: [u64], at: Int) {
  spec was_open = is_open(olds, news, 64 * at)

  require 0 <= at < olds.size, at < news.size

  claim every lane in 0..64 {
    has_bit(edges_in(olds[at] & news[at], olds[at] ^ news[at], was_open), lane)
      == is_edge(olds, news, 64 * at + lane)
  } by {
    carries_are_open(olds, news, at, lane)
    carries_step(olds[at], news[at], was_open, lane)
  }

  claim ends_open(olds[at] & news[at], olds[at] ^ news[at], was_open)
    == is_open(olds, news, 64 * at + 64)

  carries_are_open(olds, news, at, 63)
  carries_step(olds[at], news[at], was_open, 63)
}

// A block is open after an odd number of edges.
proof fn edges_take_turns(olds: [u64], news: [u64], edges: [u32], size: Int, at: Int, place: Int) {
  require are_edges(olds, news, edges, size), 0 <= at < edges.size
  require 0 <= place <= edges[at], at == 0 or edges[at - 1] < place
  decreases place
  claim is_open(olds, news, place) == (at % 2 == 1)

  if place == 0 { return }
  if at > 0 and edges[at - 1] == place - 1 {
    edges_take_turns(olds, news, edges, size, at - 1, place - 1)
  } else {
    edges_take_turns(olds, news, edges, size, at, place - 1)
  }
}

// While a block is open, the bitmaps have the same cells, and both positions rise together.
proof fn block_keeps_pace(shared: Shared, edges: [u32], size: Int, at: Int, place: Int) {
  spec (olds, news, targets, step) = (shared.olds, shared.news, shared.targets, shared.step)

  require shared.keeps_pace(size), are_edges(olds, news, edges, size)
  require 0 <= 2 * at < edges.size - 1, edges[2 * at] <= place <= edges[2 * at + 1]
  decreases place

  claim rank(olds, place) - rank(olds, edges[2 * at])
    == rank(targets, place + step) - rank(targets, edges[2 * at] + step)
  claim place == edges[2 * at + 1] or bit(olds, place) == bit(news, place)

  if place < edges[2 * at + 1] {
    edges_take_turns(olds, news, edges, size, 2 * at + 1, place + 1)
  }

  if place > edges[2 * at] { block_keeps_pace(shared, edges, size, at, place - 1) }
}

// A block starts at a cell that's in both bitmaps, and ends at one that's in only one.
proof fn cell_at_edge(olds: [u64], news: [u64], edges: [u32], size: Int, at: Int) {
  require are_edges(olds, news, edges, size), 0 <= at < edges.size - 1
  claim if at % 2 == 0 {
    bit(olds, edges[at]) and bit(news, edges[at])
  } else {
    bit(olds, edges[at]) != bit(news, edges[at])
  }

  edges_take_turns(olds, news, edges, size, at, edges[at])
}

// Whether the blocks are those between the edges.
spec fn are_between(shared: Shared, edges: [u32], blocks: [Block], size: Int) -> Bool {
  shared.keeps_pace(size)
    and are_edges(shared.olds, shared.news, edges, size)
    and blocks.size == edges.size / 2
    and every at, block in blocks { shared.spans(block, edges[2 * at], edges[2 * at + 1]) }
}

proof fn blocks_are_apart(
  shared: Shared,
  edges: [u32],
  blocks: [Block],
  size: Int,
  i: Int,
  j: Int,
) {
  require are_between(shared, edges, blocks, size), 0 <= i < j < blocks.size
  claim stands_before(blocks[i], blocks[j])

  (end, start) = (edges[2 * i + 1], edges[2 * j])
  block_keeps_pace(shared, edges, size, i, end)
  cell_at_edge(shared.olds, shared.news, edges, size, 2 * i + 1)
  rank_rises(shared.olds, end, start)
  rank_rises(shared.targets, end + shared.step, start + shared.step)
}

proof fn block_has_cells(
  shared: Shared,
  edges: [u32],
  blocks: [Block],
  size: Int,
  at: Int,
  from: Int,
  to: Int,
) {
  require are_between(shared, edges, blocks, size), 0 <= at < blocks.size
  claim if blocks[at].to <= to < blocks[at].to + blocks[at].size
      and from - blocks[at].from == to - blocks[at].to {
    any place in 0..size { shared.leads(place, from, to) }
  }

  if blocks[at].from <= from < blocks[at].from + blocks[at].size {
    place = select(shared.olds, edges[2 * at], edges[2 * at + 1], from)
    block_keeps_pace(shared, edges, size, at, place)
  }
}

proof fn cell_has_block(
  shared: Shared,
  edges: [u32],
  blocks: [Block],
  size: Int,
  place: Int,
  from: Int,
  to: Int,
) {
  require are_between(shared, edges, blocks, size), 0 <= place < size
  claim if shared.leads(place, from, to) { pairs(blocks, from, to) }

  if not shared.leads(place, from, to) { return }
  next = first_after(edges, edges.size - 1, place)
  edges_take_turns(shared.olds, shared.news, edges, size, next, place + 1)
  at = next / 2
  block_keeps_pace(shared, edges, size, at, place)
  rank_rises(shared.olds, place, edges[2 * at + 1])
}

proof fn edges_give_blocks(shared: Shared, edges: [u32], blocks: [Block], size: Int) {
  require are_between(shared, edges, blocks, size)
  claim are_joined(blocks), shared.is_paired_by(blocks, size)
  claim every at, block in blocks {
    block.from + block.size <= rank(shared.olds, size)
      and block.to + block.size == rank(shared.targets, edges[2 * at + 1] + shared.step)
  } by {
    block_keeps_pace(shared, edges, size, at, edges[2 * at + 1])
    rank_rises(shared.olds, edges[2 * at + 1], size)
  }

  prove every at, block in blocks { block.size > 0 } by {
    cell_at_edge(shared.olds, shared.news, edges, size, 2 * at)
  }

  prove every j in 0..blocks.size {
    every i in 0..j { stands_before(blocks[i], blocks[j]) }
  } by {
    blocks_are_apart(shared, edges, blocks, size, i, j)
  }

  prove every from: Size {
    every to: Size {
      pairs(blocks, from, to) == any place in 0..size { shared.leads(place, from, to) }
    }
  } by {
    prove every at in 0..blocks.size {
      if blocks[at].to <= to < blocks[at].to + blocks[at].size
          and from - blocks[at].from == to - blocks[at].to {
        any place in 0..size { shared.leads(place, from, to) }
      }
    } by {
      block_has_cells(shared, edges, blocks, size, at, from, to)
    }

    prove every place in 0..size {
      not shared.leads(place, from, to) or pairs(blocks, from, to)
    } by {
      cell_has_block(shared, edges, blocks, size, place, from, to)
    }
  }
}
