// Finds one direction's neighbors in a mask's bitmap, a word at a time.

part proofs/columns

import masks
import parallel
import ./bitmap { Bitmap, Pattern, Place, all_set, piece_bits, piece_words }
import ./bits { bit, rank, rank_rises }
import ./blocks { Block }
import ./edges { Shared, shared_blocks }
import ./geometry { Offset, Shape }
import ./indexing {
  cell_at, cell_leads_back, covers_by_bit, index_of, is_set, mirrors, places_by_rank, volume,
}
import ./meaning {
  Point, are_joined, covers, in_box, index_in, is_between, is_clear, pairs, places, point_of,
  stay_below, stepped,
}
import ./neighbors { are_links, is_link, no_neighbor }
import ./runs { Run }
import ./shifting { read_bits }
import ./smear { Smear }

// Whether the box that a link crosses has few enough cells to look at each.
pub fn is_short(offset: Offset) -> Bool {
  [offset.x, offset.y, offset.z].all(step => -4 <= step <= 4)
}

pub fn column(shape: Shape, cells: Bitmap, offset: Offset) -> List<u32> {
  (clear, step) = (clear_of(shape, offset), step_in(shape, offset))
  bounds = List<Int>.filled_by(cells.size / piece_bits + 2, piece => {
    cells.count_before(min(piece * piece_bits, cells.size))
  })

  var targets = List.filled(cells.count(), u32(0))
  parallel.parts(edit targets, bounds, (piece, edit part) => {
    if not part.is_empty() {
      fill_piece(cells, clear, step, piece * piece_bits, edit part)
    }
  })

  targets
}

// Returns the same links as blocks. `_active` is only for the proof.
pub fn links(shape: Shape, cells: Bitmap, _active: [Run], offset: Offset) -> List<Block> {
  spec size = rank(cells.words, cells.size)

  proved require cells.size == volume(shape), mirrors(shape, cells.words, _active, size)
  claim are_links(result, _active, offset), are_joined(result), stay_below(result, size, size)

  (clear, step) = (clear_of(shape, offset), step_in(shape, offset))
  other = Bitmap(cells.size, Breaks { cells, clear, step })
  proof links_join_active_cells(shape, cells, _active, offset, clear)
  spec shared = Shared { olds: cells.words, news: other.words, targets: cells.words, step }
  prove shared.keeps_pace(cells.size)
  prove every place in 0..cells.size {
    (bit(cells.words, place) and bit(other.words, place)) == clear.has(cells.words, place)
  }

  blocks = shared_blocks(cells, other, cells, step)
  proof blocks_are_links(shape, cells, _active, offset, clear, shared, blocks)
  blocks
}

// A block ends at an active cell that has no link, or at an inactive one whose step lands on an
// active one. Those are the cells in which this pattern differs from the mask.
type Breaks { cells: read Bitmap, clear: read Smear, step: Int }

Breaks is Pattern {
  spec fn has(self, place: Int) -> Bool {
    @clear.has(@cells.words, place)
      or (bit(@cells.words, place + @step) and not bit(@cells.words, place))
  }

  fn fill(self, first: Place, edit words: [u64]) {
    var reached = List.filled(words.size, u64(0))
    @clear.fill(@cells, first, edit words)
    read_bits(@cells.words, first + @step, edit reached)
    for at in 0..words.size { words[at] |= reached[at] & ~@cells.words[first / 64 + at] }
  }
}

// How much further on in the box an offset leads.
fn step_in(shape: Shape, offset: Offset) -> Int {
  claim result == step_of(shape, offset)

  (offset.z * shape.height + offset.y) * shape.width + offset.x
}

// Lists the steps to each cell of the box between a link's two ends.
fn crossed(offset: Offset) -> List<Offset> {
  claim every step: Offset { result.has(step) == is_crossed(offset, step) }

  var steps = List<Offset>()
  for z in min(0, offset.z)..max(0, offset.z) + 1 {
    invariant every step: Offset { steps.has(step) == (is_crossed(offset, step) and step.z < z) }

    for y in min(0, offset.y)..max(0, offset.y) + 1 {
      invariant every step: Offset {
        steps.has(step) == (is_crossed(offset, step) and (step.z, step.y) < (z, y))
      }

      for x in min(0, offset.x)..max(0, offset.x) + 1 {
        invariant every step: Offset {
          steps.has(step) == (is_crossed(offset, step) and (step.z, step.y, step.x) < (z, y, x))
        }

        steps.push(Offset { x, y, z })
      }
    }
  }

  steps
}

// Makes the smear that sets each cell from which the whole box up to `offset` is active.
fn clear_of(shape: Shape, offset: Offset) -> Smear {
  require is_short(offset), shape.spans(offset)
  claim finds_links(result, shape, offset)

  Smear(shape, :all, crossed(offset))
}

type Lanes = [u32; 8]

// These have a row for each byte. They give the number of set bits below each bit, `no_neighbor`
// for each bit that's clear, and the places of the set bits in order.
const counts_below: List<Lanes> = lanes_by((byte, bit) => u32((byte % (1 << bit)).count_ones()))

const unlinked: List<Lanes> =
  lanes_by((byte, bit) => if (byte >> bit) % 2 == 1 { 0 } else { no_neighbor })

const set_bits: List<Lanes> = lanes_by((byte, nth) => {
  u32([0, 1, 2, 3, 4, 5, 6, 7].filter(bit => (byte >> bit) % 2 == 1).get(nth) else 0)
})

fn lanes_by(lane_of: fn(Int, Int) -> u32) -> List<Lanes> {
  List.filled_by(256, byte => {
    var lanes = [u32(0); 8]
    for lane in 0..8 { lanes[lane] = lane_of(byte, lane) }
    lanes
  })
}

// Writes the neighbor of each active cell in the piece that starts at `first`. A neighbor is `step`
// further on in the box.
simd fn fill_piece(cells: Bitmap, clear: Smear, step: Int, first: Place, edit targets: [u32]) {
  actives = cells.words[first / 64..].first_items(piece_words)
  var linked = List.filled(actives.size, u64(0)), reached = List.filled(actives.size, u64(0))
  clear.fill(cells, first, edit linked)
  read_bits(cells.words, first + step, edit reached)

  var done: Size = 0, target = cells.count_before((first + step).clamp(0, cells.size))
  var spare = [u32(0); 64]
  for at, active in actives {
    // Writing a column pushes the bitmap out of the cache, so fetch the next piece's words early.
    if at % 8 == 0 {
      cells.words.prefetch(first / 64 + piece_words + at)
      cells.words.prefetch((first + step) / 64 + piece_words + at)
    }

    count = active.count_ones()
    word = Word { active, linked: linked[at], reached: reached[at], target: u32(target) }
    if done + 64 > targets.size {
      if count > 0 {
        word.fill(edit spare)
        targets[done..done + count].copy_from(spare[..count])
      }
    } else if count > 0 {
      word.fill(edit targets[done..done + 64])
    }

    done += count
    target += reached[at].count_ones()
  }
}

// For each of 64 cells: whether it's active, whether it has a link, and whether its step lands on
// an active cell. `target` counts the active cells before the one that the first step lands on.
type Word { active: u64, linked: u64, reached: u64, target: u32 }

// Writes the neighbors of a word's active cells at the start of `targets`, and anything after them.
// Sums are made for all lanes, and wrap only in those that have no link and don't use them.
inline fn Word.fill(self, edit targets: [u32]) {
  require targets.size == 64

  starts = @linked & ~(@linked <<% 1)
  if @linked == all_set {
    for lane in 0..64 { targets[lane] = @target +% u32(lane) }
  } else if starts.count_ones() <= 2 {
    @fill_two_stretches(starts, edit targets)
  } else {
    @fill_by_bytes(edit targets)
  }
}

// A stretch of linked cells has the lanes from `low` up to `high`, and each adds `base` to its own.
type Stretch { low: i32, high: i32, base: u32 }

inline fn Word.fill_two_stretches(self, starts: u64, edit targets: [u32]) {
  require targets.size == 64

  // Adding the first stretch's lowest bit carries through that stretch, and clears it.
  later = @linked & (@linked +% (starts ^ masks.clear_first_set_bit(starts)))
  (a, b) = (@stretch(@linked ^ later), @stretch(later))
  for lane in 0..64 {
    targets[lane] = if a.low <= i32(lane) < a.high {
      a.base +% u32(lane)
    } else if b.low <= i32(lane) < b.high {
      b.base +% u32(lane)
    } else {
      no_neighbor
    }
  }
}

inline fn Word.stretch(self, bits: u64) -> Stretch {
  before = ~bits & (bits -% 1)
  low = (@active & before).count_ones()
  Stretch {
    low: i32(low),
    high: i32(low + bits.count_ones()),
    base: @target +% u32((@reached & before).count_ones()) -% u32(low),
  }
}

// Works out a neighbor for each of eight cells, and then packs those of the active ones together.
inline fn Word.fill_by_bytes(self, edit targets: [u32]) {
  require targets.size == 64

  var done: Size = 0, target = @target
  for byte in 0..8 {
    (active, reached) = (u8.wrap(@active >> (8 * byte)), u8.wrap(@reached >> (8 * byte)))
    (counts, order) = (counts_below[reached], set_bits[active])
    blanks = unlinked[u8.wrap(@linked >> (8 * byte))]
    var row = [u32(0); 8], packed = [u32(0); 8]
    for lane in 0..8 { row[lane] = (target +% counts[lane]) | blanks[lane] }
    for lane in 0..8 { packed[lane] = row[order[lane] % 8] }
    edit written = targets[done..done + 8]
    for lane in 0..8 { written[lane] = packed[lane] }
    done += active.count_ones()
    target +%= u32(reached.count_ones())
  }
}
