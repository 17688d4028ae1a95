// Finds one direction's neighbors in a mask's bitmap, a word at a time, in a box that doesn't wrap.

part proofs/columns

import parallel
import ./bitmap {
  Bitmap, Pattern, Place, piece_bits, piece_words, rank_is_at_most_count, rank_is_clamped,
}
import ./bits {
  bit, ones, ones_are_ranks, ones_of_word, ones_rise, rank, rank_across, rank_rises, rank_steps,
}
import ./blocks { Block }
import ./edges { Shared, shared_blocks }
import ./geometry { Axes, Offset, Shape }
import ./indexing { cell_at, covers_by_bit, index_of, is_set, mirrors, places_by_rank, volume }
import ./lanes { Word }
import ./meaning {
  Point, are_joined, covers, in_box, index_in, is_between, is_clear, pairs, places, point_of,
  stay_below, stepped,
}
import ./neighbors { are_links, is_column_of, is_link, no_neighbor }
import ./runs { Run }
import ./shifting { read_bits }
import ./smear { Smear }

// Whether the box that a link crosses has few enough cells to look at each.
pub fn is_short(offset: Offset) -> Bool {
  [offset.x, offset.y, offset.z].all(step => -4 <= step <= 4)
}

// `_active` is only for the proof.
pub fn column(shape: Shape, cells: Bitmap, _active: [Run], offset: Offset) -> List<u32> {
  spec size = rank(cells.words, cells.size)

  proved require shape.wraps == Axes {}
  proved require cells.size == volume(shape), mirrors(shape, cells.words, _active, size)
  claim result.size == size, is_column_of(result, shape, _active, offset)

  (clear, step) = (clear_of(shape, offset), step_in(shape, offset))
  proof links_join_active_cells(shape, cells, _active, offset, clear)
  bounds = List<Int>.filled_by(cells.size / piece_bits + 2, piece => {
    cells.count_before(min(piece * piece_bits, cells.size))
  })

  prove every piece, bound in bounds { bound == rank(cells.words, piece * piece_bits) } by {
    rank_is_clamped(cells, piece * piece_bits)
  }

  var targets = List.filled(cells.count(), u32(0))
  parallel.parts(edit targets, bounds, (piece, edit part) => {
    invariant has_neighbors(targets, cells.words, clear, step, 0, piece * piece_bits)

    fill_piece(cells, clear, step, piece * piece_bits, edit part)
  })

  proof neighbors_are_links(shape, cells, _active, offset, clear, targets)
  targets
}

// Returns the same links as blocks.
pub fn links(shape: Shape, cells: Bitmap, _active: [Run], offset: Offset) -> List<Block> {
  spec size = rank(cells.words, cells.size)

  proved require shape.wraps == Axes {}
  proved require cells.size == volume(shape), mirrors(shape, cells.words, _active, size)
  claim are_links(result, shape, _active, offset),
    are_joined(result),
    stay_below(result, size, size)

  (clear, step) = (clear_of(shape, offset), step_in(shape, offset))
  other = Bitmap(cells.size, Breaks { cells, clear, step })
  proof links_join_active_cells(shape, cells, _active, offset, clear)
  spec shared = Shared { olds: cells.words, news: other.words, targets: cells.words, step }

  blocks = shared_blocks(cells, other, cells, step)
  proof blocks_are_links(shape, cells, _active, offset, clear, shared, blocks)
  blocks
}

// A block ends at an active cell that has no link, or at an inactive one whose step lands on an
// active one. Those are the cells in which this pattern differs from the mask.
type Breaks { cells: read Bitmap, clear: read Smear, step: Int }

Breaks is Pattern {
  spec fn has(self, place: Int) -> Bool {
    @clear.has(@cells.words, place)
      or (bit(@cells.words, place + @step) and not bit(@cells.words, place))
  }

  fn fill(self, first: Place, edit words: [u64]) {
    var reached = List.filled(words.size, u64(0))
    @clear.fill(@cells, first, edit words)
    read_bits(@cells.words, first + @step, edit reached)
    add_inactive(reached, @cells.words[first / 64..], edit words)
  }
}

inline fn add_inactive(reached: [u64], cells: [u64], edit words: [u64]) {
  require reached.size == words.size, cells.size >= words.size
  claim every place in 0..64 * words.size {
    bit(words, place) == (bit(old words, place) or (bit(reached, place) and not bit(cells, place)))
  }

  for at in 0..words.size { words[at] |= reached[at] & ~cells[at] }
}

// How much further on in the box an offset leads.
fn step_in(shape: Shape, offset: Offset) -> Int {
  claim result == step_of(shape, offset)

  (offset.z * shape.height + offset.y) * shape.width + offset.x
}

// Lists the steps to each cell of the box between a link's two ends.
fn crossed(offset: Offset) -> List<Offset> {
  claim every step: Offset { result.has(step) == is_crossed(offset, step) }

  var steps = List<Offset>()
  for z in min(0, offset.z)..max(0, offset.z) + 1 {
    for y in min(0, offset.y)..max(0, offset.y) + 1 {
      for x in min(0, offset.x)..max(0, offset.x) + 1 {
        invariant every step: Offset {
          steps.has(step) == (is_crossed(offset, step) and (step.z, step.y, step.x) < (z, y, x))
        }

        steps.push(Offset { x, y, z })
      }
    }
  }

  steps
}

// Makes the smear that sets each cell from which the whole box up to `offset` is active.
fn clear_of(shape: Shape, offset: Offset) -> Smear {
  require is_short(offset), shape.spans(offset)
  claim finds_links(result, shape, offset)

  Smear(shape, :all, crossed(offset))
}

// Writes the neighbor of each active cell in the piece that starts at `first`. A neighbor is `step`
// further on in the box.
simd fn fill_piece(cells: Bitmap, clear: Smear, step: Int, first: Place, edit targets: [u32]) {
  proved require first % 64 == 0, joins_set_bits(clear, cells, step)
  proved require targets.size == rank(cells.words, first + piece_bits) - rank(cells.words, first)
  claim has_neighbors(targets, cells.words, clear, step, first, first + piece_bits)

  if targets.is_empty() { return }

  actives = cells.words[first / 64..].first_items(piece_words)
  var linked = List.filled(actives.size, u64(0)), reached = List.filled(actives.size, u64(0))
  clear.fill(cells, first, edit linked)
  read_bits(cells.words, first + step, edit reached)

  var done: Size = 0, target = cells.count_before((first + step).clamp(0, cells.size))
  var spare = [u32(0); 64]
  for at, active in actives {
    invariant done == rank(cells.words, first + 64 * at) - rank(cells.words, first)
    invariant target == rank(cells.words, first + step + 64 * at)

    // Writing a column pushes the bitmap out of the cache, so fetch the next piece's words early.
    if at % 8 == 0 {
      cells.words.prefetch(first / 64 + piece_words + at)
      cells.words.prefetch((first + step) / 64 + piece_words + at)
    }

    count = active.count_ones()
    word = Word { active, linked: linked[at], reached: reached[at], target: u32(target) }
    prove is_word_at(word, cells, clear, step, first + 64 * at) by {
      prove every lane in 0..64 { has_bit(reached[at], lane) == bit(reached, 64 * at + lane) }
    }

    proof word_is_valid(word, cells, clear, step, first + 64 * at)
    spec was = targets
    write_word(word, count, done, edit spare, edit targets)
    proof word_adds_neighbors(word, cells, clear, step, first, first + 64 * at, was, targets)
    done += count
    target += reached[at].count_ones()
  }
}

// Writes the neighbors of a word's `count` active cells after the `done` that are there. Near the
// end there's no room for all 64 lanes, so they go to `spare` first.
inline fn write_word(
  word: Word,
  count: Size,
  done: Size,
  edit spare: [u32; 64],
  edit targets: [u32],
) {
  proved require word.is_valid(), count == ones(word.active, 64)
  claim every at in 0..min(done, targets.size) { targets[at] == (old targets)[at] }
  claim every lane in 0..64 {
    not has_bit(word.active, lane)
      or (done + ones(word.active, lane) < targets.size
        and targets[done + ones(word.active, lane)] == word.neighbor(lane))
  } by {
    ones_rise(word.active, lane, 64)
  }

  if count == 0 { return }
  if done + 64 > targets.size {
    word.fill(edit spare)
    targets[done..done + count].copy_from(spare[..count])
  } else {
    word.fill(edit targets[done..done + 64])
  }
}
