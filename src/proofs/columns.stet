// Why the links that are found in a bitmap are those that cross no inactive cell.

part of columns

spec fn is_crossed(offset: Offset, step: Offset) -> Bool {
  is_between(0, step.x, offset.x)
    and is_between(0, step.y, offset.y)
    and is_between(0, step.z, offset.z)
}

spec fn step_of(shape: Shape, offset: Offset) -> Int {
  index_in(shape, offset.x, offset.y, offset.z)
}

// Whether a smear asks for every cell of the box between a link's two ends, and no other.
spec fn finds_links(clear: Smear, shape: Shape, offset: Offset) -> Bool {
  clear.shape == shape
    and clear.rule is :all
    and every step: Offset { clear.offsets.has(step) == is_crossed(offset, step) }
}

spec fn is_ready(shape: Shape, cells: Bitmap, active: [Run], offset: Offset, clear: Smear) -> Bool {
  shape.wraps == Axes {}
    and cells.size == volume(shape)
    and mirrors(shape, cells.words, active, rank(cells.words, cells.size))
    and finds_links(clear, shape, offset)
}

proof fn clear_by_point(
  shape: Shape,
  cells: Bitmap,
  active: [Run],
  offset: Offset,
  clear: Smear,
  point: Point,
) {
  require is_ready(shape, cells, active, offset, clear), in_box(shape, point)
  claim clear.has(cells.words, index_of(shape, point)) == is_clear(shape, active, point, offset)

  clear.has_by_point(cells.words, point)
  if clear.sets(cells.words, point) {
    prove every other: Point {
      if is_between(0, other.x - point.x, offset.x)
          and is_between(0, other.y - point.y, offset.y)
          and is_between(0, other.z - point.z, offset.z) {
        covers(active, other)
      }
    } by {
      step = Offset { x: other.x - point.x, y: other.y - point.y, z: other.z - point.z }
      prove clear.offsets.has(step) and stepped(point, step) == other
      covers_by_bit(shape, cells.words, active, other)
    }
  }

  if is_clear(shape, active, point, offset) {
    prove every step in clear.offsets { is_set(shape, cells.words, stepped(point, step)) }
  }
}

// A cell has a link exactly where the smear is set, and it's to the rank of the bit that's a step
// on.
proof fn link_by_point(
  shape: Shape,
  cells: Bitmap,
  active: [Run],
  offset: Offset,
  clear: Smear,
  point: Point,
  to: Int,
) {
  spec (place, far) = (index_of(shape, point), index_of(shape, point) + step_of(shape, offset))

  require is_ready(shape, cells, active, offset, clear), in_box(shape, point)

  claim is_link(shape, active, point, offset, to)
    == (clear.has(cells.words, place) and to == rank(cells.words, far))
  claim if clear.has(cells.words, place) { bit(cells.words, place) and bit(cells.words, far) }

  clear_by_point(shape, cells, active, offset, clear, point)
  covers_by_bit(shape, cells.words, active, point)
  places_by_rank(shape, cells.words, active, rank(cells.words, cells.size), stepped(point, offset))
}

// Whether both ends of each link are set.
spec fn joins_set_bits(clear: Smear, cells: Bitmap, step: Int) -> Bool {
  every place in 0..64 * cells.words.size {
    not clear.has(cells.words, place)
      or (bit(cells.words, place) and bit(cells.words, place + step))
  }
}

proof fn links_join_active_cells(
  shape: Shape,
  cells: Bitmap,
  active: [Run],
  offset: Offset,
  clear: Smear,
) {
  require is_ready(shape, cells, active, offset, clear)
  claim joins_set_bits(clear, cells, step_of(shape, offset))

  prove every place in 0..64 * cells.words.size {
    not clear.has(cells.words, place)
      or (bit(cells.words, place) and bit(cells.words, place + step_of(shape, offset)))
  } by {
    // A clear step sweeps both of its own ends.
    if place < cells.size {
      link_by_point(shape, cells, active, offset, clear, point_of(cell_at(shape, place)), 0)
    }
  }
}

proof fn blocks_are_links(
  shape: Shape,
  cells: Bitmap,
  active: [Run],
  offset: Offset,
  clear: Smear,
  shared: Shared,
  blocks: [Block],
) {
  require is_ready(shape, cells, active, offset, clear), shared.is_paired_by(blocks, cells.size)
  require shared.olds == cells.words,
    shared.targets == cells.words,
    shared.step == step_of(shape, offset)
  require every place in 0..cells.size {
    (bit(cells.words, place) and bit(shared.news, place)) == clear.has(cells.words, place)
  }

  claim are_links(blocks, shape, active, offset)

  prove every point: Point {
    every from: Size {
      every to: Size {
        if places(active, point, from) {
          pairs(blocks, from, to) == is_link(shape, active, point, offset, to)
        }
      }
    }
  } by {
    own = index_of(shape, point)
    places_by_rank(shape, cells.words, active, rank(cells.words, cells.size), point)
    link_by_point(shape, cells, active, offset, clear, point, to)
    prove every place in 0..cells.size { place == own or not shared.leads(place, from, to) } by {
      rank_rises(cells.words, min(place, own), max(place, own))
    }
  }
}

spec fn neighbor_at(cells: [u64], clear: Smear, step: Int, place: Int) -> Int {
  if clear.has(cells, place) { rank(cells, place + step) } else { no_neighbor }
}

// Whether `targets` has the neighbor of each active cell from `start` up to `end`, in order.
spec fn has_neighbors(
  targets: [u32],
  cells: [u64],
  clear: Smear,
  step: Int,
  start: Int,
  end: Int,
) -> Bool {
  every place in start..end {
    at = rank(cells, place) - rank(cells, start)
    not bit(cells, place)
      or (0 <= at < rank(cells, end) - rank(cells, start)
        and at < targets.size
        and targets[at] == neighbor_at(cells, clear, step, place))
  }
}

// Whether a word describes the 64 cells from `start` on.
spec fn is_word_at(word: Word, cells: Bitmap, clear: Smear, step: Int, start: Int) -> Bool {
  opaque

  0 <= start <= 64 * (cells.words.size - 1)
    and word.target == rank(cells.words, start + step)
    and every lane in 0..64 {
      has_bit(word.active, lane) == bit(cells.words, start + lane)
        and has_bit(word.linked, lane) == clear.has(cells.words, start + lane)
        and has_bit(word.reached, lane) == bit(cells.words, start + step + lane)
    }
}

proof fn word_is_valid(word: Word, cells: Bitmap, clear: Smear, step: Int, start: Int) {
  require is_word_at(word, cells, clear, step, start), joins_set_bits(clear, cells, step)
  claim word.is_valid(), word.active.count_ones() == ones(word.active, 64)
  claim rank(cells.words, start + 64) == rank(cells.words, start) + word.active.count_ones()
  claim rank(cells.words, start + step + 64) == word.target + word.reached.count_ones()

  ones_of_word(word.active)
  ones_are_ranks(word.active, cells.words, start, 64)
  ones_are_ranks(word.reached, cells.words, start + step, 64)
  rank_is_at_most_count(cells, start + step + 64)
}

proof fn word_adds_neighbors(
  word: Word,
  cells: Bitmap,
  clear: Smear,
  step: Int,
  first: Int,
  start: Int,
  was: [u32],
  targets: [u32],
) {
  spec done = rank(cells.words, start) - rank(cells.words, first)

  require is_word_at(word, cells, clear, step, start),
    first <= start,
    done >= 0,
    was.size == targets.size
  require has_neighbors(was, cells.words, clear, step, first, start)
  require every at in 0..min(done, targets.size) { targets[at] == was[at] }
  require every lane in 0..64 {
    not has_bit(word.active, lane)
      or (done + ones(word.active, lane) < targets.size
        and targets[done + ones(word.active, lane)] == word.neighbor(lane))
  }

  claim has_neighbors(targets, cells.words, clear, step, first, start + 64)

  prove every place in start..start + 64 {
    at = rank(cells.words, place) - rank(cells.words, first)
    not bit(cells.words, place)
      or (0 <= at < targets.size
        and rank(cells.words, place) < rank(cells.words, start + 64)
        and targets[at] == neighbor_at(cells.words, clear, step, place))
  } by {
    ones_are_ranks(word.active, cells.words, start, place - start)
    ones_are_ranks(word.reached, cells.words, start + step, place - start)
    rank_rises(cells.words, place, start + 64)
  }
}

proof fn neighbors_are_links(
  shape: Shape,
  cells: Bitmap,
  active: [Run],
  offset: Offset,
  clear: Smear,
  targets: [u32],
) {
  spec step = step_of(shape, offset)

  require is_ready(shape, cells, active, offset, clear)
  require has_neighbors(
    targets,
    cells.words,
    clear,
    step,
    0,
    (cells.size / piece_bits + 1) * piece_bits,
  )

  claim is_column_of(targets, shape, active, offset)

  prove every point: Point {
    every from in 0..targets.size {
      every to: Size {
        if places(active, point, from) {
          (targets[from] != no_neighbor and targets[from] == to)
            == is_link(shape, active, point, offset, to)
        }
      }
    }
  } by {
    own = index_of(shape, point)
    places_by_rank(shape, cells.words, active, rank(cells.words, cells.size), point)
    link_by_point(shape, cells, active, offset, clear, point, to)

    // No position is as large as `no_neighbor`.
    rank_steps(cells.words, own + step)
  }
}
