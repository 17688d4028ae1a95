// Why the links that are found in a bitmap are those that cross no inactive cell.

part of columns

spec fn is_crossed(offset: Offset, step: Offset) -> Bool {
  is_between(0, step.x, offset.x)
    and is_between(0, step.y, offset.y)
    and is_between(0, step.z, offset.z)
}

spec fn step_of(shape: Shape, offset: Offset) -> Int {
  index_in(shape, offset.x, offset.y, offset.z)
}

// Whether a smear asks for every cell of the box between a link's two ends, and no other.
spec fn finds_links(clear: Smear, shape: Shape, offset: Offset) -> Bool {
  clear.shape == shape
    and clear.rule is :all
    and every step: Offset { clear.offsets.has(step) == is_crossed(offset, step) }
}

spec fn is_ready(shape: Shape, cells: Bitmap, active: [Run], offset: Offset, clear: Smear) -> Bool {
  cells.size == volume(shape)
    and mirrors(shape, cells.words, active, rank(cells.words, cells.size))
    and finds_links(clear, shape, offset)
}

proof fn clear_by_point(
  shape: Shape,
  cells: Bitmap,
  active: [Run],
  offset: Offset,
  clear: Smear,
  point: Point,
) {
  require is_ready(shape, cells, active, offset, clear), in_box(shape, point)
  claim clear.has(cells.words, index_of(shape, point)) == is_clear(active, point, offset)

  clear.has_by_point(cells.words, point)
  if clear.sets(cells.words, point) {
    prove every other: Point {
      if is_between(0, other.x - point.x, offset.x)
          and is_between(0, other.y - point.y, offset.y)
          and is_between(0, other.z - point.z, offset.z) {
        covers(active, other)
      }
    } by {
      step = Offset { x: other.x - point.x, y: other.y - point.y, z: other.z - point.z }
      prove clear.offsets.has(step) and stepped(point, step) == other
      covers_by_bit(shape, cells.words, active, other)
    }
  }

  if is_clear(active, point, offset) {
    prove every step in clear.offsets { is_set(shape, cells.words, stepped(point, step)) } by {
      prove clear.offsets.has(step)
      covers_by_bit(shape, cells.words, active, stepped(point, step))
    }
  }
}

// A cell has a link exactly where the smear is set, and it's to the rank of the bit that's a step
// on.
proof fn link_by_point(
  shape: Shape,
  cells: Bitmap,
  active: [Run],
  offset: Offset,
  clear: Smear,
  point: Point,
  to: Int,
) {
  spec (place, far) = (index_of(shape, point), index_of(shape, point) + step_of(shape, offset))

  require is_ready(shape, cells, active, offset, clear), in_box(shape, point)

  claim is_link(active, point, offset, to)
    == (clear.has(cells.words, place) and to == rank(cells.words, far))
  claim if clear.has(cells.words, place) { bit(cells.words, place) and bit(cells.words, far) }

  clear_by_point(shape, cells, active, offset, clear, point)
  prove index_of(shape, stepped(point, offset)) == far
  covers_by_bit(shape, cells.words, active, point)
  places_by_rank(shape, cells.words, active, rank(cells.words, cells.size), stepped(point, offset))
  if is_clear(active, point, offset) {
    prove covers(active, point), covers(active, stepped(point, offset))
  }
}

// Whether both ends of each link are set.
spec fn joins_set_bits(clear: Smear, cells: Bitmap, step: Int) -> Bool {
  every place in 0..64 * cells.words.size {
    not clear.has(cells.words, place)
      or (bit(cells.words, place) and bit(cells.words, place + step))
  }
}

proof fn links_join_active_cells(
  shape: Shape,
  cells: Bitmap,
  active: [Run],
  offset: Offset,
  clear: Smear,
) {
  require is_ready(shape, cells, active, offset, clear)
  claim joins_set_bits(clear, cells, step_of(shape, offset))

  prove every place in 0..64 * cells.words.size {
    not clear.has(cells.words, place)
      or (bit(cells.words, place) and bit(cells.words, place + step_of(shape, offset)))
  } by {
    if place < cells.size {
      cell_leads_back(shape, place)
      link_by_point(shape, cells, active, offset, clear, point_of(cell_at(shape, place)), 0)
    } else {
      clear.all_needs_own_cell(cells.words, place)
    }
  }
}

proof fn blocks_are_links(
  shape: Shape,
  cells: Bitmap,
  active: [Run],
  offset: Offset,
  clear: Smear,
  shared: Shared,
  blocks: [Block],
) {
  require is_ready(shape, cells, active, offset, clear), shared.is_paired_by(blocks, cells.size)
  require shared.olds == cells.words,
    shared.targets == cells.words,
    shared.step == step_of(shape, offset)
  require every place in 0..cells.size {
    (bit(cells.words, place) and bit(shared.news, place)) == clear.has(cells.words, place)
  }

  claim are_links(blocks, active, offset)

  prove every point: Point {
    every from: Size {
      every to: Size {
        if places(active, point, from) {
          pairs(blocks, from, to) == is_link(active, point, offset, to)
        }
      }
    }
  } by {
    own = index_of(shape, point)
    places_by_rank(shape, cells.words, active, rank(cells.words, cells.size), point)
    prove in_box(shape, point) and bit(cells.words, own) and from == rank(cells.words, own)
    link_by_point(shape, cells, active, offset, clear, point, to)
    prove every place in 0..cells.size { place == own or not shared.leads(place, from, to) } by {
      rank_rises(cells.words, min(place, own), max(place, own))
    }

    prove 0 <= own < cells.size
      and shared.leads(own, from, to) == is_link(active, point, offset, to)
  }
}
