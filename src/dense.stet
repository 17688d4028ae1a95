// Keeps a mask as a bit for each cell of its box, in the order of `Shape.index`. A cell's position
// is then the number of bits that are set before its own.

import ./bitmap { Bitmap, Place, piece_bits }
import ./geometry { Cell, Shape }
import ./meaning { are_inside, are_numbered, are_ordered, index_in }
import ./runs { Run }
import ./spread

// Translates both ways without a search.
pub type Dense {
  pub readonly cells: Bitmap,
  run_heads: Bitmap,  // It has a bit for each position, which is set if a run starts there.
  gaps: List<u32>,    // The number of inactive cells in the box before each run.
  locator: Locator,
} where cells.size == Int(locator.width) * locator.height * locator.depth

Dense is Equal

// Whether the runs are those of a layout, and these are their bitmaps and gaps.
pub spec fn Dense.finds(self, shape: Shape, active: [Run], size: Size) -> Bool {
  are_ordered(active)
    and are_inside(active, shape)
    and are_numbered(active, size)
    and @cells.size == shape.width * shape.height * shape.depth
    and @cells.count() == size
    and @run_heads.size == size
    and @run_heads.count() == active.size
    and @gaps.size == active.size
    and @locator == Locator(shape)
    and every i, run in active {
      @run_heads.has(run.position)
        and run.position + @gaps[i] == index_in(shape, run.x, run.y, run.z)
        and every x in run.x..run.x + run.size { @cells.has(index_in(shape, x, run.y, run.z)) }
    }
}

// Whether a box has few enough cells for a bitmap.
pub fn can_hold(shape: Shape) -> Bool { shape.cell_count() <= u32.max_value() }

// Whether a mask is better kept as a bitmap. Work on a bitmap takes a step for each word and each
// row, and work on runs takes a much slower one for each run.
pub fn suits(shape: Shape, run_count: Size) -> Bool {
  can_hold(shape) and shape.cell_count() / 64 + shape.height * shape.depth <= 16 * run_count
}

// Returns a bitmap's runs, and a Dense if that suits them.
pub fn number(shape: Shape, take cells: Bitmap) -> (List<Run>, Dense?) {
  // These two have an item for each run, and then one for the end of the box.
  starts = cells.list_marks((first, edit marks) => mark_runs(cells, shape.width, first, edit marks))
  positions = spread.filled_by(starts.size, at => u32(cells.count_before(starts[at])))

  locator = Locator(shape)
  active = spread.filled_by(starts.size - 1, at => {
    Cell { x, y, z } = locator.cell(starts[at])
    Run { x, y, z, size: positions[at + 1] - positions[at], position: positions[at] }
  })

  if not suits(shape, active.size) { return (active, none) }
  gaps = spread.filled_by(active.size, at => starts[at] - positions[at])
  run_heads = Bitmap(cells.count(), (first, edit words) => {
    for position in positions[positions.partition_point(position => position < first)..] {
      if position - first >= piece_bits { break }
      words[(position - first) / 64] |= u64(1) << (position % 64)
    }
  })

  (active, Dense { cells, run_heads, gaps, locator })
}

// Marks the active cells that start a row, or come after an inactive cell.
simd fn mark_runs(cells: Bitmap, width: Size, first: Place, edit marks: [u64]) {
  require width > 0

  for bit in (-first).floor_mod(width)..64 * marks.size by width {
    marks[bit / 64] |= u64(1) << (bit % 64)
  }

  words = cells.words[first / 64..first / 64 + marks.size]
  marks[0] = words[0] & (marks[0] | ~(words[0] <<% 1 | u64(first > 0 and cells.has(first - 1))))
  for at in 1..marks.size {
    marks[at] = words[at] & (marks[at] | ~(words[at] <<% 1 | words[at - 1] >> 63))
  }
}

pub inline fn Dense.position(self, cell: Cell) -> Size? {
  index = try @locator.index(cell)
  position = @cells.count_before(index)
  if @cells.has(index) { position } else { none }
}

pub inline fn Dense.cell(self, position: Size) -> Cell {
  require position < @run_heads.size

  @locator.cell(position + @gaps[@run_heads.count_through(position) - 1])
}

// Goes between a cell and its index in the box, by multiplying in place of dividing.
type Locator { width: u32, height: u32, depth: u32, per_plane: u64 }
  where Int(width) * height * depth <= u32.max_value()

Locator is Equal

fn Locator.new(shape: Shape) -> Locator {
  Locator {
    width: u32(shape.width),
    height: u32(shape.height),
    depth: u32(shape.depth),
    per_plane: u64.max_value() / u64(shape.width * shape.height),
  }
}

inline fn Locator.index(self, cell: Cell) -> Int? {
  if not (0 <= cell.x < @width and 0 <= cell.y < @height and 0 <= cell.z < @depth) { return none }
  (cell.z * @height + cell.y) * @width + cell.x
}

// Each product has 64 bits of fraction, and the fraction of one gives the next coordinate. The
// reciprocal was rounded down, and adding 1 to the index makes up for that exactly, below 2^32.
inline fn Locator.cell(self, index: Size) -> Cell {
  scaled = u64(index + 1)
  rows = i128(scaled *% @per_plane) * i128(@height)
  cells = i128(u64.wrap(rows)) * i128(@width)
  Cell { x: Int(cells >> 64), y: Int(rows >> 64), z: Int(scaled.mul_high(@per_plane)) }
}
