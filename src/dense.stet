// Keeps a mask as a bit for each cell of its box, in the order of `Shape.index`. A cell's position
// is then the number of bits that are set before its own.

import ./bitmap { Bitmap, Pattern, Place, bitmaps_are_equal, piece_bits, set_bit }
import ./bits { bit, rank }
import ./geometry { Cell, Shape }
import ./indexing { mirrors, places_by_rank, run_by_index, run_fits, start_of, volume }
import ./locator { Locator, locators_are_equal }
import ./marks { are_rising, is_listed }
import ./meaning { are_numbered, are_ordered, covers, places, point_of }
import ./runs { Run }
import ./spread
import ./tracing { Traced, trace_runs }

// Translates both ways without a search.
pub type Dense {
  pub readonly cells: Bitmap,
  run_heads: Bitmap,  // It has a bit for each position, which is set if a run starts there.
  gaps: List<u32>,    // The number of inactive cells in the box before each run.
  locator: Locator,
} where cells.size == locator.cell_count()

Dense is Equal

// Whether the runs are those of a layout, and these are their bitmaps and gaps.
pub spec fn Dense.finds(self, shape: Shape, active: [Run], size: Size) -> Bool {
  mirrors(shape, @cells.words, active, size)
    and @cells.size == volume(shape)
    and @locator.is_for(shape)
    and @run_heads.size == size
    and marks_heads(@run_heads.words, active, size)
    and @gaps.size == active.size
    and every i, run in active { run.position + @gaps[i] == start_of(shape, run) }
}

// Whether a box has few enough cells for a bitmap.
pub fn can_hold(shape: Shape) -> Bool { shape.cell_count() <= u32.max_value() }

// Whether a mask is better kept as a bitmap. Work on a bitmap takes a step for each word and each
// row, and work on runs takes a much slower one for each run.
pub fn suits(shape: Shape, run_count: Size) -> Bool {
  can_hold(shape) and shape.cell_count() / 64 + shape.height * shape.depth <= 16 * run_count
}

// Returns a bitmap's runs, and a Dense if that suits them.
pub fn number(shape: Shape, take cells: Bitmap) -> (List<Run>, Dense?) {
  spec words = (old cells).words

  proved require cells.size == volume(shape)
  claim mirrors(shape, words, result.0, rank(words, volume(shape)))
  claim if result.1 is some(found) { found.finds(shape, result.0, rank(words, volume(shape))) }
  claim (result.1 is not none) == suits(shape, result.0.size)

  locator = Locator(shape)
  Traced { runs: active, starts, positions } = trace_runs(shape, cells, locator)
  if not suits(shape, active.size) { return (active, none) }
  gaps = spread.filled_by(active.size, at => starts[at] - positions[at])
  run_heads = Bitmap(cells.count(), ListedPlaces { places: positions })
  (active, Dense { cells, run_heads, gaps, locator })
}

// The places in a list.
type ListedPlaces { places: [u32] }
  claim are_rising(@places)

ListedPlaces is Pattern {
  spec fn has(self, place: Int) -> Bool { is_listed(@places, place) }

  fn fill(self, first: Place, edit words: [u64]) {
    done = @places.partition_point(place => place < first)
    prove every i in 0..@places.size { (i < done) == (@places[i] < first) }
    for at in done..@places.size {
      invariant every place in 0..64 * words.size {
        bit(words, place) == is_listed(@places[..at], first + place)
      }

      if @places[at] - first >= piece_bits { break }
      set_bit(edit words, @places[at] - first)
    }
  }
}

// `_active` is only for the lookups' proofs.
pub inline fn Dense.position(self, shape: Shape, _active: [Run], cell: Cell) -> Size? {
  proved require @finds(shape, _active, @size())
  claim never panics
  claim (result is not none) == covers(_active, point_of(cell))
  claim if result is some(position) { places(_active, point_of(cell), position) }

  proof places_by_rank(shape, @cells.words, _active, @size(), point_of(cell))
  index = try @locator.index(shape, cell)
  position = @cells.count_before(index)
  if @cells.has(index) { position } else { none }
}

pub inline fn Dense.cell(self, shape: Shape, _active: [Run], position: Size) -> Cell {
  require position < @run_heads.size
  proved require @finds(shape, _active, @size())
  claim never panics
  claim places(_active, point_of(result), position)

  at = @run_heads.count_through(position) - 1
  proof {
    heads_find_run(@run_heads.words, _active, @size(), position)
    run_fits(shape, _active[at])
  }

  found = @locator.cell(shape, position + @gaps[at])
  proof run_by_index(shape, _active[at], point_of(found))
  found
}

pub spec fn Dense.size(self) -> Size { @run_heads.size }

// Whether the bits that are set are those of the runs' first positions.
spec fn marks_heads(heads: [u64], active: [Run], size: Int) -> Bool {
  opaque

  every position in 0..size {
    bit(heads, position) == any run in active { run.position == position }
  }
}

// Counting the heads up to a position finds its run.
proof fn heads_find_run(heads: [u64], active: [Run], size: Int, position: Int) {
  spec at = rank(heads, position + 1) - 1

  require are_ordered(active), are_numbered(active, size), marks_heads(heads, active, size)
  require 0 <= position < size
  decreases position

  claim 0 <= at < active.size and 0 <= position - active[at].position < active[at].size

  // The count only goes up where a run starts.
  prove bit(heads, position) == (any run in active { run.position == position })

  if position > 0 { heads_find_run(heads, active, size, position - 1) }
}

// A box and its runs have only one Dense.
pub proof fn is_unique(a: Dense, b: Dense, shape: Shape, active: [Run], size: Size) {
  require a.finds(shape, active, size), b.finds(shape, active, size)
  claim a == b

  bitmaps_are_equal(a.cells, b.cells)
  bitmaps_are_equal(a.run_heads, b.run_heads)
  locators_are_equal(a.locator, b.locator, shape)
}
