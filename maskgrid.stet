// Dense storage for only the active cells of a masked grid, in two or three dimensions.
//
// This file has a layout's public calls, and their claims. Its private ones are in layout/.

pub module

part layout/changing, layout/linking, layout/making, layout/margins, layout/packing, proofs/layouts

import ./src/bitmap { Bitmap }
import ./src/bits { rank }
import ./src/blocks { is_match, match_by_points, match_positions }
import ./src/changes { Operation }
import ./src/columns
import ./src/copying { Copies, are_in_order, has_copies, is_written, leave_no_gaps }
import ./src/dense { Dense }
import ./src/geometry
import ./src/indexing {
  covers_by_bit, covers_index, has_cells, index_leads_back, index_of, is_set, size_is_rank,
  start_of, starts_rise, volume,
}
import ./src/loading
import ./src/meaning {
  Point, are_inside, are_joined, are_joined_by_start, are_ordered, covers, home_of, in_box,
  index_in, inside_by_cells, is_allowed, is_first_refused, pairs, places, point_of, reaches,
  runs_are_equal, stay_below, stepped, stepped_back,
}
import ./src/neighbors { is_column_of, is_link }
import ./src/painting
import ./src/plan { bits_move_cells, moves_bits }
import ./src/runs
import ./src/seams
import ./src/sets
import ./src/sizes { check_size }
import ./src/slabs
import ./src/smear { Rule, Smear }
import ./src/sparse { Sparse }
import ./src/stencils

pub type Cell = geometry.Cell
pub type Offset = geometry.Offset
pub type Axes = geometry.Axes
pub type Shape = geometry.Shape
pub type Run = runs.Run
pub type Plan = plan.Plan
pub type Block = blocks.Block
pub type Neighbors = neighbors.Neighbors
pub type BadShape = geometry.BadShape
pub type BadRun = loading.BadRun
pub type WrongSize = sizes.WrongSize
pub type TooManyCells = neighbors.TooManyCells

// What a table's column holds for a cell that has no neighbor in its direction.
pub const no_neighbor: u32 = neighbors.no_neighbor

// The steps to the 4 or 6 cells that share a side with a cell, and to the 8 or 26 that touch it at
// all. Each list is in reading order, so `sides_2d` is -y, -x, +x and +y.
pub const sides_2d: List<Offset> = stencils.touching(dimensions: 2, max_axes: 1)
pub const sides_3d: List<Offset> = stencils.touching(dimensions: 3, max_axes: 1)
pub const around_2d: List<Offset> = stencils.touching(dimensions: 2, max_axes: 2)
pub const around_3d: List<Offset> = stencils.touching(dimensions: 3, max_axes: 3)

// Numbers a mask's active cells from 0, in reading order: x varies fastest, and z slowest. A layout
// never changes, and holds no values, so any number of arrays can share one.
pub type Layout {
  pub readonly shape: Shape,
  pub readonly size: Size,  // The number of active cells.
  pub readonly runs: List<Run>,
  lookup: Lookup,
}
  claim if @lookup is :sparse(found) { found.finds(@shape, @runs, @size) }
  claim if @lookup is :dense(found) { found.finds(@shape, @runs, @size) }
  claim (@lookup is :dense(_)) == dense.suits(@shape, @runs.size)

// The mask alone decides which of these it gets, so equal masks have equal layouts.
type Lookup = dense(Dense) | sparse(Sparse)

Layout is Equal

// Makes a layout from a mask of the whole box, in the order of `Shape.index`.
pub fn Layout.from_mask(shape: Shape, mask: [Bool]) -> Layout fails WrongSize {
  claim fails == (mask.size != shape.width * shape.height * shape.depth)
  claim if succeeds { result.shape == shape }
  claim if succeeds {
    every cell: Cell {
      covers(result.runs, point_of(cell))
        == (in_box(shape, point_of(cell))
          and mask.get(index_in(shape, cell.x, cell.y, cell.z)) == true)
    }
  }

  check_size(mask.size, shape.cell_count())
  if dense.can_hold(shape) { return Layout.from_bitmap(shape, Bitmap.from_bools(mask)) }
  Layout.from_ordered_runs(shape, runs.scan(shape, cell => mask[shape.index(cell)]))
}

// Makes a layout of the cells that pass a test, which is called once for each, in reading order.
pub fn Layout.from_test<E>(shape: Shape, is_active: fn(Cell) -> Bool fails E) -> Layout fails E {
  claim if succeeds { result.shape == shape }
  claim if succeeds {
    every cell: Cell {
      covers(result.runs, point_of(cell)) == (in_box(shape, point_of(cell)) and is_active(cell))
    }
  }

  // A larger box may be nearly empty, and then its bitmap would take far more memory than its runs.
  if shape.cell_count() <= 1 << 28 {
    return Layout.from_bitmap(shape, painting.scan(shape, is_active))
  }

  Layout.from_ordered_runs(shape, runs.scan(shape, is_active))
}

// Makes a layout of the cells that some runs reach. They may be in any order, and their positions
// are ignored. A run's first cell is brought home, and if the box wraps along x, the run goes on
// round its own row. A cell that's reached twice still gets one position. It fails with the first
// run that has no cells, or that leaves the box along an axis that doesn't wrap.
pub fn Layout.from_runs(shape: Shape, listed: [Run]) -> Layout fails BadRun {
  claim succeeds == every run in listed { is_allowed(shape, run) }
  claim if fails BadRun(bad) {
    bad.shape == shape and is_first_refused(shape, listed, bad.run)
  }

  claim if succeeds { result.shape == shape }
  claim if succeeds {
    every point: Point {
      covers(result.runs, point) == any run in listed { reaches(shape, run, point) }
    }
  }

  Layout.from_ordered_runs(shape, loading.ordered_runs(shape, listed))
}

// Returns the layout with the same cells and positions, in a box that wraps along just these axes.
// The two can share their value arrays.
pub fn Layout.with_wraps(self, wraps: Axes) -> Layout {
  claim never panics
  claim result.shape == @shape.with_wraps(wraps), result.size == @size, result.runs == @runs

  // Wrapping moves no cell in the box, so the same lookup serves.
  prove every index: Int {
    covers_index(@shape.with_wraps(wraps), @runs, index) == covers_index(@shape, @runs, index)
  }

  prove if @lookup is :dense(found) {
    has_cells(@shape.with_wraps(wraps), found.cells.words, @runs)
  }

  Layout { ..self, shape: @shape.with_wraps(wraps) }
}

// Returns a cell's packed position, or none if it's inactive or outside the box. That's so even if
// the box wraps, until `Shape.home` has brought the cell into it.
pub inline fn Layout.position(self, cell: Cell) -> Size? {
  claim never panics
  claim (result is not none) == covers(@runs, point_of(cell))
  claim if result is some(position) { position < @size and places(@runs, point_of(cell), position) }

  match @lookup {
    :dense(found) => found.position(@shape, @runs, cell)
    :sparse(found) => found.position(@shape, @runs, cell)
  }
}

pub fn Layout.has(self, cell: Cell) -> Bool {
  claim never panics
  claim result == covers(@runs, point_of(cell))

  @position(cell) is not none
}

// Returns the cell at a packed position.
pub inline fn Layout.cell(self, position: Int) -> Cell {
  require 0 <= position < @size
  claim never panics
  claim places(@runs, point_of(result), position)

  match @lookup {
    :dense(found) => found.cell(@shape, @runs, position)
    :sparse(found) => found.cell(@shape, @runs, position)
  }
}

// Makes a value array in which every active cell has the same value.
pub fn Layout.filled<T: Copy>(self, value: T) -> List<T> {
  claim never panics
  claim result.size == @size, every each in result { identical(each, value) }

  List.filled(@size, value)
}

// Makes a value array by asking for each active cell's value, in the order of their positions.
pub fn Layout.filled_by<T, E>(self, value_of: fn(Cell) -> T fails E) -> List<T> fails E {
  claim if succeeds { result.size == @size }
  claim if succeeds {
    every position in 0..@size {
      value_of(@cell(position)) returns value and identical(result[position], value)
    }
  }

  var values = List<T>()
  values.reserve_exact(@size)
  for at, run in @runs {
    invariant values.size == if at < @runs.size { @runs[at].position } else { @size }

    for along in 0..run.size {
      invariant values.size == run.position + along
      invariant every position in 0..values.size {
        position < @size
          and value_of(@cell(position)) returns value
          and identical(values[position], value)
      }

      values.push(value_of(run.cell(along)))
    }
  }

  values
}

// Picks the active cells' values out of an array of the whole box, in the order of `Shape.index`.
pub fn Layout.pack<T: Copy>(self, whole: [T]) -> List<T> fails WrongSize {
  claim never panics
  claim fails == (whole.size != volume(@shape))
  claim if succeeds { result.size == @size }
  claim if succeeds {
    every cell: Cell {
      if @position(cell) is some(position) {
        identical(result[position], whole[@shape.index(cell)])
      }
    }
  }

  check_size(whole.size, @shape.cell_count())
  proof size_fits_box(self)
  values = copying.concatenate(Packing { layout: self }, whole, @size)
  proof packs_cells(self, packing(self), values, whole)
  values
}

// Spreads a value array over the whole box, with `inactive` in the cells that have no value.
pub fn Layout.unpack<T: Copy>(self, values: [T], inactive: T) -> List<T> fails WrongSize {
  claim never panics
  claim fails == (values.size != @size)
  claim if succeeds { result.size == volume(@shape) }
  claim if succeeds {
    every cell: Cell {
      if @shape.has(cell) {
        identical(
          result[@shape.index(cell)],
          if @position(cell) is some(position) { values[position] } else { inactive },
        )
      }
    }
  }

  check_size(values.size, @size)
  whole = copying.gather(Unpacking { layout: self }, values, @shape.cell_count(), inactive)
  proof unpacks_cells(self, unpacking(self), whole, values, inactive)
  whole
}

// Makes a table of each active cell's neighbors, with a direction for each offset. Two cells are
// only linked if every cell of the box between them is active, so a long step never jumps over an
// inactive cell, and a diagonal one never cuts its corner. A step that leaves by a wrapping edge
// comes in at the opposite one, and always goes the way that its offset points.
pub fn Layout.neighbors(self, offsets: [Offset]) -> Neighbors fails TooManyCells {
  claim fails == (@size >= 1 << 32)
  claim if succeeds {
    result.offsets == offsets and result.columns.size == offsets.size
  }

  claim if succeeds {
    every direction, offset in offsets { has_links(result.columns[direction], self, offset) }
  }

  neighbors.tabulate(@size, offsets, offset => @column(offset))
}

// Returns one direction of a neighbor table as blocks, in which the neighbor of `from + k` is
// `to + k`. With long runs they take far less memory than a column, and loops over them vectorize.
// They're in order of `from`, and no two are adjacent at both ends.
pub fn Layout.links(self, offset: Offset) -> List<Block> {
  claim neighbors.are_links(result, @shape, @runs, offset)
  claim are_joined_by_start(result), stay_below(result, @size, @size)
  claim if @shape.wraps == Axes {} { are_joined(result) }

  cells = @bitmap_for_links(offset) else return neighbors.links(@shape, @runs, offset)
  inner = columns.links(@shape.with_wraps(Axes {}), cells, @runs, offset)
  crossing = neighbors.seam_links(@shape, @runs, offset)
  proof {
    links_split(self, offset)
    kinds_start_apart(self, offset, inner, crossing)
  }

  spec (left, right) = (inner, crossing)
  both = blocks.merge(inner, crossing)
  proof blocks.both_stay_below(both, left, right, @size, @size)
  both
}

// Plans a move to any other layout. A cell survives if both have its coordinates, so their boxes
// may differ.
pub fn Layout.plan_to(self, target: Layout) -> Plan {
  claim is_plan(result, self, target)

  if @shape == target.shape and (@is_dense() or target.is_dense()) {
    (before, after) = (@bitmap(), target.bitmap())
    moves = plan.between(before.cells(), after.cells())
    proof plans_by_bits(moves, self, before.cells(), target, after.cells())
    return moves
  }

  plan.new(@size, target.size, match_positions(@runs, target.runs))
}

// A new layout, and the plan that carries values to it from the layout that it was made from.
pub data Change { layout: Layout, plan: Plan }

// Masks for different boxes are most likely of different things, or have their axes swapped, and
// neither box is clearly the one for the result.
pub data DifferentShapes { first: Shape, second: Shape }

DifferentShapes is Shown {
  fn text(self) -> Text { "a mask of {@first} can't be combined with one of {@second}" }
}

// Grows the mask by another's cells.
pub fn Layout.union(self, other: Layout) -> Change fails DifferentShapes {
  claim fails == (@shape != other.shape)
  claim if succeeds { result.layout.shape == @shape }
  claim if succeeds { is_plan(result.plan, self, result.layout) }
  claim if succeeds {
    every point: Point {
      covers(result.layout.runs, point) == (covers(@runs, point) or covers(other.runs, point))
    }
  }

  @combine(other, :union)
}

// Keeps the cells that the other mask has too. To carry the other's arrays as well, use
// `other.plan_to(change.layout)`.
pub fn Layout.intersection(self, other: Layout) -> Change fails DifferentShapes {
  claim fails == (@shape != other.shape)
  claim if succeeds { result.layout.shape == @shape }
  claim if succeeds { is_plan(result.plan, self, result.layout) }
  claim if succeeds {
    every point: Point {
      covers(result.layout.runs, point) == (covers(@runs, point) and covers(other.runs, point))
    }
  }

  @combine(other, :intersection)
}

// Shrinks the mask by another's cells.
pub fn Layout.difference(self, other: Layout) -> Change fails DifferentShapes {
  claim fails == (@shape != other.shape)
  claim if succeeds { result.layout.shape == @shape }
  claim if succeeds { is_plan(result.plan, self, result.layout) }
  claim if succeeds {
    every point: Point {
      covers(result.layout.runs, point) == (covers(@runs, point) and not covers(other.runs, point))
    }
  }

  @combine(other, :difference)
}

// Adds each cell of the box that one of the offsets leads to from an active cell, across a seam or
// not.
pub fn Layout.grow(self, offsets: [Offset]) -> Change {
  claim result.layout.shape == @shape
  claim is_plan(result.plan, self, result.layout)
  claim every point: Point {
    covers(result.layout.runs, point) == is_grown(self, offsets, point)
  }

  steps = @steps_that_fit(offsets)
  if @quicker_smear(:any, steps_back(steps)) is some(growth) {
    before = @bitmap()
    proof grows_by_bits(self, before.cells(), steps, growth)
    return @change_by_bits(before.cells(), growth.apply(before.cells()))
  }

  @change_by_runs(@grown_runs(steps))
}

// Keeps only the cells from which every offset leads to an active cell. There are none outside the
// box, so a mask also shrinks from those edges that don't wrap.
pub fn Layout.shrink(self, offsets: [Offset]) -> Change {
  claim result.layout.shape == @shape
  claim is_plan(result.plan, self, result.layout)
  claim every point: Point {
    covers(result.layout.runs, point) == is_left(self, offsets, point)
  }

  steps = offsets.map(offset => seams.shortest(@shape, offset))
  if @plainly_vanishes(steps) { return @change_by_runs([]) }
  if @quicker_smear(:all, steps + [Offset {}]) is some(shrinkage) {
    before = @bitmap()
    proof shrinks_by_bits(self, before.cells(), steps, shrinkage)
    return @change_by_bits(before.cells(), shrinkage.apply(before.cells()))
  }

  @change_by_runs(@shrunk_runs(steps))
}

// Whether a plan pairs exactly the positions that are the same cell's in the two layouts.
pub spec fn is_plan(moves: Plan, before: Layout, after: Layout) -> Bool {
  moves.old_size == before.size and moves.new_size == after.size and every from: Size {
    every to: Size {
      pairs(moves.copies, from, to) == is_match(before.runs, after.runs, Offset {}, from, to)
    }
  }
}

// Says which of a plan's copies, if any, writes a cell's value. Cite it to prove what `carry` or
// `carry_into` leaves in that cell.
pub proof fn plan_leads_to_cell(moves: Plan, before: Layout, after: Layout, cell: Cell) {
  require is_plan(moves, before, after)
  claim if after.position(cell) is some(to) {
    if before.position(cell) is some(from) {
      pairs(moves.copies, from, to)
    } else {
      not is_written(moves.copies, to)
    }
  }

  if after.position(cell) is some(to) {
    prove every from: Size {
      pairs(moves.copies, from, to) == places(before.runs, point_of(cell), from)
    } by {
      match_by_points(before.runs, after.runs, Offset {}, point_of(cell), from, to)
    }

    prove every block in moves.copies {
      not block.to <= to < block.to + block.size
        or pairs(moves.copies, block.from + to - block.to, to)
    }
  }
}

// Whether a column leads from each cell to the one that a step of `offset` lands on if all that it
// sweeps are active, and otherwise nowhere.
pub spec fn has_links(column: [u32], layout: Layout, offset: Offset) -> Bool {
  column.size == layout.size and is_column_of(column, layout.shape, layout.runs, offset)
}

spec fn is_grown(layout: Layout, offsets: [Offset], point: Point) -> Bool {
  covers(layout.runs, point)
    or (in_box(layout.shape, point) and any offset in offsets {
      covers(layout.runs, home_of(layout.shape, stepped_back(point, offset)))
    })
}

spec fn is_left(layout: Layout, offsets: [Offset], point: Point) -> Bool {
  covers(layout.runs, point) and every offset in offsets {
    covers(layout.runs, home_of(layout.shape, stepped(point, offset)))
  }
}
