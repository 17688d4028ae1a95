// How a box's points and runs lie in an array of the whole box, for claims. None of this is
// compiled, and it calls none of the code that it describes.

import ./bits { bit, rank, rank_across }
import ./geometry { Cell, Shape }
import ./meaning {
  Point, are_inside, are_numbered, are_ordered, covers, in_box, in_run, index_in, is_inside,
  point_of,
}
import ./runs { Run }

pub spec fn volume(shape: Shape) -> Int { shape.width * shape.height * shape.depth }

pub spec fn index_of(shape: Shape, point: Point) -> Int {
  index_in(shape, point.x, point.y, point.z)
}

pub spec fn start_of(shape: Shape, run: Run) -> Int { index_in(shape, run.x, run.y, run.z) }

// The cell at an index. Any other number gives the first cell.
pub spec fn cell_at(shape: Shape, index: Int) -> Cell {
  opaque

  if not 0 <= index < volume(shape) { return Cell { x: 0, y: 0 } }
  row = index / shape.width
  prove row < shape.height * shape.depth
  Cell { x: index % shape.width, y: row % shape.height, z: row / shape.height }
}

// Whether a point is in the box, and its bit is set.
pub spec fn is_set(shape: Shape, words: [u64], point: Point) -> Bool {
  in_box(shape, point) and bit(words, index_of(shape, point))
}

// Whether some run has the cell at an index.
pub spec fn covers_index(shape: Shape, runs: [Run], index: Int) -> Bool {
  any run in runs {
    start_of(shape, run) <= index < start_of(shape, run) + run.size
  }
}

// Whether the runs are those of a layout, and the words have just their cells.
pub spec fn mirrors(shape: Shape, words: [u64], runs: [Run], size: Int) -> Bool {
  are_ordered(runs)
    and are_inside(runs, shape)
    and are_numbered(runs, size)
    and has_cells(shape, words, runs)
}

pub spec fn has_cells(shape: Shape, words: [u64], runs: [Run]) -> Bool {
  opaque

  every index in 0..volume(shape) { bit(words, index) == covers_index(shape, runs, index) }
}

// Each index is that of a point of the box.
pub proof fn cell_leads_back(shape: Shape, index: Int) {
  require 0 <= index < volume(shape)
  claim in_box(shape, point_of(cell_at(shape, index)))
  claim index_of(shape, point_of(cell_at(shape, index))) == index
}

// Each point of the box has an index of its own.
pub proof fn index_leads_back(shape: Shape, point: Point) {
  claim if in_box(shape, point) {
    0 <= index_of(shape, point) < volume(shape)
      and point_of(cell_at(shape, index_of(shape, point))) == point
  }
}

// A run's cells are next to each other in the array, and no other cell is among them.
pub proof fn run_by_index(shape: Shape, run: Run, point: Point) {
  require is_inside(run, shape), in_box(shape, point)
  claim in_run(run, point)
    == (start_of(shape, run) <= index_of(shape, point) < start_of(shape, run) + run.size)
}

// Each run ends in the array before any later one starts.
pub proof fn starts_rise(shape: Shape, runs: [Run]) {
  require are_ordered(runs), are_inside(runs, shape)
  claim every j in 0..runs.size {
    every i in 0..j {
      start_of(shape, runs[i]) + runs[i].size <= start_of(shape, runs[j])
    }
  }
}

pub proof fn run_fits(shape: Shape, run: Run) {
  require is_inside(run, shape)
  claim 0 <= start_of(shape, run), start_of(shape, run) + run.size <= volume(shape)
}

pub proof fn covers_by_bit(shape: Shape, words: [u64], runs: [Run], point: Point) {
  require are_inside(runs, shape), has_cells(shape, words, runs)
  claim covers(runs, point) == is_set(shape, words, point)

  index_leads_back(shape, point)
}

// A cell's position is the number of bits that are set before its own.
pub proof fn places_by_rank(shape: Shape, words: [u64], runs: [Run], size: Int, point: Point) {
  require mirrors(shape, words, runs, size)
  claim covers(runs, point) == is_set(shape, words, point)
  claim every i, run in runs {
    not in_run(run, point)
      or run.position + (point.x - run.x) == rank(words, index_of(shape, point))
  } by {
    run_has_ranks(shape, words, runs, size, i, point.x - run.x)
  }

  covers_by_bit(shape, words, runs, point)
}

pub proof fn size_is_rank(shape: Shape, words: [u64], runs: [Run], size: Int) {
  require mirrors(shape, words, runs, size)
  claim size == rank(words, volume(shape))

  gap_is_clear(shape, words, runs, runs.size)
  if runs.size > 0 {
    run_has_ranks(shape, words, runs, size, runs.size - 1, runs[runs.size - 1].size)
  }
}

pub proof fn run_has_ranks(
  shape: Shape,
  words: [u64],
  runs: [Run],
  size: Int,
  at: Int,
  along: Int,
) {
  require mirrors(shape, words, runs, size), 0 <= at < runs.size
  decreases at
  claim if 0 <= along <= runs[at].size {
    rank(words, start_of(shape, runs[at]) + along) == runs[at].position + along
  }

  if not 0 <= along <= runs[at].size { return }
  if at > 0 {
    run_has_ranks(shape, words, runs, size, at - 1, runs[at - 1].size)
  }

  gap_is_clear(shape, words, runs, at)
  start = start_of(shape, runs[at])

  rank_across(words, start, start + along)
}

// No bit is set between a run and the one before it, or after the last.
proof fn gap_is_clear(shape: Shape, words: [u64], runs: [Run], at: Int) {
  require are_ordered(runs), are_inside(runs, shape), has_cells(shape, words, runs)
  require 0 <= at <= runs.size
  claim rank(words, if at == runs.size { volume(shape) } else { start_of(shape, runs[at]) })
    == if at == 0 {
      0
    } else {
      rank(words, start_of(shape, runs[at - 1]) + runs[at - 1].size)
    }

  starts_rise(shape, runs)
  if at > 0 { run_fits(shape, runs[at - 1]) }
  low = if at == 0 { 0 } else { start_of(shape, runs[at - 1]) + runs[at - 1].size }
  high = if at == runs.size { volume(shape) } else { start_of(shape, runs[at]) }

  // No run has a cell in the gap, so the rank is the same at both of its ends.
  prove every index in low..high { not bit(words, index) }
}
