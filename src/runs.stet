// Sets of cells, kept as runs along each row.
//
// The type alone promises nothing, since a caller can write any Run, and slabs.stet uses one for a
// stretch of offsets. So a function that needs more of a list says so by `are_ordered`: the runs
// are in reading order (by z, then y, then x), none is empty, and two in one row have a gap between
// them. A layout's runs are always like that, and loading.stet makes a caller's so.

import ./geometry { Cell, Offset, Shape }
import ./meaning { are_inside, are_ordered, covers, in_box, point_of }

// The `size` cells that start at (x, y, z) and go along x. In a layout, their packed positions
// count up from `position`. In one of your own, leave that out, and z too in two dimensions. Its
// size may then be any number, which `Layout.from_runs` checks.
pub data Run { x: Int, y: Int, z: Int = 0, size: Int, position: Size = 0 }

// The x just past the run's last cell.
pub fn Run.end(self) -> Int { @x + @size }

// Returns the run's cell that's `along` steps from its first.
pub fn Run.cell(self, along: Int) -> Cell {
  require 0 <= along < @size

  Cell { x: @x + along, y: @y, z: @z }
}

// Asks about each cell of the box once, in reading order. The runs' positions are left at 0.
pub fn scan<E>(shape: Shape, is_active: fn(Cell) -> Bool fails E) -> List<Run> fails E {
  claim if succeeds { are_ordered(result) and are_inside(result, shape) }
  claim if succeeds {
    every cell: Cell { not shape.has(cell) or is_active(cell) succeeds }
  }

  claim if succeeds {
    every cell: Cell {
      covers(result, point_of(cell)) == (in_box(shape, point_of(cell)) and is_active(cell))
    }
  }

  var runs = List<Run>()
  for z in 0..shape.depth {
    invariant are_ordered(runs), are_inside(runs, shape), every run in runs { run.z < z }
    invariant every cell: Cell {
      not (shape.has(cell) and cell.z < z) or is_active(cell) succeeds
    }

    invariant every cell: Cell {
      covers(runs, point_of(cell))
        == (in_box(shape, point_of(cell)) and cell.z < z and is_active(cell))
    }

    for y in 0..shape.height {
      invariant are_ordered(runs), are_inside(runs, shape)
      invariant every run in runs { run.z < z or (run.z == z and run.y < y) }
      invariant every cell: Cell {
        not (shape.has(cell) and (cell.z, cell.y) < (z, y)) or is_active(cell) succeeds
      }

      invariant every cell: Cell {
        covers(runs, point_of(cell))
          == (in_box(shape, point_of(cell)) and (cell.z, cell.y) < (z, y) and is_active(cell))
      }

      var start: Size = 0
      for x in 0..shape.width {
        invariant are_ordered(runs), are_inside(runs, shape), start <= x
        invariant every cell: Cell {
          not (shape.has(cell) and (cell.z, cell.y, cell.x) < (z, y, x)) or is_active(cell) succeeds
        }

        invariant every cell: Cell {
          if cell.z == z and cell.y == y and start <= cell.x < x { is_active(cell) }
        }

        invariant every cell: Cell {
          covers(runs, point_of(cell))
            == (in_box(shape, point_of(cell))
              and (cell.z, cell.y, cell.x) < (z, y, start)
              and is_active(cell))
        }

        invariant every run in runs {
          run.z < z or (run.z == z and (run.y < y or (run.y == y and run.x + run.size < start)))
        }

        if is_active(Cell { x, y, z }) { continue }
        if start < x {
          runs.push(Run { x: start, y, z, size: x - start, position: 0 })
        }

        start = x + 1
      }

      if start < shape.width {
        runs.push(Run { x: start, y, z, size: shape.width - start, position: 0 })
      }
    }
  }

  runs
}

// ## For the package itself
// Callers can reach these too, so they keep their names and their answers.

pub fn Run.shares_row(self, other: Run) -> Bool { @z == other.z and @y == other.y }

pub fn Run.starts_before(self, other: Run) -> Bool { (@z, @y, @x) < (other.z, other.y, other.x) }

// Whether a run's last cell comes before another's last cell. Of two runs that are being compared,
// the one that ends first can't overlap anything later in the other's list.
pub fn Run.ends_before(self, other: Run) -> Bool {
  (@z, @y, @end()) < (other.z, other.y, other.end())
}

// Returns the part of a run from x = start up to x = end. Its cells keep their positions.
pub fn Run.between(self, start: Int, end: Int) -> Run {
  require @x <= start < end <= @end()

  Run { ..self, x: start, size: end - start, position: @position + (start - @x) }
}

// Returns the part of this run that the other one covers too.
pub fn Run.overlap(self, other: Run) -> Run? {
  start = max(@x, other.x)
  end = min(@end(), other.end())
  if @shares_row(other) and start < end { @between(start, end) } else { none }
}

// Returns the run from whose cells a step of `offset` leads to this one's.
pub fn Run.stepped_back(self, offset: Offset) -> Run {
  Run { ..self, x: @x - offset.x, y: @y - offset.y, z: @z - offset.z }
}
