// Checks a caller's list of runs, and turns it into the ordered runs that the package works on.

import ./geometry { Cell, Shape }
import ./meaning {
  Point, are_inside, are_ordered, covers, in_box, inside_by_cells, is_allowed, is_first_refused,
  is_inside, point_of, reaches, step_along,
}
import ./runs { Run }
import ./seams { remainders_agree }
import ./sets

// The run is as the caller gave it.
pub data BadRun { run: Run, shape: Shape }

BadRun is Shown {
  fn text(self) -> Text {
    Run { x, y, z, size, .. } = @run
    first = if @shape.depth == 1 and z == 0 { "({x}, {y})" } else { "({x}, {y}, {z})" }
    fault = if size < 1 { "needs a length of at least 1" } else { "leaves the box" }
    "a grid of {@shape} can't have the run {first} for {size}: it {fault}"
  }
}

// Returns the cells that the listed runs reach. The positions in the result mean nothing.
pub fn ordered_runs(shape: Shape, listed: [Run]) -> List<Run> fails BadRun {
  claim succeeds == every run in listed { is_allowed(shape, run) }
  claim if fails BadRun(bad) {
    bad.shape == shape and is_first_refused(shape, listed, bad.run)
  }

  claim if succeeds { are_ordered(result) and are_inside(result, shape) }
  claim if succeeds {
    every point: Point {
      covers(result, point) == any run in listed { reaches(shape, run, point) }
    }
  }

  var pieces = List<Run>()
  pieces.reserve_exact(listed.size)
  for at, run in listed {
    // The pieces have just the cells that the runs so far reach.
    invariant every point: Point {
      covers(pieces, point) == any i in 0..at { reaches(shape, listed[i], point) }
    }

    first = first_cell(shape, run) else fail BadRun { run, shape }
    proof reaches_two_stretches(shape, run, first)
    push_pieces(edit pieces, shape, first, run.size)
  }

  in_order(shape, pieces)
}

// Brings a run's first cell home. Returns none if the run has no cells, or leaves the box.
fn first_cell(shape: Shape, run: Run) -> Cell? {
  claim never panics
  claim (result is not none) == is_allowed(shape, run)
  claim if result is some(first) {
    point_of(first) == step_along(shape, run, 0) and shape.has(first)
  }

  first = try shape.home(Cell { x: run.x, y: run.y, z: run.z })
  if run.size >= 1 and (shape.wraps.x or run.size <= shape.width - first.x) { first } else { none }
}

// Adds a run as far as the end of its row, and any rest of it from the start of that row.
fn push_pieces(edit pieces: List<Run>, shape: Shape, first: Cell, size: Int) {
  proved require are_pieces(pieces, shape), shape.has(first), size >= 1
  claim are_pieces(pieces, shape)
  claim every point: Point {
    covers(pieces, point)
      == (covers(old pieces, point) or is_in_stretches(shape, first, size, point))
  }

  // A second lap would only reach the same cells again.
  end = first.x + min(size, shape.width)
  Cell { x, y, z } = first
  pieces.push(Run { x, y, z, size: min(end, shape.width) - x })
  if end > shape.width { pieces.push(Run { x: 0, y, z, size: end - shape.width }) }
}

// Sorts the pieces, and makes one of any that touch or overlap.
fn in_order(shape: Shape, take pieces: List<Run>) -> List<Run> {
  proved require are_pieces(pieces, shape)
  claim are_ordered(result), are_inside(result, shape)
  claim every point: Point { covers(result, point) == covers(old pieces, point) }

  pieces.sort_by_int(piece => shape.index(piece.cell(0)))
  merged = sets.merge(pieces)
  proof inside_by_cells(merged, shape)
  merged
}

spec fn are_pieces(pieces: [Run], shape: Shape) -> Bool {
  every piece in pieces { piece.size > 0 and is_inside(piece, shape) }
}

// Whether a point is in the stretch of a row that starts at `first`, or in that stretch a lap back.
spec fn is_in_stretches(shape: Shape, first: Cell, size: Int, point: Point) -> Bool {
  in_box(shape, point)
    and point.z == first.z
    and point.y == first.y
    and (first.x <= point.x < first.x + size or point.x + shape.width < first.x + size)
}

proof fn reaches_two_stretches(shape: Shape, run: Run, first: Cell) {
  require is_allowed(shape, run), point_of(first) == step_along(shape, run, 0)
  claim every point: Point {
    reaches(shape, run, point) == is_in_stretches(shape, first, run.size, point)
  } by {
    // This is how far the run goes before it first comes to the point's x.
    along = if point.x >= first.x { point.x - first.x } else { point.x + shape.width - first.x }
    remainders_agree(run.x, first.x, along, shape.width)
  }
}
