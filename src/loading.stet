// Checks a caller's list of runs, and turns it into the ordered runs that the package works on.

import ./geometry { Cell, Shape }
import ./runs { Run }
import ./sets

// The run is as the caller gave it.
pub data BadRun { run: Run, shape: Shape }

BadRun is Shown {
  fn text(self) -> Text {
    Run { x, y, z, size, .. } = @run
    first = if @shape.depth == 1 and z == 0 { "({x}, {y})" } else { "({x}, {y}, {z})" }
    fault = if size < 1 { "needs a length of at least 1" } else { "leaves the box" }
    "a grid of {@shape} can't have the run {first} for {size}: it {fault}"
  }
}

// Returns the cells that the listed runs reach. The positions in the result mean nothing.
pub fn ordered_runs(shape: Shape, listed: [Run]) -> List<Run> fails BadRun {
  var pieces = List<Run>()
  pieces.reserve_exact(listed.size)
  for run in listed {
    first = first_cell(shape, run) else fail BadRun { run, shape }
    push_pieces(edit pieces, shape, first, run.size)
  }

  pieces.sort_by_int(piece => shape.index(piece.cell(0)))
  sets.merge(pieces)
}

// Brings a run's first cell home. Returns none if the run has no cells, or leaves the box.
fn first_cell(shape: Shape, run: Run) -> Cell? {
  first = try shape.home(Cell { x: run.x, y: run.y, z: run.z })
  if run.size >= 1 and (shape.wraps.x or first.x + run.size <= shape.width) { first } else { none }
}

// Adds a run as far as the end of its row, and any rest of it from the start of that row.
fn push_pieces(edit pieces: List<Run>, shape: Shape, first: Cell, size: Size) {
  // A second lap would only reach the same cells again.
  end = first.x + min(size, shape.width)
  Cell { x, y, z } = first
  pieces.push(Run { x, y, z, size: min(end, shape.width) - x })
  if end > shape.width { pieces.push(Run { x: 0, y, z, size: end - shape.width }) }
}
