// Combines lists of runs, in one pass over each.

import ./geometry { Offset, Shape }
import ./runs { Run }

// Returns the cells that are in either list. The positions in the result mean nothing.
pub fn union(left: [Run], right: [Run]) -> List<Run> {
  var merged = List<Run>(), i: Size = 0, j: Size = 0
  while i < left.size or j < right.size {
    if j == right.size or (i < left.size and left[i].starts_before(right[j])) {
      push_merged(edit merged, left[i])
      i += 1
    } else {
      push_merged(edit merged, right[j])
      j += 1
    }
  }

  merged
}

// Adds a run that doesn't start before the last one, and makes one of the two if they meet.
fn push_merged(edit merged: List<Run>, run: Run) {
  if edit merged.last() is some(last) and last.shares_row(run) and run.x <= last.end() {
    last.size = max(last.end(), run.end()) - last.x
  } else {
    merged.push(run)
  }
}

// Returns the left list's cells from which a step of `offset` leads to a cell of the right one.
// They keep their positions.
pub fn intersection(left: [Run], right: [Run], offset: Offset = Offset {}) -> List<Run> {
  var kept = List<Run>(), i: Size = 0, j: Size = 0
  while i < left.size and j < right.size {
    other = right[j].stepped_back(offset)
    if left[i].overlap(other) is some(both) { kept.push(both) }
    if left[i].ends_before(other) { i += 1 } else { j += 1 }
  }

  kept
}

// Returns the cells that are only in the left list, with the positions that they have there.
pub fn difference(left: [Run], right: [Run]) -> List<Run> {
  var kept = List<Run>(), j: Size = 0
  for run in left {
    var start = run.x
    while j < right.size {
      if run.overlap(right[j]) is some(hole) {
        if start < hole.x { kept.push(run.between(start, hole.x)) }
        start = hole.end()
      }

      if run.ends_before(right[j]) { break }
      j += 1
    }

    if start < run.end() { kept.push(run.between(start, run.end())) }
  }

  kept
}

// Moves every cell by `offset`, and drops those that leave the box.
pub fn moved(runs: [Run], offset: Offset, shape: Shape) -> List<Run> {
  runs.filter_map(run => {
    (x, y, z) = (run.x + offset.x, run.y + offset.y, run.z + offset.z)
    if not (0 <= y < shape.height and 0 <= z < shape.depth) { return none }
    Run { ..run, x, y, z }.overlap(Run { x: 0, y, z, size: shape.width, position: 0 })
  })
}
