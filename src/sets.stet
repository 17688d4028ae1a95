// Combines and moves lists of runs.

import ./geometry { Offset, Shape }
import ./meaning {
  Point, are_inside, are_ordered, are_parts, covers, home_of, in_box, in_run, precedes, precedes_by,
  stepped, stepped_back,
}
import ./runs { Run }
import ./seams

// Returns the cells that are in either list. The positions in the result mean nothing.
pub fn union(left: [Run], right: [Run]) -> List<Run> {
  proved require are_ordered(left), are_ordered(right)
  claim are_ordered(result)
  claim every point: Point {
    covers(result, point) == (covers(left, point) or covers(right, point))
  }

  if left.is_empty() { return copy right }
  var merged = List<Run>(), i: Size = 0, j: Size = 0
  while i < left.size or j < right.size {
    invariant i == left.size or can_add(merged, left[i])
    invariant j == right.size or can_add(merged, right[j])
    invariant every point: Point {
      covers(merged, point) == (covers(left[..i], point) or covers(right[..j], point))
    }

    if j == right.size or (i < left.size and left[i].starts_before(right[j])) {
      push_merged(edit merged, left[i])
      i += 1
    } else {
      push_merged(edit merged, right[j])
      j += 1
    }
  }

  merged
}

// Makes one of any runs that touch or overlap. They have to be sorted by their first cells.
pub fn merge(sorted: [Run]) -> List<Run> {
  proved require every j in 0..sorted.size {
    sorted[j].size > 0 and every i in 0..j { not sorted[j].starts_before(sorted[i]) }
  }

  claim are_ordered(result)
  claim every point: Point { covers(result, point) == covers(sorted, point) }

  var merged = List<Run>()
  for run in sorted { push_merged(edit merged, run) }
  merged
}

// Adds a run that doesn't start before the last one, and makes one of the two if they meet.
fn push_merged(edit merged: List<Run>, run: Run) {
  proved require are_ordered(merged), can_add(merged, run), run.size > 0
  claim are_ordered(merged), merged.size > 0
  claim merged[merged.size - 1].z == run.z,
    merged[merged.size - 1].y == run.y,
    merged[merged.size - 1].x <= run.x
  claim every point: Point {
    covers(merged, point) == (covers(old merged, point) or in_run(run, point))
  }

  if edit merged.last() is some(last) and last.shares_row(run) and run.x <= last.end() {
    last.size = max(last.end(), run.end()) - last.x
  } else {
    merged.push(run)
  }
}

// Whether a run doesn't start before the list's last one.
spec fn can_add(merged: [Run], run: Run) -> Bool {
  last = merged.last() else return true
  (last.z, last.y, last.x) <= (run.z, run.y, run.x)
}

// Returns the left list's cells from which a step of `offset` leads to a cell of the right one.
// They keep their positions.
pub fn intersection(left: [Run], right: [Run], offset: Offset = Offset {}) -> List<Run> {
  proved require are_ordered(left), are_ordered(right)
  claim are_ordered(result)
  claim are_parts(result, left)

  claim every point: Point {
    covers(result, point) == (covers(left, point) and covers(right, stepped(point, offset)))
  }

  var kept = List<Run>(), i: Size = 0, j: Size = 0
  while i < left.size and j < right.size {
    invariant every run in kept {
      (every a in i..left.size {
        every b in j..right.size { precedes(run, left[a]) or precedes_by(run, offset, right[b]) }
      })
    }

    invariant every point: Point {
      (covers(kept, point)
          or (covers(left[i..], point) and covers(right[j..], stepped(point, offset))))
        == (covers(left, point) and covers(right, stepped(point, offset)))
    }

    other = right[j].stepped_back(offset)
    if left[i].overlap(other) is some(both) { kept.push(both) }
    if left[i].ends_before(other) { i += 1 } else { j += 1 }
  }

  kept
}

// The same as `intersection`, for a step that comes in again if it leaves by a wrapping edge.
pub fn leading_to(left: [Run], right: [Run], offset: Offset, shape: Shape) -> List<Run> {
  proved require are_ordered(left), are_ordered(right), shape.spans(offset)
  proved require are_inside(left, shape), are_inside(right, shape)
  claim are_ordered(result), are_parts(result, left), are_inside(result, shape)
  claim every point: Point {
    covers(result, point)
      == (covers(left, point) and covers(right, home_of(shape, stepped(point, offset))))
  }

  if not seams.may_cross(shape, offset) { return intersection(left, right, offset) }
  intersection(left, turned(right, Offset { x: -offset.x, y: -offset.y, z: -offset.z }, shape))
}

// Returns the cells that are only in the left list, with the positions that they have there.
pub fn difference(left: [Run], right: [Run]) -> List<Run> {
  proved require are_ordered(left), are_ordered(right)
  claim are_ordered(result)
  claim every point: Point {
    covers(result, point) == (covers(left, point) and not covers(right, point))
  }

  var kept = List<Run>(), j: Size = 0
  for i, run in left {
    invariant every point: Point {
      covers(kept, point) == (covers(left[..i], point) and not covers(right, point))
    }

    var start = run.x
    while j < right.size {
      invariant j <= right.size, are_ordered(kept), run.x <= start <= run.x + run.size
      invariant every done in kept { ends_by(done, run, start - 1) }
      invariant every b in 0..j { ends_by(right[b], run, start) }
      invariant start == run.x
        or j == right.size
        or (right[j].z, right[j].y, right[j].x) > (run.z, run.y, start)
      invariant every point: Point {
        covers(kept, point)
          == ((covers(left[..i], point) or (in_run(run, point) and point.x < start))
            and not covers(right, point))
      }

      if run.overlap(right[j]) is some(hole) {
        if start < hole.x { kept.push(run.between(start, hole.x)) }
        start = hole.end()
      }

      if run.ends_before(right[j]) { break }
      j += 1
    }

    if start < run.end() { kept.push(run.between(start, run.end())) }
  }

  kept
}

// Whether a run ends no later than at x in another one's row.
spec fn ends_by(run: Run, other: Run, x: Int) -> Bool {
  run.z < other.z
    or (run.z == other.z and (run.y < other.y or (run.y == other.y and run.x + run.size <= x)))
}

// One offset, or a slab of them.
pub trait Steps {
  spec fits(self, shape: Shape) -> Bool

  // Whether one of the steps leads to a point from a cell of the runs.
  spec reaches(self, runs: [Run], shape: Shape, point: Point) -> Bool

  pure reached(self, runs: [Run], shape: Shape) -> List<Run>
    proved require are_ordered(runs), are_inside(runs, shape), @fits(shape)
    claim are_ordered(result)
    claim every point: Point {
      covers(result, point) == (in_box(shape, point) and @reaches(runs, shape, point))
    }
}

pub Offset is Steps {
  spec fn fits(self, shape: Shape) -> Bool { shape.spans(self) }

  spec fn reaches(self, runs: [Run], shape: Shape, point: Point) -> Bool {
    covers(runs, home_of(shape, stepped_back(point, self)))
  }

  fn reached(self, runs: [Run], shape: Shape) -> List<Run> { turned(runs, self, shape) }
}

// Returns the cells of the box that one of the steps leads to from a cell of the runs.
pub fn reached<S: Steps>(runs: [Run], margin: [S], shape: Shape) -> List<Run> {
  proved require are_ordered(runs), are_inside(runs, shape)
  proved require every steps in margin { steps.fits(shape) }
  claim terminates
  claim are_ordered(result)
  claim every point: Point {
    covers(result, point)
      == (in_box(shape, point) and any steps in margin { steps.reaches(runs, shape, point) })
  }

  // Adding one item's cells at a time would pass over all the earlier ones' again for each.
  if margin.size > 1 {
    half = margin.size / 2

    // allow(deep-input): each level halves the list, so there are at most 57.
    return union(reached(runs, margin[..half], shape), reached(runs, margin[half..], shape))
  }

  [steps] = margin else return []
  steps.reached(runs, shape)
}

// Moves every cell by `offset`. One that leaves by a wrapping edge comes in at the opposite one.
fn turned(runs: [Run], offset: Offset, shape: Shape) -> List<Run> {
  proved require are_ordered(runs), are_inside(runs, shape), shape.spans(offset)
  claim are_ordered(result)
  claim every point: Point {
    covers(result, point)
      == (in_box(shape, point) and covers(runs, home_of(shape, stepped_back(point, offset))))
  }

  if not seams.may_cross(shape, offset) { return moved(runs, offset, shape) }

  // Few runs cross a seam, so they're merged with each other first.
  var crossed = List<Run>()
  aliases = seams.aliases(shape, offset)
  for at, alias in aliases {
    invariant every point: Point {
      covers(crossed, point)
        == (in_box(shape, point)
          and any done in aliases[..at] { covers(runs, stepped_back(point, done)) })
    }

    crossed = union(crossed, moved(runs, alias, shape))
  }

  prove every point: Point {
    if in_box(shape, point) {
      covers(runs, home_of(shape, stepped_back(point, offset)))
        == (covers(runs, stepped_back(point, offset)) or covers(crossed, point))
    }
  } by {
    seams.alias_leads_home(
      shape,
      aliases,
      offset,
      home_of(shape, stepped_back(point, offset)),
      point,
    )
  }

  union(moved(runs, offset, shape), crossed)
}

// Moves the start of each run along x by one step, and its end by another. It drops what's then
// empty or outside the box's rows, and makes one of any runs that meet.
pub fn resized(runs: [Run], start_step: Int, end_step: Int, shape: Shape) -> List<Run> {
  proved require are_ordered(runs)
  claim are_ordered(result)
  claim every point: Point {
    covers(result, point)
      == (0 <= point.x < shape.width
        and any run in runs { is_between_ends(run, start_step, end_step, point) })
  }

  var merged = List<Run>()
  for run in runs {
    (start, end) = (max(run.x + start_step, 0), min(run.end() + end_step, shape.width))
    if start < end {
      push_merged(edit merged, Run { ..run, x: start, size: end - start })
    }
  }

  merged
}

pub spec fn is_between_ends(run: Run, start_step: Int, end_step: Int, point: Point) -> Bool {
  point.z == run.z
    and point.y == run.y
    and run.x + start_step <= point.x < run.x + run.size + end_step
}

// Moves every cell by `offset`, and drops those that leave the box.
fn moved(runs: [Run], offset: Offset, shape: Shape) -> List<Run> {
  proved require are_ordered(runs)
  claim are_ordered(result), are_inside(result, shape)
  claim every point: Point {
    covers(result, point) == (in_box(shape, point) and covers(runs, stepped_back(point, offset)))
  }

  runs.filter_map(run => {
    (x, y, z) = (run.x + offset.x, run.y + offset.y, run.z + offset.z)
    if not (0 <= y < shape.height and 0 <= z < shape.depth) { return none }
    Run { ..run, x, y, z }.overlap(Run { x: 0, y, z, size: shape.width, position: 0 })
  })
}
