// Grows or shrinks a list of runs by many offsets, with a pass for each row of them.
//
// A stretch of offsets along x only moves the two ends of each run. That's done once for all the
// rows that have the same stretch, so a ball of radius 20 takes about 1,300 passes, and not 33,401.

part proofs/slabs

import ./geometry { Offset, Shape }
import ./meaning {
  Point, are_inside, are_ordered, covers, home_of, in_box, in_run, inside_by_cells, modulo, stepped,
  stepped_back,
}
import ./runs { Run }
import ./sets { Steps }

// Offsets that are next to each other along x. It's kept as a run so that `sets` can merge them,
// but it has no cells or positions.
type Stretch = Run

// Stands for each of its offsets, with any of the steps from `low` to `high` added to its x.
pub type Slab { low: Int, high: Int, offsets: List<Offset> }
  claim @low <= @high, @offsets.size > 0
  claim (@low == 0 and @high == 0) or every offset in @offsets { offset.x == 0 }

// Groups some steps, which may come in any order and more than once. The thinnest slab is first.
pub fn of(shape: Shape, steps: [Offset]) -> List<Slab> {
  proved require every step in steps { shape.spans(step) }
  claim fit(result, shape), stand_for(result, steps)

  stretches = stretches_of(shape, steps)
  sorted = stretches[..].sorted_by(kind_of)
  prove every stretch in sorted { stretches.has(stretch) }
  groups = sorted.chunks_by(kind_of)

  // Sorting and grouping lose no stretch, so the slabs have just the stretches' steps.
  prove every stretch in sorted {
    any group in groups { group.has(stretch) }
  }

  prove every step: Point {
    covers(stretches, step) == any group in groups { covers(group, step) }
  }

  slabs = groups.map(group => Slab(shape, group))
  prove every step: Point {
    every at in 0..groups.size { slabs[at].has(step) == covers(groups[at], step) }
  }

  slabs
}

// Joins the steps into as few stretches as can hold them. `_shape` is only for the proof.
fn stretches_of(_shape: Shape, steps: [Offset]) -> List<Stretch> {
  proved require every step in steps { _shape.spans(step) }
  claim every stretch in result { is_spanned(stretch, _shape) }
  claim every step: Point { covers(result, step) == has_step(steps, step) }

  sorted = steps.sorted_by(step => (step.z, step.y, step.x))
  stretches = sets.merge(sorted.map(step => Stretch { x: step.x, y: step.y, z: step.z, size: 1 }))

  // A stretch's first and last cells are both among the steps.
  prove every stretch in stretches { is_spanned(stretch, _shape) } by {
    first = Point { x: stretch.x, y: stretch.y, z: stretch.z }
    prove covers(stretches, first),
      covers(stretches, Point { ..first, x: first.x + stretch.size - 1 })
  }

  stretches
}

// Offsets with no neighbor along x all go in one slab, which needs no pass of its own.
fn kind_of(stretch: Stretch) -> (Int, Int) {
  (stretch.size, if stretch.size == 1 { 0 } else { stretch.x })
}

fn Slab.new(_shape: Shape, stretches: [Stretch]) -> Slab {
  proved require stretches.size > 0,
    every stretch in stretches {
      is_spanned(stretch, _shape) and kind_of(stretch) == kind_of(stretches[0])
    }

  claim result.fits(_shape), every step: Point { result.has(step) == covers(stretches, step) }

  (size, low) = kind_of(stretches[0])
  offsets = stretches.map(stretch => Offset { x: stretch.x - low, y: stretch.y, z: stretch.z })
  Slab { low, high: low + size - 1, offsets }
}

// About how many passes over the runs it takes to grow or shrink by the slabs.
pub fn count_passes(slabs: [Slab]) -> Int { slabs.sum(slab => slab.offsets.size + 1) }

pub Slab is Steps {
  spec fn fits(self, shape: Shape) -> Bool {
    -shape.width < @low and @high < shape.width and every offset in @offsets { shape.spans(offset) }
  }

  spec fn reaches(self, runs: [Run], shape: Shape, point: Point) -> Bool {
    any offset in @offsets {
      any along in @low..=@high { covers(runs, behind(shape, point, along, offset)) }
    }
  }

  fn reached(self, runs: [Run], shape: Shape) -> List<Run> {
    if @is_thin() { return sets.reached(runs, @offsets, shape) }
    longer = resized(runs, @low, @high, shape)
    prove every point: Point {
      every offset in @offsets {
        if in_box(shape, point) {
          covers(longer, home_of(shape, stepped_back(point, offset)))
            == any along in @low..=@high { covers(runs, behind(shape, point, along, offset)) }
        }
      }
    } by {
      if in_box(shape, point) { longer_runs_reach(self, runs, shape, point, offset) }
    }

    sets.reached(longer, @offsets, shape)
  }
}

fn Slab.is_thin(self) -> Bool { @low == 0 and @high == 0 }

// Returns the cells of the runs from which each of the slabs' steps leads to another of them.
pub fn leading_to(runs: [Run], slabs: [Slab], shape: Shape) -> List<Run> {
  proved require are_ordered(runs), are_inside(runs, shape), fit(slabs, shape)
  claim are_ordered(result)
  claim every point: Point {
    covers(result, point)
      == (covers(runs, point) and every slab in slabs { slab.keeps(runs, shape, point) })
  }

  var active = copy runs
  for slab in slabs {
    if active.is_empty() { break }
    active = slab.leading_to(active, runs, shape)
  }

  active
}

fn Slab.leading_to(self, take active: List<Run>, runs: [Run], shape: Shape) -> List<Run> {
  proved require are_ordered(runs), are_inside(runs, shape), @fits(shape)
  proved require are_ordered(active), are_inside(active, shape)
  claim are_ordered(result), are_inside(result, shape)
  claim every point: Point {
    covers(result, point) == (covers(old active, point) and @keeps(runs, shape, point))
  }

  if @is_thin() { return all_leading_to(active, runs, @offsets, shape) }
  shorter = resized(runs, -@low, -@high, shape)
  prove every point: Point {
    every offset in @offsets {
      if in_box(shape, point) {
        covers(shorter, home_of(shape, stepped(point, offset)))
          == every along in @low..=@high { covers(runs, ahead(shape, point, along, offset)) }
      }
    }
  } by {
    if in_box(shape, point) { shorter_runs_keep(self, runs, shape, point, offset) }
  }

  all_leading_to(active, shorter, @offsets, shape)
}

// Keeps the cells from which every step leads to one of the targets.
fn all_leading_to(
  take active: List<Run>,
  targets: [Run],
  steps: [Offset],
  shape: Shape,
) -> List<Run> {
  proved require are_ordered(active), are_inside(active, shape)
  proved require are_ordered(targets), are_inside(targets, shape)
  proved require every step in steps { shape.spans(step) }
  claim are_ordered(result), are_inside(result, shape)
  claim every point: Point {
    covers(result, point)
      == (covers(old active, point)
        and every step in steps { covers(targets, home_of(shape, stepped(point, step))) })
  }

  for step in steps {
    if active.is_empty() { break }
    active = sets.leading_to(active, targets, step, shape)
  }

  active
}

// Moves the start of each run along x by one step, and its end by another. A run goes on across a
// seam, so it has no start or end there.
fn resized(runs: [Run], start_step: Int, end_step: Int, shape: Shape) -> List<Run> {
  proved require are_ordered(runs), are_inside(runs, shape)
  proved require -shape.width < start_step < shape.width, -shape.width < end_step < shape.width
  claim are_ordered(result), are_inside(result, shape)
  claim every point: Point {
    covers(result, point)
      == (in_box(shape, point) and is_in_resized(runs, shape, start_step, end_step, point))
  }

  lines = if shape.wraps.x { unrolled(runs, shape)[..] } else { runs }
  found = sets.resized(lines, start_step, end_step, shape)

  // Unrolling adds no row, so all that's found is in the box.
  prove every line in lines { in_box(shape, Point { x: 0, y: line.y, z: line.z }) } by {
    prove covers(lines, Point { x: line.x, y: line.y, z: line.z })
  }

  proof inside_by_cells(found, shape)
  prove every point: Point {
    if in_box(shape, point) {
      covers(found, point) == is_in_resized(runs, shape, start_step, end_step, point)
    }
  } by {
    if in_box(shape, point) {
      ends_give_cells(lines, runs, shape, start_step, end_step, point)
    }
  }

  found
}

// Repeats each row on both sides of the box.
fn unrolled(runs: [Run], shape: Shape) -> List<Run> {
  proved require are_ordered(runs), are_inside(runs, shape), shape.wraps.x
  claim are_ordered(result)
  claim every point: Point {
    covers(result, point)
      == (-shape.width <= point.x < 2 * shape.width
        and covers(runs, home_along_x(shape, point, point.x)))
  }

  sets.union(sets.union(shifted(runs, -shape.width), runs), shifted(runs, shape.width))
}

fn shifted(runs: [Run], step: Int) -> List<Run> {
  proved require are_ordered(runs)
  claim are_ordered(result)
  claim every point: Point {
    covers(result, point) == covers(runs, Point { ..point, x: point.x - step })
  }

  runs.map(run => Run { ..run, x: run.x + step })
}
