// Why resizing runs, and then moving them, is the same as taking each of a slab's steps.

part of slabs

// Whether a step is one of those that the slab stands for.
spec fn Slab.has(self, step: Point) -> Bool {
  any offset in @offsets {
    step.y == offset.y and step.z == offset.z and @low <= step.x - offset.x <= @high
  }
}

spec fn has_step(steps: [Offset], step: Point) -> Bool {
  any listed in steps {
    listed.x == step.x and listed.y == step.y and listed.z == step.z
  }
}

// Whether the slabs stand for exactly these steps.
pub spec fn stand_for(slabs: [Slab], steps: [Offset]) -> Bool {
  opaque

  every step: Point {
    has_step(steps, step) == any slab in slabs { slab.has(step) }
  }
}

pub spec fn fit(slabs: [Slab], shape: Shape) -> Bool {
  every slab in slabs { slab.fits(shape) }
}

// Where a point lands after a step along x, and then an offset, or after going back by both.
spec fn ahead(shape: Shape, point: Point, along: Int, offset: Offset) -> Point {
  home_of(shape, stepped(Point { ..point, x: point.x + along }, offset))
}

spec fn behind(shape: Shape, point: Point, along: Int, offset: Offset) -> Point {
  home_of(shape, stepped_back(Point { ..point, x: point.x - along }, offset))
}

// Whether each of a slab's steps leads from a point to a cell of the runs.
pub spec fn Slab.keeps(self, runs: [Run], shape: Shape, point: Point) -> Bool {
  every offset in @offsets {
    every along in @low..=@high { covers(runs, ahead(shape, point, along, offset)) }
  }
}

// The point of this one's row that stands for any x.
spec fn home_along_x(shape: Shape, point: Point, x: Int) -> Point {
  Point { ..point, x: if shape.wraps.x { modulo(x, shape.width) } else { x } }
}

// A run that gets longer has a point if it had any of those that slide onto it, and one that gets
// shorter if it had them all.
spec fn is_in_resized(
  runs: [Run],
  shape: Shape,
  start_step: Int,
  end_step: Int,
  point: Point,
) -> Bool {
  if start_step <= end_step {
    any step in start_step..=end_step { covers(runs, home_along_x(shape, point, point.x - step)) }
  } else {
    every step in end_step..=start_step { covers(runs, home_along_x(shape, point, point.x - step)) }
  }
}

// `lines` are the runs themselves, or if the box wraps along x, their unrolled rows.
proof fn ends_give_cells(
  lines: [Run],
  runs: [Run],
  shape: Shape,
  start_step: Int,
  end_step: Int,
  point: Point,
) {
  require are_ordered(lines)
  require every step in min(start_step, end_step)..=max(start_step, end_step) {
    covers(lines, Point { ..point, x: point.x - step })
      == covers(runs, home_along_x(shape, point, point.x - step))
  }

  claim (any line in lines { sets.is_between_ends(line, start_step, end_step, point) })
    == is_in_resized(runs, shape, start_step, end_step, point)

  if start_step <= end_step {
    prove every line in lines {
      if sets.is_between_ends(line, start_step, end_step, point) {
        is_in_resized(runs, shape, start_step, end_step, point)
      }
    } by {
      step = max(start_step, point.x - (line.x + line.size - 1))
      prove in_run(line, Point { ..point, x: point.x - step })
      prove covers(runs, home_along_x(shape, point, point.x - step))
    }
  } else if is_in_resized(runs, shape, start_step, end_step, point) {
    // The line that has the first of those cells has them all, as none has the cell past its end.
    first = Point { ..point, x: point.x - start_step }
    prove covers(runs, home_along_x(shape, point, point.x - start_step)), covers(lines, first)
    prove every line in lines {
      if in_run(line, first) { sets.is_between_ends(line, start_step, end_step, point) }
    } by {
      step = point.x - (line.x + line.size)
      prove not covers(lines, Point { ..point, x: point.x - step })
      prove if end_step <= step { covers(runs, home_along_x(shape, point, point.x - step)) }
    }
  }
}

// A step along x and an offset along y and z can be taken one after the other.
proof fn longer_runs_reach(slab: Slab, runs: [Run], shape: Shape, point: Point, offset: Offset) {
  spec middle = home_of(shape, stepped_back(point, offset))

  require are_inside(runs, shape), in_box(shape, point), offset.x == 0

  claim (in_box(shape, middle) and is_in_resized(runs, shape, slab.low, slab.high, middle))
    == any along in slab.low..=slab.high { covers(runs, behind(shape, point, along, offset)) }
}

proof fn shorter_runs_keep(slab: Slab, runs: [Run], shape: Shape, point: Point, offset: Offset) {
  spec middle = home_of(shape, stepped(point, offset))

  require are_inside(runs, shape), in_box(shape, point), offset.x == 0

  claim (in_box(shape, middle) and is_in_resized(runs, shape, -slab.low, -slab.high, middle))
    == every along in slab.low..=slab.high { covers(runs, ahead(shape, point, along, offset)) }

  prove every along in slab.low..=slab.high {
    home_along_x(shape, middle, middle.x - (-along)) == ahead(shape, point, along, offset)
  }
}

// Slabs reach, and keep, just what the steps that they stand for do.
pub proof fn act_as_steps(slabs: [Slab], steps: [Offset], runs: [Run], shape: Shape, point: Point) {
  require stand_for(slabs, steps)
  claim (any slab in slabs { slab.reaches(runs, shape, point) })
    == any step in steps { covers(runs, home_of(shape, stepped_back(point, step))) }
  claim (every slab in slabs { slab.keeps(runs, shape, point) })
    == every step in steps { covers(runs, home_of(shape, stepped(point, step))) }

  unfold stand_for(slabs, steps)
  prove every step in steps {
    any slab in slabs {
      any offset in slab.offsets {
        slab.low <= step.x - offset.x <= slab.high
          and behind(shape, point, step.x - offset.x, offset)
            == home_of(shape, stepped_back(point, step))
          and ahead(shape, point, step.x - offset.x, offset) == home_of(shape, stepped(point, step))
      }
    }
  } by {
    prove has_step(steps, Point { x: step.x, y: step.y, z: step.z })
  }

  prove every slab in slabs {
    every offset in slab.offsets {
      every along in slab.low..=slab.high {
        any step in steps {
          behind(shape, point, along, offset) == home_of(shape, stepped_back(point, step))
            and ahead(shape, point, along, offset) == home_of(shape, stepped(point, step))
        }
      }
    }
  } by {
    step = Point { x: offset.x + along, y: offset.y, z: offset.z }
    prove slab.has(step), has_step(steps, step)
  }
}

// Whether a stretch of steps starts and ends within what the box spans.
spec fn is_spanned(stretch: Stretch, shape: Shape) -> Bool {
  stretch.size > 0
    and -shape.width < stretch.x
    and stretch.x + stretch.size <= shape.width
    and -shape.height < stretch.y < shape.height
    and -shape.depth < stretch.z < shape.depth
}
