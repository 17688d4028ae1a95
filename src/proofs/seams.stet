// Why the plain steps land on, and sweep, the same cells as a step in a box that wraps.

part of seams

pub spec fn are_aliases(aliases: [Offset], shape: Shape, offset: Offset) -> Bool {
  every alias: Offset { aliases.has(alias) == is_alias(shape, offset, alias) }
}

// Whether each two offsets are so far apart that they can't both stay in the box.
pub spec fn are_laps_apart(offsets: [Offset], shape: Shape) -> Bool {
  every j in 0..offsets.size {
    every i in 0..j { is_a_lap_from(shape, offsets[i], offsets[j]) }
  }
}

pub spec fn is_a_lap_from(shape: Shape, a: Offset, b: Offset) -> Bool {
  not (-shape.width < a.x - b.x < shape.width
    and -shape.height < a.y - b.y < shape.height
    and -shape.depth < a.z - b.z < shape.depth)
}

spec fn is_alias(shape: Shape, offset: Offset, alias: Offset) -> Bool {
  alias != offset
    and is_way(alias.x, offset.x, shape.width, shape.wraps.x)
    and is_way(alias.y, offset.y, shape.height, shape.wraps.y)
    and is_way(alias.z, offset.z, shape.depth, shape.wraps.z)
}

spec fn is_way(way: Int, step: Int, side: Int, wraps: Bool) -> Bool {
  way == step or way == way_back(step, side, wraps)
}

// The step that goes the other way round, or the same one if there's no other.
pub spec fn way_back(step: Int, side: Int, wraps: Bool) -> Int {
  if not wraps or step == 0 { step } else if step > 0 { step - side } else { step + side }
}

// Whether an offset is shorter than each side that wraps.
pub spec fn is_under_a_lap(shape: Shape, offset: Offset) -> Bool {
  (not shape.wraps.x or -shape.width < offset.x < shape.width)
    and (not shape.wraps.y or -shape.height < offset.y < shape.height)
    and (not shape.wraps.z or -shape.depth < offset.z < shape.depth)
}

// Whether a point is no further from a seam than the offset is long, along that seam's axis.
pub spec fn is_within_reach(shape: Shape, point: Point, offset: Offset) -> Bool {
  (shape.wraps.x and is_near_an_end(point.x, shape.width, offset.x))
    or (shape.wraps.y and is_near_an_end(point.y, shape.height, offset.y))
    or (shape.wraps.z and is_near_an_end(point.z, shape.depth, offset.z))
}

spec fn is_near_an_end(at: Int, side: Int, step: Int) -> Bool {
  at < max(step, -step) or at >= side - max(step, -step)
}

spec fn point_at(offset: Offset) -> Point { Point { x: offset.x, y: offset.y, z: offset.z } }

// Two numbers with the same remainder still have the same when they're added to a third, or taken
// from it.
pub proof fn remainders_agree(a: Int, b: Int, other: Int, side: Int) {
  require side > 0
  claim if modulo(a, side) == modulo(b, side) {
    modulo(other + a, side) == modulo(other + b, side)
      and modulo(other - a, side) == modulo(other - b, side)
  }

  laps = a.floor_div(side) - b.floor_div(side)
  laps_change_nothing(other + b, laps, side)
  laps_change_nothing(other - a, laps, side)
}

proof fn laps_change_nothing(value: Int, laps: Int, side: Int) {
  require side > 0
  claim modulo(value + laps * side, side) == modulo(value, side)
}

// The same goes for two points with the same home.
pub proof fn sums_agree(shape: Shape, a: Point, b: Point, other: Point) {
  require home_of(shape, a) == home_of(shape, b)
  claim home_of(shape, Point { x: other.x + a.x, y: other.y + a.y, z: other.z + a.z })
    == home_of(shape, Point { x: other.x + b.x, y: other.y + b.y, z: other.z + b.z })
  claim home_of(shape, Point { x: other.x - a.x, y: other.y - a.y, z: other.z - a.z })
    == home_of(shape, Point { x: other.x - b.x, y: other.y - b.y, z: other.z - b.z })

  remainders_agree(a.x, b.x, other.x, shape.width)
  remainders_agree(a.y, b.y, other.y, shape.height)
  remainders_agree(a.z, b.z, other.z, shape.depth)
}

// An alias leads from one cell of the box to another exactly if the step crosses a seam to get
// there.
pub proof fn alias_leads_home(
  shape: Shape,
  aliases: [Offset],
  step: Offset,
  from: Point,
  to: Point,
) {
  spec crosses = stepped(from, step) != to

  require shape.spans(step), are_aliases(aliases, shape, step)

  claim if in_box(shape, from) and in_box(shape, to) {
    (any alias in aliases { stepped(from, alias) == to })
        == (crosses and home_of(shape, stepped(from, step)) == to)
      and (home_of(shape, stepped(from, step)) == to)
        == (home_of(shape, stepped_back(to, step)) == from)
  }

  if in_box(shape, from) and in_box(shape, to) {
    alias = Offset { x: to.x - from.x, y: to.y - from.y, z: to.z - from.z }
    prove aliases.has(alias) == is_alias(shape, step, alias)
  }
}

// A step from a point sweeps the same cells as one from any other with the same home.
pub proof fn clear_by_home(shape: Shape, runs: [Run], a: Point, b: Point, offset: Offset) {
  require home_of(shape, a) == home_of(shape, b)
  claim if is_clear(shape, runs, a, offset) { is_clear(shape, runs, b, offset) }

  if not is_clear(shape, runs, a, offset) { return }
  prove every other: Point {
    if is_between(0, other.x - b.x, offset.x)
        and is_between(0, other.y - b.y, offset.y)
        and is_between(0, other.z - b.z, offset.z) {
      covers(runs, home_of(shape, other))
    }
  } by {
    part = Point { x: other.x - b.x, y: other.y - b.y, z: other.z - b.z }
    sums_agree(shape, a, b, part)
  }
}

// The part of a step that's left after its whole laps.
spec fn last_lap(part: Int, side: Int, wraps: Bool) -> Int {
  if not wraps or -side < part < side { return part }
  if part > 0 { modulo(part, side) } else { -modulo(-part, side) }
}

proof fn last_lap_lands_alike(part: Int, side: Int) {
  require side > 0
  claim modulo(last_lap(part, side, true), side) == modulo(part, side)
}

// Whatever a step sweeps on a later lap, it has swept on its first.
pub proof fn first_lap_sweeps_all(shape: Shape, runs: [Run], point: Point, offset: Offset) {
  claim is_clear(shape, runs, point, sweep(shape, offset)) == is_clear(shape, runs, point, offset)

  if not is_clear(shape, runs, point, sweep(shape, offset)) { return }
  prove every other: Point {
    if is_between(0, other.x - point.x, offset.x)
        and is_between(0, other.y - point.y, offset.y)
        and is_between(0, other.z - point.z, offset.z) {
      covers(runs, home_of(shape, other))
    }
  } by {
    part = Point { x: other.x - point.x, y: other.y - point.y, z: other.z - point.z }
    last = Point {
      x: last_lap(part.x, shape.width, shape.wraps.x),
      y: last_lap(part.y, shape.height, shape.wraps.y),
      z: last_lap(part.z, shape.depth, shape.wraps.z),
    }

    // Dropping whole laps changes nothing along x or y.
    last_lap_lands_alike(part.x, shape.width)
    last_lap_lands_alike(part.y, shape.height)

    // Nor does it along z.
    last_lap_lands_alike(part.z, shape.depth)
    sums_agree(shape, part, last, point)
  }
}
