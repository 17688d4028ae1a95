// Turns a step in a box that wraps into plain steps, which the rest of the package can take.
//
// In a row of 10 that wraps, a step of 1 from the last cell lands where a plain step of -9 does. We
// call -9 an *alias* of 1. From any cell, at most one of an offset and its aliases stays in the
// box.

part proofs/seams

import ./geometry { Offset, Shape }
import ./meaning {
  Point, are_inside, are_ordered, are_parts, covers, home_of, in_box, is_between, is_clear, modulo,
  stepped, stepped_back,
}
import ./runs { Run }

// Whether an offset moves along an axis that wraps.
pub fn may_cross(shape: Shape, offset: Offset) -> Bool {
  (shape.wraps.x and offset.x != 0)
    or (shape.wraps.y and offset.y != 0)
    or (shape.wraps.z and offset.z != 0)
}

// Returns the shortest offset that always lands where this one does. The box spans it, unless it's
// too long for an axis that doesn't wrap.
pub fn shortest(shape: Shape, offset: Offset) -> Offset {
  claim is_under_a_lap(shape, result)
  claim every point: Point {
    home_of(shape, stepped(point, result)) == home_of(shape, stepped(point, offset))
      and home_of(shape, stepped_back(point, result)) == home_of(shape, stepped_back(point, offset))
  } by {
    sums_agree(shape, point_at(result), point_at(offset), point)
  }

  Offset {
    x: if shape.wraps.x { shorter_way(offset.x, shape.width) } else { offset.x },
    y: if shape.wraps.y { shorter_way(offset.y, shape.height) } else { offset.y },
    z: if shape.wraps.z { shorter_way(offset.z, shape.depth) } else { offset.z },
  }
}

fn shorter_way(step: Int, side: Size) -> Int {
  require side > 0
  claim -side < result < side, modulo(result, side) == modulo(step, side)

  forward = step.floor_mod(side)
  if 2 * forward > side { forward - side } else { forward }
}

// Returns an offset that sweeps the same cells as this one. A step has swept its whole ring when
// it's one short of going round, so the rest of it adds none.
pub fn sweep(shape: Shape, offset: Offset) -> Offset {
  Offset {
    x: if shape.wraps.x { offset.x.clamp(1 - shape.width, shape.width - 1) } else { offset.x },
    y: if shape.wraps.y { offset.y.clamp(1 - shape.height, shape.height - 1) } else { offset.y },
    z: if shape.wraps.z { offset.z.clamp(1 - shape.depth, shape.depth - 1) } else { offset.z },
  }
}

// Returns the parts of the runs that a step of `offset` could sweep as it crosses a seam. They keep
// their positions.
pub fn within_reach(shape: Shape, runs: [Run], offset: Offset) -> List<Run> {
  proved require are_ordered(runs), are_inside(runs, shape), shape.spans(offset)
  claim are_ordered(result), are_parts(result, runs)
  claim every point: Point {
    covers(result, point) == (covers(runs, point) and is_within_reach(shape, point, offset))
  }

  // Each pair holds the start and the end of the stretch that's out of reach along one axis.
  (left, right) = middle(shape.width, shape.wraps.x, offset.x)
  (top, bottom) = middle(shape.height, shape.wraps.y, offset.y)
  (front, back) = middle(shape.depth, shape.wraps.z, offset.z)
  var near = List<Run>()
  for run in runs {
    if left < right and top <= run.y < bottom and front <= run.z < back {
      if run.x < left { near.push(run.between(run.x, min(run.end(), left))) }
      if run.end() > right { near.push(run.between(max(run.x, right), run.end())) }
    } else {
      near.push(run)
    }
  }

  near
}

fn middle(side: Size, wraps: Bool, step: Int) -> (Int, Int) {
  if wraps { (step.abs(), side - step.abs()) } else { (0, side) }
}

// Lists the offsets that go the other way round one or more of the wrapping axes.
pub fn aliases(shape: Shape, offset: Offset) -> List<Offset> {
  proved require shape.spans(offset)
  claim are_aliases(result, shape, offset), are_laps_apart(result, shape)

  var found = List<Offset>()
  if not may_cross(shape, offset) { return found }
  for z in ways(offset.z, shape.depth, shape.wraps.z) {
    for y in ways(offset.y, shape.height, shape.wraps.y) {
      for x in ways(offset.x, shape.width, shape.wraps.x) {
        if Offset { x, y, z } != offset { found.push(Offset { x, y, z }) }
      }
    }
  }

  found
}

fn ways(step: Int, side: Size, wraps: Bool) -> List<Int> {
  if wraps and step != 0 { [step, other_way(step, side)] } else { [step] }
}

// The step that reaches the same place in a ring by going the opposite way.
pub fn other_way(step: Int, side: Size) -> Int {
  if step > 0 { step - side } else { step + side }
}
