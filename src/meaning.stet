// What lists of runs mean, for claims. None of this is compiled, and it calls none of the code that
// it describes.

import ./blocks { Block }
import ./geometry { Cell, Offset, Shape }
import ./runs { Run }

// A cell whose coordinates have no limit, so that a proof can take any step from it.
pub spec data Point { x: Int, y: Int, z: Int }

pub spec fn point_of(cell: Cell) -> Point { Point { x: cell.x, y: cell.y, z: cell.z } }

pub spec fn in_run(run: Run, point: Point) -> Bool {
  point.z == run.z and point.y == run.y and run.x <= point.x < run.x + run.size
}

pub spec fn covers(runs: [Run], point: Point) -> Bool {
  any i in 0..runs.size { in_run(runs[i], point) }
}

// Whether the runs give a point this position.
pub spec fn places(runs: [Run], point: Point, position: Int) -> Bool {
  any i in 0..runs.size {
    in_run(runs[i], point) and position - runs[i].position == point.x - runs[i].x
  }
}

// Whether one run comes before another in reading order, and doesn't touch it.
pub spec fn precedes(a: Run, b: Run) -> Bool {
  a.z < b.z or (a.z == b.z and (a.y < b.y or (a.y == b.y and a.x + a.size < b.x)))
}

pub spec fn is_inside(run: Run, shape: Shape) -> Bool {
  0 <= run.x
    and run.x + run.size <= shape.width
    and 0 <= run.y < shape.height
    and 0 <= run.z < shape.depth
}

pub spec fn are_inside(runs: [Run], shape: Shape) -> Bool {
  every i in 0..runs.size { is_inside(runs[i], shape) }
}

pub spec fn are_ordered(runs: [Run]) -> Bool {
  every j in 0..runs.size {
    runs[j].size > 0 and every i in 0..j { precedes(runs[i], runs[j]) }
  }
}

// Where a point is in an array of the whole box.
pub spec fn index_in(shape: Shape, x: Int, y: Int, z: Int) -> Int {
  (z * shape.height + y) * shape.width + x
}

pub spec fn stepped(point: Point, offset: Offset) -> Point {
  Point { x: point.x + offset.x, y: point.y + offset.y, z: point.z + offset.z }
}

pub spec fn stepped_back(point: Point, offset: Offset) -> Point {
  Point { x: point.x - offset.x, y: point.y - offset.y, z: point.z - offset.z }
}

// Whether one run would precede another after a step of `offset`.
pub spec fn precedes_by(a: Run, offset: Offset, b: Run) -> Bool {
  (x, y, z) = (a.x + offset.x, a.y + offset.y, a.z + offset.z)
  z < b.z or (z == b.z and (y < b.y or (y == b.y and x + a.size < b.x)))
}

pub spec fn in_box(shape: Shape, point: Point) -> Bool {
  0 <= point.x < shape.width and 0 <= point.y < shape.height and 0 <= point.z < shape.depth
}

// The point that this one stands for. It's outside the box only along axes that don't wrap.
pub spec fn home_of(shape: Shape, point: Point) -> Point {
  Point {
    x: if shape.wraps.x { modulo(point.x, shape.width) } else { point.x },
    y: if shape.wraps.y { modulo(point.y, shape.height) } else { point.y },
    z: if shape.wraps.z { modulo(point.z, shape.depth) } else { point.z },
  }
}

// Most proofs only need its claims, which spare them a division.
pub spec fn modulo(value: Int, side: Int) -> Int {
  opaque

  claim if side > 0 { 0 <= result < side }
  claim if -side <= value < 0 { result == value + side }
  claim if 0 <= value < side { result == value }
  claim if side <= value < 2 * side { result == value - side }

  if side > 0 { value.floor_mod(side) } else { value }
}

// Where a caller's run is after some steps from its first cell. It needn't start in the box.
pub spec fn step_along(shape: Shape, run: Run, along: Int) -> Point {
  home_of(shape, Point { x: run.x + along, y: run.y, z: run.z })
}

pub spec fn reaches(shape: Shape, run: Run, point: Point) -> Bool {
  any along in 0..run.size { step_along(shape, run, along) == point }
}

// Whether a caller's run has a cell, and never leaves the box.
pub spec fn is_allowed(shape: Shape, run: Run) -> Bool {
  run.size >= 1 and every along in 0..run.size { in_box(shape, step_along(shape, run, along)) }
}

pub spec fn is_first_refused(shape: Shape, listed: [Run], run: Run) -> Bool {
  not is_allowed(shape, run) and any at in 0..listed.size {
    listed[at] == run and every i in 0..at { is_allowed(shape, listed[i]) }
  }
}

// Whether the positions start at 0 and go up to `size`, in the runs' order and with no gaps.
pub spec fn are_numbered(runs: [Run], size: Int) -> Bool {
  (if runs.size == 0 {
    size == 0
  } else {
    runs[0].position == 0 and size == runs[runs.size - 1].position + runs[runs.size - 1].size
  })
    and (every i in 1..runs.size { runs[i].position == runs[i - 1].position + runs[i - 1].size })
    and positions_rise(runs, size)
}

// Whether the positions stay below `size` and go up in the runs' order, perhaps with gaps.
pub spec fn positions_rise(runs: [Run], size: Int) -> Bool {
  every j in 0..runs.size {
    runs[j].position + runs[j].size <= size
      and every i in 0..j { runs[i].position + runs[i].size <= runs[j].position }
  }
}

// Whether another run has all of this one's cells, at the same positions.
spec fn is_part(run: Run, whole: Run) -> Bool {
  run.z == whole.z
    and run.y == whole.y
    and whole.x <= run.x
    and run.x + run.size <= whole.x + whole.size
    and run.position - whole.position == run.x - whole.x
}

pub spec fn are_parts(parts: [Run], runs: [Run]) -> Bool {
  every run in parts {
    any whole in runs { is_part(run, whole) }
  }
}

pub spec fn is_between(one_end: Int, value: Int, other_end: Int) -> Bool {
  one_end <= value <= other_end or other_end <= value <= one_end
}

// Whether the runs cover every cell that a step of `offset` from a point sweeps.
pub spec fn is_clear(shape: Shape, runs: [Run], point: Point, offset: Offset) -> Bool {
  every other: Point {
    if is_between(0, other.x - point.x, offset.x)
        and is_between(0, other.y - point.y, offset.y)
        and is_between(0, other.z - point.z, offset.z) {
      covers(runs, home_of(shape, other))
    }
  }
}

// Whether the blocks pair these two positions.
pub spec fn pairs(blocks: [Block], from: Int, to: Int) -> Bool {
  any i in 0..blocks.size {
    blocks[i].to <= to < blocks[i].to + blocks[i].size
      and from - blocks[i].from == to - blocks[i].to
  }
}

// Whether one block comes before another on both sides, and isn't adjacent to it on both.
pub spec fn stands_before(a: Block, b: Block) -> Bool {
  a.from + a.size <= b.from
    and a.to + a.size <= b.to
    and not (a.from + a.size == b.from and a.to + a.size == b.to)
}

pub spec fn are_joined(blocks: [Block]) -> Bool {
  every j in 0..blocks.size {
    blocks[j].size > 0 and every i in 0..j { stands_before(blocks[i], blocks[j]) }
  }
}

// The same, but only the positions that they start from have to be in order.
pub spec fn stands_before_by_start(a: Block, b: Block) -> Bool {
  a.from + a.size <= b.from and not (a.from + a.size == b.from and a.to + a.size == b.to)
}

pub spec fn are_joined_by_start(blocks: [Block]) -> Bool {
  every j in 0..blocks.size {
    blocks[j].size > 0 and every i in 0..j { stands_before_by_start(blocks[i], blocks[j]) }
  }
}

pub spec fn stay_below(blocks: [Block], from: Int, to: Int) -> Bool {
  every block in blocks {
    block.from + block.size <= from and block.to + block.size <= to
  }
}

// Runs are inside a box if their cells are.
pub proof fn inside_by_cells(runs: [Run], shape: Shape) {
  require are_ordered(runs),
    every point: Point {
      if covers(runs, point) { in_box(shape, point) }
    }

  claim are_inside(runs, shape)

  prove every i in 0..runs.size { is_inside(runs[i], shape) } by {
    run = runs[i]
    prove in_run(run, Point { x: run.x, y: run.y, z: run.z })
    prove in_run(run, Point { x: run.x + run.size - 1, y: run.y, z: run.z })
  }
}

// A mask can only be written as numbered runs in one way.
pub proof fn runs_are_equal(a: [Run], a_size: Int, b: [Run], b_size: Int) {
  require are_ordered(a), are_ordered(b), are_numbered(a, a_size), are_numbered(b, b_size)
  require every point: Point { covers(a, point) == covers(b, point) }
  claim a == b, a_size == b_size

  count = min(a.size, b.size)
  first_runs_are_equal(a, a_size, b, b_size, count)
  if count < a.size { next_run_is_covered(a, b, count) }
  if count < b.size { next_run_is_covered(b, a, count) }
}

proof fn first_runs_are_equal(a: [Run], a_size: Int, b: [Run], b_size: Int, count: Int) {
  require are_ordered(a), are_ordered(b), are_numbered(a, a_size), are_numbered(b, b_size)
  require every point: Point { covers(a, point) == covers(b, point) }
  require 0 <= count <= min(a.size, b.size)
  decreases count
  claim every i in 0..count { a[i] == b[i] }

  if count == 0 { return }
  at = count - 1
  first_runs_are_equal(a, a_size, b, b_size, at)

  // Neither of the next two runs starts before the other.
  next_run_is_covered(a, b, at)
  next_run_is_covered(b, a, at)

  // So they start together, and the cell just past the shorter one is in neither mask.
  past = Point { x: a[at].x + min(a[at].size, b[at].size), y: a[at].y, z: a[at].z }
  prove covers(a, past) == in_run(a[at], past), covers(b, past) == in_run(b[at], past)
}

// If two lists of the same cells agree before `at`, neither one's next run starts first.
proof fn next_run_is_covered(a: [Run], b: [Run], at: Int) {
  require are_ordered(a), are_ordered(b), 0 <= at < a.size, at <= b.size
  require every point: Point { covers(a, point) == covers(b, point) }
  require every i in 0..at { a[i] == b[i] }
  claim at < b.size and (b[at].z, b[at].y, b[at].x) <= (a[at].z, a[at].y, a[at].x)

  first = Point { x: a[at].x, y: a[at].y, z: a[at].z }
  prove in_run(a[at], first), covers(b, first)
}

// Each row of a box ends before any later one starts.
pub proof fn rows_in_order(shape: Shape, y: Int, z: Int, later_y: Int, later_z: Int) {
  require 0 <= y < shape.height,
    0 <= later_y < shape.height,
    z < later_z or (z == later_z and y < later_y)
  claim index_in(shape, shape.width, y, z) <= index_in(shape, 0, later_y, later_z)
}
