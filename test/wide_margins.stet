// Grows and shrinks large masks by wide margins in a built program, and limits the time that each
// call takes. A slow machine is well within those limits, and a pass for each offset far outside.

import maskgrid { Axes, Change, Layout, Offset, Run, Shape }
import /support/checks { check }
import /support/samples { ball, disc, length_squared, squares }
import /support/stopwatch { Stopwatch }

fn timed(name: Str, limit: Duration, call: fn() -> Change) -> Change {
  var watch = Stopwatch()
  change = watch.time(name, call)
  time = watch.total(name)
  Console.print("{name}: {change.layout.size} cells in {time.ms()} ms")
  check(time <= limit, "the call takes at most {limit}")
  change
}

fn check_change(name: Str, size: Int, limit: Duration, call: fn() -> Change) {
  change = timed(name, limit, call)
  check(change.layout.size == size, "the change leaves {size} cells")
  check(size > 0 or change.plan.copies.is_empty(), "nothing is copied if no cell is left")
}

fn try_wide_disc() {
  (shape, margin) = (Shape(4096, 4096), disc(64))
  board = squares(shape, 8)
  check_change("Squares by a disc of 64", 16_777_216, 5s, () => board.grow(margin))
  dots = Layout.from_test(shape, cell => {
    (cell.x % 150 < 2 and cell.y % 150 < 2) or (cell.x % 2 == 0 and cell.y < 512)
  })

  check(dots.size == 1_051_488, "this is the mask that was meant")
  check_change("Dots and stripes", 10_857_614, 5s, () => dots.grow(margin))
}

// A solid sphere in the middle of a cube.
fn sphere(radius: Int, side: Int) -> Layout {
  middle = side / 2
  rows = disc(radius).map(row => {
    half = (radius * radius - length_squared(row)).isqrt()
    Run { x: middle - half, y: middle + row.x, z: middle + row.y, size: 2 * half + 1 }
  })

  Layout.from_runs(Shape(side, side, side), rows)
}

fn try_sphere() {
  (part, margin) = (sphere(210, 512), ball(20))
  check(part.size == 38_791_437, "this is the mask that was meant")
  check_change("A grown sphere", 50_874_685, 5s, () => part.grow(margin))
  check_change("A shrunk sphere", 28_785_669, 5s, () => part.shrink(margin))
}

fn try_long_rings() {
  (shape, margin) = (Shape(65_537, 256, wraps: Axes { x: true }), disc(10))
  (small, large) = (squares(shape, 8), squares(shape, 32))
  check_change("Grown rings", 16_777_472, 5s, () => small.grow(margin))
  check_change("Shrunk rings", 1_179_696, 5s, () => large.shrink(margin))
}

// Changes a mask in its own box, and in one that's too large for a bitmap. The first box has room
// for the margin, so the two have to agree.
fn compare(name: Str, part: Layout, margin: [Offset]) {
  shape = part.shape
  vast = Layout.from_runs(Shape(shape.width, shape.height, 1 << 28, shape.wraps), part.runs)
  for is_growing in [true, false] {
    change = timed("{name}, in {shape}", 5s, () => changed(part, margin, is_growing))
    other = timed("{name}, in {vast.shape}", 20s, () => changed(vast, margin, is_growing))
    check(change.layout.runs == other.layout.runs, "both boxes give the same runs")
    check(change.plan == other.plan, "both boxes give the same plan")
  }
}

fn changed(part: Layout, margin: [Offset], is_growing: Bool) -> Change {
  if is_growing { part.grow(margin) } else { part.shrink(margin) }
}

// Tries each side of the sizes at which the package might change its method.
fn try_others() {
  board = squares(Shape(4096, 4096), 500)
  for radius in [63, 64, 65, 128, 240] { compare("A disc of {radius}", board, disc(radius)) }

  for radius in [60, 150, 230] {
    compare("A sphere of {radius}", sphere(radius, 512), ball(20))
  }

  for width in [65_536, 65_537, 300_001] {
    rings = squares(Shape(width, 256, wraps: Axes { x: true, y: true }), 100)
    compare("Rings", rings, disc(40))
  }
}

fn try_shallow_ocean() {
  sea = squares(Shape(1440, 720, 20, Axes { x: true }), 16)
  offsets = ball(20)
  nearest_first = offsets.sorted_by(length_squared)
  check_change("A shallow ocean", 0, 1s, () => sea.shrink(offsets))
  check_change("With the nearest offsets first", 0, 1s, () => sea.shrink(nearest_first))
}

fn main() {
  try_long_rings()
  try_sphere()
  try_wide_disc()
  try_shallow_ocean()
  try_others()
}
