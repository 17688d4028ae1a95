// Grows and shrinks large masks by wide margins in a built program, and limits the time that each
// call takes. A slow machine is well within those limits, and a pass for each offset far outside.

import maskgrid { Axes, Change, Layout, Offset, Run, Shape }

fn length_squared(step: Offset) -> Int { step.x * step.x + step.y * step.y + step.z * step.z }

// The offsets are in reading order.
fn ball(radius: Int, half_depth: Int) -> List<Offset> {
  var offsets = List<Offset>()
  for z in -half_depth..=half_depth {
    for y in -radius..=radius {
      for x in -radius..=radius {
        if length_squared(Offset { x, y, z }) <= radius * radius {
          offsets.push(Offset { x, y, z })
        }
      }
    }
  }

  offsets
}

fn squares(shape: Shape, side: Int) -> Layout {
  Layout.from_test(shape, cell => (cell.x / side + cell.y / side) % 2 == 0)
}

fn timed(name: Str, limit: Duration, call: fn() -> Change) -> Change {
  start = Clock.monotonic()
  change = call()
  time = Clock.monotonic() - start
  Console.print("{name}: {change.layout.size} cells in {time.ms()} ms")
  if time > limit { panic("that took too long") }
  change
}

fn check(name: Str, size: Int, limit: Duration, call: fn() -> Change) {
  change = timed(name, limit, call)
  if change.layout.size != size { panic("that's the wrong number of cells") }
  if size == 0 and not change.plan.copies.is_empty() { panic("there's nothing to copy") }
}

fn try_wide_disc() {
  (shape, disc) = (Shape(4096, 4096), ball(64, half_depth: 0))
  board = squares(shape, 8)
  check("Squares by a disc of 64", 16_777_216, 5s, () => board.grow(disc))
  dots = Layout.from_test(shape, cell => {
    (cell.x % 150 < 2 and cell.y % 150 < 2) or (cell.x % 2 == 0 and cell.y < 512)
  })

  if dots.size != 1_051_488 { panic("that's the wrong mask") }
  check("Dots and stripes", 10_857_614, 5s, () => dots.grow(disc))
}

// A solid sphere in the middle of a cube.
fn sphere(radius: Int, side: Int) -> Layout {
  middle = side / 2
  rows = ball(radius, half_depth: 0).map(row => {
    half = (radius * radius - length_squared(row)).isqrt()
    Run { x: middle - half, y: middle + row.x, z: middle + row.y, size: 2 * half + 1 }
  })

  Layout.from_runs(Shape(side, side, side), rows)
}

fn try_sphere() {
  (part, margin) = (sphere(210, 512), ball(20, half_depth: 20))
  if part.size != 38_791_437 { panic("that's the wrong mask") }
  check("A grown sphere", 50_874_685, 5s, () => part.grow(margin))
  check("A shrunk sphere", 28_785_669, 5s, () => part.shrink(margin))
}

fn try_long_rings() {
  (shape, disc) = (Shape(65_537, 256, wraps: Axes { x: true }), ball(10, half_depth: 0))
  (small, large) = (squares(shape, 8), squares(shape, 32))
  check("Grown rings", 16_777_472, 5s, () => small.grow(disc))
  check("Shrunk rings", 1_179_696, 5s, () => large.shrink(disc))
}

// Changes a mask in its own box, and in one that's too large for a bitmap. The first box has room
// for the margin, so the two have to agree.
fn compare(name: Str, part: Layout, margin: [Offset]) {
  shape = part.shape
  vast = Layout.from_runs(Shape(shape.width, shape.height, 1 << 28, shape.wraps), part.runs)
  for is_growing in [true, false] {
    change = timed("{name}, in {shape}", 5s, () => changed(part, margin, is_growing))
    other = timed("{name}, in {vast.shape}", 20s, () => changed(vast, margin, is_growing))
    if change.layout.runs != other.layout.runs or change.plan != other.plan {
      panic("the two boxes disagree")
    }
  }
}

fn changed(part: Layout, margin: [Offset], is_growing: Bool) -> Change {
  if is_growing { part.grow(margin) } else { part.shrink(margin) }
}

// Tries each side of the sizes at which the package might change its method.
fn try_others() {
  board = squares(Shape(4096, 4096), 500)
  for radius in [63, 64, 65, 128, 240] {
    compare("A disc of {radius}", board, ball(radius, half_depth: 0))
  }

  for radius in [60, 150, 230] {
    compare("A sphere of {radius}", sphere(radius, 512), ball(20, half_depth: 20))
  }

  for width in [65_536, 65_537, 300_001] {
    rings = squares(Shape(width, 256, wraps: Axes { x: true, y: true }), 100)
    compare("Rings", rings, ball(40, half_depth: 0))
  }
}

fn try_shallow_ocean() {
  sea = squares(Shape(1440, 720, 20, Axes { x: true }), 16)
  offsets = ball(20, half_depth: 20)
  nearest_first = offsets.sorted_by(length_squared)
  check("A shallow ocean", 0, 1s, () => sea.shrink(offsets))
  check("With the nearest offsets first", 0, 1s, () => sea.shrink(nearest_first))
}

fn main() {
  try_long_rings()
  try_sphere()
  try_wide_disc()
  try_shallow_ocean()
  try_others()
}
