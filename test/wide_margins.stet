// Grows and shrinks large masks by wide margins in a built program, and limits the time that each
// call takes. A slow machine is well within those limits, and a pass for each offset far outside.

import maskgrid { Axes, Change, Layout, Offset, Shape }

fn length_squared(step: Offset) -> Int { step.x * step.x + step.y * step.y + step.z * step.z }

// The offsets are in reading order.
fn ball(radius: Int, half_depth: Int) -> List<Offset> {
  var offsets = List<Offset>()
  for z in -half_depth..=half_depth {
    for y in -radius..=radius {
      for x in -radius..=radius {
        if length_squared(Offset { x, y, z }) <= radius * radius {
          offsets.push(Offset { x, y, z })
        }
      }
    }
  }

  offsets
}

fn squares(shape: Shape, side: Int) -> Layout {
  Layout.from_test(shape, cell => (cell.x / side + cell.y / side) % 2 == 0)
}

fn check<E>(name: Str, size: Int, limit: Duration, call: fn() -> Change fails E) fails E {
  start = Clock.monotonic()
  change = call()
  time = Clock.monotonic() - start
  Console.print("{name}: {change.layout.size} cells in {time.ms()} ms")
  if change.layout.size != size { panic("that's the wrong number of cells") }
  if size == 0 and not change.plan.copies.is_empty() { panic("there's nothing to copy") }
  if time > limit { panic("that took too long") }
}

fn try_shallow_ocean() {
  sea = squares(Shape(1440, 720, 20, Axes { x: true }), 16)
  offsets = ball(20, half_depth: 20)
  nearest_first = offsets.sorted_by(length_squared)
  check("A shallow ocean", 0, 1s, () => sea.shrink(offsets))
  check("With the nearest offsets first", 0, 1s, () => sea.shrink(nearest_first))
}

fn main() { try_shallow_ocean() }
