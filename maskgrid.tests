// Tests that need the package's private calls. Those in tests/ see only what a user does.

import random

// Some offsets that are next to each other along x.
data Stretch { x: Along, y: Across, z: Across, size: Int where 1 <= it <= 7 }
type Along = Int where -9 <= it <= 9
type Across = Int where -1 <= it <= 1
data Sides { width: Int where 1 <= it <= 14, height: Few, depth: Few }
type Few = Int where 1 <= it <= 3

fn Layout.has_home(self, x: Int, y: Int, z: Int) -> Bool {
  @shape.home(Cell { x, y, z }) is some(home) and @has(home)
}

// A small mask nearly always grows and shrinks on a bitmap, so this asks for the runs.
test "growing and shrinking on the runs agree with trying each offset from each cell" (
  sides: Sides,
  wraps: Axes,
  stretches: List<Stretch>,
  seed: u32,
) {
  shape = Shape(sides.width, sides.height, sides.depth, wraps)
  var rng = random.new(seed)
  for count in [1, 2, stretches.size] {
    steps = stretches.first_items(count)
      .flat_map(each => List.filled_by(each.size, at => Offset {
        x: each.x + at,
        y: each.y,
        z: each.z,
      }))
      .filter(step => shape.spans(step))

    specks = Layout.from_test(shape, _ => rng.below(8) == 0)
    expect Layout.from_ordered_runs(shape, specks.grown_runs(steps))
      == Layout.from_test(shape, cell => {
        specks.has(cell)
          or steps.any(step => specks.has_home(cell.x - step.x, cell.y - step.y, cell.z - step.z))
      })

    solid = Layout.from_test(shape, cell => not specks.has(cell))
    expect Layout.from_ordered_runs(shape, solid.shrunk_runs(steps))
      == Layout.from_test(shape, cell => {
        solid.has(cell)
          and steps.all(step => solid.has_home(cell.x + step.x, cell.y + step.y, cell.z + step.z))
      })
  }
}
