// Compares the package with its plain version, on masks that are split among cores.

import maskgrid { Axes, Cell, Layout, Offset, Shape, sides_3d }
import random
import ./generators { Reach, Scale, Streaks, large_shapes, specks, streaked }
import ./model { landing }
import ./plain { Grid, expect_change, expect_layout, expect_plan, expect_table, grid_where }
import /support/samples { ball }

test "layouts agree with the plain version" (streaks: Streaks) {
  grid = streaks.grid()
  expect_layout(Layout.from_test(grid.shape, cell => grid.has(cell)), grid)
}

test "large layouts agree with the plain version" {
  shape = each(large_shapes())
  for grid in [streaked(shape, 4, seed: 1), streaked(shape, 18, seed: 2), specks(shape, seed: 3)] {
    expect_layout(Layout.from_test(shape, cell => grid.has(cell)), grid)
  }
}

test "a mask may end just where a core's share does" {
  grid = grid_where(Shape(each(65_535, 65_536, 65_537), 2), cell => cell.y == 1 or cell.x % 3 != 1)
  expect_layout(grid.layout(), grid)
  full = grid_where(Shape(256, 256), _ => true)
  expect_layout(full.layout(), full)
}

test "large arrays are packed and unpacked" {
  grid = streaked(each(large_shapes()), scale: each(4, 18), seed: 1)
  layout = grid.layout()
  whole = grid.positions.map(position => position else -1)
  values = List.filled_by(grid.cells.size, position => position)
  expect layout.pack(whole) == values
  expect layout.unpack(values, -1) == whole
}

test "large arrays are carried" {
  shape = each(large_shapes())
  (before, after) = (streaked(shape, each(4, 18), seed: 2), streaked(shape, each(4, 18), seed: 3))
  expect_plan(before.layout().plan_to(after.layout()), before, after)
}

test "a large array of values that own memory is carried" {
  shape = Shape(300, 300)
  (before, after) = (grid_where(shape, cell => cell.x != 7), grid_where(shape, cell => cell.y != 9))
  names = before.cells.map(cell => "{cell.x},{cell.y}")
  expect before.layout().plan_to(after.layout()).carry(names, "new")
    == after.cells.map(cell => if cell.x == 7 { "new" } else { "{cell.x},{cell.y}" })
}

fn expect_combinations(left: Grid, right: Grid) {
  (a, b) = (left.layout(), right.layout())
  expect_plan(a.plan_to(b), left, right)
  expect_change(a.union(b), left, cell => left.has(cell) or right.has(cell))
  expect_change(a.intersection(b), left, cell => left.has(cell) and right.has(cell))
  expect_change(a.difference(b), left, cell => left.has(cell) and not right.has(cell))
}

test "combined masks agree with the plain version" (streaks: Streaks, scale: Scale, seed: u32) {
  left = streaks.grid()
  expect_combinations(left, streaked(left.shape, scale, seed))
}

test "large masks are combined, whether they have many runs or few" {
  shape = Shape(67, 45, 47)
  grids = [streaked(shape, 4, seed: 4), streaked(shape, 18, seed: 5), specks(shape, seed: 6)]
  expect_combinations(grids[each(0..3)], grids[each(0..3)])
}

test "one copy goes on past a long stretch that neither mask has, unless a cell there changes" {
  shape = Shape(512, 512)
  before = grid_where(shape, cell => (cell.y < 9 or cell.y > 500) and cell.x % 2 == 0)
  extra = each(Cell { x: 0, y: 0 }, Cell { x: 511, y: 127 }, Cell { x: 0, y: 256 })
  after = grid_where(shape, cell => before.has(cell) or cell == extra)
  expect_plan(before.layout().plan_to(after.layout()), before, after)
}

test "plans between different boxes agree with the plain version" (a: Streaks, b: Streaks) {
  (before, after) = (a.grid(), b.grid())
  expect_plan(before.layout().plan_to(after.layout()), before, after)
}

fn expect_grown_and_shrunk(grid: Grid, offsets: [Offset]) {
  layout = grid.layout()
  backward = offsets.map(offset => Offset { x: -offset.x, y: -offset.y, z: -offset.z })
  expect_change(layout.grow(offsets), grid, cell => {
    grid.has(cell) or backward.any(offset => grid.has(landing(grid.shape, cell, offset)))
  })

  expect_change(layout.shrink(offsets), grid, cell => {
    grid.has(cell) and offsets.all(offset => grid.has(landing(grid.shape, cell, offset)))
  })
}

// A step that may cross a word of a bitmap, or two.
data Stride { x: Int where -70 <= it <= 70, y: Reach, z: Reach }

test "growing and shrinking agree with the plain version" (
  streaks: Streaks,
  strides: List<Stride>,
) {
  offsets = strides.first_items(4).map(stride => Offset { x: stride.x, y: stride.y, z: stride.z })
  expect_grown_and_shrunk(streaks.grid(), offsets)
  expect_grown_and_shrunk(streaks.grid(), offsets.first_items(1))
}

test "growing and shrinking across seams agree with the plain version" (
  streaks: Streaks,
  wraps: Axes,
  strides: List<Stride>,
) {
  offsets = strides.first_items(4).map(stride => Offset { x: stride.x, y: stride.y, z: stride.z })
  expect_grown_and_shrunk(streaks.grid().with_wraps(wraps), offsets)
  expect_grown_and_shrunk(streaks.grid().with_wraps(wraps), offsets.first_items(1))
}

test "a ball grows and shrinks a mask" {
  (shape, is_solid) = (Shape(37, 20, 18), each(true, false))
  expect_grown_and_shrunk(
    grid_where(shape, cell => (shape.index(cell) % 499 == 0) != is_solid),
    ball(3),
  )
}

test "large masks grow and shrink" {
  shape = each(large_shapes())
  offsets = [Offset { y: -1 }, Offset { x: 1, y: 1 }, Offset { x: -63 }, Offset { x: 2, z: -30 }]
  grid = streaked(shape, each(6, 17), seed: 7)
  expect_grown_and_shrunk(grid, offsets.filter(offset => shape.spans(offset)))
}

test "large masks grow and shrink across seams" {
  shape = each(large_shapes() + [Shape(65_536, 2)])
  wraps = each(Axes { x: true }, Axes { x: true, y: true, z: true })
  offsets = [Offset { y: -1 }, Offset { x: 1, y: 1 }, Offset { x: -63 }, Offset { x: 2, z: -30 }]
  grid = streaked(shape, 9, seed: 7).with_wraps(wraps)
  expect_grown_and_shrunk(grid, offsets.filter(offset => shape.spans(offset)))
}

// The middle shares of these rows are out of reach of both ends, unless the steps are long.
test "rows of several cores' shares grow and shrink by steps of any length" {
  shape = Shape(200_003, 2, wraps: each(Axes {}, Axes { x: true, y: true }))
  far = each(64, 3395, 3396, 65_537, 100_001)
  offsets = [Offset { x: far }, Offset { x: -far, y: shape.height - 1 }]
  grid = streaked(shape, 9, seed: 7)
  expect_grown_and_shrunk(grid, offsets[..each(1, 2)])
}

test "a large mask with few runs grows and shrinks" {
  expect_grown_and_shrunk(specks(Shape(67, 45, 47), seed: 8), each(sides_3d, [Offset { x: 2 }]))
}

// A step that may be too long for a table to be filled from the bitmap.
data Hop { x: Int where -6 <= it <= 6, y: Reach, z: Reach }

test "tables agree with the plain version" (streaks: Streaks, hops: List<Hop>) {
  offsets = hops.first_items(4).map(hop => Offset { x: hop.x, y: hop.y, z: hop.z })
  expect_table(streaks.grid(), sides_3d + offsets)
}

test "tables that wrap agree with the plain version" (
  streaks: Streaks,
  wraps: Axes,
  hops: List<Hop>,
) {
  offsets = hops.first_items(4).map(hop => Offset { x: hop.x, y: hop.y, z: hop.z })
  expect_table(streaks.grid().with_wraps(wraps), sides_3d + offsets)
}

// A step that's reached by doubling several times, and then by a part of that.
type Leap = Int where -40 <= it <= 40

test "long links agree with the plain version" (leap: Leap, across: Reach, seed: u32) {
  for (shape, offset) in [
    (Shape(90, 3, 2), Offset { x: leap, y: across }),
    (Shape(3, 90, 3), Offset { y: leap, z: across }),
    (Shape(3, 2, 90), Offset { z: leap, x: across }),
  ] {
    var rng = random.new(seed)
    expect_table(grid_where(shape, _ => rng.below(100) > 0), [offset])
  }
}

test "long links across seams agree with the plain version" (
  leap: Leap,
  across: Reach,
  wraps: Axes,
  seed: u32,
) {
  for (shape, offset) in [
    (Shape(19, 3, 2, wraps), Offset { x: leap, y: across }),
    (Shape(3, 19, 3, wraps), Offset { y: leap, z: across }),
    (Shape(3, 2, 19, wraps), Offset { z: leap, x: across }),
  ] {
    var rng = random.new(seed)
    expect_table(grid_where(shape, _ => rng.below(50) > 0), [offset])
  }
}

test "large tables agree with the plain version" {
  corners = [Offset { x: -1, y: 1 }, Offset { x: 1, y: -1, z: 1 }]
  expect_table(streaked(each(large_shapes()), each(6, 17), seed: 9), sides_3d + corners)
}

test "large tables that wrap agree with the plain version" {
  corners = [Offset { x: -1, y: 1 }, Offset { x: 1, y: -1, z: 1 }]
  wraps = each(Axes { x: true }, Axes { x: true, y: true, z: true })
  expect_table(streaked(each(large_shapes()), 9, seed: 9).with_wraps(wraps), sides_3d + corners)
}

test "a large mask with few runs has a table" {
  expect_table(specks(Shape(67, 45, 47), seed: 10), sides_3d)
}
