// Masks this large would take too long to scan, so these tests make them from runs.

import random

fn full_rows(width: Size, height: Size) -> Layout {
  rows = List.filled_by(height, y => Run { x: 0, y, z: 0, size: width, position: 0 })
  Layout.from_ordered_runs(Shape(width, height), rows)
}

test "a table refuses positions that it can't tell from no_neighbor" {
  expect full_rows(1 << 32, 1).neighbors([]) fails TooManyCells { size: 0x1_0000_0000 }
  expect full_rows((1 << 32) - 1, 1).neighbors([]).columns.is_empty()
}

test "everything but a table works on the largest box" {
  width = 1 << 55
  layout = full_rows(width, 2)
  last = Cell { x: width - 1, y: 1 }
  expect layout.size == 1 << 56
  expect layout.position(last) == layout.size - 1 and layout.cell(layout.size - 1) == last
  expect layout.links(Offset { y: 1 }) == [Block { from: 0, to: width, size: width }]

  inner = layout.shrink([Offset { x: -1 }]).layout
  expect inner.size == layout.size - 2
  expect inner.grow(sides_2d).layout == layout
  expect layout.difference(inner).layout.size == 2
}

test "a layout has the cells that pass the test, however its rows fall in words" {
  layout = Layout.from_test(Shape(each(1, 13, 67), 2), cell => (cell.x + cell.y) % 3 != 0)
  expect layout.has(Cell { x: 0, y: 1 }) and not layout.has(Cell { x: 0, y: 0 })
}

data Refused {}

test "a test that fails makes no layout" {
  for refused in [1, 9] {
    size = Layout.from_test(Shape(3, 2), cell => {
      if cell.x == refused { fail Refused {} }
      cell.y == 1
    }).size catch Refused(_) {
      -1
    }

    expect size == if refused == 1 { -1 } else { 3 }
  }
}

test "everything but a table works on the largest boxes when they wrap" {
  height = each(1, 2)
  width = (1 << 56) / height
  ring = full_rows(width, height).with_wraps(Axes { x: true, y: true })
  expect ring.shrink(around_2d).layout == ring and ring.grow(around_2d).layout == ring
  expect ring.links(Offset { x: Int.min_value() }) == [Block { from: 0, to: 0, size: 1 << 56 }]
  expect ring.links(Offset { x: Int.max_value() })[..2]
    == [Block { from: 0, to: width - 1, size: 1 }, Block { from: 1, to: 0, size: width - 1 }]
}

test "a huge box with few runs stays cheap when it wraps" {
  side = 1 << 18
  corner = Run { x: 0, y: 0, z: 0, size: 1, position: 0 }
  shape = Shape(side, side, side, Axes { x: true, y: true, z: true })
  seed = Layout.from_ordered_runs(shape, [corner])
  cube = seed.grow(around_3d).layout
  expect cube.size == 27 and cube.has(Cell { x: side - 1, y: side - 1, z: side - 1 })
  expect cube.shrink(around_3d).layout == seed
  expect cube.neighbors(around_3d).columns.all(column => column[0] != no_neighbor)
  expect cube.links(Offset { x: -1, y: -1, z: -1 }).sum(link => link.size) == 8
  expect cube.links(Offset { x: Int.max_value(), y: Int.min_value(), z: side }).is_empty()
  expect cube.with_wraps(Axes {}).shrink(sides_3d).layout.size == 0
}

// Some offsets that are next to each other along x.
data Stretch { x: Along, y: Across, z: Across, size: Int where 1 <= it <= 7 }
type Along = Int where -9 <= it <= 9
type Across = Int where -1 <= it <= 1
data Sides { width: Int where 1 <= it <= 14, height: Few, depth: Few }
type Few = Int where 1 <= it <= 3

fn Layout.has_home(self, x: Int, y: Int, z: Int) -> Bool {
  @shape.home(Cell { x, y, z }) is some(home) and @has(home)
}

// A small mask nearly always grows and shrinks on a bitmap, so this asks for the runs.
test "growing and shrinking on the runs agree with trying each offset from each cell" (
  sides: Sides,
  wraps: Axes,
  stretches: List<Stretch>,
  seed: u32,
) {
  shape = Shape(sides.width, sides.height, sides.depth, wraps)
  var rng = random.new(seed)
  for count in [1, 2, stretches.size] {
    steps = stretches.first_items(count)
      .flat_map(each => List.filled_by(each.size, at => Offset {
        x: each.x + at,
        y: each.y,
        z: each.z,
      }))
      .filter(step => shape.spans(step))

    specks = Layout.from_test(shape, _ => rng.below(8) == 0)
    expect Layout.from_ordered_runs(shape, specks.grown_runs(steps))
      == Layout.from_test(shape, cell => {
        specks.has(cell)
          or steps.any(step => specks.has_home(cell.x - step.x, cell.y - step.y, cell.z - step.z))
      })

    solid = Layout.from_test(shape, cell => not specks.has(cell))
    expect Layout.from_ordered_runs(shape, solid.shrunk_runs(steps))
      == Layout.from_test(shape, cell => {
        solid.has(cell)
          and steps.all(step => solid.has_home(cell.x + step.x, cell.y + step.y, cell.z + step.z))
      })
  }
}

test "the longest stretch of offsets goes round the longest ring" {
  ring = full_rows(1 << 56, 1).with_wraps(Axes { x: true })
  far = List.filled_by(5, at => Offset { x: (1 << 55) - 2 + at })
  seed = Layout.from_runs(ring.shape, [Run { x: -1, y: 0, size: 2 }])
  expect seed.grow(far).layout.size == 8 and ring.shrink(far).layout == ring
  expect ring.difference(seed).layout.shrink(far).layout.size == (1 << 56) - 8
}
