// Masks this large would take too long to scan, so these tests make them from runs.

import maskgrid {
  Axes, Block, Cell, Layout, Offset, Run, Shape, TooManyCells, around_2d, around_3d, no_neighbor,
  sides_2d, sides_3d,
}

fn full_rows(width: Size, height: Size) -> Layout {
  rows = List.filled_by(height, y => Run { x: 0, y, size: width })
  Layout.from_runs(Shape(width, height), rows)
}

test "a table refuses positions that it can't tell from no_neighbor" {
  expect full_rows(1 << 32, 1).neighbors([]) fails TooManyCells { size: 0x1_0000_0000 }
  expect full_rows((1 << 32) - 1, 1).neighbors([]).columns.is_empty()
}

test "everything but a table works on the largest box" {
  width = 1 << 55
  layout = full_rows(width, 2)
  last = Cell { x: width - 1, y: 1 }
  expect layout.size == 1 << 56
  expect layout.position(last) == layout.size - 1 and layout.cell(layout.size - 1) == last
  expect layout.links(Offset { y: 1 }) == [Block { from: 0, to: width, size: width }]

  inner = layout.shrink([Offset { x: -1 }]).layout
  expect inner.size == layout.size - 2
  expect inner.grow(sides_2d).layout == layout
  expect layout.difference(inner).layout.size == 2
}

test "everything but a table works on the largest boxes when they wrap" {
  height = each(1, 2)
  width = (1 << 56) / height
  ring = full_rows(width, height).with_wraps(Axes { x: true, y: true })
  expect ring.shrink(around_2d).layout == ring and ring.grow(around_2d).layout == ring
  expect ring.links(Offset { x: Int.min_value() }) == [Block { from: 0, to: 0, size: 1 << 56 }]
  expect ring.links(Offset { x: Int.max_value() })[..2]
    == [Block { from: 0, to: width - 1, size: 1 }, Block { from: 1, to: 0, size: width - 1 }]
}

test "a huge box with few runs stays cheap when it wraps" {
  side = 1 << 18
  corner = Run { x: 0, y: 0, size: 1 }
  shape = Shape(side, side, side, Axes { x: true, y: true, z: true })
  seed = Layout.from_runs(shape, [corner])
  cube = seed.grow(around_3d).layout
  expect cube.size == 27 and cube.has(Cell { x: side - 1, y: side - 1, z: side - 1 })
  expect cube.shrink(around_3d).layout == seed
  expect cube.neighbors(around_3d).columns.all(column => column[0] != no_neighbor)
  expect cube.links(Offset { x: -1, y: -1, z: -1 }).sum(link => link.size) == 8
  expect cube.links(Offset { x: Int.max_value(), y: Int.min_value(), z: side }).is_empty()
  expect cube.with_wraps(Axes {}).shrink(sides_3d).layout.size == 0
}

test "the longest stretch of offsets goes round the longest ring" {
  ring = full_rows(1 << 56, 1).with_wraps(Axes { x: true })
  far = List.filled_by(5, at => Offset { x: (1 << 55) - 2 + at })
  seed = Layout.from_runs(ring.shape, [Run { x: -1, y: 0, size: 2 }])
  expect seed.grow(far).layout.size == 8 and ring.shrink(far).layout == ring
  expect ring.difference(seed).layout.shrink(far).layout.size == (1 << 56) - 8
}
