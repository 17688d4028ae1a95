test "x varies fastest in an array of the whole box" {
  shape = Shape(4, 3, 2)
  var next = 0
  for z in 0..2 {
    for y in 0..3 {
      for x in 0..4 {
        expect shape.index(Cell { x, y, z }) == next
        next += 1
      }
    }
  }

  expect shape.cell_count() == next
}

test "a box ends at each of its six sides" {
  step = each(-1, 1)
  shape = Shape(1, 1)
  expect shape.has(Cell { x: 0, y: 0 })
  expect not shape.has(Cell { x: step, y: 0 })
  expect not shape.has(Cell { x: 0, y: step })
  expect not shape.has(Cell { x: 0, y: 0, z: step })
}

test "a box needs sides of at least 1, and cells that can be numbered" {
  side = each(Int.min_value(), -1, 0, (1 << 54) + 1, Int.max_value())
  expect Shape(side, 2, 2) fails BadShape { .. }
  expect Shape(2, side, 2) fails BadShape { .. }
  expect Shape(2, 2, side) fails BadShape { .. }
}

expect Shape(1 << 54, 2, 2).cell_count() == 1 << 56
expect "{Shape(4, 3)} and {Shape(4, 3, 2)}" == "4 x 3 and 4 x 3 x 2"

expect Shape(4, 3).wraps == Axes {} and Shape(4, 3, wraps: Axes { y: true }).wraps.y
expect Shape(4, 3) != Shape(4, 3, wraps: Axes { z: true })

test "a box shows the axes that it wraps along" {
  expect "{Shape(4, 3, wraps: Axes { y: true })}" == "4 x 3 (wrapping along y)"
  expect "{Shape(4, 3, 2, Axes { x: true, z: true })}" == "4 x 3 x 2 (wrapping along x and z)"
  expect "{Shape(4, 3, 2, Axes { x: true, y: true, z: true })}"
    == "4 x 3 x 2 (wrapping along x, y and z)"
}

test "the furthest coordinates are brought home" {
  far = Cell { x: Int.min_value(), y: Int.max_value(), z: -1 }
  expect Shape(3, 5, 7, Axes { x: true, y: true, z: true }).home(far) == Cell { x: 1, y: 2, z: 6 }
  expect Shape(3, 5, 7, Axes { x: true, y: true }).home(far) is none
}
