// Boxes whose edges wrap around.

import maskgrid { Axes, Block, Cell, DifferentShapes, Layout, Shape }
import ./model { Box3, Speckle, expect_change, expect_plan, expect_same, speckled }
import ./plain { Streaks, expect_layout, grid_where }

const along_x = Axes { x: true }

// Reads a picture such as "oo#/o##|ooo/###", in which o is an active cell, / ends a row and | ends
// a layer.
fn charted(picture: Str, wraps: Axes) -> Layout {
  layers = picture.split('|').map(layer => layer.split('/').list())
  shape = Shape(layers[0][0].size, layers[0].size, layers.size, wraps)
  Layout.from_test(shape, cell => layers[cell.z][cell.y][cell.x] == 'o')
}

fn blocks(triples: [(Size, Size, Size)]) -> List<Block> {
  triples.map(((from, to, size)) => Block { from, to, size })
}

test "coordinates outside the box have no position until they're brought home" {
  layout = charted("oooo/oooo/oooo", along_x)
  expect layout.shape.home(Cell { x: -1, y: 2 }) == Cell { x: 3, y: 2 }
  expect layout.shape.home(Cell { x: 9, y: 0 }) == Cell { x: 1, y: 0 }
  expect layout.shape.home(Cell { x: 0, y: 3 }) is none
  expect layout.position(Cell { x: -1, y: 2 }) is none
}

test "twins are unequal and can't be combined, but have a plan between them" {
  ring = charted("oooo/oooo/oooo", along_x)
  walled = ring.with_wraps(Axes {})
  expect ring != walled
  expect ring.union(walled) fails DifferentShapes { .. }
  expect ring.intersection(walled) fails DifferentShapes { .. }
  expect walled.difference(ring) fails DifferentShapes { .. }
  expect ring.plan_to(walled).copies == blocks([(0, 0, 12)])
  expect walled.plan_to(ring).copies == blocks([(0, 0, 12)])

  message = "{ring.union(walled).layout.size}" catch refusal { "{refusal}" }
  expect message == "a mask of 4 x 3 (wrapping along x) can't be combined with one of 4 x 3"
}

test "a twin has the same cells and positions" (box: Box3, speckle: Speckle, wraps: Axes) {
  mask = speckled(box, speckle)
  twin = mask.layout().with_wraps(wraps)
  expect_same(twin, mask.with_wraps(wraps))
  expect twin == mask.with_wraps(wraps).layout() and twin.with_wraps(Axes {}) == mask.layout()
}

test "a twin is the layout that its box would have given, with many runs or few" (
  streaks: Streaks,
  wraps: Axes,
) {
  grid = streaks.grid()
  wrapped = grid_where(grid.shape.with_wraps(wraps), cell => grid.has(cell))
  expect_layout(grid.layout().with_wraps(wraps), wrapped)
}

test "plans and combinations take no notice of wrapping" (
  box: Box3,
  first: Speckle,
  second: Speckle,
  wraps: Axes,
  other_wraps: Axes,
) {
  (left, right) = (speckled(box, first).with_wraps(wraps), speckled(box, second).with_wraps(wraps))
  (a, b) = (left.layout(), right.layout())
  expect_plan(a.plan_to(b.with_wraps(other_wraps)), left, right)
  expect_change(a.union(b), left, cell => left.cells.has(cell) or right.cells.has(cell))
  expect_change(a.difference(b), left, cell => left.cells.has(cell) and not right.cells.has(cell))
}
