// Boxes whose edges wrap around.

import maskgrid {
  Axes, Block, Cell, DifferentShapes, Layout, Offset, Shape, around_3d, sides_2d, sides_3d,
}
import ./generators { Box3, Speckle, Step, Streaks, speckled }
import ./model { expect_change, expect_plan, expect_same, landing }
import ./notation { blocks, charted }
import ./plain { expect_layout }

const along_x = Axes { x: true }
const along_x_and_y = Axes { x: true, y: true }
const along_all = Axes { x: true, y: true, z: true }

// Lists each position's neighbor, with - for none.
fn column(layout: Layout, offset: Offset) -> Text {
  table = layout.neighbors([offset])
  List
    .filled_by(layout.size, position => {
      if table.get(position, 0) is some(target) { "{target}" } else { "-" }
    })
    .join(" ")
}

test "coordinates outside the box have no position until they're brought home" {
  layout = charted("oooo/oooo/oooo", along_x)
  expect layout.shape.home(Cell { x: -1, y: 2 }) == Cell { x: 3, y: 2 }
  expect layout.shape.home(Cell { x: 9, y: 0 }) == Cell { x: 1, y: 0 }
  expect layout.shape.home(Cell { x: 0, y: 3 }) is none
  expect layout.position(Cell { x: -1, y: 2 }) is none
}

test "twins are unequal and can't be combined, but have a plan between them" {
  ring = charted("oooo/oooo/oooo", along_x)
  walled = ring.with_wraps(Axes {})
  expect ring != walled
  expect ring.union(walled) fails DifferentShapes { .. }
  expect ring.intersection(walled) fails DifferentShapes { .. }
  expect walled.difference(ring) fails DifferentShapes { .. }
  expect ring.plan_to(walled).copies == blocks([(0, 0, 12)])
  expect walled.plan_to(ring).copies == blocks([(0, 0, 12)])

  message = "{ring.union(walled).layout.size}" catch refusal { "{refusal}" }
  expect message == "a mask of 4 x 3 (wrapping along x) can't be combined with one of 4 x 3"
}

test "a twin has the same cells and positions" (box: Box3, speckle: Speckle, wraps: Axes) {
  mask = speckled(box, speckle)
  twin = mask.layout().with_wraps(wraps)
  expect_same(twin, mask.with_wraps(wraps))
  expect twin == mask.with_wraps(wraps).layout() and twin.with_wraps(Axes {}) == mask.layout()
}

test "a twin is the layout that its box would have given, with many runs or few" (
  streaks: Streaks,
  wraps: Axes,
) {
  grid = streaks.grid()
  expect_layout(grid.layout().with_wraps(wraps), grid.with_wraps(wraps))
}

test "plans and combinations take no notice of wrapping" (
  box: Box3,
  first: Speckle,
  second: Speckle,
  wraps: Axes,
  other_wraps: Axes,
) {
  (left, right) = (speckled(box, first).with_wraps(wraps), speckled(box, second).with_wraps(wraps))
  (a, b) = (left.layout(), right.layout())
  expect_plan(a.plan_to(b.with_wraps(other_wraps)), left, right)
  expect_change(a.union(b), left, cell => left.cells.has(cell) or right.cells.has(cell))
  expect_change(a.difference(b), left, cell => left.cells.has(cell) and not right.cells.has(cell))
}

test "a mask grows across a seam, and keeps its values" {
  flood = charted("o###o/o####", along_x).grow(sides_2d)
  expect flood.layout == charted("oo#oo/oo##o", along_x)
  expect flood.plan.copies == blocks([(0, 0, 1), (1, 3, 2)])
  expect flood.plan.carry([10, 20, 30], fresh: 0) == [10, 0, 0, 20, 30, 0, 0]
  expect charted("o####", along_x).grow([Offset { x: 7 }]).layout == charted("o#o##", along_x)
}

test "a mask only shrinks from the edges that don't wrap" {
  full = "oooo/oooo/oooo"
  ebb = charted(full, along_x).shrink(sides_2d)
  expect ebb.layout == charted("####/oooo/####", along_x) and ebb.plan.copies == blocks([(4, 0, 4)])
  expect charted(full, along_x_and_y).shrink(sides_2d).layout == charted(full, along_x_and_y)
  expect charted(full, along_x_and_y).shrink(sides_3d).layout.size == 0
  expect charted(full, along_all).shrink(sides_3d).layout == charted(full, along_all)
  expect charted("oooo/ooo#/oooo", along_x).shrink(sides_2d).layout
    == charted("####/#o##/####", along_x)
}

test "the longest offsets grow and shrink a mask by what's left over" {
  // Both are 1 more than a multiple of 3.
  far = each(Int.min_value(), Int.max_value())
  for (picture, offset) in [
    ("oo#", Offset { x: far }),
    ("o/o/#", Offset { y: far }),
    ("o|o|#", Offset { z: far }),
  ] {
    layout = charted(picture, along_all)
    expect layout.grow([offset]).layout.size == 3
    expect layout.shrink([offset]).layout.filled_by(cell => cell) == [Cell { x: 0, y: 0 }]
  }

  layout = charted("oo#/ooo", along_x)
  expect layout.grow([Offset { x: far, y: far }]).layout == layout
  expect layout.shrink([Offset { x: far, y: far }]).layout.size == 0
}

test "a step that leaves by a wrapping edge comes in at the opposite one" {
  ring = charted("oo#o/o#oo", along_x)
  expect column(ring, Offset { x: 1 }) == "1 - 0 - 5 3"
  expect ring.links(Offset { x: 1 }) == blocks([(0, 1, 1), (2, 0, 1), (4, 5, 1), (5, 3, 1)])
  expect column(ring, Offset { x: -1 }) == "2 0 - 5 - 4"
  expect column(ring, Offset { y: 1 }) == "3 - 5 - - -"

  walled = ring.with_wraps(Axes {})
  expect walled.runs == ring.runs and column(walled, Offset { x: 1 }) == "1 - - - 5 -"
}

test "a step goes the way that it points" {
  ring = charted("oo#oo", along_x)
  expect column(ring, Offset { x: 2 }) == "- - 0 1"
  expect ring.links(Offset { x: 2 }) == blocks([(2, 0, 2)])
  expect column(ring, Offset { x: -3 }) == "- 2 - -"
}

test "a step as long as its side needs the whole ring" {
  ring = charted("ooo/oo#", along_x)
  expect column(ring, Offset { x: 3 }) == "0 1 2 - -"
  far = Offset { x: each(4, Int.min_value(), Int.max_value()) }
  expect column(ring, far) == "1 2 0 - -" and ring.links(far) == blocks([(0, 1, 2), (2, 0, 1)])
  expect column(ring, Offset { y: 2 }) == "- - - - -"
  expect ring.links(Offset { x: 1, y: Int.min_value() }).is_empty()
  expect column(charted("o/o", along_x), Offset { x: 1 }) == "0 1"
}

test "a step may cross several seams at once, but cuts no corner" {
  expect column(charted("o#o/###/o#o", along_x_and_y), Offset { x: 1, y: 1 }) == "- - - 0"
  expect column(charted("o#o/###/##o", along_x_and_y), Offset { x: 1, y: 1 }) == "- - -"
}

test "blocks are in order of where they start, though their ends aren't" {
  stack = charted("oo|o#|oo", Axes { z: true })
  expect column(stack, Offset { z: 1 }) == "2 - 3 0 1"
  expect stack.links(Offset { z: 1 }) == blocks([(0, 2, 1), (2, 3, 1), (3, 0, 2)])
}

// Moves each cell by `turn`, which only goes along wrapping axes.
fn turned(layout: Layout, turn: Offset) -> Layout {
  back = Offset { x: -turn.x, y: -turn.y, z: -turn.z }
  Layout.from_test(layout.shape, cell => layout.has(landing(layout.shape, cell, back)))
}

fn expect_turning_changes_nothing(layout: Layout, by: Offset, offsets: [Offset]) {
  Axes { x, y, z } = layout.shape.wraps
  turn = Offset { x: by.x * Int(x), y: by.y * Int(y), z: by.z * Int(z) }
  other = turned(layout, turn)
  for stencil in [offsets, offsets.first_items(1)] {
    expect other.grow(stencil).layout == turned(layout.grow(stencil).layout, turn)
    expect other.shrink(stencil).layout == turned(layout.shrink(stencil).layout, turn)
  }

  moved = layout.filled_by(cell => {
    other.position(landing(layout.shape, cell, turn)) else panic("each cell was turned")
  })

  (table, other_table) = (layout.neighbors(offsets), other.neighbors(offsets))
  for direction in 0..offsets.size {
    expect moved.map(position => other_table.get(position, direction)) == List.filled_by(
      layout.size,
      position => table.get(position, direction).map(to => moved[to]),
    )
  }
}

test "the seam is nowhere special" (
  box: Box3,
  speckle: Speckle,
  wraps: Axes,
  turn: [i8; 3],
  steps: List<Step>,
) {
  layout = speckled(box, speckle).with_wraps(wraps).layout()
  by = Offset { x: turn[0], y: turn[1], z: turn[2] }
  expect_turning_changes_nothing(layout, by, steps.map(step => step.offset()))
  expect_turning_changes_nothing(layout, by, around_3d)
}

test "the seam is nowhere special in long rows, or for long steps" (
  streaks: Streaks,
  wraps: Axes,
  turn: [i8; 3],
  length: i16,
  step: Step,
) {
  expect_turning_changes_nothing(
    streaks.grid().with_wraps(wraps).layout(),
    Offset { x: turn[0], y: turn[1], z: turn[2] },
    [Offset { ..step.offset(), x: length }, step.offset()],
  )
}
