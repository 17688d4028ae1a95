// Gives `from_test` boxes on each side of 2^28 cells, and `from_mask` boxes on each side of 2^32,
// where each starts to find runs without a bitmap. They'd take too long in an ordinary test.

import maskgrid { Cell, Layout, Shape }
import /support/checks { check }

// Checks a layout against the test that made it, and against a mask of the same cells.
fn try_box(shape: Shape, is_active: fn(Cell) -> Bool) {
  var mask = List<Bool>(), active = List<Cell>()
  layout = Layout.from_test(shape, cell => {
    check(shape.index(cell) == mask.size, "each cell is asked about once, in reading order")
    answer = is_active(cell)
    mask.push(answer)
    if answer { active.push(cell) }
    answer
  })

  check(mask.size == shape.cell_count(), "every cell is asked about")
  check(layout.shape == shape and layout.size == active.size, "the layout has the active cells")
  for position, cell in active {
    check(layout.position(cell) == position, "an active cell has the next position")
    check(layout.cell(position) == cell, "a position leads to its cell")
  }

  check(layout == Layout.from_mask(shape, mask), "equal masks have equal layouts")
  Console.print("{shape}: {layout.size} cells in {layout.runs.size} runs")
}

// Checks a layout of a few cells at each end of a mask. The rest is never written, so it takes no
// memory.
fn try_mask(shape: Shape) {
  (right, bottom) = (shape.width - 1, shape.height - 1)
  active = [
    (0, 0),
    (right, 0),
    (0, 1),
    (right, bottom - 1),
    (right - 1, bottom),
    (right, bottom),
  ].map(((x, y)) => Cell { x, y })
  var mask = List.filled(shape.cell_count(), false)
  for cell in active { mask[shape.index(cell)] = true }

  layout = Layout.from_mask(shape, mask)
  check(layout.size == active.size and layout.runs.size == 5, "the layout has the active cells")
  for position, cell in active {
    check(layout.position(cell) == position, "an active cell has the next position")
    check(layout.cell(position) == cell, "a position leads to its cell")
  }
}

data Refused {}

fn main() {
  for shape in [Shape(1024, 512, 512), Shape(1025, 512, 512)] {
    // This has few runs. Some are whole rows, and one ends at the box's last cell.
    try_box(shape, cell => {
      (cell.z == 7 and cell.y < 3) or (cell.y == 511 and (cell.x == 0 or cell.x >= 2 * cell.z))
    })

    // This has enough runs to be given a bitmap.
    try_box(shape, cell => (cell.x + cell.y + cell.z) % 500 < 2)
  }

  // These have 2^32 - 1 cells, and 2^32 + 2^16.
  try_mask(Shape(65_535, 65_537))
  try_mask(Shape(65_536, 65_537))

  size = Layout.from_test(Shape(1025, 512, 512), cell => {
    if cell.z == 1 { fail Refused {} }
    true
  }).size catch Refused(_) {
    -1
  }

  check(size == -1, "a test that fails makes no layout")
}
