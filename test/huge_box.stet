// Gives `from_test` boxes on each side of 2^28 cells, above which it finds runs without a bitmap.
// They'd take too long to scan in an ordinary test.

import maskgrid { Cell, Layout, Shape }

fn check(holds: Bool, rule: Str) {
  if not holds { panic("it should be that {rule}") }
}

// Checks a layout against the test that made it, and against a mask of the same cells.
fn try_box(shape: Shape, is_active: fn(Cell) -> Bool) {
  var mask = List<Bool>(), active = List<Cell>()
  layout = Layout.from_test(shape, cell => {
    check(shape.index(cell) == mask.size, "each cell is asked about once, in reading order")
    answer = is_active(cell)
    mask.push(answer)
    if answer { active.push(cell) }
    answer
  })

  check(mask.size == shape.cell_count(), "every cell is asked about")
  check(layout.shape == shape and layout.size == active.size, "the layout has the active cells")
  for position, cell in active {
    check(layout.position(cell) == position, "an active cell has the next position")
    check(layout.cell(position) == cell, "a position leads to its cell")
  }

  check(layout == Layout.from_mask(shape, mask), "equal masks have equal layouts")
  Console.print("{shape}: {layout.size} cells in {layout.runs.size} runs")
}

data Refused {}

fn main() {
  for shape in [Shape(1024, 512, 512), Shape(1025, 512, 512)] {
    // This has few runs. Some are whole rows, and one ends at the box's last cell.
    try_box(shape, cell => {
      (cell.z == 7 and cell.y < 3) or (cell.y == 511 and (cell.x == 0 or cell.x >= 2 * cell.z))
    })

    // This has enough runs to be given a bitmap.
    try_box(shape, cell => (cell.x + cell.y + cell.z) % 500 < 2)
  }

  size = Layout.from_test(Shape(1025, 512, 512), cell => {
    if cell.z == 1 { fail Refused {} }
    true
  }).size catch Refused(_) {
    -1
  }

  check(size == -1, "a test that fails makes no layout")
}
