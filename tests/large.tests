// Compares the package with its plain version, on masks that are split among cores.

import maskgrid { Shape }
import ./plain { expect_plan, grid_where, large_shapes, streaked }

test "large arrays are packed and unpacked" {
  grid = streaked(each(large_shapes()), scale: each(4, 18), seed: 1)
  layout = grid.layout()
  whole = grid.positions.map(position => position else -1)
  values = List.filled_by(grid.cells.size, position => position)
  expect layout.pack(whole) == values
  expect layout.unpack(values, -1) == whole
}

test "large arrays are carried" {
  shape = each(large_shapes())
  (before, after) = (streaked(shape, each(4, 18), seed: 2), streaked(shape, each(4, 18), seed: 3))
  expect_plan(before.layout().plan_to(after.layout()), before, after)
}

test "a large array of values that own memory is carried" {
  shape = Shape(300, 300)
  (before, after) = (grid_where(shape, cell => cell.x != 7), grid_where(shape, cell => cell.y != 9))
  names = before.cells.map(cell => "{cell.x},{cell.y}")
  expect before.layout().plan_to(after.layout()).carry(names, "new")
    == after.cells.map(cell => if cell.x == 7 { "new" } else { "{cell.x},{cell.y}" })
}
