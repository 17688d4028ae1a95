// How a failure prints. runs.tests has `BadRun`, and wrap.tests has `DifferentShapes`.

import maskgrid { Layout, Run, Shape, sides_2d }
import ./notation { charted }

test "a refused box shows its sides, and the limits on them" {
  message = "{Shape(0, 2)}" catch refusal { "{refusal}" }
  expect message
    == "a grid can't be 0 x 2 x 1: it needs sides of at least 1, and at most 2^56 cells"
}

test "a refused array shows both sizes" {
  layout = charted("o#o/#o#")
  message = "{layout.unpack([1, 2], inactive: 0)}" catch refusal { "{refusal}" }
  expect message == "expected an array of 3 items, but it has 2"
}

test "a refused table shows its limit, and the layout's size" {
  row = Layout.from_runs(Shape(1 << 32, 1), [Run { x: 0, y: 0, size: 1 << 32 }])
  message = "{row.neighbors(sides_2d).columns.size}" catch refusal { "{refusal}" }
  expect message
    == "a neighbor table can hold 4294967295 active cells, but the layout has 4294967296"
}
