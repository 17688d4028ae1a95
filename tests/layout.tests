import maskgrid { Cell, Layout, Offset, Run, Shape, WrongSize }
import ./generators { Box3, Speckle, every_mask, speckled }
import ./model { box_cells, expect_same }
import ./notation { charted }

test "active cells are numbered along each row" {
  layout = charted("oo#o/####/#ooo")
  expect layout.runs == [
    Run { x: 0, y: 0, z: 0, size: 2, position: 0 },
    Run { x: 3, y: 0, z: 0, size: 1, position: 2 },
    Run { x: 1, y: 2, z: 0, size: 3, position: 3 },
  ]

  expect layout.position(Cell { x: 2, y: 2 }) == 4
  expect layout.position(Cell { x: 2, y: 0 }) is none
  expect layout.cell(2) == Cell { x: 3, y: 0 }
}

test "a caller can use a run's own calls, and a box's" {
  layout = charted("o#ooo")
  (run, shape) = (layout.runs[1], layout.shape)
  expect run.end() == 5 and run.cell(2) == Cell { x: 4, y: 0 }
  expect run.between(3, 5) == Run { x: 3, y: 0, size: 2, position: 2 }
  expect shape.cell_count() == 5 and not shape.has(Cell { x: 5, y: 0 })
  expect shape.spans(Offset { x: -4 }) and not shape.spans(Offset { x: 5 })
}

test "a caller can also reach the calls on runs that are meant for the package" {
  [first, second] = charted("o#ooo").runs else panic("it has two runs")
  expect first.shares_row(second) and first.starts_before(second) and first.ends_before(second)
  expect first.overlap(second) is none and second.overlap(second) == second
  expect second.stepped_back(Offset { x: 1 }) == Run { ..second, x: 1 }
}

test "a layout agrees with a plain list of cells" (box: Box3, speckle: Speckle) {
  mask = speckled(box, speckle)
  expect_same(mask.layout(), mask)
}

test "a cell far outside the box has no position" {
  far = each(Int.min_value(), Int.max_value())
  layout = charted("oo/oo")
  expect layout.position(Cell { x: far, y: 0 }) is none
  expect layout.position(Cell { x: 0, y: far }) is none
  expect layout.position(Cell { x: 0, y: 0, z: far }) is none
}

test "a mask of the wrong size is refused" {
  size = each(0, 5, 7)
  expect Layout.from_mask(Shape(3, 2), List.filled(size, true)) fails WrongSize { expected: 6, .. }
}

test "the test is asked about each cell once, in reading order" {
  var asked = List<Cell>()
  shape = Shape(5, 3, 2)
  _ = Layout.from_test(shape, cell => {
    asked.push(cell)
    cell.x % 3 != 1
  })

  expect asked == box_cells(shape)
}

data Unreadable { x: Int }

test "the test's own failure reaches the caller" {
  expect Layout.from_test(Shape(5, 3), cell => {
    if cell.x == 2 { fail Unreadable { x: cell.x } }
    true
  }) fails Unreadable { x: 2 }
}

test "a layout has the cells that pass the test, however its rows fall in words" {
  layout = Layout.from_test(Shape(each(1, 13, 67), 2), cell => (cell.x + cell.y) % 3 != 0)
  expect layout.has(Cell { x: 0, y: 1 }) and not layout.has(Cell { x: 0, y: 0 })
}

data Refused {}

test "a test that fails makes no layout" {
  for refused in [1, 9] {
    size = Layout.from_test(Shape(3, 2), cell => {
      if cell.x == refused { fail Refused {} }
      cell.y == 1
    }).size catch Refused(_) {
      -1
    }

    expect size == if refused == 1 { -1 } else { 3 }
  }
}

test "layouts are equal exactly when their boxes and cells are" {
  masks = every_mask(Shape(2, 2)) + every_mask(Shape(4, 1)) + every_mask(Shape(2, 1, 2))
  layouts = masks.map(mask => mask.layout())
  for i, a in masks {
    for j, b in masks { expect (layouts[i] == layouts[j]) == (a == b) }
  }
}
