import maskgrid { Cell, Change, WrongSize, sides_3d }
import ./generators { Box3, Speckle, speckled }
import ./model { Mask, box_cells }
import ./notation { charted }

test "arrays of different types share a layout" {
  layout = charted("o#o/#o#")
  expect layout.filled(1.5) == [1.5, 1.5, 1.5]
  expect layout.filled_by(cell => "{cell.x},{cell.y}") == ["0,0", "2,0", "1,1"]
  expect layout.pack([1, 2, 3, 4, 5, 6]) == [1, 3, 5]
  expect layout.unpack([1, 3, 5], inactive: 0) == [1, 0, 3, 0, 5, 0]
}

// Each cell's value is the cell itself, so one that lands in the wrong place shows.
test "packing and unpacking leave each value with its cell" (box: Box3, speckle: Speckle) {
  mask = speckled(box, speckle)
  layout = mask.layout()
  whole = box_cells(mask.shape)
  nowhere = Cell { x: -1, y: -1 }
  expect layout.filled_by(cell => cell) == mask.cells
  expect layout.pack(whole) == mask.cells
  expect layout.unpack(mask.cells, nowhere)
    == whole.map(cell => if mask.cells.has(cell) { cell } else { nowhere })
}

test "an array of the wrong size is refused" {
  layout = charted("o#o/#o#")
  off_by = each(-1, 1)
  expect layout.pack(List.filled(6 + off_by, 0)) fails WrongSize { expected: 6, .. }
  expect layout.unpack(List.filled(3 + off_by, 0), 0) fails WrongSize { expected: 3, .. }
}

test "each active cell is asked for its value once, in order" (box: Box3, speckle: Speckle) {
  mask = speckled(box, speckle)
  var asked = List<Cell>()
  _ = mask.layout().filled_by(cell => {
    asked.push(cell)
    0
  })

  expect asked == mask.cells
}

data Refused { cell: Cell }

test "the first failure to make a value reaches the caller" {
  expect charted("o#o/#oo").filled_by(cell => {
    if cell.y == 1 { fail Refused { cell } }
    0
  }) fails Refused { cell: Cell { x: 1, y: 1, z: 0 } }
}

// Takes an array through each call that moves values. That it compiles shows that none asks more
// of their type than the others do.
fn expect_moved<T: Copy + Equal>(mask: Mask, value_of: fn(Cell) -> T, other: T) {
  layout = mask.layout()
  whole = box_cells(mask.shape).map(value_of)
  values = layout.filled_by(value_of)
  expect layout.pack(whole) == values and layout.pack(layout.unpack(values, other)) == values

  Change { layout: grown, plan } = layout.grow(sides_3d)
  expected = grown.filled_by(cell => if layout.has(cell) { value_of(cell) } else { other })
  expect plan.carry(values, other) == expected

  var carried = grown.filled(other)
  plan.carry_into(values, edit carried)
  expect carried == expected
}

test "every call takes values that own or borrow memory" (box: Box3, speckle: Speckle) {
  mask = speckled(box, speckle)
  expect_moved<Text>(mask, cell => "{cell}", "other")
  expect_moved<Str>(mask, cell => "123456789"[..cell.x], "other")
  expect_moved(mask, cell => Frozen.of(cell), Frozen.of(Cell { x: -1, y: -1 }))
}
