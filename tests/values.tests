import maskgrid { Cell, WrongSize }
import ./model { Box3, Speckle, box_cells, drawn, speckled }

test "arrays of different types share a layout" {
  layout = drawn("#.#/.#.")
  expect layout.filled(1.5) == [1.5, 1.5, 1.5]
  expect layout.filled_by(cell => "{cell.x},{cell.y}") == ["0,0", "2,0", "1,1"]
  expect layout.pack([1, 2, 3, 4, 5, 6]) == [1, 3, 5]
  expect layout.unpack([1, 3, 5], inactive: 0) == [1, 0, 3, 0, 5, 0]
}

// Each cell's value is the cell itself, so one that lands in the wrong place shows.
test "packing and unpacking leave each value with its cell" (box: Box3, speckle: Speckle) {
  mask = speckled(box, speckle)
  layout = mask.layout()
  whole = box_cells(mask.shape)
  nowhere = Cell { x: -1, y: -1 }
  expect layout.filled_by(cell => cell) == mask.cells
  expect layout.pack(whole) == mask.cells
  expect layout.unpack(mask.cells, nowhere)
    == whole.map(cell => if mask.cells.has(cell) { cell } else { nowhere })
}

test "an array of the wrong size is refused" {
  layout = drawn("#.#/.#.")
  off_by = each(-1, 1)
  expect layout.pack(List.filled(6 + off_by, 0)) fails WrongSize { expected: 6, .. }
  expect layout.unpack(List.filled(3 + off_by, 0), 0) fails WrongSize { expected: 3, .. }
}
