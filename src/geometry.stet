// The box that a mask fills, the cells in it, and the steps between them.

// The largest Size. Keeping a box within it lets a Size number all of its cells.
const max_cells = 1 << 56

// A place in a grid, counted from 0. In two dimensions, leave out z.
pub data Cell { x: Int, y: Int, z: Int = 0 }

// A step from one cell to another.
pub data Offset { x: Int = 0, y: Int = 0, z: Int = 0 }

// The box around a mask. A grid in two dimensions has a depth of 1.
pub type Shape { pub readonly width: Size, pub readonly height: Size, pub readonly depth: Size }
  claim @width >= 1, @height >= 1, @depth >= 1, @width * @height * @depth <= max_cells

Shape is Equal

Shape is Shown {
  fn text(self) -> Text {
    if @depth == 1 { "{@width} x {@height}" } else { "{@width} x {@height} x {@depth}" }
  }
}

pub data BadShape { width: Int, height: Int, depth: Int }

BadShape is Shown {
  fn text(self) -> Text {
    "a grid can't be {@width} x {@height} x {@depth}: "
      + "it needs sides of at least 1, and at most 2^56 cells"
  }
}

pub fn Shape.new(width: Int, height: Int, depth: Int = 1) -> Shape fails BadShape {
  claim succeeds == (min(width, min(height, depth)) >= 1 and width * height * depth <= max_cells)
  claim if succeeds {
    result.width == width and result.height == height and result.depth == depth
  }

  if width >= 1 and height >= 1 and depth >= 1 and width <= max_cells / height / depth {
    return Shape { width, height, depth }
  }

  fail BadShape { width, height, depth }
}

// Counts all the cells in the box, active or not.
pub fn Shape.cell_count(self) -> Size { @width * @height * @depth }

pub fn Shape.has(self, cell: Cell) -> Bool {
  0 <= cell.x < @width and 0 <= cell.y < @height and 0 <= cell.z < @depth
}

// Returns where a cell is in an array of the whole box, in which x varies fastest, and z slowest.
pub fn Shape.index(self, cell: Cell) -> Size {
  require @has(cell)
  claim never panics
  claim result < @width * @height * @depth
  claim result == cell.x + cell.y * @width + cell.z * @width * @height

  (cell.z * @height + cell.y) * @width + cell.x
}

// Whether some two cells of the box are this far apart. Adding such an offset to a cell of the box
// can't overflow.
pub fn Shape.spans(self, offset: Offset) -> Bool {
  -@width < offset.x < @width and -@height < offset.y < @height and -@depth < offset.z < @depth
}
