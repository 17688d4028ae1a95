// The box that a mask fills, the cells in it, and the steps between them.

import bytes { Bytes }
import json { Json }
import ./meaning { home_of, in_box, point_of }

// The largest Size. Keeping a box within it lets a Size number all of its cells.
const max_cells = 1 << 56

// A place in a grid, counted from 0. In two dimensions, leave out z.
pub data Cell { x: Int, y: Int, z: Int = 0 }

// A step from one cell to another.
pub data Offset { x: Int = 0, y: Int = 0, z: Int = 0 }

// Some of the three axes, such as `Axes { x: true }`.
pub data Axes { x: Bool = false, y: Bool = false, z: Bool = false }

// The box around a mask. A grid in two dimensions has a depth of 1.
pub type Shape {
  pub readonly width: Size,
  pub readonly height: Size,
  pub readonly depth: Size,

  // Along these axes, a step that leaves by one edge comes in at the opposite one.
  pub readonly wraps: Axes,
}
  claim @width >= 1, @height >= 1, @depth >= 1, "needs sides of at least 1"
  claim @width * @height * @depth <= max_cells, "can have at most 2^56 cells"

Shape is Equal

// A box that's loaded is tested against the claims above.
pub Shape is Json, Bytes

Shape is Shown {
  fn text(self) -> Text {
    sides = if @depth == 1 { "{@width} x {@height}" } else { "{@width} x {@height} x {@depth}" }
    if @wraps == Axes {} { sides } else { "{sides} (wrapping along {names_of(@wraps)})" }
  }
}

fn names_of(axes: Axes) -> Text {
  if axes.x and axes.y and axes.z { return "x, y and z" }
  var names = List<Text>()
  if axes.x { names.push("x") }
  if axes.y { names.push("y") }
  if axes.z { names.push("z") }
  names.join(" and ")
}

pub data BadShape { width: Int, height: Int, depth: Int }

BadShape is Shown {
  fn text(self) -> Text {
    "a grid can't be {@width} x {@height} x {@depth}: "
      + "it needs sides of at least 1, and at most 2^56 cells"
  }
}

pub fn Shape.new(width: Int, height: Int, depth: Int = 1, wraps: Axes = Axes {}) -> Shape
    fails BadShape {
  claim succeeds == (min(width, min(height, depth)) >= 1 and width * height * depth <= max_cells)
  claim if succeeds {
    result.width == width
      and result.height == height
      and result.depth == depth
      and result.wraps == wraps
  }

  if width >= 1 and height >= 1 and depth >= 1 and width <= max_cells / height / depth {
    return Shape { width, height, depth, wraps }
  }

  fail BadShape { width, height, depth }
}

// Returns the box with the same sides that wraps along just these axes.
pub fn Shape.with_wraps(self, wraps: Axes) -> Shape { Shape { ..self, wraps } }

// Counts all the cells in the box, active or not.
pub fn Shape.cell_count(self) -> Size { @width * @height * @depth }

pub fn Shape.has(self, cell: Cell) -> Bool {
  0 <= cell.x < @width and 0 <= cell.y < @height and 0 <= cell.z < @depth
}

// Brings any coordinates into the box, by taking them modulo the side along each wrapping axis.
// Returns none if they're outside it along another.
pub fn Shape.home(self, cell: Cell) -> Cell? {
  claim never panics
  claim (result is not none) == in_box(self, home_of(self, point_of(cell)))
  claim if result is some(home) { point_of(home) == home_of(self, point_of(cell)) }

  home = Cell {
    x: if @wraps.x { cell.x.floor_mod(@width) } else { cell.x },
    y: if @wraps.y { cell.y.floor_mod(@height) } else { cell.y },
    z: if @wraps.z { cell.z.floor_mod(@depth) } else { cell.z },
  }

  if @has(home) { home } else { none }
}

// Returns where a cell is in an array of the whole box, in which x varies fastest, and z slowest.
pub fn Shape.index(self, cell: Cell) -> Size {
  require @has(cell)
  claim never panics
  claim result < @width * @height * @depth
  claim result == cell.x + cell.y * @width + cell.z * @width * @height

  (cell.z * @height + cell.y) * @width + cell.x
}

// Whether some two cells of the box are this far apart. Adding such an offset to a cell of the box
// can't overflow. Callers can reach this, but it's meant for the package.
pub fn Shape.spans(self, offset: Offset) -> Bool {
  -@width < offset.x < @width and -@height < offset.y < @height and -@depth < offset.z < @depth
}
