// Wraps an ocean of 1440 x 720 x 50 in a built program, which uses threads and vector instructions,
// and checks a sample of its cells one at a time. Half of the sample is at the seam along x.

import maskgrid { Axes, Cell, Layout, Offset, Shape, around_3d }
import /support/checks { check }

// The position of the cell that a step lands on.
fn landing(sea: Layout, cell: Cell, x: Int, y: Int, z: Int) -> Size? {
  sea.position(try sea.shape.home(Cell { x: cell.x + x, y: cell.y + y, z: cell.z + z }))
}

// The offset has to be to a cell that touches this one.
fn neighbor(sea: Layout, cell: Cell, offset: Offset) -> Size? {
  for z in [0, offset.z] {
    for y in [0, offset.y] {
      for x in [0, offset.x] { _ = try landing(sea, cell, x, y, z) }
    }
  }

  landing(sea, cell, offset.x, offset.y, offset.z)
}

fn sample(shape: Shape) -> List<Cell> {
  var cells = List<Cell>()
  for z in 0..shape.depth {
    for y in 0..shape.height {
      inner = (7 * y + 31 * z) % (shape.width - 1)
      for x in [0, shape.width - 1, inner, inner + 1] { cells.push(Cell { x, y, z }) }
    }
  }

  cells
}

fn try_sea(sea: Layout) {
  cells = sample(sea.shape)
  (grown, shrunk) = (sea.grow(around_3d).layout, sea.shrink(around_3d).layout)
  for cell in cells {
    wet = around_3d.count(step => landing(sea, cell, step.x, step.y, step.z) is not none)
    check(
      grown.has(cell) == (sea.has(cell) or wet > 0),
      "growing adds each cell that touches water",
    )
    check(shrunk.has(cell) == (sea.has(cell) and wet == 26), "shrinking leaves just open water")
  }

  for offset in around_3d {
    (table, links) = (sea.neighbors([offset]), sea.links(offset))
    for cell in cells {
      from = sea.position(cell) else continue
      to = neighbor(sea, cell, offset)
      check(table.get(from, 0) == to, "a table has the links that cross no land")
      link = links.get(links.partition_point(each => each.from + each.size <= from))
      linked = if link is some(found) and found.from <= from {
        Size.of(found.to + (from - found.from))
      } else {
        none
      }

      check(linked == to, "the blocks have the same links")
    }
  }
}

fn main() {
  floor = List.filled_by(1440 * 720, at => {
    (x, y) = (F64(at % 1440), F64(at / 1440))
    30.0 + 42.0 * (x / 130.0).sin() * (y / 95.0).cos() + 14.0 * (x / 7.1 - y / 5.3).sin()
  })

  sea = Layout.from_test(Shape(1440, 720, 50), cell => F64(cell.z) < floor[cell.y * 1440 + cell.x])
  try_sea(sea.with_wraps(Axes { x: true }))
  try_sea(sea.with_wraps(Axes { x: true, y: true, z: true }))
}
