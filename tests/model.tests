// A slow and obvious version of the package, written from SPEC.md and NOTES.md, and masks to try it
// on.

import maskgrid { Axes, Block, Cell, Change, Layout, Offset, Plan, Run, Shape }
import random

// A mask is just a list of its active cells, and a cell's position is its place in that list.
pub data Mask { shape: Shape, cells: List<Cell> }

// Lists the cells of a box in reading order, with a margin around it.
pub fn box_cells(shape: Shape, margin: Int = 0) -> List<Cell> {
  var cells = List<Cell>()
  for z in -margin..shape.depth + margin {
    for y in -margin..shape.height + margin {
      for x in -margin..shape.width + margin { cells.push(Cell { x, y, z }) }
    }
  }

  cells
}

pub fn mask_where(shape: Shape, is_active: fn(Cell) -> Bool) -> Mask {
  Mask { shape, cells: box_cells(shape).filter(is_active) }
}

pub fn Mask.layout(self) -> Layout {
  Layout.from_mask(@shape, box_cells(@shape).map(cell => @cells.has(cell)))
}

// Reads a picture such as "oo#/o##|ooo/###", in which o is an active cell and # an inactive one.
// A / ends a row, and a | ends a layer.
pub fn charted(picture: Str, wraps: Axes = Axes {}) -> Layout {
  layers = picture.split('|').map(layer => layer.split('/').list())
  shape = Shape(layers[0][0].size, layers[0].size, layers.size, wraps)
  Layout.from_test(shape, cell => layers[cell.z][cell.y][cell.x] == 'o')
}

pub fn blocks(triples: [(Size, Size, Size)]) -> List<Block> {
  triples.map(((from, to, size)) => Block { from, to, size })
}

pub fn Mask.with_wraps(self, wraps: Axes) -> Mask {
  Mask { ..self, shape: Shape(@shape.width, @shape.height, @shape.depth, wraps) }
}

// What a test generates in place of a mask, so that empty, sparse, dense and full ones all come up.
pub data Box3 { width: Width, height: Height, depth: Depth }
pub data Speckle { eighths_active: Eighths, seed: u32 }
pub type Width = Int where 1 <= it <= 9
pub type Height = Int where 1 <= it <= 4
pub type Depth = Int where 1 <= it <= 3
pub type Eighths = Int where 0 <= it <= 8

pub fn speckled(box: Box3, speckle: Speckle) -> Mask {
  var rng = random.new(speckle.seed)
  mask_where(Shape(box.width, box.height, box.depth), _ => rng.below(8) < speckle.eighths_active)
}

// Checks all that a layout tells its user against a mask.
pub fn expect_same(layout: Layout, mask: Mask) {
  expect layout.shape == mask.shape and layout.size == mask.cells.size
  for cell in box_cells(mask.shape, margin: 1) {
    expect layout.position(cell) == mask.cells.find(cell)
    expect layout.has(cell) == mask.cells.has(cell)
  }

  expect List.filled_by(layout.size, position => layout.cell(position)) == mask.cells
  expect layout.runs.flat_map(run => List.filled_by(run.size, at => run.cell(at))) == mask.cells
  for run in layout.runs {
    expect mask.cells[run.position] == run.cell(0)
    expect not mask.cells.has(Cell { x: run.end(), y: run.y, z: run.z })
  }
}

// Checks a plan against one that's made a cell at a time, and then carries an array by it.
pub fn expect_plan(plan: Plan, before: Mask, after: Mask) {
  var copies = List<Block>()
  for to, cell in after.cells {
    from = before.cells.find(cell) else continue
    continues = from > 0 and to > 0 and before.cells[from - 1] == after.cells[to - 1]
    if continues {
      copies[copies.size - 1].size += 1
    } else {
      copies.push(Block { from, to, size: 1 })
    }
  }

  expect plan.copies == copies
  expect plan.old_size == before.cells.size and plan.new_size == after.cells.size

  // Each cell's value is the cell itself, so one that lands in the wrong place shows.
  fresh = Cell { x: -1, y: -1 }
  expected = after.cells.map(cell => if before.cells.has(cell) { cell } else { fresh })
  expect plan.carry(before.cells, fresh) == expected

  var carried = List.filled(after.cells.size, fresh)
  plan.carry_into(before.cells, edit carried)
  expect carried == expected
}

pub fn expect_change(change: Change, before: Mask, is_active: fn(Cell) -> Bool) {
  after = mask_where(before.shape, is_active)
  expect_same(change.layout, after)
  expect_plan(change.plan, before, after)
}

// Lists all the masks of a small box.
pub fn every_mask(shape: Shape) -> List<Mask> {
  cells = box_cells(shape)
  List.filled_by(1 << cells.size, bits => {
    mask_where(shape, cell => (bits >> (cells.find(cell) else panic("it's in the box"))) % 2 == 1)
  })
}

// What a test generates in place of an offset, since most offsets would leave a small box.
pub data Step { x: Reach, y: Reach, z: Reach }
pub type Reach = Int where -2 <= it <= 2

pub fn Step.offset(self) -> Offset { Offset { x: @x, y: @y, z: @z } }

// Every offset that's no longer than the radius, in reading order.
pub fn ball(radius: Int) -> List<Offset> {
  box_cells(Shape(1, 1, 1), margin: radius)
    .filter(cell => cell.x * cell.x + cell.y * cell.y + cell.z * cell.z <= radius * radius)
    .map(cell => Offset { x: cell.x, y: cell.y, z: cell.z })
}

// The offsets of a ball whose z is 0.
pub fn disc(radius: Int) -> List<Offset> {
  side = 2 * radius + 1
  List
    .filled_by(side * side, at => Offset { x: at % side - radius, y: at / side - radius })
    .filter(offset => offset.x * offset.x + offset.y * offset.y <= radius * radius)
}

pub fn squares(shape: Shape, side: Int) -> Layout {
  Layout.from_test(shape, cell => (cell.x / side + cell.y / side) % 2 == 0)
}

pub fn stepped(cell: Cell, offset: Offset) -> Cell {
  Cell { x: cell.x + offset.x, y: cell.y + offset.y, z: cell.z + offset.z }
}

// Goes a side at a time along each wrapping axis, until the cell is within the box along it.
pub fn brought_home(shape: Shape, cell: Cell) -> Cell {
  Cell {
    x: within_side(cell.x, shape.width, shape.wraps.x),
    y: within_side(cell.y, shape.height, shape.wraps.y),
    z: within_side(cell.z, shape.depth, shape.wraps.z),
  }
}

fn within_side(coordinate: Int, side: Int, wraps: Bool) -> Int {
  var home = coordinate
  while wraps and home < 0 { home += side }
  while wraps and home >= side { home -= side }
  home
}

pub fn landing(shape: Shape, cell: Cell, offset: Offset) -> Cell {
  brought_home(shape, stepped(cell, offset))
}

// Walks along a run a cell at a time, and brings each one home.
pub fn walked(shape: Shape, run: Run) -> List<Cell> {
  List.filled_by(run.size, along => brought_home(shape, run.cell(along)))
}

pub fn is_refused(shape: Shape, run: Run) -> Bool {
  run.size < 1 or walked(shape, run).any(cell => not shape.has(cell))
}

// Offsets that leave every box, and would overflow if they were added to a cell.
pub fn extreme_offsets() -> List<Offset> {
  [Int.min_value(), Int.max_value()].flat_map(far => {
    [Offset { x: far }, Offset { y: far }, Offset { z: far }]
  })
}

// Finds a cell's neighbor by looking at each cell between the two.
pub fn Mask.neighbor(self, cell: Cell, offset: Offset) -> Int? {
  far = stepped(cell, offset)
  for z in min(cell.z, far.z)..=max(cell.z, far.z) {
    for y in min(cell.y, far.y)..=max(cell.y, far.y) {
      for x in min(cell.x, far.x)..=max(cell.x, far.x) {
        if not @cells.has(brought_home(@shape, Cell { x, y, z })) { return none }
      }
    }
  }

  @cells.find(brought_home(@shape, far))
}
