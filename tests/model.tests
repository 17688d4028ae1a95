// A slow and obvious version of the package, written from SPEC.md and NOTES.md.

import maskgrid { Axes, Block, Cell, Change, Layout, Offset, Plan, Run, Shape }

// A mask is just a list of its active cells, and a cell's position is its place in that list.
pub data Mask { shape: Shape, cells: List<Cell> }

// Lists the cells of a box in reading order, with a margin around it.
pub fn box_cells(shape: Shape, margin: Int = 0) -> List<Cell> {
  var cells = List<Cell>()
  for z in -margin..shape.depth + margin {
    for y in -margin..shape.height + margin {
      for x in -margin..shape.width + margin { cells.push(Cell { x, y, z }) }
    }
  }

  cells
}

pub fn mask_where(shape: Shape, is_active: fn(Cell) -> Bool) -> Mask {
  Mask { shape, cells: box_cells(shape).filter(is_active) }
}

pub fn Mask.layout(self) -> Layout {
  Layout.from_mask(@shape, box_cells(@shape).map(cell => @cells.has(cell)))
}

pub fn Mask.with_wraps(self, wraps: Axes) -> Mask {
  Mask { ..self, shape: Shape(@shape.width, @shape.height, @shape.depth, wraps) }
}

// Checks all that a layout tells its user against a mask.
pub fn expect_same(layout: Layout, mask: Mask) {
  expect layout.shape == mask.shape and layout.size == mask.cells.size
  for cell in box_cells(mask.shape, margin: 1) {
    expect layout.position(cell) == mask.cells.find(cell)
    expect layout.has(cell) == mask.cells.has(cell)
  }

  expect List.filled_by(layout.size, position => layout.cell(position)) == mask.cells
  expect layout.runs.flat_map(run => List.filled_by(run.size, at => run.cell(at))) == mask.cells
  for run in layout.runs {
    expect mask.cells[run.position] == run.cell(0)
    expect not mask.cells.has(Cell { x: run.end(), y: run.y, z: run.z })
  }
}

// Checks a plan against one that's made a cell at a time, and then carries an array by it.
pub fn expect_plan(plan: Plan, before: Mask, after: Mask) {
  var copies = List<Block>()
  for to, cell in after.cells {
    from = before.cells.find(cell) else continue
    continues = from > 0 and to > 0 and before.cells[from - 1] == after.cells[to - 1]
    if continues {
      copies[copies.size - 1].size += 1
    } else {
      copies.push(Block { from, to, size: 1 })
    }
  }

  expect plan.copies == copies
  expect plan.old_size == before.cells.size and plan.new_size == after.cells.size

  // Each cell's value is the cell itself, so one that lands in the wrong place shows.
  fresh = Cell { x: -1, y: -1 }
  expected = after.cells.map(cell => if before.cells.has(cell) { cell } else { fresh })
  expect plan.carry(before.cells, fresh) == expected

  var carried = List.filled(after.cells.size, fresh)
  plan.carry_into(before.cells, edit carried)
  expect carried == expected
}

pub fn expect_change(change: Change, before: Mask, is_active: fn(Cell) -> Bool) {
  after = mask_where(before.shape, is_active)
  expect_same(change.layout, after)
  expect_plan(change.plan, before, after)
}

pub fn stepped(cell: Cell, offset: Offset) -> Cell {
  Cell { x: cell.x + offset.x, y: cell.y + offset.y, z: cell.z + offset.z }
}

// Goes a side at a time along each wrapping axis, until the cell is within the box along it.
pub fn brought_home(shape: Shape, cell: Cell) -> Cell {
  Cell {
    x: within_side(cell.x, shape.width, shape.wraps.x),
    y: within_side(cell.y, shape.height, shape.wraps.y),
    z: within_side(cell.z, shape.depth, shape.wraps.z),
  }
}

fn within_side(coordinate: Int, side: Int, wraps: Bool) -> Int {
  var home = coordinate
  while wraps and home < 0 { home += side }
  while wraps and home >= side { home -= side }
  home
}

pub fn landing(shape: Shape, cell: Cell, offset: Offset) -> Cell {
  brought_home(shape, stepped(cell, offset))
}

// Walks along a run a cell at a time, and brings each one home.
pub fn walked(shape: Shape, run: Run) -> List<Cell> {
  List.filled_by(run.size, along => brought_home(shape, run.cell(along)))
}

pub fn is_refused(shape: Shape, run: Run) -> Bool {
  run.size < 1 or walked(shape, run).any(cell => not shape.has(cell))
}

// Finds a cell's neighbor by looking at each cell between the two.
pub fn Mask.neighbor(self, cell: Cell, offset: Offset) -> Int? {
  far = stepped(cell, offset)
  for z in min(cell.z, far.z)..=max(cell.z, far.z) {
    for y in min(cell.y, far.y)..=max(cell.y, far.y) {
      for x in min(cell.x, far.x)..=max(cell.x, far.x) {
        if not @cells.has(brought_home(@shape, Cell { x, y, z })) { return none }
      }
    }
  }

  @cells.find(brought_home(@shape, far))
}
