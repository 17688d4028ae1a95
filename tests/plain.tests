// A plain version of the package, which visits every cell of the box. Unlike the model, it's quick
// enough for masks that are split among cores.

import maskgrid { Axes, Block, Cell, Change, Layout, Offset, Plan, Run, Shape, no_neighbor }
import ./model { box_cells, brought_home, stepped }

// `positions` has an item for each cell of the box, and `cells` has one for each position.
pub data Grid { shape: Shape, positions: List<Int?>, cells: List<Cell> }

pub fn grid_where(shape: Shape, is_active: fn(Cell) -> Bool) -> Grid {
  var positions = List<Int?>(), cells = List<Cell>()
  for cell in box_cells(shape) {
    if is_active(cell) {
      positions.push(cells.size)
      cells.push(cell)
    } else {
      positions.push(none)
    }
  }

  Grid { shape, positions, cells }
}

pub fn Grid.position(self, cell: Cell) -> Int? {
  if @shape.has(cell) { @positions[@shape.index(cell)] } else { none }
}

pub fn Grid.has(self, cell: Cell) -> Bool { @position(cell) is not none }

pub fn Grid.with_wraps(self, wraps: Axes) -> Grid {
  Grid { ..self, shape: Shape(@shape.width, @shape.height, @shape.depth, wraps) }
}

pub fn Grid.layout(self) -> Layout {
  Layout.from_mask(@shape, @positions.map(position => position is not none))
}

// Checks all that a layout tells its user.
pub fn expect_layout(layout: Layout, grid: Grid) {
  var runs = List<Run>()
  for position, cell in grid.cells {
    if grid.has(Cell { ..cell, x: cell.x - 1 }) {
      runs[runs.size - 1].size += 1
    } else {
      runs.push(Run { x: cell.x, y: cell.y, z: cell.z, size: 1, position })
    }
  }

  expect layout.shape == grid.shape and layout.size == grid.cells.size and layout.runs == runs
  expect List.filled_by(layout.size, position => layout.cell(position)) == grid.cells
  expect box_cells(grid.shape).all(cell => layout.position(cell) == grid.position(cell))

  // However a layout was made, it equals any other of the same mask.
  expect layout == grid.layout()
}

// Checks a plan against one that's made a cell at a time, and then carries an array by it.
pub fn expect_plan(plan: Plan, before: Grid, after: Grid) {
  var copies = List<Block>(), expected = List<Int>()
  for to, cell in after.cells {
    expected.push(before.position(cell) else -1)
    from = before.position(cell) else continue
    if from > 0 and to > 0 and expected[to - 1] == from - 1 {
      copies[copies.size - 1].size += 1
    } else {
      copies.push(Block { from, to, size: 1 })
    }
  }

  expect plan.copies == copies
  expect plan.old_size == before.cells.size and plan.new_size == after.cells.size

  values = List.filled_by(before.cells.size, position => position)
  expect plan.carry(values, -1) == expected

  var carried = List.filled(after.cells.size, -1)
  plan.carry_into(values, edit carried)
  expect carried == expected
}

pub fn expect_change(change: Change, before: Grid, is_active: fn(Cell) -> Bool) {
  after = grid_where(before.shape, is_active)
  expect_layout(change.layout, after)
  expect_plan(change.plan, before, after)
}

// Finds a cell's neighbor by looking at each cell between the two.
fn Grid.neighbor(self, cell: Cell, offset: Offset) -> Int? {
  far = stepped(cell, offset)
  for z in min(cell.z, far.z)..=max(cell.z, far.z) {
    for y in min(cell.y, far.y)..=max(cell.y, far.y) {
      for x in min(cell.x, far.x)..=max(cell.x, far.x) {
        if not @has(brought_home(@shape, Cell { x, y, z })) { return none }
      }
    }
  }

  @position(brought_home(@shape, far))
}

// Checks a table, and the same links as blocks.
pub fn expect_table(grid: Grid, offsets: [Offset]) {
  layout = grid.layout()
  columns = offsets.map(offset => grid.cells.map(cell => grid.neighbor(cell, offset)))
  expect layout.neighbors(offsets).columns
    == columns.map(column => column.map(target => u32(target else Int(no_neighbor))))

  for direction, column in columns {
    var links = List<Block>()
    for from, target in column {
      to = target else continue
      if from > 0 and column[from - 1] == to - 1 {
        links[links.size - 1].size += 1
      } else {
        links.push(Block { from, to, size: 1 })
      }
    }

    expect layout.links(offsets[direction]) == links
  }
}
