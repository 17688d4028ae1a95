// The package's rules, in terms of its public calls alone. Each function says whether one held.
// They rest on the code for bitmaps, which isn't proved yet, so proved.tests tries them instead.

import ./maskgrid { Cell, Layout, Offset, Plan, Shape, is_plan }

// Exactly the mask's active cells have a position.
pub fn only_active_cells_have_positions(shape: Shape, mask: [Bool], cell: Cell) -> Bool {
  tested claim if succeeds { result }

  Layout.from_mask(shape, mask).has(cell) == (shape.has(cell) and mask[shape.index(cell)])
}

// A position leads back to its cell, so no two cells share one.
pub fn a_position_leads_to_its_cell(layout: Layout, cell: Cell) -> Bool {
  tested claim result

  position = layout.position(cell) else return true
  position < layout.size and layout.cell(position) == cell
}

// Every position below the size is some cell's, so there are no gaps, and no cell has two.
pub fn a_cell_leads_to_its_position(layout: Layout, position: Size) -> Bool {
  require position < layout.size
  tested claim result

  layout.position(layout.cell(position)) == position
}

pub fn positions_are_in_reading_order(layout: Layout, a: Cell, b: Cell) -> Bool {
  tested claim result

  first = layout.position(a) else return true
  second = layout.position(b) else return true
  (first < second) == ((a.z, a.y, a.x) < (b.z, b.y, b.x))
}

// Carrying an array leaves each cell with its old value if it had one, and otherwise with the fresh
// one. `plan_to` and each change of mask claim to return such a plan.
pub fn a_change_keeps_values(
  plan: Plan,
  before: Layout,
  after: Layout,
  values: [Int],
  fresh: Int,
  cell: Cell,
) -> Bool {
  proved require is_plan(plan, before, after), values.size == before.size
  tested claim succeeds and result

  carried = plan.carry(values, fresh)
  to = after.position(cell) else return true
  if before.position(cell) is some(from) { return carried[to] == values[from] }
  carried[to] == fresh
}

// Carrying into an array that holds only the fresh value gives the same as carrying.
pub fn both_ways_of_carrying_agree(plan: Plan, values: [Int], fresh: Int) -> Bool {
  require values.size == plan.old_size
  tested claim succeeds and result

  var carried = List.filled(plan.new_size, fresh)
  plan.carry_into(values, edit carried)
  carried == plan.carry(values, fresh)
}

// A table's link leads `offset` away, and any cell between its two ends is active.
pub fn no_link_crosses_an_inactive_cell(
  layout: Layout,
  offsets: [Offset],
  direction: Size,
  from: Size,
  crossed: Cell,
) -> Bool {
  require direction < offsets.size, from < layout.size
  tested claim if succeeds { result }

  to = layout.neighbors(offsets).get(from, direction) else return true
  (a, b) = (layout.cell(from), layout.cell(to))
  is_crossed = min(a.x, b.x) <= crossed.x <= max(a.x, b.x)
    and min(a.y, b.y) <= crossed.y <= max(a.y, b.y)
    and min(a.z, b.z) <= crossed.z <= max(a.z, b.z)
  Offset { x: b.x - a.x, y: b.y - a.y, z: b.z - a.z } == offsets[direction]
    and (layout.has(crossed) or not is_crossed)
}

// Two active cells that share a side are always linked.
pub fn cells_that_share_a_side_are_linked(layout: Layout, from: Size, to: Size) -> Bool {
  require from < layout.size, to < layout.size
  tested claim if succeeds { result }

  (a, b) = (layout.cell(from), layout.cell(to))
  offset = Offset { x: b.x - a.x, y: b.y - a.y, z: b.z - a.z }
  offset.x.abs() + offset.y.abs() + offset.z.abs() != 1
    or layout.neighbors([offset]).get(from, 0) == to
}
