// The package's rules, in terms of its public calls alone. Each function says whether one held, and
// claims that it always does.

import ./maskgrid { Axes, Cell, Change, Layout, Offset, Plan, Shape, is_plan, plan_leads_to_cell }
import ./src/meaning { point_of }
import ./src/neighbors { is_link }

// Exactly the mask's active cells have a position.
pub fn only_active_cells_have_positions(shape: Shape, mask: [Bool], cell: Cell) -> Bool {
  claim if mask.size == shape.cell_count() { succeeds and result } else { fails }

  Layout.from_mask(shape, mask).has(cell) == (shape.has(cell) and mask[shape.index(cell)])
}

// A position leads back to its cell, so no two cells share one.
pub fn a_position_leads_to_its_cell(layout: Layout, cell: Cell) -> Bool {
  claim result

  position = layout.position(cell) else return true
  position < layout.size and layout.cell(position) == cell
}

// Every position below the size is some cell's, so there are no gaps, and no cell has two.
pub fn a_cell_leads_to_its_position(layout: Layout, position: Size) -> Bool {
  require position < layout.size
  claim result

  layout.position(layout.cell(position)) == position
}

pub fn positions_are_in_reading_order(layout: Layout, a: Cell, b: Cell) -> Bool {
  claim result

  first = layout.position(a) else return true
  second = layout.position(b) else return true
  (first < second) == ((a.z, a.y, a.x) < (b.z, b.y, b.x))
}

// Carrying an array leaves each cell with its old value if it had one, and otherwise with the fresh
// one. `plan_to` and each change of mask claim to return such a plan.
pub fn a_change_keeps_values(
  plan: Plan,
  before: Layout,
  after: Layout,
  values: [Int],
  fresh: Int,
  cell: Cell,
) -> Bool {
  proved require is_plan(plan, before, after), values.size == before.size
  claim succeeds and result

  carried = plan.carry(values, fresh)
  to = after.position(cell) else return true
  proof plan_leads_to_cell(plan, before, after, cell)
  if before.position(cell) is some(from) { return carried[to] == values[from] }
  carried[to] == fresh
}

// Carrying into an array that holds only the fresh value gives the same as carrying.
pub fn both_ways_of_carrying_agree(plan: Plan, values: [Int], fresh: Int) -> Bool {
  require values.size == plan.old_size
  claim succeeds and result

  var carried = List.filled(plan.new_size, fresh)
  plan.carry_into(values, edit carried)
  carried == plan.carry(values, fresh)
}

// In a box that doesn't wrap, a table's link leads `offset` away, and any cell between its two ends
// is active.
pub fn no_link_crosses_an_inactive_cell(
  layout: Layout,
  offsets: [Offset],
  direction: Size,
  from: Size,
  crossed: Cell,
) -> Bool {
  require direction < offsets.size, from < layout.size, layout.shape.wraps == Axes {}
  claim if layout.size < 1 << 32 { succeeds and result }

  to = layout.neighbors(offsets).get(from, direction) else return true
  (a, b) = (layout.cell(from), layout.cell(to))

  // The table's claim applies at the link's first cell.
  prove is_link(layout.shape, layout.runs, point_of(a), offsets[direction], to)
  is_crossed = min(a.x, b.x) <= crossed.x <= max(a.x, b.x)
    and min(a.y, b.y) <= crossed.y <= max(a.y, b.y)
    and min(a.z, b.z) <= crossed.z <= max(a.z, b.z)
  Offset { x: b.x - a.x, y: b.y - a.y, z: b.z - a.z } == offsets[direction]
    and (layout.has(crossed) or not is_crossed)
}

// Two active cells that share a side are always linked, in each direction that leads between them.
pub fn cells_that_share_a_side_are_linked(
  layout: Layout,
  offsets: [Offset],
  direction: Size,
  from: Size,
  to: Size,
) -> Bool {
  require direction < offsets.size, from < layout.size, to < layout.size
  claim if layout.size < 1 << 32 { succeeds and result }

  (a, b) = (layout.cell(from), layout.cell(to))
  offset = Offset { x: b.x - a.x, y: b.y - a.y, z: b.z - a.z }
  offset != offsets[direction]
    or offset.x.abs() + offset.y.abs() + offset.z.abs() != 1
    or layout.neighbors(offsets).get(from, direction) == to
}

// Growing loses no cell and no value, and stays in the same box.
pub fn growing_loses_nothing(layout: Layout, offsets: [Offset], values: [Int], cell: Cell) -> Bool {
  require values.size == layout.size
  claim succeeds and result

  Change { layout: grown, plan } = layout.grow(offsets)
  carried = plan.carry(values, 0)
  if grown.shape != layout.shape { return false }
  from = layout.position(cell) else return true
  to = grown.position(cell) else return false
  proof plan_leads_to_cell(plan, layout, grown, cell)
  carried[to] == values[from]
}

// Shrinking adds no cell, so each that's left has its old value and none has the fresh one.
pub fn shrinking_invents_nothing(
  layout: Layout,
  offsets: [Offset],
  values: [Int],
  cell: Cell,
) -> Bool {
  require values.size == layout.size
  claim succeeds and result

  Change { layout: shrunk, plan } = layout.shrink(offsets)
  carried = plan.carry(values, 0)
  if shrunk.shape != layout.shape { return false }
  to = shrunk.position(cell) else return true
  from = layout.position(cell) else return false
  proof plan_leads_to_cell(plan, layout, shrunk, cell)
  carried[to] == values[from]
}

// Two masks of one box can always be combined, and each way has the cells that its name says.
pub fn masks_combine_as_sets(a: Layout, b: Layout, cell: Cell) -> Bool {
  require a.shape == b.shape
  claim succeeds and result

  a.union(b).layout.has(cell) == (a.has(cell) or b.has(cell))
    and a.intersection(b).layout.has(cell) == (a.has(cell) and b.has(cell))
    and a.difference(b).layout.has(cell) == (a.has(cell) and not b.has(cell))
}

// A plan never has an empty copy, or two that could have been one.
pub fn no_two_copies_could_be_one(plan: Plan, i: Size, j: Size) -> Bool {
  require i < plan.copies.size, j < plan.copies.size
  claim result

  (a, b) = (plan.copies[i], plan.copies[j])
  a.size > 0 and not (a.from + a.size == b.from and a.to + a.size == b.to)
}

// Packing what was unpacked gives each position its own value back.
pub fn packing_undoes_unpacking(
  layout: Layout,
  values: [Int],
  inactive: Int,
  position: Size,
) -> Bool {
  require values.size == layout.size, position < layout.size
  claim succeeds and result

  prove layout.position(layout.cell(position)) == position
  layout.pack(layout.unpack(values, inactive))[position] == values[position]
}

// A value that's made from each cell is at that cell's position.
pub fn values_are_made_for_their_own_cells(layout: Layout, cell: Cell) -> Bool {
  claim result

  position = layout.position(cell) else return true
  layout.filled_by(each => each)[position] == cell and layout.filled(cell)[position] == cell
}
