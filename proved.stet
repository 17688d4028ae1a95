// The package's rules, in terms of its public calls alone. Each function says whether one held, and
// claims that it always does.

part proofs/turning

import bytes { Bytes }
import json { Json }
import ./maskgrid {
  Axes, Cell, Change, Layout, Offset, Plan, Run, Shape, is_plan, layouts_are_equal,
  plan_leads_to_cell,
}
import ./src/meaning {
  Point, covers, home_of, in_box, in_run, is_clear, point_of, reaches, step_along, stepped,
  stepped_back,
}
import ./src/neighbors { is_link }
import ./src/seams { sums_agree }

// ## Positions

// Exactly the mask's active cells have a position.
pub fn only_active_cells_have_positions(shape: Shape, mask: [Bool], cell: Cell) -> Bool {
  claim if mask.size == shape.cell_count() { succeeds and result } else { fails }

  Layout.from_mask(shape, mask).has(cell) == (shape.has(cell) and mask[shape.index(cell)])
}

// A position leads back to its cell, so no two cells share one.
pub fn a_position_leads_to_its_cell(layout: Layout, cell: Cell) -> Bool {
  claim result

  position = layout.position(cell) else return true
  position < layout.size and layout.cell(position) == cell
}

// Every position below the size is some cell's, so there are no gaps, and no cell has two.
pub fn a_cell_leads_to_its_position(layout: Layout, position: Size) -> Bool {
  require position < layout.size
  claim result

  layout.position(layout.cell(position)) == position
}

pub fn positions_are_in_reading_order(layout: Layout, a: Cell, b: Cell) -> Bool {
  claim result

  first = layout.position(a) else return true
  second = layout.position(b) else return true
  (first < second) == ((a.z, a.y, a.x) < (b.z, b.y, b.x))
}

// ## Making a layout from runs, and saving one

// Any four numbers make a run, so it's `from_runs` that judges them.
pub fn any_numbers_make_a_run(x: Int, y: Int, z: Int, length: Int) -> Bool {
  claim never panics
  claim result

  Run { x, y, z, size: length }.size == length
}

// A layout's own runs are never refused, and make an equal layout.
pub fn a_layouts_runs_lead_back_to_it(layout: Layout) -> Bool {
  claim succeeds and result

  prove every run in layout.runs {
    every point: Point { reaches(layout.shape, run, point) == in_run(run, point) }
  } by {
    prove if in_run(run, point) { step_along(layout.shape, run, point.x - run.x) == point }
  }

  loaded = Layout.from_runs(layout.shape, layout.runs)
  proof layouts_are_equal(loaded, layout)
  loaded == layout
}

// Two lists of the same runs make equal layouts, or are both refused, whatever their orders and
// however often either repeats a run.
pub fn the_order_of_runs_makes_no_difference(shape: Shape, a: [Run], b: [Run]) -> Bool {
  require a.all(run => b.has(run)), b.all(run => a.has(run))
  claim result

  (first, second) = (layout_of(shape, a), layout_of(shape, b))
  proof if first is some(left) and second is some(right) { layouts_are_equal(left, right) }
  first == second
}

fn layout_of(shape: Shape, listed: [Run]) -> Layout? {
  Layout.from_runs(shape, listed) catch _ { return none }
}

data Saved is Json, Bytes { shape: Shape, runs: List<Run> }

// A box and its runs load as they were saved, in both forms, and so lead back to their layout.
pub fn a_saved_layout_loads(layout: Layout) -> Bool {
  claim result

  saved = Saved { shape: layout.shape, runs: layout.runs }
  json.try_decode<Saved>(json.encode(saved)) == saved
    and bytes.try_decode<Saved>(bytes.encode(saved)) == saved
}

// ## Boxes that wrap

// Bringing a cell home moves it by whole sides along the wrapping axes, and leaves the others
// alone.
pub fn home_is_modulo_the_sides(shape: Shape, cell: Cell) -> Bool {
  claim result

  home = Cell {
    x: if shape.wraps.x { cell.x.floor_mod(shape.width) } else { cell.x },
    y: if shape.wraps.y { cell.y.floor_mod(shape.height) } else { cell.y },
    z: if shape.wraps.z { cell.z.floor_mod(shape.depth) } else { cell.z },
  }

  if shape.has(home) { shape.home(cell) == home } else { shape.home(cell) is none }
}

pub fn a_twin_has_the_same_positions(layout: Layout, wraps: Axes, cell: Cell) -> Bool {
  claim result

  twin = layout.with_wraps(wraps)
  twin.shape.wraps == wraps and twin.position(cell) == layout.position(cell)
}

// ## Value arrays

// A value that's made from each cell is at that cell's position.
pub fn values_are_made_for_their_own_cells(layout: Layout, cell: Cell) -> Bool {
  claim result

  position = layout.position(cell) else return true
  layout.filled_by(each => each)[position] == cell and layout.filled(cell)[position] == cell
}

// Packing what was unpacked gives each position its own value back.
pub fn packing_undoes_unpacking(
  layout: Layout,
  values: [Int],
  inactive: Int,
  position: Size,
) -> Bool {
  require values.size == layout.size, position < layout.size
  claim succeeds and result

  prove layout.position(layout.cell(position)) == position
  layout.pack(layout.unpack(values, inactive))[position] == values[position]
}

// ## Links, in any box

// A table's link leads to where its offset lands, and each part of that step lands on
// an active cell, on either side of a seam.
pub fn no_link_sweeps_an_inactive_cell(
  layout: Layout,
  offsets: [Offset],
  direction: Size,
  from: Size,
  part: Offset,
) -> Bool {
  require direction < offsets.size, from < layout.size
  claim if layout.size < 1 << 32 { succeeds and result }

  to = layout.neighbors(offsets).get(from, direction) else return true
  (start, offset) = (layout.cell(from), offsets[direction])

  // The table's claim applies at the link's first cell.
  prove is_link(layout.shape, layout.runs, point_of(start), offset, to)

  // A link out of a box with walls would be wrong even if it were too long for `moved` to add.
  if layout.shape.wraps == Axes {} and not layout.shape.spans(offset) { return false }
  is_part = min(0, offset.x) <= part.x <= max(0, offset.x)
    and min(0, offset.y) <= part.y <= max(0, offset.y)
    and min(0, offset.z) <= part.z <= max(0, offset.z)
  layout.shape.home(moved(start, offset)) == layout.cell(to)
    and (not is_part
      or (layout.shape.home(moved(start, part)) is some(swept) and layout.has(swept)))
}

// Two active cells that share a side are always linked, across a seam or not.
pub fn a_seam_is_no_wall(layout: Layout, offsets: [Offset], direction: Size, from: Size) -> Bool {
  require direction < offsets.size, from < layout.size
  claim if layout.size < 1 << 32 { succeeds and result }

  offset = offsets[direction]
  if offset.x.abs() + offset.y.abs() + offset.z.abs() != 1 { return true }
  start = layout.cell(from)
  landing = layout.shape.home(moved(start, offset)) else return true
  to = layout.position(landing) else return true
  prove is_link(layout.shape, layout.runs, point_of(start), offset, to)
  layout.neighbors(offsets).get(from, direction) == to
}

// The seam is nowhere special: a turned cell has the turned neighbor, or none if it had none.
pub fn links_turn_with_the_mask(
  layout: Layout,
  turned: Layout,
  turn: Offset,
  offsets: [Offset],
  direction: Size,
  from: Size,
) -> Bool {
  require direction < offsets.size, from < layout.size
  proved require is_turned(turned, layout, turn)
  claim if layout.size < 1 << 32 and turned.size < 1 << 32 { succeeds and result }

  (shape, cell) = (layout.shape, layout.cell(from))
  other = shape.home(moved(cell, turn)) else return false
  other_from = turned.position(other) else return false
  to = layout.neighbors(offsets).get(from, direction)
  other_to = turned.neighbors(offsets).get(other_from, direction)
  proof links_turn(layout, turned, turn, point_of(cell), offsets[direction])
  if to is some(target) {
    prove is_link(shape, layout.runs, point_of(cell), offsets[direction], target)
    end = shape.home(moved(layout.cell(target), turn)) else return false
    prove point_of(end) == home_of(shape, stepped(point_of(other), offsets[direction]))
    other_target = turned.position(end) else return false
    prove is_link(shape, turned.runs, point_of(other), offsets[direction], other_target)
    return other_to == other_target
  }

  if other_to is some(target) {
    prove is_link(shape, turned.runs, point_of(other), offsets[direction], target)
    end = shape.home(moved(cell, offsets[direction])) else return false
    missed = layout.position(end) else return false
    prove is_link(shape, layout.runs, point_of(cell), offsets[direction], missed)
  }

  other_to is none
}

fn moved(cell: Cell, offset: Offset) -> Cell {
  Cell { x: cell.x + offset.x, y: cell.y + offset.y, z: cell.z + offset.z }
}

// ## Changes of mask

// Two masks of one box can always be combined, and each operation gives the cells that its name
// says.
pub fn masks_combine_as_sets(a: Layout, b: Layout, cell: Cell) -> Bool {
  require a.shape == b.shape
  claim succeeds and result

  a.union(b).layout.has(cell) == (a.has(cell) or b.has(cell))
    and a.intersection(b).layout.has(cell) == (a.has(cell) and b.has(cell))
    and a.difference(b).layout.has(cell) == (a.has(cell) and not b.has(cell))
}

// Growing loses no cell and no value, and stays in the same box.
pub fn growing_loses_nothing(layout: Layout, offsets: [Offset], values: [Int], cell: Cell) -> Bool {
  require values.size == layout.size
  claim succeeds and result

  Change { layout: grown, plan } = layout.grow(offsets)
  carried = plan.carry(values, 0)
  if grown.shape != layout.shape { return false }
  from = layout.position(cell) else return true
  to = grown.position(cell) else return false
  proof plan_leads_to_cell(plan, layout, grown, cell)
  carried[to] == values[from]
}

// Shrinking adds no cell, so each that's left has its old value and none has the fresh one.
pub fn shrinking_invents_nothing(
  layout: Layout,
  offsets: [Offset],
  values: [Int],
  cell: Cell,
) -> Bool {
  require values.size == layout.size
  claim succeeds and result

  Change { layout: shrunk, plan } = layout.shrink(offsets)
  carried = plan.carry(values, 0)
  if shrunk.shape != layout.shape { return false }
  to = shrunk.position(cell) else return true
  from = layout.position(cell) else return false
  proof plan_leads_to_cell(plan, layout, shrunk, cell)
  carried[to] == values[from]
}

// The seam is nowhere special: a turned mask grows and shrinks to the turned cells.
pub fn changes_turn_with_the_mask(
  layout: Layout,
  turned: Layout,
  turn: Offset,
  offsets: [Offset],
  cell: Cell,
) -> Bool {
  proved require is_turned(turned, layout, turn), layout.shape.has(cell)
  claim result

  other = layout.shape.home(moved(cell, turn)) else return false
  proof steps_turn(layout, turned, turn, point_of(cell))
  layout.grow(offsets).layout.has(cell) == turned.grow(offsets).layout.has(other)
    and layout.shrink(offsets).layout.has(cell) == turned.shrink(offsets).layout.has(other)
}

// ## Plans

// Carrying an array leaves each cell with its old value if it had one, and otherwise with the fresh
// one. `plan_to` and each change of mask claim to return such a plan.
pub fn a_change_keeps_values(
  plan: Plan,
  before: Layout,
  after: Layout,
  values: [Int],
  fresh: Int,
  cell: Cell,
) -> Bool {
  proved require is_plan(plan, before, after), values.size == before.size
  claim succeeds and result

  carried = plan.carry(values, fresh)
  to = after.position(cell) else return true
  proof plan_leads_to_cell(plan, before, after, cell)
  if before.position(cell) is some(from) { return carried[to] == values[from] }
  carried[to] == fresh
}

// Carrying into an array that holds only the fresh value gives the same as carrying.
pub fn both_ways_of_carrying_agree(plan: Plan, values: [Int], fresh: Int) -> Bool {
  require values.size == plan.old_size
  claim succeeds and result

  var carried = List.filled(plan.new_size, fresh)
  plan.carry_into(values, edit carried)
  carried == plan.carry(values, fresh)
}

// A plan never has an empty copy, or two that could have been one.
pub fn no_two_copies_could_be_one(plan: Plan, i: Size, j: Size) -> Bool {
  require i < plan.copies.size, j < plan.copies.size
  claim result

  (a, b) = (plan.copies[i], plan.copies[j])
  a.size > 0 and not (a.from + a.size == b.from and a.to + a.size == b.to)
}
