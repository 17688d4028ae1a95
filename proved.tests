import ./maskgrid { around_3d, sides_3d }
import ./tests/generators { Box3, Speckle, Step, speckled }
import ./tests/model { box_cells, landing }

test "positions and active cells match one to one" (box: Box3, speckle: Speckle, pick: u8) {
  mask = speckled(box, speckle)
  (layout, cells) = (mask.layout(), box_cells(mask.shape))
  bools = cells.map(cell => mask.cells.has(cell))
  picked = cells[pick % cells.size]
  for cell in cells + [Cell { x: -1, y: 0 }] {
    expect only_active_cells_have_positions(mask.shape, bools, cell)
    expect a_position_leads_to_its_cell(layout, cell)
    expect positions_are_in_reading_order(layout, picked, cell)
  }

  for position in 0..layout.size { expect a_cell_leads_to_its_position(layout, position) }
}

test "runs lead back to their layout, in any order" (
  box: Box3,
  speckle: Speckle,
  wraps: Axes,
  extra: Run,
) {
  layout = speckled(box, speckle).with_wraps(wraps).layout()
  expect a_layouts_runs_lead_back_to_it(layout)
  for listed in [layout.runs, layout.runs + [extra]] {
    expect the_order_of_runs_makes_no_difference(layout.shape, listed, listed.reversed())
  }
}

test "a change keeps values" (box: Box3, first: Speckle, second: Speckle) {
  (before, after) = (speckled(box, first).layout(), speckled(box, second).layout())
  (plan, values) = (before.plan_to(after), List.filled_by(before.size, position => position))
  expect both_ways_of_carrying_agree(plan, values, -1)
  for cell in box_cells(before.shape) {
    expect a_change_keeps_values(plan, before, after, values, -1, cell)
  }
}

test "tables have the right links" (box: Box3, speckle: Speckle, pick: u8, side: u8) {
  layout = speckled(box, speckle).layout()
  if layout.size == 0 { return }
  (from, offset) = (pick % layout.size, around_3d[side % 26])
  for direction in 0..sides_3d.size { expect a_seam_is_no_wall(layout, sides_3d, direction, from) }

  start = layout.cell(from)
  for cell in box_cells(layout.shape) {
    part = Offset { x: cell.x - start.x, y: cell.y - start.y, z: cell.z - start.z }
    expect no_link_sweeps_an_inactive_cell(layout, [offset], 0, from, part)
  }
}

test "changes lose nothing and invent nothing" (
  box: Box3,
  first: Speckle,
  second: Speckle,
  side: u8,
) {
  (a, b) = (speckled(box, first).layout(), speckled(box, second).layout())
  (offsets, values) = ([around_3d[side % 26]], List.filled_by(a.size, position => position + 1))
  for cell in box_cells(a.shape) {
    expect growing_loses_nothing(a, offsets, values, cell)
    expect shrinking_invents_nothing(a, offsets, values, cell)
    expect masks_combine_as_sets(a, b, cell)
    expect values_are_made_for_their_own_cells(a, cell)
  }

  for position in 0..a.size { expect packing_undoes_unpacking(a, values, -1, position) }
  plan = a.plan_to(b)
  for at in 1..plan.copies.size { expect no_two_copies_could_be_one(plan, at - 1, at) }
}

test "wrapping moves no cell, and its links are right" (
  box: Box3,
  speckle: Speckle,
  wraps: Axes,
  step: Step,
  part: Step,
) {
  walled = speckled(box, speckle).layout()
  layout = walled.with_wraps(wraps)
  for cell in box_cells(layout.shape, margin: 2) {
    expect home_is_modulo_the_sides(layout.shape, cell)
    expect a_twin_has_the_same_positions(walled, wraps, cell)
  }

  for from in 0..layout.size {
    expect no_link_sweeps_an_inactive_cell(layout, [step.offset()], 0, from, part.offset())
    expect a_seam_is_no_wall(layout, sides_3d, from % 6, from)
  }
}

test "a turned mask has turned links and changes" (
  box: Box3,
  speckle: Speckle,
  by: u8,
  step: Step,
) {
  layout = speckled(box, speckle).layout().with_wraps(Axes { x: true })
  turned = Layout.from_test(layout.shape, cell => {
    layout.has(landing(layout.shape, cell, Offset { x: -Int(by) }))
  })

  (turn, offsets) = (Offset { x: by }, [step.offset()])
  for cell in box_cells(layout.shape) {
    expect changes_turn_with_the_mask(layout, turned, turn, offsets, cell)
  }

  for from in 0..layout.size {
    expect links_turn_with_the_mask(layout, turned, turn, offsets, 0, from)
  }
}
