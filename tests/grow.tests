import maskgrid { Axes, Offset, Shape, around_2d, around_3d, sides_2d, sides_3d }
import ./generators { Box3, Speckle, Step, extreme_offsets, speckled }
import ./model { Mask, box_cells, expect_change, landing }
import ./notation { blocks, charted }

expect sides_2d == [Offset { y: -1 }, Offset { x: -1 }, Offset { x: 1 }, Offset { y: 1 }]
expect sides_3d == [Offset { z: -1 }] + sides_2d + [Offset { z: 1 }]
expect around_2d.size == 8 and around_3d.size == 26

test "the offsets around a cell lead to each that touches it, in reading order" {
  touching = box_cells(Shape(1, 1, 1), margin: 1)
    .map(cell => Offset { x: cell.x, y: cell.y, z: cell.z })
    .filter(offset => offset != Offset {})
  expect around_3d == touching
  expect around_2d == touching.filter(offset => offset.z == 0)
}

test "a mask grows by a layer, as far as the box allows" {
  seed = charted("####/o###/####")
  expect seed.grow(sides_2d).layout == charted("o###/oo##/o###")
  expect seed.grow(around_2d).layout == charted("oo##/oo##/oo##")
  expect seed.grow([Offset { x: 2 }]).layout == charted("####/o#o#/####")
  expect seed.grow(sides_2d).plan.carry([7], fresh: 0) == [0, 7, 0, 0]
}

test "a mask shrinks from inactive cells and from the box's edges" {
  notched = charted("#ooo/oooo/oooo")
  expect notched.shrink(sides_2d).layout == charted("####/#oo#/####")
  expect notched.shrink(around_2d).layout == charted("####/##o#/####")
  expect notched.shrink([Offset { x: 1 }]).layout == charted("#oo#/ooo#/ooo#")
}

test "no offsets change nothing" {
  layout = charted("oo#o/#oo#")
  for change in [layout.grow([]), layout.shrink([])] {
    expect change.layout == layout and change.plan.copies == blocks([(0, 0, 5)])
  }
}

test "offsets may be out of order, and come more than once" {
  offsets = [Offset { x: 3 }, Offset { x: 2 }, Offset { x: 3 }]
  (values, along_x) = ([1, 2, 3, 4, 5], Axes { x: true })
  ring = charted("#ooo####oo", along_x)
  expect ring.grow(offsets).layout == charted("ooooooo#oo", along_x)
  expect ring.grow(offsets).plan.carry(values, fresh: 0) == [0, 1, 2, 3, 0, 0, 0, 4, 5]
  expect ring.shrink(offsets).layout == charted("#########o", along_x)
  expect ring.shrink(offsets).plan.carry(values, fresh: 0) == [5]

  walled = ring.with_wraps(Axes {})
  expect walled.grow(offsets).layout == charted("#oooooo#oo")
  expect walled.grow(offsets).plan.carry(values, fresh: 0) == [1, 2, 3, 0, 0, 0, 4, 5]
  expect walled.shrink(offsets).layout == charted("##########")
  expect walled.shrink(offsets).plan.carry(values, fresh: 0).is_empty()
}

fn expect_grown_and_shrunk(mask: Mask, offsets: [Offset]) {
  reached = mask.cells.flat_map(cell => offsets.map(offset => landing(mask.shape, cell, offset)))
  expect_change(
    mask.layout().grow(offsets),
    mask,
    cell => mask.cells.has(cell) or reached.has(cell),
  )
  expect_change(mask.layout().shrink(offsets), mask, cell => {
    mask.cells.has(cell)
      and offsets.all(offset => mask.cells.has(landing(mask.shape, cell, offset)))
  })
}

test "the usual stencils agree with the model" (box: Box3, speckle: Speckle) {
  for offsets in [sides_2d, sides_3d, around_2d, around_3d] {
    expect_grown_and_shrunk(speckled(box, speckle), offsets)
  }
}

test "any offsets agree with the model" (box: Box3, speckle: Speckle, steps: List<Step>) {
  mask = speckled(box, speckle)
  offsets = steps.map(step => step.offset())
  expect_grown_and_shrunk(mask, offsets)

  // Many offsets together leave nothing of a mask that shrinks, which would hide a mistake.
  expect_grown_and_shrunk(mask, offsets.first_items(1))
}

test "a mask that wraps agrees with the model" (
  box: Box3,
  speckle: Speckle,
  wraps: Axes,
  steps: List<Step>,
) {
  mask = speckled(box, speckle).with_wraps(wraps)
  offsets = steps.map(step => step.offset())
  for stencil in [sides_2d, around_3d, offsets, offsets.first_items(1).list()] {
    expect_grown_and_shrunk(mask, stencil)
  }
}

test "an offset that leaves the box reaches nothing" {
  layout = charted("#oo/oo#")
  offset = each(extreme_offsets())
  expect layout.grow([offset]).layout == layout
  expect layout.shrink([offset]).layout.size == 0
}
