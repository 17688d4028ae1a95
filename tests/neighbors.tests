import maskgrid { Axes, Block, Offset, Shape, around_3d, no_neighbor, sides_2d }
import ./generators { Box3, Speckle, Step, every_mask, extreme_offsets, speckled }
import ./model { Mask }
import ./notation { charted }

test "a table has a column for each direction" {
  table = charted("oo#/#oo").neighbors(sides_2d)
  wall = no_neighbor
  expect table.offsets == sides_2d
  expect table.columns
    == [[wall, wall, 1, wall], [wall, 0, wall, 2], [1, wall, 3, wall], [wall, 2, wall, wall]]
  expect table.get(1, direction: 3) == 2 and table.get(0, direction: 3) is none
}

test "a table keeps an offset that's repeated, and one that stays put" {
  table = charted("oo#o").neighbors([Offset { x: 1 }, Offset {}, Offset { x: 1 }])
  wall = no_neighbor
  expect table.columns == [[1, wall, wall], [0, 1, 2], [1, wall, wall]]
}

fn link_count(picture: Str, offset: Offset) -> Int {
  charted(picture).neighbors([offset]).columns[0].count(target => target != no_neighbor)
}

test "cells with adjacent positions aren't linked across a gap or the end of a row" {
  expect link_count("o#o", Offset { x: 1 }) == 0
  expect link_count("##o/o##", Offset { x: 1 }) == 0
}

test "a long step doesn't jump over an inactive cell" {
  expect link_count("ooo", Offset { x: 2 }) == 1 and link_count("o#o", Offset { x: 2 }) == 0
  expect link_count("o/o/o", Offset { y: -2 }) == 1 and link_count("o/#/o", Offset { y: -2 }) == 0
}

test "a diagonal step doesn't cut an inactive cell's corner" {
  expect link_count("oo/oo", Offset { x: 1, y: 1 }) == 1
  expect link_count(each("o#/#o", "oo/#o", "o#/oo"), Offset { x: 1, y: 1 }) == 0
}

test "an offset that leaves the box links nothing" {
  expect link_count("oo/oo", each(extreme_offsets())) == 0
}

test "links that are adjacent at both ends are one block" {
  expect charted("ooo/ooo/ooo").links(Offset { y: 1 }) == [Block { from: 0, to: 3, size: 6 }]
}

fn expect_neighbors(mask: Mask, offsets: [Offset]) {
  layout = mask.layout()
  table = layout.neighbors(offsets)
  expect table.columns.map(column => column.size) == offsets.map(_ => mask.cells.size)
  for direction, offset in offsets {
    var pairs = List<(Int, Int)>()
    for position, cell in mask.cells {
      neighbor = mask.neighbor(cell, offset)
      expect table.get(position, direction) == neighbor
      if neighbor is some(target) { pairs.push((position, target)) }
    }

    expect pairs == layout.links(offset).flat_map(link => {
      List.filled_by(link.size, along => (Int(link.from + along), Int(link.to + along)))
    })
  }
}

test "tables agree with the model" (box: Box3, speckle: Speckle, steps: List<Step>) {
  expect_neighbors(speckled(box, speckle), around_3d + steps.map(step => step.offset()))
}

test "the table of every mask of 2 x 2 x 2 agrees with the model" {
  for mask in every_mask(Shape(2, 2, 2)) { expect_neighbors(mask, around_3d) }
}

test "tables that wrap agree with the model" (
  box: Box3,
  speckle: Speckle,
  wraps: Axes,
  steps: List<Step>,
) {
  mask = speckled(box, speckle).with_wraps(wraps)
  expect_neighbors(mask, around_3d + steps.map(step => step.offset()))
}

test "the table of every mask of 2 x 2 x 2 agrees with the model, however it wraps" {
  wraps = Axes { x: each(false, true), y: each(false, true), z: each(false, true) }
  for mask in every_mask(Shape(2, 2, 2, wraps)) { expect_neighbors(mask, around_3d) }
}

test "every mask of a small ring agrees with the model, for steps that go round up to three times" {
  (side, axis) = (each(1..=5), each(0..3))
  along = [Offset { x: 1 }, Offset { y: 1 }, Offset { z: 1 }][axis]
  wraps = Axes { x: axis == 0, y: axis == 1, z: axis == 2 }
  shape = Shape(max(along.x * side, 1), max(along.y * side, 1), max(along.z * side, 1), wraps)
  offsets = List.filled_by(6 * side + 1, at => {
    length = at - 3 * side
    Offset { x: along.x * length, y: along.y * length, z: along.z * length }
  })

  for mask in every_mask(shape) { expect_neighbors(mask, offsets) }
}

test "each link has one that leads back" (box: Box3, speckle: Speckle) {
  layout = speckled(box, speckle).layout()
  table = layout.neighbors(around_3d)
  for direction in 0..26 {
    for position in 0..layout.size {
      if table.get(position, direction) is some(target) {
        expect table.get(target, 25 - direction) == position
      }
    }
  }
}
