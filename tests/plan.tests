import maskgrid { Block, Shape, WrongSize }
import ./generators { Box3, Speckle, every_mask, speckled }
import ./model { expect_plan }
import ./notation { charted }

test "copies are joined across gaps and the ends of rows" {
  plan = charted("oo#o/#oo#/o##o").plan_to(charted("oo#o/#ooo/o##o"))
  expect plan.copies == [Block { from: 0, to: 0, size: 5 }, Block { from: 5, to: 6, size: 2 }]
}

test "copies that are adjacent in only one layout stay apart" {
  expect charted("ooo").plan_to(charted("o#o")).copies.size == 2
  expect charted("o#o").plan_to(charted("ooo")).copies.size == 2
}

test "copies stay apart when a lost cell and a new one leave them the same distance apart" {
  plan = charted("oo#o").plan_to(charted("o#oo"))
  expect plan.carry(["a", "b", "d"], fresh: "new") == ["a", "new", "d"]
}

test "a mask that doesn't change takes one copy" {
  layout = charted("o#o/#o#/o#o")
  expect layout.plan_to(layout).copies == [Block { from: 0, to: 0, size: 5 }]
}

test "plans agree with the model" (box: Box3, first: Speckle, second: Speckle) {
  before = speckled(box, first)
  after = speckled(box, second)
  expect_plan(before.layout().plan_to(after.layout()), before, after)
}

test "plans between different boxes agree with the model" (a: (Box3, Speckle), b: (Box3, Speckle)) {
  before = speckled(a.0, a.1)
  after = speckled(b.0, b.1)
  expect_plan(before.layout().plan_to(after.layout()), before, after)
}

test "every plan between two masks of 3 x 2 agrees with the model" {
  masks = every_mask(Shape(3, 2))
  for before in masks {
    for after in masks {
      expect_plan(before.layout().plan_to(after.layout()), before, after)
    }
  }
}

test "carry_into leaves the new cells' own values" {
  var carried = [7, 8, 9]
  charted("#o#").plan_to(charted("ooo")).carry_into([1], edit carried)
  expect carried == [7, 1, 9]
}

test "carry_into carries values that own memory" {
  var names: List<Text> = ["left", "stale", "right"]
  survivors: List<Text> = ["kept"]
  charted("#o#").plan_to(charted("ooo")).carry_into(survivors, edit names)
  expect names == ["left", "kept", "right"]
}

test "an array of the wrong size is refused, and nothing is changed" {
  plan = charted("oo#").plan_to(charted("ooo"))
  off_by = each(-1, 1)
  wrong = List.filled(2 + off_by, 1)
  expect plan.carry(wrong, 0) fails WrongSize { expected: 2, .. }

  var carried = List.filled(3, 0)
  expect plan.carry_into(wrong, edit carried) fails WrongSize { expected: 2, .. }
  expect carried == [0, 0, 0]

  carried = List.filled(3 + off_by, 0)
  expect plan.carry_into([1, 1], edit carried) fails WrongSize { expected: 3, .. }
  expect not carried.has(1)
}
