import maskgrid { DifferentShapes, Shape }
import ./generators { Box3, Speckle, every_mask, speckled }
import ./model { Mask, expect_change }
import ./notation { charted }

test "two masks are combined in three ways" {
  left = charted("ooo###/#oooo#")
  right = charted("###oo#/##o##o")
  expect left.union(right).layout == charted("ooooo#/#ooooo")
  expect left.intersection(right).layout == charted("######/##o###")
  expect left.difference(right).layout == charted("ooo###/#o#oo#")
}

fn expect_combinations(left: Mask, right: Mask) {
  (a, b) = (left.layout(), right.layout())
  expect_change(a.union(b), left, cell => left.cells.has(cell) or right.cells.has(cell))
  expect_change(a.intersection(b), left, cell => left.cells.has(cell) and right.cells.has(cell))
  expect_change(a.difference(b), left, cell => left.cells.has(cell) and not right.cells.has(cell))
}

test "combined masks agree with the model" (box: Box3, left: Speckle, right: Speckle) {
  expect_combinations(speckled(box, left), speckled(box, right))
}

test "every two masks of a small box combine as in the model" {
  masks = every_mask(each(Shape(5, 1), Shape(2, 2), Shape(1, 2, 2)))
  for left in masks {
    for right in masks { expect_combinations(left, right) }
  }
}

test "masks for different boxes aren't combined" {
  wide = charted("ooo/ooo")
  tall = charted("oo/oo/oo")
  expect wide.union(tall) fails DifferentShapes { .. }
  expect wide.intersection(tall) fails DifferentShapes { .. }
  expect wide.difference(tall) fails DifferentShapes { .. }
}
