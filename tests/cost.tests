// Checks that a call's work and memory stay in proportion to what it's given and what it returns.

import maskgrid { Block, Layout, Offset, Shape }

test "a link across half of a long channel is found within a test's time" {
  channel = Layout.from_test(Shape(3, 80_000), _ => true)
  expect channel.links(Offset { y: 40_000 }) == [Block { from: 0, to: 120_000, size: 120_000 }]
}
