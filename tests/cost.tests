// Checks that a call's work and memory stay in proportion to what it's given and what it returns.
//
// Each pass over some runs makes a new list of them, so the bytes that a call asks for measure its
// work too, and do so alike on every machine.

import maskgrid { Axes, Block, Cell, Layout, Offset, Run, Shape, around_3d, sides_2d, sides_3d }
import random
import sim
import ./generators { Box3, Speckle, speckled }
import ./model { box_cells }
import /support/samples { ball, disc, squares }

// A run takes 40 bytes, and a list that grows by doubling asks for up to four times its size.
const bytes_per_run = 160

// The number of passes that it takes to halve a count down to nothing.
fn halvings(count: Int) -> Int { u64(count.abs()).bit_width() }

test "a link across half of a long channel is found within a test's time" {
  channel = Layout.from_test(Shape(3, 80_000), _ => true)
  expect channel.links(Offset { y: 40_000 }) == [Block { from: 0, to: 120_000, size: 120_000 }]
}

type Length = Int where -500 <= it <= 500

test "a link's work grows with the logarithm of its length" (length: Length, is_slanted: Bool) {
  across = Int(is_slanted)
  for (shape, offset) in [
    (Shape(1000, 9, 9), Offset { x: length, y: across }),
    (Shape(9, 1000, 2), Offset { y: length, z: across }),
    (Shape(9, 2, 1000), Offset { z: length, x: across }),
  ] {
    layout = Layout.from_test(shape, _ => true)
    limit = bytes_per_run * layout.runs.size * (halvings(length) + 4)
    expect sim.bytes_allocated(() => { _ = layout.links(offset) }) <= limit
    expect sim.bytes_allocated(() => { _ = layout.neighbors([offset]) }) <= limit + 4 * layout.size
  }
}

test "a seed grows by a large ball within a test's time" {
  offsets = ball(64)
  seed = Layout.from_test(Shape(129, 129, 129), cell => cell == Cell { x: 64, y: 64, z: 64 })
  expect seed.grow(offsets).layout.size == offsets.size
}

type Count = Int where 0 <= it <= 500

test "a change's work grows little faster than its offsets" (count: Count, seed: u32) {
  var rng = random.new(seed)
  offsets = List.filled_by(count, _ => Offset {
    x: rng.below(200) - 100,
    y: rng.below(200) - 100,
    z: rng.below(3) - 1,
  })

  // The few runs land in other places for each offset, so there are ever more to merge.
  layout = Layout.from_test(Shape(1000, 200, 3), cell => cell.y == 100 and cell.x % 300 == 100)
  limit = bytes_per_run * layout.runs.size * (count + 1) * (halvings(count) + 4)
  expect sim.bytes_allocated(() => { _ = layout.grow(offsets) }) <= limit
  expect sim.bytes_allocated(() => { _ = layout.shrink(offsets) }) <= limit
}

// What it takes to sort an offset, and to list it a few times.
const bytes_per_offset = 400

type Radius = Int where 0 <= it <= 70
type WidthBits = Int where 10 <= it <= 40

// Between them, these masks have a bitmap, could have one, and are in a box that's too large.
test "a margin's work goes by its rows, whatever its width and the box" (
  radius: Radius,
  width_bits: WidthBits,
  wraps: Axes,
  seed: u32,
) {
  shape = Shape((1 << width_bits) + 1, 150, wraps: wraps)
  part = Layout.from_runs(shape, squares(Shape(1000, 150), 145).runs)
  var offsets = disc(radius), rng = random.new(seed)
  rng.shuffle(edit offsets)
  limit = 6 * bytes_per_run * part.runs.size * (2 * radius + 3) + bytes_per_offset * offsets.size
  expect sim.bytes_allocated(() => { _ = part.grow(offsets) }) <= limit
  expect sim.bytes_allocated(() => { _ = part.shrink(offsets) }) <= limit
}

test "a shallow box that wraps shrinks to nothing with no pass over its runs" {
  sea = squares(Shape(1440, 48, 5, Axes { x: true }), 16)
  offsets = ball(5)
  change = sea.shrink(offsets)
  expect change.layout.size == 0 and change.plan.copies.is_empty()
  expect sim.bytes_allocated(() => { _ = sea.shrink(offsets) }) <= bytes_per_run * sea.runs.size
}

test "an offset that leaves the box settles a shrink, wherever it is in the list" (
  wraps: Axes,
  has_few_runs: Bool,
  is_backward: Bool,
  place: u8,
) {
  shape = Shape(if has_few_runs { 1 << 30 } else { 400 }, 40, 9, Axes { ..wraps, z: false })
  sea = Layout.from_runs(shape, squares(Shape(400, 40, 9), 20).runs)
  var offsets = ball(3)
  offsets.insert(place % offsets.size, Offset { z: if is_backward { -9 } else { 9 } })
  expect sim.bytes_allocated(() => { _ = sea.shrink(offsets) })
    <= bytes_per_run * sea.runs.size + bytes_per_offset * offsets.size
}

test "a part that's far thinner than its margin shrinks with no bitmap" {
  sheet = Layout.from_runs(Shape(400, 400, 60), squares(Shape(400, 400), 20).runs)
  offsets = ball(12)
  expect sheet.shrink(offsets).layout.size == 0
  expect sim.bytes_allocated(() => { _ = sheet.shrink(offsets) })
    <= bytes_per_run * sheet.runs.size + 48 * offsets.size
}

test "a shrink stops once nothing is left" (wraps: Axes, is_backward: Bool) {
  sheet = Layout.from_runs(Shape(1 << 30, 200, 20, wraps), squares(Shape(400, 200), 10).runs)
  offsets = if is_backward { ball(6).reversed() } else { ball(6) }

  // The sheet is one cell thick, so any step along z leaves nothing. That takes a few passes.
  expect sim.bytes_allocated(() => { _ = sheet.shrink(offsets) })
    <= 8 * bytes_per_run * sheet.runs.size + bytes_per_offset * offsets.size
}

test "packing doesn't copy the first cell's particles for every active cell" {
  sea = Layout.from_test(Shape(50, 50), cell => cell.x > 0)
  var particles = List.filled(2500, List<Int>())
  particles[0] = List.filled(2500, 1)
  expect sim.bytes_allocated(() => { _ = sea.pack(particles) }) < 1_000_000
}

test "an array's calls copy a large value a few times at most" (
  box: Box3,
  speckle: Speckle,
  pick: u8,
) {
  layout = speckled(box, speckle).layout()
  plan = layout.grow(sides_3d).plan
  large_size = 100_000
  var whole = List.filled(layout.shape.cell_count(), List<u8>())
  whole[pick % whole.size] = List.filled(large_size, 1)
  values = layout.pack(whole)

  // It may be copied once to start the array, and twice where a block's last eight overlap.
  expect sim.bytes_allocated(() => { _ = layout.pack(whole) }) < 4 * large_size
  expect sim.bytes_allocated(() => { _ = layout.unpack(values, []) }) < 4 * large_size
  expect sim.bytes_allocated(() => { _ = plan.carry(values, []) }) < 4 * large_size
}

test "one new cell takes one copy of a large fresh value" {
  sea = Layout.from_test(Shape(100, 100), cell => cell != Cell { x: 0, y: 0 })
  (values, fresh) = (sea.filled(List<u8>()), List.filled(4000, u8(1)))
  plan = sea.grow(sides_2d).plan
  expect plan.carry(values, fresh) == [fresh].list() + values
  expect sea.unpack(values, fresh) == [fresh].list() + values
  expect sim.bytes_allocated(() => { _ = plan.carry(values, fresh) }) < 1_000_000
  expect sim.bytes_allocated(() => { _ = sea.unpack(values, fresh) }) < 1_000_000
}

// Whether a call asked for no more than its result holds, counting a list's header and rounding.
fn is_lean(bytes: Int, result: [List<u8>]) -> Bool {
  bytes <= result.sum(value => value.size * 9 / 8 + 64) + 1024
}

// Any of the values may be large, whether they're kept, dropped or new.
test "an array's calls take memory for what their results hold" (
  box: Box3,
  first: Speckle,
  second: Speckle,
  large: Speckle,
  is_fresh_large: Bool,
) {
  (before, after) = (speckled(box, first).layout(), speckled(box, second).layout())
  has_large = speckled(box, large).layout()
  whole = box_cells(before.shape).map(cell => List.filled(4096 * Int(has_large.has(cell)), u8(1)))
  (values, fresh) = (before.pack(whole), List.filled(4096 * Int(is_fresh_large), u8(2)))
  plan = before.plan_to(after)

  var made = List<List<u8>>()
  expect is_lean(sim.bytes_allocated(() => { made = plan.carry(values, fresh) }), made)
  expect is_lean(sim.bytes_allocated(() => { made = before.unpack(values, fresh) }), made)
  expect is_lean(sim.bytes_allocated(() => { made = before.pack(whole) }), made)
}

// The bytes that a table, links, growing and shrinking each ask for.
fn bytes_of_calls(layout: Layout, offsets: [Offset]) -> List<Int> {
  [
    sim.bytes_allocated(() => { _ = layout.neighbors(offsets) }),
    sim.bytes_allocated(() => { _ = offsets.map(offset => layout.links(offset)) }),
    sim.bytes_allocated(() => { _ = layout.grow(offsets) }),
    sim.bytes_allocated(() => { _ = layout.shrink(offsets) }),
  ]
}

test "going round many times costs no more than going round once" (laps: u32, is_backward: Bool) {
  sign = if is_backward { -1 } else { 1 }
  shape = Shape(90, 20, 3, Axes { x: true, y: true })
  for layout in [
    Layout.from_test(shape, cell => cell.x != 2 * cell.y + 30 * cell.z + 40),
    Layout.from_test(shape, cell => cell.y == 3 and cell.z == 0),
  ] {
    (once, often) = (sign, sign * (Int(laps) + 1))
    expect bytes_of_calls(layout, [Offset { x: 90 * often + sign }, Offset { y: 20 * often }])
      == bytes_of_calls(layout, [Offset { x: 90 * once + sign }, Offset { y: 20 * once }])
  }
}

test "wrapping adds little to the work on a mask with many runs" {
  sea = Layout.from_test(Shape(1440, 30, 5), cell => (cell.x + 7 * cell.y + cell.z) % 100 < 60)
  walled = bytes_of_calls(sea, around_3d)
  for call, bytes in bytes_of_calls(sea.with_wraps(Axes { x: true }), around_3d) {
    expect bytes <= 2 * walled[call]
  }
}

test "a layout's work goes by its runs, whatever its box and their lengths" (
  count: Count,
  seed: u32,
) {
  var rng = random.new(seed)
  for bits in 0..=18 {
    side = 1 << bits
    shape = Shape(4 * side, side, side, Axes { x: true })
    listed = List.filled_by(count, _ => Run {
      x: rng.below(4 * side),
      y: rng.below(side),
      z: rng.below(side),
      size: 1 + rng.below(4 * side),
    })

    // Each run may be cut in two at the seam. The pieces are listed, sorted, merged and numbered.
    limit = bytes_per_run * 2 * (count + 1) * 4
    expect sim.bytes_allocated(() => { _ = Layout.from_runs(shape, listed) }) <= limit
  }
}
