// Layouts that are made from a list of runs.

import maskgrid { Axes, BadRun, Cell, Layout, Offset, Run, Shape, WrongSize, around_3d }
import random
import ./generators { Box3, Speckle, Step, Streaks, large_shapes, speckled, specks, streaked }
import ./model { expect_same, is_refused, mask_where, walked }
import ./notation { blocks, charted }
import ./plain { expect_layout }

const along_x = Axes { x: true }

test "a list of runs gives the layout of its mask, in either order" {
  shape = Shape(4, 2)
  listed = [
    Run { x: 0, y: 0, size: 2 },
    Run { x: 3, y: 0, size: 1 },
    Run { x: 0, y: 1, size: 1 },
    Run { x: 2, y: 1, size: 2 },
  ]

  layout = Layout.from_runs(shape, listed)
  expect layout == charted("oo#o/o#oo")
  expect layout.size == 6 and layout.position(Cell { x: 2, y: 1 }) == 4
  expect Layout.from_runs(shape, listed.reversed()) == layout
  expect Layout.from_runs(shape, layout.runs) == layout
}

test "runs that touch are shown as one" {
  layout = Layout.from_runs(Shape(5, 1), [Run { x: 2, y: 0, size: 2 }, Run { x: 0, y: 0, size: 2 }])
  expect layout == charted("oooo#") and layout.runs == [Run { x: 0, y: 0, size: 4 }]
}

const past_the_edges: List<Run> = [Run { x: 3, y: 0, size: 4 }, Run { x: -1, y: 1, size: 1 }]

test "a run goes on round its own row if the box wraps along x" {
  layout = Layout.from_runs(Shape(5, 2, wraps: along_x), past_the_edges)
  expect layout == charted("oo#oo/####o", along_x) and layout.size == 5
  expect layout.runs == [
    Run { x: 0, y: 0, size: 2, position: 0 },
    Run { x: 3, y: 0, size: 2, position: 2 },
    Run { x: 4, y: 1, size: 1, position: 4 },
  ]
}

test "the first run that passes a wall is refused" {
  shape = Shape(5, 2)
  expect refusal(shape, past_the_edges) == BadRun { run: Run { x: 3, y: 0, size: 4 }, shape }
  expect Layout.from_runs(shape, [Run { x: 3, y: 0, size: 2 }]) == charted("###oo/#####")
}

fn refusal(shape: Shape, listed: [Run]) -> BadRun? {
  _ = Layout.from_runs(shape, listed) catch bad { return bad }
  none
}

test "a run is only brought home along the axes that wrap, and needs a cell" {
  shape = Shape(2, 1, 3, Axes { z: true })
  expect Layout.from_runs(shape, [Run { x: 0, y: 0, z: -1, size: 2 }])
    == charted("##|##|oo", shape.wraps)

  run = each(Run { x: 0, y: 1, z: 0, size: 1 }, Run { x: 0, y: 0, z: 0, size: 0 })
  expect refusal(shape, [run]) == BadRun { run, shape }
}

test "a negative length that's read from a file is refused, as 0 is" {
  shape = Shape(5, 2, wraps: each(Axes {}, along_x))
  written = each("-1", "-9223372036854775808")
  length = written.to_int() else panic("that's a whole number")
  damaged = Run { x: 1, y: 1, size: length }
  listed = [Run { x: 0, y: 0, size: 2 }, damaged, Run { x: 3, y: 0, size: 0 }]
  expect refusal(shape, listed) == BadRun { run: damaged, shape }
  expect message(shape, damaged)
    == "a grid of {shape} can't have the run (1, 1) for {written}: it needs a length of at least 1"
}

test "no runs give a layout with no cells" {
  layout = Layout.from_runs(Shape(3, 2), [])
  expect layout.size == 0 and layout == charted("###/###")
}

test "two runs in the largest box make a layout" {
  (side, depth) = (1 << 20, 1 << 16)
  layout = Layout.from_runs(Shape(side, side, depth), [
    Run { x: 0, y: side - 1, z: depth - 1, size: side },
    Run { x: 5, y: 7, z: 9, size: 3 },
  ])

  expect layout.size == 1_048_579
  expect layout.position(Cell { x: side - 1, y: side - 1, z: depth - 1 }) == 1_048_578
  expect layout.links(Offset { x: 1 }) == blocks([(0, 1, 2), (3, 4, 1_048_575)])
}

test "a cell that several runs reach has one position" {
  (long, short) = (Run { x: 1, y: 0, size: 4 }, Run { x: 2, y: 0, size: 1 })
  expect Layout.from_runs(Shape(7, 1), [long, long]) == charted("#oooo##")
  expect Layout.from_runs(Shape(7, 1), [long, short]) == charted("#oooo##")
  expect Layout.from_runs(Shape(7, 1), [long, short, Run { x: 4, y: 0, size: 2 }]).size == 5

  // These only meet once they're brought home.
  expect Layout.from_runs(Shape(7, 1, wraps: along_x), [long, Run { x: -1, y: 0, size: 4 }])
    == charted("ooooo#o", along_x)
}

test "a run that's as long as its ring, or longer, fills just that row" {
  run = Run { x: each(0, 2, Int.min_value(), Int.max_value()), y: 0, size: each(3, 4, 7, 1 << 56) }
  expect Layout.from_runs(Shape(3, 2, wraps: along_x), [run]) == charted("ooo/###", along_x)
}

test "a run that's far outside the box is refused, or brought home" {
  // Both are 1 more than a multiple of 3.
  far = each(Int.min_value(), Int.max_value())
  shape = Shape(3, 3, 3)
  for run in [
    Run { x: far, y: 0, size: 1 << 56 },
    Run { x: 0, y: far, size: 1 },
    Run { x: 0, y: 0, z: far, size: 1 },
  ] {
    expect refusal(shape, [run]) == BadRun { run, shape }
  }

  torus = shape.with_wraps(Axes { x: true, y: true, z: true })
  expect Layout.from_runs(torus, [Run { x: far, y: far, z: far, size: 2 }]).runs
    == [Run { x: 1, y: 1, z: 1, size: 2 }]
}

fn message(shape: Shape, run: Run) -> Text { "{refusal(shape, [run]) else panic("it's accepted")}" }

test "a refusal shows the run as it was given, and the box" {
  expect message(Shape(5, 2), Run { x: 3, y: 0, size: 4 })
    == "a grid of 5 x 2 can't have the run (3, 0) for 4: it leaves the box"
  expect message(Shape(5, 2), Run { x: 0, y: 0, z: 1, size: 1 })
    == "a grid of 5 x 2 can't have the run (0, 0, 1) for 1: it leaves the box"
  expect message(Shape(2, 1, 3, along_x), Run { x: -1, y: 0, size: 0 })
    == "a grid of 2 x 1 x 3 (wrapping along x) can't have the run (-1, 0, 0) for 0: "
      + "it needs a length of at least 1"
}

// What a test generates in place of a run, since most runs would be far from a small box.
data Stroke { x: Column, y: Row, z: Row, size: Length, position: Size }
type Column = Int where -3 <= it <= 10
type Row = Int where -1 <= it <= 3
type Length = Int where -2 <= it <= 11

fn Stroke.run(self) -> Run {
  Run { x: @x, y: @y, z: @z, size: @size, position: @position }
}

test "a list of runs agrees with walking along each" (
  box: Box3,
  wraps: Axes,
  strokes: List<Stroke>,
) {
  shape = Shape(box.width, box.height, box.depth, wraps)
  listed = strokes.map(stroke => stroke.run())
  expect refusal(shape, listed)
    == listed.first_where(run => is_refused(shape, run)).map(run => BadRun { run, shape })

  expect_walked(shape, listed.filter(run => not is_refused(shape, run)))
}

test "any four numbers make a run that's taken or refused" (wraps: Axes, far: Cell, length: Int) {
  shape = Shape(5, 2, 3, wraps)
  for size in [length, Int.min_value(), (1 << 56) + 1, Int.max_value()] {
    run = Run { x: far.x, y: far.y, z: far.z, size }
    if shape.home(far) is some(home) and size >= 1 and (wraps.x or size <= 5 - home.x) {
      first_lap = Run { x: home.x, y: home.y, z: home.z, size: min(size, 5) }
      cells = walked(shape, first_lap)
      expect_same(Layout.from_runs(shape, [run]), mask_where(shape, cell => cells.has(cell)))
    } else {
      expect refusal(shape, [run]) == BadRun { run, shape }
      expect message(shape, run).contains(" for {size}: ")
    }
  }
}

fn expect_walked(shape: Shape, listed: [Run]) {
  cells = listed.flat_map(run => walked(shape, run))
  mask = mask_where(shape, cell => cells.has(cell))
  layout = Layout.from_runs(shape, listed)
  expect_same(layout, mask)
  expect layout == mask.layout() and layout == Layout.from_runs(shape, listed.reversed())
  expect (layout.size == listed.sum(run => run.size)) == (Set.of(cells).size == cells.size)
}

test "every three runs round a short ring agree with walking along each" {
  all = List.filled_by(5 * 6, at => Run { x: at % 5, y: 0, size: at / 5 + 1 })
  shape = Shape(5, 1, wraps: along_x)
  for i, a in all {
    for j, b in all[..=i] {
      for c in all[..=j] { expect_walked(shape, [a, b, c]) }
    }
  }
}

// Cuts each run in two, or in two that overlap, and shuffles the pieces.
fn scrambled(runs: [Run], seed: Int) -> List<Run> {
  var rng = random.new(seed), pieces = List<Run>()
  for run in runs {
    cut = rng.below(run.size)
    pieces.push(Run { ..run, x: run.x + cut, size: run.size - cut })
    if cut > 0 { pieces.push(Run { ..run, size: cut + rng.below(2) }) }
  }

  rng.shuffle(edit pieces)
  pieces
}

test "a layout's runs lead back to it, however they're cut and ordered" (
  streaks: Streaks,
  wraps: Axes,
  seed: u32,
) {
  grid = streaks.grid().with_wraps(wraps)
  layout = grid.layout()
  expect Layout.from_runs(layout.shape, layout.runs) == layout
  expect_layout(Layout.from_runs(layout.shape, scrambled(layout.runs, seed)), grid)
}

test "so do those of a mask that's split among cores" {
  shape = each(large_shapes())
  for grid in [streaked(shape, 6, 1), specks(shape, 1)] {
    layout = grid.layout()
    expect Layout.from_runs(shape, layout.runs) == layout
    expect Layout.from_runs(shape, scrambled(layout.runs, 1)) == layout
  }
}

// Moves some runs so that the origin is at `corner`.
fn placed(runs: [Run], corner: Cell) -> List<Run> {
  runs.map(run => Run { ..run, x: run.x + corner.x, y: run.y + corner.y, z: run.z + corner.z })
}

// Makes a box of nearly 2^56 cells, by lengthening some sides of a small one.
fn stretched(small: Shape, axes: Axes) -> Shape {
  spare_bits = 56 - u64(small.cell_count() - 1).bit_width()
  factor = 1 << (spare_bits / (Int(axes.x) + Int(axes.y) + Int(axes.z)))
  Shape(
    small.width * if axes.x { factor } else { 1 },
    small.height * if axes.y { factor } else { 1 },
    small.depth * if axes.z { factor } else { 1 },
    small.wraps,
  )
}

test "the other calls work at the far end of a huge box as they do in a small one" (
  box: Box3,
  first: Speckle,
  second: Speckle,
  wraps: Axes,
  long_sides: Axes,
  step: Step,
) {
  // No step reaches the small box's near edges, so only the far ones matter. If they wrap, the mask
  // keeps away from those too.
  shape = Shape(box.width + 4, box.height + 4, box.depth + 4, wraps)
  start = Cell { x: 4 - 2 * Int(wraps.x), y: 4 - 2 * Int(wraps.y), z: 4 - 2 * Int(wraps.z) }
  small = Layout.from_runs(shape, placed(speckled(box, first).layout().runs, start))
  other = Layout.from_runs(shape, placed(speckled(box, second).layout().runs, start))

  vast = stretched(shape, if long_sides == Axes {} { along_x } else { long_sides })
  corner = Cell {
    x: vast.width - shape.width,
    y: vast.height - shape.height,
    z: vast.depth - shape.depth,
  }

  huge = Layout.from_runs(vast, placed(small.runs, corner))
  huge_other = Layout.from_runs(vast, placed(other.runs, corner))
  expect huge.runs == placed(small.runs, corner) and Layout.from_runs(vast, huge.runs) == huge
  for position, cell in huge.filled_by(cell => cell) {
    expect huge.position(cell) == position and huge.cell(position) == cell
  }

  offsets = around_3d + [step.offset()]
  expect huge.neighbors(offsets) == small.neighbors(offsets)
  expect huge.links(step.offset()) == small.links(step.offset())
  expect huge.plan_to(huge_other) == small.plan_to(other)
  expect huge.pack([0]) fails WrongSize { .. }
  for (found, expected) in [
    (huge.grow(offsets), small.grow(offsets)),
    (huge.shrink([step.offset()]), small.shrink([step.offset()])),
    (huge.union(huge_other), small.union(other)),
    (huge.intersection(huge_other), small.intersection(other)),
    (huge.difference(huge_other), small.difference(other)),
  ] {
    expect found.layout.runs == placed(expected.layout.runs, corner) and found.plan == expected.plan
  }
}

test "the longest run fills the longest ring, and no runs leave it empty" {
  ring = Shape(1 << 56, 1, wraps: along_x)
  run = Run { x: each(0, -1, Int.max_value()), y: 0, size: 1 << 56 }
  (full, empty) = (Layout.from_runs(ring, List.filled(200, run)), Layout.from_runs(ring, []))
  expect full.size == 1 << 56 and full.runs == [Run { x: 0, y: 0, size: 1 << 56 }]
  expect not empty.has(Cell { x: (1 << 56) - 1, y: 0 }) and empty.grow(around_3d).layout == empty
  expect full.difference(full).layout == empty and empty.union(full).layout == full
}
