// Times the package on a large ocean, a large scan, and noise, which has the most runs for its
// size.

import maskgrid { Cell, Layout, Offset, Shape, around_2d, around_3d, sides_2d, sides_3d }
import random

const lookups = 4_000_000

fn timed<T, E>(name: Str, work: fn() -> T fails E) -> T fails E {
  start = Clock.monotonic()
  answer = work()
  Console.print("  {name.pad_end(28)}{(Clock.monotonic() - start).ms()} ms")
  answer
}

fn mask_of(shape: Shape, is_active: fn(Cell) -> Bool) -> List<Bool> {
  var mask = List<Bool>()
  for z in 0..shape.depth {
    for y in 0..shape.height {
      for x in 0..shape.width { mask.push(is_active(Cell { x, y, z })) }
    }
  }

  mask
}

fn measure(name: Str, shape: Shape, is_active: fn(Cell) -> Bool) {
  (sides, around) = if shape.depth == 1 { (sides_2d, around_2d) } else { (sides_3d, around_3d) }
  mask = mask_of(shape, is_active)
  Console.print("{name}, {shape}")
  layout = timed("from_mask", () => Layout.from_mask(shape, mask))

  var rng = random.new(1)
  positions = List.filled_by(lookups, _ => rng.below(layout.size))
  cells = timed("cell, 4M at random", () => positions.map(position => layout.cell(position)))
  found = timed("position, 4M at random", () => cells.filter_map(cell => layout.position(cell)))
  if found.map(position => Int(position)) != positions { panic("a position didn't come back") }

  var links = 0
  for offsets in [sides, around] {
    table = timed("neighbors, {offsets.size} ways", () => layout.neighbors(offsets))
    links = table.columns.sum(column => column.count(target => target != maskgrid.no_neighbor))
  }

  grown = timed("grow", () => layout.grow(sides))
  shrunk = timed("shrink", () => layout.shrink(sides))
  values = layout.filled_by(cell => F32(cell.x))
  carried = timed("carry", () => grown.plan.carry(values, 0.0))
  back = timed("intersection", () => grown.layout.intersection(layout))
  if back.plan.carry(carried, 0.0) != values { panic("a value didn't come back") }

  Console.print("  {layout.size} cells in {layout.runs.size} runs, with {links} links")
  Console.print("  {grown.layout.size} when grown, and {shrunk.layout.size} when shrunk")
}

fn main() {
  measure("Ocean", Shape(8640, 4320), cell => {
    (x, y) = (F64(cell.x), F64(cell.y))
    (x / 700.0).sin() * (y / 500.0).cos() + (x / 61.0 + y / 97.0).sin() / 4.0 < 0.3
  })

  // A ball that's drilled through on a grid.
  measure("Part", Shape(512, 512, 512), cell => {
    (cell.x - 256).pow(2) + (cell.y - 256).pow(2) + (cell.z - 256).pow(2) < 220 * 220
      and (cell.x % 64 - 32).pow(2) + (cell.y % 64 - 32).pow(2) > 20 * 20
  })

  var rng = random.new(2)
  measure("Noise", Shape(4096, 4096), _ => rng.below(2) == 0)
}
