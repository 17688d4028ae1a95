// Times three large jobs, written as a caller would write them: an ocean with tides, a scanned part
// and a slice of porous rock. It prints a checksum of each job's answers, and the time that each
// kind of call takes in an average round.
//
//     load [ocean | part | porous] [ROUNDS]

import maskgrid { Cell, Layout, Neighbors, Offset, Shape, around_2d, around_3d, sides_3d }
import random
import /support/samples { ball, sea_floor }
import /support/stopwatch { Stopwatch, milliseconds }

const translations = 10_000_000

fn repeat<E>(job: Str, rounds: Int, round: fn(edit Stopwatch) -> Int fails E) fails E {
  var whole = Stopwatch(), watch = Stopwatch(), checksum = 0
  for _ in 0..rounds { checksum = whole.time(job, () => round(edit watch)) }
  Console.print("{job}: {(whole.total(job) / rounds).ms()} ms a round")
  for name in watch.names() {
    Console.print("{milliseconds(watch.total(name) / rounds).to_fixed(1).pad_start(10)} ms {name}")
  }

  Console.print("{job}: checksum {checksum}")
}

fn mask_of(shape: Shape, is_active: fn(Cell) -> Bool) -> List<Bool> {
  var mask = List<Bool>()
  mask.reserve_exact(shape.cell_count())
  for z in 0..shape.depth {
    for y in 0..shape.height {
      for x in 0..shape.width { mask.push(is_active(Cell { x, y, z })) }
    }
  }

  mask
}

fn describe(job: Str, layout: Layout) {
  Console.print("{job}: {layout.size} cells in {layout.runs.size} runs")
}

// Adds up a thousandth of an array, which is enough to tell two builds apart.
fn sample<T>(values: [T], number: fn(T) -> Int) -> Int {
  var total = values.size
  for at in 0..values.size by 1009 { total += number(values[at]) }
  total
}

fn sample_floats(values: [F32]) -> Int { sample(values, value => Int(value.bits())) }

fn sample_table(table: Neighbors) -> Int {
  table.columns.sum(column => sample(column, target => Int(target)))
}

fn translate_at_random(edit watch: Stopwatch, layout: Layout, count: Int) -> Int {
  var rng = random.new(1), total = 0
  shape = layout.shape
  watch.time("position, at random", () => {
    for _ in 0..count {
      cell = Cell {
        x: rng.below(shape.width),
        y: rng.below(shape.height),
        z: rng.below(shape.depth),
      }

      total += layout.position(cell) else 0
    }
  })

  watch.time("cell, at random", () => {
    for _ in 0..count {
      cell = layout.cell(rng.below(layout.size))
      total += cell.x + cell.y + cell.z
    }
  })

  total
}

fn translate_in_order(edit watch: Stopwatch, layout: Layout, count: Int) -> Int {
  var total = 0
  shape = layout.shape
  watch.time("position, in order", () => {
    for row in 0..count / shape.width {
      (y, z) = (row % shape.height, row / shape.height)
      for x in 0..shape.width { total += layout.position(Cell { x, y, z }) else 0 }
    }
  })

  watch.time("cell, in order", () => {
    for position in 0..count {
      cell = layout.cell(position)
      total += cell.x + cell.y + cell.z
    }
  })

  total
}

// Moves each value a little toward those of its neighbors.
fn sweep(table: Neighbors, values: [F32], edit swept: [F32]) {
  for position, value in values {
    var pull = F32(0)
    for direction in 0..table.offsets.size {
      other = table.get(position, direction) else continue
      pull += values[other] - value
    }

    swept[position] = value + pull / 8.0
  }
}

fn ocean(rounds: Int) {
  shape = Shape(1440, 720, 50)
  floor = sea_floor()
  masks = List.filled_by(11, tide => {
    level = 0.35 * F64(min(tide, 10 - tide))
    mask_of(shape, cell => F64(cell.z) < floor[cell.y * 1440 + cell.x] + level)
  })

  whole = List.filled_by(shape.cell_count(), at => F32(at % 1000))
  describe("ocean", Layout.from_mask(shape, masks[0]))
  describe("ocean after a tide", Layout.from_mask(shape, masks[1]))
  repeat("ocean", rounds, (edit watch) => {
    var sea = watch.time("from_mask", () => Layout.from_mask(shape, masks[0]))
    var fields = List.filled_by(4, _ => watch.time("pack", () => sea.pack(whole)))
    var table = watch.time("neighbors", () => sea.neighbors(sides_3d))
    watch.time("sweep", () => {
      var swept = sea.filled(F32(0))
      for _ in 0..10 {
        sweep(table, fields[0], edit swept)
        swap(edit fields[0], edit swept)
      }
    })

    var total = translate_at_random(edit watch, sea, translations / 2)
    total += translate_in_order(edit watch, sea, translations / 2)
    for mask in masks[1..] {
      next = watch.time("from_mask", () => Layout.from_mask(shape, mask))
      plan = watch.time("plan_to", () => sea.plan_to(next))
      for edit field in fields { field = watch.time("carry", () => plan.carry(field, 0.0)) }
      table = watch.time("neighbors", () => next.neighbors(sides_3d))
      total += plan.copies.size + sample_table(table)
      sea = next
    }

    total + sample_floats(watch.time("unpack", () => sea.unpack(fields[0], -1.0)))
  })
}

// A ball that's drilled through on a grid, and moved along x and y.
fn drilled(shape: Shape, moved: Int) -> List<Bool> {
  mask_of(shape, cell => {
    (x, y, z) = (cell.x + moved, cell.y + moved, cell.z)
    (x - 256).pow(2) + (y - 256).pow(2) + (z - 256).pow(2) < 214 * 214
      and (x % 64 - 32).pow(2) + (y % 64 - 32).pow(2) > 19 * 19
  })
}

fn carry<T: Copy>(
  edit watch: Stopwatch,
  change: maskgrid.Change,
  values: [T],
  fresh: T,
  number: fn(T) -> Int,
) -> Int {
  carried = watch.time("carry", () => change.plan.carry(values, fresh))
  change.layout.runs.size + change.plan.copies.size + sample(carried, number)
}

fn part(rounds: Int) {
  shape = Shape(512, 512, 512)
  (first, second) = (drilled(shape, 0), drilled(shape, 5))
  describe("part", Layout.from_mask(shape, first))
  repeat("part", rounds, (edit watch) => {
    solid = watch.time("from_mask", () => Layout.from_mask(shape, first))
    other = watch.time("from_mask", () => Layout.from_mask(shape, second))
    density = watch.time("filled_by", () => solid.filled_by(cell => u16(cell.x + cell.y + cell.z)))
    var total = 0
    for offsets in [around_3d, ball(3)] {
      grown = watch.time("grow by {offsets.size}", () => solid.grow(offsets))
      total += carry(edit watch, grown, density, 0, value => Int(value))
      shrunk = watch.time("shrink by {offsets.size}", () => solid.shrink(offsets))
      total += carry(edit watch, shrunk, density, 0, value => Int(value))
    }

    for operation in 0..3 {
      change = watch.time("combine", () => match operation {
        0 => solid.intersection(other)
        1 => solid.union(other)
        else => solid.difference(other)
      })

      total += carry(edit watch, change, density, 0, value => Int(value))
    }

    total + sample_table(watch.time("neighbors", () => solid.neighbors(around_3d)))
  })
}

// Pores are blobs of smoothed noise, so a row looks much like the one before it.
fn pores(shape: Shape) -> List<Bool> {
  (spacing, side) = (4, shape.width / 4 + 1)
  var rng = random.new(3)
  noise = List.filled_by(side * side, _ => rng.below(2001) - 1000)
  mask_of(shape, cell => {
    (at, x, y) = (cell.y / spacing * side + cell.x / spacing, cell.x % spacing, cell.y % spacing)
    above = noise[at] * (spacing - x) + noise[at + 1] * x
    below = noise[at + side] * (spacing - x) + noise[at + side + 1] * x
    above * (spacing - y) + below * y > 0
  })
}

fn porous(rounds: Int) {
  shape = Shape(4096, 4096)
  mask = pores(shape)
  describe("porous", Layout.from_mask(shape, mask))
  repeat("porous", rounds, (edit watch) => {
    slice = watch.time("from_mask", () => Layout.from_mask(shape, mask))
    var total = translate_at_random(edit watch, slice, translations)
    total += sample_table(watch.time("neighbors", () => slice.neighbors(around_2d)))
    values = watch.time("filled_by", () => slice.filled_by(cell => F32(cell.x + cell.y)))
    grown = watch.time("grow", () => slice.grow(around_2d))
    total += carry(edit watch, grown, values, 0.0, value => Int(value.bits()))
    shrunk = watch.time("shrink", () => slice.shrink(around_2d))
    total + carry(edit watch, shrunk, values, 0.0, value => Int(value.bits()))
  })
}

fn main() {
  args = Env.args()
  rounds = args.last()?.to_int() else 3
  is_all = not args.any(arg => arg.to_int() is none)
  if is_all or args.has("ocean") { ocean(rounds) }
  if is_all or args.has("part") { part(rounds) }
  if is_all or args.has("porous") { porous(rounds) }
}
