// Times masks that are unlike those of load.stet, since tuning for those could slow these.

import maskgrid { Cell, Layout, Offset, Shape, around_2d, around_3d, sides_2d, sides_3d }
import random
import /support/stopwatch { Stopwatch, milliseconds }

// Prints the time of the quickest of five batches of calls.
fn report<E>(name: Str, calls: Int, work: fn(Int) -> Int fails E) fails E {
  var watch = Stopwatch(), total = 0
  for _ in 0..5 {
    watch.time(name, () => {
      for call in 0..calls { total += work(call) }
    })
  }

  micros = 1000.0 * milliseconds(watch.best(name)) / F64(calls)
  Console.print("  {name.pad_end(16)}{micros.to_fixed(2).pad_start(12)} us, giving {total}")
}

fn measure(name: Str, shape: Shape, calls: Int, is_active: fn(Cell) -> Bool) {
  (sides, around) = if shape.depth == 1 { (sides_2d, around_2d) } else { (sides_3d, around_3d) }
  layout = Layout.from_test(shape, is_active)
  mask = layout.unpack(layout.filled(true), false)
  grown = layout.grow(around)
  values = layout.filled(F32(1))
  far = [Offset { x: 70 }, Offset { y: 5 }]
  Console.print("{name}, {shape}: {layout.size} cells in {layout.runs.size} runs")
  report("from_test", calls, _ => Layout.from_test(shape, is_active).size)
  report("from_mask", calls, _ => Layout.from_mask(shape, mask).size)
  report("1000 lookups", calls, call => {
    var total = 0
    for at in call..call + 1000 {
      total += layout.position(layout.cell(at * 7919 % layout.size)) else 0
    }

    total
  })

  report("neighbors", calls, _ => layout.neighbors(sides).columns.size)
  report("far neighbors", calls, _ => layout.neighbors(far).columns.size)
  report("links", calls, _ => layout.links(Offset { y: 1 }).size)
  report("grow", calls, _ => layout.grow(around).layout.size)
  report("far grow", calls, _ => layout.grow(far).layout.size)
  report("shrink", calls, _ => layout.shrink(sides).layout.size)
  report("difference", calls, _ => grown.layout.difference(layout).layout.size)
  report("pack", calls, _ => layout.pack(mask).size)
  report("carry", calls, _ => grown.plan.carry(values, -1.0).size)
}

fn main() {
  measure("Tiny", Shape(8, 6), 10_000, cell => (cell.x + 2 * cell.y) % 5 != 0)
  measure("Small", Shape(300, 300), 100, cell => (cell.x + 2 * cell.y) % 50 > 9)
  measure("Thin vessel", Shape(700, 700, 700), 1, cell => {
    (cell.x - cell.z).abs() < 4 and (cell.y - cell.z).abs() < 4
  })

  measure("Nearly full box", Shape(4000, 4000), 1, cell => cell.x != cell.y)
  measure("Narrow box", Shape(3, 2_000_000), 1, cell => cell.y % 7 != 0)
  measure("Checkerboard", Shape(2000, 2000), 1, cell => (cell.x + cell.y) % 2 == 0)

  sea = List.filled_by(8640 * 4320, at => {
    (x, y) = (F64(at % 8640), F64(at / 8640))
    (x / 700.0).sin() * (y / 500.0).cos() + (x / 61.0 + y / 97.0).sin() / 4.0 < 0.3
  })

  measure("Flat ocean", Shape(8640, 4320), 1, cell => sea[cell.y * 8640 + cell.x])

  var rng = random.new(2)
  noise = List.filled_by(4096 * 4096, _ => rng.below(2) == 0)
  measure("Noise", Shape(4096, 4096), 1, cell => noise[cell.y * 4096 + cell.x])
}
