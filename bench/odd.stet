// Times inputs that are unlike the usual large masks, since tuning for those could slow these.

import maskgrid { Cell, Layout, Offset, Shape, around_2d, around_3d, sides_2d, sides_3d }

// Prints the time of the quickest of five batches of calls.
fn time<E>(name: Str, calls: Int, work: fn(Int) -> Int fails E) fails E {
  var best = 1h, total = 0
  for _ in 0..5 {
    start = Clock.monotonic()
    for call in 0..calls { total += work(call) }
    best = min(best, Clock.monotonic() - start)
  }

  micros = best.float_seconds() * 1e6 / F64(calls)
  Console.print("  {name.pad_end(16)}{micros.to_fixed(2).pad_start(12)} us, giving {total}")
}

fn measure(name: Str, shape: Shape, calls: Int, is_active: fn(Cell) -> Bool) {
  (sides, around) = if shape.depth == 1 { (sides_2d, around_2d) } else { (sides_3d, around_3d) }
  layout = Layout.from_test(shape, is_active)
  mask = layout.unpack(layout.filled(true), false)
  grown = layout.grow(around)
  values = layout.filled(F32(1))
  far = [Offset { x: 70 }, Offset { y: 5 }]
  Console.print("{name}, {shape}: {layout.size} cells in {layout.runs.size} runs")
  time("from_test", calls, _ => Layout.from_test(shape, is_active).size)
  time("from_mask", calls, _ => Layout.from_mask(shape, mask).size)
  time("1000 lookups", calls, call => {
    var total = 0
    for at in call..call + 1000 {
      total += layout.position(layout.cell(at * 7919 % layout.size)) else 0
    }

    total
  })

  time("neighbors", calls, _ => layout.neighbors(sides).columns.size)
  time("far neighbors", calls, _ => layout.neighbors(far).columns.size)
  time("links", calls, _ => layout.links(Offset { y: 1 }).size)
  time("grow", calls, _ => layout.grow(around).layout.size)
  time("far grow", calls, _ => layout.grow(far).layout.size)
  time("difference", calls, _ => grown.layout.difference(layout).layout.size)
  time("carry", calls, _ => grown.plan.carry(values, -1.0).size)
}

fn main() {
  measure("Tiny", Shape(8, 6), 10_000, cell => (cell.x + 2 * cell.y) % 5 != 0)
  measure("Small", Shape(300, 300), 100, cell => (cell.x + 2 * cell.y) % 50 > 9)
  measure("Thin vessel", Shape(700, 700, 700), 1, cell => {
    (cell.x - cell.z).abs() < 4 and (cell.y - cell.z).abs() < 4
  })

  measure("Nearly full box", Shape(4000, 4000), 1, cell => cell.x != cell.y)
  measure("Narrow box", Shape(3, 2_000_000), 1, cell => cell.y % 7 != 0)
  measure("Checkerboard", Shape(2000, 2000), 1, cell => (cell.x + cell.y) % 2 == 0)
}
