// Times an ocean of 1440 x 720 x 50 with walls, wrapping along x, and wrapping along every axis.

import maskgrid { Axes, Cell, Layout, Offset, Shape, around_2d, around_3d, sides_2d, sides_3d }
import /support/samples { sea_floor }
import /support/stopwatch { Stopwatch, milliseconds }

// Prints the quickest of some calls on each twin, and how it compares with the first twin's.
fn compare<E>(name: Str, twins: [Layout], work: fn(Layout) -> Int fails E) fails E {
  var watch = Stopwatch(), total = 0
  for _ in 0..9 {
    for twin in twins { total += watch.time("{twin.shape}", () => work(twin)) }
  }

  best = twins.map(twin => milliseconds(watch.best("{twin.shape}")))
  times = best.map(ms => "{ms.to_fixed(2).pad_start(8)} ms ({(ms / best[0]).to_fixed(1)}x)")
  Console.print("  {name.pad_end(18)}{times.join("")}, giving {total}")
}

fn measure(name: Str, is_active: fn(Cell) -> Bool) {
  sea = Layout.from_test(Shape(1440, 720, 50), is_active)
  twins = [Axes {}, Axes { x: true }, Axes { x: true, y: true, z: true }].map(
    wraps => sea.with_wraps(wraps)
  )
  Console.print("{name}: {sea.size} cells in {sea.runs.size} runs")
  for (x, y, z) in [(1, 0, 0), (0, 1, 0), (-1, 1, 0), (1, 1, 1)] {
    compare("links {x}, {y}, {z}", twins, twin => twin.links(Offset { x, y, z }).size)
  }

  measure_offsets(twins, sides_2d)
  measure_offsets(twins, sides_3d)
  measure_offsets(twins, around_2d)
  measure_offsets(twins, around_3d)
}

fn measure_offsets(twins: [Layout], offsets: [Offset]) {
  compare("neighbors by {offsets.size}", twins, twin => twin.neighbors(offsets).columns.size)
  compare("grow by {offsets.size}", twins, twin => twin.grow(offsets).layout.size)
  compare("shrink by {offsets.size}", twins, twin => twin.shrink(offsets).layout.size)
}

fn main() {
  floor = sea_floor()
  measure("Ocean", cell => F64(cell.z) < floor[cell.y * 1440 + cell.x])

  // In these two, every run touches the seam. The second has too few runs for a bitmap.
  measure("One continent", cell => (cell.x - 700).abs() > cell.z + cell.y / 3)
  measure("One island", cell => (cell.x - 700).abs() + (cell.y - 300).abs() > cell.z + 30)
}
