// Times an ocean of 1440 x 720 x 50 with walls, wrapping along x, and wrapping along every axis.

import maskgrid { Axes, Cell, Layout, Offset, Shape, around_2d, around_3d, sides_2d, sides_3d }

// Prints the quickest of some calls on each twin, and how it compares with the first twin's.
fn compare<E>(name: Str, twins: [Layout], work: fn(Layout) -> Int fails E) fails E {
  var best = List.filled(twins.size, 1h), total = 0
  for _ in 0..9 {
    for at, twin in twins {
      start = Clock.monotonic()
      total += work(twin)
      best[at] = min(best[at], Clock.monotonic() - start)
    }
  }

  times = best.map(time => {
    ms = (time.float_seconds() * 1000.0).to_fixed(2)
    "{ms.pad_start(8)} ms ({(time.float_seconds() / best[0].float_seconds()).to_fixed(1)}x)"
  })

  Console.print("  {name.pad_end(18)}{times.join("")}, giving {total}")
}

fn measure(name: Str, is_active: fn(Cell) -> Bool) {
  sea = Layout.from_test(Shape(1440, 720, 50), is_active)
  twins = [Axes {}, Axes { x: true }, Axes { x: true, y: true, z: true }].map(
    wraps => sea.with_wraps(wraps)
  )
  Console.print("{name}: {sea.size} cells in {sea.runs.size} runs")
  for (x, y, z) in [(1, 0, 0), (0, 1, 0), (-1, 1, 0), (1, 1, 1)] {
    compare("links {x}, {y}, {z}", twins, twin => twin.links(Offset { x, y, z }).size)
  }

  measure_offsets(twins, sides_2d)
  measure_offsets(twins, sides_3d)
  measure_offsets(twins, around_2d)
  measure_offsets(twins, around_3d)
}

fn measure_offsets(twins: [Layout], offsets: [Offset]) {
  compare("neighbors by {offsets.size}", twins, twin => twin.neighbors(offsets).columns.size)
  compare("grow by {offsets.size}", twins, twin => twin.grow(offsets).layout.size)
  compare("shrink by {offsets.size}", twins, twin => twin.shrink(offsets).layout.size)
}

// The same as in load.stet.
fn sea_floor(x: F64, y: F64) -> F64 {
  21.5
    + 42.0 * (x / 130.0).sin() * (y / 95.0).cos()
    + 14.0 * (x / 23.0 + y / 31.0).sin()
    + 5.5 * (x / 7.1 - y / 5.3).sin()
    + 1.55 * (x / 1.9 + y / 2.3).sin()
}

fn main() {
  floor = List.filled_by(1440 * 720, at => sea_floor(F64(at % 1440), F64(at / 1440)))
  measure("Ocean", cell => F64(cell.z) < floor[cell.y * 1440 + cell.x])

  // In these two, every run touches the seam. The second has too few runs for a bitmap.
  measure("One continent", cell => (cell.x - 700).abs() > cell.z + cell.y / 3)
  measure("One island", cell => (cell.x - 700).abs() + (cell.y - 300).abs() > cell.z + 30)
}
