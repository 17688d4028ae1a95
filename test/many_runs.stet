// Loads millions of shuffled runs in a built program, which uses threads and vector instructions:
// into a box that gets a bitmap, and into the largest box of all.

import maskgrid { Axes, Cell, Layout, Run, Shape }
import random
import /support/checks { check }

// Gives each of 2^20 evenly spread rows four runs, of which one crosses the seam.
fn try_box(shape: Shape) {
  var listed = List<Run>()
  for row in 0..1 << 20 {
    (y, z) = (row % 1024 * (shape.height / 1024), row / 1024 * (shape.depth / 1024))
    for quarter in 0..4 {
      listed.push(Run { x: quarter * (shape.width / 4) - 1, y, z, size: 2 + row % 100 })
    }
  }

  var rng = random.new(1)
  rng.shuffle(edit listed)
  layout = Layout.from_runs(shape, listed)
  check(layout.size == listed.sum(run => run.size), "the size is the sum of the lengths")
  check(layout.runs.size == 5 << 20, "only the seam cuts a run")
  for run in listed {
    check(has_home(layout, run.cell(0)), "a run's first cell is active")
    check(has_home(layout, run.cell(run.size - 1)), "a run's last cell is active")
    check(not has_home(layout, Cell { x: run.end(), y: run.y, z: run.z }), "the next cell isn't")
  }

  check(Layout.from_runs(shape, layout.runs) == layout, "a layout's runs lead back to it")
}

fn has_home(layout: Layout, cell: Cell) -> Bool {
  layout.shape.home(cell) is some(home) and layout.has(home)
}

fn main() {
  try_box(Shape(2048, 1024, 1024, Axes { x: true }))
  try_box(Shape(1 << 20, 1 << 20, 1 << 16, Axes { x: true }))
}
