# maskgrid
Dense storage for only the active cells of a masked grid, in two or three dimensions. An ocean model
needn't store its land, nor a scan of a machine part its air.

A `Layout` numbers a mask's active cells from 0, by runs along each row. Your values go in ordinary
lists, indexed by those positions, and any number of lists can share one layout.

Add it to your program with `stet add PATH_TO_THIS_FOLDER local/maskgrid`.

```stet
import local/maskgrid { Cell, Layout, Shape, sides_2d }

fn main() {
  chart = ["~~#~", "#~~~", "###~"]  // A # is land.
  sea = Layout.from_test(Shape(4, 3), cell => chart[cell.y][cell.x] == '~')
  var heat = sea.filled(10.0)  // It has 7 values, and not 12.

  // Go from a cell to its position. A land cell has none.
  spring = sea.position(Cell { x: 1, y: 1 }) else panic("that's land")
  heat[spring] = 30.0

  // Visit its neighbors, and go from their positions back to cells.
  table = sea.neighbors(sides_2d)
  for direction in 0..table.offsets.size {
    other = table.get(spring, direction) else continue
    Console.print("{sea.cell(other)} is at {heat[other]}")
  }

  // Flood the shore. The one plan carries each of your arrays to the new layout.
  flood = sea.grow(sides_2d)
  heat = flood.plan.carry(heat, fresh: 0.0)
  Console.print("{heat} took {flood.plan.copies.size} copies")
}
```
```text
Cell { x: 1, y: 0, z: 0 } is at 10
Cell { x: 2, y: 1, z: 0 } is at 10
[10, 10, 0, 10, 0, 30, 10, 10, 0, 0, 10] took 4 copies
```

demo/main.stet is a longer example, in which dye spreads through a tidal bay. Build it with
`stet build demo/main.stet -o tmp/demo`, and run `tmp/demo`.

## The calls
Cells are in reading order, both in a layout and in an array of the whole box: x varies fastest, and
z slowest. In two dimensions, leave out `depth` and `z`.

| Call | What it gives |
|-|-|
| `Shape(width, height, depth)` | The box. `shape.index(cell)` is a cell's place in an array of all of it. |
| `Layout.from_mask(shape, bools)`, `Layout.from_test(shape, cell => …)` | A layout, with its `shape`, its `size` in active cells, and its `runs`. |
| `position(cell)`, `has(cell)`, `cell(position)` | Each way of translating. An inactive cell, or one outside the box, has no position. |
| `filled(value)`, `filled_by(cell => …)` | A new value array. |
| `pack(whole)`, `unpack(values, inactive)` | A value array from an array of the whole box, and back. |
| `neighbors(offsets)` | A table. Use `get(position, direction)`, or read `columns[direction]`, which has `no_neighbor` where there's no link. |
| `links(offset)` | One direction's links as blocks, in which the neighbor of `from + k` is `to + k`. |
| `grow(offsets)`, `shrink(offsets)` | A `Change`, which has the new `layout` and a `plan`. They add or remove a layer, within the box. |
| `union(other)`, `intersection(other)`, `difference(other)` | A `Change`, from two masks of the same box. |
| `plan_to(other)` | A plan for a move to any layout, even of another box. Cells are matched by their coordinates. |
| `plan.carry(values, fresh)` | The array for the new layout, with `fresh` in the new cells. |
| `plan.carry_into(values, edit array)` | The same in an array of yours, whose new cells are left alone. `plan.copies` lists the blocks. |

For `offsets`, pass `sides_2d` (4 of them), `sides_3d` (6), `around_2d` (8), `around_3d` (26), or your
own, such as `[Offset { x: -2 }, Offset { x: 2 }]`.

- Two cells are linked only if the whole box between them is active. So a long step never jumps an
  inactive cell, and a diagonal one never cuts its corner.
- Edges don't wrap around. Nothing outside the box is active, so `shrink` eats in from the edges too.
- Calls fail with `BadShape` for a side below 1 or over 2^56 cells, `WrongSize` for an array that
  doesn't fit, and `DifferentShapes` for masks of two boxes. A table's positions have 32 bits, so it
  fails with `TooManyCells` from 2^32 active cells on.
- A position or a direction that's out of range panics, as a list's index does.
- Only an array's size is checked, so keep track of which layout it belongs to.

## Speed
A layout takes about 70 bytes for each run, whatever the size of the box. A lookup takes constant
time if the runs are spread about evenly, and logarithmic time at worst. A change of mask works on
runs and not on cells. A table takes 4 bytes for each cell and direction, and `links` usually far less.

bench/main.stet gave these times on one core of a busy machine, where runs differed by up to 3x:

| | Ocean, 8640 x 4320 | Part, 512 x 512 x 512 | Noise, 4096 x 4096 |
|-|-:|-:|-:|
| Active cells | 27 million | 31 million | 8 million |
| Runs | 33,000 | 550,000 | 4.2 million |
| `from_mask` | 30 ms | 170 ms | 250 ms |
| `position` or `cell`, at random | 30 ns | 90 ns | 200 ns |
| `neighbors`, for the sides | 140 ms | 280 ms | 600 ms |
| `grow`, with its plan | 4 ms | 110 ms | 800 ms |
| `carry`, of F32s | 25 ms | 45 ms | 120 ms |

## What's proved
These hold for every mask, in each call that returns. proved.stet states the main ones.
- `from_mask` gives each active cell exactly one position, and an inactive cell none. The positions
  are in reading order with no gaps, and `position` and `cell` undo each other. Neither panics on an
  argument that it allows.
- A table, and `links`, join a cell to the one at each offset exactly when the whole box between the
  two is active.
- `grow`, `shrink`, `union`, `intersection` and `difference` give exactly the cells that they should.
- Their plans, and those of `plan_to`, leave each surviving cell with its old value and each new cell
  with the fresh one. No two of a plan's copies are adjacent in both layouts.
- `carry` and `carry_into` fail exactly when an array has the wrong size, and then change nothing.

The proofs of carrying are checked for arrays of Int, and that of `from_test` for the closures that
this package gives it.

**Only tested:** `filled`, `filled_by`, `pack`, `unpack`, the four lists of offsets, and that the
calls other than `position` and `cell` return without a panic. Their indexes and sums are checked at
run time. The tests compare the package with a plain list of cells, on random masks and on all the
masks of some small boxes.
