# maskgrid
Dense storage for only the active cells of a masked grid, in two or three dimensions. An ocean model
needn't store its land, nor a scan of a machine part its air.

A `Layout` numbers a mask's active cells from 0, by runs along each row. Your values go in ordinary
lists, indexed by those positions, and any number of lists can share one layout.

Add it to your program with `stet add PATH_TO_THIS_FOLDER local/maskgrid`.

```stet
import local/maskgrid { Cell, Layout, Shape, sides_2d }

fn main() {
  chart = ["~~#~", "#~~~", "###~"]  // A # is land.
  sea = Layout.from_test(Shape(4, 3), cell => chart[cell.y][cell.x] == '~')
  var heat = sea.filled(10.0)  // It has 7 values, and not 12.

  // Go from a cell to its position. A land cell has none.
  spring = sea.position(Cell { x: 1, y: 1 }) else panic("that's land")
  heat[spring] = 30.0

  // Visit its neighbors, and go from their positions back to cells.
  table = sea.neighbors(sides_2d)
  for direction in 0..table.offsets.size {
    other = table.get(spring, direction) else continue
    Console.print("{sea.cell(other)} is at {heat[other]}")
  }

  // Flood the shore. The one plan carries each of your arrays to the new layout.
  flood = sea.grow(sides_2d)
  heat = flood.plan.carry(heat, fresh: 0.0)
  Console.print("{heat} took {flood.plan.copies.size} copies")
}
```
```text
Cell { x: 1, y: 0, z: 0 } is at 10
Cell { x: 2, y: 1, z: 0 } is at 10
[10, 10, 0, 10, 0, 30, 10, 10, 0, 0, 10] took 4 copies
```

demo/main.stet is a longer example, in which dye spreads through a tidal bay. Build it with
`stet build demo/main.stet -o tmp/demo`, and run `tmp/demo`.

## The calls
Cells are in reading order, both in a layout and in an array of the whole box: x varies fastest, and
z slowest. In two dimensions, leave out `depth` and `z`.

| Call | What it gives |
|-|-|
| `Shape(width, height, depth)` | The box. `shape.index(cell)` is a cell's place in an array of all of it. |
| `Shape(width, height, depth, wraps: Axes { x: true })` | A box that wraps. `shape.wraps` has its axes, and `shape.home(cell)` brings any coordinates into it. |
| `Layout.from_mask(shape, bools)`, `Layout.from_test(shape, cell => …)` | A layout, with its `shape`, its `size` in active cells, and its `runs`. |
| `Layout.from_runs(shape, runs)` | The same from a list of runs, which may be your own or a layout's. |
| `position(cell)`, `has(cell)`, `cell(position)` | Each way of translating. An inactive cell, or one outside the box, has no position. |
| `with_wraps(axes)` | The layout's twin, with the same cells and positions, in a box that wraps along just those axes. A `Shape` has the same call. |
| `filled(value)`, `filled_by(cell => …)` | A new value array. |
| `pack(whole)`, `unpack(values, inactive)` | A value array from an array of the whole box, and back. |
| `neighbors(offsets)` | A table. Use `get(position, direction)`, or read `columns[direction]`, which has `no_neighbor` where there's no link. |
| `links(offset)` | One direction's links as blocks, in which the neighbor of `from + k` is `to + k`. |
| `grow(offsets)`, `shrink(offsets)` | A `Change`, which has the new `layout` and a `plan`. They add or remove a layer, within the box. |
| `union(other)`, `intersection(other)`, `difference(other)` | A `Change`, from two masks of the same box. |
| `plan_to(other)` | A plan for a move to any layout, even of another box. Cells are matched by their coordinates. |
| `plan.carry(values, fresh)` | The array for the new layout, with `fresh` in the new cells. |
| `plan.carry_into(values, edit array)` | The same in an array of yours, whose new cells are left alone. `plan.copies` lists the blocks. |

For `offsets`, pass `sides_2d` (4 of them), `sides_3d` (6), `around_2d` (8), `around_3d` (26), or your
own, such as `[Offset { x: -2 }, Offset { x: 2 }]`.

- Two cells are linked only if the whole box between them is active. So a long step never jumps an
  inactive cell, and a diagonal one never cuts its corner.
- Nothing outside the box is active, so `shrink` eats in from the edges too, unless they wrap.
- Calls fail with `BadShape` for a side below 1 or over 2^56 cells, `WrongSize` for an array that
  doesn't fit, `BadRun` for a run that has no cells or leaves its box, and `DifferentShapes` for
  masks of two boxes. A table's positions have 32 bits, so it fails with `TooManyCells` from 2^32
  active cells on.
- A position or a direction that's out of range panics, as a list's index does.
- Only an array's size is checked, so keep track of which layout it belongs to.

## Edges that wrap
A global ocean has no edge at the date line. Give its box the axes that wrap, and a step that leaves
by one edge comes in at the opposite one. By default, none does.

```stet
import local/maskgrid { Axes, Cell, Layout, Offset, Shape }

fn main() {
  chart = ["~~#~", "~#~~"]
  globe = Shape(4, 2, wraps: Axes { x: true })
  sea = Layout.from_test(globe, cell => chart[cell.y][cell.x] == '~')
  Console.print("{globe}")

  // Coordinates outside the box have no position until they're brought home.
  west = globe.home(Cell { x: -1, y: 0 }) else panic("that's past a pole")
  from = sea.position(west) else panic("that's land")

  // A step east from the last column comes in at the first.
  east = [Offset { x: 1 }]
  to = sea.neighbors(east).get(from, 0) else panic("that's a shore")
  Console.print("East of {west} is {sea.cell(to)}")

  // Its twin with walls has the same positions, so the two can share their arrays.
  basin = sea.with_wraps(Axes {})
  Console.print("With walls, it has a link: {basin.neighbors(east).get(from, 0) is not none}")
  Console.print("Shrinking leaves {sea.shrink(east).layout.size} cells")
  Console.print("With walls, it leaves {basin.shrink(east).layout.size}")
}
```
```text
4 x 2 (wrapping along x)
East of Cell { x: 3, y: 0, z: 0 } is Cell { x: 0, y: 0, z: 0 }
With walls, it has a link: false
Shrinking leaves 4 cells
With walls, it leaves 2
```

- Wrapping changes no position, run or packed array. `home` takes coordinates modulo the side along
  each wrapping axis, and gives none if they're outside the box along another.
- A link may have any length, and cross several seams. It goes the way that its offset points, even
  if the other way round is shorter, and every cell that it sweeps must be active. So one as long as
  its side needs that whole ring active, and may link a cell to itself.
- The blocks of `links` are in order of `from`. Across a seam, their `to`s may be out of order.
- `grow` and `shrink` look where each offset lands once it's brought home. The new mask wraps as the
  old one did.
- Boxes that wrap differently are different boxes, so their layouts are unequal and can't be
  combined. `plan_to` matches cells by their plain coordinates, however either box wraps.

## A layout from runs
A segmented scan often comes as runs, and a layout can be saved as its box and its runs. `from_runs`
takes them in any order, and a few are ready at once in even the largest box.

```stet
import local/maskgrid { Axes, Layout, Run, Shape }

fn main() {
  // A run is its first cell, and its length along x. The second of these crosses the seam.
  listed = [Run { x: 1, y: 1, size: 2 }, Run { x: 3, y: 0, size: 4 }]
  globe = Shape(5, 2, wraps: Axes { x: true })
  sea = Layout.from_runs(globe, listed)
  for run in sea.runs {
    Console.print("({run.x}, {run.y}) for {run.size} starts at position {run.position}")
  }

  Console.print("Its own runs lead back to it: {Layout.from_runs(sea.shape, sea.runs) == sea}")

  _ = Layout.from_runs(Shape(5, 2), listed) catch refusal { Console.print("{refusal}") }
}
```
```text
(0, 0) for 2 starts at position 0
(3, 0) for 2 starts at position 2
(1, 1) for 2 starts at position 4
Its own runs lead back to it: true
a grid of 5 x 2 can't have the run (3, 0) for 4: it leaves the box
```

- Positions are in reading order, and not in the list's. Any that the runs carry are ignored. Runs
  that touch in a row become one, and an empty list gives a layout with no cells.
- The layout's size is the sum of the lengths, unless runs overlap. A cell that's reached twice
  still has one position, so the size is then less. To rule that out, compare the two.
- A run's first cell is brought home. If the box wraps along x, a run that passes the end of its row
  goes on at the start of that same row, and one that's as long as the row, or longer, fills it.
- It fails with `BadRun` if a run's length is below 1, or it leaves the box along an axis that
  doesn't wrap. That holds the first such `run` in the list, as you wrote it, and the `shape`.
- A run's coordinates and length may be any Ints, so pass them straight from a file. Leave a run's
  own methods, such as `end()`, for a layout's runs, since their sums can overflow on any others.

## Saving a layout
A `Shape` can be saved as JSON or as bytes, with its wrapping, by itself or in a record of yours.

```stet
import bytes { Bytes }
import json { Json }
import local/maskgrid { Axes, Layout, Run, Shape }

data Saved is Json, Bytes { shape: Shape, runs: List<Run> }

fn main() {
  sea = Layout.from_test(Shape(5, 2, wraps: Axes { x: true }), cell => cell.x != 2)
  text = json.encode(Saved { shape: sea.shape, runs: sea.runs })
  loaded = json.decode<Saved>(text)
  Console.print("{json.encode(loaded.shape)}")
  Console.print("It's the same layout: {Layout.from_runs(loaded.shape, loaded.runs) == sea}")

  damaged = text.replace(`"width":5`, `"width":0`)
  _ = json.decode<Saved>(damaged) catch refusal { Console.print("{refusal}") }
}
```
```text
{"width":5,"height":2,"depth":1,"wraps":{"x":true,"y":false,"z":false}}
It's the same layout: true
"shape": needs sides of at least 1
```

A box doesn't load if it has a side below 1 or over 2^56 cells, or doesn't say how it wraps.
`json.decode` then fails, and `bytes.try_decode` gives none.

## Speed
A mask with many runs for its box also gets a bitmap, with a bit for each cell. A lookup is then a
count of bits, in constant time, and changes and tables are worked out 64 cells at a time. That
takes roughly a run for each 1,000 cells and each 16 rows, in a box of under 2^32 cells. Such a
layout takes 44 bytes for each run, and 1.25 bits for each cell of the box and again for each active
one.

Any other mask is kept as runs alone, in about 70 bytes each, whatever the size of the box. A lookup
takes constant time if the runs are spread about evenly, and logarithmic time at worst. Runs are
also used for a plan between two boxes, and a link of over 4 cells along an axis. There a link takes
a pass over the runs for each doubling of its length.

In a box that wraps, the links that cross a seam are found from the runs near it. Runs are also used
for a link that's as long as its side. An offset that goes round many times costs no more than one
that goes round once. bench/wrap.stet times the ocean below as it wraps along x. Its tables, growing
and shrinking take 1.1 to 1.2 times as long as with walls, and `links` across the seam 1.7 to 2
times. In an ocean whose every run touches the seam, the worst is about 2.5 times. `with_wraps`
copies the layout.

A table of `around_3d` is slow in a box that's 1 to 4 cells wide and wraps along every axis. For 34
million cells it takes 8 to 20 s, against 0.2 to 1.1 s with walls.

`from_runs` sorts its list, so its time and memory go by the number of runs. In a box of 2^31 cells
or of 2^56, 28 runs take under 0.1 ms. A million take about 90 ms in order, and 160 ms shuffled.

Large arrays, tables and bitmaps are made on all cores, with the same answers on any number of them.
Your own closures are still called in order, on your thread. A table takes 4 bytes for each cell and
direction, and `links` usually far less.

`carry`, `pack` and `unpack` take memory for what their result holds, with one copy of `fresh` or
`inactive` for each cell that gets it. A result of over 2^22 values (4 million) is made on all
cores, and starts as a copy of the array that you pass. If your values own memory, such a call may
briefly hold one more copy of them. `carry_into` never does, and is the quickest way to carry.

bench/load.stet gave these best times on four cores of a busy machine, where runs differed by up to
3x. bench/odd.stet times other masks, including tiny and nearly empty ones.

| | Ocean, 1440 x 720 x 50 | Part, 512 x 512 x 512 | Pores, 4096 x 4096 |
|-|-:|-:|-:|
| Active cells | 24 million | 30 million | 8 million |
| Runs | 280,000 | 500,000 | 1 million |
| `from_mask` | 3 ms | 5 ms | 4 ms |
| `position` or `cell`, at random | 9 ns | | 8 ns |
| `neighbors` | 26 ms for 6 | 160 ms for 26 | 10 ms for 8 |
| `grow` by all touching cells, with its plan | | 9 ms | 6 ms |
| `carry` | 5 ms, of F32s | 4 ms, of u16s | 5 ms, of F32s |

### Wide margins
`grow` and `shrink` work on a bitmap or on the runs, whichever they estimate to be quicker, and may
make a bitmap just for the call. Either way, and with its offsets in any order, a disc or a ball
takes about one pass for each of its rows. That's 129 for a disc of radius 64, and 1,257 for a ball
of radius 20. A shrink stops once nothing is left, and at once if an offset leaves the box.

| Growing, on four cores | Takes |
|-|-:|
| Squares of 8 in 4096 x 4096, by a disc of radius 64, or 500 | 0.01 s, or 0.1 s |
| A sphere of radius 210 in 512 x 512 x 512, by a ball of radius 20, or 64 | 0.1 s, or 1.2 s |
| A sphere of radius 420 in 1024 x 1024 x 1024, by a ball of radius 20 | 0.6 s |

Shrinking takes a little less. Wrapping along every axis takes up to four times as long. These
margins are still slow:
- **Many runs in a box that's too large for a bitmap,** which is from 2^32 cells. It takes about
  7 ns for each run and each row of the margin, on one core. For the sphere of radius 210, which has
  139,000 runs, that's 1.2 s by a ball of radius 20, and 5 s by one of 40. A million runs would take
  9 s and 35 s.
- **A large margin that's tilted, hollow or scattered.** On a bitmap it may take a pass for each
  offset, at about 0.3 ms for each billion cells of the box. On the runs it takes one for each
  stretch of offsets along x. A tilted ball of radius 20 takes 1.4 s on the smaller sphere above,
  and 15 s on the larger.

## What's proved
These hold for every mask, with a bitmap or without and however its box wraps, in each call that
returns. proved.stet states the main ones using only the public calls.
- `from_mask` and `from_test` give each active cell exactly one position, and an inactive cell none.
  The positions are in reading order with no gaps, and `position` and `cell` undo each other.
- `from_runs` does the same for exactly the cells that its runs reach, once those are brought home.
  It fails exactly when a run's length is below 1, or it leaves the box along an axis that doesn't
  wrap, and gives the first such run and the box. Runs that overlap aren't refused. Making a run
  never panics, whatever its coordinates and length.
- Two layouts are equal if their boxes and masks are, however each was made. So `from_runs` accepts
  any layout's box and runs, and gives an equal layout. Two lists of the same runs, in any orders,
  give equal layouts or are both refused.
- A layout's box and runs load as they were saved, as JSON and as bytes.
- `position`, `has`, `home`, `with_wraps`, `filled`, `pack`, `unpack`, `carry` and `carry_into` never
  panic, unless memory runs out. Nor do `cell` and a table's `get`, on a position and a direction
  that are in range.
- `home` takes coordinates modulo each wrapping side, and gives none exactly when that leaves them
  outside the box. `with_wraps` changes no run or position.
- A plan copies each surviving cell from its old position to its new one, and copies nothing else.
  No two of its copies are adjacent in both layouts. That's so for `plan_to`, even between two
  boxes, and for the plan of each change.
- `carry` leaves each surviving cell with its old value, and each new cell with the fresh one.
  `carry_into` does the same, but leaves the new cells alone.
- A table, and `links`, join a cell to the one that each offset lands on exactly when every cell that
  the step sweeps is active, on both sides of any seam. `get` gives just what its column holds.
- The blocks of `links` are in order of `from`, and no two are adjacent at both ends. If the
  box doesn't wrap, they're in order of `to` as well.
- `grow` adds exactly the cells of the box that an offset leads to from an active cell. `shrink`
  keeps exactly the active cells from which every offset leads to an active one.
- `union`, `intersection` and `difference` give exactly the cells that are in either mask, in both,
  and in only the first. Every changed mask keeps its box, and wraps as it did.
- The seam is nowhere special. If a mask is turned any distance round its wrapping axes, its tables
  and its grown and shrunk masks turn with it.
- `pack` and `unpack` leave each active cell with its own value, and `unpack` gives all the others
  `inactive`. `filled` and `filled_by` give each position its value, in an array of the right size.
- `from_mask`, `pack`, `unpack`, `carry` and `carry_into` fail exactly when an array has the wrong
  size, and `carry_into` then changes nothing. Combining fails exactly when the boxes differ, and
  `neighbors` exactly from 2^32 active cells on.

Your own proofs can rely on these. To prove what carrying leaves in a cell, cite the lemma
`plan_leads_to_cell`, as the program in test/caller.sh does.

**Where the proofs stop:**
- Any call that allocates can run out of memory, which is a panic. `unpack` makes a value for every
  cell of the box, so it runs out in a huge box, however few cells are active.
- The rules on values assume that you pass an array of the right layout. One from another layout of
  the same size is accepted, and its values land in the wrong cells.
- Calls that take values or closures are proved here for those that the package and its examples
  use. If a claim of yours relies on such a call, `stet prove` proves it again for your types and
  closures.
- What's proved of `from_test` and `filled_by` only covers a closure that edits nothing and uses no
  port.
- Work on all cores is proved as if its parts ran in order. The proofs trust Stet to give the same
  answers on several cores, and with the vector instructions that it chooses.
- Three small tables that help to fill a neighbor table are checked entry by entry when the package
  is built, and the proof relies on that check.

**Checked at run time:** indexes, sums and sizes, in the calls that make a layout, a table, links or
a plan, and in `filled_by`. A bug there would be a panic, and not a wrong answer. A box's sides are
checked each time that one is loaded.

**Only tested:** that those calls don't panic, and nor does loading a box; that calls end, and the
work and memory that they take; the four lists of offsets; that your closures are called once for
each cell, in order, and that their failures reach you; what a failure other than `BadRun` holds;
how a box or a failure is printed; and that the lengths of runs that don't overlap add up to their
layout's size.

The tests compare the package with a plain list of cells, on random masks and on all the masks of
some small boxes, and with a version that visits every cell, on masks that are split among cores.
test/load.sh runs the benchmark on real threads, and checks a sample of its answers.
test/global_ocean.stet does the same for an ocean that wraps, and test/readme.sh runs the examples
above.
test/huge_box.stet gives `from_test` boxes on each side of 2^28 cells, and `from_mask` boxes on each
side of 2^32, where they change their methods. test/many_runs.stet gives `from_runs` four million
shuffled runs, in boxes of 2^31 and 2^56 cells. test/wide_margins.stet limits the time that wide
margins take, and test/peak_memory.sh the memory that carrying and unpacking do.
