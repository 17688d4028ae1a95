# maskgrid
This package stores values for only the active cells of a grid, in two or three dimensions. An ocean
model needn't store its land, nor a scan of a machine part its air.

You give it a *mask*, which says which cells of a box are active. It makes a `Layout`, which gives
each active cell a *position*, counting from 0. Your values go in ordinary lists that are indexed by
position, and any number of lists can share one layout. The layout also finds each cell's neighbors,
and when the mask changes, it gives you a *plan* for carrying your values to the new positions.

## A first program
Add the package with `stet add PATH_TO_THIS_FOLDER local/maskgrid`. This program keeps the heat of a
small sea, and then floods its shore.

```stet
import local/maskgrid { Cell, Layout, Shape, sides_2d }

fn main() {
  chart = ["oo#o", "#ooo", "###o"]  // An o is sea, and a # is land.
  sea = Layout.from_test(Shape(4, 3), cell => chart[cell.y][cell.x] == 'o')
  var heat = sea.filled(10.0)  // It has 7 values, and not 12.

  // Go from a cell to its position. A land cell has none.
  spring = sea.position(Cell { x: 1, y: 1 }) else panic("that's land")
  heat[spring] = 30.0

  // Visit its neighbors, and go from their positions back to cells.
  table = sea.neighbors(sides_2d)
  for direction in 0..table.offsets.size {
    other = table.get(spring, direction) else continue
    Console.print("{sea.cell(other)} is at {heat[other]}")
  }

  // Flood the shore. The one plan carries each of your arrays to the new layout.
  flood = sea.grow(sides_2d)
  heat = flood.plan.carry(heat, fresh: 0.0)
  Console.print("{heat} took {flood.plan.copies.size} copies")
}
```
```text
Cell { x: 1, y: 0, z: 0 } is at 10
Cell { x: 2, y: 1, z: 0 } is at 10
[10, 10, 0, 10, 0, 30, 10, 10, 0, 0, 10] took 4 copies
```

demo/main.stet is a longer example, in which dye spreads through a tidal bay. Build it with
`stet build demo/main.stet -o tmp/demo`, and run `tmp/demo`.

## The calls
Cells are in *reading order*, both in a layout and in an array of the whole box: x varies fastest,
and z slowest. A *run* is a line of cells along x. In two dimensions, leave out `depth` and `z`.

| A layout's call | What it does |
|-|-|
| `Layout.from_mask(shape, bools)`, `from_test(shape, cell => …)`, `from_runs(shape, runs)` | Each makes a layout, which has a `shape`, a `size` in active cells, and its `runs`. |
| `position(cell)`, `has(cell)`, `cell(position)` | They translate. A cell that's inactive, or outside the box, has no position. |
| `filled(value)`, `filled_by(cell => …)` | They make a value array. |
| `pack(whole)`, `unpack(values, inactive)` | They turn an array of the whole box into a value array, and back. |
| `neighbors(offsets)` | It makes a table. Call its `get(position, direction)`, or read `columns[direction]`, which has `no_neighbor` where there's no link. |
| `links(offset)` | It gives one direction's links as blocks, in which the neighbor of `from + k` is `to + k`. |
| `grow(offsets)`, `shrink(offsets)` | They add or remove a layer within the box, and give a `Change` with the new `layout` and a `plan`. |
| `union(other)`, `intersection(other)`, `difference(other)` | They combine two masks of the same box, and give a `Change`. |
| `plan_to(other)` | It plans a move to any layout, even of another box, and matches cells by their plain coordinates. |
| `plan.carry(values, fresh)` | It makes the array for the new layout, with `fresh` in the new cells. |
| `plan.carry_into(values, edit array)` | It writes to an array of yours, and leaves the new cells alone. `plan.copies` lists the blocks. |
| `with_wraps(axes)` | It gives a copy with the same positions, in a box that wraps along just those axes. |

| A box's or a run's call | What it does |
|-|-|
| `Shape(width, height, depth, wraps)` | It makes a box, and you can read those four back as fields. |
| `shape.has(cell)`, `shape.cell_count()` | They say whether a cell is in the box, and how many cells it has, active or not. |
| `shape.index(cell)` | It gives a cell's place in an array of the whole box. |
| `shape.home(cell)` | It takes coordinates modulo each side that wraps, and gives none if they're still outside the box. |
| `shape.with_wraps(axes)` | It gives the box with the same sides that wraps along just those axes. |
| `Run { x, y, z, size }` | It's a run's first cell and its length. In a layout's runs, `position` is that of the first cell. |
| `run.cell(along)`, `run.end()` | They give the cell that's `along` steps from the first, and the x just past the last. |

Their other calls work too, but are meant for the package itself. Those are a box's `spans`, and a
run's `between`, `overlap`, `shares_row`, `starts_before`, `ends_before` and `stepped_back`.

For `offsets`, pass `sides_2d` (4 of them), `sides_3d` (6), `around_2d` (8), `around_3d` (26), or
your own, such as `[Offset { x: -2 }, Offset { x: 2 }]`. A step *sweeps* the whole box between its
two ends, and links them only if all of that is active. So a long step never jumps an inactive cell,
and a diagonal one never cuts its corner. Nothing outside the box is active, so `shrink` also eats
in from each edge that doesn't wrap.

### Edges that wrap
A global ocean has no edge at the date line, so give it a box such as
`Shape(360, 180, wraps: Axes { x: true })`. A step that leaves by one edge then crosses the *seam*,
and comes in at the opposite edge. By default, no axis wraps.
- Coordinates outside the box have no position until `home` has brought them into it.
- A link may have any length, and cross several seams. It goes the way that its offset points, even
  if the other way round is shorter. So one that's as long as its side needs that whole ring active,
  and may link a cell to itself.
- `grow` and `shrink` look where each offset lands once it's brought home.
- Boxes that wrap differently are different boxes, so their layouts are unequal and can't be
  combined.

### Making a layout from runs, and saving one
A segmented scan often comes as runs, and a layout is saved as its box and its runs, either as JSON
or as bytes.

```stet
import bytes { Bytes }
import json { Json }
import local/maskgrid { Axes, Layout, Run, Shape }

data Saved is Json, Bytes { shape: Shape, runs: List<Run> }

fn main() {
  // The second of these runs crosses the seam.
  listed = [Run { x: 1, y: 1, size: 2 }, Run { x: 3, y: 0, size: 4 }]
  sea = Layout.from_runs(Shape(5, 2, wraps: Axes { x: true }), listed)
  for run in sea.runs {
    Console.print("({run.x}, {run.y}) for {run.size} starts at position {run.position}")
  }

  text = json.encode(Saved { shape: sea.shape, runs: sea.runs })
  loaded = json.decode<Saved>(text)
  Console.print("It's the same layout: {Layout.from_runs(loaded.shape, loaded.runs) == sea}")

  damaged = text.replace(`"width":5`, `"width":0`)
  _ = json.decode<Saved>(damaged) catch refusal { Console.print("{refusal}") }
}
```
```text
(0, 0) for 2 starts at position 0
(3, 0) for 2 starts at position 2
(1, 1) for 2 starts at position 4
It's the same layout: true
"shape": needs sides of at least 1
```

The runs may come in any order, or there may be none, and any positions that they carry are ignored.
Each one's first cell is brought home. If the box wraps along x, a run goes on round its own row,
and fills it if it's long enough. Runs that touch in a row become one. So do runs that overlap, with
no warning, so to rule that out, compare the layout's size with the sum of their lengths.

## Limits
### What's refused, and what isn't
- A box needs sides of at least 1, and at most 2^56 cells, or it fails with `BadShape`. A saved one
  also has to say how it wraps. If it can't load, `json.decode` fails and `bytes.try_decode` gives
  none.
- A table's positions have 32 bits, so `neighbors` fails with `TooManyCells` from 2^32 active cells
  on.
- Combining the masks of two different boxes fails with `DifferentShapes`.
- An array that doesn't fit fails with `WrongSize`. Only its size is checked, so one from another
  layout of the same size is accepted, and its values land in the wrong cells.
- `from_runs` fails with `BadRun` if a run's length is below 1, or it leaves the box along an axis
  that doesn't wrap. Its `run` is the first such one, as you wrote it, and its `shape` is the box.
- A run's numbers may be any Ints, so you can pass them straight from a file. But only use a run's
  own calls on a layout's runs, since their sums can overflow on any others.
- A position, a direction or an `along` that's out of range panics, as a list's index does. So does
  `shape.index` of a cell that's outside the box.

### Memory
- A mask with many runs also gets a bitmap. That takes roughly a run for each 1,000 cells and each
  16 rows, in a box of under 2^32 cells. The layout then takes 44 bytes for each run, and 1.25 bits
  for each cell of the box and again for each active one. `grow` and `shrink` may make a bitmap for
  the call.
- Any other layout takes about 70 bytes for each run, whatever the size of its box.
- A table takes 4 bytes for each active cell and direction, and `links` usually takes far less.
- `carry`, `pack` and `unpack` take memory for what their result holds, with one copy of `fresh` or
  `inactive` for each cell that gets it. But a result of over 2^22 values (4 million) starts as a
  copy of the array that you pass. If your values own memory, such a call may briefly hold one more
  copy of them. `carry_into` never does, and is the quickest way to carry.
- Running out of memory is a panic. `unpack` makes a value for every cell of the box, so it runs out
  in a huge box, however few cells are active.

### Speed
Large arrays, tables and bitmaps are made on all cores, but your own closures are called in order,
on your thread. On four cores, an ocean of 24 million active cells took 3 ms for `from_mask`, 26 ms
for a table of `sides_3d`, 5 ms to carry its F32s, and 9 ns for a lookup. Those were the best times
of bench/load.stet, on a busy machine where runs differed by up to 3 times.
- A lookup takes constant time with a bitmap. Without one it does if the runs are spread about
  evenly, and takes logarithmic time at worst.
- `from_runs` sorts its list, so its time and memory go by the number of runs, and not by the box. A
  million take 90 to 160 ms.
- The bitmap doesn't help a plan between two boxes, or a link that's over 4 cells along an axis or
  as long as its side. On the runs, a link takes a pass for each doubling of its length.
- Wrapping that ocean along x makes its tables, growing and shrinking take 1.1 to 1.2 times as long,
  and `links` across the seam up to 2 times. If every run touches the seam, the worst is about 2.5
  times. An offset that goes round many times costs no more than one that goes round once.
- Growing by a *margin* of many offsets, such as a disc or a ball, takes about a pass for each of
  its rows. A sphere of radius 210 in 512 x 512 x 512 takes 0.1 s by a ball of radius 20, and 1.2 s
  by one of 64. Shrinking takes a little less, and stops once nothing is left. Wrapping along every
  axis takes up to 4 times as long.

Three cases are much slower:
- **A table of `around_3d` is slow in a box that's 1 to 4 cells wide and wraps along every axis.**
  For 34 million cells it takes 8 to 20 s, against 0.2 to 1.1 s with walls.
- **A wide margin is slow if the mask has many runs, in a box of 2^32 cells or more.** It takes
  about 7 ns for each run and each row of the margin, on one core. For a million runs, that's 9 s by
  a ball of radius 20, and 35 s by one of 40.
- **A large margin is slow if it's tilted, hollow or scattered.** On a bitmap it may take a pass for
  each offset, at about 0.3 ms for each billion cells of the box. On the runs it takes one for each
  stretch of offsets along x. A tilted ball of radius 20 takes 1.4 s on the sphere above, and 15 s
  on one that's twice as wide, in 1024 x 1024 x 1024.

## What's proved
These hold for every mask, with a bitmap or without and however its box wraps, in each call that
returns. proved.stet states the main ones using only the public calls.
- A layout has exactly the cells of its mask, or those that its runs reach. Each has one position,
  and an inactive cell has none. The positions are in reading order with no gaps, and `position` and
  `cell` undo each other.
- Two layouts are equal if their boxes and masks are, however each was made. So a layout's box and
  runs lead back to it, with the runs in any order. They also load as they were saved, as JSON and
  as bytes.
- A box's `home` and `index` give what the table above says, and `with_wraps` changes no run or
  position.
- `filled` and `filled_by` give each position its value. `pack` and `unpack` leave each active cell
  with its own value, and `unpack` gives all the others `inactive`.
- A table, and `links`, join a cell to the one that an offset lands on exactly when every cell that
  the step sweeps is active, on both sides of any seam. `get` gives just what its column holds.
- The blocks of `links` are in order of `from`, and no two are adjacent at both ends. They're in
  order of `to` as well, unless the box wraps.
- `grow` adds exactly the cells of the box that an offset leads to from an active cell, and `shrink`
  keeps exactly the active cells from which every offset leads to an active one. `union`,
  `intersection` and `difference` give exactly the cells that are in either mask, in both, and in
  only the first. A changed mask keeps its box, and wraps as it did.
- The seam is nowhere special. If a mask is turned any distance round its wrapping axes, its tables
  and its grown and shrunk masks turn with it.
- Every plan copies each surviving cell from its old position to its new one, and copies nothing
  else. No two of its copies are adjacent in both layouts. Carrying leaves each surviving cell with
  its old value. `carry` gives each new cell the fresh one, and `carry_into` leaves it alone.
- Making a box, a layout or a table, combining, packing, unpacking and carrying each fail exactly
  when the limits above say so, unless a closure of yours fails. A `BadRun` holds the first refused
  run and the box, and a `carry_into` that fails changes nothing.
- Making a run never panics. Nor do `home`, `carry`, `carry_into`, or a layout's `position`, `has`,
  `with_wraps`, `filled`, `pack` and `unpack`, unless memory runs out. Nor do its `cell` and a
  table's `get`, on arguments that are in range.

Your own proofs can rely on these. To prove what carrying leaves in a cell, cite the lemma
`plan_leads_to_cell`, as the program in test/caller.sh does. The proofs have these limits:
- Calls that take values or closures are proved here for those that the package and its examples
  use. If a claim of yours relies on such a call, `stet prove` has to prove it again for yours.
- What's proved of `from_test` and `filled_by` only covers a closure that edits nothing and uses no
  port.
- Work on all cores is proved as if its parts ran in order. The proofs trust Stet to give the same
  answers on any number of cores, and with the vector instructions that it chooses.
- Three small tables that help to fill a neighbor table are checked entry by entry when the package
  is built, and the proof relies on that check.

## What's only tested
Indexes, sums and sizes are checked at run time in `filled_by`, and in the calls that make a layout,
a table, links or a plan. So a bug there would be a panic, and not a wrong answer. A box's sides are
checked each time that one is loaded. These things are only tested:
- Those calls don't panic, and nor does loading a box.
- Calls end, and keep within bounds on their work and memory.
- The four lists of offsets are right, and so are a run's own calls, and a box's `has`, `cell_count`
  and `spans`.
- Your closures are called once for each cell, in order, and their failures reach you.
- A failure other than `BadRun` holds the right things, and a box and each failure print as they
  should.
- The lengths of runs that don't overlap add up to their layout's size.

## Working on the package
maskgrid.stet has the public calls and their claims, layout/ has a layout's private calls, and src/
has the work on bitmaps and runs. NOTES.md has the rules that a change must keep.

The tests in tests/ compare the package with two slow versions of it, on random masks and on all the
masks of some small boxes. The scripts in test/ try the largest inputs in built programs, limit
their time and memory, and run the examples above. bench/ has the benchmarks, and support/ has the
helpers that all three share. Run `stet prove --thorough` and `stet test --thorough --scripts` to
check it all.
