# Reviews

## 2027-01-09, at f816dc4
I found no wrong answer, and one bug, which is in speed.

### What I tried
All of it was from built programs that import the package, on four cores.
- 52,000 random boxes of up to 400,000 cells, with every way of wrapping, and masks with a bitmap
  and without. Layouts, lookups, tables, links, changes, plans and packing all matched a plain array.
- 300,000 boxes of up to 2^56 cells, with runs at their edges and offsets out to the ends of Int,
  and ten masks of millions of runs in boxes of about 2^32 cells. Sampled answers were right, and
  nothing panicked.
- `from_runs` on four million runs that were sorted, reversed, bunched, shuffled or all the same
  (under 0.6 s each), on the ends of Int, and on runs that were saved as JSON and read back.
- Values that are Texts, Frozen, empty records or -0.0, and `grow` from several threads at once.

### Bugs
1. **`grow` and `shrink` can take minutes, where nearly the same call takes under a second.**
   A ball or disc of radius r is every offset with x² + y² + z² <= r², and a disc's z is 0. The
   squares are the mask `(cell.x / 8 + cell.y / 8) % 2 == 0`, which has about a million runs.

   | Call | Took | Nearly the same call | Took |
   |-|-:|-|-:|
   | Grow the squares in 4096 x 4096 by a disc of radius 64 | 474 s | By a disc of radius 63 | 0.024 s |
   | Grow a solid sphere of radius 210, centered in 512 x 512 x 512, by a ball of radius 20 | 76 s | A sphere of radius 220 | 0.31 s |
   | Shrink that sphere by that ball | 37 s | A sphere of radius 220 | 0.27 s |
   | Grow the squares in 65,537 x 256, wrapping along x, by a disc of radius 10 | 23 s | In 65,536 x 256 | 0.029 s |

   The machine was partly busy for the 474 s. On an idle one, I stopped that call after 300 s.

   Each should take seconds at most, since the call beside it has as much to do. A margin round a
   scanned part is an ordinary use, and there the smaller part takes 240 times as long. README.md
   does say that these cases take about a pass over the runs for each offset, but not that this can
   be thousands of times slower.

### For the owner to decide
README.md or NOTES.md names each of these gaps. I tried them, and each could hurt a user.
1. **A negative length stops the program.** The ticket refuses a run whose length is "below 1". With
   a length of -1 read at run time, `Run { x: 0, y: 0, size: length }` panics with "not a valid
   Size" before `from_runs` is called. So a damaged file gives no `BadRun` to catch, unless the
   caller checks first. Should `from_runs` take any length, and refuse it?
2. **Runs that overlap are merged without warning.** In 5 x 2, (0, 0) for 3 and (2, 0) for 2 give a
   size of 4, where the ticket's sum of the lengths is 5. If it wraps along x, (1, 0) for 7 gives 5.
   A caller who has a value for each listed cell then has too many. This is the open question in
   NOTES.md.
3. **An array of another layout is accepted if its size fits.** In 4 x 1, the values [1, 2] of
   `oo##` unpack through `##oo` to [0, 0, 1, 2], in the wrong cells and with no failure.

## 2027-01-09, at a133915
I looked where the review above didn't. I found no wrong answer, and one more bug in speed. The code
is the same as it was then, so that review's bug and questions are still open.

### What I tried
All of it was from a separate project that adds the package.
- Other builds: a release, `--dev`, `--min`, `--no-avx512`, JavaScript and Wasm, and on one core and
  three. In 9,000 random boxes (200 for JavaScript and Wasm), a mask was changed four times in a
  row. Each layout, table, list of links, plan and carried array matched a plain array.
- The largest table, of 2^32 - 1 active cells, and one nearly as large from a bitmap. Three million
  sampled links of each were right. With 2^32 cells it fails with `TooManyCells`.
- A layout as a `const`, and calls in a canceled task, inside a parallel loop, and after others were
  stopped by a limit on time or memory.
- Values that are optionals, variants, arrays, Maps or Boxes, and one array as both arguments of
  `carry_into`. Editing a layout, its box or a plan from outside doesn't compile.
- Times for flat, thin and long boxes along each axis, and for hollow and tilted lists of offsets.
  Apart from the bug, the worst was a table of `around_3d` in a box that's 1 to 4 cells wide and
  wraps along every axis. For 34 million cells that took 7 to 10 s, and under 0.7 s with walls.

### Bugs
1. **`shrink` takes minutes to return an empty mask, if the box wraps and is too shallow for an
   offset.** The box is 1440 x 720 x 20, and the mask is `(cell.x / 16 + cell.y / 16) % 2 == 0`,
   which has 648,000 runs. The balls are as in the review above, listed in reading order.

   | Box | Shrunk by a ball of radius | Cells left | Took |
   |-|-:|-:|-:|
   | Wrapping along x | 20 | 0 | 190 s, and 217 s in another run |
   | Wrapping along x | 19 | 0 | 0.07 s |
   | With walls | 20 | 0 | 0.008 s |

   It should take under a second, as the other two do. The ball's first offset, (0, 0, -20), leaves
   the box from every cell, so that alone settles the answer. `grow` by the same ball takes 0.03 s.
   With a depth and a radius of 10, it's 6.8 s against 0.008 s for a radius of 9.

   A global ocean with few levels has such a box. This isn't one of the cases in the review above,
   nor one that README.md lists as slow: the mask has a bitmap, every offset is under 64 along x,
   and the rows are far under 65,536 cells.

### For the owner to decide
README.md names the first two of these gaps. I tried them, and each could hurt a user.
1. **`carry` takes memory for a copy of `fresh` in every cell, even if only one is new.** In
   1000 x 1000, grow the mask of all but (0, 0) by `sides_2d`, and carry empty lists with a `fresh`
   of 4,000 bytes. The result holds that once, but the program peaked at 4.2 GB and took 3.5 s. With
   `carry_into`, it was 47 MB and 0.01 s. Should `carry` only copy `fresh` into the new cells?
2. **`unpack` in a huge box ends the program.** With the one run (5, 7, 9) for 3 in
   2^20 x 2^20 x 2^16, it stops with "ran out of memory", which `catch` doesn't see. The ticket says
   that "every other call works on that layout as on any other". No such array could fit, so should
   it fail in a way that can be caught?
3. **A box can't be saved as JSON as it is.** README.md says that "a layout can be saved as its box
   and its runs", but `Saved is Json` doesn't compile for `data Saved { shape: Shape, runs:
   List<Run> }`. A caller has to save the sides and `wraps` separately, and one who forgets `wraps`
   gets walls back without warning. Should a `Shape` be savable?
