# Reviews

## 2027-01-09, at f816dc4
I found no wrong answer, and one bug, which is in speed.

### What I tried
All of it was from built programs that import the package, on four cores.
- 52,000 random boxes of up to 400,000 cells, with every way of wrapping, and masks with a bitmap
  and without. Layouts, lookups, tables, links, changes, plans and packing all matched a plain array.
- 300,000 boxes of up to 2^56 cells, with runs at their edges and offsets out to the ends of Int,
  and ten masks of millions of runs in boxes of about 2^32 cells. Sampled answers were right, and
  nothing panicked.
- `from_runs` on four million runs that were sorted, reversed, bunched, shuffled or all the same
  (under 0.6 s each), on the ends of Int, and on runs that were saved as JSON and read back.
- Values that are Texts, Frozen, empty records or -0.0, and `grow` from several threads at once.

### Bugs
1. **`grow` and `shrink` can take minutes, where nearly the same call takes under a second.**
   A ball or disc of radius r is every offset with x² + y² + z² <= r², and a disc's z is 0. The
   squares are the mask `(cell.x / 8 + cell.y / 8) % 2 == 0`, which has about a million runs.

   | Call | Took | Nearly the same call | Took |
   |-|-:|-|-:|
   | Grow the squares in 4096 x 4096 by a disc of radius 64 | 474 s | By a disc of radius 63 | 0.024 s |
   | Grow a solid sphere of radius 210, centered in 512 x 512 x 512, by a ball of radius 20 | 76 s | A sphere of radius 220 | 0.31 s |
   | Shrink that sphere by that ball | 37 s | A sphere of radius 220 | 0.27 s |
   | Grow the squares in 65,537 x 256, wrapping along x, by a disc of radius 10 | 23 s | In 65,536 x 256 | 0.029 s |

   The machine was partly busy for the 474 s. On an idle one, I stopped that call after 300 s.

   Each should take seconds at most, since the call beside it has as much to do. A margin round a
   scanned part is an ordinary use, and there the smaller part takes 240 times as long. README.md
   does say that these cases take about a pass over the runs for each offset, but not that this can
   be thousands of times slower.

### For the owner to decide
README.md or NOTES.md names each of these gaps. I tried them, and each could hurt a user.
1. **A negative length stops the program.** The ticket refuses a run whose length is "below 1". With
   a length of -1 read at run time, `Run { x: 0, y: 0, size: length }` panics with "not a valid
   Size" before `from_runs` is called. So a damaged file gives no `BadRun` to catch, unless the
   caller checks first. Should `from_runs` take any length, and refuse it?
2. **Runs that overlap are merged without warning.** In 5 x 2, (0, 0) for 3 and (2, 0) for 2 give a
   size of 4, where the ticket's sum of the lengths is 5. If it wraps along x, (1, 0) for 7 gives 5.
   A caller who has a value for each listed cell then has too many. This is the open question in
   NOTES.md.
3. **An array of another layout is accepted if its size fits.** In 4 x 1, the values [1, 2] of
   `oo##` unpack through `##oo` to [0, 0, 1, 2], in the wrong cells and with no failure.
