# Notes

## Open questions
1. For large arrays, which matters more: `carry`'s memory, or its speed? Several cores can only write
   to an array that's already full, and Stet can't tell whether a value owns memory. So a result of
   over 2^22 values starts as a copy of the old array, which may briefly double what the old values
   own. That start makes `carry` and `unpack` on numbers 1.2 to 2 times as slow as filling the array
   with zeros would be, though they're meant to stay as quick. On one core the memory would be exact,
   but they'd take twice as long again. `most_appended`, in src/copying.stet, sets the size.

## Rules that must always hold
1. Every active cell has exactly one packed position, and an inactive cell has none.
2. The positions are 0, 1, 2 and so on with no gaps, and each leads back to its own cell.
3. A neighbor table never links across an inactive cell, at a seam or elsewhere, and has every link
   that crosses none. A diagonal step past an inactive corner crosses that cell.
4. A change of mask keeps each surviving cell's value, and gives no cell another cell's value.
5. A plan joins copies that are adjacent in both layouts.
6. An array of the wrong size is refused, and nothing is changed.
7. The seam is nowhere special. If a mask is turned any distance round a wrapping axis, its links
   and its grown and shrunk masks turn with it, and are otherwise the same.
8. Wrapping changes no position, run or packed array.
9. A layout that's made from another's box and runs is equal to it, even if they were saved and
   loaded first.
10. The order of a list of runs makes no difference to the layout that's made from it.
11. No run's coordinates or length, and no saved box's sides, can stop a program that loads them and
    makes a layout.

## Other rules
- A changed mask has the box of the one that it came from, wraps as it does, and may have no active
  cells.
- `grow` and `shrink` only look at where each offset lands once it's brought home, so unlike a link,
  a long offset does reach past inactive cells.
- A link goes the way that its offset points, even if the other way round is shorter. One as long as
  a wrapping side, or longer, needs that whole ring active, and may link a cell to itself.
- The offset of (0, 0, 0) links each cell to itself. One that's larger than the box along an axis
  that doesn't wrap links nothing.
- Blocks of links are in order of the position that they start from, and two that are adjacent at
  both ends are one.
- A flat grid is a box with a depth of 1, so shrinking it by a 3D list of offsets leaves nothing,
  unless it wraps along z.
- A run never continues into the next row or across a seam, though a plan's copy may go on into the
  next row.
- Boxes that wrap differently are different boxes, even along a side of 1. Their masks can't be
  combined, but a plan between them still matches cells by their plain coordinates.
- Two layouts are equal exactly when their boxes and masks are, however each was made.
- A refused run is reported as it was given, and not as it would be once it's brought home.
