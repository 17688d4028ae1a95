# Notes

## Rules that must always hold
1. Every active cell has exactly one packed position, which leads back to it, and an inactive cell
   has none. The positions are 0, 1, 2 and so on in reading order, however the box wraps.
2. Two layouts are equal exactly when their boxes and masks are, however each was made. So a
   layout's box and runs lead back to it, with the runs in any order, and even if they were saved
   and loaded.
3. A neighbor table never links across an inactive cell, at a seam or elsewhere, and has every link
   that crosses none. A diagonal step past an inactive corner crosses that cell.
4. A change of mask keeps each surviving cell's value, and gives no cell another cell's value. Its
   plan joins copies that are adjacent in both layouts.
5. The seam is nowhere special. If a mask is turned any distance round a wrapping axis, its links
   and its grown and shrunk masks turn with it, and are otherwise the same.
6. An array of the wrong size is refused, and nothing is changed.
7. No run's coordinates or length, and no saved box's sides, can stop a program that loads them and
   makes a layout.

## Other rules
- A run of a layout never continues into the next row or across a seam, though a plan's copy may go
  on into the next row.
- The offset of (0, 0, 0) links each cell to itself. One that's larger than the box along an axis
  that doesn't wrap links nothing.
- Unlike a link, a long offset of `grow` or `shrink` reaches past inactive cells.
- A change may leave no active cells. A flat grid is a box with a depth of 1, so that's what
  shrinking it by a 3D list of offsets does, unless it wraps along z.
- Wrapping makes a different box even along a side of 1.
