# Notes

## Open questions
- **Does a diagonal step past an inactive corner cross that cell?** We say that it does, since
  water would otherwise leak between two bays that only touch at a point. A link needs every cell
  of the box between its two ends to be active.
- **Is growing a mask adding a layer around it, or adding another mask to it?** SPEC.md could mean
  either, so the package has both, and both kinds of shrinking.
- **Should a grid's edges wrap around, as a global ocean's do?** SPEC.md doesn't ask for it, so they
  don't. What lies beyond an edge counts as inactive.
- **Should an array know its layout?** Arrays are plain lists, so one from another mask with as many
  active cells is accepted, and its values land in the wrong cells. An array type of the package's
  own could refuse it, but callers couldn't pass their own lists any more.

## Rules that must always hold
1. Every active cell has exactly one packed position, and an inactive cell has none.
2. The positions are 0, 1, 2 and so on with no gaps, and each leads back to its own cell.
3. A neighbor table never links across an inactive cell, and has every link that crosses none.
4. A change of mask keeps each surviving cell's value, and gives no cell another cell's value.
5. A plan joins copies that are adjacent in both layouts.
6. An array of the wrong size is refused, and nothing is changed.

## Other rules
- A changed mask has the box of the one that it came from, and may have no active cells.
- `grow` and `shrink` only look at where each offset lands, so unlike a link, a long offset does
  reach past inactive cells.
- The offset of (0, 0, 0) links each cell to itself, and one that's larger than the box links nothing.
- A flat grid is a box with a depth of 1, so shrinking it by a 3D list of offsets leaves nothing.
- A run never continues into the next row, though a plan's copy may.
- Two layouts are equal exactly when their boxes and masks are, however each was made.
