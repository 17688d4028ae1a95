// Finds one direction's links, on a layout's bitmap or on its runs.

part of maskgrid

// Returns the bitmap if an offset's links are found on it. Those that cross a seam never are.
fn Layout.bitmap_for_links(self, offset: Offset) -> read Bitmap? {
  claim if result is some(cells) {
    is_bitmap_of(cells, self) and @size == rank(cells.words, cells.size) and @shape.spans(offset)
  }

  :dense(found) = @lookup else return none
  proof size_is_rank(@shape, found.cells.words, @runs, @size)
  if columns.is_short(offset) and @shape.spans(offset) { found.cells } else { none }
}

fn Layout.column(self, offset: Offset) -> List<u32> {
  claim has_links(result, self, offset)

  cells = @bitmap_for_links(offset)
    else return neighbors.column(@size, neighbors.links(@shape, @runs, offset))

  var targets = columns.column(@shape.with_wraps(Axes {}), cells, @runs, offset)
  proof links_split(self, offset)
  neighbors.write_links(neighbors.seam_links(@shape, @runs, offset), edit targets)
  targets
}
