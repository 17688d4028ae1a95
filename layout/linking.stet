// Finds one direction's links, on a layout's bitmap or on its runs.

part of maskgrid

fn Layout.column(self, offset: Offset) -> List<u32> {
  claim has_links(result, self, offset)

  if @lookup is :dense(found) and columns.is_short(offset) and @shape.spans(offset) {
    proof size_is_rank(@shape, found.cells.words, @runs, @size)
    var targets = columns.column(@shape.with_wraps(Axes {}), found.cells, @runs, offset)
    proof links_split(self, offset)
    neighbors.write_links(neighbors.seam_links(@shape, @runs, offset), edit targets)
    return targets
  }

  @column_by_runs(offset)
}

fn Layout.column_by_runs(self, offset: Offset) -> List<u32> {
  claim has_links(result, self, offset)

  neighbors.column(@size, @links_by_runs(offset))
}

fn Layout.links_by_runs(self, offset: Offset) -> List<Block> {
  claim neighbors.are_links(result, @shape, @runs, offset)
  claim are_joined_by_start(result), stay_below(result, @size, @size)
  claim if @shape.wraps == Axes {} { are_joined(result) }

  neighbors.links(@shape, @runs, offset)
}
