// Each of a layout's jobs, done on its runs. That's for masks that have no bitmap, and for offsets
// and boxes that don't suit one.
//
// The prover won't read into a call that builds a layout or a plan from bitmaps, since their claims
// are only tested. So whatever has to be proved about runs is kept in these functions.

part of maskgrid

fn Layout.column_by_runs(self, offset: Offset) -> List<u32> {
  claim has_links(result, self, offset)

  neighbors.column(@size, @links_by_runs(offset))
}

fn Layout.links_by_runs(self, offset: Offset) -> List<Block> {
  claim neighbors.are_links(result, @runs, offset),
    are_joined(result),
    stay_below(result, @size, @size)

  if @shape.spans(offset) { neighbors.links(@runs, offset) } else { [] }
}

fn Layout.plan_by_runs(self, target: Layout) -> Plan {
  claim is_plan(result, self, target)

  plan.new(@size, target.size, match_positions(@runs, target.runs))
}

fn Layout.combine_by_runs(self, other: Layout, way: Way) -> Layout {
  require @shape == other.shape

  @with_runs(@combined_runs(other, way))
}

fn Layout.grow_by_runs(self, offsets: [Offset]) -> Layout { @with_runs(@grown_runs(offsets)) }

fn Layout.shrink_by_runs(self, offsets: [Offset]) -> Layout { @with_runs(@shrunk_runs(offsets)) }

fn Layout.with_runs(self, take active: List<Run>) -> Layout {
  proved require are_ordered(active),
    every point: Point {
      if covers(active, point) { in_box(@shape, point) }
    }

  proof inside_by_cells(active, @shape)
  Layout.from_runs(@shape, active)
}

fn Layout.combined_runs(self, other: Layout, way: Way) -> List<Run> {
  claim are_ordered(result), are_inside(@runs, @shape), are_inside(other.runs, other.shape)
  claim every point: Point {
    covers(result, point) == match way {
      :union => covers(@runs, point) or covers(other.runs, point)
      :intersection => covers(@runs, point) and covers(other.runs, point)
      :difference => covers(@runs, point) and not covers(other.runs, point)
    }
  }

  (left, right) = (@runs, other.runs)
  match way {
    :union => sets.union(left, right)
    :intersection => sets.intersection(left, right)
    :difference => sets.difference(left, right)
  }
}

fn Layout.grown_runs(self, offsets: [Offset]) -> List<Run> {
  claim are_ordered(result), are_inside(@runs, @shape)
  claim every point: Point { covers(result, point) == is_grown(self, offsets, point) }

  var active = copy @runs
  for offset in offsets {
    if @shape.spans(offset) {
      active = sets.union(active, sets.moved(@runs, offset, @shape))
    }
  }

  active
}

fn Layout.shrunk_runs(self, offsets: [Offset]) -> List<Run> {
  claim are_ordered(result), are_inside(@runs, @shape)
  claim every point: Point { covers(result, point) == is_left(self, offsets, point) }

  var active = copy @runs
  for offset in offsets {
    active = if @shape.spans(offset) { sets.intersection(active, @runs, offset) } else { [] }
  }

  active
}
