// Each of a layout's jobs, done on its runs. That's for masks that have no bitmap, and for offsets
// and boxes that don't suit one.

part of maskgrid

fn Layout.column_by_runs(self, offset: Offset) -> List<u32> {
  claim has_links(result, self, offset)

  neighbors.column(@size, @links_by_runs(offset))
}

fn Layout.links_by_runs(self, offset: Offset) -> List<Block> {
  claim neighbors.are_links(result, @shape, @runs, offset)
  claim are_joined_by_start(result), stay_below(result, @size, @size)
  claim if @shape.wraps == Axes {} { are_joined(result) }

  neighbors.links(@shape, @runs, offset)
}

fn Layout.plan_by_runs(self, target: Layout) -> Plan {
  claim is_plan(result, self, target)

  plan.new(@size, target.size, match_positions(@runs, target.runs))
}

// Changes to the mask of some runs.
fn Layout.change_by_runs(self, take active: List<Run>) -> Change {
  proved require are_ordered(active),
    every point: Point {
      if covers(active, point) { in_box(@shape, point) }
    }

  claim result.layout.shape == @shape, is_plan(result.plan, self, result.layout)
  claim every point: Point {
    covers(result.layout.runs, point) == covers(old active, point)
  }

  proof inside_by_cells(active, @shape)
  layout = Layout.from_ordered_runs(@shape, active)
  Change { plan: @plan_to(layout), layout }
}

fn Layout.combined_runs(self, other: Layout, operation: Operation) -> List<Run> {
  claim are_ordered(result)
  claim every point: Point {
    covers(result, point) == operation.keeps(covers(@runs, point), covers(other.runs, point))
  }

  match operation {
    :union => sets.union(@runs, other.runs)
    :intersection => sets.intersection(@runs, other.runs)
    :difference => sets.difference(@runs, other.runs)
  }
}

fn Layout.grown_runs(self, steps: [Offset]) -> List<Run> {
  proved require every step in steps { @shape.spans(step) }
  claim are_ordered(result)
  claim every point: Point { covers(result, point) == is_grown(self, steps, point) }

  margin = slabs.of(@shape, steps)
  prove every point: Point {
    (any slab in margin { slab.reaches(@runs, @shape, point) })
      == any step in steps { covers(@runs, home_of(@shape, stepped_back(point, step))) }
  } by {
    slabs.act_as_steps(margin, steps, @runs, @shape, point)
  }

  sets.union(@runs, sets.reached(@runs, margin, @shape))
}

fn Layout.shrunk_runs(self, steps: [Offset]) -> List<Run> {
  proved require every step in steps { @shape.spans(step) }
  claim are_ordered(result)
  claim every point: Point { covers(result, point) == is_left(self, steps, point) }

  margin = slabs.of(@shape, steps)
  prove every point: Point {
    (every slab in margin { slab.keeps(@runs, @shape, point) })
      == every step in steps { covers(@runs, home_of(@shape, stepped(point, step))) }
  } by {
    slabs.act_as_steps(margin, steps, @runs, @shape, point)
  }

  slabs.leading_to(@runs, margin, @shape)
}

// Whether a few of many steps already leave nothing of a sparse mask. Trying those is far quicker
// than sorting them all, or making a bitmap.
fn Layout.is_too_thin_for(self, steps: [Offset]) -> Bool {
  proved require every step in steps { @shape.spans(step) }
  claim if result {
    every point: Point { not is_left(self, steps, point) }
  }

  if @is_dense() or steps.size < 256 { return false }
  @shrunk_runs(List.filled_by(8, at => steps[at * (steps.size / 8)])).is_empty()
}
