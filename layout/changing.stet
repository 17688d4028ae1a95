// Combines two masks, and makes a `Change` from a new mask's bitmap or from its runs.

part of maskgrid

fn Layout.combine(self, other: Layout, operation: Operation) -> Change fails DifferentShapes {
  claim fails == (@shape != other.shape)
  claim if succeeds {
    result.layout.shape == @shape and is_plan(result.plan, self, result.layout)
  }

  claim if succeeds {
    every point: Point {
      covers(result.layout.runs, point)
        == operation.keeps(covers(@runs, point), covers(other.runs, point))
    }
  }

  if @shape != other.shape { fail DifferentShapes { first: @shape, second: other.shape } }
  if not @is_dense() and not other.is_dense() {
    return @change_by_runs(@combined_runs(other, operation))
  }

  (left, right) = (@bitmap(), other.bitmap())
  proof bits_are_cells(left.cells(), self)

  @change_by_bits(left.cells(), changes.combine(@shape, left.cells(), right.cells(), operation))
}

fn Layout.combined_runs(self, other: Layout, operation: Operation) -> List<Run> {
  claim are_ordered(result)
  claim every point: Point {
    covers(result, point) == operation.keeps(covers(@runs, point), covers(other.runs, point))
  }

  match operation {
    :union => sets.union(@runs, other.runs)
    :intersection => sets.intersection(@runs, other.runs)
    :difference => sets.difference(@runs, other.runs)
  }
}

// Changes to the mask of `after`. `before` is this layout's own bitmap.
fn Layout.change_by_bits(self, before: Bitmap, take after: Bitmap) -> Change {
  proved require is_bitmap_of(before, self), after.size == volume(@shape)
  claim result.layout.shape == @shape, is_plan(result.plan, self, result.layout)
  claim every point: Point {
    covers(result.layout.runs, point) == is_set(@shape, (old after).words, point)
  }

  spec news = after
  change = Change { plan: plan.between(before, after), layout: Layout.from_bitmap(@shape, after) }
  proof plans_by_bits(change.plan, self, before, change.layout, news)
  change
}

// Changes to the mask of some runs.
fn Layout.change_by_runs(self, take active: List<Run>) -> Change {
  proved require are_ordered(active),
    every point: Point {
      if covers(active, point) { in_box(@shape, point) }
    }

  claim result.layout.shape == @shape, is_plan(result.plan, self, result.layout)
  claim every point: Point {
    covers(result.layout.runs, point) == covers(old active, point)
  }

  proof inside_by_cells(active, @shape)
  layout = Layout.from_ordered_runs(@shape, active)
  Change { plan: @plan_to(layout), layout }
}
