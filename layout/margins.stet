// Chooses how to grow or shrink a mask, and does it on the runs.

part of maskgrid

// Whether a few of many steps already leave nothing of a sparse mask. Trying those is far quicker
// than sorting them all, or making a bitmap.
fn Layout.is_too_thin_for(self, steps: [Offset]) -> Bool {
  proved require every step in steps { @shape.spans(step) }
  claim if result {
    every point: Point { not is_left(self, steps, point) }
  }

  if @is_dense() or steps.size < 256 { return false }
  @shrunk_runs(List.filled_by(8, at => steps[at * (steps.size / 8)])).is_empty()
}

// These are measured in the units of `Smear.work`: the time that a pass over the runs takes for
// each run, and the time for each word to give a sparse mask a bitmap and to find its runs again.
const work_per_run = 100.0
const work_per_new_word = 100.0

// Plans a change on the bitmap, unless it's likely to be quicker on the runs. Either may be the
// quicker by hundreds of times, whichever way the mask is kept.
fn Layout.quicker_smear(self, rule: Rule, steps: [Offset]) -> Smear? {
  proved require steps.has(Offset {}), every step in steps { @shape.spans(step) }
  claim if result is some(found) {
    found.shape == @shape and found.rule == rule and found.offsets == steps
  }

  (words, pass) = (F64(@shape.cell_count() / 64), work_per_run * F64(@runs.size))
  setup = if @is_dense() { 0.0 } else { work_per_new_word * words }
  if not dense.can_hold(@shape) or words > pass or setup > pass * F64(steps.size) { return none }
  found = Smear(@shape, rule, steps)

  // The runs take two passes at least, which usually saves counting them.
  work = setup + found.work()
  if work <= 2.0 * pass or work <= pass * F64(slabs.count_passes(slabs.of(@shape, steps))) {
    return found
  }

  none
}

// The opposite of each offset that fits in the box, and the step that stays put.
fn steps_back(shape: Shape, offsets: [Offset]) -> List<Offset> {
  claim are_steps_back(result, shape, offsets)

  var steps = List<Offset>()
  steps.reserve_exact(offsets.size + 1)
  steps.push(Offset {})
  for offset in offsets {
    if shape.spans(offset) {
      steps.push(Offset { x: -offset.x, y: -offset.y, z: -offset.z })
    }
  }

  steps
}

fn Layout.grown_runs(self, steps: [Offset]) -> List<Run> {
  proved require every step in steps { @shape.spans(step) }
  claim are_ordered(result)
  claim every point: Point { covers(result, point) == is_grown(self, steps, point) }

  margin = slabs.of(@shape, steps)
  prove every point: Point {
    (any slab in margin { slab.reaches(@runs, @shape, point) })
      == any step in steps { covers(@runs, home_of(@shape, stepped_back(point, step))) }
  } by {
    slabs.act_as_steps(margin, steps, @runs, @shape, point)
  }

  sets.union(@runs, sets.reached(@runs, margin, @shape))
}

fn Layout.shrunk_runs(self, steps: [Offset]) -> List<Run> {
  proved require every step in steps { @shape.spans(step) }
  claim are_ordered(result)
  claim every point: Point { covers(result, point) == is_left(self, steps, point) }

  margin = slabs.of(@shape, steps)
  prove every point: Point {
    (every slab in margin { slab.keeps(@runs, @shape, point) })
      == every step in steps { covers(@runs, home_of(@shape, stepped(point, step))) }
  } by {
    slabs.act_as_steps(margin, steps, @runs, @shape, point)
  }

  slabs.leading_to(@runs, margin, @shape)
}
