// Chooses how to grow or shrink a mask, and does it on the runs. src/smear.stet does it on a
// bitmap.
//
// A shrink first looks for a quick sign that nothing is left. Either change is then made on a
// bitmap if `quicker_smear` gives one, and otherwise on the runs. The numbers here only affect the
// time and memory that a call takes, and never its answer.

part of maskgrid

// How many of a long list's steps a shrink tries first. They're spread evenly through the list, so
// those of a ball point in several directions, and each takes a pass over the runs.
const trial_size = 8

// The shortest list that gets such a trial, which then takes 1 in 32 of its steps at most. A
// shorter list is quick to sort, and takes few passes itself, so there's little for a trial to
// save.
const fewest_steps_for_trial = 32 * trial_size

// These are measured in the units of `Smear.work`: the time that a pass over the runs takes for
// each run, and the time for each word to give a sparse mask a bitmap and to find its runs again.
const work_per_run = 100.0
const work_per_new_word = 100.0

// Whether it's quick to see that shrinking leaves nothing. A step may leave the box from every
// cell, wherever it is in the list. Or a few of many steps may already leave nothing of a sparse
// mask, and trying those is far quicker than sorting them all, or making a bitmap.
fn Layout.plainly_vanishes(self, steps: [Offset]) -> Bool {
  proved require every step in steps { seams.is_under_a_lap(@shape, step) }
  claim if result {
    every point: Point { not is_left(self, steps, point) }
  } else {
    every step in steps { @shape.spans(step) }
  }

  if not steps.all(step => @shape.spans(step)) { return true }
  if @is_dense() or steps.size < fewest_steps_for_trial { return false }
  trial = List.filled_by(trial_size, at => steps[at * (steps.size / trial_size)])
  @shrunk_runs(trial).is_empty()
}

// Plans a change on the bitmap, unless it's likely to be quicker on the runs. Either may be the
// quicker by hundreds of times, whichever way the mask is kept.
fn Layout.quicker_smear(self, rule: Rule, steps: [Offset]) -> Smear? {
  proved require steps.has(Offset {}), every step in steps { @shape.spans(step) }
  claim if result is some(found) {
    found.shape == @shape and found.rule == rule and found.offsets == steps
  }

  if not dense.can_hold(@shape) { return none }
  (words, pass) = (F64(@shape.cell_count() / 64), work_per_run * F64(@runs.size))

  // Each row of a margin takes at least a fold of every word, and usually one pass over the runs.
  // So if a fold is the slower, the steps needn't be sorted to see that the runs are likely to win.
  // This also keeps a bitmap's memory in proportion to the runs, however many steps there are.
  if words > pass { return none }

  // Nor need they be if making the bitmap is slower than a pass for each step.
  setup = if @is_dense() { 0.0 } else { work_per_new_word * words }
  if setup > pass * F64(steps.size) { return none }
  found = Smear(@shape, rule, steps)

  // The runs take two passes at least, which usually saves counting them.
  work = setup + found.work()
  if work <= 2.0 * pass or work <= pass * F64(slabs.count_passes(slabs.of(@shape, steps))) {
    return found
  }

  none
}

// Shortens each offset to a step. One that doesn't fit in the box can add no cell, so it's dropped.
fn Layout.steps_that_fit(self, offsets: [Offset]) -> List<Offset> {
  claim every step in result { @shape.spans(step) }
  claim every point: Point {
    is_grown(self, result, point) == is_grown(self, offsets, point)
  }

  var steps = List<Offset>()
  steps.reserve_exact(offsets.size)
  for at, offset in offsets {
    invariant every point: Point {
      is_grown(self, steps, point) == is_grown(self, offsets[..at], point)
    }

    step = seams.shortest(@shape, offset)
    if @shape.spans(step) { steps.push(step) }
  }

  steps
}

// The opposite of each step, and the step that stays put. A smear looks from a new cell to the old
// ones, so it grows a mask by these.
fn steps_back(steps: [Offset]) -> List<Offset> {
  claim are_steps_back(result, steps)

  var back = List<Offset>()
  back.reserve_exact(steps.size + 1)
  back.push(Offset {})
  for step in steps { back.push(Offset { x: -step.x, y: -step.y, z: -step.z }) }
  back
}

fn Layout.grown_runs(self, steps: [Offset]) -> List<Run> {
  proved require every step in steps { @shape.spans(step) }
  claim are_ordered(result)
  claim every point: Point { covers(result, point) == is_grown(self, steps, point) }

  margin = slabs.of(@shape, steps)
  prove every point: Point {
    (any slab in margin { slab.reaches(@runs, @shape, point) })
      == any step in steps { covers(@runs, home_of(@shape, stepped_back(point, step))) }
  } by {
    slabs.act_as_steps(margin, steps, @runs, @shape, point)
  }

  sets.union(@runs, sets.reached(@runs, margin, @shape))
}

fn Layout.shrunk_runs(self, steps: [Offset]) -> List<Run> {
  proved require every step in steps { @shape.spans(step) }
  claim are_ordered(result)
  claim every point: Point { covers(result, point) == is_left(self, steps, point) }

  margin = slabs.of(@shape, steps)
  prove every point: Point {
    (every slab in margin { slab.keeps(@runs, @shape, point) })
      == every step in steps { covers(@runs, home_of(@shape, stepped(point, step))) }
  } by {
    slabs.act_as_steps(margin, steps, @runs, @shape, point)
  }

  slabs.leading_to(@runs, margin, @shape)
}
