// Finds the runs in a mask's bitmap.

import ./bitmap { Bitmap, Pattern, Place, set_bit }
import ./bits { are_clear, bit, rank, rank_across }
import ./geometry { Cell, Shape }
import ./indexing { covers_index, mirrors, start_of, volume }
import ./locator { Locator }
import ./marks { lists }
import ./meaning { Point, are_numbered, in_box, is_inside, precedes }
import ./runs { Run }
import ./spread

// `starts` and `positions` have an item for each run, and then one for the end of the box.
pub data Traced { runs: List<Run>, starts: List<u32>, positions: List<u32> }

pub fn trace_runs(shape: Shape, cells: Bitmap, locator: Locator) -> Traced {
  proved require cells.size == volume(shape), locator.is_for(shape)
  claim mirrors(shape, cells.words, result.runs, rank(cells.words, cells.size))
  claim result.starts.size == result.runs.size + 1, result.positions.size == result.starts.size
  claim result.positions[result.runs.size] == rank(cells.words, cells.size)
  claim every at, run in result.runs {
    result.starts[at] == start_of(shape, run) and result.positions[at] == run.position
  }

  starts = marks.list(cells.size, RunStarts { cells, width: shape.width })
  positions = spread.filled_by(starts.size, at => u32(cells.count_before(starts[at])))
  runs = spread.filled_by(starts.size - 1, at => {
    Cell { x, y, z } = locator.cell(shape, starts[at])
    Run { x, y, z, size: positions[at + 1] - positions[at], position: positions[at] }
  })

  proof starts_give_runs(shape, cells, starts, runs)
  Traced { runs, starts, positions }
}

// The active cells that start a row, or come after an inactive cell.
type RunStarts { cells: read Bitmap, width: Size }

RunStarts is Pattern {
  spec fn has(self, place: Int) -> Bool { starts_run(@cells.words, @width, place) }

  fn fill(self, first: Place, edit words: [u64]) { mark_runs(@cells, @width, first, edit words) }
}

simd fn mark_runs(cells: Bitmap, width: Size, first: Place, edit marks: [u64]) {
  require width > 0
  proved require first % 64 == 0, are_clear(marks)
  claim every place in 0..64 * marks.size {
    bit(marks, place) == starts_run(cells.words, width, first + place)
  }

  mark_rows(width, first, edit marks)
  words = cells.words[first / 64..first / 64 + marks.size]
  marks[0] = starts_in(words[0], marks[0], u64(first > 0 and cells.has(first - 1)))
  for at in 1..marks.size {
    marks[at] = starts_in(words[at], marks[at], words[at - 1] >> 63)
  }
}

// `carry` is the bit that comes before the word's first.
inline fn starts_in(word: u64, rows: u64, carry: u64) -> u64 {
  claim every lane in 0..64 {
    carry > 1
      or has_bit(result, lane)
        == (has_bit(word, lane)
          and (has_bit(rows, lane)
            or not (if lane == 0 { carry == 1 } else { has_bit(word, lane - 1) })))
  }

  word & (rows | ~(word <<% 1 | carry))
}

inline fn mark_rows(width: Size, first: Place, edit marks: [u64]) {
  require width > 0
  proved require are_clear(marks)
  claim every place in 0..64 * marks.size { bit(marks, place) == starts_row(width, first + place) }

  var next = (-first).floor_mod(width)
  while next < 64 * marks.size {
    invariant next >= 0, starts_row(width, first + next)
    invariant every place in 0..64 * marks.size {
      bit(marks, place) == (place < next and starts_row(width, first + place))
    }

    set_bit(edit marks, next)
    next += width
  }
}

spec fn starts_row(width: Int, place: Int) -> Bool {
  opaque

  width > 0 and place.floor_mod(width) == 0
}

spec fn starts_run(words: [u64], width: Int, place: Int) -> Bool {
  bit(words, place) and (starts_row(width, place) or not bit(words, place - 1))
}

// Whether a run starts at `start`, and has as many cells as there are before `next`.
spec fn is_between_starts(shape: Shape, words: [u64], run: Run, start: Int, next: Int) -> Bool {
  in_box(shape, Point { x: run.x, y: run.y, z: run.z })
    and start_of(shape, run) == start
    and run.position == rank(words, start)
    and run.size == rank(words, next) - rank(words, start)
}

proof fn rows_of_run(shape: Shape, run: Run) {
  spec row = start_of(shape, run) - run.x

  claim starts_row(shape.width, row + shape.width)
  claim every place in row + 1..row + shape.width { not starts_row(shape.width, place) }
}

// Where no run starts, the set bits are those that carry on from `start`, and no row starts in
// them.
proof fn one_stretch(words: [u64], width: Int, start: Int, end: Int) {
  spec stop = start + (rank(words, end) - rank(words, start))

  require start < end, bit(words, start)
  require every place in start + 1..end { not starts_run(words, width, place) }
  decreases end - start

  claim start < stop <= end
  claim every place in start..end { bit(words, place) == (place < stop) }
  claim every place in start + 1..stop { not starts_row(width, place) }

  if end > start + 1 { one_stretch(words, width, start, end - 1) }
}

proof fn none_before_first_start(words: [u64], width: Int, end: Int) {
  require end >= 0, every place in 0..end { not starts_run(words, width, place) }
  decreases end
  claim every place in 0..end { not bit(words, place) }

  if end > 0 { none_before_first_start(words, width, end - 1) }
}

// Whether a run is inside the box, and has the set bits from its start up to `next`.
spec fn fills(shape: Shape, words: [u64], run: Run, next: Int) -> Bool {
  start = start_of(shape, run)
  is_inside(run, shape)
    and start < start + run.size <= next
    and every place in start..next { bit(words, place) == (place < start + run.size) }
}

proof fn run_fills(shape: Shape, words: [u64], run: Run, start: Int, next: Int) {
  require is_between_starts(shape, words, run, start, next), start < next, bit(words, start)
  require every place in start + 1..next { not starts_run(words, shape.width, place) }
  claim fills(shape, words, run, next)

  one_stretch(words, shape.width, start, next)
  rows_of_run(shape, run)
}

proof fn runs_are_apart(shape: Shape, words: [u64], early: Run, late: Run, next: Int) {
  require fills(shape, words, early, next), next <= start_of(shape, late)
  require is_inside(late, shape),
    late.size > 0,
    starts_run(words, shape.width, start_of(shape, late))
  claim precedes(early, late)
}

proof fn starts_give_runs(shape: Shape, cells: Bitmap, starts: [u32], runs: [Run]) {
  spec words = cells.words

  require cells.size == volume(shape), starts.size == runs.size + 1, starts[runs.size] == cells.size
  require lists(starts[..runs.size], RunStarts { cells, width: shape.width }, 0, cells.size)
  require every at, run in runs {
    is_between_starts(shape, words, run, starts[at], starts[at + 1])
  }

  claim mirrors(shape, words, runs, rank(words, cells.size))

  prove every at, run in runs { fills(shape, words, run, starts[at + 1]) } by {
    run_fills(shape, words, run, starts[at], starts[at + 1])
  }

  prove every j in 0..runs.size {
    every i in 0..j { precedes(runs[i], runs[j]) }
  } by {
    runs_are_apart(shape, words, runs[i], runs[j], starts[i + 1])
  }

  none_before_first_start(words, shape.width, starts[0])
  rank_across(words, 0, starts[0])
  prove every j in 0..starts.size {
    every i in 0..j { rank(words, starts[i]) <= rank(words, starts[j]) }
  }

  prove every index in 0..volume(shape) { bit(words, index) == covers_index(shape, runs, index) }
}
