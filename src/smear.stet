// Grows or shrinks a bitmap by a list of offsets, a piece at a time.
//
// Either is a fold over shifted copies of the bitmap. The copies for one step along x are folded
// first, and shifted along x together. Each step along x starts from the last one's fold if it can,
// so a ball of radius 3 takes 36 passes, and not 123.

import ./bitmap { Bitmap, Place, clear_range }
import ./geometry { Offset, Shape }

// `any` sets a cell if any offset leads from it to a set one, and `all` if they all do.
pub type Rule = any | all

pub type Smear { shape: Shape, rule: Rule, stages: List<Stage> }

// The steps along y and z to fold in, and then the step along x that they all take.
type Stage { starts_afresh: Bool, rows: List<Offset>, x: Int }

// A piece only looks one word past each of its ends.
pub fn is_near(offset: Offset) -> Bool { -64 < offset.x < 64 }

// The offsets may come in any order, and more than once.
pub fn Smear.new(shape: Shape, rule: Rule, offsets: [Offset]) -> Smear {
  require not offsets.is_empty(), offsets.all(offset => is_near(offset) and shape.spans(offset))

  var sorted = offsets.sorted_by(offset => (offset.x, offset.z, offset.y))
  sorted.dedup()
  var stages = List<Stage>(), folded = List<Offset>()
  for group in sorted.chunks_by(offset => offset.x).sorted_by(group => group.size) {
    rows = group.map(offset => Offset { ..offset, x: 0 })
    added = without(rows, folded)
    starts_afresh = folded.size + added.size != rows.size
    stages.push(Stage {
      starts_afresh,
      rows: if starts_afresh { rows } else { added },
      x: group[0].x,
    })

    folded = rows
  }

  Smear { shape, rule, stages }
}

// Both lists are in reading order.
fn without(rows: [Offset], others: [Offset]) -> List<Offset> {
  rows.filter(row => {
    others.get(others.partition_point(other => (other.z, other.y) < (row.z, row.y))) != row
  })
}

pub fn Smear.apply(self, cells: Bitmap) -> Bitmap {
  Bitmap(cells.size, (first, edit words) => @fill(cells, first, edit words))
}

// Works out the words that start at `first`. They have to be clear.
pub simd fn Smear.fill(self, cells: Bitmap, first: Place, edit words: [u64]) {
  if @rule is :all and cells.is_clear(first, first + 64 * words.size) { return }
  (width, plane) = (@shape.width, @shape.width * @shape.height)

  // `rows` has a word of margin at each end.
  var rows = List.filled(words.size + 2, u64(0)), has_rows = false, has_words = false
  for stage in @stages {
    if stage.starts_afresh { has_rows = false }
    for row in stage.rows {
      from = first - 64 + row.y * width + row.z * plane
      if @rule is :any and cells.is_clear(from, from + 64 * rows.size) { continue }
      wrap = Wrap { first: first - 64, period: plane, step: row.y * width }
      @fold_in(cells.words, from, wrap, has_rows, edit rows)
      has_rows = true
    }

    if not has_rows { continue }
    @fold_in(
      rows,
      64 + stage.x,
      Wrap { first, period: width, step: stage.x },
      has_words,
      edit words,
    )
    has_words = true
  }
}

// Folds in the bits of `source` that start at `from`, or starts the fold with them.
inline fn Smear.fold_in(
  self,
  source: [u64],
  from: Int,
  wrap: Wrap,
  has_begun: Bool,
  edit words: [u64],
) {
  if not has_begun {
    read_bits(source, from, edit words)
    wrap.clear(edit words)
  } else if @rule is :all {
    join_bits(source, from, (word, bits) => word & bits, edit words)
    wrap.clear(edit words)
  } else if wrap.first_edge() >= 64 * words.size {
    join_bits(source, from, (word, bits) => word | bits, edit words)
  } else {
    var moved = List.filled(words.size, u64(0))
    read_bits(source, from, edit moved)
    wrap.clear(edit moved)
    for at in 0..words.size { words[at] |= moved[at] }
  }
}

// Copies the bits that start at any place, with clear ones for those outside `source`.
pub inline fn read_bits(source: [u64], from: Int, edit words: [u64]) {
  join_bits(source, from, (_, bits) => bits, edit words)
}

inline fn join_bits(source: [u64], from: Int, join: fn(u64, u64) -> u64, edit words: [u64]) {
  (skip, shift) = (from >> 6, from & 63)

  // The words from `low` up to `high` are made from two that are both in the source.
  low = (-skip).clamp(0, words.size)
  high = (source.size - 1 - skip).clamp(low, words.size)
  for at in 0..low {
    words[at] = join(words[at], word_at_edge(source, skip + at, shift))
  }

  if low < high {
    edit inner = words[low..high]
    pairs = source[skip + low..][..inner.size + 1]
    for at in 0..inner.size {
      inner[at] = join(inner[at], funnel(pairs[at], pairs[at + 1], shift))
    }
  }

  for at in high..words.size {
    words[at] = join(words[at], word_at_edge(source, skip + at, shift))
  }
}

fn word_at_edge(source: [u64], at: Int, shift: Shift) -> u64 {
  funnel(source.get(at) else 0, source.get(at + 1) else 0, shift)
}

type Shift = Int where 0 <= it < 64

inline fn funnel(low: u64, high: u64, shift: Shift) -> u64 {
  low >> shift | (high <<% 1) <<% (63 - shift)
}

// The bits from which a step would leave their row or their plane, and wrap into another. `period`
// is the size of one, and `first` is where some words start in the box.
type Wrap { first: Int, period: Size, step: Int } where period > 0

// Where the first stretch of them starts that reaches into the words.
inline fn Wrap.first_edge(self) -> Int {
  if @step == 0 { return Int.max_value() }
  edge = -@first.floor_mod(@period) - max(@step, 0)
  if edge + @step.abs() > 0 { edge } else { edge + @period }
}

inline fn Wrap.clear(self, edit words: [u64]) {
  end = 64 * words.size
  for edge in @first_edge()..end by @period {
    clear_range(edit words, max(edge, 0), min(edge + @step.abs(), end))
  }
}
