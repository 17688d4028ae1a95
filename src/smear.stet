// Grows or shrinks a bitmap by a list of offsets, a piece at a time.
//
// Either is a fold over shifted copies of the bitmap. The copies for one step along x are folded
// first, and shifted along x together. Each step along x starts from the last one's fold if it can,
// so a ball of radius 3 takes 36 passes, and not 123.

import ./bitmap { Bitmap, Place, all_set, clear_range }
import ./geometry { Offset, Shape }

// `any` sets a cell if any offset leads from it to a set one, and `all` if they all do.
pub type Rule = any | all

pub type Smear { shape: Shape, rule: Rule, stages: List<Stage> }

// The steps along y and z to fold in, and then the step along x that they all take.
type Stage { starts_afresh: Bool, rows: List<Offset>, x: Int }

// A piece only looks one word past each of its ends.
pub fn is_near(offset: Offset) -> Bool { -64 < offset.x < 64 }

// The offsets may come in any order, and more than once.
pub fn Smear.new(shape: Shape, rule: Rule, offsets: [Offset]) -> Smear {
  require not offsets.is_empty(), offsets.all(offset => is_near(offset) and shape.spans(offset))

  var sorted = offsets.sorted_by(offset => (offset.x, offset.z, offset.y))
  sorted.dedup()
  var stages = List<Stage>(), folded = List<Offset>()
  for group in sorted.chunks_by(offset => offset.x).sorted_by(group => group.size) {
    rows = group.map(offset => Offset { ..offset, x: 0 })
    added = without(rows, folded)
    starts_afresh = folded.size + added.size != rows.size
    stages.push(Stage {
      starts_afresh,
      rows: if starts_afresh { rows } else { added },
      x: group[0].x,
    })

    folded = rows
  }

  Smear { shape, rule, stages }
}

// Both lists are in reading order.
fn without(rows: [Offset], others: [Offset]) -> List<Offset> {
  rows.filter(row => {
    others.get(others.partition_point(other => (other.z, other.y) < (row.z, row.y))) != row
  })
}

pub fn Smear.apply(self, cells: Bitmap) -> Bitmap {
  Bitmap(cells.size, (first, edit words) => @fill(cells, first, edit words))
}

// Works out the words that start at `first`. They have to be clear.
pub fn Smear.fill(self, cells: Bitmap, first: Place, edit words: [u64]) {
  match @rule {
    :any => @fold(cells, first, 0, (a, b) => a | b, edit words)
    :all => {
      if cells.is_clear(first, first + 64 * words.size) { return }
      @fold(cells, first, all_set, (a, b) => a & b, edit words)
    }
  }
}

simd fn Smear.fold(
  self,
  cells: Bitmap,
  first: Place,
  start: u64,
  join: pure fn(u64, u64) -> u64,
  edit words: [u64],
) {
  (width, plane) = (@shape.width, @shape.width * @shape.height)

  // These have a word of margin at each end.
  var rows = List.filled(words.size + 2, start), shifted = List.filled(words.size + 2, u64(0))
  var is_blank = true
  words.fill(start)
  for stage in @stages {
    if stage.starts_afresh { rows.fill(start) }
    for row in stage.rows {
      from = first - 64 + row.y * width + row.z * plane
      if start == 0 and cells.is_clear(from, from + 64 * rows.size) { continue }
      read_bits(cells.words, from, edit shifted)
      clear_wrapped(edit shifted, first - 64, plane, row.y * width)
      for at in 0..rows.size { rows[at] = join(rows[at], shifted[at]) }
      is_blank = false
    }

    if is_blank { continue }
    edit moved = shifted[..words.size]
    read_bits(rows, 64 + stage.x, edit moved)
    clear_wrapped(edit moved, first, width, stage.x)
    for at in 0..words.size { words[at] = join(words[at], moved[at]) }
  }
}

// Copies the bits that start at any place, with clear ones for those outside `source`.
pub inline fn read_bits(source: [u64], from: Int, edit words: [u64]) {
  (skip, shift) = (from >> 6, from & 63)

  // The words from `low` up to `high` are made from two that are both in the source.
  low = (-skip).clamp(0, words.size)
  high = (source.size - 1 - skip).clamp(low, words.size)
  for at in 0..low { words[at] = word_at_edge(source, skip + at, shift) }
  if low < high {
    edit inner = words[low..high]
    pairs = source[skip + low..][..inner.size + 1]
    for at in 0..inner.size { inner[at] = funnel(pairs[at], pairs[at + 1], shift) }
  }

  for at in high..words.size { words[at] = word_at_edge(source, skip + at, shift) }
}

fn word_at_edge(source: [u64], at: Int, shift: Shift) -> u64 {
  funnel(source.get(at) else 0, source.get(at + 1) else 0, shift)
}

type Shift = Int where 0 <= it < 64

inline fn funnel(low: u64, high: u64, shift: Shift) -> u64 {
  low >> shift | (high <<% 1) <<% (63 - shift)
}

// Clears the bits from which a step would leave their row or their plane, and wrap into another.
// `period` is the size of one, and `first` is where the words start in the box.
inline fn clear_wrapped(edit words: [u64], first: Int, period: Size, step: Int) {
  require period > 0

  if step == 0 { return }
  end = 64 * words.size
  for edge in -first.floor_mod(period) - max(step, 0)..end by period {
    (low, high) = (max(edge, 0), min(edge + step.abs(), end))
    if low < high { clear_range(edit words, low, high) }
  }
}
