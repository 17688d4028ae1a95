// Grows or shrinks a bitmap by a list of offsets, a piece at a time.
//
// Either is a fold over shifted copies of the bitmap. The copies for one step along x are folded
// first, and shifted along x together. Each step along x starts from the last one's fold if it can,
// so a ball of radius 3 takes 36 passes, and not 123.
//
// Along an axis that wraps, a copy is made by joining those of a step and its aliases.

part proofs/smear

import ./bitmap { Bitmap, Pattern, Place, piece_bits }
import ./bits { are_clear, bit }
import ./geometry { Offset, Shape }
import ./indexing { index_of, is_set, volume }
import ./meaning { Point, home_of, in_box, stepped }
import ./seams { way_back }
import ./shifting { Spill, join_bits, read_bits, spills, spills_by_remainder }

// `any` sets a cell if any offset leads from it to a set one, and `all` if they all do.
pub type Rule = any | all

pub type Smear {
  pub readonly shape: Shape,
  pub readonly rule: Rule,
  pub readonly offsets: ProofOnly<List<Offset>>,
  stages: List<Stage>,
  reach: Size,  // The longest step along x.
}
  claim @offsets.has(Offset {}), are_stages_of(@stages, @offsets), fit(@stages, @shape)
  claim every stage in @stages { -@reach <= stage.x <= @reach }
  claim every offset in @offsets { @shape.spans(offset) }

// The steps along y and z to fold in, and then the step along x that they all take. `folded` has
// the steps that are in the fold by then.
type Stage { starts_afresh: Bool, rows: List<Offset>, x: Int, folded: ProofOnly<List<Offset>> }

// The offsets may come in any order, and more than once.
pub fn Smear.new(shape: Shape, rule: Rule, offsets: [Offset]) -> Smear {
  proved require offsets.has(Offset {}), every offset in offsets { shape.spans(offset) }
  claim result.shape == shape, result.rule == rule, result.offsets == offsets

  var sorted = offsets.sorted_by(offset => (offset.x, offset.z, offset.y))
  sorted.dedup()
  prove every offset in sorted { offsets.has(offset) }
  prove every offset in offsets { sorted.has(offset) }
  chunks = sorted.chunks_by(offset => offset.x)
  prove are_groups_of(chunks, offsets)
  groups = chunks.sorted_by(group => group.size)
  prove are_groups_of(groups, offsets)
  stages = stages_of(shape, groups, proof_only(offsets))
  reach = stages.map(stage => stage.x.abs()).max() else 0
  Smear { shape, rule, offsets: proof_only(offsets), stages, reach }
}

// Makes a stage of each group of offsets that have the same step along x.
fn stages_of(_shape: Shape, groups: [[Offset]], _offsets: ProofOnly<List<Offset>>) -> List<Stage> {
  proved require are_groups_of(groups, _offsets), every offset in _offsets { _shape.spans(offset) }
  claim are_stages_of(result, _offsets), fit(result, _shape)

  var stages = List<Stage>(), folded = List<Offset>()
  for at, group in groups {
    invariant stages.size == at, folded == folded_before(stages, at)
    invariant every done in 0..at { follows(stages[done], folded_before(stages, done)) }

    rows = group.map(offset => Offset { ..offset, x: 0 })
    starts_afresh = not folded.all(row => is_among(row, rows))
    stage = Stage {
      starts_afresh,
      rows: if starts_afresh { rows } else { rows.filter(row => not is_among(row, folded)) },
      x: group[0].x,
      folded: proof_only(rows),
    }

    stages.push(stage)
    folded = rows
  }

  proof groups_give_stages(_shape, groups, stages, _offsets)
  stages
}

// The rows have to be in reading order, or it may miss one.
fn is_among(row: Offset, rows: [Offset]) -> Bool {
  claim if result { rows.has(row) }

  rows.get(rows.partition_point(other => (other.z, other.y) < (row.z, row.y))) == row
}

// Estimates the time that `apply` takes, in folds of one word. Clearing the end of a row or of a
// plane takes about as long as 16 of those.
pub fn Smear.work(self) -> F64 {
  (words, planes) = (F64(@shape.cell_count() / 64), F64(@shape.depth))
  with_margins = words * (1.0 + 2.0 * F64(@reach) / F64(piece_bits))
  F64(@stages.sum(stage => stage.rows.size)) * (with_margins + 16.0 * planes)
    + F64(@stages.size) * (words + 16.0 * planes * F64(@shape.height))
}

pub fn Smear.apply(self, cells: Bitmap) -> Bitmap {
  proved require cells.size == volume(@shape)
  claim result.size == cells.size
  claim every point: Point {
    is_set(@shape, result.words, point) == (in_box(@shape, point) and @sets(cells.words, point))
  } by {
    if in_box(@shape, point) { @has_by_point(cells.words, point) }
  }

  Bitmap(cells.size, Smeared { smear: self, cells })
}

type Smeared { smear: read Smear, cells: read Bitmap }

Smeared is Pattern {
  spec fn has(self, place: Int) -> Bool { @smear.has(@cells.words, place) }

  fn fill(self, first: Place, edit words: [u64]) { @smear.fill(@cells, first, edit words) }
}

// Works out the words that start at `first`.
pub simd fn Smear.fill(self, cells: Bitmap, first: Place, edit words: [u64]) {
  proved require are_clear(words)
  claim every place in 0..64 * words.size { bit(words, place) == @has(cells.words, first + place) }

  if @rule is :all and cells.is_clear(first, first + 64 * words.size) { return }

  // `rows` has this many words of margin at each end. Across a seam, a step leads a row away.
  meets_seam = @meets_seam(first, 64 * words.size)
  margin = if meets_seam { @shape.width.ceil_div(64) } else { @reach.ceil_div(64) }
  var rows = List.filled(words.size + 2 * margin, u64(0)), has_rows = false, has_words = false
  for at, stage in @stages {
    invariant has_words or are_clear(words)
    invariant has_words or at == 0 or @rule is :any
    invariant every place in 0..64 * words.size {
      (has_words and @rule.is_settled_by(bit(words, place)))
        == @is_settled_by_stages(cells.words, at, first + place)
    }

    has_rows = @fold_rows(
      cells,
      stage,
      proof_only(folded_before(@stages, at)),
      first - 64 * margin,
      has_rows,
      edit rows,
    )

    if not has_rows { continue }
    spill = Spill { first, period: @shape.width, step: stage.x }
    if meets_seam and stage.x != 0 {
      @rule.fold_whole(read_round_x(rows, 64 * margin, spill, words.size), has_words, edit words)
    } else {
      @rule.fold_in(rows, 64 * margin + stage.x, spill, has_words, edit words)
    }

    has_words = true

    // A wide margin often leaves nothing long before its last stage.
    if @rule is :all and words.all(word => word == 0) {
      prove every place in 0..64 * words.size { not @has(cells.words, first + place) } by {
        prove not bit(words, place), @is_settled_by_stages(cells.words, at + 1, first + place)
        @stages_settle(cells.words, first + place)
      }

      return
    }
  }

  prove every place in 0..64 * words.size {
    bit(words, place) == @has(cells.words, first + place)
  } by {
    @stages_settle(cells.words, first + place)
  }
}

// Whether a step along x might cross a seam, from one of the `count` places that start at `first`.
fn Smear.meets_seam(self, first: Place, count: Size) -> Bool {
  claim if result { @shape.wraps.x }
  claim every place in first..first + count {
    every step in -@reach..=@reach {
      if @shape.wraps.x and not result and step != 0 {
        not spills(place, @shape.width, step)
          and spills(place, @shape.width, way_back(step, @shape.width, true))
      }
    }
  }

  x = first % @shape.width
  @shape.wraps.x and (x < @reach or x + count + @reach > @shape.width)
}

// Folds a stage's steps along y and z into `rows`, which start at `first`. They may be left as they
// were if all that's folded is clear, so it returns whether they hold the fold.
inline fn Smear.fold_rows(
  self,
  cells: Bitmap,
  stage: Stage,
  _before: ProofOnly<List<Offset>>,
  first: Int,
  had_rows: Bool,
  edit rows: [u64],
) -> Bool {
  proved require @is_fold(cells.words, _before, first, had_rows, rows),
    follows(stage, _before),
    fits(stage, @shape)
  claim @is_fold(cells.words, stage.folded, first, result, rows)

  (width, plane) = (@shape.width, @shape.width * @shape.height)
  var has_rows = had_rows and not stage.starts_afresh
  spec var done: [Offset] = if stage.starts_afresh { [] } else { _before }
  for row in stage.rows {
    from = first + row.y * width + row.z * plane
    if seams.may_cross(@shape, row) {
      @rule.fold_whole(read_round_rows(@shape, cells, first, row, rows.size), has_rows, edit rows)
      has_rows = true
    } else if @rule is :all or not cells.is_clear(from, from + 64 * rows.size) {
      spill = Spill { first, period: plane, step: row.y * width }
      @rule.fold_in(cells.words, from, spill, has_rows, edit rows)
      has_rows = true
    }

    spec done = done + [row]
  }

  proof @same_fold(cells.words, done, stage.folded, first, has_rows, rows)
  has_rows
}

// Reads `count` words from a step along x away, in rows that wrap. With no step, they'd start at
// `start`.
simd fn read_round_x(rows: [u64], start: Int, spill: Spill, count: Size) -> List<u64> {
  spec back = way_back(spill.step, spill.period, true)

  proved require -spill.period < spill.step < spill.period, spill.step != 0
  claim result.size == count
  claim every place in 0..64 * count {
    bit(result, place)
      == ((not spills(spill.first + place, spill.period, spill.step)
          and bit(rows, start + spill.step + place))
        or (not spills(spill.first + place, spill.period, back)
          and bit(rows, start + back + place)))
  }

  alias = Spill { ..spill, step: seams.other_way(spill.step, spill.period) }
  var words = List.filled(count, u64(0))
  Rule.any.fold_in(rows, start + spill.step, spill, has_begun: false, edit words)
  Rule.any.fold_in(rows, start + alias.step, alias, has_begun: true, edit words)
  words
}

// Reads `count` words from a step along y and z away, which may cross a seam. With no step, they'd
// start at `first`.
simd fn read_round_rows(
  shape: Shape,
  cells: Bitmap,
  first: Int,
  row: Offset,
  count: Size,
) -> List<u64> {
  proved require shape.spans(row)
  claim result.size == count
  claim every place in 0..64 * count {
    bit(result, place) == reads_row(shape, cells.words, first + place, row)
  }

  (width, plane) = (shape.width, shape.width * shape.height)
  var words = List.filled(count, u64(0)), has_words = false
  var ways = seams.aliases(shape, row)
  spec aliases = ways
  ways.push(row)
  for at, way in ways {
    invariant has_words or are_clear(words)
    invariant every place in 0..64 * count {
      bit(words, place) == any done in ways[..at] {
        reads_inner_row(shape, cells.words, first + place, done.y, done.z)
      }
    }

    from = first + way.y * width + way.z * plane
    if cells.is_clear(from, from + 64 * count) { continue }
    spill = Spill { first, period: plane, step: way.y * width }
    Rule.any.fold_in(cells.words, from, spill, has_words, edit words)
    has_words = true
  }

  prove every place in 0..64 * count {
    bit(words, place) == reads_row(shape, cells.words, first + place, row)
  } by {
    reads_by_ways(shape, cells.words, first + place, row, aliases)
  }

  words
}

// Folds in all of `source`, or starts the fold with it.
inline fn Rule.fold_whole(self, source: [u64], has_begun: Bool, edit words: [u64]) {
  claim every place in 0..64 * words.size {
    @is_settled_by(bit(words, place))
      == ((has_begun and @is_settled_by(bit(old words, place)))
        or @is_settled_by(bit(source, place)))
  }

  if not has_begun {
    read_bits(source, 0, edit words)
  } else if self is :all {
    join_bits(source, 0, :both, edit words)
  } else {
    join_bits(source, 0, :either, edit words)
  }
}

// Folds in the bits of `source` that start at `from`, or starts the fold with them.
inline fn Rule.fold_in(
  self,
  source: [u64],
  from: Int,
  spill: Spill,
  has_begun: Bool,
  edit words: [u64],
) {
  proved require -spill.period < spill.step < spill.period
  claim every place in 0..64 * words.size {
    @is_settled_by(bit(words, place))
      == ((has_begun and @is_settled_by(bit(old words, place)))
        or @is_settled_by(
          not spills(spill.first + place, spill.period, spill.step) and bit(source, from + place)
        ))
  }

  if not has_begun {
    read_bits(source, from, edit words)
    spill.clear(edit words)
  } else if self is :all {
    join_bits(source, from, :both, edit words)
    spill.clear(edit words)
  } else if spill.first_edge() >= 64 * words.size {
    join_bits(source, from, :either, edit words)
  } else {
    var moved = List.filled(words.size, u64(0))
    read_bits(source, from, edit moved)
    spill.clear(edit moved)
    add_bits(moved, edit words)
  }
}

inline fn add_bits(source: [u64], edit words: [u64]) {
  require source.size == words.size
  claim every place in 0..64 * words.size {
    bit(words, place) == (bit(old words, place) or bit(source, place))
  }

  for at in 0..words.size { words[at] |= source[at] }
}

// Whether the smear sets the cell at a point.
pub spec fn Smear.sets(self, cells: [u64], point: Point) -> Bool {
  match @rule {
    :any => any offset in @offsets {
      is_set(@shape, cells, home_of(@shape, stepped(point, offset)))
    }
    :all => every offset in @offsets {
      is_set(@shape, cells, home_of(@shape, stepped(point, offset)))
    }
  }
}
