// Reads a bitmap's words from any place, and clears the bits that a shift spills over an edge.

import ./bitmap { clear_range }
import ./bits { bit }

// How the bits that are read go into the words.
pub type Join = replace | both | either

// Copies the bits that start at any place, with clear ones for those outside `source`.
pub inline fn read_bits(source: [u64], from: Int, edit words: [u64]) {
  claim every place in 0..64 * words.size { bit(words, place) == bit(source, from + place) }

  join_bits(source, from, :replace, edit words)
}

pub inline fn join_bits(source: [u64], from: Int, join: Join, edit words: [u64]) {
  claim every place in 0..64 * words.size {
    bit(words, place) == join.gives(bit(old words, place), bit(source, from + place))
  } by {
    reads_word(source, from, place / 64, place % 64)
  }

  join_words(source, from >> 6, from & 63, join, edit words)
}

inline fn join_words(source: [u64], skip: Int, shift: Shift, join: Join, edit words: [u64]) {
  claim every at in 0..words.size {
    words[at] == join.of((old words)[at], shifted(source, skip + at, shift))
  }

  // The words from `low` up to `high` are made from two that are both in the source.
  low = (-skip).clamp(0, words.size)
  high = (source.size - 1 - skip).clamp(low, words.size)
  for at in 0..low {
    words[at] = join.of(words[at], word_at_edge(source, skip + at, shift))
  }

  if low < high {
    edit inner = words[low..high]
    pairs = source[skip + low..][..inner.size + 1]
    for at in 0..inner.size {
      inner[at] = join.of(inner[at], funnel(pairs[at], pairs[at + 1], shift))
    }
  }

  for at in high..words.size {
    words[at] = join.of(words[at], word_at_edge(source, skip + at, shift))
  }
}

inline fn Join.of(self, word: u64, bits: u64) -> u64 {
  match self {
    :replace => bits
    :both => word & bits
    :either => word | bits
  }
}

fn word_at_edge(source: [u64], at: Int, shift: Shift) -> u64 {
  funnel(source.get(at) else 0, source.get(at + 1) else 0, shift)
}

type Shift = Int where 0 <= it < 64

inline fn funnel(low: u64, high: u64, shift: Shift) -> u64 {
  low >> shift | (high <<% 1) <<% (63 - shift)
}

// The bits from which a step would leave their row or their plane, and spill into another. `period`
// is the size of one, and `first` is where some words start in the box.
pub data Spill { first: Int, period: Size, step: Int } where period > 0

// Where the first stretch of them starts that reaches into the words.
pub inline fn Spill.first_edge(self) -> Int {
  proved require -@period < @step < @period
  claim every place in 0..min(result, 1 << 62) { not spills(@first + place, @period, @step) }
  claim if @step == 0 { result >= 1 << 62 } else { is_spill_edge(@first + result, @period, @step) }

  if @step == 0 { return Int.max_value() }
  edge = -@first.floor_mod(@period) - max(@step, 0)

  if edge + @step.abs() > 0 { edge } else { edge + @period }
}

pub inline fn Spill.clear(self, edit words: [u64]) {
  proved require -@period < @step < @period
  claim every place in 0..64 * words.size {
    bit(words, place) == (bit(old words, place) and not spills(@first + place, @period, @step))
  }

  end = 64 * words.size
  var edge = @first_edge()
  while edge < end {
    invariant every place in 0..end {
      bit(words, place)
        == (bit(old words, place) and not (place < edge and spills(@first + place, @period, @step)))
    }

    proof spills_after_edge(@first + edge, @period, @step)
    clear_range(edit words, max(edge, 0), min(edge + @step.abs(), end))
    edge += @period
  }
}

pub spec fn Join.gives(self, kept: Bool, read: Bool) -> Bool {
  match self {
    :replace => read
    :both => kept and read
    :either => kept or read
  }
}

// Whether a step from a place leaves its row or its plane.
pub spec fn spills(place: Int, period: Int, step: Int) -> Bool {
  opaque

  period > 0 and not 0 <= place.floor_mod(period) + step < period
}

// Whether a stretch of such places starts here.
pub spec fn is_spill_edge(place: Int, period: Int, step: Int) -> Bool {
  opaque

  period > 0 and (place + max(step, 0)).floor_mod(period) == 0
}

spec fn shifted(source: [u64], at: Int, shift: Shift) -> u64 {
  funnel(source.get(at) else 0, source.get(at + 1) else 0, shift)
}

proof fn reads_word(source: [u64], from: Int, at: Int, lane: Int) {
  require 0 <= lane < 64
  claim has_bit(shifted(source, (from >> 6) + at, from & 63), lane)
    == bit(source, from + 64 * at + lane)

  skip = (from >> 6) + at
  funnel_has_bits(source.get(skip) else 0, source.get(skip + 1) else 0, from & 63, lane)
}

proof fn funnel_has_bits(low: u64, high: u64, shift: Shift, lane: Int) {
  require 0 <= lane < 64
  claim has_bit(funnel(low, high, shift), lane)
    == (has_bit(low, lane + shift) or has_bit(high, lane + shift - 64))
}

// What's left over after some whole periods decides whether a step spills.
pub proof fn spills_by_remainder(count: Int, remainder: Int, period: Int, step: Int) {
  require 0 <= remainder < period
  claim spills(count * period + remainder, period, step) == not 0 <= remainder + step < period
}

proof fn spills_after_edge(edge: Int, period: Int, step: Int) {
  require is_spill_edge(edge, period, step), -period < step < period
  claim is_spill_edge(edge + period, period, step)
  claim every place in edge..edge + period {
    spills(place, period, step) == (place < edge + max(step, -step))
  }
}
