// What a list of words means as a row of bits, for claims. None of this is compiled, and it calls
// none of the code that it describes.

// Whether a bit is set. None is set outside the words.
pub spec fn bit(words: [u64], place: Int) -> Bool {
  0 <= place < 64 * words.size and has_bit(words[place / 64], place % 64)
}

pub spec fn are_clear(words: [u64]) -> Bool {
  every word in words { word == 0 }
}

// The number of bits that are set before a place.
pub spec fn rank(words: [u64], place: Int) -> Int {
  opaque

  claim 0 <= result <= max(place, 0)

  if place <= 0 { 0 } else { rank(words, place - 1) + Int(bit(words, place - 1)) }
}

// The number of a word's lowest `count` bits that are set.
pub spec fn ones(word: u64, count: Int) -> Int {
  opaque

  claim 0 <= result <= max(count, 0)

  if count <= 0 { 0 } else { ones(word, count - 1) + Int(has_bit(word, count - 1)) }
}

pub proof fn rank_steps(words: [u64], place: Int) {
  claim rank(words, place + 1) == rank(words, place) + Int(bit(words, place))
}

// A stretch adds at most its length, and at least 1 if it starts with a set bit.
pub proof fn rank_rises(words: [u64], start: Int, end: Int) {
  require start <= end
  decreases end - start
  claim rank(words, start) <= rank(words, end) <= rank(words, start) + (end - start)
  claim if start < end and bit(words, start) { rank(words, start) < rank(words, end) }

  if start < end { rank_rises(words, start + 1, end) }
}

// A stretch adds nothing exactly if it's all clear, and its length exactly if it's all set.
pub proof fn rank_across(words: [u64], start: Int, end: Int) {
  require start <= end
  decreases end - start
  claim (rank(words, end) == rank(words, start))
    == every place in start..end { not bit(words, place) }
  claim (rank(words, end) == rank(words, start) + (end - start))
    == every place in start..end { bit(words, place) }

  if start < end {
    rank_rises(words, start, end - 1)
    rank_across(words, start, end - 1)
  }
}

// The set bit from `start` up to `end` that has `count` set bits before it.
pub spec fn select(words: [u64], start: Int, end: Int, count: Int) -> Int {
  opaque

  require start <= end, rank(words, start) <= count < rank(words, end)
  decreases end - start
  claim start <= result < end, bit(words, result), rank(words, result) == count

  rank_steps(words, end - 1)
  if count < rank(words, end - 1) { select(words, start, end - 1, count) } else { end - 1 }
}

pub proof fn rank_in_word(words: [u64], at: Int, count: Int) {
  require 0 <= at < words.size, 0 <= count <= 64
  decreases count
  claim rank(words, 64 * at + count) == rank(words, 64 * at) + ones(words[at], count)

  if count > 0 { rank_in_word(words, at, count - 1) }
}

// If a word has the bits from some place on, its counts are their ranks.
pub proof fn ones_are_ranks(word: u64, words: [u64], start: Int, count: Int) {
  require 0 <= count <= 64, every lane in 0..64 { has_bit(word, lane) == bit(words, start + lane) }
  decreases count
  claim rank(words, start + count) == rank(words, start) + ones(word, count)

  if count > 0 { ones_are_ranks(word, words, start, count - 1) }
}

pub proof fn ones_rise(word: u64, start: Int, end: Int) {
  require 0 <= start <= end <= 64
  claim ones(word, start) + Int(start < end and has_bit(word, start)) <= ones(word, end)
}

pub proof fn ones_across(word: u64, start: Int, end: Int) {
  require 0 <= start <= end <= 64
  claim if every lane in start..end { not has_bit(word, lane) } {
    ones(word, end) == ones(word, start)
  }

  claim if every lane in start..end { has_bit(word, lane) } {
    ones(word, end) == ones(word, start) + (end - start)
  }
}

pub proof fn ones_of_word(word: u64) { claim word.count_ones() == ones(word, 64) }

pub proof fn ones_of_low_bits(word: u64, count: Int) {
  require 0 <= count < 64
  decreases count
  claim (word & u64((1 << count) - 1)).count_ones() == ones(word, count)

  if count > 0 {
    ones_of_low_bits(word, count - 1)
    one_more_low_bit(word, count - 1)
  }
}

proof fn one_more_low_bit(word: u64, count: Int) {
  require 0 <= count < 63
  claim (word & u64((1 << (count + 1)) - 1)).count_ones()
    == (word & u64((1 << count) - 1)).count_ones() + Int(has_bit(word, count))
}

// Shifting a bit to the top drops all that are above it.
pub proof fn ones_through(word: u64, last: Int) {
  require 0 <= last < 64
  claim (word <<% (63 - last)).count_ones() == ones(word, last + 1)

  ones_of_low_bits(word, last)
  prove (word <<% (63 - last)).count_ones()
    == (word & u64((1 << last) - 1)).count_ones() + Int(has_bit(word, last))
}

pub proof fn words_are_equal(a: u64, b: u64) {
  require every lane in 0..64 { has_bit(a, lane) == has_bit(b, lane) }
  claim a == b by bits
}
