// A row of bits that can say, in constant time, how many are set before any one of them.
//
// Bit i is bit i % 64 of word i / 64. Words are made a piece at a time, on all cores.

import masks
import parallel
import ./bits {
  are_clear, bit, ones_of_low_bits, ones_of_word, ones_through, rank, rank_across, rank_in_word,
  words_are_equal,
}

// A piece fits in a core's first cache, and a count of the bits before one of its words in a u16.
pub const piece_words = 1024
pub const piece_bits = 64 * piece_words

pub const all_set: u64 = 0xffff_ffff_ffff_ffff

// The number of bits in a bitmap, or a place in one.
pub type Place = Int where 0 <= it <= 0xffff_ffff

pub type Bitmap {
  pub readonly size: Place,
  pub readonly words: List<u64>,  // There's always at least one spare bit, and those are clear.
  before_word: List<u16>,         // The bits that are set before a word, within its piece.
  before_piece: List<u32>,        // The bits that are set before a piece, and then all of them.
}
  where words.size == size / 64 + 1,
    before_word.size == words.size,
    before_piece.size == size / piece_bits + 2
  claim every place in @size..64 * @words.size { not bit(@words, place) }
  claim are_ranks(@words, @before_word, @before_piece), start_at_zero(@before_word)
  claim @before_piece[@before_piece.size - 1] == rank(@words, @size)

Bitmap is Equal

// A rule for which bits are set, and a way to work them out that's proved to follow it.
pub trait Pattern {
  spec has(self, place: Int) -> Bool

  // Works out the words of the piece that starts at `first`.
  pure fill(self, first: Place, edit words: [u64])
    proved require first % piece_bits == 0, words.size <= piece_words, are_clear(words)
    claim every place in 0..64 * words.size { bit(words, place) == @has(first + place) }
}

// Any bits that the pattern has from `size` on are left clear.
pub fn Bitmap.new<P: Pattern>(size: Place, pattern: P) -> Bitmap {
  claim result.size == size
  claim every place in 0..size { bit(result.words, place) == pattern.has(place) }

  var words = List.filled(size / 64 + 1, u64(0))
  var before_word = List.filled(words.size, u16(0))
  parallel.each_index(size / piece_bits + 1, piece => {
    invariant every place in 0..min(piece * piece_bits, 64 * words.size) {
      bit(words, place) == pattern.has(place)
    }

    invariant every at in piece * piece_words..words.size { words[at] == 0 }

    edit part = words.chunk_up_to(piece, piece_words)
    pattern.fill(piece * piece_bits, edit part)
    count_piece(part, edit before_word.chunk_up_to(piece, piece_words))
  })

  Bitmap.counted(size, words, before_word)
}

// Clears the spare bits, and adds up the counts of the pieces.
fn Bitmap.counted(size: Place, take words: List<u64>, take before_word: List<u16>) -> Bitmap {
  require words.size == size / 64 + 1, before_word.size == words.size
  proved require every at in 0..words.size { is_counted(words, before_word, at) }
  claim result.size == size
  claim every place in 0..size { bit(result.words, place) == bit(old words, place) }

  // No count within a piece includes its last word.
  spec filled = words[size / 64]
  words[size / 64] &= bits_below(size)

  // The bits below `size` are as they were.
  proof keeps_low_bits(filled, size)

  var before_piece: List<u32> = [0]
  for piece in 0..size / piece_bits + 1 {
    invariant before_piece.size == piece + 1
    invariant every done in 0..piece + 1 {
      before_piece[done] == rank(words, 64 * min(done * piece_words, words.size))
    }

    last = min((piece + 1) * piece_words, words.size) - 1
    proof {
      counts_are_ranks(words, before_word, last)
      rank_in_word(words, last, 64)
      ones_of_word(words[last])
    }

    before_piece.push(u32(Int(before_piece[piece]) + before_word[last] + words[last].count_ones()))
  }

  prove every at in 0..words.size {
    before_piece[at / piece_words] + before_word[at] == rank(words, 64 * at)
  } by {
    counts_are_ranks(words, before_word, at)
  }

  Bitmap { size, words, before_word, before_piece }
}

fn count_piece(words: [u64], edit before_word: [u16]) {
  require before_word.size == words.size, words.size <= piece_words
  claim every at in 0..words.size { is_counted(words, before_word, at) }

  var count = 0
  for at, word in words {
    invariant every done in 0..at { is_counted(words, before_word, done) }

    before_word[at] = u16(count)
    count += word.count_ones()
  }
}

// The bits of a place's word that come before it.
pub fn bits_below(place: Size) -> u64 { (u64(1) << (place % 64)) - 1 }

pub fn Bitmap.has(self, place: Place) -> Bool {
  require place <= @size
  claim result == bit(@words, place)

  (@words[place / 64] >> (place % 64)) & 1 == 1
}

// Counts the bits that are set before a place, which may be the bitmap's size.
pub inline fn Bitmap.count_before(self, place: Place) -> Size {
  require place <= @size
  claim never panics
  claim result == rank(@words, place)

  proof {
    rank_in_word(@words, place / 64, place % 64)
    ones_of_low_bits(@words[place / 64], place % 64)
  }

  Int(@before_piece[place / piece_bits])
    + @before_word[place / 64]
    + (@words[place / 64] & bits_below(place)).count_ones()
}

// Counts the bits that are set before a place or at it.
pub inline fn Bitmap.count_through(self, place: Place) -> Size {
  require place <= @size
  claim never panics
  claim result == rank(@words, place + 1)

  proof {
    rank_in_word(@words, place / 64, place % 64 + 1)
    ones_through(@words[place / 64], place % 64)
  }

  Int(@before_piece[place / piece_bits])
    + @before_word[place / 64]
    + (@words[place / 64] <<% (63 - place % 64)).count_ones()
}

pub fn Bitmap.count(self) -> Size {
  claim result == rank(@words, @size)

  @before_piece[@before_piece.size - 1]
}

// Whether no bit is set from `start` up to `end`, either of which may be outside the bitmap.
pub fn Bitmap.is_clear(self, start: Int, end: Int) -> Bool {
  claim if result {
    every place in start..end { not bit(@words, place) }
  }

  proof if start <= end {
    rank_across(@words, start.clamp(0, @size), end.clamp(0, @size))
  }

  @count_before(start.clamp(0, @size)) == @count_before(end.clamp(0, @size))
}

// Makes a bitmap with a bit for each Bool.
pub fn Bitmap.from_bools(bools: [Bool]) -> Bitmap {
  claim result.size == bools.size
  claim every place, is_set in bools { bit(result.words, place) == is_set }

  Bitmap(bools.size, Bools { bools })
}

type Bools { bools: [Bool] }

Bools is Pattern {
  spec fn has(self, place: Int) -> Bool { 0 <= place < @bools.size and @bools[place] }

  fn fill(self, first: Place, edit words: [u64]) { pack_bools(@bools[first..], edit words) }
}

// Sets a bit for each true Bool that the words have room for.
pub simd fn pack_bools(bools: [Bool], edit words: [u64]) {
  proved require are_clear(words)
  claim every place in 0..64 * words.size {
    bit(words, place) == (place < bools.size and bools[place])
  }

  claim every at in bools.size.ceil_div(64)..words.size { words[at] == 0 }

  whole_words = min(words.size, bools.size / 64)
  for at in 0..whole_words {
    invariant every place in 0..64 * at { bit(words, place) == bools[place] }

    group = bools[64 * at..64 * at + 64]
    words[at] = masks.bitmask_x64(lane => group[lane])
  }

  if whole_words < words.size { words[whole_words] = pack_few(bools[64 * whole_words..]) }
}

inline fn pack_few(bools: [Bool]) -> u64 {
  require bools.size < 64
  claim every lane in 0..64 { has_bit(result, lane) == (lane < bools.size and bools[lane]) }
  claim if bools.is_empty() { result == 0 }

  var word = u64(0)
  for lane, is_set in bools { word |= u64(is_set) << lane }

  word
}

pub inline fn set_bit(edit words: [u64], place: Size) {
  claim every other in 0..64 * words.size {
    bit(words, other) == (bit(old words, other) or other == place)
  }

  words[place / 64] = changed(words[place / 64], u64(1) << (place % 64), is_set: true)
}

// Sets the bits from `start` up to `end`.
pub inline fn set_range(edit words: [u64], start: Size, end: Size) {
  claim every place in 0..64 * words.size {
    bit(words, place) == (bit(old words, place) or start <= place < end)
  }

  change_range(edit words, start, end, is_set: true)
}

pub inline fn clear_range(edit words: [u64], start: Size, end: Size) {
  claim every place in 0..64 * words.size {
    bit(words, place) == (bit(old words, place) and not start <= place < end)
  }

  change_range(edit words, start, end, is_set: false)
}

inline fn change_range(edit words: [u64], start: Size, end: Size, is_set: Bool) {
  require start < end
  claim every place in 0..64 * words.size {
    bit(words, place) == if start <= place < end { is_set } else { bit(old words, place) }
  }

  (first, last) = (start / 64, (end - 1) / 64)
  (head, tail) = (~bits_below(start), all_set >> (63 - (end - 1) % 64))
  if first == last {
    words[first] = changed(words[first], head & tail, is_set)
  } else {
    words[first] = changed(words[first], head, is_set)
    words[first + 1..last].fill(if is_set { all_set } else { 0 })
    words[last] = changed(words[last], tail, is_set)
  }
}

inline fn changed(word: u64, lanes: u64, is_set: Bool) -> u64 {
  claim every lane in 0..64 {
    has_bit(result, lane) == if has_bit(lanes, lane) { is_set } else { has_bit(word, lane) }
  }

  if is_set { word | lanes } else { word & ~lanes }
}

pub proof fn rank_is_clamped(cells: Bitmap, place: Int) {
  claim rank(cells.words, place) == rank(cells.words, max(0, min(place, cells.size)))
}

pub proof fn rank_is_at_most_count(cells: Bitmap, place: Int) {
  claim rank(cells.words, place) <= rank(cells.words, cells.size)
}

// Whether a word's count follows from that of the one before it in its piece.
spec fn is_counted(words: [u64], before_word: [u16], at: Size) -> Bool {
  before_word[at]
    == if at % piece_words == 0 { 0 } else { before_word[at - 1] + words[at - 1].count_ones() }
}

// Whether each word's two counts add up to the number of bits that are set before it.
spec fn are_ranks(words: [u64], before_word: [u16], before_piece: [u32]) -> Bool {
  opaque

  before_word.size == words.size and every at in 0..words.size {
    at / piece_words < before_piece.size
      and before_piece[at / piece_words] + before_word[at] == rank(words, 64 * at)
  }
}

// Whether the count starts afresh in each piece.
spec fn start_at_zero(before_word: [u16]) -> Bool {
  opaque

  every at in 0..before_word.size { at % piece_words != 0 or before_word[at] == 0 }
}

// The bits decide all else about a bitmap.
pub proof fn bitmaps_are_equal(a: Bitmap, b: Bitmap) {
  require a.size == b.size, every place in 0..a.size { bit(a.words, place) == bit(b.words, place) }
  claim a == b

  prove every at in 0..a.words.size { a.words[at] == b.words[at] } by {
    words_are_equal(a.words[at], b.words[at])
  }

  prove every piece in 0..a.before_piece.size {
    a.before_piece[piece] == b.before_piece[piece]
  } by {
    if piece < a.before_piece.size - 1 {
      prove a.before_word[piece * piece_words] == 0, b.before_word[piece * piece_words] == 0
    }
  }
}

proof fn counts_are_ranks(words: [u64], before_word: [u16], at: Size) {
  require before_word.size == words.size, at < words.size
  require every each in 0..words.size { is_counted(words, before_word, each) }
  decreases at
  claim before_word[at] == rank(words, 64 * at) - rank(words, at / piece_words * piece_bits)

  if at % piece_words != 0 {
    counts_are_ranks(words, before_word, at - 1)
    rank_in_word(words, at - 1, 64)
    ones_of_word(words[at - 1])
  }
}

proof fn keeps_low_bits(word: u64, place: Size) {
  claim every lane in 0..64 {
    has_bit(word & bits_below(place), lane) == (has_bit(word, lane) and lane < place % 64)
  }
}
