// Lists the places that a pattern has, on all cores.

import masks
import parallel
import ./bitmap { Pattern, Place, piece_bits, piece_words }
import ./bits { bit }

// Lists the pattern's places in order, and then `size`, from which it has none.
pub fn list<P: Pattern>(size: Place, pattern: P) -> List<u32> {
  proved require every place in size..size + 64 { not pattern.has(place) }
  claim result.size > 0, result[result.size - 1] == size
  claim lists(result[..result.size - 1], pattern, 0, size)

  word_count = size / 64 + 1
  found = parallel.filled_by(size / piece_bits + 1, piece => {
    list_piece(pattern, piece, min(piece_words, word_count - piece * piece_words))
  })

  var bounds: List<Int> = [0]
  spec var joined: [u32] = []
  for at, part in found {
    invariant bounds.size == at + 1, bounds[0] == 0, bounds[at] == joined.size
    invariant lists(joined, pattern, 0, min(at * piece_bits, 64 * word_count))
    invariant every done in 0..at {
      0 <= bounds[done]
        and bounds[done + 1] == bounds[done] + found[done].size
        and bounds[done + 1] <= joined.size
        and every i in 0..found[done].size { found[done][i] == joined[bounds[done] + i] }
    }

    spec joined = joined + part
    bounds.push(bounds[at] + part.size)
  }

  var places = List.filled(bounds[found.size] + 1, u32(0))
  parallel.parts(edit places, bounds, (piece, edit part) => {
    invariant every i in 0..joined.size { i >= bounds[piece] or places[i] == joined[i] }

    part.copy_from(found[piece])
  })

  places[places.size - 1] = u32(size)
  places
}

fn list_piece<P: Pattern>(pattern: P, piece: Size, word_count: Size) -> List<u32> {
  require word_count <= piece_words
  claim lists(result, pattern, piece * piece_bits, piece * piece_bits + 64 * word_count)

  var marks = List.filled(word_count, u64(0))
  pattern.fill(piece * piece_bits, edit marks)
  list_set_bits(marks, piece * piece_bits)
}

simd fn list_set_bits(words: [u64], first: Place) -> List<u32> {
  claim lists_bits(result, words, first, 64 * words.size)

  var places = List.filled(words.sum(word => word.count_ones()), u32(0)), next: Size = 0
  for at, word in words {
    invariant next == words[..at].sum(each => each.count_ones()), next <= places.size

    var left = word
    spec var done = 0
    while left != 0 {
      invariant next + left.count_ones() == words[..at + 1].sum(each => each.count_ones())
      invariant 0 <= done <= 64, next <= places.size
      invariant every lane in 0..64 {
        has_bit(left, lane) == (lane >= done and has_bit(word, lane))
      }

      invariant lists_bits(places[..next], words, first, 64 * at + done)

      proof clears_one_bit(left)
      spec done = masks.first_set_bit(left) + 1
      places[next] = u32(first + 64 * at + masks.first_set_bit(left))
      left = masks.clear_first_set_bit(left)
      next += 1
    }
  }

  places
}

// Whether these are exactly the pattern's places from `start` up to `end`, in order.
pub spec fn lists<P: Pattern>(places: [u32], pattern: P, start: Int, end: Int) -> Bool {
  are_rising(places)
    and (every place in places { start <= place < end and pattern.has(place) })
    and every place in start..end { not pattern.has(place) or is_listed(places, place) }
}

// The same for the first `count` bits of some words, which start at `first`.
spec fn lists_bits(places: [u32], words: [u64], first: Int, count: Int) -> Bool {
  are_rising(places)
    and (every place in places { place < first + count and bit(words, place - first) })
    and every place in 0..count { not bit(words, place) or is_listed(places, first + place) }
}

pub spec fn are_rising(places: [u32]) -> Bool {
  every j in 0..places.size {
    every i in 0..j { places[i] < places[j] }
  }
}

pub spec fn is_listed(places: [u32], place: Int) -> Bool {
  any each in places { each == place }
}

// The first of the places up to `last` that's after a given one.
pub spec fn first_after(places: [u32], last: Int, place: Int) -> Int {
  opaque

  require 0 <= last < places.size, place < places[last]
  decreases last
  claim 0 <= result <= last, place < places[result], result == 0 or places[result - 1] <= place

  if last > 0 and place < places[last - 1] { first_after(places, last - 1, place) } else { last }
}

pub proof fn clears_one_bit(word: u64) {
  claim word == 0 or masks.clear_first_set_bit(word).count_ones() == word.count_ones() - 1
}
