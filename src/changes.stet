// Combines the bitmaps of two masks.

import ./bitmap { Bitmap }

pub type Way = union | intersection | difference

pub fn combine(left: Bitmap, right: Bitmap, way: Way) -> Bitmap {
  require left.size == right.size

  Bitmap(left.size, (first, edit words) => {
    combine_words(left.words[first / 64..], right.words[first / 64..], way, edit words)
  })
}

simd fn combine_words(left: [u64], right: [u64], way: Way, edit words: [u64]) {
  require left.size >= words.size, right.size >= words.size

  match way {
    :union => {
      for at in 0..words.size { words[at] = left[at] | right[at] }
    }
    :intersection => {
      for at in 0..words.size { words[at] = left[at] & right[at] }
    }
    :difference => {
      for at in 0..words.size { words[at] = left[at] & ~right[at] }
    }
  }
}
