// Combines the bitmaps of two masks.

import ./bitmap { Bitmap, Pattern, Place }
import ./bits { bit }
import ./geometry { Shape }
import ./indexing { is_set, volume }
import ./meaning { Point }

pub type Operation = union | intersection | difference

// Whether a cell is in the combination, given whether it's in each mask.
pub spec fn Operation.keeps(self, left: Bool, right: Bool) -> Bool {
  match self {
    :union => left or right
    :intersection => left and right
    :difference => left and not right
  }
}

pub fn combine(shape: Shape, left: Bitmap, right: Bitmap, operation: Operation) -> Bitmap {
  proved require left.size == volume(shape), right.size == volume(shape)
  claim result.size == volume(shape)
  claim every point: Point {
    is_set(shape, result.words, point)
      == operation.keeps(is_set(shape, left.words, point), is_set(shape, right.words, point))
  }

  Bitmap(shape.cell_count(), Combined { left: left.words, right: right.words, operation })
}

type Combined { left: [u64], right: [u64], operation: Operation }

Combined is Pattern {
  spec fn has(self, place: Int) -> Bool { @operation.keeps(bit(@left, place), bit(@right, place)) }

  fn fill(self, first: Place, edit words: [u64]) {
    combine_words(@left[first / 64..], @right[first / 64..], @operation, edit words)
  }
}

simd fn combine_words(left: [u64], right: [u64], operation: Operation, edit words: [u64]) {
  require left.size >= words.size, right.size >= words.size
  claim every place in 0..64 * words.size {
    bit(words, place) == operation.keeps(bit(left, place), bit(right, place))
  }

  match operation {
    :union => {
      for at in 0..words.size { words[at] = left[at] | right[at] }
    }
    :intersection => {
      for at in 0..words.size { words[at] = left[at] & right[at] }
    }
    :difference => {
      for at in 0..words.size { words[at] = left[at] & ~right[at] }
    }
  }
}
