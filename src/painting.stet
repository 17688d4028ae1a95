// Makes a mask's bitmap, from a test of each cell or from its runs.

import ./bitmap { Bitmap, Pattern, Place, pack_bools, piece_bits, set_range }
import ./bits { bit }
import ./geometry { Cell, Shape }
import ./indexing {
  cell_at, covers_index, has_cells, index_leads_back, index_of, is_set, start_of, starts_rise,
  volume,
}
import ./meaning { Point, are_inside, are_ordered, index_in, point_of }
import ./runs { Run }

// The number of answers that `scan` packs at a time.
const batch = 1024

// Asks about each cell of the box once, in reading order.
pub fn scan<E>(shape: Shape, is_active: fn(Cell) -> Bool fails E) -> Bitmap fails E {
  claim if succeeds { result.size == volume(shape) }
  claim if succeeds {
    every cell: Cell { not shape.has(cell) or is_active(cell) succeeds }
  }

  claim if succeeds {
    every cell: Cell {
      is_set(shape, result.words, point_of(cell)) == (shape.has(cell) and is_active(cell))
    }
  }

  var packed = List.filled(shape.cell_count() / 64 + 1, u64(0)), packed_words: Size = 0
  var answers = [false; batch], answered: Size = 0
  spec var all: [Bool] = []
  for z in 0..shape.depth {
    invariant answered < batch, holds(packed, packed_words, answers[..answered], all)
    invariant all.size == index_in(shape, 0, 0, z)
    invariant every index in 0..all.size {
      is_active(cell_at(shape, index)) returns answer and answer == all[index]
    }

    for y in 0..shape.height {
      invariant answered < batch, holds(packed, packed_words, answers[..answered], all)
      invariant all.size == index_in(shape, 0, y, z)
      invariant every index in 0..all.size {
        is_active(cell_at(shape, index)) returns answer and answer == all[index]
      }

      var x: Size = 0
      while x < shape.width {
        invariant answered < batch, holds(packed, packed_words, answers[..answered], all)
        invariant x <= shape.width, all.size == index_in(shape, x, y, z)
        invariant every index in 0..all.size {
          is_active(cell_at(shape, index)) returns answer and answer == all[index]
        }

        edit next = answers[answered..min(answered + shape.width - x, batch)]
        for along in 0..next.size {
          invariant every index in all.size..all.size + along {
            is_active(cell_at(shape, index)) returns answer and answer == next[index - all.size]
          }

          proof index_leads_back(shape, Point { x: x + along, y, z })
          prove cell_at(shape, all.size + along) == Cell { x: x + along, y, z }
          next[along] = is_active(Cell { x: x + along, y, z })
        }

        spec all = all + next
        (x, answered) = (x + next.size, answered + next.size)
        if answered == batch {
          pack_batch(answers, packed_words, edit packed, proof_only(all))
          (packed_words, answered) = (packed_words + batch / 64, 0)
        }
      }
    }
  }

  pack_batch(answers[..answered], packed_words, edit packed, proof_only(all))
  prove all.size == volume(shape)
  prove every cell: Cell {
    if shape.has(cell) {
      is_active(cell) returns answer and answer == is_set(shape, packed, point_of(cell))
    }
  } by {
    index_leads_back(shape, point_of(cell))
    prove if shape.has(cell) { cell_at(shape, index_of(shape, point_of(cell))) == cell }
  }

  Bitmap(shape.cell_count(), Packed { packed })
}

// Packs some answers after the words that are done.
inline fn pack_batch(answers: [Bool], done: Size, edit packed: [u64], _all: ProofOnly<List<Bool>>) {
  proved require holds(packed, done, answers, _all)
  claim every place in 0..min(_all.size, 64 * packed.size) { bit(packed, place) == _all[place] }
  claim every at in _all.size.ceil_div(64)..packed.size { packed[at] == 0 }

  pack_bools(answers, edit packed[done..])
}

// Whether the words that are done, and then the answers that wait, are all the answers so far.
spec fn holds(packed: [u64], done: Int, waiting: [Bool], all: [Bool]) -> Bool {
  0 <= done
    and all.size == 64 * done + waiting.size
    and (every place in 0..min(64 * done, 64 * packed.size) { bit(packed, place) == all[place] })
    and (every at in done..packed.size { packed[at] == 0 })
    and every at, answer in waiting { answer == all[64 * done + at] }
}

type Packed { packed: [u64] }

Packed is Pattern {
  spec fn has(self, place: Int) -> Bool { bit(@packed, place) }

  fn fill(self, first: Place, edit words: [u64]) {
    words.copy_from(@packed[first / 64..][..words.size])
  }
}

// Makes the bitmap of some runs.
pub fn paint(shape: Shape, active: [Run]) -> Bitmap {
  proved require are_ordered(active), are_inside(active, shape)
  claim result.size == volume(shape)
  claim has_cells(shape, result.words, active)

  Bitmap(shape.cell_count(), Painted { shape, active })
}

type Painted { shape: Shape, active: [Run] }
  claim are_ordered(@active), are_inside(@active, @shape)

Painted is Pattern {
  spec fn has(self, place: Int) -> Bool { covers_index(@shape, @active, place) }

  fn fill(self, first: Place, edit words: [u64]) {
    proof starts_rise(@shape, @active)
    done = @active.partition_point(run => @shape.index(run.cell(0)) + run.size <= first)
    prove every i in 0..@active.size {
      (i < done) == (start_of(@shape, @active[i]) + @active[i].size <= first)
    }

    for at in done..@active.size {
      invariant every place in 0..64 * words.size {
        bit(words, place) == covers_index(@shape, @active[..at], first + place)
      }

      start = @shape.index(@active[at].cell(0)) - first
      if start >= piece_bits { break }
      set_range(edit words, max(start, 0), min(start + @active[at].size, piece_bits))
    }
  }
}
