// Carries value arrays from one layout to another.

import ./bitmap { Bitmap }
import ./bits { rank }
import ./blocks { Block, is_match }
import ./copying { StoredCopies, has_copies, is_written }
import ./edges { Shared, shared_blocks }
import ./geometry { Offset, Shape }
import ./indexing { cell_at, cell_leads_back, mirrors, places_by_rank, volume }
import ./meaning { Point, are_joined, in_run, pairs, places, point_of, stay_below }
import ./runs { Run }
import ./sizes { WrongSize, check_size }

// Says where the surviving cells' values go when a mask changes. One plan serves every array that
// shares the old layout.
pub type Plan {
  pub readonly old_size: Size,
  pub readonly new_size: Size,

  // They're in order in both layouts, and no two of them are adjacent in both.
  pub readonly copies: List<Block>,
}
  claim are_joined(@copies), stay_below(@copies, @old_size, @new_size)

Plan is Equal

pub fn new(old_size: Size, new_size: Size, take copies: List<Block>) -> Plan {
  proved require are_joined(copies), stay_below(copies, old_size, new_size)

  Plan { old_size, new_size, copies }
}

// Plans the move between the bitmaps of two masks of one box.
pub fn between(before: Bitmap, after: Bitmap) -> Plan {
  require before.size == after.size
  claim result.old_size == rank(before.words, before.size)
  claim result.new_size == rank(after.words, after.size)
  claim moves_bits(result.copies, before.words, after.words, before.size)

  new(before.count(), after.count(), shared_blocks(before, after, after, step: 0))
}

// Whether the copies pair the two ranks of each bit that's set in both lists of words.
pub spec fn moves_bits(copies: [Block], olds: [u64], news: [u64], size: Int) -> Bool {
  opaque

  Shared { olds, news, targets: news, step: 0 }.is_paired_by(copies, size)
}

// Copies that do that pair the two positions of each cell that's in both layouts.
pub proof fn bits_move_cells(
  copies: [Block],
  shape: Shape,
  olds: [u64],
  before: [Run],
  old_size: Int,
  news: [u64],
  after: [Run],
  new_size: Int,
) {
  require mirrors(shape, olds, before, old_size), mirrors(shape, news, after, new_size)
  require moves_bits(copies, olds, news, volume(shape))
  claim every from: Size {
    every to: Size {
      pairs(copies, from, to) == is_match(before, after, Offset {}, from, to)
    }
  } by {
    shared = Shared { olds, news, targets: news, step: 0 }
    prove every place in 0..volume(shape) {
      not shared.leads(place, from, to) or is_match(before, after, Offset {}, from, to)
    } by {
      point = point_of(cell_at(shape, place))
      cell_leads_back(shape, place)
      places_by_rank(shape, olds, before, old_size, point)
      places_by_rank(shape, news, after, new_size, point)
    }

    prove every run in before {
      point = Point { x: run.x + (from - run.position), y: run.y, z: run.z }
      if in_run(run, point) and places(after, point, to) {
        any place in 0..volume(shape) { shared.leads(place, from, to) }
      }
    } by {
      point = Point { x: run.x + (from - run.position), y: run.y, z: run.z }
      places_by_rank(shape, olds, before, old_size, point)
      places_by_rank(shape, news, after, new_size, point)
    }
  }
}

// Returns an array for the new layout, in which each surviving cell has its old value, and each new
// cell has `fresh`.
pub fn Plan.carry<T: Copy>(self, values: [T], fresh: T) -> List<T> fails WrongSize {
  claim never panics
  claim fails == (values.size != @old_size)
  claim if succeeds {
    result.size == @new_size and has_copies(result, @copies, values)
  }

  claim if succeeds {
    every to in 0..@new_size { is_written(@copies, to) or identical(result[to], fresh) }
  }

  check_size(values.size, @old_size)
  copying.gather(StoredCopies { list: @copies }, values, @new_size, fresh)
}

// Copies the surviving cells' values into an array that already fits the new layout, and leaves the
// new cells' values as they are.
pub fn Plan.carry_into<T: Copy>(self, values: [T], edit carried: [T]) fails WrongSize {
  from values
  claim never panics
  claim fails == (values.size != @old_size or carried.size != @new_size)
  claim if succeeds { has_copies(carried, @copies, values) }
  claim if fails { identical(carried, old carried) }
  claim every to in 0..carried.size {
    (succeeds and is_written(@copies, to)) or identical(carried[to], (old carried)[to])
  }

  check_size(values.size, @old_size)
  check_size(carried.size, @new_size)
  copying.copy_blocks(StoredCopies { list: @copies }, values, edit carried)
}
