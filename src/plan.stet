// Carries value arrays from one layout to another.

import ./bitmap { Bitmap }
import ./blocks { Block }
import ./changes
import ./copying
import ./meaning { are_joined, stay_below }
import ./sizes { WrongSize, check_size }

// Says where the surviving cells' values go when a mask changes. One plan serves every array that
// shares the old layout.
pub type Plan {
  pub readonly old_size: Size,
  pub readonly new_size: Size,

  // They're in order in both layouts, and no two of them are adjacent in both.
  pub readonly copies: List<Block>,
}
  tested claim are_joined(@copies), stay_below(@copies, @old_size, @new_size)

Plan is Equal

pub fn new(old_size: Size, new_size: Size, take copies: List<Block>) -> Plan {
  proved require are_joined(copies), stay_below(copies, old_size, new_size)

  Plan { old_size, new_size, copies }
}

// Plans the move between the bitmaps of two masks of one box.
pub fn between(before: Bitmap, after: Bitmap) -> Plan {
  require before.size == after.size

  Plan { old_size: before.count(), new_size: after.count(), copies: changes.copies(before, after) }
}

// Returns an array for the new layout, in which each surviving cell has its old value, and each new
// cell has `fresh`.
pub fn Plan.carry<T: Copy>(self, values: [T], fresh: T) -> List<T> fails WrongSize {
  claim fails == (values.size != @old_size)
  tested claim if succeeds {
    result.size == @new_size and has_copies(result, @copies, values)
  }

  tested claim if succeeds {
    every to in 0..@new_size { is_written(@copies, to) or identical(result[to], fresh) }
  }

  check_size(values.size, @old_size)

  // `fresh` is usually zero, and a large list of zeros costs nothing until it's written.
  var carried = List.filled(@new_size, fresh)
  copying.copy_blocks(@copies, block => block, values, edit carried)
  carried
}

// Copies the surviving cells' values into an array that already fits the new layout, and leaves the
// new cells' values as they are.
pub fn Plan.carry_into<T: Plain>(self, values: [T], edit carried: [T]) fails WrongSize {
  claim fails == (values.size != @old_size or carried.size != @new_size)
  tested claim if succeeds { has_copies(carried, @copies, values) }
  claim if fails { identical(carried, old carried) }
  tested claim every to in 0..carried.size {
    (succeeds and is_written(@copies, to)) or identical(carried[to], (old carried)[to])
  }

  check_size(values.size, @old_size)
  check_size(carried.size, @new_size)
  copying.copy_blocks(@copies, block => block, values, edit carried)
}

pub spec fn has_copies<T: Exact>(carried: [T], copies: [Block], values: [T]) -> Bool {
  every block in copies {
    block.to + block.size <= carried.size
      and block.from + block.size <= values.size
      and every to in block.to..block.to + block.size {
        identical(carried[to], values[to - block.to + block.from])
      }
  }
}

pub spec fn is_written(copies: [Block], to: Int) -> Bool {
  any block in copies { block.to <= to < block.to + block.size }
}
