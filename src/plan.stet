// Carries value arrays from one layout to another.

import ./blocks { Block }
import ./sizes { WrongSize, check_size }

// Says where the surviving cells' values go when a mask changes. One plan serves every array that
// shares the old layout.
pub type Plan {
  pub readonly old_size: Size,
  pub readonly new_size: Size,

  // They're in order in both layouts, and no two of them are adjacent in both.
  pub readonly copies: List<Block>,
}

Plan is Equal

pub fn new(old_size: Size, new_size: Size, take copies: List<Block>) -> Plan {
  Plan { old_size, new_size, copies }
}

// Returns an array for the new layout, in which each surviving cell has its old value, and each new
// cell has `fresh`.
pub fn Plan.carry<T: Copy>(self, values: [T], fresh: T) -> List<T> fails WrongSize {
  check_size(values.size, @old_size)
  var carried = List<T>()
  carried.reserve_exact(@new_size)
  for block in @copies {
    carried.grow_to(block.to, fresh)
    carried.extend(values[block.from..block.from + block.size])
  }

  carried.grow_to(@new_size, fresh)
  carried
}

// Copies the surviving cells' values into an array that already fits the new layout, and leaves the
// new cells' values as they are.
pub fn Plan.carry_into<T: Plain>(self, values: [T], edit carried: [T]) fails WrongSize {
  check_size(values.size, @old_size)
  check_size(carried.size, @new_size)
  for block in @copies {
    carried[block.to..block.to + block.size].copy_from(values[block.from..block.from + block.size])
  }
}
