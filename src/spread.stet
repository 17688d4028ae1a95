// Makes lists on all cores, unless they're too short to be worth waking one.

import parallel

const longest_on_one_core = 4096

pub inline fn filled_by<T>(size: Size, item_at: pure fn(Int) -> T) -> List<T> {
  if size <= longest_on_one_core { return List.filled_by(size, item_at) }
  parallel.filled_by(size, item_at)
}
