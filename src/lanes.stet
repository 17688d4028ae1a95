// Writes the neighbors of a word's 64 cells, in vector lanes.

import masks
import ./bitmap { all_set }
import ./bits { ones, ones_across, ones_of_low_bits, ones_of_word, ones_rise }
import ./marks { clears_one_bit }
import ./neighbors { no_neighbor }

// For each of 64 cells: whether it's active, whether it has a link, and whether its step lands on
// an active cell. `target` counts the active cells before the one that the first step lands on.
pub data Word { active: u64, linked: u64, reached: u64, target: u32 }

// Writes the neighbors of a word's active cells at the start of `targets`, and anything after them.
// Sums are made for all lanes, and wrap only in those that have no link and don't use them.
pub inline fn Word.fill(self, edit targets: [u32]) {
  require targets.size == 64
  proved require @is_valid()
  claim @is_written(targets, 64)

  starts = @linked & ~(@linked <<% 1)
  if @linked == all_set {
    for lane in 0..64 { targets[lane] = @target +% u32(lane) }
  } else if starts.count_ones() <= 2 {
    @fill_two_stretches(starts, edit targets)
  } else {
    @fill_by_bytes(edit targets)
  }
}

// A stretch of linked cells has the lanes from `low` up to `high`, and each adds `base` to its own.
type Stretch { low: i32, high: i32, base: u32 }

inline fn Word.fill_two_stretches(self, starts: u64, edit targets: [u32]) {
  require targets.size == 64
  proved require @is_valid(), starts == @linked & ~(@linked <<% 1), starts.count_ones() <= 2
  claim @is_written(targets, 64)

  // Adding the first stretch's lowest bit carries through that stretch, and clears it.
  later = @linked & (@linked +% (starts ^ masks.clear_first_set_bit(starts)))
  proof splits_in_two(@linked, starts, later)
  (a, b) = (@stretch(@linked ^ later), @stretch(later))
  for lane in 0..64 {
    invariant every done in 0..lane { targets[done] == either_target(a, b, done) }

    targets[lane] = either_target(a, b, lane)
  }
}

inline fn either_target(a: Stretch, b: Stretch, lane: Int) -> u32 {
  if a.low <= i32(lane) < a.high {
    a.base +% u32(lane)
  } else if b.low <= i32(lane) < b.high {
    b.base +% u32(lane)
  } else {
    no_neighbor
  }
}

inline fn Word.stretch(self, bits: u64) -> Stretch {
  proved require @is_valid(),
    is_stretch(bits),
    every lane in 0..64 { not has_bit(bits, lane) or has_bit(@linked, lane) }
  claim every lane in 0..64 {
    if has_bit(@active, lane) {
      (result.low <= ones(@active, lane) < result.high) == has_bit(bits, lane)
        and (not has_bit(bits, lane) or result.base +% u32(ones(@active, lane)) == @neighbor(lane))
    }
  } by {
    @stretch_has_lane(bits, lane)
  }

  before = ~bits & (bits -% 1)
  proof {
    ones_before_first(@active, bits)
    ones_before_first(@reached, bits)
  }

  low = (@active & before).count_ones()
  Stretch {
    low: i32(low),
    high: i32(low + bits.count_ones()),
    base: @target +% u32((@reached & before).count_ones()) -% u32(low),
  }
}

// Works out a neighbor for each of eight cells, and then packs those of the active ones together.
inline fn Word.fill_by_bytes(self, edit targets: [u32]) {
  require targets.size == 64
  proved require @is_valid()
  claim @is_written(targets, 64)

  var done: Size = 0, target = @target
  for byte in 0..8 {
    invariant done == ones(@active, 8 * byte), target == @target + ones(@reached, 8 * byte)

    (active, reached) = (byte_of(@active, byte), byte_of(@reached, byte))
    packed = pack_byte(active, byte_of(@linked, byte), reached, target)
    spec was = targets
    edit written = targets[done..done + 8]
    for lane in 0..8 { written[lane] = packed[lane] }
    proof @byte_is_written(byte, packed, was, targets)
    done += active.count_ones()
    target +%= u32(reached.count_ones())
  }
}

inline fn byte_of(word: u64, byte: Int) -> u8 { u8.wrap(word >> (8 * byte)) }

inline fn pack_byte(active: u8, linked: u8, reached: u8, target: u32) -> Lanes {
  claim is_packed(result, active, linked, reached, target) by {
    prove every lane in 0..8 {
      not has_bit(active, lane)
        or result[ones(active, lane)]
          == if has_bit(linked, lane) { target +% u32(ones(reached, lane)) } else { no_neighbor }
    } by {
      tables_are_right(active, lane)
      tables_are_right(linked, lane)
      tables_are_right(reached, lane)
    }
  }

  (counts, order, blanks) =
    (tables.counts_below[reached], tables.set_bits[active], tables.unlinked[linked])
  var row = [u32(0); 8], packed = [u32(0); 8]
  for lane in 0..8 { row[lane] = (target +% counts[lane]) | blanks[lane] }
  for lane in 0..8 { packed[lane] = row[order[lane] % 8] }
  packed
}

type Lanes = [u32; 8]

// These have a row for each byte. They give the number of set bits below each bit, `no_neighbor`
// for each bit that's clear, and the places of the set bits in order. The build tests the `where`.
type Tables { counts_below: List<Lanes>, unlinked: List<Lanes>, set_bits: List<Lanes> }
  where counts_below.size == 256,
    unlinked.size == 256,
    set_bits.size == 256,
    every byte in 0..256 {
      every lane in 0..8 {
        is_right(counts_below[byte], unlinked[byte], set_bits[byte], byte, lane)
      }
    }

const tables = Tables {
  counts_below: lanes_by((byte, lane) => u32((byte % (1 << lane)).count_ones())),
  unlinked: lanes_by((byte, lane) => if (byte >> lane) % 2 == 1 { 0 } else { no_neighbor }),
  set_bits: lanes_by((byte, nth) => {
    u32([0, 1, 2, 3, 4, 5, 6, 7].filter(lane => (byte >> lane) % 2 == 1).get(nth) else 0)
  }),
}

fn lanes_by(lane_of: fn(Int, Int) -> u32) -> List<Lanes> {
  List.filled_by(256, byte => {
    var lanes = [u32(0); 8]
    for lane in 0..8 { lanes[lane] = lane_of(byte, lane) }
    lanes
  })
}

fn is_right(counts: Lanes, blanks: Lanes, order: Lanes, byte: Int, lane: Int) -> Bool {
  require 0 <= byte < 256, 0 <= lane < 8

  below = (u64(byte) & ((u64(1) << lane) - 1)).count_ones()
  is_on = (u64(byte) >> lane) & 1 == 1
  counts[lane] == below
    and blanks[lane] == (if is_on { 0 } else { no_neighbor })
    and (not is_on or (below < 8 and order[below] == lane))
}

// Whether both ends of each link are active, and every position fits in 32 bits.
pub spec fn Word.is_valid(self) -> Bool {
  @target + ones(@reached, 64) <= no_neighbor and every lane in 0..64 {
    not has_bit(@linked, lane) or (has_bit(@active, lane) and has_bit(@reached, lane))
  }
}

pub spec fn Word.neighbor(self, lane: Int) -> Int {
  if has_bit(@linked, lane) { @target + ones(@reached, lane) } else { no_neighbor }
}

// Whether the active cells among the first `count` have their neighbors in `targets`.
pub spec fn Word.is_written(self, targets: [u32], count: Int) -> Bool {
  every lane in 0..count {
    not has_bit(@active, lane)
      or (ones(@active, lane) < targets.size and targets[ones(@active, lane)] == @neighbor(lane))
  }
}

// Whether the set bits are all next to each other.
spec fn is_stretch(bits: u64) -> Bool {
  opaque

  bits & (bits +% (bits & (0 -% bits))) == 0
}

spec fn is_packed(packed: Lanes, active: u8, linked: u8, reached: u8, target: u32) -> Bool {
  every lane in 0..8 {
    not has_bit(active, lane)
      or packed[ones(active, lane)]
        == if has_bit(linked, lane) { target +% u32(ones(reached, lane)) } else { no_neighbor }
  }
}

proof fn splits_in_two(linked: u64, starts: u64, later: u64) {
  require starts == linked & ~(linked <<% 1), starts.count_ones() <= 2
  require later == linked & (linked +% (starts ^ masks.clear_first_set_bit(starts)))
  claim is_stretch(later), is_stretch(linked ^ later)
  claim every lane in 0..64 {
    has_bit(linked, lane) == (has_bit(later, lane) or has_bit(linked ^ later, lane))
  }

  clears_one_bit(starts)
  clears_one_bit(masks.clear_first_set_bit(starts))
  prove masks.clear_first_set_bit(masks.clear_first_set_bit(starts)) == 0
}

proof fn stretch_has_ends(bits: u64) {
  require is_stretch(bits)
  claim every lane in 0..64 {
    has_bit(bits, lane) == (masks.first_set_bit(bits) <= lane < bits.bit_width())
  } by bits
}

proof fn ones_before_first(word: u64, bits: u64) {
  claim (word & (~bits & (bits -% 1))).count_ones() == ones(word, masks.first_set_bit(bits))

  if bits == 0 {
    ones_of_word(word)
  } else {
    prove ~bits & (bits -% 1) == u64((1 << masks.first_set_bit(bits)) - 1)
    ones_of_low_bits(word, masks.first_set_bit(bits))
  }
}

proof fn Word.stretch_has_lane(self, bits: u64, lane: Int) {
  spec first = masks.first_set_bit(bits)
  spec along = ones(@active, lane) - ones(@active, first)

  require @is_valid(), is_stretch(bits), 0 <= lane < 64
  require every each in 0..64 { not has_bit(bits, each) or has_bit(@linked, each) }

  claim if has_bit(@active, lane) { (0 <= along < bits.count_ones()) == has_bit(bits, lane) }
  claim if has_bit(bits, lane) {
    ones(@reached, lane) == ones(@reached, first) + along and @neighbor(lane) <= no_neighbor
  }

  stretch_has_ends(bits)
  end = max(first, bits.bit_width())
  ones_of_word(bits)
  ones_across(bits, 0, first)
  ones_across(bits, first, end)
  ones_across(bits, end, 64)
  prove bits.count_ones() == end - first
  if lane < first {
    // An active cell before the stretch is packed before it too.
    ones_rise(@active, lane, first)
  } else if lane < end {
    ones_across(@active, first, lane)
    ones_across(@reached, first, lane)
    ones_rise(@reached, lane, 64)
  } else {
    ones_across(@active, first, end)
    ones_rise(@active, end, lane)
  }
}

proof fn tables_are_right(byte: u8, lane: Int) {
  require 0 <= lane < 8
  claim tables.counts_below[byte][lane] == ones(byte, lane)
  claim tables.unlinked[byte][lane] == if has_bit(byte, lane) { 0 } else { no_neighbor }
  claim if has_bit(byte, lane) { tables.set_bits[byte][ones(byte, lane)] == lane }

  ones_of_low_bits(byte, lane)
}

proof fn ones_in_byte(word: u64, byte: Int, count: Int) {
  require 0 <= byte < 8, 0 <= count <= 8
  decreases count
  claim ones(word, 8 * byte + count) == ones(word, 8 * byte) + ones(byte_of(word, byte), count)

  if count > 0 { ones_in_byte(word, byte, count - 1) }
}

proof fn Word.byte_is_written(self, byte: Int, packed: Lanes, was: [u32], targets: [u32]) {
  spec done = ones(@active, 8 * byte)
  spec target = @target + ones(@reached, 8 * byte)

  require @is_valid(), 0 <= byte < 8, was.size == 64, targets.size == 64, @is_written(was, 8 * byte)
  require target <= no_neighbor
  require is_packed(
    packed,
    byte_of(@active, byte),
    byte_of(@linked, byte),
    byte_of(@reached, byte),
    u32(target),
  )
  require every at in 0..done + 8 {
    targets[at] == if at < done { was[at] } else { packed[at - done] }
  }

  claim @is_written(targets, 8 * byte + 8)
  claim ones(@active, 8 * byte + 8) == done + byte_of(@active, byte).count_ones()
  claim @target + ones(@reached, 8 * byte + 8) == target + byte_of(@reached, byte).count_ones()
  claim @target + ones(@reached, 8 * byte + 8) <= no_neighbor

  ones_in_byte(@active, byte, 8)
  ones_in_byte(@reached, byte, 8)
  ones_rise(@reached, 8 * byte + 8, 64)
  prove every lane in 0..8 * byte + 8 {
    not has_bit(@active, lane) or targets[ones(@active, lane)] == @neighbor(lane)
  } by {
    if lane >= 8 * byte {
      ones_in_byte(@active, byte, lane - 8 * byte)
      ones_in_byte(@reached, byte, lane - 8 * byte)
    }
  }
}
