// Fills a column of a neighbor table from a mask's bitmap, eight cells at a time.

import arrays
import parallel
import ./bitmap { Bitmap, Place, all_set, piece_bits, piece_words }
import ./geometry { Offset, Shape }
import ./neighbors { no_neighbor }
import ./smear { Smear, read_bits }

// Whether the box that a link crosses has few enough cells to look at each.
pub fn is_short(offset: Offset) -> Bool {
  [offset.x, offset.y, offset.z].all(step => -4 <= step <= 4)
}

pub fn column(shape: Shape, cells: Bitmap, offset: Offset) -> List<u32> {
  require is_short(offset), shape.spans(offset)

  links = Smear(shape, :all, crossed(offset))
  step = (offset.z * shape.height + offset.y) * shape.width + offset.x
  bounds = List<Int>.filled_by(cells.size / piece_bits + 2, piece => {
    cells.count_before(min(piece * piece_bits, cells.size))
  })

  var targets = List.filled(cells.count(), u32(0))
  parallel.parts(edit targets, bounds, (piece, edit part) => {
    if not part.is_empty() {
      fill_piece(cells, links, step, piece * piece_bits, edit part)
    }
  })

  targets
}

// Lists the steps to each cell of the box between a link's two ends.
fn crossed(offset: Offset) -> List<Offset> {
  var steps = List<Offset>()
  for z in min(0, offset.z)..=max(0, offset.z) {
    for y in min(0, offset.y)..=max(0, offset.y) {
      for x in min(0, offset.x)..=max(0, offset.x) { steps.push(Offset { x, y, z }) }
    }
  }

  steps
}

type Lanes = [u32; 8]

// These have a row for each byte. They give the number of set bits below each bit, `no_neighbor`
// for each bit that's clear, and the places of the set bits in order.
const counts_below: List<Lanes> = lanes_by((byte, bit) => u32((byte % (1 << bit)).count_ones()))

const unlinked: List<Lanes> =
  lanes_by((byte, bit) => if (byte >> bit) % 2 == 1 { 0 } else { no_neighbor })

const set_bits: List<Lanes> = lanes_by((byte, nth) => {
  u32([0, 1, 2, 3, 4, 5, 6, 7].filter(bit => (byte >> bit) % 2 == 1).get(nth) else 0)
})

fn lanes_by(lane_of: fn(Int, Int) -> u32) -> List<Lanes> {
  List.filled_by(256, byte => arrays.map([0, 1, 2, 3, 4, 5, 6, 7], lane => lane_of(byte, lane)))
}

// Writes the neighbor of each active cell in the piece that starts at `first`. A neighbor is `step`
// further on in the box.
simd fn fill_piece(cells: Bitmap, links: Smear, step: Int, first: Place, edit targets: [u32]) {
  actives = cells.words[first / 64..].first_items(piece_words)
  var linked = List.filled(actives.size, u64(0)), reached = List.filled(actives.size, u64(0))
  links.fill(cells, first, edit linked)
  read_bits(cells.words, first + step, edit reached)

  // `target` counts the active cells before the one that the next word's first step lands on.
  var done: Size = 0, target = cells.count_before((first + step).clamp(0, cells.size))
  var spare = [u32(0); 64]
  for at, active in actives {
    count = active.count_ones()
    if done + 64 > targets.size {
      if count > 0 {
        fill_word(active, linked[at], reached[at], u32(target), edit spare)
        targets[done..done + count].copy_from(spare[..count])
      }
    } else if count > 0 {
      fill_word(active, linked[at], reached[at], u32(target), edit targets[done..done + 64])
    }

    done += count
    target += reached[at].count_ones()
  }
}

// Writes the neighbors of a word's active cells at the start of `targets`, and anything after them.
inline fn fill_word(active: u64, linked: u64, reached: u64, target: u32, edit targets: [u32]) {
  require targets.size == 64

  // The sums wrap only in lanes that have no link, and those are then overwritten or left out.
  if linked == all_set {
    for bit in 0..64 { targets[bit] = target +% u32(bit) }
    return
  }

  var done: Size = 0, next = target
  for byte in 0..8 {
    (here, there) = (u8.wrap(active >> (8 * byte)), u8.wrap(reached >> (8 * byte)))
    (counts, blanks, order) =
      (counts_below[there], unlinked[u8.wrap(linked >> (8 * byte))], set_bits[here])
    var row = [u32(0); 8], packed = [u32(0); 8]
    for lane in 0..8 { row[lane] = (next +% counts[lane]) | blanks[lane] }
    for lane in 0..8 { packed[lane] = row[order[lane] % 8] }
    edit written = targets[done..done + 8]
    for lane in 0..8 { written[lane] = packed[lane] }
    done += here.count_ones()
    next +%= u32(there.count_ones())
  }
}
