// Combines the bitmaps of two masks, and finds the copies that lead from one to the other.

import ./bitmap { Bitmap, Place }
import ./blocks { Block }
import ./spread

pub type Way = union | intersection | difference

pub fn combine(left: Bitmap, right: Bitmap, way: Way) -> Bitmap {
  require left.size == right.size

  Bitmap(left.size, (first, edit words) => {
    combine_words(left.words[first / 64..], right.words[first / 64..], way, edit words)
  })
}

simd fn combine_words(left: [u64], right: [u64], way: Way, edit words: [u64]) {
  require left.size >= words.size, right.size >= words.size

  match way {
    :union => {
      for at in 0..words.size { words[at] = left[at] | right[at] }
    }
    :intersection => {
      for at in 0..words.size { words[at] = left[at] & right[at] }
    }
    :difference => {
      for at in 0..words.size { words[at] = left[at] & ~right[at] }
    }
  }
}

// Pairs the positions that each cell has in two masks of one box, in as few blocks as can hold
// them.
pub fn copies(before: Bitmap, after: Bitmap) -> List<Block> {
  blocks(before, after, start => after.count_before(start))
}

// A block starts at a cell that's in both masks, and goes on until one that's in only one. It's
// from that cell's position in `before`, and `to_of` is given the cell's place in the box.
pub fn blocks(before: Bitmap, after: Bitmap, to_of: pure fn(Place) -> Size) -> List<Block> {
  require before.size == after.size

  // Starts and ends take turns, and the end of the box closes a block that's still open.
  edges = before.list_marks((first, edit marks) => mark_edges(before, after, first, edit marks))
  spread.filled_by(edges.size / 2, at => {
    (start, end) = (edges[2 * at], edges[2 * at + 1])
    from = before.count_before(start)
    Block { from, to: to_of(start), size: before.count_before(end) - from }
  })
}

simd fn mark_edges(before: Bitmap, after: Bitmap, first: Place, edit marks: [u64]) {
  // Skipping empty pieces also keeps each of them from looking back through all the others.
  end = min(first + 64 * marks.size, before.size)
  if before.is_clear(first, end) and after.is_clear(first, end) { return }

  olds = before.words[first / 64..][..marks.size]
  news = after.words[first / 64..][..marks.size]
  var is_open = ends_open(before.words[..first / 64], after.words[..first / 64])
  for at in 0..marks.size {
    (kept, changed) = (olds[at] & news[at], olds[at] ^ news[at])

    // Adding the changed bits sends a carry from each of them along to the next kept bit, and the
    // same goes the other way round.
    starts = kept & (~kept +% changed +% u64(not is_open))
    ends = changed & (~changed +% kept +% u64(is_open))
    marks[at] = starts | ends
    is_open = (kept > changed) | (is_open & (changed == 0))
  }
}

// Whether the last cell that's in either mask is in both.
fn ends_open(olds: [u64], news: [u64]) -> Bool {
  for at in reverse 0..olds.size {
    if olds[at] | news[at] != 0 { return olds[at] & news[at] > olds[at] ^ news[at] }
  }

  false
}
