// Finds each active cell's neighbors, and keeps them in tables.

import ./blocks { Block, end_of, match_positions }
import ./geometry { Offset }
import ./meaning {
  Point, are_joined, are_ordered, are_parts, covers, is_between, is_clear, pairs, places,
  positions_rise, stay_below, stepped,
}
import parallel
import ./runs { Run }
import ./sets

// What a table's column holds for a cell that has no neighbor in its direction.
pub const no_neighbor: u32 = 0xffff_ffff

// Says where each active cell's neighbors are. A direction is an index into `offsets`.
pub type Neighbors {
  pub readonly offsets: List<Offset>,

  // `columns[direction][position]` is a neighbor's position, or `no_neighbor`. A solver reads these
  // on every step, so they have 32 bits to halve its traffic to memory.
  pub readonly columns: List<List<u32>>,

  // The size of every column. With it, a loop over a cell's directions tests its position once.
  size: Size,
} where columns.size == offsets.size, every column in columns { column.size == size }

Neighbors is Equal

// A table's positions have 32 bits. `Layout.links` has no such limit.
pub data TooManyCells { size: Size }

TooManyCells is Shown {
  fn text(self) -> Text {
    "a neighbor table can hold {no_neighbor} active cells, but the layout has {@size}"
  }
}

// Makes a table for `size` cells, with a column for each offset.
pub fn tabulate(size: Size, offsets: [Offset], column_of: pure fn(Offset) -> List<u32>) -> Neighbors
    fails TooManyCells {
  if size > no_neighbor { fail TooManyCells { size } }
  is_large = size > 1 << 14
  columns = if is_large { parallel.map(offsets, column_of) } else { offsets.map(column_of) }
  Neighbors { offsets, columns, size }
}

// Makes the column of some links.
pub simd fn column(size: Size, links: [Block]) -> List<u32> {
  proved require are_joined(links)
  claim result.size == size, is_column(result, links)

  var targets = List.filled(size, no_neighbor)
  for link in links {
    // Testing this once for the block lets the loop below be vectorized.
    if link.to + link.size > no_neighbor { panic("a link leads past the table's last position") }
    edit linked = targets[link.from..link.from + link.size]
    for along in 0..linked.size { linked[along] = u32(link.to + along) }
  }

  targets
}

// Returns the position of a cell's neighbor, or none if it has none in that direction.
pub fn Neighbors.get(self, position: Int, direction: Int) -> Size? {
  require 0 <= direction < @columns.size, 0 <= position < @size
  claim never panics
  claim (result is none) == (@columns[direction][position] == no_neighbor)
  claim if result is some(target) { target == @columns[direction][position] }

  target = @columns[direction][position]
  if target == no_neighbor { none } else { Size(target) }
}

// Pairs each cell with the one that's `offset` away, if the whole box between the two is active.
pub fn links(active: [Run], offset: Offset) -> List<Block> {
  proved require are_ordered(active), positions_rise(active, 1 << 56)
  claim are_joined(result), stay_below(result, end_of(active), end_of(active))
  claim are_links(result, active, offset)

  // A step to the next cell has nothing between its two ends.
  if offset.x.abs() + offset.y.abs() + offset.z.abs() <= 1 {
    return match_positions(active, active, offset)
  }

  clear = clear_cells(active, offset)
  match_positions(clear, active, offset)
}

// Keeps the cells whose whole box up to `offset` is active. Each pass doubles the box along one
// axis, since a cell has the wider box if both it and the cell just past its own have the narrower.
fn clear_cells(active: [Run], offset: Offset) -> List<Run> {
  proved require are_ordered(active)
  claim are_ordered(result), are_parts(result, active)
  claim every point: Point { covers(result, point) == is_clear(active, point, offset) }

  var clear = copy active, reached = Offset {}
  while reached != offset {
    invariant is_between(0, reached.x, offset.x),
      is_between(0, reached.y, offset.y),
      is_between(0, reached.z, offset.z)
    invariant every point: Point { covers(clear, point) == is_clear(active, point, reached) }
    decreases (offset.x - reached.x).abs()
      + (offset.y - reached.y).abs()
      + (offset.z - reached.z).abs()

    step = step_toward(reached, offset)
    wider = Offset { x: reached.x + step.x, y: reached.y + step.y, z: reached.z + step.z }
    prove every point: Point {
      is_clear(active, point, wider)
        == (is_clear(active, point, reached) and is_clear(active, stepped(point, step), reached))
    }

    clear = sets.intersection(clear, clear, step)
    reached = wider
  }

  clear
}

fn step_toward(reached: Offset, goal: Offset) -> Offset {
  if reached.x != goal.x { return Offset { x: stride(reached.x, goal.x) } }
  if reached.y != goal.y { return Offset { y: stride(reached.y, goal.y) } }
  Offset { z: stride(reached.z, goal.z) }
}

// The longest step toward `goal` that leaves no gap between a box and its moved copy.
fn stride(reached: Int, goal: Int) -> Int {
  side = reached.abs() + 1
  (goal - reached).clamp(-side, side)
}

// Whether each cell is paired with the one that's `offset` away if the box between them is active,
// and with nothing else.
pub spec fn are_links(blocks: [Block], active: [Run], offset: Offset) -> Bool {
  every point: Point {
    every from: Size {
      every to: Size {
        if places(active, point, from) {
          pairs(blocks, from, to) == is_link(active, point, offset, to)
        }
      }
    }
  }
}

// Whether a column leads from each cell to the one that's `offset` away if the box between them is
// active, and otherwise nowhere.
pub spec fn is_column_of(targets: [u32], active: [Run], offset: Offset) -> Bool {
  every point: Point {
    every from in 0..targets.size {
      every to: Size {
        if places(active, point, from) {
          (targets[from] != no_neighbor and targets[from] == to)
            == is_link(active, point, offset, to)
        }
      }
    }
  }
}

// Whether a column has exactly the blocks' pairs.
pub spec fn is_column(targets: [u32], blocks: [Block]) -> Bool {
  every from in 0..targets.size {
    every to: Size {
      pairs(blocks, from, to) == (targets[from] != no_neighbor and targets[from] == to)
    }
  }
}

pub spec fn is_link(active: [Run], point: Point, offset: Offset, to: Int) -> Bool {
  is_clear(active, point, offset) and places(active, stepped(point, offset), to)
}
