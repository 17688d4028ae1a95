// Finds each active cell's neighbors, and keeps them in tables.

import ./blocks { Block, match_positions }
import ./geometry { Offset }
import ./meaning { are_ordered, is_part, positions_rise }
import ./runs { Run }
import ./sets

// What a table's column holds for a cell that has no neighbor in its direction.
pub const no_neighbor: u32 = 0xffff_ffff

// Says where each active cell's neighbors are. A direction is an index into `offsets`.
pub type Neighbors {
  pub readonly offsets: List<Offset>,

  // `columns[direction][position]` is a neighbor's position, or `no_neighbor`. A solver reads these
  // on every step, so they have 32 bits to halve its traffic to memory.
  pub readonly columns: List<List<u32>>,
}

Neighbors is Equal

// A table's positions have 32 bits. `Layout.links` has no such limit.
pub data TooManyCells { size: Size }

TooManyCells is Shown {
  fn text(self) -> Text {
    "a neighbor table can hold {no_neighbor} active cells, but the layout has {@size}"
  }
}

// Makes a table for `size` cells, with a column for each offset's links.
pub fn tabulate(size: Size, offsets: [Offset], links_of: fn(Offset) -> List<Block>) -> Neighbors
    fails TooManyCells {
  if size > no_neighbor { fail TooManyCells { size } }
  Neighbors { offsets, columns: offsets.map(offset => column(size, links_of(offset))) }
}

simd fn column(size: Size, links: [Block]) -> List<u32> {
  var targets = List.filled(size, no_neighbor)
  for link in links {
    if link.to + link.size > no_neighbor { panic("a link leads past the table's last position") }
    edit linked = targets[link.from..link.from + link.size]
    for along in 0..linked.size { linked[along] = u32(link.to + along) }
  }

  targets
}

// Returns the position of a cell's neighbor, or none if it has none in that direction.
pub fn Neighbors.get(self, position: Int, direction: Int) -> Size? {
  require 0 <= direction < @columns.size, 0 <= position < @columns[direction].size

  target = @columns[direction][position]
  if target == no_neighbor { none } else { Size(target) }
}

// Pairs each cell with the one that's `offset` away, if the whole box between the two is active.
pub fn links(active: [Run], offset: Offset) -> List<Block> {
  proved require are_ordered(active), positions_rise(active, 1 << 56)

  // A step to the next cell has nothing between its two ends.
  if offset.x.abs() + offset.y.abs() + offset.z.abs() <= 1 {
    return match_positions(active, active, offset)
  }

  var clear = copy active
  clear = clear_ahead(clear, Offset { x: offset.x.sign() }, offset.x.abs())
  clear = clear_ahead(clear, Offset { y: offset.y.sign() }, offset.y.abs())
  clear = clear_ahead(clear, Offset { z: offset.z.sign() }, offset.z.abs())
  match_positions(clear, active, offset)
}

// Keeps the cells that can take `count` steps without leaving the list's cells. Doing this along
// each axis in turn keeps those that have a whole box ahead of them.
fn clear_ahead(take clear: List<Run>, step: Offset, count: Int) -> List<Run> {
  proved require are_ordered(clear)
  claim are_ordered(result),
    every run in result {
      any whole in old clear { is_part(run, whole) }
    }

  for _ in 0..count {
    invariant are_ordered(clear),
      every run in clear {
        any whole in old clear { is_part(run, whole) }
      }

    clear = sets.intersection(clear, clear, step)
  }

  clear
}
