// Finds each active cell's neighbors, and keeps them in tables.

part proofs/neighbors

import ./blocks {
  Block, both_stay_below, end_of, is_match, is_paired, start_apart, match_positions, merge,
}
import ./geometry { Axes, Offset, Shape }
import ./meaning {
  Point, are_inside, are_joined, are_joined_by_start, are_ordered, are_parts, covers, home_of,
  in_box, is_between, is_clear, pairs, places, positions_rise, stay_below, stepped,
}
import parallel
import ./runs { Run }
import ./seams
import ./sets

// What a table's column holds for a cell that has no neighbor in its direction.
pub const no_neighbor: u32 = 0xffff_ffff

// Says where each active cell's neighbors are. A direction is an index into `offsets`.
pub type Neighbors {
  pub readonly offsets: List<Offset>,

  // `columns[direction][position]` is a neighbor's position, or `no_neighbor`. A solver reads these
  // on every step, so they have 32 bits to halve its traffic to memory.
  pub readonly columns: List<List<u32>>,

  // The size of every column. With it, a loop over a cell's directions tests its position once.
  size: Size,
} where columns.size == offsets.size, every column in columns { column.size == size }

Neighbors is Equal

// A table's positions have 32 bits. `Layout.links` has no such limit.
pub data TooManyCells { size: Size }

TooManyCells is Shown {
  fn text(self) -> Text {
    "a neighbor table can hold {no_neighbor} active cells, but the layout has {@size}"
  }
}

// Makes a table for `size` cells, with a column for each offset.
pub fn tabulate(size: Size, offsets: [Offset], column_of: pure fn(Offset) -> List<u32>) -> Neighbors
    fails TooManyCells {
  if size > no_neighbor { fail TooManyCells { size } }
  is_large = size > 1 << 14
  columns = if is_large { parallel.map(offsets, column_of) } else { offsets.map(column_of) }
  Neighbors { offsets, columns, size }
}

// Makes the column of some links.
pub fn column(size: Size, links: [Block]) -> List<u32> {
  proved require are_joined_by_start(links)
  claim result.size == size, is_column(result, links)

  var targets = List.filled(size, no_neighbor)
  write_links(links, edit targets)
  targets
}

// Writes some links into a column, and leaves the other positions alone.
pub simd fn write_links(links: [Block], edit targets: [u32]) {
  proved require are_joined_by_start(links)
  claim every from in 0..targets.size {
    if is_paired(links, from) {
      targets[from] != no_neighbor
        and every to: Size { pairs(links, from, to) == (targets[from] == to) }
    } else {
      targets[from] == (old targets)[from]
    }
  }

  for link in links {
    // Testing this once for the block lets the loop below be vectorized.
    if link.to + link.size > no_neighbor { panic("a link leads past the table's last position") }
    edit linked = targets[link.from..link.from + link.size]
    for along in 0..linked.size { linked[along] = u32(link.to + along) }
  }
}

// Returns the position of a cell's neighbor, or none if it has none in that direction.
pub fn Neighbors.get(self, position: Int, direction: Int) -> Size? {
  require 0 <= direction < @columns.size, 0 <= position < @size
  claim never panics
  claim (result is none) == (@columns[direction][position] == no_neighbor)
  claim if result is some(target) { target == @columns[direction][position] }

  target = @columns[direction][position]
  if target == no_neighbor { none } else { Size(target) }
}

// Pairs each cell with the one that a step of `offset` lands on, if all that it sweeps are active.
pub fn links(shape: Shape, active: [Run], offset: Offset) -> List<Block> {
  proved require are_ordered(active), are_inside(active, shape), positions_rise(active, 1 << 56)
  claim are_joined_by_start(result), stay_below(result, end_of(active), end_of(active))
  claim if shape.wraps == Axes {} { are_joined(result) }
  claim are_links(result, shape, active, offset)

  (step, sweep) = (seams.shortest(shape, offset), seams.sweep(shape, offset))
  if not shape.spans(step) { return [] }
  prove every point: Point {
    is_clear(shape, active, point, sweep) == is_clear(shape, active, point, offset)
  } by {
    seams.first_lap_sweeps_all(shape, active, point, offset)
  }

  var ways = seams.aliases(shape, step)
  spec aliases = ways
  ways.push(step)
  (found, sources) = clear_landings(shape, active, step, sweep, ways)
  proof landings_are_links(shape, sources, active, offset, step, aliases, found)
  found
}

// Finds only the links that cross a seam, and only works on the runs that are near one.
pub fn seam_links(shape: Shape, active: [Run], offset: Offset) -> List<Block> {
  proved require are_ordered(active), are_inside(active, shape), positions_rise(active, 1 << 56)
  proved require shape.spans(offset)
  claim are_joined_by_start(result), stay_below(result, end_of(active), end_of(active))
  claim if shape.wraps == Axes {} { result.is_empty() }
  claim are_seam_links(result, shape, active, offset)

  if not seams.may_cross(shape, offset) { return [] }
  near = seams.within_reach(shape, active, offset)
  aliases = seams.aliases(shape, offset)
  (found, sources) = clear_landings(shape, near, offset, offset, aliases)
  proof landings_are_seam_links(shape, sources, near, active, offset, aliases, found)
  found
}

// Pairs each cell whose `sweep` is clear with the one that `step` lands on by one of the ways. The
// proofs also get the cells that it tried.
fn clear_landings(
  shape: Shape,
  runs: [Run],
  step: Offset,
  sweep: Offset,
  ways: [Offset],
) -> (List<Block>, ProofOnly<List<Run>>) {
  spec found = result.0
  spec tried = result.1

  proved require are_ordered(runs), are_inside(runs, shape), positions_rise(runs, 1 << 56)
  proved require shape.spans(sweep), seams.are_laps_apart(ways, shape)
  claim are_joined_by_start(found), stay_below(found, end_of(runs), end_of(runs))
  claim if ways.size == 1 { are_joined(found) }
  claim are_parts(tried, runs), are_sources(tried, shape, runs, step, sweep)
  claim are_landings(found, tried, runs, ways)

  has_nothing_between = step == sweep and is_next_cell(step)
  sources = if has_nothing_between { runs } else { clear_cells(shape, runs, sweep)[..] }
  (landings(shape, sources, runs, ways), proof_only(sources))
}

// A step to the next cell has nothing between its two ends.
fn is_next_cell(offset: Offset) -> Bool { offset.x.abs() + offset.y.abs() + offset.z.abs() <= 1 }

// Pairs each source cell with the target that one of the ways leads to, if there is one. `_shape`
// is only for the proof.
fn landings(_shape: Shape, sources: [Run], targets: [Run], ways: [Offset]) -> List<Block> {
  proved require are_ordered(sources), are_ordered(targets), are_inside(targets, _shape)
  proved require positions_rise(sources, 1 << 56), positions_rise(targets, 1 << 56)
  proved require seams.are_laps_apart(ways, _shape)
  claim are_joined_by_start(result), stay_below(result, end_of(sources), end_of(targets))
  claim if ways.size == 1 { are_joined(result) }
  claim are_landings(result, sources, targets, ways)

  var found = List<Block>()
  for at, way in ways {
    invariant at > 0 or found.is_empty(), at != 1 or are_joined(found)

    // The blocks so far are those of the ways so far.
    invariant are_landings(found, sources, targets, ways[..at])

    matched = match_positions(sources, targets, way)
    spec (left, right) = (matched, found)
    proof ways_start_apart(_shape, sources, targets, ways[..at], way, matched, found)
    found = merge(matched, found)
    proof both_stay_below(found, left, right, end_of(sources), end_of(targets))
  }

  found
}

// Keeps the cells whose whole box up to `offset` is active. Each pass doubles the box along one
// axis, since a cell has the wider box if both it and the cell just past its own have the narrower.
fn clear_cells(shape: Shape, active: [Run], offset: Offset) -> List<Run> {
  proved require are_ordered(active), are_inside(active, shape), shape.spans(offset)
  claim are_ordered(result), are_parts(result, active)
  claim every point: Point {
    covers(result, point) == (in_box(shape, point) and is_clear(shape, active, point, offset))
  }

  var clear = copy active, reached = Offset {}
  while reached != offset {
    invariant is_between(0, reached.x, offset.x),
      is_between(0, reached.y, offset.y),
      is_between(0, reached.z, offset.z)
    invariant every point: Point {
      covers(clear, point) == (in_box(shape, point) and is_clear(shape, active, point, reached))
    }

    decreases (offset.x - reached.x).abs()
      + (offset.y - reached.y).abs()
      + (offset.z - reached.z).abs()

    step = step_toward(reached, offset)
    wider = Offset { x: reached.x + step.x, y: reached.y + step.y, z: reached.z + step.z }

    // The narrower box and its moved copy make up the wider one.
    prove every point: Point {
      is_clear(shape, active, point, wider)
        == (is_clear(shape, active, point, reached)
          and is_clear(shape, active, stepped(point, step), reached))
    }

    // That copy may start beyond a seam.
    prove every point: Point {
      far = stepped(point, step)
      is_clear(shape, active, home_of(shape, far), reached) == is_clear(shape, active, far, reached)
    } by {
      far = stepped(point, step)
      seams.clear_by_home(shape, active, far, home_of(shape, far), reached)
    }

    clear = sets.leading_to(clear, clear, step, shape)
    reached = wider
  }

  clear
}

fn step_toward(reached: Offset, goal: Offset) -> Offset {
  if reached.x != goal.x { return Offset { x: stride(reached.x, goal.x) } }
  if reached.y != goal.y { return Offset { y: stride(reached.y, goal.y) } }
  Offset { z: stride(reached.z, goal.z) }
}

// The longest step toward `goal` that leaves no gap between a box and its moved copy.
fn stride(reached: Int, goal: Int) -> Int {
  side = reached.abs() + 1
  (goal - reached).clamp(-side, side)
}

// Whether each cell is paired with the one that a step of `offset` lands on if all that it sweeps
// are active, and with nothing else.
pub spec fn are_links(blocks: [Block], shape: Shape, active: [Run], offset: Offset) -> Bool {
  every point: Point {
    every from: Size {
      every to: Size {
        if places(active, point, from) {
          pairs(blocks, from, to) == is_link(shape, active, point, offset, to)
        }
      }
    }
  }
}

// The same, for only those steps that leave the box.
pub spec fn are_seam_links(blocks: [Block], shape: Shape, active: [Run], offset: Offset) -> Bool {
  every point: Point {
    every from: Size {
      every to: Size {
        if places(active, point, from) {
          pairs(blocks, from, to)
            == (not in_box(shape, stepped(point, offset))
              and is_link(shape, active, point, offset, to))
        }
      }
    }
  }
}

// Whether a column leads from each cell to the one that a step of `offset` lands on if all that it
// sweeps are active, and otherwise nowhere.
pub spec fn is_column_of(targets: [u32], shape: Shape, active: [Run], offset: Offset) -> Bool {
  every point: Point {
    every from in 0..targets.size {
      every to: Size {
        if places(active, point, from) {
          (targets[from] != no_neighbor and targets[from] == to)
            == is_link(shape, active, point, offset, to)
        }
      }
    }
  }
}

// Whether a column has exactly the blocks' pairs.
pub spec fn is_column(targets: [u32], blocks: [Block]) -> Bool {
  every from in 0..targets.size {
    every to: Size {
      pairs(blocks, from, to) == (targets[from] != no_neighbor and targets[from] == to)
    }
  }
}

pub spec fn is_link(shape: Shape, active: [Run], point: Point, offset: Offset, to: Int) -> Bool {
  is_clear(shape, active, point, offset)
    and places(active, home_of(shape, stepped(point, offset)), to)
}
