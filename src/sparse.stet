// Translates by searching a mask's runs, so it takes no memory for the rest of the box.

import ./directory { Directory, directories_are_equal }
import ./geometry { Cell, Shape }
import ./meaning {
  are_inside, are_numbered, are_ordered, covers, in_run, index_in, places, point_of, rows_in_order,
}
import ./runs { Run }

pub type Sparse {
  indexes: Directory,    // Where each run starts in the whole box.
  positions: Directory,  // Where each run starts in a value array, and then the array's size.
}

Sparse is Equal

// Whether the runs are those of a layout, and these are their directories.
pub spec fn Sparse.finds(self, shape: Shape, active: [Run], size: Size) -> Bool {
  are_ordered(active)
    and are_inside(active, shape)
    and are_numbered(active, size)
    and @indexes.keys.size == active.size
    and @positions.keys.size == active.size + 1
    and @positions.keys[active.size] == size
    and @indexes.limit == shape.width * shape.height * shape.depth
    and @positions.limit == size
    and every i, run in active {
      @indexes.keys[i] == index_in(shape, run.x, run.y, run.z)
        and @positions.keys[i] == run.position
    }
}

// Numbers the runs afresh, whatever positions they came with, and counts their cells.
pub fn number(shape: Shape, edit active: [Run]) -> (Sparse, Size) {
  proved require are_ordered(active), are_inside(active, shape)
  claim result.0.finds(shape, active, result.1)
  claim every i in 0..active.size {
    active[i] == Run { ..(old active)[i], position: active[i].position }
  }

  var size: Size = 0, indexes = List<Size>(), positions = List<Size>()
  for at, edit run in active {
    invariant every i in 0..active.size {
      active[i] == Run { ..(old active)[i], position: active[i].position }
    }

    invariant every i in 0..at {
      indexes[i] == index_in(shape, active[i].x, active[i].y, active[i].z)
        and positions[i] == active[i].position
    }

    run.position = size
    indexes.push(shape.index(run.cell(0)))
    positions.push(size)
    size += run.size
  }

  prove every j in 0..active.size {
    every i in 0..j { indexes[i] <= indexes[j] }
  } by {
    if not active[i].shares_row(active[j]) {
      rows_in_order(shape, active[i].y, active[i].z, active[j].y, active[j].z)
    }
  }

  positions.push(size)
  found = Sparse {
    indexes: Directory(indexes, shape.cell_count()),
    positions: Directory(positions, size),
  }

  (found, size)
}

// The lookups' parameters that start with _ are only for their proofs.
pub fn Sparse.position(self, shape: Shape, _active: [Run], cell: Cell) -> Size? {
  proved require @finds(shape, _active, @size())
  claim never panics
  claim (result is not none) == covers(_active, point_of(cell))
  claim if result is some(position) { places(_active, point_of(cell), position) }

  if not shape.has(cell) { return none }
  index = shape.index(cell)
  prove every i, run in _active {
    in_run(run, point_of(cell)) == (@indexes.keys[i] <= index < @indexes.keys[i] + run.size)
  } by {
    // A run in an earlier row lies wholly before this cell's row in the box.
    if (run.z, run.y) < (cell.z, cell.y) { rows_in_order(shape, run.y, run.z, cell.y, cell.z) }

    // And one in a later row lies wholly after it.
    if (run.z, run.y) > (cell.z, cell.y) { rows_in_order(shape, cell.y, cell.z, run.y, run.z) }
  }

  at = @indexes.count_up_to(index) - 1
  if at < 0 { return none }

  // The directories' keys take a fraction of the cache that the runs do.
  position = @positions.keys[at] + (index - @indexes.keys[at])
  if position < @positions.keys[at + 1] { position } else { none }
}

pub fn Sparse.cell(self, _shape: Shape, active: [Run], position: Size) -> Cell {
  proved require @finds(_shape, active, @size()), position < @size()
  claim never panics
  claim places(active, point_of(result), position)

  run = active[@positions.count_up_to(position) - 1]
  run.cell(position - run.position)
}

pub spec fn Sparse.size(self) -> Size { @positions.limit }

// A box and its runs have only one Sparse.
pub proof fn is_unique(a: Sparse, b: Sparse, shape: Shape, active: [Run], size: Size) {
  require a.finds(shape, active, size), b.finds(shape, active, size)
  claim a == b

  directories_are_equal(a.indexes, b.indexes)
  directories_are_equal(a.positions, b.positions)
}
