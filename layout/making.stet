// Makes a layout from a bitmap or from ordered runs, and gives any layout a bitmap.

part of maskgrid

fn Layout.from_bitmap(shape: Shape, take cells: Bitmap) -> Layout {
  spec words = (old cells).words

  proved require cells.size == volume(shape)
  claim result.shape == shape
  claim has_cells(shape, words, result.runs)
  claim every point: Point { covers(result.runs, point) == is_set(shape, words, point) } by {
    covers_by_bit(shape, words, result.runs, point)
  }

  size = cells.count()
  (active, lookup) = dense.number(shape, cells)
  if lookup is some(found) {
    return Layout { shape, size, runs: active, lookup: :dense(found) }
  }

  Layout.sparse(shape, active)
}

// Numbers the runs afresh, whatever positions they came with.
fn Layout.from_ordered_runs(shape: Shape, take active: List<Run>) -> Layout {
  proved require are_ordered(active), are_inside(active, shape)
  claim result.shape == shape
  claim every point: Point { covers(result.runs, point) == covers(old active, point) }

  if dense.suits(shape, active.size) {
    cells = painting.paint(shape, active)
    prove every point: Point { covers(active, point) == is_set(shape, cells.words, point) } by {
      covers_by_bit(shape, cells.words, active, point)
    }

    return Layout.from_bitmap(shape, cells)
  }

  Layout.sparse(shape, active)
}

fn Layout.sparse(shape: Shape, take active: List<Run>) -> Layout {
  proved require are_ordered(active), are_inside(active, shape), not dense.suits(shape, active.size)
  claim result.shape == shape
  claim every point: Point { covers(result.runs, point) == covers(old active, point) }
  claim every index: Int {
    covers_index(shape, result.runs, index) == covers_index(shape, old active, index)
  }

  (found, size) = sparse.number(shape, edit active)
  Layout { shape, size, runs: active, lookup: :sparse(found) }
}

fn Layout.is_dense(self) -> Bool { @lookup is :dense(_) }

type AnyBitmap = kept(read Bitmap) | made(Bitmap)

// A sparse mask has a bitmap made for it, so only ask for one if its box can hold that.
fn Layout.bitmap(self) -> AnyBitmap {
  claim is_bitmap_of(result.cells(), self)

  if @lookup is :dense(found) { :kept(found.cells) } else { :made(painting.paint(@shape, @runs)) }
}

fn AnyBitmap.cells(self) -> read Bitmap {
  match self {
    :kept(cells) => cells
    :made(cells) => cells
  }
}
