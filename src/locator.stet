// Goes between a cell and its index in the box, by multiplying in place of dividing.

import ./geometry { Cell, Shape }
import ./indexing { index_of, volume }
import ./meaning { in_box, point_of }

// One, to a number that has 64 bits of fraction.
spec fn one() -> Int { 1 << 64 }

pub type Locator { width: u32, height: u32, depth: u32, per_plane: u64 }
  where Int(width) * height * depth <= u32.max_value()
  claim @width >= 1, @height >= 1, @depth >= 1
  claim 0 < one() - @per_plane * (@height * @width) <= @height * @width

Locator is Equal

pub fn Locator.new(shape: Shape) -> Locator {
  claim result.is_for(shape)

  Locator {
    width: u32(shape.width),
    height: u32(shape.height),
    depth: u32(shape.depth),
    per_plane: u64.max_value() / u64(shape.width * shape.height),
  }
}

pub spec fn Locator.is_for(self, shape: Shape) -> Bool {
  @width == shape.width and @height == shape.height and @depth == shape.depth
}

pub proof fn locators_are_equal(a: Locator, b: Locator, shape: Shape) {
  require a.is_for(shape), b.is_for(shape)
  claim a == b
}

pub fn Locator.cell_count(self) -> Int { Int(@width) * @height * @depth }

// The parameters that start with _ are only for the proofs.
pub inline fn Locator.index(self, _shape: Shape, cell: Cell) -> Int? {
  proved require @is_for(_shape)
  claim never panics
  claim (result is not none) == in_box(_shape, point_of(cell))
  claim if result is some(index) {
    index == index_of(_shape, point_of(cell)) and 0 <= index < volume(_shape)
  }

  if not (0 <= cell.x < @width and 0 <= cell.y < @height and 0 <= cell.z < @depth) { return none }
  (cell.z * @height + cell.y) * @width + cell.x
}

// Each product has 64 bits of fraction, and the fraction of one gives the next coordinate. The
// reciprocal was rounded down, and adding 1 to the index makes up for that exactly, below 2^32.
pub inline fn Locator.cell(self, _shape: Shape, index: Size) -> Cell {
  claim if @is_for(_shape) and index < volume(_shape) {
    in_box(_shape, point_of(result)) and index_of(_shape, point_of(result)) == index
  }

  scaled = u64(index + 1)
  rows = i128(scaled *% @per_plane) * i128(@height)
  cells = i128(u64.wrap(rows)) * i128(@width)
  proof if index < Int(@width) * @height * @depth {
    digits_are_exact(@width, @height, @depth, @per_plane, index)
  }

  Cell { x: Int(cells >> 64), y: Int(rows >> 64), z: Int(scaled.mul_high(@per_plane)) }
}

proof fn digits_are_exact(width: Int, height: Int, depth: Int, per_plane: Int, index: Int) {
  spec planes = (index + 1) * per_plane
  spec rows = planes % one() * height
  spec cells = rows % one() * width

  require width >= 1, height >= 1, depth >= 1, per_plane >= 0
  require 0 <= index < width * height * depth, width * height * depth < 1 << 32
  require 0 < one() - per_plane * (height * width) <= height * width

  claim 0 <= planes / one() < depth, 0 <= rows / one() < height, 0 <= cells / one() < width
  claim (planes / one() * height + rows / one()) * width + cells / one() == index

  // The reciprocal is short by less than one part in 2^32, so the whole error is under 1.
  error = (index + 1) * (one() - per_plane * (height * width))

  // The first product gives z, and leaves the same error for the index within the plane.
  next_digit(planes, height * width, index, error)

  // The second gives y in the same way, and what it leaves is x.
  next_digit(rows, width, index - planes / one() * (height * width), error)
}

// If a product is just short of (number + 1) / divisor, its whole part is the quotient, and its
// fraction is just as short for the remainder.
proof fn next_digit(product: Int, divisor: Int, number: Int, error: Int) {
  spec remainder = number - product / one() * divisor

  require product >= 0, divisor >= 1, 0 < error < one()
  require product * divisor == (number + 1) * one() - error

  claim product % one() * divisor == (remainder + 1) * one() - error
  claim 0 <= remainder < divisor
}
