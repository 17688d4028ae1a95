// The usual sets of offsets.

import ./geometry { Offset }

// Lists the steps to the cells that touch a cell in a grid of two or three dimensions, along at
// most `max_axes` axes at once. They're in reading order, so the last is opposite the first, and so
// on.
pub fn touching(dimensions: Int, max_axes: Int) -> List<Offset> {
  var offsets = List<Offset>()
  z_reach = Int(dimensions == 3)
  for z in -z_reach..=z_reach {
    for y in -1..=1 {
      for x in -1..=1 {
        if 1 <= x.abs() + y.abs() + z.abs() <= max_axes { offsets.push(Offset { x, y, z }) }
      }
    }
  }

  offsets
}
