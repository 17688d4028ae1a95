// The masks and margins that the tests, the scripts and the benchmarks share.

import maskgrid { Layout, Offset, Shape }

pub fn length_squared(step: Offset) -> Int { step.x * step.x + step.y * step.y + step.z * step.z }

// Every offset that's no longer than the radius, in reading order. That includes (0, 0, 0).
pub fn ball(radius: Int) -> List<Offset> { offsets_within(radius, z_reach: radius) }

// The offsets of a ball whose z is 0.
pub fn disc(radius: Int) -> List<Offset> { offsets_within(radius, z_reach: 0) }

fn offsets_within(radius: Int, z_reach: Int) -> List<Offset> {
  var offsets = List<Offset>()
  for z in -z_reach..=z_reach {
    for y in -radius..=radius {
      for x in -radius..=radius {
        offset = Offset { x, y, z }
        if length_squared(offset) <= radius * radius { offsets.push(offset) }
      }
    }
  }

  offsets
}

// A checkerboard, which is the same in each layer.
pub fn squares(shape: Shape, side: Int) -> Layout {
  Layout.from_test(shape, cell => (cell.x / side + cell.y / side) % 2 == 0)
}

// The depth in levels of an ocean of 1440 x 720, in reading order. It's negative on land.
pub fn sea_floor() -> List<F64> {
  List.filled_by(1440 * 720, at => {
    (x, y) = (F64(at % 1440), F64(at / 1440))
    21.5
      + 42.0 * (x / 130.0).sin() * (y / 95.0).cos()
      + 14.0 * (x / 23.0 + y / 31.0).sin()
      + 5.5 * (x / 7.1 - y / 5.3).sin()
      + 1.55 * (x / 1.9 + y / 2.3).sin()
  })
}
