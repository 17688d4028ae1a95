// Masks and offsets to try the package on, beside the model or the plain version.

import maskgrid { Offset, Shape }
import random
import ./model { Mask, box_cells, mask_where }
import ./plain { Grid, grid_where }

// What a test generates in place of a mask, so that empty, sparse, dense and full ones all come up.
pub data Box3 { width: Width, height: Height, depth: Depth }
pub data Speckle { eighths_active: Eighths, seed: u32 }
pub type Width = Int where 1 <= it <= 9
pub type Height = Int where 1 <= it <= 4
pub type Depth = Int where 1 <= it <= 3
pub type Eighths = Int where 0 <= it <= 8

pub fn speckled(box: Box3, speckle: Speckle) -> Mask {
  var rng = random.new(speckle.seed)
  mask_where(Shape(box.width, box.height, box.depth), _ => rng.below(8) < speckle.eighths_active)
}

// Lists all the masks of a small box.
pub fn every_mask(shape: Shape) -> List<Mask> {
  cells = box_cells(shape)
  List.filled_by(1 << cells.size, bits => {
    mask_where(shape, cell => (bits >> (cells.find(cell) else panic("it's in the box"))) % 2 == 1)
  })
}

// What a test generates in place of an offset, since most offsets would leave a small box.
pub data Step { x: Reach, y: Reach, z: Reach }
pub type Reach = Int where -2 <= it <= 2

pub fn Step.offset(self) -> Offset { Offset { x: @x, y: @y, z: @z } }

// Offsets that leave every box, and would overflow if they were added to a cell.
pub fn extreme_offsets() -> List<Offset> {
  [Int.min_value(), Int.max_value()].flat_map(far => {
    [Offset { x: far }, Offset { y: far }, Offset { z: far }]
  })
}

// Makes a mask of active and inactive stretches, which go on through the ends of rows. Their
// lengths are of every order of magnitude up to 2^`scale`.
pub fn streaked(shape: Shape, scale: Int, seed: Int) -> Grid {
  var rng = random.new(seed), is_active = rng.below(2) == 0, left = 0
  grid_where(shape, _ => {
    if left == 0 {
      (is_active, left) = (not is_active, 1 + rng.below(1 << rng.below(scale + 1)))
    }

    left -= 1
    is_active
  })
}

// What a test generates in place of a larger mask, for the plain version. Its rows span several
// words of a bitmap, and the larger scales leave too few runs for one.
pub data Streaks { width: Span, height: Side, depth: Side, scale: Scale, seed: u32 }
pub type Span = Int where 1 <= it <= 200
pub type Side = Int where 1 <= it <= 5
pub type Scale = Int where 0 <= it <= 12

pub fn Streaks.grid(self) -> Grid { streaked(Shape(@width, @height, @depth), @scale, @seed) }

// A few short runs in a large box.
pub fn specks(shape: Shape, seed: Int) -> Grid {
  var rng = random.new(seed), left = 0
  grid_where(shape, _ => {
    left = if rng.below(20_000) == 0 { 9 } else { left - 1 }
    left > 0
  })
}

// Boxes that are split among cores, with rows that are shorter and longer than a core's share.
pub fn large_shapes() -> List<Shape> {
  [Shape(64, 48, 48), Shape(67, 45, 47), Shape(3, 7, 6500), Shape(1, 140_000), Shape(70_001, 2)]
}
