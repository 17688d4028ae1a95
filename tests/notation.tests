// Short ways to write a layout, or a list of blocks, in a test.

import maskgrid { Axes, Block, Layout, Shape }

// Reads a picture such as "oo#/o##|ooo/###", in which o is an active cell and # an inactive one.
// A / ends a row, and a | ends a layer.
pub fn charted(picture: Str, wraps: Axes = Axes {}) -> Layout {
  layers = picture.split('|').map(layer => layer.split('/').list())
  shape = Shape(layers[0][0].size, layers[0].size, layers.size, wraps)
  Layout.from_test(shape, cell => layers[cell.z][cell.y][cell.x] == 'o')
}

pub fn blocks(triples: [(Size, Size, Size)]) -> List<Block> {
  triples.map(((from, to, size)) => Block { from, to, size })
}
