// Shows `copying` the blocks that `pack` and `unpack` copy, without making a list of them.

part of maskgrid

// The copies that take each run from its place in the box to its positions.
type Packing { layout: read Layout }

Packing is Copies {
  spec fn blocks(self) -> [Block] { packing(@layout) }

  fn count(self) -> Size { @layout.runs.size }

  inline fn block(self, at: Size) -> Block {
    run = @layout.runs[at]
    Block { from: @layout.shape.index(run.cell(0)), to: run.position, size: run.size }
  }
}

// The copies that take each run back.
type Unpacking { layout: read Layout }

Unpacking is Copies {
  spec fn blocks(self) -> [Block] { unpacking(@layout) }

  fn count(self) -> Size { @layout.runs.size }

  inline fn block(self, at: Size) -> Block {
    run = @layout.runs[at]
    Block { from: run.position, to: @layout.shape.index(run.cell(0)), size: run.size }
  }
}
