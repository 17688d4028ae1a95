// The package's rules, in terms of its public calls alone. This file is only here for its proofs.

import ./maskgrid { Cell, Layout, Shape }

// Exactly the mask's active cells have a position.
pub fn only_active_cells_have_positions(shape: Shape, mask: [Bool], cell: Cell) -> Bool {
  claim if succeeds { result }

  Layout.from_mask(shape, mask).has(cell) == (shape.has(cell) and mask[shape.index(cell)])
}

// A position leads back to its cell, so no two cells share one.
pub proof fn a_position_leads_to_its_cell(layout: Layout, cell: Cell) {
  claim if layout.position(cell) is some(position) {
    position < layout.size and layout.cell(position) == cell
  }
}

// Every position below the size is some cell's, so there are no gaps, and no cell has two.
pub proof fn a_cell_leads_to_its_position(layout: Layout, position: Size) {
  require position < layout.size
  claim layout.position(layout.cell(position)) == position
}

pub proof fn positions_are_in_reading_order(layout: Layout, a: Cell, b: Cell) {
  claim if layout.position(a) is some(first) and layout.position(b) is some(second) {
    (first < second) == ((a.z, a.y, a.x) < (b.z, b.y, b.x))
  }
}
