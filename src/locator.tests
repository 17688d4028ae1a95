fn expect_located(shape: Shape, index: Int) {
  if not 0 <= index < shape.cell_count() { return }
  cell = Locator(shape).cell(shape, index)
  expect shape.has(cell) and shape.index(cell) == index
}

test "multiplying finds the same cell as dividing, up to the largest box" (
  width: u32,
  height: u16,
) {
  for across in [1, 2, 3, 641, 65_535, 65_536, 0xffff_ffff, max(1, Int(width))] {
    down = Int(height).clamp(1, 0xffff_ffff / across)
    shape = Shape(across, down, 0xffff_ffff / across / down)
    for edge in [across, across * down, shape.cell_count() - across, shape.cell_count()] {
      for index in edge - 2..=edge + 1 { expect_located(shape, index) }
    }
  }
}
