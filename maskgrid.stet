// Dense storage for only the active cells of a masked grid, in two or three dimensions.

pub module

import ./src/geometry

pub type Cell = geometry.Cell
pub type Shape = geometry.Shape
pub type BadShape = geometry.BadShape
