// Carries, unpacks and packs just over 2^22 texts in a built program, where those calls start to
// use all cores.

import maskgrid { Layout, Shape }
import /support/checks { check }

fn main() {
  shape = Shape(2048, 2049)
  (sea, full) = (Layout.from_test(shape, cell => cell.x != 0), Layout.from_test(shape, _ => true))
  names = sea.filled_by(cell => cell).map(cell => "{cell.x},{cell.y}")
  carried = sea.plan_to(full).carry(names, fresh: "new")
  check(carried.size == 4_196_352, "each cell of the box has a value")
  check(carried.count(name => name == "new") == 2049, "each row has one fresh value")
  check(carried[2048] == "new" and carried[2049] == "1,1", "a row starts with the fresh value")
  check(carried.last() == "2047,2048", "the last cell keeps its value")
  check(sea.unpack(names, inactive: "new") == carried, "unpacking gives the same array")
  check(sea.pack(carried) == names, "packing gives the old values back")

  // That packed array is still under 2^22 values, and this one isn't.
  holed = Layout.from_test(shape, cell => cell.x != 7 or cell.y % 2 == 0)
  check(holed.size > 1 << 22, "this is packed on all cores")
  check(
    holed.pack(carried) == holed.filled_by(cell => cell).map(cell => carried[shape.index(cell)]),
    "packing leaves each value with its cell",
  )
}
