// Dye spreads through a bay, and then the tide comes in and goes out again.

import maskgrid { Cell, Layout, Neighbors, Shape, sides_2d }

// A # is land. The pond on the right only touches the bay at a corner.
const chart = """
  ##############################
  ###.......####################
  #...........######......######
  #.....##.....####........#####
  #.....###................#####
  ##.....#......###........#####
  ###..........#####.......#####
  #####......##############...##
  #########################...##
  ##############################
  """

// Each cell trades a fifth of the difference with each neighbor, so no dye is made or lost.
fn spread(edit dye: List<F64>, neighbors: Neighbors, steps: Int) {
  for _ in 0..steps {
    dye = List.filled_by(dye.size, position => {
      var level = dye[position]
      for direction in 0..neighbors.offsets.size {
        other = neighbors.get(position, direction) else continue
        level += (dye[other] - dye[position]) / 5.0
      }

      level
    })
  }
}

fn show(title: Str, sea: Layout, dye: [F64]) {
  Console.print("{title}: {sea.size} wet cells, holding {dye.sum().to_fixed(1)} of dye")
  shades = dye.map(level => " .:-=+*%"[level.ceil().to_int_clamped(0, 7)])
  for row in sea.unpack(shades, inactive: '#').chunks(sea.shape.width) {
    Console.print(row.utf8_lossy())
  }
}

fn main() {
  rows = chart.lines()
  sea = Layout.from_test(Shape(rows[0].size, rows.size), cell => rows[cell.y][cell.x] != '#')
  var dye = sea.filled_by(cell => if cell == Cell { x: 11, y: 4 } { 300.0 } else { 0.0 })
  spread(edit dye, sea.neighbors(sides_2d), steps: 100)
  show("Low tide", sea, dye)

  flood = sea.grow(sides_2d)
  dye = flood.plan.carry(dye, fresh: 0.0)
  spread(edit dye, flood.layout.neighbors(sides_2d), steps: 100)
  Console.print("\nThe flood moves {sea.size} values in {flood.plan.copies.size} copies.")
  show("High tide", flood.layout, dye)

  ebb = flood.layout.intersection(sea)
  Console.print("\nThe ebb leaves some dye on the shore.")
  show("Low tide", ebb.layout, ebb.plan.carry(dye, fresh: 0.0))
}
