#!/bin/sh
# Adds the package to a new program, and proves that program's own claims. They only hold if the
# package's do, for a caller's types and closures.
set -eu
. support/new_caller.sh

new_caller <<'END'
import local/maskgrid { Cell, Layout, Plan, Shape, plan_leads_to_cell, sides_2d }

fn is_sea(shape: Shape, coast: Int, cell: Cell) -> Bool {
  claim result == (shape.has(cell) and cell.x < coast)

  Layout.from_test(shape, each => each.x < coast).has(cell)
}

fn heat_at(sea: Layout, heat: [F32], cell: Cell) -> F32? {
  require heat.size == sea.size
  claim never panics
  claim (result is not none) == sea.has(cell)

  heat[try sea.position(cell)]
}

fn heat_after_flood(sea: Layout, heat: [F32], cell: Cell) -> F32? {
  require heat.size == sea.size
  claim succeeds and (not sea.has(cell) or identical(result, heat_at(sea, heat, cell)))

  flood = sea.grow(sides_2d)
  proof plan_leads_to_cell(flood.plan, sea, flood.layout, cell)
  heat_at(flood.layout, flood.plan.carry(heat, 0.0), cell)
}

fn names_after_flood(sea: Layout, plan: Plan, chart: [Text], edit names: [Text]) {
  claim never panics

  plan.carry_into(sea.pack(chart), edit names)
}

fn main() {
  (shape, cell) = (Shape(4, 3), Cell { x: 1, y: 1 })
  sea = Layout.from_test(shape, each => is_sea(shape, 2, each))
  Console.print("{heat_after_flood(sea, sea.filled(F32(10)), cell) else 0}")
  var names = sea.filled<Text>("")
  names_after_flood(sea, sea.plan_to(sea), sea.unpack(sea.filled<Text>("sea"), "land"), edit names)
  Console.print("{names}")
}
END
stet prove --thorough
