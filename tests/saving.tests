// Saves boxes and runs as a caller would, and loads them again.

import bytes { Bytes }
import json { Json }
import maskgrid { Axes, BadRun, Cell, Layout, Offset, Run, Shape }
import ./generators { Streaks }
import ./notation { charted }

data Saved is Json, Bytes { shape: Shape, runs: List<Run> }

fn saved(layout: Layout) -> Saved { Saved { shape: layout.shape, runs: layout.runs } }

fn from_json(text: Str) -> Layout {
  loaded = json.decode<Saved>(text)
  Layout.from_runs(loaded.shape, loaded.runs)
}

fn from_bytes(written: [u8]) -> Layout? {
  loaded = try bytes.try_decode<Saved>(written)
  Layout.from_runs(loaded.shape, loaded.runs)
}

test "a layout that's saved as its box and runs still wraps when it's loaded" {
  sea = charted("oo#oo/####o", Axes { x: true })
  for loaded in [
    from_json(json.encode(saved(sea))),
    from_bytes(bytes.encode(saved(sea))) else panic("it didn't load"),
  ] {
    expect loaded == sea
    from = loaded.position(Cell { x: 4, y: 0 }) else panic("that's land")
    expect loaded.neighbors([Offset { x: 1 }]).get(from, 0) == loaded.position(Cell { x: 0, y: 0 })
  }
}

test "JSON that's written by hand may leave out what has a default" {
  loaded = from_json(
    `{"shape":{"width":5,"height":2,"depth":1,"wraps":{"x":true}},`
      + `"runs":[{"x":-2,"y":1,"size":3},{"x":1,"y":0,"size":1,"position":9}]}`
  )

  expect loaded == charted("#o###/o##oo", Axes { x: true })
  expect json.encode(saved(loaded))
    == `{"shape":{"width":5,"height":2,"depth":1,"wraps":{"x":true,"y":false,"z":false}},`
      + `"runs":[{"x":1,"y":0,"z":0,"size":1,"position":0},`
      + `{"x":0,"y":1,"z":0,"size":1,"position":1},{"x":3,"y":1,"z":0,"size":2,"position":2}]}`
}

test "a saved box with impossible sides fails to load" {
  written = json.encode(saved(charted("oo#oo/####o", Axes { x: true })))
  (width, height) = each((0, 2), (-1, 2), (1 << 40, 1 << 40))
  damaged = written.replace(`"width":5,"height":2`, "\"width\":{width},\"height\":{height}")
  expect from_json(damaged) fails json.Error { .. }
}

test "any layout is equal to the one that's loaded" (streaks: Streaks, wraps: Axes) {
  layout = streaks.grid().with_wraps(wraps).layout()
  expect from_json(json.encode(saved(layout))) == layout
  expect from_bytes(bytes.encode(saved(layout))) == layout
}

// These are written just as a box and a saved layout are, but can hold any numbers.
data Sides is Json, Bytes { width: Int, height: Int, depth: Int, wraps: Axes }
data Forged is Json, Bytes { shape: Sides, runs: List<Run> }

fn expect_loaded_as_made(sides: Sides) {
  made: Shape? = Shape(sides.width, sides.height, sides.depth, sides.wraps) catch _ { none }
  expect json.try_decode<Shape>(json.encode(sides)) == made
  expect bytes.try_decode<Shape>(bytes.encode(sides)) == made
}

test "a box loads exactly if its sides could make one" (sides: Sides) {
  expect_loaded_as_made(sides)
}

test "so it does when their product is at the limit, or would overflow" (wraps: Axes) {
  edges = [Int.min_value(), -1, 0, 1, 2, 1 << 28, (1 << 28) + 1, 1 << 32, 1 << 56, Int.max_value()]
  for width in edges {
    for height in edges {
      for depth in edges { expect_loaded_as_made(Sides { width, height, depth, wraps }) }
    }
  }
}

test "a damaged run loads, and is then refused" {
  run = Run { x: 1, y: 1, size: each(-1, Int.min_value(), Int.max_value()) }
  forged = Forged { shape: Sides { width: 5, height: 2, depth: 1, wraps: Axes {} }, runs: [run] }
  expect from_json(json.encode(forged)) fails BadRun { .. }
  expect from_bytes(bytes.encode(forged)) fails BadRun { .. }
}

test "a box that doesn't say how it wraps isn't taken to have walls" {
  expect json.decode<Shape>(`{"width":5,"height":2,"depth":1}`) fails json.Error { .. }
}
