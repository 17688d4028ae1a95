// Saves boxes and runs as a caller would, and loads them again.

import bytes { Bytes }
import json { Json }
import maskgrid { Axes, Cell, Layout, Offset, Run, Shape }
import ./model { charted }

data Saved is Json, Bytes { shape: Shape, runs: List<Run> }

fn saved(layout: Layout) -> Saved { Saved { shape: layout.shape, runs: layout.runs } }

fn from_json(text: Str) -> Layout {
  loaded = json.decode<Saved>(text)
  Layout.from_runs(loaded.shape, loaded.runs)
}

fn from_bytes(written: [u8]) -> Layout? {
  loaded = try bytes.try_decode<Saved>(written)
  Layout.from_runs(loaded.shape, loaded.runs)
}

test "a layout that's saved as its box and runs still wraps when it's loaded" {
  sea = charted("oo#oo/####o", Axes { x: true })
  for loaded in [
    from_json(json.encode(saved(sea))),
    from_bytes(bytes.encode(saved(sea))) else panic("it didn't load"),
  ] {
    expect loaded == sea
    from = loaded.position(Cell { x: 4, y: 0 }) else panic("that's land")
    expect loaded.neighbors([Offset { x: 1 }]).get(from, 0) == loaded.position(Cell { x: 0, y: 0 })
  }
}

test "a saved box with impossible sides fails to load" {
  written = json.encode(saved(charted("oo#oo/####o", Axes { x: true })))
  (width, height) = each((0, 2), (-1, 2), (1 << 40, 1 << 40))
  damaged = written.replace(`"width":5,"height":2`, "\"width\":{width},\"height\":{height}")
  expect from_json(damaged) fails json.Error { .. }
}
