// Why a mask's links and changes turn with it.

part of proved

// Whether one layout is another that's been moved by `turn`, along only axes that wrap.
spec fn is_turned(turned: Layout, layout: Layout, turn: Offset) -> Bool {
  shape = layout.shape
  turned.shape == shape
    and (shape.wraps.x or turn.x == 0)
    and (shape.wraps.y or turn.y == 0)
    and (shape.wraps.z or turn.z == 0)
    and every point: Point {
      if in_box(shape, point) {
        covers(turned.runs, home_of(shape, stepped(point, turn))) == covers(layout.runs, point)
      }
    }
}

// The point that's as far from `to` as this one is from `from`.
spec fn shifted(point: Point, from: Point, to: Point) -> Point {
  Point { x: point.x - from.x + to.x, y: point.y - from.y + to.y, z: point.z - from.z + to.z }
}

// Going from a point to `far` and then turning leads to the same cell as turning and then going as
// far.
proof fn step_turns(layout: Layout, turned: Layout, turn: Offset, point: Point, far: Point) {
  spec shape = layout.shape
  spec other = home_of(shape, stepped(point, turn))
  spec other_end = home_of(shape, shifted(far, point, other))

  require is_turned(turned, layout, turn)

  claim home_of(shape, stepped(home_of(shape, far), turn)) == other_end
  claim covers(layout.runs, home_of(shape, far)) == covers(turned.runs, other_end)

  origin = Point { x: 0, y: 0, z: 0 }
  sums_agree(shape, other, stepped(point, turn), shifted(far, point, origin))
  sums_agree(shape, home_of(shape, far), far, stepped(origin, turn))
}

proof fn steps_turn(layout: Layout, turned: Layout, turn: Offset, point: Point) {
  spec shape = layout.shape
  spec other = home_of(shape, stepped(point, turn))

  require is_turned(turned, layout, turn)

  claim every step: Offset {
    covers(layout.runs, home_of(shape, stepped(point, step)))
        == covers(turned.runs, home_of(shape, stepped(other, step)))
      and covers(layout.runs, home_of(shape, stepped_back(point, step)))
        == covers(turned.runs, home_of(shape, stepped_back(other, step)))
  } by {
    step_turns(layout, turned, turn, point, stepped(point, step))
    step_turns(layout, turned, turn, point, stepped_back(point, step))
  }
}

proof fn links_turn(layout: Layout, turned: Layout, turn: Offset, point: Point, offset: Offset) {
  spec shape = layout.shape
  spec other = home_of(shape, stepped(point, turn))

  require is_turned(turned, layout, turn)

  claim is_clear(shape, layout.runs, point, offset) == is_clear(shape, turned.runs, other, offset)
  claim home_of(shape, stepped(home_of(shape, stepped(point, offset)), turn))
    == home_of(shape, stepped(other, offset))

  step_turns(layout, turned, turn, point, stepped(point, offset))
  prove every far: Point {
    covers(layout.runs, home_of(shape, far))
      == covers(turned.runs, home_of(shape, shifted(far, point, other)))
  } by {
    step_turns(layout, turned, turn, point, far)
  }

  prove every far: Point {
    covers(turned.runs, home_of(shape, far))
      == covers(layout.runs, home_of(shape, shifted(far, other, point)))
  }
}
