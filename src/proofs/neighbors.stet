// Why the blocks that a step and its aliases match are the links of a box that wraps.

part of neighbors

// Whether the blocks pair each source cell with the target that any of the ways leads to.
spec fn are_landings(blocks: [Block], sources: [Run], targets: [Run], ways: [Offset]) -> Bool {
  every from: Size {
    every to: Size {
      pairs(blocks, from, to) == any way in ways { is_match(sources, targets, way, from, to) }
    }
  }
}

// No cell is matched by two ways, since one of them would leave the box.
proof fn ways_start_apart(
  shape: Shape,
  sources: [Run],
  targets: [Run],
  earlier: [Offset],
  way: Offset,
  matched: [Block],
  found: [Block],
) {
  require positions_rise(sources, 1 << 56), are_inside(targets, shape)
  require every other in earlier { seams.is_a_lap_from(shape, other, way) }
  require are_joined(matched), stay_below(matched, 1 << 56, 1 << 56)
  require are_joined_by_start(found), stay_below(found, 1 << 56, 1 << 56)
  require are_landings(found, sources, targets, earlier)
  require every from: Size {
    every to: Size {
      pairs(matched, from, to) == is_match(sources, targets, way, from, to)
    }
  }

  claim start_apart(matched, found)

  prove every a in matched {
    every b in found { a.from + a.size <= b.from or b.from + b.size <= a.from }
  } by {
    from = max(a.from, b.from)
    if from < a.from + a.size and from < b.from + b.size {
      prove pairs(matched, from, a.to + (from - a.from))
      prove pairs(found, from, b.to + (from - b.from))
    }
  }
}

// Parts of the runs match a cell's position if they have both it and the cell that it leads to.
proof fn parts_match(
  sources: [Run],
  targets: [Run],
  active: [Run],
  point: Point,
  from: Int,
  to: Int,
) {
  require are_ordered(active), positions_rise(active, 1 << 56), places(active, point, from)
  require are_parts(sources, active), are_parts(targets, active)
  claim every way: Offset {
    is_match(sources, targets, way, from, to)
      == (covers(sources, point)
        and covers(targets, stepped(point, way))
        and places(active, stepped(point, way), to))
  }
}

// Whether the sources are those with a clear `sweep`, among the cells whose `step` lands on an
// active one.
spec fn are_sources(
  sources: [Run],
  shape: Shape,
  active: [Run],
  step: Offset,
  sweep: Offset,
) -> Bool {
  every point: Point {
    if in_box(shape, point) and covers(active, home_of(shape, stepped(point, step))) {
      is_clear(shape, active, point, sweep) == covers(sources, point)
    }
  }
}

proof fn landings_are_links(
  shape: Shape,
  sources: [Run],
  active: [Run],
  offset: Offset,
  step: Offset,
  aliases: [Offset],
  found: [Block],
) {
  require are_ordered(active), are_inside(active, shape), positions_rise(active, 1 << 56)
  require shape.spans(step), seams.are_aliases(aliases, shape, step)
  require every point: Point {
    home_of(shape, stepped(point, step)) == home_of(shape, stepped(point, offset))
  }

  require are_parts(sources, active), are_sources(sources, shape, active, step, offset)
  require are_landings(found, sources, active, aliases + [step])
  claim are_links(found, shape, active, offset)

  prove every point: Point {
    every from: Size {
      every to: Size {
        if places(active, point, from) {
          pairs(found, from, to) == is_link(shape, active, point, offset, to)
        }
      }
    }
  } by {
    home = home_of(shape, stepped(point, step))
    parts_match(sources, active, active, point, from, to)
    seams.alias_leads_home(shape, aliases, step, point, home)
    prove pairs(found, from, to) == (covers(sources, point) and places(active, home, to))
  }
}

// A step that crosses a seam only sweeps cells that are within reach of it.
proof fn clear_within_reach(
  shape: Shape,
  near: [Run],
  active: [Run],
  offset: Offset,
  point: Point,
) {
  spec home = home_of(shape, stepped(point, offset))

  require shape.spans(offset), in_box(shape, point)
  require every each: Point {
    covers(near, each) == (covers(active, each) and seams.is_within_reach(shape, each, offset))
  }

  claim if in_box(shape, home) and not in_box(shape, stepped(point, offset)) {
    is_clear(shape, near, point, offset) == is_clear(shape, active, point, offset)
  }
}

proof fn landings_are_seam_links(
  shape: Shape,
  sources: [Run],
  near: [Run],
  active: [Run],
  offset: Offset,
  aliases: [Offset],
  found: [Block],
) {
  require are_ordered(active), are_inside(active, shape), positions_rise(active, 1 << 56)
  require shape.spans(offset), seams.are_aliases(aliases, shape, offset)
  require every each: Point {
    covers(near, each) == (covers(active, each) and seams.is_within_reach(shape, each, offset))
  }

  require are_parts(sources, active), are_parts(near, active)
  require are_sources(sources, shape, near, offset, offset)
  require are_landings(found, sources, near, aliases)
  claim are_seam_links(found, shape, active, offset)

  prove every point: Point {
    every from: Size {
      every to: Size {
        if places(active, point, from) {
          pairs(found, from, to)
            == (not in_box(shape, stepped(point, offset))
              and is_link(shape, active, point, offset, to))
        }
      }
    }
  } by {
    home = home_of(shape, stepped(point, offset))
    parts_match(sources, near, active, point, from, to)
    seams.alias_leads_home(shape, aliases, offset, point, home)
    clear_within_reach(shape, near, active, offset, point)
    prove pairs(found, from, to)
      == (not in_box(shape, stepped(point, offset))
        and covers(sources, point)
        and covers(near, home)
        and places(active, home, to))
  }
}
