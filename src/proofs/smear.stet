// Why a smear's stages and folds give the cells that its offsets lead to.

part of smear

// Whether one such bit decides a fold, as a set one does for `any`.
spec fn Rule.is_settled_by(self, is_on: Bool) -> Bool { is_on == (self is :any) }

// Whether each offset is in a group, and a group's offsets all have the same step along x.
spec fn are_groups_of(groups: [[Offset]], offsets: [Offset]) -> Bool {
  (every group in groups {
    group.size > 0 and every offset in group { offset.x == group[0].x and offsets.has(offset) }
  })
    and every offset in offsets {
      any group in groups { group.has(offset) }
    }
}

spec fn is_stage_of(stage: Stage, group: [Offset]) -> Bool {
  group.size > 0
    and stage.x == group[0].x
    and stage.folded.size == group.size
    and every i, offset in group { stage.folded[i] == Offset { ..offset, x: 0 } }
}

spec fn folded_before(stages: [Stage], at: Int) -> [Offset] {
  if 0 < at <= stages.size { stages[at - 1].folded } else { [] }
}

// Whether a stage's own steps, with any that it keeps, are those that it has folded.
spec fn follows(stage: Stage, before: [Offset]) -> Bool {
  (every row in stage.rows { stage.folded.has(row) })
    and (stage.starts_afresh or every row in before { stage.folded.has(row) })
    and every row in stage.folded {
      stage.rows.has(row) or (not stage.starts_afresh and before.has(row))
    }
}

spec fn fits(stage: Stage, shape: Shape) -> Bool {
  stage.folded.size > 0
    and -shape.width < stage.x < shape.width
    and every row in stage.folded { shape.spans(row) }
}

spec fn fit(stages: [Stage], shape: Shape) -> Bool {
  every at, stage in stages {
    fits(stage, shape) and follows(stage, folded_before(stages, at))
  }
}

// Whether the stages take exactly these steps.
spec fn are_stages_of(stages: [Stage], offsets: [Offset]) -> Bool {
  opaque

  (every stage in stages {
    every row in stage.folded { offsets.has(Offset { ..row, x: stage.x }) }
  })
    and every offset in offsets {
      any stage in stages {
        stage.x == offset.x and stage.folded.has(Offset { ..offset, x: 0 })
      }
    }
}

proof fn groups_give_stages(shape: Shape, groups: [[Offset]], stages: [Stage], offsets: [Offset]) {
  require are_groups_of(groups, offsets), stages.size == groups.size
  require every offset in offsets { shape.spans(offset) }
  require every at, stage in stages { is_stage_of(stage, groups[at]) }
  claim are_stages_of(stages, offsets), every stage in stages { fits(stage, shape) }
}

// Whether steps along y and z lead from a place to a set bit, without leaving the box.
spec fn reads_inner_row(shape: Shape, cells: [u64], place: Int, y: Int, z: Int) -> Bool {
  plane = shape.width * shape.height
  not spills(place, plane, y * shape.width) and bit(cells, place + y * shape.width + z * plane)
}

// The same, or across a seam.
spec fn reads_row(shape: Shape, cells: [u64], place: Int, row: Offset) -> Bool {
  opaque

  (y, z) =
    (way_back(row.y, shape.height, shape.wraps.y), way_back(row.z, shape.depth, shape.wraps.z))
  reads_inner_row(shape, cells, place, row.y, row.z)
    or reads_inner_row(shape, cells, place, y, row.z)
    or reads_inner_row(shape, cells, place, row.y, z)
    or reads_inner_row(shape, cells, place, y, z)
}

// The same after a step along x.
spec fn reads(shape: Shape, cells: [u64], place: Int, x: Int, row: Offset) -> Bool {
  back = way_back(x, shape.width, shape.wraps.x)
  (not spills(place, shape.width, x) and reads_row(shape, cells, place + x, row))
    or (not spills(place, shape.width, back) and reads_row(shape, cells, place + back, row))
}

proof fn reads_by_ways(shape: Shape, cells: [u64], place: Int, row: Offset, aliases: [Offset]) {
  require shape.spans(row), seams.are_aliases(aliases, shape, row)
  claim reads_row(shape, cells, place, row)
    == any way in aliases + [row] { reads_inner_row(shape, cells, place, way.y, way.z) }

  y = way_back(row.y, shape.height, shape.wraps.y)
  z = way_back(row.z, shape.depth, shape.wraps.z)
  prove (aliases + [row]).has(Offset { ..row, y })
  prove (aliases + [row]).has(Offset { ..row, z })
  prove (aliases + [row]).has(Offset { ..row, y, z })
}

// Whether the smear sets the bit at a place.
pub spec fn Smear.has(self, cells: [u64], place: Int) -> Bool {
  opaque

  (@rule is :any) == any offset in @offsets {
    @rule.is_settled_by(reads(@shape, cells, place, offset.x, offset))
  }
}

// Whether `rows` has the fold of some steps along y and z, for the places from `first` on.
spec fn Smear.is_fold(
  self,
  cells: [u64],
  folded: [Offset],
  first: Int,
  has_rows: Bool,
  rows: [u64],
) -> Bool {
  opaque

  (@rule is :any or has_rows == (folded.size > 0)) and every place in 0..64 * rows.size {
    (has_rows and @rule.is_settled_by(bit(rows, place))) == any row in folded {
      @rule.is_settled_by(reads_row(@shape, cells, first + place, row))
    }
  }
}

// Whether one of the first `count` stages decides the bit at a place.
spec fn Smear.is_settled_by_stages(self, cells: [u64], count: Int, place: Int) -> Bool {
  opaque

  any at in 0..min(count, @stages.size) {
    any row in @stages[at].folded {
      @rule.is_settled_by(reads(@shape, cells, place, @stages[at].x, row))
    }
  }
}

proof fn Smear.same_fold(
  self,
  cells: [u64],
  folded: [Offset],
  same: [Offset],
  first: Int,
  has_rows: Bool,
  rows: [u64],
) {
  require @is_fold(cells, folded, first, has_rows, rows)
  require (every row in folded { same.has(row) }), every row in same { folded.has(row) }
  claim @is_fold(cells, same, first, has_rows, rows)
}

proof fn Smear.stages_settle(self, cells: [u64], place: Int) {
  claim @has(cells, place) == ((@rule is :any) == @is_settled_by_stages(cells, @stages.size, place))
  claim @stages.size > 0

  unfold are_stages_of(@stages, @offsets)
}

// A step that doesn't spill lands on the bit of the cell that it leads to, or else outside the box.
proof fn reads_inner_by_point(shape: Shape, cells: [u64], point: Point, offset: Offset) {
  spec place = index_of(shape, point)

  require in_box(shape, point),
    every spare in volume(shape)..64 * cells.size { not bit(cells, spare) }

  claim is_set(shape, cells, stepped(point, offset))
    == (not spills(place, shape.width, offset.x)
      and reads_inner_row(shape, cells, place + offset.x, offset.y, offset.z))

  (width, plane, far) = (shape.width, shape.width * shape.height, stepped(point, offset))
  spills_by_remainder(point.z * shape.height + point.y, point.x, width, offset.x)
  if not 0 <= far.x < width { return }
  in_plane = point.y * width + far.x
  spills_by_remainder(point.z, in_plane, plane, offset.y * width)

  // With x in range, a step stays in its plane exactly if y does.
  prove (0 <= far.y * width + far.x < plane) == (0 <= far.y < shape.height)
  if not 0 <= far.y < shape.height { return }

  // A step along z needs no test, since no bit is set outside the box.
  prove place + offset.x + offset.y * width + offset.z * plane == index_of(shape, far)
}

// Of a step and its aliases, only the one that leads to the cell's home can stay in the box.
proof fn reads_by_point(shape: Shape, cells: [u64], point: Point, offset: Offset) {
  require in_box(shape, point), shape.spans(offset)
  require every place in volume(shape)..64 * cells.size { not bit(cells, place) }
  claim reads(shape, cells, index_of(shape, point), offset.x, offset)
    == is_set(shape, cells, home_of(shape, stepped(point, offset)))

  x = way_back(offset.x, shape.width, shape.wraps.x)
  y = way_back(offset.y, shape.height, shape.wraps.y)
  z = way_back(offset.z, shape.depth, shape.wraps.z)
  reads_inner_by_point(shape, cells, point, offset)
  reads_inner_by_point(shape, cells, point, Offset { ..offset, x })
  reads_inner_by_point(shape, cells, point, Offset { ..offset, y })
  reads_inner_by_point(shape, cells, point, Offset { ..offset, z })
  reads_inner_by_point(shape, cells, point, Offset { ..offset, x, y })
  reads_inner_by_point(shape, cells, point, Offset { ..offset, x, z })
  reads_inner_by_point(shape, cells, point, Offset { ..offset, y, z })
  reads_inner_by_point(shape, cells, point, Offset { x, y, z })
}

pub proof fn Smear.has_by_point(self, cells: [u64], point: Point) {
  require in_box(@shape, point),
    every place in volume(@shape)..64 * cells.size { not bit(cells, place) }
  claim @has(cells, index_of(@shape, point)) == @sets(cells, point)

  prove every offset in @offsets {
    reads(@shape, cells, index_of(@shape, point), offset.x, offset)
      == is_set(@shape, cells, home_of(@shape, stepped(point, offset)))
  } by {
    reads_by_point(@shape, cells, point, offset)
  }
}
