// Lemmas that lead from what's proved of bitmaps and blocks to what a layout claims.

part of maskgrid

// A box and a mask have only one layout, however it was made.
internal proof fn layouts_are_equal(a: Layout, b: Layout) {
  require a.shape == b.shape, every point: Point { covers(a.runs, point) == covers(b.runs, point) }
  claim a == b

  runs_are_equal(a.runs, a.size, b.runs, b.size)
  if a.lookup is :dense(left) and b.lookup is :dense(right) {
    dense.is_unique(left, right, a.shape, a.runs, a.size)
  }

  if a.lookup is :sparse(left) and b.lookup is :sparse(right) {
    sparse.is_unique(left, right, a.shape, a.runs, a.size)
  }
}

spec fn is_bitmap_of(cells: Bitmap, layout: Layout) -> Bool {
  cells.size == volume(layout.shape) and has_cells(layout.shape, cells.words, layout.runs)
}

proof fn bits_are_cells(cells: Bitmap, layout: Layout) {
  require is_bitmap_of(cells, layout)
  claim every point: Point {
    covers(layout.runs, point) == is_set(layout.shape, cells.words, point)
  } by {
    covers_by_bit(layout.shape, cells.words, layout.runs, point)
  }
}

proof fn plans_by_bits(moves: Plan, before: Layout, olds: Bitmap, after: Layout, news: Bitmap) {
  require before.shape == after.shape, is_bitmap_of(olds, before), is_bitmap_of(news, after)
  require moves.old_size == rank(olds.words, olds.size),
    moves.new_size == rank(news.words, news.size)
  require moves_bits(moves.copies, olds.words, news.words, olds.size)
  claim is_plan(moves, before, after)

  size_is_rank(before.shape, olds.words, before.runs, before.size)
  bits_move_cells(
    moves.copies, before.shape, olds.words, before.runs, before.size, news.words, after.runs,
    after.size,
  )
}

// A link either crosses a seam, or is one that the box would have with walls.
proof fn links_split(layout: Layout, offset: Offset) {
  spec (shape, walled) = (layout.shape, layout.shape.with_wraps(Axes {}))

  claim every point: Point {
    every to: Size {
      if in_box(shape, point) {
        is_link(walled, layout.runs, point, offset, to)
          == (in_box(shape, stepped(point, offset))
            and is_link(shape, layout.runs, point, offset, to))
      }
    }
  }
}

// So the two kinds of block never start from the same position.
proof fn kinds_start_apart(layout: Layout, offset: Offset, inner: [Block], crossing: [Block]) {
  require neighbors.are_links(inner, layout.shape.with_wraps(Axes {}), layout.runs, offset)
  require neighbors.are_seam_links(crossing, layout.shape, layout.runs, offset)
  require stay_below(inner, layout.size, layout.size),
    stay_below(crossing, layout.size, layout.size)
  require are_joined_by_start(inner), are_joined_by_start(crossing)
  claim blocks.start_apart(inner, crossing)

  prove every a in inner {
    every b in crossing { a.from + a.size <= b.from or b.from + b.size <= a.from }
  } by {
    from = max(a.from, b.from)
    if from < a.from + a.size and from < b.from + b.size {
      point = point_of(layout.cell(from))
      prove pairs(inner, from, a.to + (from - a.from))
      prove pairs(crossing, from, b.to + (from - b.from))
      prove in_box(layout.shape, stepped(point, offset))
    }
  }
}

spec fn are_opposite(a: Offset, b: Offset) -> Bool { a.x == -b.x and a.y == -b.y and a.z == -b.z }

spec fn are_steps_back(back: [Offset], steps: [Offset]) -> Bool {
  back.size == steps.size + 1
    and back[0] == Offset {}
    and every at, step in steps { are_opposite(back[at + 1], step) }
}

proof fn grows_by_bits(layout: Layout, cells: Bitmap, offsets: [Offset], growth: Smear) {
  require is_bitmap_of(cells, layout), growth.shape == layout.shape, growth.rule is :any
  require are_steps_back(growth.offsets, offsets)
  claim every point: Point {
    is_grown(layout, offsets, point)
      == (in_box(layout.shape, point) and growth.sets(cells.words, point))
  } by {
    covers_by_bit(layout.shape, cells.words, layout.runs, point)
    prove every offset in offsets {
      source = home_of(layout.shape, stepped_back(point, offset))
      covers(layout.runs, source) == is_set(layout.shape, cells.words, source)
    }
  }
}

proof fn shrinks_by_bits(layout: Layout, cells: Bitmap, offsets: [Offset], shrinkage: Smear) {
  require is_bitmap_of(cells, layout), shrinkage.shape == layout.shape, shrinkage.rule is :all
  require shrinkage.offsets == offsets + [Offset {}]
  claim every point: Point {
    is_left(layout, offsets, point)
      == (in_box(layout.shape, point) and shrinkage.sets(cells.words, point))
  } by {
    covers_by_bit(layout.shape, cells.words, layout.runs, point)
  }
}

// The copies that `pack` makes.
spec fn packing(layout: Layout) -> [Block] {
  claim result.size == layout.runs.size
  claim every at, run in layout.runs {
    result[at].from == start_of(layout.shape, run)
      and result[at].to == run.position
      and result[at].size == run.size
  }

  claim are_in_order(result), stay_below(result, volume(layout.shape), layout.size)
  claim leave_no_gaps(result, layout.size)

  runs_fit(layout.shape, layout.runs)
  layout.runs.map(run => Block {
    from: start_of(layout.shape, run),
    to: run.position,
    size: run.size,
  })
}

// The copies that `unpack` makes.
spec fn unpacking(layout: Layout) -> [Block] {
  claim result.size == layout.runs.size
  claim every at, run in layout.runs {
    result[at].to == start_of(layout.shape, run)
      and result[at].from == run.position
      and result[at].size == run.size
  }

  claim are_in_order(result), stay_below(result, layout.size, volume(layout.shape))

  runs_fit(layout.shape, layout.runs)
  starts_rise(layout.shape, layout.runs)
  layout.runs.map(run => Block {
    from: run.position,
    to: start_of(layout.shape, run),
    size: run.size,
  })
}

proof fn runs_fit(shape: Shape, active: [Run]) {
  require are_inside(active, shape)
  claim every run in active {
    0 <= start_of(shape, run) and start_of(shape, run) + run.size <= volume(shape)
  }
}

proof fn size_fits_box(layout: Layout) {
  claim layout.size <= volume(layout.shape)

  runs_fit(layout.shape, layout.runs)
  if layout.runs.size > 0 { position_is_at_most_index(layout, layout.runs.size - 1) }
}

proof fn position_is_at_most_index(layout: Layout, at: Int) {
  require 0 <= at < layout.runs.size
  decreases at
  claim layout.runs[at].position <= start_of(layout.shape, layout.runs[at])

  starts_rise(layout.shape, layout.runs)
  if at > 0 { position_is_at_most_index(layout, at - 1) }
}

proof fn packs_cells<T: Exact>(layout: Layout, blocks: [Block], values: [T], whole: [T]) {
  require blocks == packing(layout), has_copies(values, blocks, whole)
  claim every point: Point {
    every position in 0..values.size {
      if places(layout.runs, point, position) {
        0 <= index_of(layout.shape, point) < whole.size
          and identical(values[position], whole[index_of(layout.shape, point)])
      }
    }
  }
}

proof fn unpacks_cells<T: Exact>(
  layout: Layout,
  blocks: [Block],
  whole: [T],
  values: [T],
  inactive: T,
) {
  require blocks == unpacking(layout),
    has_copies(whole, blocks, values),
    whole.size == volume(layout.shape)
  require every index in 0..whole.size {
    is_written(blocks, index) or identical(whole[index], inactive)
  }

  claim every point: Point {
    every position in 0..values.size {
      if places(layout.runs, point, position) {
        0 <= index_of(layout.shape, point) < whole.size
          and identical(whole[index_of(layout.shape, point)], values[position])
      }
    }
  }

  claim every point: Point {
    if in_box(layout.shape, point) and not covers(layout.runs, point) {
      0 <= index_of(layout.shape, point) < whole.size
        and identical(whole[index_of(layout.shape, point)], inactive)
    }
  } by {
    index_leads_back(layout.shape, point)
  }
}
