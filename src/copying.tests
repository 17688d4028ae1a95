// Only arrays of millions are gathered on all cores, so this gives both ways the same small ones.

data Piece { gap: u8, from: u8, size: u8 }

test "both ways of gathering agree with copying a value at a time" (
  pieces: List<Piece>,
  last_gap: u8,
  spare: u8,
) {
  var blocks = List<Block>(), expected = List<Text>()
  for piece in pieces {
    expected.grow_by(piece.gap % 4, "filler")
    block = Block { from: piece.from, to: expected.size, size: 1 + piece.size % 12 }
    blocks.push(block)
    for along in 0..block.size { expected.push("{block.from + along}") }
  }

  expected.grow_by(last_gap, "filler")
  needed = blocks.map(block => block.from + block.size).max() else 0
  source = List.filled_by(needed + spare, from => "{from}")
  copies = StoredCopies { list: blocks }
  expect append_blocks(copies, source, expected.size, "filler") == expected
  expect overwrite_blocks(copies, source, expected.size, "filler") == expected
}

test "gathering on all cores fills gaps that start, end or lie wholly in any core's share" {
  (gap, size) = (each(1, 7, share, 2 * share + 1), each(share - 1, share, 3000))
  blocks = List.filled_by(3, at => Block { from: at * size, to: gap + at * (size + gap), size })
  source = List.filled_by(each(3 * size, 3 * size + 9 * share), from => from)
  (copies, total) = (StoredCopies { list: blocks }, 3 * size + 4 * gap)
  expect overwrite_blocks(copies, source, total, -1) == append_blocks(copies, source, total, -1)
}
