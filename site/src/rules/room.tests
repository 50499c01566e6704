import ./pictures { room_of }

expect room_of("#### ####").area() == 8
expect room_of("..... .#### .####") == room_of("#### ####")
expect room_of("#### ###.") fails Flaw.too_small
expect room_of("") fails Flaw.too_small
expect room_of("##.. ##.. ..## ..##") fails Flaw.in_pieces
expect room_of("### #.# ###").area() == 8

// Each square starts as a piece of its own, and two pieces merge wherever they share a side.
fn count_pieces(squares: [Square]) -> Int {
  var pieces = List.filled_by(squares.size, index => index)
  for one, a in squares {
    for other, b in squares {
      if (a.x - b.x).abs() + (a.y - b.y).abs() != 1 { continue }
      (kept, merged) = (pieces[one], pieces[other])
      pieces = pieces.map(piece => if piece == merged { kept } else { piece })
    }
  }

  Set.of(pieces).size
}

test "a sketch is refused just when it's too small or in pieces" {
  patch = Block(3, 5, 4, 3).squares()
  for bits in 0..1 << 12 {
    sketched = patch.filter(it => (bits >> (4 * (it.y - 5) + it.x - 3)) & 1 == 1)
    if sketched.size < 8 {
      expect Room(sketched) fails Flaw.too_small
    } else if count_pieces(sketched) > 1 {
      expect Room(sketched) fails Flaw.in_pieces
    } else {
      expect Room(sketched.reversed()) == Room(sketched)
    }
  }
}
