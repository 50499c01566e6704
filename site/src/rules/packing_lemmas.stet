// Facts about lists that the proofs in packing.stet need.
part of packing

proof fn is_apart_from_earlier(room: Room, copies: [Placement], at: Int) {
  require 0 <= at < copies.size

  spec latest = room.squares.map(square => copies[at].carry(square))
  claim if squares_under(room, copies).all_distinct(square => square) {
    (squares_under(room, copies[..at]) + latest).all_distinct(square => square)
  }
}

proof fn stays_apart(part: Room, parts: [Placement], room: Room, copies: [Placement]) {
  require are_inside(part, parts, room, copies), are_apart(room, copies)
  claim are_apart(part, parts)
  claim every square in squares_under(part, parts) { squares_under(room, copies).has(square) }

  if copies.size > 0 {
    last = copies.size - 1
    is_apart_from_earlier(room, copies, last)
    stays_apart(part, parts[..last], room, copies[..last])
    prove squares_under(part, parts)
      == squares_under(part, parts[..last]) + part.squares.map(square => parts[last].carry(square))
  }
}

proof fn splits_exactly(whole: [Square], piece: [Square]) {
  require whole.all_distinct(square => square), piece.all_distinct(square => square)
  require every square in piece { whole.has(square) }
  claim piece.size + whole.filter(square => not piece.has(square)).size == whole.size

  // Each of these two lists fits inside the other, so they're the same size.
  inside = whole.filter(square => piece.has(square))
  pigeonhole(piece, square => square, inside)
  pigeonhole(inside, square => square, piece)
}
