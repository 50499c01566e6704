// Two facts about lists that the proof of `Packing.new` needs.
part of packing

proof fn is_apart_from_earlier(room: Room, copies: [Placement], at: Int) {
  require 0 <= at < copies.size

  spec latest = room.squares.map(square => copies[at].carry(square))
  claim if squares_under(room, copies).all_distinct(square => square) {
    (squares_under(room, copies[..at]) + latest).all_distinct(square => square)
  }
}

proof fn splits_exactly(whole: [Square], piece: [Square]) {
  require whole.all_distinct(square => square), piece.all_distinct(square => square)
  require every square in piece { whole.has(square) }
  claim piece.size + whole.filter(square => not piece.has(square)).size == whole.size

  // Each of these two lists fits inside the other, so they're the same size.
  inside = whole.filter(square => piece.has(square))
  pigeonhole(piece, square => square, inside)
  pigeonhole(inside, square => square, piece)
}
