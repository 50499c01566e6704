// Copies that come to a puzzle from somewhere other than its own search.
import ./logbook { Logbook }
import ./nesting { Nesting }
import ./outcome { Outcome }
import ./placement { Placement, Turn }
import ./puzzle { Puzzle, puzzle_name }

pub data Offer {
  puzzle: Puzzle,
  // Each is a packing of the puzzle's room, though it may be from another floor. The first wins a
  // tie.
  packings: List<List<Placement>>,
  // These are remembered until the puzzle's count shows, in case its floor changes again.
  earlier_packings: List<List<Placement>>,
  // The search that they've had, if that was for the same room on the same floor.
  rounds: Int = 0,
  tries: Int = 0,
}

// An offer of just one packing.
pub fn Offer.new(take puzzle: Puzzle, copies: [Placement]) -> Offer {
  Offer { puzzle, packings: [copies], earlier_packings: [copies] }
}

// Its count, if all the copies of its largest packing fit.
pub fn Offer.most_copies(self) -> Int { @packings.map(copies => Int(copies.size)).max() else 0 }

// The puzzle's outcome, once it has taken whatever is better here.
pub fn Offer.added_to(self, take outcome: Outcome) -> Outcome {
  for copies in @packings { outcome.inherit(copies) }

  // Another place may be waiting on this puzzle already.
  for copies in @earlier_packings {
    if not outcome.earlier_packings.has(copies) { outcome.earlier_packings.push(copies) }
  }

  outcome.rounds = max(outcome.rounds, @rounds)
  outcome.tries = max(outcome.tries, @tries)
  outcome
}

// What the logbook has for the puzzle's floor and any room that the puzzle's fits inside, if that's
// more than its own entry has. That includes the same room, another way up.
pub fn offers_in(logbook: Logbook, puzzle: Puzzle) -> List<Offer> {
  // An older build's entries have no labels, but the same room's can be found by their names.
  turns = Map.of([Turn.right, :about, :left], turn => {
    room = puzzle.room.turned(turn)
    (puzzle_name(room, puzzle.plan), room)
  })

  count = logbook.count_for(puzzle)
  logbook.entries.filter_map(entry => {
    if entry.copies.size <= count { return none }
    room = match entry.label {
      some(label) if label.floor != puzzle.floor_name => none
      some(label) if label.area() < puzzle.room.area() => none
      some(label) => label.room()
      none => copy turns.get(entry.puzzle)
    }

    nesting = try Nesting.of_rooms(try room, puzzle.room)
    (rounds, tries) = if nesting.is_same_room() { (entry.rounds, entry.tries) } else { (0, 0) }
    Offer { ..Offer(copy puzzle, nesting.carry(entry.copies)), rounds, tries }
  })
}
