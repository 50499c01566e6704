// The best packings that have been found, so that a reload or a change of mind doesn't lose them.
// An entry is only a proposal, and is checked by `Packing` like any other.
import json { Json }
import ./bedroom { widest_paper }
import ./grid { Block }
import ./outcome { Outcome }
import ./packing { Packing }
import ./placement { Placement }
import ./puzzle { Puzzle }
import ./room { Room }

// The browser's storage is small, so this limits what's kept for outlines that are no longer drawn.
const history_limit = 20_000

// What an entry's copies are of, and the name of the floor that they lie on. There can be thousands
// of entries, so each row of the room is one number, with a bit for each square.
pub data Label { rows: List<u32>, floor: Text }

pub fn Label.new(puzzle: Puzzle) -> Label {
  var rows = List.filled(Block.around(puzzle.room.squares).height, u32(0))
  for square in puzzle.room.squares { rows[square.y] |= u32(1) << square.x }
  Label { rows, floor: puzzle.floor_name }
}

// This is far quicker than building the room.
pub fn Label.area(self) -> Int { @rows.sum(row => row.count_ones()) }

// Returns none if the label is damaged.
pub fn Label.room(self) -> Room? {
  block = Block { ..widest_paper, height: @rows.size }.within(widest_paper)
  squares = block.squares().filter(it => (@rows[it.y] >> it.x) & 1 == 1)
  some(Room(squares)) catch _ { none }
}

pub data Entry {
  puzzle: Text,
  copies: List<Placement> = [],
  rounds: u32 = 0,
  tries: u32 = 0,
  // While places wait for this count, these are the copies that each of them last showed. To save
  // space, `copies` isn't repeated here, though it may be one of them.
  earlier_packings: List<List<Placement>> = [],
  // Older builds wrote none.
  label: Label? = none,
}

pub Entry is Json { removed = ["earlier_copies"] }

fn Entry.new(puzzle: Puzzle, outcome: Outcome) -> Entry {
  claim result.puzzle == puzzle.name and result.copies == outcome.packing.copies

  Entry {
    puzzle: puzzle.name,
    copies: outcome.packing.copies,
    rounds: u32(outcome.rounds),
    tries: u32(outcome.tries),
    earlier_packings: outcome.earlier_packings.filter(copies => copies != outcome.packing.copies),
    label: Label(puzzle),
  }
}

// The entries are in the order in which they're dropped for space. One that's written goes last.
pub data Logbook { entries: List<Entry> = [] }
pub Logbook is Json

pub fn Logbook.look_up(self, puzzle: Str) -> Entry {
  @entries.first_where(entry => entry.puzzle == puzzle) else Entry { puzzle }
}

pub fn Logbook.count_for(self, puzzle: Puzzle) -> Int { @look_up(puzzle.name).copies.size }

// The search as it was logged, less any copies that don't fit.
pub fn Logbook.outcome_for(self, puzzle: Puzzle) -> Outcome {
  entry = @look_up(puzzle.name)
  Outcome {
    packing: Frozen.of(Packing(puzzle.room, puzzle.plan.floor(), entry.copies)),
    rounds: entry.rounds,
    tries: entry.tries,
    earlier_packings: entry.earlier_packings + [entry.copies],
  }
}

pub fn Logbook.has(self, puzzle: Str) -> Bool { @entries.any(entry => entry.puzzle == puzzle) }

pub fn Logbook.relabel(edit self, puzzle: Str, label: Label) {
  claim @entries.size == old @entries.size and every at, before in old @entries {
    @entries[at] == Entry { ..before, label: @entries[at].label }
  }

  for edit entry in @entries {
    if entry.puzzle == puzzle { entry.label = label }
  }
}

// The space that an entry takes, in copies. Its name and its counts are worth about five.
fn Entry.weight(self) -> Int { @copies.size + 5 }

// Logs the outcome, but keeps the copies that are logged already if more of them fit its floor. The
// first entries make way if they have to, but never this one, or one whose puzzle is `in_use`.
pub fn Logbook.write(
  edit self,
  puzzle: Puzzle,
  outcome: Outcome,
  in_use: [Text],
  limit: Int = history_limit,
) {
  // A reload gets the better of the two counts.
  spec logged = (old self).look_up(puzzle.name).copies
  claim outcome.packing.count_fitting(@look_up(puzzle.name).copies)
    == max(outcome.packing.count_fitting(logged), outcome.packing.copies.size)
  claim @look_up(puzzle.name) == Entry(puzzle, outcome)
    or @look_up(puzzle.name) == Entry { ..Entry(puzzle, outcome), copies: logged }

  // No other place loses anything by it.
  claim every name in in_use {
    name == puzzle.name or @look_up(name) == (old self).look_up(name)
  }

  var best = Entry(puzzle, outcome)
  rival = @look_up(puzzle.name).copies
  if rival.size > best.copies.size and outcome.packing.count_fitting(rival) > best.copies.size {
    best.copies = rival
  }

  @put(best)
  @drop_oldest(in_use + [puzzle.name], limit)
}

// Makes these the last entries to be dropped, in the order that they had.
pub fn Logbook.move_to_back(edit self, puzzles: [Text]) {
  claim every puzzle: Text { @look_up(puzzle) == (old self).look_up(puzzle) }

  @entries = @entries.filter(it => not puzzles.has(it.puzzle))
    + @entries.filter(it => puzzles.has(it.puzzle))
}

// Makes these the first entries to be dropped, in the order that they had.
pub fn Logbook.move_to_front(edit self, puzzles: [Text]) {
  claim every puzzle: Text { @look_up(puzzle) == (old self).look_up(puzzle) }

  @entries = @entries.filter(it => puzzles.has(it.puzzle))
    + @entries.filter(it => not puzzles.has(it.puzzle))
}

fn Logbook.put(edit self, entry: Entry) {
  claim every puzzle: Text {
    @look_up(puzzle) == if puzzle == entry.puzzle { entry } else { (old self).look_up(puzzle) }
  }

  @entries.retain(other => other.puzzle != entry.puzzle)
  @entries.push(entry)
}

fn Logbook.drop_oldest(edit self, in_use: [Text], limit: Int) {
  claim every puzzle in in_use { @look_up(puzzle) == (old self).look_up(puzzle) }

  for edit other in @entries {
    if not in_use.has(other.puzzle) { other.earlier_packings.clear() }
  }

  var weight = @entries.sum(it => if in_use.has(it.puzzle) { 0 } else { it.weight() })
  while weight > limit and @entries.find_where(it => not in_use.has(it.puzzle)) is some(oldest) {
    weight -= @entries.remove(oldest).weight()
  }
}
