// The best packings that have been found, so that a reload or a change of mind doesn't lose them.
// An entry is only a proposal, and is checked by `Packing` like any other.
import json { Json }
import ./bedroom { widest_paper }
import ./grid { Block }
import ./packing { Packing }
import ./placement { Placement }
import ./puzzle { Puzzle }
import ./room { Room }

// The browser's storage is small, so this limits what's kept for outlines that are no longer drawn.
const history_limit = 20_000

// What an entry's copies are of, and the name of the floor that they lie on. There can be thousands
// of entries, so each row of the room is one number, with a bit for each square.
pub data Label { rows: List<u32>, floor: Text }

pub fn Label.new(puzzle: Puzzle) -> Label {
  var rows = List.filled(Block.around(puzzle.room.squares).height, u32(0))
  for square in puzzle.room.squares { rows[square.y] |= u32(1) << square.x }
  Label { rows, floor: puzzle.floor_name }
}

// Returns none if the label is damaged, or if its room has fewer squares than that.
pub fn Label.room(self, least_area: Int = 0) -> Room? {
  block = Block { ..widest_paper, height: @rows.size }.within(widest_paper)
  squares = block.squares().filter(it => (@rows[it.y] >> it.x) & 1 == 1)
  if squares.size < least_area { return none }
  some(Room(squares)) catch _ { none }
}

pub data Entry {
  puzzle: Text,
  copies: List<Placement> = [],
  rounds: u32 = 0,
  tries: u32 = 0,
  // While places wait for this count, these are the copies that each of them last showed. To save
  // space, `copies` isn't repeated here, though it may be one of them.
  earlier_packings: List<List<Placement>> = [],
  // Older builds wrote none.
  label: Label? = none,
}

pub Entry is Json { removed = ["earlier_copies"] }

// The entries run from the one that was written or set aside longest ago to the latest.
pub data Logbook { entries: List<Entry> = [] }
pub Logbook is Json

pub fn Logbook.look_up(self, puzzle: Str) -> Entry {
  @entries.first_where(entry => entry.puzzle == puzzle) else Entry { puzzle }
}

pub fn Logbook.has(self, puzzle: Str) -> Bool { @entries.any(entry => entry.puzzle == puzzle) }

pub fn Logbook.relabel(edit self, puzzle: Str, label: Label) {
  claim @entries.size == old @entries.size and every at, before in old @entries {
    @entries[at] == Entry { ..before, label: @entries[at].label }
  }

  for edit entry in @entries {
    if entry.puzzle == puzzle { entry.label = label }
  }
}

// The space that an entry takes, in copies. Its name and its counts are worth about five.
fn Entry.weight(self) -> Int { @copies.size + 5 }

// Logs `packing`, unless more of the copies that are logged already fit its floor. The oldest
// entries make way if they have to, but never this one, or one whose puzzle is `in_use`.
pub fn Logbook.write(
  edit self,
  entry: Entry,
  packing: Packing,
  in_use: [Text],
  limit: Int = history_limit,
) {
  proved require entry.copies == packing.copies

  // A reload gets the better of the two counts.
  spec logged = (old self).look_up(entry.puzzle).copies
  claim packing.count_fitting(@look_up(entry.puzzle).copies)
    == max(packing.count_fitting(logged), packing.copies.size)
  claim @look_up(entry.puzzle) == entry
    or @look_up(entry.puzzle) == Entry { ..entry, copies: logged }

  // No other place loses anything by it.
  claim every puzzle in in_use {
    puzzle == entry.puzzle or @look_up(puzzle) == (old self).look_up(puzzle)
  }

  var best = entry
  rival = @look_up(entry.puzzle).copies
  if rival.size > best.copies.size and packing.count_fitting(rival) > best.copies.size {
    best.copies = rival
  }

  @put(best)
  @drop_oldest(in_use + [entry.puzzle], limit)
}

// Makes these the latest entries, in the order that they had, since they were in use until now. If
// other entries have all of their copies, they're spare, and become the first to go instead.
pub fn Logbook.set_aside(edit self, puzzles: [Text], are_spare: Bool = false) {
  claim every puzzle: Text { @look_up(puzzle) == (old self).look_up(puzzle) }

  (others, leaving) = (
    @entries.filter(it => not puzzles.has(it.puzzle)),
    @entries.filter(it => puzzles.has(it.puzzle)),
  )
  @entries = if are_spare { leaving + others } else { others + leaving }
}

fn Logbook.put(edit self, entry: Entry) {
  claim every puzzle: Text {
    @look_up(puzzle) == if puzzle == entry.puzzle { entry } else { (old self).look_up(puzzle) }
  }

  @entries.retain(other => other.puzzle != entry.puzzle)
  @entries.push(entry)
}

fn Logbook.drop_oldest(edit self, in_use: [Text], limit: Int) {
  claim every puzzle in in_use { @look_up(puzzle) == (old self).look_up(puzzle) }

  for edit other in @entries {
    if not in_use.has(other.puzzle) { other.earlier_packings.clear() }
  }

  var weight = @entries.sum(it => if in_use.has(it.puzzle) { 0 } else { it.weight() })
  while weight > limit and @entries.find_where(it => not in_use.has(it.puzzle)) is some(oldest) {
    weight -= @entries.remove(oldest).weight()
  }
}
