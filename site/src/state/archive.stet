// The logbook, as it's saved in the browser for every tab.
import storage
import ../rules/logbook { Label, Logbook }
import ../rules/outcome { Outcome }
import ../rules/puzzle { Puzzle }
import ./carrying

// These two are kept as the project is, in desk.stet.
live older_builds_logbook = storage.slot("packings", Logbook {})

live saved = storage.slot(
  "packings",
  @older_builds_logbook.value,
  area: :unsent,
  on.outside_change: carrying.follow_outside_save(),
)

pub live logbook = @saved.value

// Another tab may have saved since this one last heard.
pub fn read_again() { @saved.read_again() }

pub fn write(puzzle: Puzzle, outcome: Outcome, in_use: [Text]) {
  @saved.change(it => it.write(puzzle, outcome, in_use))
}

// Labels the entries of puzzles that no place has any more, and settles how soon they're dropped.
// Saving a full logbook is slow, so it's all one save.
pub fn file_away(puzzles: [Puzzle], has_only_turned: Bool) {
  if puzzles.is_empty() { return }
  names = puzzles.map(puzzle => puzzle.name)
  @saved.change(it => {
    // An older build may have written these, and once they're left only a label can find them.
    for puzzle in puzzles { it.relabel(puzzle.name, Label(puzzle)) }

    // After a turn, the new entries have all of these copies. After anything else, Undo may be
    // about to ask for them, so they go last, however long ago they were packed.
    if has_only_turned { it.move_to_front(names) } else { it.move_to_back(names) }
  })
}
