// Each place's puzzle, and the best that this tab knows for it. Copies come from searching.stet and
// carrying.stet.
import ../rules/outcome { Outcome }
import ../rules/puzzle { Puzzle, puzzles_for }
import ./archive
import ./desk

// By the puzzle's name.
pub var outcomes = Map<Text, Outcome>()

// A sketch that isn't whole leaves each place its puzzle, which is then neither searched nor shown.
live last_whole_room = desk.last_whole_on_grid?.whole_room()
pub live puzzles = puzzles_for(@last_whole_room, desk.places)

pub live names_in_use = @puzzles.map((_, puzzle) => puzzle.name)

pub fn can_show(outcome: Outcome) -> Bool { desk.room is not none and outcome.is_ready() }

// What the page shows for a place.
pub fn outcome_for(place_id: Int) -> Outcome? {
  outcome = try @outcomes.get((try @puzzles.get(place_id)).name)
  if can_show(outcome) { outcome } else { none }
}

// The puzzle as this tab left it, or else as the logbook has it.
pub fn best_known(puzzle: Puzzle) -> Outcome {
  @outcomes.get(puzzle.name) else archive.logbook.outcome_for(puzzle)
}

// Keeps an outcome in this tab alone.
pub fn remember(name: Str, take outcome: Outcome) { @outcomes[name] = outcome }

pub fn forget_all_but(names: [Text]) { @outcomes.retain((name, _) => names.has(name)) }

// Keeps an outcome, and saves it. No entry that's `in_use` is dropped to make space.
pub fn record(puzzle: Puzzle, take outcome: Outcome, in_use: [Text]) {
  if can_show(outcome) { outcome.earlier_packings.clear() }
  remember(puzzle.name, outcome)
  archive.write(puzzle, outcome, in_use)
}

// This includes puzzles that no place has just now. Another tab may be about to reshape a place
// into one that this tab has packed less well.
pub fn catch_up_with_logbook() {
  for name in @outcomes.keys() {
    @outcomes[name].inherit(copy archive.logbook.look_up(name).copies)
  }
}
