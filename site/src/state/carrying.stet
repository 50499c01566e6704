// Brings each place the copies that were found before, so that no change costs it one that still
// fits. There's a route for each thing that can happen:
//
// - This tab changes the project. `carry_copies_to` takes each place's copies to its new puzzle.
// - Another tab changes it. That tab has carried what it knew of, and `carry_gains_from` adds what
//   only this one knew.
// - A place gets a new puzzle, in either way or by a reload. `recall_saved_packings` looks further
//   back, through the whole logbook. It's the only route for a place that was away.
// - Another tab saves the logbook. `follow_outside_save` takes its gains, and puts back any of this
//   tab's that it wrote over.
import ../rules/bedroom { Bedroom }
import ../rules/nesting { Nesting }
import ../rules/offer { Offer, offers_in }
import ../rules/outcome { Outcome }
import ../rules/placement { Placement }
import ../rules/project { Place, Project }
import ../rules/puzzle { Puzzle, puzzles_for }
import ./archive
import ./desk
import ./results

// Has to be called while the page still has the project that this one replaces.
pub fn carry_copies_to(project: Project) {
  claim every place in project.places { carry_copies_of(place: place) called }

  bedroom = project.last_whole_on_grid()
  names_to_come = puzzles_for(bedroom?.whole_room(), project.places).map((_, puzzle) => puzzle.name)
  nesting = nesting_between(desk.last_whole_on_grid, bedroom)

  // Until the project is saved, the outlines on both sides of the change are in use. Otherwise one
  // place's copies could push another's out of the logbook.
  in_use = results.names_in_use + copy names_to_come
  results.forget_all_but(in_use)
  for place in project.places { carry_copies_of(place, nesting, in_use) }

  leaving = results.puzzles.values().filter(puzzle => not names_to_come.has(puzzle.name))
  archive.file_away(leaving, has_only_turned: nesting?.only_turns() else false)
}

// If a place is about to get a different outline, or a smaller or turned bedroom, this starts that
// puzzle off with the copies that still fit, unless it has a better packing already.
fn carry_copies_of(place: Place, bedroom_change: Nesting?, in_use: [Text]) {
  nesting = bedroom_change else return
  before = results.puzzles.get(place.id) else return
  puzzle = Puzzle(nesting.after, place.plan)
  if puzzle.name == before.name { return }

  archive.read_again()
  results.record(puzzle, outcome_with(offer_from(before, nesting, puzzle)), in_use)
}

// All that a place brings from one puzzle to its next.
fn offer_from(before: Puzzle, nesting: Nesting, puzzle: Puzzle) -> Offer {
  (current, logged) = (results.best_known(before), archive.logbook.look_up(before.name))

  // Of several changes with no count between them, one may give back the floor that another took.
  var last_shown = List<List<Placement>>()
  if current.is_ready() { last_shown.push(current.packing.copies) }
  if not results.can_show(current) {
    last_shown.append(current.earlier_packings + logged.earlier_packings)
  }

  // Another tab may have logged a different packing of the same count.
  packings = Set.of([current.packing.copies] + last_shown + [logged.copies]).keys()

  // The same room on the same floor has had these rounds already, whichever way up it was.
  is_searched = nesting.is_same_room() and puzzle.plan == before.plan
  (rounds, tries) = if is_searched { (current.rounds, current.tries) } else { (0, 0) }
  Offer {
    puzzle,
    packings: packings.map(copies => nesting.carry(copies)),
    earlier_packings: last_shown.map(copies => nesting.carry(copies)),
    rounds,
    tries,
  }
}

// The tab that replaced this project may have been too busy to hear of this tab's latest gains, and
// may have saved over them.
pub fn carry_gains_from(previous: Project) {
  archive.read_again()
  bedroom = previous.last_whole_on_grid()
  nesting = nesting_between(bedroom, desk.last_whole_on_grid)
  var offers = List<Offer>()
  for id, before in puzzles_for(bedroom?.whole_room(), previous.places) {
    copies = results.outcomes.get(before.name)?.packing.copies else continue

    // An entry that was dropped for space stays dropped.
    if archive.logbook.has(before.name) { offers.push(Offer(before, copies)) }
    if nesting is some(change) and results.puzzles.get(id) is some(puzzle) {
      offers.push(Offer(puzzle, change.carry(copies)))
    }
  }

  for offer in offers { take_if_better(offer) }
}

task recall_for_new_puzzles {
  restart on results.names_in_use

  recall_saved_packings()
}

fn recall_saved_packings() {
  // They're all found first, since saving one may drop another's entry.
  offers = results.puzzles.values().flat_map(puzzle => offers_in(archive.logbook, puzzle))
  for offer in offers.sorted_by(it => -it.most_copies()) { take_if_better(offer) }
}

pub fn follow_outside_save() {
  results.catch_up_with_logbook()

  // The browser has no lock, so a tab that saved at the same moment may have written over a gain.
  for puzzle in results.puzzles.values() {
    save_if_better(puzzle, copy results.outcomes.get(puzzle.name) else continue)
  }

  // A tab that hasn't yet heard of a turn or a cut saves its gains under the old outlines.
  recall_saved_packings()
}

fn take_if_better(offer: Offer) {
  // Laying the copies is slow, and most offers are too small to need it.
  if offer.most_copies() <= archive.logbook.count_for(offer.puzzle) { return }
  archive.read_again()
  save_if_better(offer.puzzle, outcome_with(offer))
}

fn save_if_better(puzzle: Puzzle, take outcome: Outcome) {
  if outcome.packing.copies.size <= archive.logbook.count_for(puzzle) { return }
  results.record(puzzle, outcome, copy results.names_in_use)
}

fn outcome_with(offer: Offer) -> Outcome { offer.added_to(results.best_known(offer.puzzle)) }

fn nesting_between(earlier: Bedroom?, later: Bedroom?) -> Nesting? {
  Nesting.between(try earlier, try later)
}
