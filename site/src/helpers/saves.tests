// Reads what the page has saved, and writes over it as another tab would.
import json
import test_tabs { BrowserTab }
import ../rules/floor { Floor }
import ../rules/grid { Square }
import ../rules/logbook { Entry, Logbook }
import ../rules/packing { footprint }
import ../rules/placement { Placement }
import ../rules/project { Project }
import ../rules/puzzle { puzzle_name }

// What the page would read under this key.
pub fn saved_text(tab: BrowserTab, key: Str) -> Text {
  tab.stored(:unsent, key) else tab.stored(:local, key) else ""
}

pub fn saved_project(tab: BrowserTab) -> Project {
  json.decode<Project>(saved_text(tab, "project"))
}

pub fn saved_floor(tab: BrowserTab) -> Floor { saved_project(tab).places[0].plan.floor() }

pub fn saved_book(tab: BrowserTab) -> Logbook { json.decode<Logbook>(saved_text(tab, "packings")) }

// The copies that are saved for the outline that the hall has in this project.
pub fn logged_copies(tab: BrowserTab, project: Project) -> List<Placement> {
  saved_book(tab).look_up(puzzle_name(project.bedroom.room(), project.places[0].plan)).copies
}

// The squares of each copy that's saved for the first place.
pub fn saved_copies(tab: BrowserTab) -> List<List<Square>> {
  project = saved_project(tab)
  room = project.bedroom.room()
  logged_copies(tab, project).map(placement => footprint(room, placement))
}

// Writes over the hall's entry, as if these copies were the best that had been found. A page that
// heard of a worse packing would put its own back.
pub fn log_for_hall(tab: BrowserTab, copies: [Placement], is_heard: Bool = false) {
  var book = saved_book(tab)
  book.entries[0] = Entry { puzzle: book.entries[0].puzzle, copies, rounds: 2 }
  tab.store(:unsent, "packings", json.encode(book), is_heard: is_heard)
}

pub const filler = Entry { puzzle: "filler", copies: List.filled(20_000, Placement(0, 0, :left)) }

// It stands for a long run of edits, whose outlines have all been left since. It's the latest
// entry, so the next write drops every other that it's allowed to.
pub fn fill_logbook(tab: BrowserTab) {
  book = Logbook { entries: saved_book(tab).entries + [filler] }
  tab.store(:unsent, "packings", json.encode(book))
}

// A tab that's slow to wake may hear of the project before it has read the packings. It then
// hears of those, which takes a change to their text.
pub fn pass_on_saves(from: BrowserTab, to: BrowserTab, is_project_first: Bool) {
  packings = saved_text(from, "packings")
  to.store(:unsent, "packings", packings, is_heard: not is_project_first)
  to.store(:unsent, "project", saved_text(from, "project"))
  if is_project_first and saved_text(to, "packings") == packings {
    to.store(:unsent, "packings", "{packings} ")
  }
}
