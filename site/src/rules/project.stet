// All that the person has made: one bedroom, and the places to measure with it.
import json { Json }
import ./bedroom { Bedroom }
import ./catalog { Kind }
import ./grid { Grid }
import ./guess { Guess }
import ./plan { Plan, site_of }

// Each place is packed again whenever the bedroom changes, so there can only be so many.
pub const most_places = 12

pub data Place { key id: Int, name: Text, kind: Kind, plan: Plan, guess: Guess = :skipped }

pub data Project {
  bedroom: Bedroom,
  places: List<Place> = [],
  next_id: Int = 1,
  // What `last_whole` gives while the bedroom isn't whole. Nothing else reads it, and it keeps this
  // name because it's saved under it.
  when_whole: Bedroom? = none,
}
  // The places are on the bedroom's grid.
  where places.all(place => place.plan.is_on(site_of(bedroom.grid)))

pub Project is Json

pub fn Project.example() -> Project {
  var project = Project { bedroom: Bedroom.example() }
  for kind in [Kind.gym, :apartment, :soccer] {
    project.add(kind.label, kind, kind.plan(:half_meter))
  }

  project
}

// Returns the new place's id. A name that's taken gets a number, so that the two can be told apart.
pub fn Project.add(
  edit self,
  wanted_name: Str,
  kind: Kind,
  take plan: Plan,
  guess: Guess = :skipped,
) -> ignorable Int {
  var name: Text = wanted_name, number = 1
  while @places.any(place => place.name == name) {
    number += 1
    name = "{wanted_name} {number}"
  }

  @places.push(Place { id: @next_id, name, kind, plan, guess })
  @next_id += 1
  @next_id - 1
}

// The bedroom as it was when it was last a whole room, which it may be now.
fn Project.last_whole(self) -> Bedroom? {
  if @bedroom.whole_room() is none { @when_whole } else { @bedroom }
}

// The bedroom whose copies the places keep. One from before a switch of squares can't measure them,
// but it will again if they're switched back.
pub fn Project.last_whole_on_grid(self) -> Bedroom? {
  bedroom = try @last_whole()
  if bedroom.grid == @bedroom.grid { bedroom } else { none }
}

// This project, as it takes over from another. Even one that Undo brings back goes by the whole
// bedroom that was seen last, and not by the one that it once came after.
pub fn Project.following(self, previous: Project) -> Project {
  claim result == Project { ..self, when_whole: result.when_whole }
  claim result.last_whole()
    == if @bedroom.whole_room() is none { previous.last_whole() } else { some(@bedroom) }

  Project {
    ..self,
    when_whole: if @bedroom.whole_room() is none { previous.last_whole() } else { none },
  }
}

// All of it at its real size, on other squares. The guesses were about the old ones.
pub fn Project.redrawn(self, grid: Grid) -> Project {
  claim result.bedroom.grid == grid
  claim if grid == @bedroom.grid { result == self }

  if grid == @bedroom.grid { return self }
  places = @places.map(place => Place {
    ..place,
    plan: place.plan.redrawn(@bedroom.grid, grid),
    guess: if place.guess == :awaited { :awaited } else { :skipped },
  })

  Project { ..self, bedroom: @bedroom.redrawn(grid), places }
}

// It's still the same room, so the guesses stay. Returns none if the bedroom is too long to turn.
pub fn Project.with_bedroom_turned(self) -> Project? {
  claim match result {
    some(after) => @bedroom.turned() == after.bedroom and after.places == @places
    none => @bedroom.turned() is none
  }

  Project { ..self, bedroom: try @bedroom.turned() }
}

// A guess was about one outline, so it's dropped when that changes.
pub fn Project.set_bedroom(edit self, take bedroom: Bedroom) {
  for edit place in @places {
    if place.guess is :made(_) and bedroom.squares != @bedroom.squares { place.guess = :skipped }
  }

  @bedroom = bedroom
}

// A guess was about one floor, so it's dropped if that or its walls change. One that's still
// awaited goes on waiting.
pub fn Place.reshaped(self, plan: Plan) -> Place {
  is_stale = @guess is :made(_) and not plan.floor().looks_like(@plan.floor())
  Place { ..self, plan, guess: if is_stale { :skipped } else { @guess } }
}
