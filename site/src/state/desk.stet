// The person's project, which is saved in the browser, and the place in it that they're looking at.
import storage
import extra/undo { History }
import ../rules/bedroom { Bedroom }
import ../rules/catalog { Kind }
import ../rules/grid { Grid }
import ../rules/plan { Plan }
import ../rules/project { Place, Project, most_places }
import ../rules/room { Room }
import ../rules/units { Units, units_of }
import ./carrying

const example = Project.example()

var history = History<Project>.new(max_steps: 200)

// Older builds saved here. It's only read, and stands in until this one has saved.
live older_builds_project = storage.slot("project", example)

// Only `:unsent` outlasts a killed browser.
live saved = storage.slot(
  "project",
  @older_builds_project.value,
  area: :unsent,
  on.outside_change: follow_other_tab(),
)

// By the time that this tab hears of another's change, the slot has the new project.
var last_seen = @saved.value

live chosen_id = storage.slot("chosen", 0, area: :session)
live chosen_units = storage.slot("units", Units.meters)

pub live units = @chosen_units.value
pub live bedroom = @saved.value.bedroom
pub live grid = @bedroom.grid
pub live places = @saved.value.places
pub live chosen = @places.first_where(place => place.id == @chosen_id.value) else @places.first()

// While the sketch isn't a whole room, this is none, and `flaw` says why.
pub live room: Room? = @bedroom.whole_room()
pub live flaw = if @room is none { @bedroom.flaw() } else { none }

pub live last_whole_on_grid = @saved.value.last_whole_on_grid()

pub live is_full = @places.size >= most_places
pub live can_undo = @history.can_undo()
pub live can_redo = @history.can_redo()

// So many squares, in the units on show.
pub fn length(squares: Int) -> Text { @units.length(squares, @grid) }
pub fn area(squares: Int) -> Text { @units.area(squares, @grid) }

// The copies are saved first, so neither a reload nor another tab finds an outline without them.
fn change_to(wanted: Project) {
  claim store(wanted.following(old @saved.value)) called

  project = wanted.following(@saved.value)
  carrying.carry_copies_to(project)
  store(project)
}

// The claims in app.stet make this the only way to save a project, and `change_to` its only caller.
fn store(project: Project) {
  @saved.set(project)
  @last_seen = project
}

// Undo would erase what another tab has done, so a change from there ends the history.
fn follow_other_tab() {
  @history.clear()
  carrying.carry_gains_from(replace(edit @last_seen, copy @saved.value))
}

// Saves the project as one step that can be undone.
fn save(project: Project) {
  if project == @saved.value { return }
  @history.record(@saved.value)
  change_to(project)
}

pub fn step_back() {
  var project = copy @saved.value
  if @history.undo(edit project) { change_to(project) }
}

pub fn step_forward() {
  var project = copy @saved.value
  if @history.redo(edit project) { change_to(project) }
}

pub fn set_bedroom(take sketched: Bedroom) {
  var project = copy @saved.value
  project.set_bedroom(sketched)
  save(project)
}

// Returns false if it's too long to turn.
pub fn turn_bedroom() -> Bool {
  save(@saved.value.with_bedroom_turned() else return false)
  true
}

pub fn switch_to(new_grid: Grid) {
  save(@saved.value.redrawn(new_grid))
  measure_in(units_of(new_grid))
}

pub fn add_place(name: Str, kind: Kind, plan: Plan) {
  if @is_full { return }
  var project = copy @saved.value
  choose(project.add(name, kind, plan, guess: :awaited))
  save(project)
}

pub fn set_place(changed: Place) {
  with_change = @places.map(place => if place.id == changed.id { changed } else { place })
  save(Project { ..@saved.value, places: with_change })
}

pub fn remove_place(id: Int) {
  save(Project { ..@saved.value, places: @places.filter(place => place.id != id) })
}

pub fn measure_in(new_units: Units) { @chosen_units.set(new_units) }

pub fn choose(id: Int) { @chosen_id.set(id) }
