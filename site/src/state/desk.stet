// The person's project, which is saved in the browser, and the place in it that they're looking at.
import storage
import ../rules/project { Project }
import ../rules/room { Room }
import ../rules/units { Units }

const example = Project.example()

live saved = storage.slot("project", example)
live chosen_id = storage.slot("chosen", 0, area: :session)
live chosen_units = storage.slot("units", Units.meters)

pub live units = @chosen_units.value
pub live bedroom = @saved.value.bedroom
pub live places = @saved.value.places
pub live chosen = @places.first_where(place => place.id == @chosen_id.value) else @places.first()

// This is none while the sketch isn't a whole room.
pub live room: Room? = some(@bedroom.room()) catch _ { none }

pub fn measure_in(new_units: Units) { @chosen_units.set(new_units) }

pub fn choose(id: Int) { @chosen_id.set(id) }
