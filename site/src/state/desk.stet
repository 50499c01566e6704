// The person's project, which is saved in the browser, and the place in it that they're looking at.
import storage
import ../rules/project { Project }
import ../rules/room { Room }

const example = Project.example()

live saved = storage.slot("project", example)
live chosen_id = storage.slot("chosen", 0, area: :session)

pub live bedroom = @saved.value.bedroom
pub live places = @saved.value.places
pub live chosen = @places.first_where(place => place.id == @chosen_id.value) else @places.first()

// This is none while the sketch isn't a whole room.
pub live room: Room? = some(@bedroom.room()) catch _ { none }

pub fn choose(id: Int) { @chosen_id.set(id) }
