// The row of places, and the one that's chosen.
import icons { Icon }
import widgets/tabs
import ../rules/project { Place, most_places }
import ../state/desk
import ../state/presses
import ./add_place { AddPlace }
import ./stage { Mode, Stage }

pub view Places() {
  var mode = Mode.packed
  var is_adding = false

  action show_new_place() {
    restart if running

    (@is_adding, @mode) = (false, :packed)
    await next_draw()
    if desk.room is not none { Window.focus("guess") }
  }

  <section id="stage" class="sheet-of-paper" aria-label="Big places">
    <header>
      if desk.chosen is some(place) { <PlaceTabs chosen={place}/> }
      <button class="primary" disabled={desk.is_full} on.click={@is_adding = true}>
        if desk.is_full {
          "{most_places} is the limit"
        } else {
          <Icon name={icons.plus}/>"Add a place"
        }
      </button>
    </header>
    if desk.chosen is some(place) {
      <tabs.Panel id="places"><Stage place={place} mode={edit @mode} key={place.id}/></tabs.Panel>
    } else {
      <p class="empty">"Add an apartment, a gym or a playing field to fill with bedrooms."</p>
    }
    if @is_adding {
      <AddPlace on.close={@is_adding = false} on.add={show_new_place()}/>
    }
  </section>
}

view PlaceTabs(chosen: Place) {
  // The button stays, and is then for another place, which a double click mustn't remove too.
  fn remove(click: PointerEvent) {
    if not presses.is_second_click(click) { desk.remove_place(chosen.id) }
  }

  <tabs.Tabs
    id="places"
    aria-label="Places"
    items={desk.places.map(place => place.id)}
    selected={chosen.id}
    on.select={desk.choose(value)}
  >
    view label(id) {
      {desk.places.first_where(place => place.id == id)?.name else ""}
    }
  </tabs.Tabs>
  <button
    class="ghost icon"
    aria-label="Remove {chosen.name}"
    data-tip="Remove {chosen.name}"
    on.click={remove(event)}
  >
    <Icon name={icons.trash_2}/>
  </button>
}
