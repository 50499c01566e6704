// The chosen place, with its picture and its answer.
import extra/zoomable { Zoomable }
import widgets/tabs
import ../rules/project { Place }
import ../state/desk
import ../state/results
import ./answer { Answer, NoAnswer, TryHarder }
import ./ground { PlacePicture }
import ./ledger { Ledger }
import ./packed { PackedRooms }

pub view Stage() {
  <section id="stage" class="sheet-of-paper" aria-label="Places">
    if desk.chosen is some(place) {
      <div class="places">
        <tabs.Tabs
          id="places"
          aria-label="Places"
          items={desk.places.map(it => it.id)}
          selected={place.id}
          on.select={desk.choose(value)}
        >
          view label(id) { {desk.places.first_where(it => it.id == id)?.name else ""} }
        </tabs.Tabs>
      </div>
      <tabs.Panel id="places"><PlaceOnStage place={place} key={place.id}/></tabs.Panel>
    }
  </section>
}

view PlaceOnStage(place: Place) {
  live outcome = results.outcome_for(place.id)

  <div class="answer">
    if @outcome is some(outcome) { <Answer outcome={outcome}/> } else { <NoAnswer/> }
  </div>
  <Zoomable label="Floor plan" most={16.0}>
    <PlacePicture plan={place.plan} kind={place.kind} label="{place.name}, packed with bedrooms">
      if @outcome is some(outcome) {
        <PackedRooms packing={outcome.packing} bedroom={desk.bedroom}/>
      }
    </PlacePicture>
  </Zoomable>
  <div class="controls">
    if @outcome is some(outcome) {
      <Ledger packing={outcome.packing}/>
      <TryHarder outcome={outcome} on.ask={results.try_harder(place.id)}/>
    }
  </div>
}
