// The chosen place, with its picture and its answer.
import extra/zoomable { Zoomable }
import widgets/tabs
import ../rules/project { Place }
import ../state/desk
import ../state/results
import ./answer { Answer, MeltedAnswer, NoAnswer, TryHarder }
import ./ground { PlacePicture }
import ./ledger { Ledger }
import ./melted { MeltedLabels, MeltedSquares }
import ./packed { PackedRooms }

table Mode | label: Str {
  packed   | "Pack"
  melted   | "Melt"
}

pub view Stage() {
  var mode = Mode.packed

  <section id="stage" class="sheet-of-paper" aria-label="Places">
    if desk.chosen is some(place) {
      <div class="places">
        <tabs.Tabs
          id="places"
          aria-label="Places"
          items={desk.places.map(it => it.id)}
          selected={place.id}
          on.select={desk.choose(value)}
        >
          view label(id) { {desk.places.first_where(it => it.id == id)?.name else ""} }
        </tabs.Tabs>
      </div>
      <tabs.Panel id="places">
        <PlaceOnStage place={place} mode={edit @mode} key={place.id}/>
      </tabs.Panel>
    }
  </section>
}

view PlaceOnStage(place: Place, edit mode: Mode) {
  live outcome = results.outcome_for(place.id)

  <div class="top">
    <div class="answer" aria-live="polite">
      match (@outcome, @mode) {
        (none, _) => <NoAnswer/>
        (some(outcome), :packed) => <Answer outcome={outcome}/>
        (some(outcome), :melted) => <MeltedAnswer outcome={outcome}/>
      }
    </div>
    <div class="segmented" role="group" aria-label="View">
      for choice in Mode.all {
        <button aria-pressed={choice == @mode} on.click={@mode = choice}>{choice.label}</button>
      }
    </div>
  </div>
  <Zoomable label="Floor plan" most={16.0}>
    <PlacePicture
      plan={place.plan}
      kind={place.kind}
      label="{place.name}, with {@mode.name} bedrooms"
    >
      view labels(frame) {
        if @mode == :melted and @outcome is some(outcome) {
          <MeltedLabels packing={outcome.packing} frame={frame}/>
        }
      }
      match (@outcome, @mode) {
        (none, _) => {}
        (some(outcome), :packed) => <PackedRooms packing={outcome.packing} bedroom={desk.bedroom}/>
        (some(outcome), :melted) => <MeltedSquares
          packing={outcome.packing}
          bedroom={desk.bedroom}
        />
      }
    </PlacePicture>
  </Zoomable>
  <div class="controls">
    if @outcome is some(outcome) {
      <Ledger packing={outcome.packing}/>
      <TryHarder outcome={outcome} on.ask={results.try_harder(place.id)}/>
    }
  </div>
}
