// One place, with its picture and its answer.
import extra/zoomable { Zoomable }
import ../rules/project { Place }
import ../state/desk
import ../state/results
import ./answer { Answer, MeltedAnswer, NoAnswer, TryHarder }
import ./ground { PlacePicture }
import ./ledger { Ledger }
import ./melted { MeltedLabels, MeltedSquares }
import ./packed { PackedRooms }

pub table Mode | label: Str {
  packed       | "Pack"
  melted       | "Melt"
}

pub view Stage(place: Place, edit mode: Mode) {
  live outcome = results.outcome_for(place.id)

  <div class="top">
    <div class="answer" aria-live="polite">
      match (@outcome, @mode) {
        (none, _) => <NoAnswer/>
        (some(outcome), :packed) => <Answer outcome={outcome}/>
        (some(outcome), :melted) => <MeltedAnswer outcome={outcome}/>
      }
    </div>
    <div class="segmented" role="group" aria-label="View">
      for choice in Mode.all {
        <button aria-pressed={choice == @mode} on.click={@mode = choice}>{choice.label}</button>
      }
    </div>
  </div>
  <Zoomable class="plan" label="Floor plan" most={16.0}>
    <PlacePicture
      plan={place.plan}
      kind={place.kind}
      label="{place.name}, with {@mode.name} bedrooms"
    >
      view labels(frame) {
        if @mode == :melted and @outcome is some(outcome) {
          <MeltedLabels packing={outcome.packing} frame={frame}/>
        }
      }
      match (@outcome, @mode) {
        (none, _) => {}
        (some(outcome), :packed) => <PackedRooms packing={outcome.packing} bedroom={desk.bedroom}/>
        (some(outcome), :melted) => <MeltedSquares
          packing={outcome.packing}
          bedroom={desk.bedroom}
        />
      }
    </PlacePicture>
  </Zoomable>
  <div class="controls">
    if @outcome is some(outcome) {
      <Ledger packing={outcome.packing}/>
      <TryHarder outcome={outcome} on.ask={results.try_harder(place.id)}/>
    }
  </div>
}
