// One place, with its picture and its answer.
import extra/zoomable { Zoom, Zoomable }
import ../rules/guess { Guess }
import ../rules/outcome { Outcome }
import ../rules/project { Place }
import ../state/desk
import ../state/results
import ../state/searching
import ./answer { Answer, MeltedAnswer, NoAnswer, TryHarder }
import ./ground { PlacePicture }
import ./guessing { GuessForm }
import ./ledger { Ledger }
import ./melted { Copies, MeltedLabels }
import ./packed { OneRoom, PackedRooms }
import ./reshape { Reshape }

pub table Mode | label: Str {
  packed       | "Pack"
  melted       | "Melt"
  reshaping    | "Reshape"
}

pub view Stage(place: Place, edit mode: Mode) {
  live outcome = results.outcome_for(place.id)

  fn take_guess(guess: Guess) {
    desk.set_place(Place { ..place, guess })
    @mode = :packed
    Window.focus("view-packed")
  }

  <div class="top">
    <div class="answer" class.steady={@mode == :reshaping} aria-live="polite">
      <div class="words">
        match (@outcome, @mode) {
          _ if place.guess == :awaited and desk.room is not none => {
            <h2>"How many do you think will fit?"</h2>
            <GuessForm on.guess={take_guess(value)}/>
          }
          (none, _) => <NoAnswer/>
          (some(outcome), :packed | :reshaping) => <Answer outcome={outcome} guess={place.guess}/>
          (some(outcome), :melted) => <MeltedAnswer outcome={outcome}/>
        }
      </div>
    </div>
    <div class="segmented" role="group" aria-label="View">
      for choice in Mode.all {
        <button id="view-{choice.name}" aria-pressed={choice == @mode} on.click={@mode = choice}>
          {choice.label}
        </button>
      }
    </div>
  </div>
  if @mode == :reshaping {
    <Reshape place={place}/>
  } else {
    <Scene place={place} outcome={@outcome} is_melted={@mode == :melted}/>
    <div class="controls">
      if place.guess == :awaited {
        if @outcome is some(outcome) and not outcome.packing.copies.is_empty() {
          <span class="muted">"One bedroom is already in, for scale."</span>
        }
      } else if @outcome is some(outcome) {
        <Ledger packing={outcome.packing}/>
        <TryHarder outcome={outcome} on.ask={searching.try_harder(place.id)}/>
      }
    </div>
  }
}

view Scene(place: Place, outcome: Outcome?, is_melted: Bool) {
  var zoom = Zoom.new()
  live is_zoomed_in = @zoom.scale >= 4.0

  <Zoomable class="plan" label="Floor plan" zoom={edit @zoom} most={16.0}>
    <PlacePicture plan={place.plan} kind={place.kind} label="{place.name}, filled with bedrooms">
      view labels(frame) {
        if is_melted and place.guess != :awaited and outcome is some(found) {
          <MeltedLabels packing={found.packing} frame={frame}/>
        }
      }
      if outcome is some(found) {
        if place.guess == :awaited {
          <OneRoom packing={found.packing} bedroom={desk.bedroom}/>
        } else {
          <Copies
            packing={found.packing}
            bedroom={desk.bedroom}
            is_melted={is_melted}
            is_zoomed_in={@is_zoomed_in}
          />
        }
      }
    </PlacePicture>
  </Zoomable>
}
