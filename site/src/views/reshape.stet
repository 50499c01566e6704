// The editor for a place's outline and inside walls.
import ../rules/building { Work, sheet_for }
import ../rules/project { Place }
import ../state/desk
import ./frame { Frame }
import ./ground { Ground }
import ./sketchpad { Drag, Sketchpad }

pub view Reshape(place: Place) {
  var work = Work.add
  var drag: Drag? = none
  live sheet = sheet_for(place.plan, desk.grid)

  <div class="reshape">
    <Sketchpad
      aria-label="Outline of {place.name}"
      data-tool={@work}
      sheet={@sheet}
      frame={Frame(@sheet, margin: 10.0)}
      measured={place.plan.bounds()}
      drag={edit @drag}
      on.finish={desk.set_place(place.reshaped(@work.done_on(place.plan, value, desk.grid)))}
    >
      <Ground plan={place.plan} kind={place.kind}/>
    </Sketchpad>
    <div class="row">
      <div class="segmented" role="group" aria-label="Building tools">
        for choice in Work.all {
          <button aria-pressed={choice == @work} on.click={@work = choice}>{choice.label}</button>
        }
      </div>
      <span class="muted">{@work.hint}</span>
    </div>
  </div>
}
