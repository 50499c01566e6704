// Measures big places in copies of a remembered bedroom.
import icons { Icon }
import widgets/shortcuts { Command }
import widgets/tooltips { Tooltips }
import ./rules/units { Units }

// A file starts after its imports, so with desk first, the logbook is opened before the project.
import ./state/desk
import ./state/archive
import ./state/carrying
import ./state/presses
import ./state/results
import ./views/comparison { Comparison }
import ./views/places { Places }
import ./views/sketch { Sketch }

// Only these functions save anything. The project's is only reached through `change_to`, so no
// handler, here or added later, can save an outline and leave its copies behind.
claim never uses Storage.set except [
  desk.store,
  desk.choose,
  desk.measure_in,
  results.record,
  archive.file_away,
]

claim never uses desk.store except [desk.change_to]
claim before desk.store(project) { carrying.carry_copies_to(project) returned _ }

type Step = back | forward

const commands: List<Command<Step>> = [
  Command { id: :back, label: "Undo", keys: "mod+z" },
  Command { id: :forward, label: "Redo", keys: "mod+shift+z" },
]

view Page() {
  var listener = shortcuts.Listener()

  fn follow_key(event: KeyEvent) {
    match @listener.press(event, commands) {
      some(:back) => desk.step_back()
      some(:forward) => desk.step_forward()
      none => {}
    }
  }

  <main
    on.keydown={follow_key(event)}
    on.pointerup={presses.note(event)}
    on.mousedown={presses.keep_focus(event)}
  >
    <header>
      <hgroup>
        <h1>"How many bedrooms fit?"</h1>
        <p>"Sketch a room you remember, and measure the world in it."</p>
      </hgroup>
      <Toolbar/>
    </header>
    <Sketch/>
    <Places/>
    <Comparison/>
    <Tooltips/>
  </main>
}

view Toolbar() {
  <div class="row">
    <button
      class="ghost icon"
      aria-label="Undo"
      data-tip="Undo"
      disabled={not desk.can_undo}
      on.click={desk.step_back()}
    >
      <Icon name={icons.undo_2}/>
    </button>
    <button
      class="ghost icon"
      aria-label="Redo"
      data-tip="Redo"
      disabled={not desk.can_redo}
      on.click={desk.step_forward()}
    >
      <Icon name={icons.redo_2}/>
    </button>
    <div class="segmented" role="group" aria-label="Units">
      for units in Units.all {
        <button aria-pressed={units == desk.units} on.click={desk.measure_in(units)}>
          {units.label}
        </button>
      }
    </div>
  </div>
}
