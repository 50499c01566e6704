// Measures big places in copies of a remembered bedroom.
import ./rules/units { Units }
import ./state/desk
import ./views/stage { Stage }

view Page() {
  <main>
    <header>
      <hgroup>
        <h1>"How many bedrooms fit?"</h1>
        <p>"Sketch a room you remember, and measure the world in it."</p>
      </hgroup>
      <div class="segmented" role="group" aria-label="Units">
        for units in Units.all {
          <button aria-pressed={units == desk.units} on.click={desk.measure_in(units)}>
            {units.label}
          </button>
        }
      </div>
    </header>
    <Stage/>
  </main>
}
