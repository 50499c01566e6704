// Measures big places in copies of a remembered bedroom.
import ./views/stage { Stage }

view Page() {
  <main>
    <header>
      <hgroup>
        <h1>"How many bedrooms fit?"</h1>
        <p>"Sketch a room you remember, and measure the world in it."</p>
      </hgroup>
    </header>
    <Stage/>
  </main>
}
