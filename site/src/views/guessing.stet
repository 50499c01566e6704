// Asks for a guess before a new place is packed.
import ../rules/guess { Guess, Guessed }

pub view GuessForm(on.guess: Guess) {
  var guessed: Guessed? = none

  <form class="row" on.submit={if @guessed is some(count) { on.guess(:made(count)) }}>
    <input
      aria-label="Your guess"
      placeholder="Your guess"
      inputmode="numeric"
      id="guess"
      value={edit @guessed}
    />
    <button class="primary" disabled={@guessed is none}>"Pack them in"</button>
    <button type="button" class="ghost" on.click={on.guess(:skipped)}>"Just show me"</button>
  </form>
}
