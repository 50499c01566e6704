// How many bedrooms fit, and how sure the page is of that.
import icons { Icon }
import ../rules/guess { Guess, remark }
import ../rules/outcome { Outcome }
import ../rules/packing { Packing }
import ../rules/room { least_squares }
import ../rules/verdict { headline, melted_headline, reason, verdict_on, waste }
import ../state/desk

pub view Answer(outcome: Outcome, guess: Guess) {
  <h2>{headline(outcome.packing.value)}</h2>
  <p>
    <VerdictBadge packing={outcome.packing}/>
    " "
    <span class="reason">{reason(outcome.packing.value, outcome.tries)}</span>
  </p>
  if guess is :made(guessed) {
    <p class="remark">{remark(guessed, outcome.packing.copies.size)}</p>
  }
}

pub view VerdictBadge(packing: Frozen<Packing>) {
  found = verdict_on(packing.value)

  <span class="badge" class.success={found == :maximum}>{found.label}</span>
}

pub view MeltedAnswer(outcome: Outcome) {
  <h2>{melted_headline(outcome.packing.value)}</h2>
  <p class="reason">{waste(outcome.packing.value)}</p>
}

// Says what the page is waiting for.
pub view NoAnswer() {
  match desk.flaw {
    none => <h2>"Packing…"</h2>
    some(:too_small) => {
      <h2>"Sketch your bedroom first"</h2>
      <p class="reason">
        "It needs at least {least_squares(desk.grid)} squares of floor, which is just enough for a bed."
      </p>
    }
    some(:in_pieces) => {
      <h2>"Your bedroom is in pieces"</h2>
      <p class="reason">"Join them with more floor, or cut away the strays."</p>
    }
  }
}

pub view TryHarder(outcome: Outcome, on.ask) {
  <span class="news" role="status">{news(outcome)}</span>
  if not outcome.packing.is_maximum() {
    <button
      aria-busy={outcome.is_searching()}
      on.click={if not outcome.is_searching() { on.ask() }}
    >
      <Icon name={icons.shuffle}/>"Try harder"
    </button>
  }
}

fn news(outcome: Outcome) -> Text {
  before = outcome.count_before else return ""
  gained = outcome.packing.copies.size - before
  if outcome.is_searching() {
    "Rearranging…"
  } else if gained > 0 {
    "Squeezed in {gained} more!"
  } else {
    "No better this time."
  }
}
