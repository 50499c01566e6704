// The dialog for adding a place, either from the catalog or by its size.
import unicode
import widgets/dialog { Dialog }
import ../rules/catalog { Kind }
import ../rules/grid { Grid }
import ../rules/plan { Plan, longest_side }
import ../state/desk
import ./frame { Frame, OnGrid }
import ./ground { Surface }
import ./markings { Markings }
import ./paths
import ./size_field { Refusal, SizeField, squares_in }

// One of the catalog's places, as the dialog shows it.
data Card { key kind: Kind, plan: Plan, walls: Text }

// These are worked out when the page is built, so that the dialog opens at once. The build warns
// that it's slow, and that stays: the other ways are to make each visitor wait for the ball fields,
// or to embed a file of outlines that could drift from the catalog.
const cards = Kind.all.filter(kind => kind != :custom).map(kind => {
  plan = kind.plan(:half_meter)
  Card { kind, plan, walls: paths.of_walls(plan.floor()) }
})

// The plan in feet takes too long to work out in the build, and isn't needed for the picture.
fn Card.plan_on(self, grid: Grid) -> Plan {
  if grid == :half_meter { @plan } else { @kind.plan(grid) }
}

pub view AddPlace(on.close, on.add) {
  fn add(name: Str, kind: Kind, plan: Plan) {
    desk.add_place(name, kind, plan)
    on.add()
  }

  <Dialog class="add-place" aria-label="Places to add" on.close={on.close()}>
    <header>
      <h2>"What shall we measure?"</h2>
      <button class="ghost" on.click={on.close()}>"Cancel"</button>
    </header>
    <div class="place-cards">
      for card in cards {
        <button
          class="plain"
          aria-label="Add {card.kind.label}"
          on.click={add(card.kind.label, card.kind, card.plan_on(desk.grid))}
        >
          <Thumbnail card={card}/>
          {card.kind.label}
        </button>
      }
    </div>
    <SizeForm on.make={add(value.0, :custom, value.1)}/>
  </Dialog>
}

view Thumbnail(card: Card) {
  <svg viewBox="0 0 320 170" aria-hidden="true">
    <OnGrid frame={Frame(card.plan.bounds(), width: 320.0, height: 170.0, margin: 8.0)}>
      <Surface plan={card.plan} kind={card.kind}/>
      <Markings kind={card.kind} grid={:half_meter}/>
      <path class="outline" d={card.walls}/>
    </OnGrid>
  </svg>
}

view SizeForm(on.make: (Text, Plan)) {
  var name = ""
  var length = ""
  var width = ""
  var is_refused = false
  live most = longest_side(desk.grid)

  fn submit() {
    (some(across), some(down)) = (squares_in(@length, @most), squares_in(@width, @most)) else {
      @is_refused = true
      return
    }

    trimmed = unicode.trim(@name)
    on.make(
      (
        if trimmed.is_empty() { Kind.custom.label } else { trimmed },
        catalog.rectangle(across, down),
      )
    )
  }

  <form on.submit={submit()}>
    <p><b>"Or a place you know. "</b>"Start from its size, and reshape it afterward."</p>
    <label>"Name" <input maxlength="40" placeholder="Grandma's garden" value={edit @name}/></label>
    <SizeField name="Length" typed={edit @length} most={@most}/>
    <SizeField name="Width" typed={edit @width} most={@most}/>
    <button class="primary">"Add"</button>
    if @is_refused {
      <Refusal limits="Give a length and a width, each from {desk.length(1)} to {desk.length(@most)}."/>
    }
  </form>
}
