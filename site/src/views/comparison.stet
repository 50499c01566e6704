// Every place side by side, measured in bedrooms.
import fields { Fields }
import extra/data_table
import ../rules/packing { Packing }
import ../rules/project { Place }
import ../rules/verdict { melted_count, wasted_share }
import ../state/desk
import ../state/results
import ./answer { VerdictBadge }

// What the table sorts by. The figures are none while a place is being packed or guessed.
data Row { id: Int, name: Text, floor: Int, packed: Int?, melted: Int?, wasted: F64? }
Row is Fields

fn packing_of(place: Place) -> Frozen<Packing>? {
  if place.guess == :awaited { none } else { results.outcome_for(place.id)?.packing }
}

fn row_for(place: Place) -> Row {
  (floor, packing) = (place.plan.area(), packing_of(place))
  Row {
    id: place.id,
    name: place.name,
    floor,
    packed: packing.map(it => Int(it.copies.size)),
    melted: packing.map(it => it.floor.area()),
    wasted: packing.map(it => 100.0 * F64(it.leftover.size) / F64(max(floor, 1))),
  }
}

pub view Comparison() {
  live columns = [
    data_table.column("name", "Place"),
    data_table.column("floor", "Floor"),
    data_table.column("packed", "Bedrooms, packed"),
    data_table.column("melted", "Bedrooms, melted"),
    data_table.column("wasted", "Wasted"),
  ]
  live table = data_table.table(
    desk.places.map(place => row_for(place)),
    row => "{row.id}",
    @columns,
    default_sort: "floor",
  )

  <section class="sheet-of-paper" aria-label="Side by side">
    <h2>"Side by side"</h2>
    <data_table.Table table={@table} label="All places" empty="There are no places yet.">
      view cell(row, field) {
        place = desk.places.first_where(it => it.id == row.id) else return
        match (field, packing_of(place)) {
          ("name", _) => <button class="link" aria-label="Show {row.name}" on.click={show(row.id)}>
            {row.name}
          </button>
          ("floor", _) => "{desk.area(row.floor)}"
          (_, none) => "?"
          ("packed", some(packing)) => <Count packing={packing}/>
          ("melted", some(packing)) => "{melted_count(packing.value)}"
          (_, some(packing)) => {
            "{wasted_share(packing.value)}"
            <span class="bar"><span style.width="{row.wasted else 0.0}%"></span></span>
          }
        }
      }
    </data_table.Table>
  </section>
}

view Count(packing: Frozen<Packing>) {
  <VerdictBadge packing={packing}/>
  " "
  <b>{packing.copies.size.with_commas()}</b>
}

fn show(id: Int) {
  desk.choose(id)
  Window.scroll_into_view("stage")
}
