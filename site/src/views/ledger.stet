// The sum that accounts for every square of the floor.
import ../rules/packing { Packing }
import ../state/desk

pub view Ledger(packing: Frozen<Packing>) {
  <p class="ledger">
    <Term class="covered" squares={packing.covered.size} label="covered"/>
    <span class="sign">"+"</span>
    <Term class="left-over" squares={packing.leftover.size} label="left over"/>
    <span class="sign">"="</span>
    <Term squares={packing.floor.area()} label="in all"/>
  </p>
}

view Term(squares: Int, label: Str, ...span) {
  <span class="term" ...>
    <b>"{squares.with_commas()} {if squares == 1 { "square" } else { "squares" }}"</b>
    <small>"{desk.area(squares)} {label}"</small>
  </span>
}
