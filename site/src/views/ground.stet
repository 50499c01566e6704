// What every picture of a place has: its surface, its walls and its measurements.
import ../rules/catalog { Kind }
import ../rules/plan { Plan }
import ./frame { Frame, OnGrid }
import ./paths

// The children are measured in squares, and go between the floor and the walls.
pub view Ground(plan: Plan, kind: Kind, children: view()) {
  <path class="surface" data-surface={kind.surface} d={paths.of_blocks(plan.blocks())}/>
  children()
  <path class="walls" d={paths.of_walls(plan.floor())}/>
}

pub view PlacePicture(plan: Plan, kind: Kind, label: Str, children: view()) {
  live frame = Frame(plan.bounds())

  <svg class="picture" viewBox="0 0 {@frame.width} {@frame.height}" role="img" aria-label={label}>
    <OnGrid frame={@frame}><Ground plan={plan} kind={kind}>children()</Ground></OnGrid>
  </svg>
}
