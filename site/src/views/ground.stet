// What every picture of a place has: its surface, its walls and its measurements.
import ../rules/catalog { Kind }
import ../rules/grid { Block }
import ../rules/plan { Plan }
import ../state/desk
import ./frame { Frame, OnGrid }
import ./markings { Markings }
import ./paths

// The children are measured in squares, and go between the floor and the walls.
pub view Ground(plan: Plan, kind: Kind, children: view()) {
  <clipPath id="floor"><path d={paths.of_blocks(plan.blocks())}/></clipPath>
  <Surface plan={plan} kind={kind}/>
  children()
  <g class="paint" clip-path="url(#floor)"><Markings kind={kind} grid={desk.grid}/></g>
  <path class="walls" d={paths.of_walls(plan.floor())}/>
}

pub view Surface(plan: Plan, kind: Kind) {
  <path class="surface" data-surface={kind.surface} d={paths.of_blocks(plan.blocks())}/>
}

// `labels` go over everything, in the picture's own units.
pub view PlacePicture(plan: Plan, kind: Kind, label: Str, children: view(), labels: view(Frame)) {
  live frame = Frame(plan.bounds())

  <svg class="picture" viewBox="0 0 {@frame.width} {@frame.height}" role="img" aria-label={label}>
    <Dimensions frame={@frame} block={plan.bounds()}/>
    <OnGrid frame={@frame}><Ground plan={plan} kind={kind}>children()</Ground></OnGrid>
    labels(@frame)
  </svg>
}

// The block's width above it, and its height to its left.
pub view Dimensions(frame: Frame, block: Block) {
  if block.width == 0 { return }
  <g class="dimension" transform="translate({frame.x(block.x)} {frame.y(block.y)})">
    <Dimension squares={block.width} scale={frame.scale}/>
  </g>
  <g
    class="dimension"
    transform="translate({frame.x(block.x)} {frame.y(block.bottom())}) rotate(-90)"
  >
    <Dimension squares={block.height} scale={frame.scale}/>
  </g>
}

view Dimension(squares: Int, scale: F64) {
  length = F64(squares) * scale

  <path d="M0 -15v8m0 -4H{length}m0 -4v8"/>
  <text x={length / 2.0} y="-17">{desk.length(squares)}</text>
}
