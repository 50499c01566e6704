// The panel in which the bedroom is sketched.
import icons { Icon }
import ../rules/bedroom { Bedroom, paper }
import ../rules/stroke { Stroke }
import ../state/desk
import ./frame { Frame }
import ./furnished { FurnishedRoom }
import ./sketchpad { Sketchpad }

table Tool | label: Str  | hint: Str {
  add      | "Add floor" | "Drag out a rectangle to add floor."
  cut      | "Cut away"  | "Drag over a closet or a corner to cut it out."
}

fn Tool.use_on(self, edit bedroom: Bedroom, stroke: Stroke) {
  match self {
    :add => bedroom.add_floor(stroke.block())
    :cut => bedroom.cut_floor(stroke.block())
  }
}

// A square is 30 units wide, and so is the margin.
const paper_frame = Frame(paper, width: 480.0, height: 420.0, margin: 30.0)

pub view Sketch() {
  var tool = Tool.add
  var stroke: Stroke? = none
  live shown = preview(desk.bedroom, @tool, @stroke)

  <section class="sketch sheet-of-paper" aria-label="Your bedroom">
    <header>
      <h2>"Your bedroom"</h2>
      <button class="ghost small" disabled={desk.bedroom.squares.is_empty()} on.click={clear()}>
        <Icon name={icons.eraser}/>"Clear"
      </button>
    </header>
    <div class="segmented" role="group" aria-label="Bedroom tools">
      for choice in Tool.all {
        <button aria-pressed={choice == @tool} on.click={@tool = choice}>{choice.label}</button>
      }
    </div>
    <p class="muted">{@tool.hint}</p>
    <Sketchpad
      aria-label="Bedroom sketch"
      data-tool={@tool}
      sheet={paper}
      frame={paper_frame}
      measured={@shown.bounds()}
      stroke={edit @stroke}
      on.finish={desk.set_bedroom(preview(desk.bedroom, @tool, value))}
    >
      <FurnishedRoom bedroom={@shown}/>
    </Sketchpad>
    <p class="size">
      <b>"{desk.units.area(@shown.squares.size)} "</b>
      <span class="muted">
        "{@shown.squares.size.with_noun("square", "squares")}, {desk.units.length(1)} a side"
      </span>
    </p>
  </section>
}

fn preview(take bedroom: Bedroom, tool: Tool, stroke: Stroke?) -> Bedroom {
  if stroke is some(it) { tool.use_on(edit bedroom, it) }
  bedroom
}

fn clear() {
  var bedroom = copy desk.bedroom
  bedroom.cut_floor(paper)
  desk.set_bedroom(bedroom)
}
