// The panel in which the bedroom is sketched.
import icons { Icon }
import ../rules/bedroom { Bedroom }
import ../rules/furniture { Item, Piece }
import ../rules/grid { Grid }
import ../rules/stroke { Stroke }
import ../state/desk
import ./frame { Frame }
import ./furnished { FurnishedRoom, Furniture }
import ./sketchpad { Drag, Sketchpad }
import ./type_size { TypeSize }

table Tool | label: Str  | hint: Str {
  add      | "Add floor" | "Drag out a rectangle to add floor."
  cut      | "Cut away"  | "Drag over a closet or a corner to cut it out."
  arrange  | "Arrange"   | "Drag furniture to move it, or tap to turn it."
}

fn Tool.used_on(self, take bedroom: Bedroom, stroke: Stroke) -> Bedroom {
  match self {
    :add => bedroom.add_floor(stroke.block())
    :cut => bedroom.cut_floor(stroke.block())
    :arrange => bedroom.arrange(stroke)
  }

  bedroom
}

pub view Sketch() {
  var tool = Tool.add
  var drag: Drag? = none
  var is_typing = false
  var is_turn_refused = false
  live paper = desk.bedroom.paper()

  // A half-meter square is 30 units wide, and so is the margin.
  live paper_frame = Frame(@paper, width: 480.0, height: 420.0, margin: 30.0)

  // A piece that has just been grabbed doesn't turn yet, since the tap may become a drag.
  live shown = match @drag?.stroke {
    some(it) if not (it.is_tap and @tool == :arrange) => @tool.used_on(desk.bedroom, it)
    else => desk.bedroom
  }

  task forget_refusal {
    restart on desk.bedroom

    @is_turn_refused = false
  }

  fn clear() {
    var bedroom = copy desk.bedroom
    bedroom.cut_floor(@paper)
    desk.set_bedroom(bedroom)
    @tool = :add
  }

  <section class="sketch sheet-of-paper" aria-label="Your bedroom">
    <header>
      <h2>"Your bedroom"</h2>
      <button class="ghost small" disabled={desk.bedroom.squares.is_empty()} on.click={clear()}>
        <Icon name={icons.eraser}/>"Clear"
      </button>
    </header>
    <div class="segmented" role="group" aria-label="Bedroom tools">
      for choice in Tool.all {
        <button aria-pressed={choice == @tool} on.click={@tool = choice}>{choice.label}</button>
      }
    </div>
    <p class="muted">{@tool.hint}</p>
    <Sketchpad
      aria-label="Bedroom sketch"
      data-tool={@tool}
      sheet={@paper}
      frame={@paper_frame}
      measured={@shown.bounds()}
      drag={edit @drag}
      shows_size={@tool != :arrange}
      on.finish={desk.set_bedroom(@tool.used_on(desk.bedroom, value))}
    >
      <FurnishedRoom bedroom={@shown}/>
    </Sketchpad>
    <p class="size">
      <b>"{desk.area(@shown.squares.size)} "</b>
      <span class="muted">
        "{@shown.squares.size.with_noun("square", "squares")}, {desk.length(1)} a side"
      </span>
    </p>
    <div class="row">
      <button class="small" on.click={@is_typing = true}>
        <Icon name={icons.ruler}/>"Type its size"
      </button>
      <button
        class="small"
        disabled={desk.bedroom.squares.is_empty()}
        on.click={@is_turn_refused = not desk.turn_bedroom()}
      >
        <Icon name={icons.rotate_cw_square}/>"Turn it"
      </button>
    </div>
    if @is_turn_refused {
      <p class="danger" role="alert">
        "To turn, it may be {desk.length(@paper.height)} long at most. Any longer would be too tall for the paper."
      </p>
    }
    <div class="segmented" role="group" aria-label="Size of the squares">
      for grid in Grid.all {
        <button class="small" aria-pressed={grid == desk.grid} on.click={desk.switch_to(grid)}>
          {grid.label}
        </button>
      }
    </div>
    <FurniturePicker on.pick={if not desk.bedroom.furniture.is_empty() { @tool = :arrange }}/>
    if @is_typing { <TypeSize on.close={@is_typing = false}/> }
  </section>
}

view FurniturePicker(on.pick) {
  fn toggle(item: Item) {
    var bedroom = copy desk.bedroom
    bedroom.toggle(item)
    desk.set_bedroom(bedroom)
    on.pick()
  }

  <div class="picker" role="group" aria-label="Furniture">
    for item in Item.all {
      <button class="plain" aria-pressed={desk.bedroom.has(item)} on.click={toggle(item)}>
        <svg viewBox="0 0 {item.width} {item.height}" aria-hidden="true">
          <Furniture pieces={[Piece { item, x: 0, y: 0 }]} grid={:half_meter}/>
        </svg>
        {item.label}
      </button>
    }
  </div>
  if not desk.bedroom.waiting.is_empty() {
    <p class="waiting muted">
      "Waiting for floor: {desk.bedroom.waiting.map(item => item.label).join(", ")}"
    </p>
  }
}
