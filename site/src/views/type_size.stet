// The dialog for making the bedroom a rectangle of a typed size.
import widgets/dialog { Dialog }
import ../rules/room { least_squares }
import ../state/desk
import ./size_field { Refusal, SizeField, squares_in }

pub view TypeSize(on.close) {
  var length = ""
  var width = ""
  var is_refused = false
  live paper = desk.bedroom.paper()
  live least = least_squares(desk.grid)

  fn submit() {
    match (squares_in(@length, @paper.width), squares_in(@width, @paper.height)) {
      (some(across), some(down)) if across * down >= @least => {
        var bedroom = copy desk.bedroom
        bedroom.make_rectangle(across, down)
        desk.set_bedroom(bedroom)
        on.close()
      }
      else => @is_refused = true
    }
  }

  <Dialog class="type-size" aria-label="The bedroom's size" on.close={on.close()}>
    <h2>"How big was your bedroom?"</h2>
    <form on.submit={submit()}>
      <p class="muted">
        "This replaces its floor. The length goes across, and the width goes down."
      </p>
      <SizeField name="Length" typed={edit @length} most={@paper.width}/>
      <SizeField name="Width" typed={edit @width} most={@paper.height}/>
      if @is_refused {
        <Refusal limits="Give a length of up to {desk.length(@paper.width)} and a width of up to {desk.length(@paper.height)}, which make at least {desk.area(@least)} ({@least} squares)."/>
      }
      <footer>
        <button class="primary">"Draw it"</button>
        <button type="button" class="ghost" on.click={on.close()}>"Cancel"</button>
      </footer>
    </form>
  </Dialog>
}
