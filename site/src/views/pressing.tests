// Pressing twice. The second press goes to the same point of the screen, whatever is there by then.
import test_tabs { BrowserTab, css, open_blank_tab, wait }
import ../helpers/acting { add_by_size }
import ../helpers/opening { load_work, project_of }
import ../helpers/reading { headline, shown }
import ../helpers/saves { saved_project }
import ../rules/bedroom { Bedroom }
import ../rules/building { Work }
import ../rules/catalog { rectangle }
import ../rules/grid { Block, Square }
import ../rules/pictures { floor_of, open_floor }
import ../rules/project { Project }
import ../rules/stroke { Stroke }

with test_tabs

table Device    | width: Int | height: Int | is_touched: Bool {
  small_phone   | 360        | 740         | true
  phone         | 390        | 844         | true
  tablet        | 820        | 1180        | true
  narrow_window | 960        | 1000        | false
  wide_window   | 1400       | 900         | false
}

// In pixels from the window's top left corner.
data Point { x: F64, y: F64 }

fn Device.open(self, project: Project = Project.example(), browser: Str = "tab") -> BrowserTab {
  tab = open_blank_tab(browser: browser)
  if @is_touched { tab.add_touch_screen() }
  tab.resize(@width, @height)
  load_work(tab, project)
  tab
}

// It may be dragged to the right before it's let go.
fn Device.press(self, tab: BrowserTab, at: Point, dragged_by: F64 = 0.0) {
  layer = css(if tab.count(css("dialog")) > 0 { "dialog" } else { "html" })
  box = tab.bounding_box(layer)
  (x, y) = (at.x - box.x, at.y - box.y)
  if @is_touched {
    tab.finger_down(layer, x, y)
    if dragged_by > 0.0 { tab.finger_move(layer, x + dragged_by, y) }
    tab.finger_up()
  } else {
    tab.point_at(layer, x, y)
    tab.pointer_down()
    if dragged_by > 0.0 { tab.point_at(layer, x + dragged_by, y) }
    tab.pointer_up()
  }
}

// The second press may slip a few pixels to the right.
fn Device.press_twice(self, tab: BrowserTab, at: Point, slip: F64 = 0.0) {
  @press(tab, at)
  wait(150ms)
  @press(tab, Point { ..at, x: at.x + slip })
}

// A person takes a moment to find the next thing to press.
fn middle_of(tab: BrowserTab, target: Str) -> Point {
  wait(1s)
  box = tab.bounding_box(target)
  Point { x: box.x + box.width / 2.0, y: box.y + box.height / 2.0 }
}

fn bedroom_size(tab: BrowserTab) -> Text { shown(tab, ".size span").cut(',').0 }

test "a double tap on Draw it draws just the typed bedroom" {
  set_time_limit(120s)
  tab = Device.phone.open()
  tab.click("Type its size")
  tab.type("Length (m)", "3")
  tab.type("Width (m)", "4")
  Device.phone.press_twice(tab, middle_of(tab, "Draw it"))
  expect bedroom_size(tab) == "48 squares" and headline(tab) == "Exactly 45 bedrooms fit"
  tab.click("Undo")
  expect saved_project(tab) == Project.example()
}

test "a double press of Cancel leaves the bedroom alone" {
  set_time_limit(120s)
  (device, opener) = each(
    (Device.narrow_window, "Type its size"),
    (Device.tablet, "Type its size"),
    (Device.small_phone, "Add a place"),
  )

  tab = device.open()
  tab.click(opener)
  device.press_twice(tab, middle_of(tab, "Cancel"))
  expect bedroom_size(tab) == "43 squares" and headline(tab) == "At least 44 bedrooms fit"
  expect tab.is_disabled("Undo")
}

test "a double click on Cancel leaves a place its floor and its guess" {
  set_time_limit(120s)
  tab = Device.wide_window.open()
  add_by_size(tab, "20", "10")
  tab.type("Your guess", "15")
  for step in ["Pack them in", "Reshape", "Demolish", "Type its size"] { tab.click(step) }
  Device.wide_window.press_twice(tab, middle_of(tab, "Cancel"))
  expect shown(tab, ".remark") == "You guessed 15. Spot on!" and tab.is_visible("200 m²")
}

// Each of these closes a dialog or moves the page, so that something else comes under the pointer.
table Control | opener: Str?    | target: Str {
  draw_it     | "Type its size" | "Draw it"
  keep_size   | "Type its size" | "Cancel"
  add_card    | "Add a place"   | "Add Studio apartment"
  add_typed   | "Add a place"   | "Add"
  add_nothing | "Add a place"   | "Cancel"
  show_place  | none            | "Show Barn"
  reshape     | none            | "Reshape"
}

// Both papers are on show, with tools that change whichever square they're used on.
fn Device.ready_for(self, control: Control, browser: Str) -> BrowserTab {
  var project = project_of("### ### ###", open_floor(8, 4))
  project.add("Barn", :custom, rectangle(5, 5))
  tab = @open(project, browser)
  for step in ["Reshape", "Wall off"] { tab.click(step) }
  if control == :reshape { tab.click("Pack") }
  if control.opener is some(opener) {
    tab.click(opener)
    for field in ["Length (m)", "Width (m)"] { tab.type(field, "2") }
  }

  // This scrolls it into view, so that it can be pressed by its position.
  tab.focus(control.target)
  tab
}

// The saved work, and all that's on show.
fn outcome_in(tab: BrowserTab) -> (Project, Text) {
  wait(1s)
  (saved_project(tab), tab.screen())
}

test "pressing a control twice does what pressing it once does, whatever comes under the pointer" {
  set_time_limit(120s)
  (device, control) = (each(Device.phone, :tablet, :wide_window), Control.all[each(0..7)])
  once = device.ready_for(control, "once")
  device.press(once, middle_of(once, control.target))
  expected = outcome_in(once)

  twice = device.ready_for(control, "twice")
  at = middle_of(twice, control.target)
  if device.is_touched {
    device.press_twice(twice, at, slip: 14.0)
  } else {
    twice.double_click(control.target)
  }

  expect outcome_in(twice) == expected
}

test "a double click on a dialog's button leaves the focus where one click does" {
  control = Control.all[each(0..5)]
  tab = Device.wide_window.ready_for(control, "tab")
  wait(1s)
  tab.double_click(control.target)
  wait(1s)
  opener = control.opener else panic("it's in a dialog")
  expect tab.is_focused(if control is :add_card | :add_typed { "Your guess" } else { opener })
}

test "a double click beside a dialog only closes it, and a later click there draws" {
  device = Device.wide_window
  tab = device.open(project_of("### ### ###", open_floor(8, 4)))
  on_paper = middle_of(tab, "Bedroom sketch")
  tab.click("Type its size")
  wait(1s)
  device.press_twice(tab, on_paper)
  expect tab.count(css("dialog")) == 0 and bedroom_size(tab) == "9 squares"
  device.press(tab, on_paper)
  expect bedroom_size(tab) == "10 squares"
}

// The middle of a square, given a path that's drawn on its paper and the block round that path.
fn middle_of_square(tab: BrowserTab, path: Str, bounds: Block, square: Square) -> Point {
  box = tab.bounding_box(css(path))
  side = box.width / F64(bounds.width)
  Point {
    x: box.x + (F64(square.x - bounds.x) + 0.5) * side,
    y: box.y + (F64(square.y - bounds.y) + 0.5) * side,
  }
}

fn on_place(tab: BrowserTab, square: Square) -> Point {
  middle_of_square(tab, ".reshape .surface", saved_project(tab).places[0].plan.bounds(), square)
}

test "a double click below the gym's wall adds just that square" {
  set_time_limit(120s)
  tab = Device.wide_window.open()
  tab.click("Reshape")
  wait(1s)
  Device.wide_window.press_twice(tab, on_place(tab, Square(30, 34)))
  expect shown(tab, ".reshape .dimension") == "31 m | 19.5 m" and tab.is_visible("549.25 m²")
}

fn on_bedroom(tab: BrowserTab, square: Square) -> Point {
  middle_of_square(tab, ".sketch .carpet", saved_project(tab).bedroom.bounds(), square)
}

test "quick presses on different squares each count, and two with Arrange turn a piece twice" {
  device = each(Device.phone, :wide_window)
  tab = device.open(Project { bedroom: Bedroom.example() })
  for x in [8, 9] { device.press(tab, on_bedroom(tab, Square(x, 3))) }
  expect bedroom_size(tab) == "45 squares"

  tab.click("Arrange")
  device.press_twice(tab, on_bedroom(tab, Square(10, 8)))
  expect tab.attribute(css(".sketchpad [data-item=plant]"), "transform")
    == "translate(11 9) rotate(180)"
}

// The hall has a spur on each side. So adding or taking one of these squares makes the paper grow
// or shrink in each direction, or leaves it as it was.
const spurred_hall = "..#... .####. ###### .####. ...#.."
const aims = [(2, -1), (2, 0), (-1, 2), (0, 2), (6, 2), (5, 2), (3, 5), (3, 4), (2, 2), (9, 8)]

test "with any tool, a double press changes just the square that was aimed at, in one step" {
  set_time_limit(120s)
  (device, work) = (each(Device.phone, :wide_window), Work.all[each(0..3)])
  project = project_of("### ### ###", floor_of(spurred_hall))
  tab = device.open(project)
  for step in ["Reshape", work.label] { tab.click(step) }
  for (x, y) in aims {
    wait(1s)
    device.press_twice(tab, on_place(tab, Square(x, y)))
    expect saved_project(tab).places[0].plan
      == work.done_on(project.places[0].plan, Stroke.tap(Square(x, y)), :half_meter)
    if tab.is_enabled("Undo") { tab.press("ctrl+z") }
    expect saved_project(tab) == project
  }
}

test "a second half that slips over a line stays on the first one's square, until it's dragged" {
  set_time_limit(120s)
  (device, slip) = each((Device.phone, 8.0), (Device.wide_window, 4.0))
  tab = device.open(project_of("### ### ###", open_floor(8, 4)))
  (near, far) = (on_bedroom(tab, Square(4, 1)), on_bedroom(tab, Square(5, 1)))
  by_the_line = Point { ..near, x: (near.x + far.x - slip) / 2.0 }
  device.press_twice(tab, by_the_line, slip)
  expect bedroom_size(tab) == "10 squares"

  tab.press("ctrl+z")
  device.press(tab, by_the_line)
  device.press(tab, by_the_line, dragged_by: slip)
  expect bedroom_size(tab) == "10 squares"

  device.press(tab, near)
  device.press(tab, near, dragged_by: 2.0 * (far.x - near.x))
  expect bedroom_size(tab) == "12 squares"
}

test "quick clicks on neighboring squares each count, though they're only three pixels wide" {
  set_time_limit(120s)
  tab = Device.wide_window.open(project_of("### ### ###", open_floor(210, 136)))
  for step in ["Reshape", "Demolish"] { tab.click(step) }
  wait(1s)
  for x in 100..103 { Device.wide_window.press(tab, on_place(tab, Square(x, 60))) }
  expect saved_project(tab).places[0].plan.area() == 210 * 136 - 3
}

// The paper moves left by half a square, so the second drag's ends are both close to the first's
// end.
test "a drag that goes straight on from where the last one ended counts" {
  set_time_limit(120s)
  tab = Device.wide_window.open(project_of("### ### ###", open_floor(72, 46)))
  tab.click("Reshape")
  wait(1s)
  for x in 71..73 {
    (from, to) = (on_place(tab, Square(x, 0)), on_place(tab, Square(x + 1, 0)))
    Device.wide_window.press(tab, from, dragged_by: to.x - from.x)
  }

  expect saved_project(tab).places[0].plan.area() == 72 * 46 + 2
}
