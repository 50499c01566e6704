// Pressing twice. The second press goes to the same point of the screen, whatever is there by then.
import test_tabs { BrowserTab, css, open_blank_tab, wait }
import ../rules/project { Project }
import ../visitor { add_by_size, headline, saved_project, shown }

with test_tabs

table Device    | width: Int | height: Int | is_touched: Bool {
  small_phone   | 360        | 740         | true
  phone         | 390        | 844         | true
  tablet        | 820        | 1180        | true
  narrow_window | 960        | 1000        | false
  wide_window   | 1400       | 900         | false
}

// In pixels from the window's top left corner.
data Point { x: F64, y: F64 }

fn Device.first_visit(self) -> BrowserTab {
  tab = open_blank_tab()
  if @is_touched { tab.add_touch_screen() }
  tab.resize(@width, @height)
  tab.visit("/")
  wait(1s)
  tab
}

fn Device.press(self, tab: BrowserTab, at: Point) {
  layer = css(if tab.count(css("dialog")) > 0 { "dialog" } else { "html" })
  box = tab.bounding_box(layer)
  (x, y) = (at.x - box.x, at.y - box.y)
  if @is_touched {
    tab.finger_down(layer, x, y)
    tab.finger_up()
  } else {
    tab.point_at(layer, x, y)
    tab.pointer_down()
    tab.pointer_up()
  }
}

fn Device.press_twice(self, tab: BrowserTab, at: Point) {
  @press(tab, at)
  wait(150ms)
  @press(tab, at)
}

// A person takes a moment to find the next thing to press.
fn middle_of(tab: BrowserTab, target: Str) -> Point {
  wait(1s)
  box = tab.bounding_box(target)
  Point { x: box.x + box.width / 2.0, y: box.y + box.height / 2.0 }
}

fn bedroom_size(tab: BrowserTab) -> Text { shown(tab, ".size span").cut(',').0 }

test "a double tap on Draw it draws just the typed bedroom" {
  set_time_limit(120s)
  tab = Device.phone.first_visit()
  tab.click("Type its size")
  tab.type("Length (m)", "3")
  tab.type("Width (m)", "4")
  Device.phone.press_twice(tab, middle_of(tab, "Draw it"))
  expect bedroom_size(tab) == "48 squares" and headline(tab) == "Exactly 45 bedrooms fit"
  tab.click("Undo")
  expect saved_project(tab) == Project.example()
}

test "a double press of Cancel leaves the bedroom alone" {
  set_time_limit(120s)
  (device, opener) = each(
    (Device.narrow_window, "Type its size"),
    (Device.tablet, "Type its size"),
    (Device.small_phone, "Add a place"),
  )

  tab = device.first_visit()
  tab.click(opener)
  device.press_twice(tab, middle_of(tab, "Cancel"))
  expect bedroom_size(tab) == "43 squares" and headline(tab) == "At least 44 bedrooms fit"
  expect tab.is_disabled("Undo")
}

test "a double click on Cancel leaves a place its floor and its guess" {
  set_time_limit(120s)
  tab = Device.wide_window.first_visit()
  add_by_size(tab, "20", "10")
  tab.type("Your guess", "15")
  for step in ["Pack them in", "Reshape", "Demolish", "Type its size"] { tab.click(step) }
  Device.wide_window.press_twice(tab, middle_of(tab, "Cancel"))
  expect shown(tab, ".remark") == "You guessed 15. Spot on!" and tab.is_visible("200 m²")
}
