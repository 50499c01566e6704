import test_tabs { BrowserTab, css, open_tab, role }
import ../rules/pictures { open_floor }
import ../visitor { drag_by_keys, headline, open_with, shown }

with test_tabs

fn open_hall() -> BrowserTab {
  tab = open_with("#### ####", open_floor(8, 2))
  tab.click("Reshape")
  tab
}

// The hall's sheet is 16 squares by 10, so each is 56 units wide, and the hall begins at (276,
// 234).
fn drag(tab: BrowserTab, from: (Int, Int), to: (Int, Int)) {
  tab.point_at("Outline of Hall", F64(304 + 56 * from.0), F64(262 + 56 * from.1))
  tab.pointer_down()
  tab.point_at("Outline of Hall", F64(304 + 56 * to.0), F64(262 + 56 * to.1))
  tab.pointer_up()
}

test "an extension is packed too, in a window of any shape" {
  tab = open_hall()
  tab.resize(1500, each(600, 1200))
  drag(tab, (11, 1), (8, 0))
  expect headline(tab) == "Exactly 3 bedrooms fit"
  expect tab.attribute(css("#stage .surface"), "d") == "M0 0h12v2h-12z"
}

test "a new wall is drawn, and keeps a bedroom out" {
  tab = open_hall()
  tab.click("Wall off")
  drag(tab, (0, 0), (2, 1))
  tab.click("Pack")
  expect headline(tab) == "At least 1 bedroom fits"
  expect tab.attribute(css(".picture .walls"), "d") == "M0 0l8 0M0 2l8 0M0 0l0 2M3 0l0 2M8 0l0 2"
}

test "a place with no floor left still adds up" {
  tab = open_hall()
  tab.click("Demolish")
  drag(tab, (-1, -1), (9, 3))
  tab.click("Pack")
  expect headline(tab) == "Not even one bedroom fits"
  tab.click("Melt")
  expect shown(tab, ".ledger b") == "0 squares | 0 squares | 0 squares"
  tab.click("Undo")
  expect shown(tab, ".ledger b") == "16 squares | 0 squares | 16 squares"
}

test "a tool can be clicked straight after the keys were used on the paper" {
  tab = open_hall()
  tab.press_in("Outline of Hall", "left")
  tab.point_at("Wall off", 20.0, 13.0)
  tab.pointer_down()
  tab.pointer_up()
  expect tab.texts(css(".reshape [aria-pressed=true]")) == ["Wall off"]
}

fn top_of_paper(tab: BrowserTab) -> F64 { tab.bounding_box(css(".reshape .sketchpad")).y }

test "the soccer field's paper stays put while it's packed again" {
  set_time_limit(120s)
  tab = open_tab("/")
  tab.resize(each(1100, 1024, 768), 2400)
  tab.click(role(:tab, "Soccer field"))
  tab.click("Reshape")
  expect headline(tab) == "At least 622 bedrooms fit"
  top = top_of_paper(tab)

  drag_by_keys(tab, ".reshape .sketchpad", (210, 68), (210, 68))
  expect tab.is_visible("Packing…") and top_of_paper(tab) == top
  expect headline(tab).starts_with("At least") and top_of_paper(tab) == top
}
