import json
import test_tabs { BrowserTab, css, open_tab, role }
import ../helpers/acting { drag_by_keys }
import ../helpers/opening { open_project, open_small_hall, project_of }
import ../helpers/reading { headline, shown }
import ../rules/catalog { rectangle }
import ../rules/pictures { open_floor }

with test_tabs

fn open_reshape_paper() -> BrowserTab {
  tab = open_small_hall()
  tab.click("Reshape")
  tab
}

// The hall's sheet is 16 squares by 10, so each is 56 units wide, and the hall begins at (276,
// 234).
fn drag(tab: BrowserTab, from: (Int, Int), to: (Int, Int)) {
  tab.point_at("Outline of Hall", F64(304 + 56 * from.0), F64(262 + 56 * from.1))
  tab.pointer_down()
  tab.point_at("Outline of Hall", F64(304 + 56 * to.0), F64(262 + 56 * to.1))
  tab.pointer_up()
}

test "an extension is packed too, in a window of any shape" {
  tab = open_reshape_paper()
  tab.resize(1500, each(600, 1200))
  drag(tab, (11, 1), (8, 0))
  expect headline(tab) == "Exactly 3 bedrooms fit"
  expect tab.attribute(css("#stage .surface"), "d") == "M0 0h12v2h-12z"
}

test "a new wall is drawn, and keeps a bedroom out" {
  tab = open_reshape_paper()
  tab.click("Wall off")
  drag(tab, (0, 0), (2, 1))
  tab.click("Pack")
  expect headline(tab) == "At least 1 bedroom fits"
  expect tab.attribute(css(".picture .walls"), "d") == "M0 0l8 0M0 2l8 0M0 0l0 2M3 0l0 2M8 0l0 2"
}

test "a place with no floor left still adds up" {
  tab = open_reshape_paper()
  tab.click("Demolish")
  drag(tab, (-1, -1), (9, 3))
  tab.click("Pack")
  expect headline(tab) == "Not even one bedroom fits"
  tab.click("Melt")
  expect shown(tab, ".ledger b") == "0 squares | 0 squares | 0 squares"
  tab.click("Undo")
  expect shown(tab, ".ledger b") == "16 squares | 0 squares | 16 squares"
}

test "a tool can be clicked straight after the keys were used on the paper" {
  tab = open_reshape_paper()
  tab.press_in("Outline of Hall", "left")
  tab.point_at("Wall off", 20.0, 13.0)
  tab.pointer_down()
  tab.pointer_up()
  expect tab.texts(css(".reshape [aria-pressed=true]")) == ["Wall off"]
}

fn top_of_paper(tab: BrowserTab) -> F64 { tab.bounding_box(css(".reshape .sketchpad")).y }

test "the soccer field's paper stays put while it's packed again" {
  set_time_limit(120s)
  tab = open_tab("/")
  tab.resize(each(1100, 1024, 768), 2400)
  tab.click(role(:tab, "Soccer field"))
  tab.click("Reshape")
  expect headline(tab) == "At least 622 bedrooms fit"
  top = top_of_paper(tab)

  drag_by_keys(tab, ".reshape .sketchpad", (210, 68), (210, 68))
  expect tab.is_visible("Packing…") and top_of_paper(tab) == top
  expect headline(tab).starts_with("At least") and top_of_paper(tab) == top
}

const widths = [320, 360, 420, 520, 639, 640, 768, 800, 900, 991, 992, 1024, 1100, 1200, 1400, 1920]

// How much of the page is above the paper's top edge and below it, at each width. What's below
// counts too, since a page that's scrolled to its end moves when it gets shorter.
fn page_round_paper(tab: BrowserTab) -> List<(Int, F64, F64)> {
  widths.map(width => {
    tab.resize(width, 3000)
    (top, page) = (top_of_paper(tab), tab.bounding_box(css("main")))
    for words in tab.bounding_boxes(css(".answer :is(h2, p, form)")) {
      expect words.y + words.height <= top
      expect not words.overlaps(tab.bounding_box(css(".top .segmented")))
    }

    (width, top, page.height - top)
  })
}

test "at any width, the paper stays put whatever the answer is" {
  set_time_limit(120s)

  // A wild guess at a count in the thousands makes for the longest answer.
  var project = project_of("#### ####", open_floor(99, 99))
  project.places[0].guess = :made(1_000_000)

  // Where these wrap in the table mustn't depend on how wide the hall's figures are.
  for name in ["Family apartment", "The long field behind Grandma's old barn"] {
    project.add(name, :custom, rectangle(9, 1))
  }

  tab = open_project(project)
  tab.click("Reshape")
  tab.click("Demolish")
  expect shown(tab, ".remark").starts_with("You guessed 1,000,000")
  at_first = page_round_paper(tab)

  for (corner, opening) in [((0, 3), "At least"), ((0, 1), "No bedroom"), ((0, 0), "Not even")] {
    drag_by_keys(tab, ".reshape .sketchpad", (98, 98), corner)
    expect page_round_paper(tab) == at_first
    expect headline(tab).starts_with(opening)
    expect page_round_paper(tab) == at_first
  }

  project.places[0].guess = :awaited
  tab.store(:unsent, "project", json.encode(project))
  expect headline(tab) == "How many do you think will fit?"
  expect page_round_paper(tab) == at_first
}
