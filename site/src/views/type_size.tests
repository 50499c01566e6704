import test_tabs { BrowserTab, css, open_tab, role }
import ../helpers/acting { add_by_size, add_from_catalog, type_size }
import ../helpers/opening { open_project, open_with }
import ../helpers/reading { headline, shown, sketched_squares }
import ../helpers/saves { saved_project }
import ../rules/bedroom { Bedroom }
import ../rules/grid { Block }
import ../rules/pictures { open_floor }
import ../rules/project { Project }

with test_tabs

fn carpet_path(tab: BrowserTab) -> Text? { tab.attribute(css(".sketch .carpet"), "d") }

// The example bedroom, without the places that take a while to pack.
fn open_example_alone() -> BrowserTab { open_project(Project { bedroom: Bedroom.example() }) }

fn open_ten_by_twelve() -> BrowserTab {
  tab = open_example_alone()
  tab.click("One-foot squares")
  type_size(tab, "10", "12", unit: "ft")
  tab
}

test "a bedroom of 10 by 12 ft fits a field of 360 by 160 ft exactly 480 times" {
  set_time_limit(120s)
  tab = open_tab("/")
  tab.click("One-foot squares")
  type_size(tab, "10", "12", unit: "ft")
  expect shown(tab, ".size") == "120 ft² 120 squares, 1 ft a side"
  add_by_size(tab, "360", "160", unit: "ft")
  tab.click("Just show me")

  answer = "Exactly 480 bedrooms fit | 57,600 squares | 0 squares | 57,600 squares"
  expect shown(tab, ".answer h2, .ledger b") == answer
  tab.reload()
  expect shown(tab, ".answer h2, .ledger b") == answer
  tab.click("Meters")
  expect shown(tab, ".answer h2, .ledger b") == answer
}

test "it fits a court of 94 by 50 ft 39 times, and a tennis court has its real size" {
  tab = open_ten_by_twelve()
  add_by_size(tab, "94", "50", unit: "ft")
  tab.click("Just show me")
  expect headline(tab) == "Exactly 39 bedrooms fit"
  expect shown(tab, ".ledger")
    == "4,680 squares 4,680 ft² covered + 20 squares 20 ft² left over = 4,700 squares 4,700 ft² in all"
  tab.click("Melt")
  expect headline(tab) == "Melted, it holds 39.1 bedrooms"

  add_from_catalog(tab, "Tennis court")
  expect shown(tab, ".picture .dimension, .term:last-child b") == "78 ft | 36 ft | 2,808 squares"
}

test "half-meter squares round them both, and only Undo brings back the feet and the guess" {
  tab = open_ten_by_twelve()
  add_by_size(tab, "94", "50", unit: "ft")
  tab.type("Your guess", "39")
  tab.click("Pack them in")
  expect shown(tab, ".remark") == "You guessed 39. Spot on!"

  tab.click("Half-meter squares")
  expect shown(tab, ".dimension") == "3 m | 3.5 m | 28.5 m | 15 m"
  expect shown(tab, ".size span, .term:last-child b") == "42 squares, 0.5 m a side | 1,710 squares"
  expect not tab.screen().contains("guess")

  tab.click("Undo")
  expect shown(tab, ".size span").starts_with("120 squares")
  expect shown(tab, ".answer h2, .remark") == "Exactly 39 bedrooms fit | You guessed 39. Spot on!"
  tab.click("Redo")
  tab.click("One-foot squares")
  expect shown(tab, ".dimension") == "10 ft | 11 ft | 94 ft | 49 ft"
}

test "a rectangle that's too small or too large is refused, with the limits" {
  tab = open_example_alone()
  tab.click("One-foot squares")
  before = saved_project(tab)
  for (length, width) in [("24", "10"), ("10", "21"), ("3", "7"), ("10", "abc")] {
    type_size(tab, length, width, unit: "ft")
    expect tab.texts(role(:alert)) == [
      `Give a length of up to 23 ft and a width of up to 20 ft, which make at least 22 ft² (22 squares). Write a size like 3.5 m, 350 cm, 12 ft, 144 in, 11' 6" or just 6.`,
    ]
    expect tab.value("Length (ft)") == length and tab.value("Width (ft)") == width
    expect saved_project(tab) == before
  }

  tab.click("Cancel")
  tab.click("Undo")
  expect saved_project(tab).bedroom == Bedroom.example() and tab.is_disabled("Undo")
}

test "the largest rectangle fills the paper, and the smallest is whole" {
  tab = open_with("### ### ###", open_floor(7, 1))
  tab.click("One-foot squares")
  type_size(tab, "23", "20", unit: "ft")
  expect carpet_path(tab) == "M0 0h23v20h-23z"
  type_size(tab, "2", "11", unit: "ft")
  expect carpet_path(tab) == "M0 0h2v11h-2z" and headline(tab) == "Exactly 1 bedroom fits"
}

test "the corner stays unless the paper is too short, and each size is one step for Undo" {
  tab = open_example_alone()
  type_size(tab, "3.5", "4.5")
  expect carpet_path(tab) == "M4 2h7v9h-7z"
  expect saved_project(tab).bedroom.furniture == Bedroom.example().furniture
  type_size(tab, "6", "4.5")
  expect carpet_path(tab) == "M2 2h12v9h-12z"

  // The same size again is no step.
  type_size(tab, "6", "4.5")
  tab.click("Undo")
  expect carpet_path(tab) == "M4 2h7v9h-7z"
  tab.click("Undo")
  expect saved_project(tab).bedroom == Bedroom.example() and tab.is_disabled("Undo")
}

test "on empty paper it's centered, and the furniture comes back" {
  tab = open_example_alone()
  tab.click("Clear")
  tab.click("Type its size")
  tab.type("Length (m)", "10'")
  tab.type("Width (m)", "4")
  expect tab.texts(css("#note-length")) == ["Drawn as 3 m"]
  tab.press("enter")
  expect sketched_squares(tab) == Block(4, 2, 6, 8).squares()
  expect tab.count(css(".sketchpad [data-item]")) == 7 and tab.is_focused("Type its size")
}
