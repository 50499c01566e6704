import test_tabs { css, open_tab, role }
import ./helpers/acting { type_size }
import ./helpers/opening { open_with }
import ./helpers/reading { headline, shown }
import ./helpers/saves { saved_text }
import ./rules/pictures { open_floor }

with test_tabs

test "the first visit packs a gym, and draws as many copies as it says" {
  tab = open_tab("/")
  said = headline(tab)
  drawn = tab.count(css(".copy"))
  expect 40 <= drawn <= 2196 / 43
  expect said == "At least {drawn} bedrooms fit"
}

test "the chosen place is still on show after a reload" {
  tab = open_tab("/")
  tab.click(role(:tab, "Family apartment"))
  tab.reload()

  // The living room holds three, with its bay, and the kitchen and the two bedrooms one each.
  expect headline(tab) == "At least 6 bedrooms fit"
}

test "the ledger accounts for every square, in either units" {
  tab = open_with("### ### ###", open_floor(7, 4))
  expect shown(tab, ".ledger")
    == "18 squares 4.5 m² covered + 10 squares 2.5 m² left over = 28 squares 7 m² in all"
  expect shown(tab, ".picture .dimension") == "3.5 m | 2 m"
  tab.click("Feet")
  tab.reload()
  expect shown(tab, ".ledger")
    == "18 squares 48 ft² covered + 10 squares 27 ft² left over = 28 squares 75 ft² in all"
  expect shown(tab, ".picture .dimension") == "11.5 ft | 6.6 ft"
}

test "the page and its dialogs fit a phone" {
  tab = open_with("### ### ###", open_floor(60, 40))
  tab.resize(340, 700)
  type_size(tab, "7", "2")
  for step in [
    "Turn it", "Melt", "Reshape", "Type its size", "Draw it", "Cancel", "Add a place", "Add",
  ] {
    tab.click(step)
    expect not tab.overflows_horizontally(css("html, dialog"))
  }
}

// A press of the mouse moves the focus, and the click is lost if its button moves too.
test "nothing moves when the focus does" {
  set_time_limit(120s)
  tab = open_with("### ### ###", open_floor(7, 4))
  tab.resize(each(340, 1400), 2400)
  tab.click(each("Pack", "Reshape"))
  landmarks = [css(".size"), css(".picker"), css("#stage"), css("main")]
  before = landmarks.map(it => tab.bounding_box(it))

  tab.focus("Meters")
  for _ in 0..40 {
    tab.press("tab")
    expect landmarks.map(it => tab.bounding_box(it)) == before
    if tab.is_focused("Show Hall") { break }
  }

  expect tab.is_focused("Show Hall")
}

test "a saved project that makes no sense gives way to the example" {
  tab = open_with("### ### ###", open_floor(7, 4))
  saved = saved_text(tab, "project")
  tab.store(:local, "project", none)

  // The second width is only on the site of one-foot squares.
  damaged = saved.replace(`"width":7`, each(`"width":7000000000`, `"width":300`))
  tab.store(each(:local, :unsent), "project", damaged)
  tab.reload()
  expect tab.texts(role(:tab)) == ["School gym", "Family apartment", "Soccer field"]
}

test "random use never breaks the page" {
  set_time_limit(120s)
  open_with("#### ###. #...", open_floor(12, 9)).run_random_steps(80)
}
