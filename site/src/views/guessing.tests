import test_tabs { BrowserTab, css, open_tab }
import ../rules/pictures { open_floor }
import ../visitor { headline, open_with, reshape, shown, sketch }

with test_tabs

// The court is 48 squares by 22, which is 12 bedrooms by 11.
fn add_tennis_court() -> BrowserTab {
  tab = open_with("#### ####", open_floor(8, 2))
  tab.click("Add a place")
  tab.click("Add Tennis court")
  tab
}

test "nothing gives the answer away before the guess" {
  tab = add_tennis_court()
  tab.reload()
  for mode in ["Pack", "Reshape", "Melt"] {
    tab.click(mode)
    expect headline(tab) == "How many do you think will fit?"
    expect not tab.screen().contains("132")
  }

  expect tab.count(css(".copy")) == 1 and tab.is_disabled("Pack them in")
  tab.click("Just show me")
  expect headline(tab) == "Exactly 132 bedrooms fit"
  expect tab.count(css(".copy")) == 132
}

test "a guess is compared with the count, until the bedroom's outline changes" {
  tab = add_tennis_court()
  tab.type("Your guess", "100")
  tab.press("enter")
  expect tab.is_focused("Pack")
  tab.click("Cat")
  expect shown(tab, ".remark") == "You guessed 100, and 32 more went in."
  tab.click("Add floor")
  sketch(tab, (1, 1), (4, 3))
  expect shown(tab, ".remark") == ""
}

test "a waiting guess doesn't take the focus from someone who's sketching" {
  tab = add_tennis_court()
  expect tab.is_focused("Your guess")
  tab.click("Clear")
  sketch(tab, (1, 1), (4, 3))
  expect tab.is_focused("Bedroom sketch")
}

// It's 20 m by 10 m, which is 40 squares by 20.
fn add_hall() -> BrowserTab {
  tab = open_tab("/")
  tab.click("Add a place")
  tab.type("Length (m)", "20")
  tab.type("Width (m)", "10")
  tab.click("Add")
  tab
}

test "demolishing half of a place drops its guess, and Undo brings it back" {
  set_time_limit(120s)
  tab = add_hall()
  tab.type("Your guess", "15")
  tab.click("Pack them in")
  expect shown(tab, ".remark") == "You guessed 15. Spot on!"
  reshape(tab, :cut, (41, 0), (41, 0))
  expect shown(tab, ".remark") == "You guessed 15. Spot on!"

  reshape(tab, :cut, (20, 0), (39, 19))
  expect headline(tab).contains("bedrooms fit") and shown(tab, ".remark") == ""
  expect shown(tab, ".ledger b").ends_with("| 400 squares")
  tab.click("Undo")
  expect shown(tab, ".remark") == "You guessed 15. Spot on!"
  tab.click("Redo")
  expect headline(tab).contains("bedrooms fit") and shown(tab, ".remark") == ""
}

test "a place that's reshaped before its guess goes on waiting for it" {
  set_time_limit(120s)
  tab = add_hall()
  reshape(tab, :cut, (20, 0), (39, 19))
  expect headline(tab) == "How many do you think will fit?"
  expect tab.texts(css("tbody tr:first-child :is(th, td)"))[..3] == ["My place", "100 m²", "?"]
}
