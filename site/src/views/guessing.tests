import test_tabs { BrowserTab, css }
import ../rules/pictures { open_floor }
import ../visitor { headline, open_with, shown, sketch }

with test_tabs

// The court is 48 squares by 22, which is 12 bedrooms by 11.
fn add_tennis_court() -> BrowserTab {
  tab = open_with("#### ####", open_floor(8, 2))
  tab.click("Add a place")
  tab.click("Add Tennis court")
  tab
}

test "nothing gives the answer away before the guess" {
  tab = add_tennis_court()
  tab.reload()
  for mode in ["Pack", "Reshape", "Melt"] {
    tab.click(mode)
    expect headline(tab) == "How many do you think will fit?"
    expect not tab.screen().contains("132")
  }

  expect tab.count(css(".copy")) == 1 and tab.is_disabled("Pack them in")
  tab.click("Just show me")
  expect headline(tab) == "Exactly 132 bedrooms fit"
  expect tab.count(css(".copy")) == 132
}

test "a guess is compared with the count, until the bedroom's outline changes" {
  tab = add_tennis_court()
  tab.type("Your guess", "100")
  tab.press("enter")
  expect tab.is_focused("Pack")
  tab.click("Cat")
  expect shown(tab, ".remark") == "You guessed 100, and 32 more went in."
  tab.click("Add floor")
  sketch(tab, (1, 1), (4, 3))
  expect shown(tab, ".remark") == ""
}

test "a waiting guess doesn't take the focus from someone who's sketching" {
  tab = add_tennis_court()
  expect tab.is_focused("Your guess")
  tab.click("Clear")
  sketch(tab, (1, 1), (4, 3))
  expect tab.is_focused("Bedroom sketch")
}
