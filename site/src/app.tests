import test_tabs { css, open_tab, role }
import ./visitor { headline }

with test_tabs

test "the first visit packs a gym, and draws as many copies as it says" {
  tab = open_tab("/")
  said = headline(tab)
  drawn = tab.count(css(".copy"))
  expect 40 <= drawn <= 2196 / 43
  expect said == "At least {drawn} bedrooms fit"
}

test "the chosen place is still on show after a reload" {
  tab = open_tab("/")
  tab.click(role(:tab, "Family apartment"))
  tab.reload()

  // The living room holds three, with its bay, and the kitchen and the two bedrooms one each.
  expect headline(tab) == "At least 6 bedrooms fit"
}
