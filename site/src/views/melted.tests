import test_tabs { css, wait }
import ../helpers/opening { open_with }
import ../helpers/reading { drawn_squares, headline, shown }
import ../rules/pictures { floor_of, open_floor }

with test_tabs

test "melting pours the covered squares to the bottom, and says what was wasted" {
  tab = open_with("### ### ###", open_floor(7, 4))
  tab.click("Melt")
  wait(2.6s)
  expect (tab.attribute(css(".sinking"), "d") else "").bytes.count(byte => byte == 'M') == 18
  expect (tab.attribute(css(".rising"), "d") else "").starts_with("M4.06 1.06h0.88")
  wait(1s)
  expect (tab.count(css(".pouring")), tab.count(css(".copy"))) == (0, 0)
  expect headline(tab) == "Melted, it holds 3.1 bedrooms"
  expect shown(tab, ".answer p").starts_with("Awkward corners wasted 35.7% of the floor.")
  expect shown(tab, ".caption") == "2 packed | 1.1 wasted"
  expect drawn_squares(tab, ".spare .squares") == floor_of("####### ....###").spaces.keys()
  expect drawn_squares(tab, ".pool .squares") == floor_of(". #### ####### #######").spaces.keys()
  expect drawn_squares(tab, ".pool .shaded") == floor_of(". #### ..#####").spaces.keys()
}

test "a perfect fit wastes nothing, and can be packed again in the middle of melting" {
  tab = open_with("### ### ###", open_floor(6, 3))
  tab.click("Melt")
  expect shown(tab, ".answer") == "Melted, it holds 2 bedrooms Not one square was wasted."
  tab.click("Pack")
  expect (tab.count(css(".pouring")), tab.count(css(".copy"))) == (0, 2)
}
