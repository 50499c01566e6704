import test_tabs { css, open_tab, role }
import ../helpers/acting { add_by_size, add_from_catalog, reshape, type_size }
import ../helpers/opening { open_gym_of_46, open_project, open_with }
import ../helpers/reading { count, headline, ledger, shown }
import ../helpers/saves { log_for_hall }
import ../rules/bedroom { Bedroom }
import ../rules/pictures { open_floor }
import ../rules/placement { Placement }
import ../rules/project { Project }

with test_tabs

const bed_sized = "#### ####"

test "a count is called the maximum when the area proves it" {
  tab = open_with(bed_sized, open_floor(9, 4))
  expect headline(tab) == "Exactly 4 bedrooms fit"
  expect shown(tab, ".answer p")
    == "Proved maximum The floor has 4 squares left, and a bedroom needs 8."
  expect not tab.is_visible("Try harder")
}

test "a count that can't be beaten is still only the best so far, if the area doesn't prove it" {
  tab = open_with("### ### ###", open_floor(5, 5))
  expect headline(tab) == "At least 1 bedroom fits"
  expect shown(tab, ".answer p")
    == "Best so far Nothing beat it in 4,061 tries, but the area alone doesn't rule out 2."
  tab.click("Try harder")
  tab.click("Try harder")
  expect shown(tab, ".news") == "No better this time."
  expect shown(tab, ".answer p")
    == "Best so far Nothing beat it in 44,671 tries, but the area alone doesn't rule out 2."
}

test "a floor that's too small is told apart from one that's too narrow" {
  expect headline(open_with(bed_sized, open_floor(7, 1))) == "Not even one bedroom fits"
  expect headline(open_with(bed_sized, open_floor(8, 1))) == "No bedroom has fit so far"
}

test "saved copies that overlap or stick out are neither drawn nor counted" {
  tab = open_with(bed_sized, open_floor(5, 2))
  log_for_hall(tab, [
    Placement(0, 0, :upright), Placement(1, 0, :upright), Placement(4, 0, :upright),
  ])
  tab.reload()
  expect headline(tab) == "Exactly 1 bedroom fits"
  expect tab.count(css(".copy")) == 1
}

test "trying harder in the gym finds two more, and every figure follows" {
  set_time_limit(120s)
  tab = open_tab("/")
  expect headline(tab) == "At least 44 bedrooms fit"
  tab.click("Try harder")
  expect headline(tab) == "At least 46 bedrooms fit"
  expect shown(tab, ".news") == "Squeezed in 2 more!"
  expect shown(tab, ".reason")
    == "Nothing beat it in 44,671 tries, but the area alone doesn't rule out 51."
  expect ledger(tab) == [1978, 218, 2196]

  tab.set_reduced_motion(true)
  tab.click("Melt")
  expect headline(tab) == "Melted, it holds 51.0 bedrooms"
  expect shown(tab, ".reason").starts_with("Awkward corners wasted 9.9% of the floor.")
  expect shown(tab, ".caption") == "46 packed | 5.0 wasted"
}

test "a second gym shares the first one's packing and tries, and keeps them without it" {
  set_time_limit(120s)
  tab = open_gym_of_46()
  add_from_catalog(tab, "School gym")
  expect tab.texts(css("[role=tab][aria-selected=true]")) == ["School gym 2"]
  expect count(tab) == 46 and shown(tab, ".reason").contains("in 44,671 tries")

  for step in [role(:tab, "School gym"), "Remove School gym"] { tab.click(step) }
  tab.reload()
  tab.click(role(:tab, "School gym 2"))
  expect count(tab) == 46
}

test "one square that's left over is spoken of as one" {
  tab = open_project(Project { bedroom: Bedroom.example() })
  type_size(tab, "1.5", "1.5")
  add_by_size(tab, "1.5", "1.5")
  tab.click("Just show me")
  reshape(tab, :add, (2, 0), (3, 0))
  expect headline(tab) == "Exactly 1 bedroom fits"
  expect shown(tab, ".reason") == "The floor has 1 square left, and a bedroom needs 9."
  expect shown(tab, ".ledger b") == "9 squares | 1 square | 10 squares"
}
