#!/usr/bin/env python3
"""Runs the built site in two tabs, and turns the bedroom in one while the other tries harder.

Its arguments are the seconds to leave between the two presses, with one run for each."""
import os
import sys
import time

sys.dont_write_bytecode = True
from support.checks import fill_in_size, run, settle
from support.chromium import serve

WATCH_SOCCER_FIELD = """
window.soccerCount = () => Number([...document.querySelectorAll("tbody tr")]
  .find(it => it.textContent.includes("Soccer field"))?.querySelector("b")?.textContent ?? 0)
window.highestShown = 0
new MutationObserver(() => highestShown = Math.max(highestShown, soccerCount()))
  .observe(document, { subtree: true, childList: true, characterData: true })
"""


def a_turn_keeps_the_highest_count_that_either_tab_has_shown(first, site, pause):
    tabs = [first, second] = [first, first.open_another()]
    for tab in tabs:
        tab.run_before_each_page(WATCH_SOCCER_FIELD)
    first.visit(site)
    for width in range(112, 121):
        fill_in_size(first, "Add a place", 120, width, "Add")
        first.click("Just show me")
    settle(first)
    second.visit(site)
    second.click("Show Soccer field")
    assert settle(second)[2] == 622

    second.click("Try harder")
    time.sleep(pause)
    first.click("Turn it")
    for tab in tabs:
        tab.wait_until("""document.querySelector(".sketch [data-item=bed]")
            .getAttribute("transform").includes("rotate(90)")""")
        settle(tab)

    highest = max(tab.evaluate("highestShown") for tab in tabs)
    for tab in tabs:
        tab.wait_until(f"soccerCount() >= {highest}")
    first.visit(site)
    assert settle(first)[2] >= highest
    print(f"after a pause of {pause} s, the soccer field kept {highest}")


with serve(os.environ["SITE"]) as address:
    for seconds in sys.argv[1:] or ["0.5"]:
        run(a_turn_keeps_the_highest_count_that_either_tab_has_shown, address, float(seconds))
