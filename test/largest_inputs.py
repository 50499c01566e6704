#!/usr/bin/env python3
"""Runs the built site in Chromium, with the largest floors and the hardest bedroom."""
import json
import os
import sys

sys.dont_write_bytecode = True
from support.checks import (
    MIDDLE_OF_SQUARE, TWELVE_LARGEST, WHOLE_SITE, fill_in_size, rectangle, run, settle, start_with,
)
from support.chromium import serve


def cut_away(tab, square):
    tab.click("Cut away")
    point = tab.evaluate(f"({MIDDLE_OF_SQUARE})(...{list(square)}, '.sketch .carpet')")
    tab.drag(point, point)


def the_largest_floor_is_packed_drawn_and_saved(tab, site):
    start_with(tab, rectangle(4, 2), [WHOLE_SITE])
    for is_first_visit in [True, False]:
        tab.visit(site)
        assert settle(tab) == [260 * 260 // 8]
        assert tab.texts(".answer h2") == ["Exactly 8,450 bedrooms fit"]
        assert len(tab.texts(".copy")) == 8450
        assert (tab.evaluate("heardFromWorkers.message") > 0) == is_first_visit


def twelve_of_the_largest_floors_keep_their_copies_of_a_smaller_bedroom(tab, site):
    """They have four times the copies that the logbook keeps for outlines that aren't in use."""
    start_with(tab, rectangle(5, 2), TWELVE_LARGEST)
    tab.visit(site)
    before = settle(tab)

    # A search would soon do better than this, so the logbook is read before one can finish.
    tab.evaluate("void (Worker.prototype.postMessage = () => {})")
    cut_away(tab, (4, 0))
    tab.wait_until("document.querySelector('.answer h2').textContent == 'Packing…'")
    logbook = json.loads(tab.evaluate("localStorage['stet-account/:unsent/packings']"))
    carried = [len(entry["copies"]) for entry in logbook["entries"] if entry["rounds"] == 0]
    assert carried == before, (carried, before)

    tab.visit(site)
    after = settle(tab)
    assert all(new >= old for new, old in zip(after, before, strict=True)), (after, before)


def the_largest_floor_is_switched_to_feet_and_packed_with_the_smallest_bedroom(tab, site):
    start_with(tab, rectangle(4, 2), [WHOLE_SITE])
    tab.visit(site)
    assert settle(tab) == [8450]

    # The bedroom comes out as 7 by 3 ft, which is one square short.
    tab.click("One-foot squares")
    tab.wait_until("document.querySelector('.answer h2').textContent.startsWith('Sketch')")
    fill_in_size(tab, "Type its size", "11'", "24 in", "Draw it")
    [count] = settle(tab)
    assert 38 * 213 <= count <= 427 * 427 // 22, count
    figures = [f"{n:,} squares" for n in [22 * count, 427 * 427 - 22 * count, 427 * 427]]
    assert tab.texts(".ledger b") == figures and len(tab.texts(".copy")) == count

    tab.visit(site)
    assert settle(tab) == [count] and tab.texts(".ledger b") == figures
    tab.click("Half-meter squares")
    tab.wait_until("document.querySelector('tbody').textContent.includes('16,900 m²')")


def a_large_hollow_bedroom_is_packed_in_feet(tab, site):
    """It has no tight pattern, and looking for one square by square would take minutes."""
    ring = [(x, y) for x, y in rectangle(14, 12) if not (3 <= x < 11 and 3 <= y < 9)]
    start_with(tab, ring, [(0, 0, 30, 12)])
    tab.visit(site)
    assert settle(tab) == [2]
    tab.click("One-foot squares")
    tab.wait_until("document.querySelector('.ledger')?.textContent.includes('980 squares')")
    assert settle(tab) == [2]


with serve(os.environ["SITE"]) as address:
    run(the_largest_floor_is_packed_drawn_and_saved, address)
    run(twelve_of_the_largest_floors_keep_their_copies_of_a_smaller_bedroom, address)
    run(the_largest_floor_is_switched_to_feet_and_packed_with_the_smallest_bedroom, address)
    run(a_large_hollow_bedroom_is_packed_in_feet, address)
