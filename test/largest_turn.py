#!/usr/bin/env python3
"""Runs the built site in Chromium, and turns the bedroom with the most copies to carry."""
import os
import sys

sys.dont_write_bytecode = True
from support.checks import TWELVE_LARGEST, rectangle, run, settle, start_with
from support.chromium import serve


def twelve_of_the_largest_floors_keep_their_counts_through_a_turn(tab, site):
    start_with(tab, rectangle(5, 2), TWELVE_LARGEST)
    tab.visit(site)
    before = settle(tab)
    tab.click("Turn it")
    tab.wait_until("document.querySelector('.sketch .dimension').textContent == '1 m'")
    assert settle(tab) == before

    # No search runs, so these counts can only be the ones that were carried and saved.
    tab.visit(site)
    assert settle(tab) == before and tab.evaluate("heardFromWorkers.message") == 0
    assert tab.texts(".sketch .dimension") == ["1 m", "2.5 m"]


with serve(os.environ["SITE"]) as address:
    run(twelve_of_the_largest_floors_keep_their_counts_through_a_turn, address)
