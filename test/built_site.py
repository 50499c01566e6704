#!/usr/bin/env python3
"""Runs the built site in Chromium, for what page tests leave out: its worker, its content policy,
and where its styles really put the copies."""
import json
import os
import shutil
import sys
import tempfile
import time

sys.dont_write_bytecode = True
from support.checks import MIDDLE_OF_SQUARE, run, settle
from support.chromium import new_profile, open_tab, serve

# What two rounds of search find in the apartment, the gym and the soccer field.
FIRST_COUNTS = [6, 44, 622]


def extend(tab, start, end):
    tab.click("Reshape")
    tab.click("Extend")
    tab.drag(*(tab.evaluate(f"({MIDDLE_OF_SQUARE}){square}") for square in [start, end]))
    tab.click("Pack")


def layers_at(tab, squares):
    """What the browser finds in the middle of each square, from the top down."""
    tab.wait_until("document.getAnimations().every(it => it.playState != 'running')")
    return tab.evaluate(f"""{json.dumps(squares)}.map(square => document
        .elementsFromPoint(...({MIDDLE_OF_SQUARE})(...square))
        .filter(it => it.matches(".copy, .leftover, .surface"))
        .map(it => it.classList[0]))""")


def a_worker_packs_each_place(tab, site):
    tab.visit(site)
    assert settle(tab) == FIRST_COUNTS
    assert tab.evaluate("heardFromWorkers") == {"message": 2 * len(FIRST_COUNTS), "error": 0}


def the_page_packs_them_itself_if_its_worker_is_missing(tab, site):
    tab.visit(site)
    assert settle(tab) == FIRST_COUNTS
    heard = tab.evaluate("heardFromWorkers")
    assert heard["message"] == 0 and heard["error"] > 0, heard


def each_square_of_the_gym_has_one_copy_or_is_hatched(tab, site):
    tab.visit(site)
    settle(tab)
    squares = [(x, y) for y in range(-5, 35) for x in range(-1, 63)]
    layers = layers_at(tab, squares)
    for (x, y), found in zip(squares, layers):
        if (0 <= x < 62 and 0 <= y < 34) or (20 <= x < 42 and -4 <= y < 0):
            assert found in [["copy", "surface"], ["leftover", "surface"]], (x, y, found)
        else:
            assert found == [], (x, y, found)
    assert layers.count(["copy", "surface"]) == 44 * 43
    assert tab.texts(".ledger b") == ["1,892 squares", "304 squares", "2,196 squares"]


def gains_outlast_a_reshape_and_a_reload_that_interrupt_the_worker(tab, site):
    tab.visit(site)
    settle(tab)
    tab.click("Try harder")
    tab.wait_until("/Squeezed|No better/.test(document.querySelector('.news').textContent)")
    assert tab.texts(".answer h2") == ["At least 46 bedrooms fit"]

    tab.click("Try harder")
    extend(tab, (61, 0), (62, 0))
    tab.wait_until("document.querySelector('.ledger')?.textContent.includes('2,197 squares')")
    extended = settle(tab)[1]
    assert extended >= 46, extended

    extend(tab, (62, 0), (63, 0))
    tab.visit(site)
    assert settle(tab)[1] >= extended
    assert tab.texts(".ledger b")[2] == "2,198 squares"


def work_outlasts_a_killed_browser(site):
    with new_profile() as profile:
        with open_tab(profile) as tab:
            tab.visit(site)
            settle(tab)

            # Chromium first writes its localStorage after five seconds, and then once a minute.
            time.sleep(6)
            tab.click("Try harder")
            tab.wait_until("/Squeezed/.test(document.querySelector('.news').textContent)")
            tab.click("Toys")
            tab.click("Show Family apartment")
            tab.click("Remove Family apartment")

            # Nothing shows when a save has reached the disk, which should take milliseconds.
            time.sleep(2)

        with open_tab(profile) as tab:
            tab.visit(site)
            tab.wait_until("document.querySelectorAll('[role=tab]').length == 2")
            assert settle(tab) == [46, 622]
            assert "Toys" in tab.texts(".picker [aria-pressed=true]")
    print("ok: work outlasts a killed browser")


with serve(os.environ["SITE"]) as address:
    run(a_worker_packs_each_place, address)
    run(each_square_of_the_gym_has_one_copy_or_is_hatched, address)
    run(gains_outlast_a_reshape_and_a_reload_that_interrupt_the_worker, address)
    work_outlasts_a_killed_browser(address)

with tempfile.TemporaryDirectory() as folder, serve(folder) as address:
    no_worker = shutil.ignore_patterns("worker*")
    shutil.copytree(os.environ["SITE"], folder, ignore=no_worker, dirs_exist_ok=True)
    run(the_page_packs_them_itself_if_its_worker_is_missing, address)
