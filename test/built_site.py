#!/usr/bin/env python3
"""Runs the built site in Chromium, for what page tests leave out: its worker, its content policy,
where its styles really put the copies, and the largest floor."""
import json
import os
import shutil
import sys
import tempfile
import time

sys.dont_write_bytecode = True
from support.chromium import new_profile, open_tab, serve

# What two rounds of search find in the apartment, the gym and the soccer field.
FIRST_COUNTS = [6, 44, 622]

# The page searches by itself if its worker won't start, so a right count doesn't show that one ran.
WATCH_WORKERS = """
window.heardFromWorkers = { message: 0, error: 0 }
window.Worker = class extends Worker {
  constructor(...args) {
    super(...args)
    for (const kind in heardFromWorkers) this.addEventListener(kind, () => heardFromWorkers[kind]++)
  }
}
"""

MIDDLE_OF_SQUARE = """(x, y, grid = "#stage .surface") => {
  const toScreen = document.querySelector(grid).getScreenCTM()
  const point = new DOMPoint(x + 0.5, y + 0.5).matrixTransform(toScreen)
  return [point.x, point.y]
}"""


def settle(tab):
    """Waits until every place has its count, and returns those from the smallest floor up."""
    tab.wait_until("""document.querySelector("tbody b")
        && !document.querySelector("tbody tr:not(:has(b)), [aria-busy=true]")""")
    return [int(count.replace(",", "")) for count in tab.texts("tbody b")]


def extend(tab, start, end):
    tab.click("Reshape")
    tab.click("Extend")
    tab.drag(*(tab.evaluate(f"({MIDDLE_OF_SQUARE}){square}") for square in [start, end]))
    tab.click("Pack")


def cut_away(tab, square):
    tab.click("Cut away")
    point = tab.evaluate(f"({MIDDLE_OF_SQUARE})(...{list(square)}, '.sketch .carpet')")
    tab.drag(point, point)


def type_size(tab, length, width):
    tab.click("Type its size")
    tab.wait_until("document.querySelector('dialog input')")
    for number, text in enumerate([length, width]):
        tab.evaluate(f"document.querySelectorAll('dialog input')[{number}].focus()")
        tab.call("Input.insertText", text=text)
    tab.click("Draw it")


def start_with(tab, bedroom, patches):
    """Saves a project of one place, as a build from before one-foot squares would have."""
    project = {
        "bedroom": {"squares": [{"x": x, "y": y} for x, y in bedroom]},
        "places": [{"id": 1, "name": "Field", "kind": "custom", "plan": {"patches": patches}}],
    }
    tab.run_before_each_page(f"localStorage.project ??= {json.dumps(json.dumps(project))}")


def layers_at(tab, squares):
    """What the browser finds in the middle of each square, from the top down."""
    tab.wait_until("document.getAnimations().every(it => it.playState != 'running')")
    return tab.evaluate(f"""{json.dumps(squares)}.map(square => document
        .elementsFromPoint(...({MIDDLE_OF_SQUARE})(...square))
        .filter(it => it.matches(".copy, .leftover, .surface"))
        .map(it => it.classList[0]))""")


def a_worker_packs_each_place(tab, site):
    tab.visit(site)
    assert settle(tab) == FIRST_COUNTS
    assert tab.evaluate("heardFromWorkers") == {"message": 2 * len(FIRST_COUNTS), "error": 0}


def the_page_packs_them_itself_if_its_worker_is_missing(tab, site):
    tab.visit(site)
    assert settle(tab) == FIRST_COUNTS
    heard = tab.evaluate("heardFromWorkers")
    assert heard["message"] == 0 and heard["error"] > 0, heard


def each_square_of_the_gym_has_one_copy_or_is_hatched(tab, site):
    tab.visit(site)
    settle(tab)
    squares = [(x, y) for y in range(-5, 35) for x in range(-1, 63)]
    layers = layers_at(tab, squares)
    for (x, y), found in zip(squares, layers):
        if (0 <= x < 62 and 0 <= y < 34) or (20 <= x < 42 and -4 <= y < 0):
            assert found in [["copy", "surface"], ["leftover", "surface"]], (x, y, found)
        else:
            assert found == [], (x, y, found)
    assert layers.count(["copy", "surface"]) == 44 * 43
    assert tab.texts(".ledger b") == ["1,892 squares", "304 squares", "2,196 squares"]


def gains_outlast_a_reshape_and_a_reload_that_interrupt_the_worker(tab, site):
    tab.visit(site)
    settle(tab)
    tab.click("Try harder")
    tab.wait_until("/Squeezed|No better/.test(document.querySelector('.news').textContent)")
    assert tab.texts(".answer h2") == ["At least 46 bedrooms fit"]

    tab.click("Try harder")
    extend(tab, (61, 0), (62, 0))
    tab.wait_until("document.querySelector('.ledger')?.textContent.includes('2,197 squares')")
    extended = settle(tab)[1]
    assert extended >= 46, extended

    extend(tab, (62, 0), (63, 0))
    tab.visit(site)
    assert settle(tab)[1] >= extended
    assert tab.texts(".ledger b")[2] == "2,198 squares"


def the_largest_floor_is_packed_drawn_and_saved(tab, site):
    whole_site = {"block": {"x": -10, "y": -10, "width": 260, "height": 260}, "space": 0}
    start_with(tab, [(x, y) for y in range(2) for x in range(4)], [whole_site])
    for is_first_visit in [True, False]:
        tab.visit(site)
        assert settle(tab) == [260 * 260 // 8]
        assert tab.texts(".answer h2") == ["Exactly 8,450 bedrooms fit"]
        assert len(tab.texts(".copy")) == 8450
        assert (tab.evaluate("heardFromWorkers.message") > 0) == is_first_visit


def the_largest_floor_is_switched_to_feet_and_packed_with_the_smallest_bedroom(tab, site):
    whole_site = {"block": {"x": -10, "y": -10, "width": 260, "height": 260}, "space": 0}
    start_with(tab, [(x, y) for y in range(2) for x in range(4)], [whole_site])
    tab.visit(site)
    assert settle(tab) == [8450]

    # The bedroom comes out as 7 by 3 ft, which is one square short.
    tab.click("One-foot squares")
    tab.wait_until("document.querySelector('.answer h2').textContent.startsWith('Sketch')")
    type_size(tab, "11'", "24 in")
    [count] = settle(tab)
    assert 38 * 213 <= count <= 427 * 427 // 22, count
    figures = [f"{n:,} squares" for n in [22 * count, 427 * 427 - 22 * count, 427 * 427]]
    assert tab.texts(".ledger b") == figures and len(tab.texts(".copy")) == count

    tab.visit(site)
    assert settle(tab) == [count] and tab.texts(".ledger b") == figures
    tab.click("Half-meter squares")
    tab.wait_until("document.querySelector('tbody').textContent.includes('16,900 m²')")


def a_large_hollow_bedroom_is_packed_in_feet(tab, site):
    """It has no tight pattern, and looking for one square by square would take minutes."""
    ring = [(x, y) for y in range(12) for x in range(14) if not (3 <= x < 11 and 3 <= y < 9)]
    start_with(tab, ring, [{"block": {"x": 0, "y": 0, "width": 30, "height": 12}, "space": 0}])
    tab.visit(site)
    assert settle(tab) == [2]
    tab.click("One-foot squares")
    tab.wait_until("document.querySelector('.ledger')?.textContent.includes('980 squares')")
    assert settle(tab) == [2]


def twelve_of_the_largest_floors_keep_their_copies_of_a_smaller_bedroom(tab, site):
    """They have four times the copies that the logbook keeps for outlines that aren't in use."""
    blocks = [{"x": -10, "y": -10, "width": 260, "height": 249 + n} for n in range(12)]
    plans = [{"patches": [{"block": block, "space": 0}]} for block in blocks]
    project = {
        "bedroom": {"squares": [{"x": x, "y": y} for y in range(2) for x in range(5)]},
        "places": [
            {"id": n, "name": f"Field {n}", "kind": "custom", "plan": plan}
            for n, plan in enumerate(plans)
        ],
    }
    tab.run_before_each_page(f"localStorage.project ??= {json.dumps(json.dumps(project))}")
    tab.visit(site)
    before = settle(tab)

    # A search would soon do better than this, so the logbook is read before one can finish.
    tab.evaluate("void (Worker.prototype.postMessage = () => {})")
    cut_away(tab, (4, 0))
    tab.wait_until("document.querySelector('.answer h2').textContent == 'Packing…'")
    logbook = json.loads(tab.evaluate("localStorage['stet-account/:unsent/packings']"))
    carried = [len(entry["copies"]) for entry in logbook["entries"] if entry["rounds"] == 0]
    assert carried == before, (carried, before)

    tab.visit(site)
    after = settle(tab)
    assert all(new >= old for new, old in zip(after, before, strict=True)), (after, before)


def work_outlasts_a_killed_browser(site):
    with new_profile() as profile:
        with open_tab(profile) as tab:
            tab.visit(site)
            settle(tab)

            # Chromium first writes its localStorage after five seconds, and then once a minute.
            time.sleep(6)
            tab.click("Try harder")
            tab.wait_until("/Squeezed/.test(document.querySelector('.news').textContent)")
            tab.click("Toys")
            tab.click("Show Family apartment")
            tab.click("Remove Family apartment")

            # Nothing shows when a save has reached the disk, which should take milliseconds.
            time.sleep(2)

        with open_tab(profile) as tab:
            tab.visit(site)
            tab.wait_until("document.querySelectorAll('[role=tab]').length == 2")
            assert settle(tab) == [46, 622]
            assert "Toys" in tab.texts(".picker [aria-pressed=true]")
    print("ok: work outlasts a killed browser")


def run(check, site):
    start = time.monotonic()
    with new_profile() as profile, open_tab(profile) as tab:
        tab.run_before_each_page(WATCH_WORKERS)
        check(tab, site)
        assert tab.errors == [], tab.errors
    print(f"ok in {time.monotonic() - start:.1f} s: {check.__name__.replace('_', ' ')}")


with serve(os.environ["SITE"]) as address:
    run(a_worker_packs_each_place, address)
    run(each_square_of_the_gym_has_one_copy_or_is_hatched, address)
    run(gains_outlast_a_reshape_and_a_reload_that_interrupt_the_worker, address)
    run(the_largest_floor_is_packed_drawn_and_saved, address)
    run(the_largest_floor_is_switched_to_feet_and_packed_with_the_smallest_bedroom, address)
    run(a_large_hollow_bedroom_is_packed_in_feet, address)
    run(twelve_of_the_largest_floors_keep_their_copies_of_a_smaller_bedroom, address)
    work_outlasts_a_killed_browser(address)

with tempfile.TemporaryDirectory() as folder, serve(folder) as address:
    no_worker = shutil.ignore_patterns("worker*")
    shutil.copytree(os.environ["SITE"], folder, ignore=no_worker, dirs_exist_ok=True)
    run(the_page_packs_them_itself_if_its_worker_is_missing, address)
