"""What the scripts that check the built site have in common."""
import json
import time

from .chromium import new_profile, open_tab

# The page searches by itself if its worker won't start, so a right count doesn't show that one ran.
WATCH_WORKERS = """
window.heardFromWorkers = { message: 0, error: 0 }
window.Worker = class extends Worker {
  constructor(...args) {
    super(...args)
    for (const kind in heardFromWorkers) this.addEventListener(kind, () => heardFromWorkers[kind]++)
  }
}
"""

MIDDLE_OF_SQUARE = """(x, y, grid = "#stage .surface") => {
  const toScreen = document.querySelector(grid).getScreenCTM()
  const point = new DOMPoint(x + 0.5, y + 0.5).matrixTransform(toScreen)
  return [point.x, point.y]
}"""


def settle(tab):
    """Waits until every place has its count, and returns those from the smallest floor up."""
    tab.wait_until("""document.querySelector("tbody b")
        && !document.querySelector("tbody tr:not(:has(b)), [aria-busy=true]")""")
    return [int(count.replace(",", "")) for count in tab.texts("tbody b")]


def start_with(tab, bedroom, patches):
    """Saves a project of one place, as a build from before one-foot squares would have."""
    project = {
        "bedroom": {"squares": [{"x": x, "y": y} for x, y in bedroom]},
        "places": [{"id": 1, "name": "Field", "kind": "custom", "plan": {"patches": patches}}],
    }
    tab.run_before_each_page(f"localStorage.project ??= {json.dumps(json.dumps(project))}")


def start_with_twelve_largest(tab):
    """Saves twelve floors that each nearly fill the site, and a bedroom of 2.5 by 1 m."""
    blocks = [{"x": -10, "y": -10, "width": 260, "height": 249 + n} for n in range(12)]
    plans = [{"patches": [{"block": block, "space": 0}]} for block in blocks]
    project = {
        "bedroom": {"squares": [{"x": x, "y": y} for y in range(2) for x in range(5)]},
        "places": [
            {"id": n, "name": f"Field {n}", "kind": "custom", "plan": plan}
            for n, plan in enumerate(plans)
        ],
    }
    tab.run_before_each_page(f"localStorage.project ??= {json.dumps(json.dumps(project))}")


def run(check, site):
    start = time.monotonic()
    with new_profile() as profile, open_tab(profile) as tab:
        tab.run_before_each_page(WATCH_WORKERS)
        check(tab, site)
        assert tab.errors == [], tab.errors
    print(f"ok in {time.monotonic() - start:.1f} s: {check.__name__.replace('_', ' ')}")
