"""What the scripts that check the built site have in common."""
import json
import time

from .chromium import new_profile, open_tab

# The page searches by itself if its worker won't start, so a right count doesn't show that one ran.
WATCH_WORKERS = """
window.heardFromWorkers = { message: 0, error: 0 }
window.Worker = class extends Worker {
  constructor(...args) {
    super(...args)
    for (const kind in heardFromWorkers) this.addEventListener(kind, () => heardFromWorkers[kind]++)
  }
}
"""

MIDDLE_OF_SQUARE = """(x, y, grid = "#stage .surface") => {
  const toScreen = document.querySelector(grid).getScreenCTM()
  const point = new DOMPoint(x + 0.5, y + 0.5).matrixTransform(toScreen)
  return [point.x, point.y]
}"""

WHOLE_SITE = (-10, -10, 260, 260)

# Each of these nearly fills the site.
TWELVE_LARGEST = [(-10, -10, 260, 249 + n) for n in range(12)]


def settle(tab):
    """Waits until every place has its count, and returns those from the smallest floor up."""
    tab.wait_until("""document.querySelector("tbody b")
        && !document.querySelector("tbody tr:not(:has(b)), [aria-busy=true]")""")
    return [int(count.replace(",", "")) for count in tab.texts("tbody b")]


def fill_in_size(tab, opener, length, width, button):
    """Opens a dialog whose last two fields are a length and a width, and submits it."""
    tab.click(opener)
    tab.wait_until("document.querySelector('dialog input')")
    for position, size in [(-2, length), (-1, width)]:
        tab.evaluate(f"[...document.querySelectorAll('dialog input')].at({position}).focus()")
        tab.call("Input.insertText", text=str(size))
    tab.click(button)


def rectangle(width, height):
    return [(x, y) for y in range(height) for x in range(width)]


def start_with(tab, bedroom, floors):
    """Saves a project, as a build from before one-foot squares would have.

    The bedroom is a list of squares, and each place's floor is (x, y, width, height)."""
    blocks = [dict(zip(["x", "y", "width", "height"], floor)) for floor in floors]
    plans = [{"patches": [{"block": block, "space": 0}]} for block in blocks]
    project = {
        "bedroom": {"squares": [{"x": x, "y": y} for x, y in bedroom]},
        "places": [
            {"id": n, "name": f"Field {n}", "kind": "custom", "plan": plan}
            for n, plan in enumerate(plans)
        ],
    }
    tab.run_before_each_page(f"localStorage.project ??= {json.dumps(json.dumps(project))}")


def run(check, *arguments):
    start = time.monotonic()
    with new_profile() as profile, open_tab(profile) as tab:
        tab.run_before_each_page(WATCH_WORKERS)
        check(tab, *arguments)
        assert tab.errors == [], tab.errors
    print(f"ok in {time.monotonic() - start:.1f} s: {check.__name__.replace('_', ' ')}")
