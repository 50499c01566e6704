"""Serves the built site on the loopback address, and drives Chromium over its DevTools pipe."""
import contextlib
import functools
import http.server
import json
import os
import select
import shutil
import signal
import subprocess
import tempfile
import threading
import time

PATIENCE_SECONDS = 120


class QuietHandler(http.server.SimpleHTTPRequestHandler):
    def log_message(self, *_):
        pass


@contextlib.contextmanager
def serve(folder):
    handler = functools.partial(QuietHandler, directory=folder)
    with http.server.ThreadingHTTPServer(("127.0.0.1", 0), handler) as server:
        threading.Thread(target=server.serve_forever, daemon=True).start()
        try:
            yield f"http://127.0.0.1:{server.server_port}/"
        finally:
            server.shutdown()


def find_chromium():
    names = [os.environ.get("CHROME"), os.environ.get("CHROME_PATH")]
    names += ["chromium", "chromium-browser", "google-chrome", "chrome-headless-shell"]
    for name in filter(None, names):
        if path := shutil.which(name):
            return path
    raise SystemExit("Chromium isn't on the PATH.")


def new_profile():
    return tempfile.TemporaryDirectory(ignore_cleanup_errors=True)


@contextlib.contextmanager
def open_tab(profile):
    """A blank tab, in a browser of its own that saves in this folder, and is killed afterward."""
    flags = ["--headless", "--remote-debugging-pipe", f"--user-data-dir={profile}"]
    flags += ["--disable-background-networking", "--disable-component-update"]
    if os.environ.get("STET_NO_BROWSER_SANDBOX") == "1":
        flags.append("--no-sandbox")

    # Chromium reads its commands from descriptor 3, and answers on 4.
    redirect = 'exec "$@" 3<&0 4>&1 </dev/null >/dev/null 2>&1'
    command = ["sh", "-c", redirect, "sh", find_chromium(), *flags, "about:blank"]
    pipes = {"stdin": subprocess.PIPE, "stdout": subprocess.PIPE}
    with subprocess.Popen(command, **pipes, start_new_session=True) as browser:
        try:
            yield Tab(Pipe(browser))
        finally:
            os.killpg(browser.pid, signal.SIGKILL)


class Pipe:
    """What all of a browser's tabs are driven through."""

    def __init__(self, browser):
        self.browser, self.unread, self.last_id = browser, b"", 0
        self.errors, self.loads = [], 0

    def call(self, method, params, session):
        self.last_id += 1
        request = {"id": self.last_id, "method": method, "params": params, **session}
        self.browser.stdin.write(json.dumps(request).encode() + b"\0")
        self.browser.stdin.flush()
        while (reply := self.receive()).get("id") != self.last_id:
            pass
        assert "error" not in reply, (method, reply)
        return reply["result"]

    def receive(self):
        pipe = self.browser.stdout.fileno()
        while b"\0" not in self.unread:
            assert select.select([pipe], [], [], PATIENCE_SECONDS)[0], "Chromium went quiet"
            more = os.read(pipe, 1 << 20)
            assert more, "Chromium has stopped"
            self.unread += more

        text, self.unread = self.unread.split(b"\0", 1)
        message = json.loads(text)
        match message:
            case {"method": "Page.loadEventFired"}:
                self.loads += 1
            case (
                {"method": "Runtime.exceptionThrown"}
                | {"method": "Runtime.consoleAPICalled", "params": {"type": "error"}}
                | {"method": "Log.entryAdded", "params": {"entry": {"level": "error"}}}
            ):
                self.errors.append(message["params"])
        return message


class Tab:
    def __init__(self, pipe):
        self.pipe, self.errors, self.session = pipe, pipe.errors, {}

        # With a window of its own, it stays in view when another is opened.
        target = self.call("Target.createTarget", url="about:blank", newWindow=True)
        self.session = self.call("Target.attachToTarget", **target, flatten=True)
        for domain in ["Page", "Runtime", "Log"]:
            self.call(f"{domain}.enable")
        size = {"width": 1400, "height": 1100, "deviceScaleFactor": 1, "mobile": False}
        self.call("Emulation.setDeviceMetricsOverride", **size)

    def open_another(self):
        return Tab(self.pipe)

    def call(self, method, **params):
        return self.pipe.call(method, params, self.session)

    def run_before_each_page(self, source):
        self.call("Page.addScriptToEvaluateOnNewDocument", source=source)

    def visit(self, address):
        loads = self.pipe.loads
        self.call("Page.navigate", url=address)
        while self.pipe.loads == loads:
            self.pipe.receive()

    def evaluate(self, expression):
        reply = self.call("Runtime.evaluate", expression=expression, returnByValue=True)
        assert "exceptionDetails" not in reply, reply
        return reply["result"].get("value")

    def wait_until(self, condition):
        deadline = time.monotonic() + PATIENCE_SECONDS
        while not self.evaluate(f"Boolean({condition})"):
            assert time.monotonic() < deadline, (condition, self.errors)
            time.sleep(0.05)

    def texts(self, selector):
        matches = f"[...document.querySelectorAll({json.dumps(selector)})]"
        return self.evaluate(f"{matches}.map(it => it.textContent.trim())")

    def drag(self, start, end):
        for kind, (x, y) in [("mousePressed", start), ("mouseMoved", end), ("mouseReleased", end)]:
            self.call("Input.dispatchMouseEvent", type=kind, x=x, y=y, button="left", clickCount=1)

    def click(self, label):
        button = f"""[...document.querySelectorAll("button")]
            .find(it => (it.ariaLabel ?? it.textContent.trim()) == {json.dumps(label)})"""
        self.wait_until(button)
        self.evaluate(f"{button}.click()")
