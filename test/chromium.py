"""Drives the built site in Chromium, for what a page test can't do: a page that glides, tabs that
load at the same time, and contrast themes. The scripts beside this file import it."""
import functools
import http.server
import json
import os
import select
import shutil
import subprocess
import tempfile
import threading
import time

PATIENCE_SECONDS = 60


def expect(actual, wanted, what):
    if actual != wanted:
        raise AssertionError(f"{what}: expected {wanted!r}, but got {actual!r}")


class QuietHandler(http.server.SimpleHTTPRequestHandler):
    def log_message(self, *_):
        pass


class Browser:
    """A browser that has never played, and a server for the site in $SITE."""

    def __enter__(self):
        handler = functools.partial(QuietHandler, directory=os.environ["SITE"])
        self.server = http.server.ThreadingHTTPServer(("127.0.0.1", 0), handler)
        threading.Thread(target=self.server.serve_forever, daemon=True).start()
        self.address = f"http://127.0.0.1:{self.server.server_port}/"
        self.profile = tempfile.mkdtemp()
        program = os.environ.get("CHROME") or os.environ.get("CHROME_PATH") or "chromium"

        # Chromium reads DevTools commands from file 3 and answers on 4, and quits when they close.
        self.process = subprocess.Popen(
            ["sh", "-c", 'exec "$@" 3<&0 4>&1 </dev/null >/dev/null', "sh", program, "--headless",
             "--no-sandbox", "--remote-debugging-pipe", f"--user-data-dir={self.profile}"],
            stdin=subprocess.PIPE, stdout=subprocess.PIPE, stderr=subprocess.DEVNULL, bufsize=0)
        self.last_id, self.unread, self.replies = 0, b"", {}
        return self

    def __exit__(self, *_):
        self.send("Browser.close")
        self.process.wait(PATIENCE_SECONDS)
        self.server.shutdown()
        shutil.rmtree(self.profile, ignore_errors=True)

    def send(self, method, session=None, **params):
        self.last_id += 1
        message = {"id": self.last_id, "method": method, "params": params}
        if session:
            message["sessionId"] = session
        self.process.stdin.write(json.dumps(message).encode() + b"\0")
        return self.last_id

    def reply_to(self, command):
        while command not in self.replies:
            is_ready = select.select([self.process.stdout], [], [], PATIENCE_SECONDS)[0]
            more = is_ready and self.process.stdout.read(1 << 20)
            if not more:
                raise RuntimeError("Chromium didn't answer")
            *messages, self.unread = (self.unread + more).split(b"\0")
            self.replies.update((it["id"], it) for it in map(json.loads, messages) if "id" in it)
        reply = self.replies.pop(command)
        if "error" in reply:
            raise RuntimeError(reply["error"])
        return reply["result"]

    def new_tab(self, width=1280, height=800, has_touch=False):
        target = self.reply_to(self.send("Target.createTarget", url="about:blank", newWindow=True))
        session = self.reply_to(self.send("Target.attachToTarget", flatten=True, **target))
        tab = Tab(self, session["sessionId"])
        tab.call("Emulation.setDeviceMetricsOverride", width=width, height=height,
                 deviceScaleFactor=1, mobile=has_touch)
        tab.call("Emulation.setTouchEmulationEnabled", enabled=has_touch)
        return tab


class Tab:
    def __init__(self, browser, session):
        self.browser, self.session = browser, session

    def send(self, method, **params):
        return self.browser.send(method, self.session, **params)

    def call(self, method, **params):
        return self.browser.reply_to(self.send(method, **params))

    def run(self, script):
        answer = self.call("Runtime.evaluate", expression=script, returnByValue=True, awaitPromise=True)
        if "exceptionDetails" in answer:
            raise RuntimeError(f"{script}: {answer['exceptionDetails']}")
        return answer["result"].get("value")

    def wait_until(self, condition):
        deadline = time.monotonic() + PATIENCE_SECONDS
        while not self.run(f"Boolean({condition})"):
            if time.monotonic() > deadline:
                raise RuntimeError(f"this never came true: {condition}")
            time.sleep(0.02)

    def settle(self):
        self.run("new Promise(done => requestAnimationFrame(() => requestAnimationFrame(done)))")

    def visit(self, query=""):
        self.call("Page.navigate", url=self.browser.address + query)
        self.wait_for_game()

    # A link leaves the address bar once it has been dealt with.
    def wait_for_game(self):
        self.wait_until("document.querySelector('.scene') && !location.search")
        self.settle()

    def press(self, label):
        self.run(f"""[...document.querySelectorAll('button')]
            .find(it => (it.ariaLabel ?? it.textContent).includes({json.dumps(label)})).click()""")
        self.settle()

    def set_shutter(self, band, level):
        self.run(f"""{{ const shutter = document.querySelector('input[aria-label={band}]')
            shutter.value = {level}
            shutter.dispatchEvent(new Event('input', {{ bubbles: true }})) }}""")

    def texts(self, selector):
        return self.run(f"[...document.querySelectorAll({json.dumps(selector)})].map(it => it.textContent)")


def play_the_chapel_game(tab):
    """One lamp is lit, every pane has a triangle, and the circle is in hand."""
    tab.visit("?window=chapel&glass=75")
    tab.set_shutter("Green", 4)
    tab.set_shutter("Lime", 3)
    for label in ["Light the lamp", "Triangle", "Mark the rest", "Circle"]:
        tab.press(label)
