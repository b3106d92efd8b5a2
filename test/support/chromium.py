"""Serves the built site on the loopback address, and drives it in a headless Chromium."""
import functools
import http.server
import json
import os
import shutil
import signal
import subprocess
import tempfile
import threading
import time
import unittest

PATIENCE_SECONDS = 60


def find_chromium():
    names = [os.environ.get("CHROME_PATH"), os.environ.get("CHROME")]
    for name in filter(None, names + ["chromium", "chromium-browser", "google-chrome"]):
        if path := shutil.which(name):
            return path
    raise SystemExit("This test needs Chromium, on PATH or in CHROME_PATH.")


class QuietHandler(http.server.SimpleHTTPRequestHandler):
    def log_message(self, *_):
        pass


class Browser:
    def __init__(self, site):
        handler = functools.partial(QuietHandler, directory=site)
        self.server = http.server.ThreadingHTTPServer(("127.0.0.1", 0), handler)
        threading.Thread(target=self.server.serve_forever, daemon=True).start()
        self.profile = tempfile.TemporaryDirectory(ignore_cleanup_errors=True)
        flags = ["--headless", "--remote-debugging-pipe", f"--user-data-dir={self.profile.name}"]
        flags += ["--disable-background-networking", "--disable-gpu", "--disable-dev-shm-usage"]
        if os.geteuid() == 0:
            flags.append("--no-sandbox")  # Chromium has none for root, and won't start without this.

        # It reads commands from descriptor 3 and replies on 4, and quits when they're closed.
        self.process = subprocess.Popen(
            ["sh", "-c", 'exec "$@" 3<&0 4>&1 </dev/null >/dev/null 2>&1', "sh", find_chromium(), *flags],
            stdin=subprocess.PIPE, stdout=subprocess.PIPE, start_new_session=True)
        self.unread = b""
        self.last_id = 0

    def close(self):
        os.killpg(self.process.pid, signal.SIGKILL)
        self.process.communicate()
        self.server.shutdown()
        self.server.server_close()
        self.profile.cleanup()

    def call(self, method, session=None, **params):
        self.last_id += 1
        command = {"id": self.last_id, "method": method, "params": params}
        if session:
            command["sessionId"] = session
        self.process.stdin.write(json.dumps(command).encode() + b"\0")
        self.process.stdin.flush()
        while (reply := self.next_message()).get("id") != self.last_id:
            pass
        if "error" in reply:
            raise RuntimeError(f"{method}: {reply['error']}")
        return reply["result"]

    def next_message(self):
        while b"\0" not in self.unread:
            more = self.process.stdout.read1()
            if not more:
                raise RuntimeError("Chromium has quit.")
            self.unread += more
        message, self.unread = self.unread.split(b"\0", 1)
        return json.loads(message)


class BrowserTest(unittest.TestCase):
    """Its tests share one `browser`, which has the site that `stet test --scripts` has built."""

    @classmethod
    def setUpClass(cls):
        cls.browser = Browser(os.environ["SITE"])
        cls.addClassCleanup(cls.browser.close)


class Tab:
    """The page with empty storage, after `preamble` has run ahead of its own scripts."""

    def __init__(self, browser, preamble, query=""):
        self.browser = browser
        self.context = browser.call("Target.createBrowserContext")
        target = browser.call("Target.createTarget", url="about:blank", **self.context)
        self.session = browser.call("Target.attachToTarget", flatten=True, **target)["sessionId"]
        browser.call("Page.enable", self.session)
        browser.call("Page.addScriptToEvaluateOnNewDocument", self.session, source=preamble)
        browser.call("Page.navigate", self.session, url=f"http://127.0.0.1:{browser.server.server_port}/{query}")
        self.wait_for("main")

    def close(self):
        self.browser.call("Target.disposeBrowserContext", **self.context)

    def run(self, function, *arguments):
        """Calls a JavaScript function in the page, and waits for its result."""
        reply = self.browser.call(
            "Runtime.evaluate", self.session, expression=f"({function})(...{json.dumps(arguments)})",
            awaitPromise=True, returnByValue=True)
        if "exceptionDetails" in reply:
            raise RuntimeError(reply["exceptionDetails"]["exception"]["description"])
        return reply["result"].get("value")

    def wait_for(self, selector):
        deadline = time.monotonic() + PATIENCE_SECONDS
        while not self.run("selector => document.querySelector(selector) !== null", selector):
            if time.monotonic() > deadline:
                raise RuntimeError(f"The page never showed {selector}.")
            time.sleep(0.05)

    def click(self, label):
        """Presses a button or a song's tab, and lets the page draw."""
        self.run("""async label => {
          [...document.querySelectorAll("button, [role=tab]")]
            .find(button => (button.ariaLabel ?? button.textContent.trim()) === label).click()
          await new Promise(requestAnimationFrame)
          await new Promise(requestAnimationFrame)
        }""", label)

    def set_up(self, *numbers):
        """Moves the throw's sliders, in order."""
        self.run("""async numbers => {
          for (const [i, slider] of document.querySelectorAll("[aria-label='Your throw'] [type=range]").entries()) {
            slider.value = numbers[i]
            slider.dispatchEvent(new Event("input", { bubbles: true }))
            await new Promise(requestAnimationFrame)
            await new Promise(requestAnimationFrame)
          }
        }""", numbers)
