"""Opens the built site in Chromium, plays it, and records what it sends to the speakers."""
import base64
import contextlib
import functools
import http.server
import json
import os
import shutil
import subprocess
import tempfile
import threading
import time
import unittest
from array import array
from pathlib import Path

from .tape import Tape

RECORDER = Path(__file__).with_name("recorder.js").read_text()


class QuietFiles(http.server.SimpleHTTPRequestHandler):
    def log_message(self, *_):
        pass


@contextlib.contextmanager
def serving(folder):
    files = functools.partial(QuietFiles, directory=folder)
    with http.server.ThreadingHTTPServer(("127.0.0.1", 0), files) as server:
        threading.Thread(target=server.serve_forever, daemon=True).start()
        try:
            yield "http://%s:%d" % server.server_address
        finally:
            server.shutdown()


@contextlib.contextmanager
def open_browser(folder):
    program = os.environ.get("CHROME_PATH") or shutil.which("chromium")
    assert program, "Chromium has to be on PATH, or named by CHROME_PATH"
    with serving(folder) as site, tempfile.TemporaryDirectory(ignore_cleanup_errors=True) as home:
        flags = ["--headless", "--remote-debugging-pipe", "--disable-background-networking"]
        flags.append(f"--user-data-dir={home}")
        if os.environ.get("STET_NO_BROWSER_SANDBOX") == "1":
            flags.append("--no-sandbox")

        # Chromium reads commands from file 3, and answers on file 4.
        command = ["sh", "-c", 'exec "$@" 3<&0 4>&1 >/dev/null 2>&1', "sh", program, *flags]
        with subprocess.Popen(command, stdin=subprocess.PIPE, stdout=subprocess.PIPE) as process:
            try:
                yield Browser(process, site)
            finally:
                process.terminate()


class BrowserTest(unittest.TestCase):
    """Tests that share one browser, which is served the built site."""

    @classmethod
    def setUpClass(cls):
        cls.browser = cls.enterClassContext(open_browser(os.environ["SITE"]))


class Browser:
    def __init__(self, process, site):
        self.process = process
        self.site = site
        self.call_count = 0
        self.unread = b""

    def call(self, method, session=None, **params):
        self.call_count += 1
        message = {"id": self.call_count, "method": method, "params": params}
        if session:
            message["sessionId"] = session
        self.process.stdin.write(json.dumps(message).encode() + b"\0")
        self.process.stdin.flush()
        while (reply := self.receive()).get("id") != self.call_count:
            pass
        assert "error" not in reply, reply
        return reply["result"]

    def receive(self):
        pieces = [self.unread]
        while b"\0" not in pieces[-1]:
            pieces.append(self.process.stdout.read1())
            assert pieces[-1], "Chromium stopped"
        message, _, self.unread = b"".join(pieces).partition(b"\0")
        return json.loads(message)


class Tab:
    def __init__(self, browser, address, first_script=RECORDER):
        target = browser.call("Target.createTarget", url="about:blank")["targetId"]
        session = browser.call("Target.attachToTarget", targetId=target, flatten=True)["sessionId"]
        self.call = functools.partial(browser.call, session=session)
        self.call("Page.enable")
        self.call("Page.addScriptToEvaluateOnNewDocument", source=first_script)
        self.call("Page.navigate", url=browser.site + address)
        deadline = time.monotonic() + 60
        while not self.evaluate("!!document.querySelector('#river')"):
            assert time.monotonic() < deadline, "the page didn't open"
            time.sleep(0.05)

    def evaluate(self, script):
        reply = self.call(
            "Runtime.evaluate", expression=script, awaitPromise=True, returnByValue=True
        )
        assert "exceptionDetails" not in reply, reply
        return reply["result"].get("value")

    def resize(self, width, height):
        window = {"width": width, "height": height, "deviceScaleFactor": 1, "mobile": False}
        self.call("Emulation.setDeviceMetricsOverride", **window)

    def wait(self, seconds):
        self.evaluate(f"recorder.wait({seconds})")

    def now(self):
        """How many seconds are on the tape so far."""
        return self.evaluate("recorder.now()")

    def pause_sound(self):
        """Pauses the sound, as a browser does for a phone call."""
        self.evaluate("recorder.pause()")

    def key(self, event, letter):
        self.call("Input.dispatchKeyEvent", type=event, key=letter, code=f"Key{letter.upper()}")

    def press(self, letter):
        self.key("keyDown", letter)
        self.key("keyUp", letter)

    def mouse(self, event, place, **details):
        self.call("Input.dispatchMouseEvent", type=event, **place, **details)

    def click(self, label):
        place = self.middle_of("button", label)
        for event in ["mousePressed", "mouseReleased"]:
            self.mouse(event, place, button="left", clickCount=1)

    def place_of(self, letter):
        return self.middle_of(".letter", letter.upper())

    def middle_of(self, selector, label):
        box = self.evaluate(f"""[...document.querySelectorAll({json.dumps(selector)})]
            .find(element => (element.ariaLabel ?? element.textContent) === {json.dumps(label)})
            .getBoundingClientRect().toJSON()""")
        return {"x": box["x"] + box["width"] / 2, "y": box["y"] + box["height"] / 2}

    def notes(self):
        """The note that the page names for each wedged trunk, by its letter."""
        return dict(self.evaluate("""[...document.querySelectorAll(".trunk")]
            .map(trunk => [trunk.dataset.letter, trunk.ariaLabel.split(" ").pop()])"""))

    def finish(self):
        taped = self.evaluate("recorder.finish()")
        self.call("Page.close")
        left, right = (array("f", base64.b64decode(ear)) for ear in taped["ears"])
        return Tape(left, right, taped["rate"])
