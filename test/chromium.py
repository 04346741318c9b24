"""Drives the built site in a real Chromium, in real time.

A page test can't do what these scripts need. It has no stylus, and its page is never too busy to
hear each of a pointer's moves by itself.
"""
import contextlib
import fcntl
import functools
import http.server
import json
import math
import os
import shutil
import subprocess
import tempfile
import threading
import time

REPORTS_A_SECOND = 60

TRAILS = """[...document.querySelectorAll('.stage .ribbon')].slice(%d).map(line =>
  [...line.querySelectorAll('.leader-trail')].flatMap(trail =>
    trail.getAttribute('d').slice(1).split(' ').map(point => point.split(',').map(Number))))"""


class QuietHandler(http.server.SimpleHTTPRequestHandler):
    def log_message(self, *_):
        pass


@contextlib.contextmanager
def open_page():
    handler = functools.partial(QuietHandler, directory=os.environ["SITE"])
    server = http.server.ThreadingHTTPServer(("127.0.0.1", 0), handler)
    threading.Thread(target=server.serve_forever, daemon=True).start()
    with tempfile.TemporaryDirectory(ignore_cleanup_errors=True) as profile:
        page = Page(profile)
        try:
            page.call("Page.navigate", url=f"http://127.0.0.1:{server.server_port}/")
            page.wait_until("document.querySelector('.swatch')")
            page.click("My turn")
            yield page
        finally:
            page.browser.terminate()
            page.browser.wait()
            server.shutdown()


class Page:
    def __init__(self, profile):
        (commands, self.commands), (replies, answers) = os.pipe(), os.pipe()

        def give_pipes():
            for number, pipe in enumerate([fcntl.fcntl(p, fcntl.F_DUPFD, 5) for p in (commands, answers)]):
                os.dup2(pipe, 3 + number)

        program = os.environ.get("CHROME_PATH") or shutil.which("chromium") or "google-chrome"
        flags = ["--headless", "--remote-debugging-pipe", "--window-size=1280,900"]
        if os.geteuid() == 0:
            flags.append("--no-sandbox")  # Chromium won't start as root with its sandbox.
        self.browser = subprocess.Popen(
            [program, *flags, f"--user-data-dir={profile}"],
            preexec_fn=give_pipes, close_fds=False, stderr=subprocess.DEVNULL)
        os.close(answers)
        self.replies, self.unread, self.sent, self.session = replies, b"", 0, {}
        self.unanswered = set()
        target = self.call("Target.createTarget", url="about:blank")
        self.session = self.call("Target.attachToTarget", flatten=True, **target)

    def send(self, method, **params):
        """Doesn't wait for the page, which may be busy."""
        self.sent += 1
        message = {"id": self.sent, "method": method, "params": params, **self.session}
        os.write(self.commands, json.dumps(message).encode() + b"\0")
        self.unanswered.add(self.sent)

    def next_reply(self):
        while b"\0" not in self.unread:
            more = os.read(self.replies, 1 << 20)
            assert more, "Chromium has gone"
            self.unread += more
        text, self.unread = self.unread.split(b"\0", 1)
        reply = json.loads(text)
        assert "error" not in reply, reply
        self.unanswered.discard(reply.get("id"))
        return reply

    def call(self, method, **params):
        self.send(method, **params)
        while (reply := self.next_reply()).get("id") != self.sent:
            pass
        return reply["result"]

    def wait_for_input(self):
        """Waits until the page has heard all that was sent. Two devices' events may cross otherwise."""
        while self.unanswered:
            self.next_reply()

    def run(self, script):
        reply = self.call("Runtime.evaluate", expression=script, returnByValue=True, awaitPromise=True)
        assert "exceptionDetails" not in reply, reply
        return reply["result"].get("value")

    def wait_until(self, condition):
        deadline = time.time() + 60
        while not self.run(f"Boolean({condition})"):
            assert time.time() < deadline, f"never true: {condition}"
            time.sleep(0.02)

    def click(self, label):
        """Doesn't wait for the work that the click starts."""
        self.floor = self.run("document.querySelector('#floor').getBoundingClientRect().toJSON()")
        self.send("Runtime.evaluate", expression=f"""[...document.querySelectorAll('button, label')]
          .find(it => (it.ariaLabel ?? it.textContent.trim()) == '{label}').click()""")

    def freeze(self, seconds):
        script = f"for (const end = performance.now() + {seconds * 1000}; performance.now() < end;);"
        self.send("Runtime.evaluate", expression=script)

    def pixel(self, spot):
        scale = self.floor["width"] / 9600
        return {"x": self.floor["x"] + spot[0] * scale, "y": self.floor["y"] + spot[1] * scale}

    def point(self, event, spot, at, device="mouse"):
        time.sleep(max(at - time.time(), 0))
        if device == "finger":
            phase = {"Pressed": "touchStart", "Moved": "touchMove", "Released": "touchEnd"}[event]
            fingers = [] if event == "Released" else [self.pixel(spot)]
            return self.send("Input.dispatchTouchEvent", type=phase, timestamp=at, touchPoints=fingers)
        self.send("Input.dispatchMouseEvent", type=f"mouse{event}", timestamp=at, pointerType=device,
                  button="left", buttons=int(event != "Released"), clickCount=1, **self.pixel(spot))

    def hover(self, spot, device):
        self.send("Input.dispatchMouseEvent", type="mouseMoved", pointerType=device, **self.pixel(spot))

    def draw(self, path, device="mouse", after_report=lambda number: None):
        start = time.time()
        for number, spot in enumerate(path):
            at = start + number / REPORTS_A_SECOND
            self.point("Moved" if number else "Pressed", spot, at, device)
            after_report(number)
        self.point("Released", path[-1], at, device)

    def trails(self, count, first=0):
        """Waits until there are this many finished lines, and gives the leader's trails."""
        self.wait_until(f"""document.querySelector('.couple.lifted')
          && document.querySelectorAll('.stage .ribbon').length >= {count}""")
        trails = self.run(TRAILS % first)
        assert first + len(trails) == count, f"{first + len(trails)} lines, and not {count}"
        return trails


def straight(start, end, reports):
    return [[a + (b - a) * i / reports for a, b in zip(start, end)] for i in range(reports + 1)]


CIRCLE = [(4500 + 900 * math.cos(math.tau * i / 60), 3000 + 900 * math.sin(math.tau * i / 60))
          for i in range(61)]


def check_circle(trail):
    width, height = (max(values) - min(values) for values in zip(*trail))
    assert width >= 1700 and height >= 1600, f"the circle is {width} by {height}"
    for spot in CIRCLE:
        assert min(math.dist(spot, point) for point in trail) <= 150, f"the trail misses {spot}"


def check_ends(trail, start, end):
    # A pointer is only placed to the nearest pixel, which is about 10 mm.
    assert math.dist(trail[0], start) < 20 and math.dist(trail[-1], end) < 20, (trail[0], trail[-1])
