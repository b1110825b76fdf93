#!/usr/bin/env python3
"""Looks at the built page with forced colors on, which a page test can't turn on.

It drives Chromium over a pipe, and tells looks apart by comparing pictures.
"""
import functools
import http.server
import json
import os
import shutil
import signal
import subprocess
import sys
import tempfile
import threading
import time


class Chromium:
    def __init__(self, program, profile):
        (its_input, commands), (replies, its_output) = os.pipe(), os.pipe()
        # Chromium reads commands from descriptor 3, and replies on 4.
        self.process = subprocess.Popen(
            ["sh", "-c", 'exec "$@" 3<&0 4>&1 <&- >&2', "sh", program, "--headless", "--no-sandbox",
             "--remote-debugging-pipe", "--disable-background-networking", f"--user-data-dir={profile}"],
            stdin=its_input, stdout=its_output, stderr=subprocess.DEVNULL)
        os.close(its_input)
        os.close(its_output)
        self.commands, self.replies = open(commands, "wb"), replies
        self.unread, self.last_id, self.session = b"", 0, {}

    def call(self, method, **params):
        self.last_id += 1
        command = {"id": self.last_id, "method": method, "params": params, **self.session}
        self.commands.write(json.dumps(command).encode() + b"\0")
        self.commands.flush()
        while True:
            while b"\0" not in self.unread:
                self.unread += os.read(self.replies, 1 << 20) or sys.exit("Chromium has gone")
            text, self.unread = self.unread.split(b"\0", 1)
            reply = json.loads(text)
            if reply.get("id") == self.last_id:
                assert "error" not in reply, reply
                return reply["result"]

    def close(self):
        self.commands.close()
        self.process.wait()

    def run(self, script):
        reply = self.call("Runtime.evaluate", expression=script, awaitPromise=True, returnByValue=True)
        assert "exceptionDetails" not in reply, (script, reply)
        return reply["result"].get("value")

    def open_stroll_1(self, width):
        """Opens it in a new tab, which has no saved marks."""
        self.session = {}
        context = self.call("Target.createBrowserContext")
        target = self.call("Target.createTarget", url=f"{origin}/?level=stroll&number=1", **context)
        self.session = self.call("Target.attachToTarget", flatten=True, **target)
        self.call("Emulation.setDeviceMetricsOverride", width=width, height=2000, deviceScaleFactor=1, mobile=False)
        while not self.run("!!document.querySelector('#grid')"):
            time.sleep(0.05)
        self.run("""const still = new CSSStyleSheet();
            still.replaceSync('* { transition: none !important; animation: none !important }');
            document.adoptedStyleSheets.push(still)""")

    def force_colors(self, are_forced):
        value = "active" if are_forced else "none"
        self.call("Emulation.setEmulatedMedia", features=[{"name": "forced-colors", "value": value}])

    def click(self, *selectors):
        for selector in selectors:
            self.run(f"document.querySelector('{selector}').click(); new Promise(requestAnimationFrame)")

    def boxes(self, selector):
        return self.run(f"[...document.querySelectorAll('{selector}')].map(it => it.getBoundingClientRect().toJSON())")

    def picture(self, box):
        clip = {"scale": 1, **{side: box[side] for side in ["x", "y", "width", "height"]}}
        return self.call("Page.captureScreenshot", clip=clip)["data"]

    def pictures(self, selector):
        return [self.picture(box) for box in self.boxes(selector)]


def check_the_dots(browser):
    browser.open_stroll_1(1280)
    browser.force_colors(True)
    for_red = browser.pictures("#cell-1-1")
    browser.click(".hiker.hat-blue .choose")
    if browser.pictures("#cell-1-1") == for_red:
        yield "Red's dot on plank 1 at 9:01 doesn't show"


def check_the_highlighted_remark(browser):
    browser.open_stroll_1(1280)
    browser.force_colors(True)
    before = browser.pictures(".party .remark")
    browser.click("button.hint")
    changed = [at for at, after in enumerate(browser.pictures(".party .remark")) if after != before[at]]
    if changed != [0]:
        yield f"Hint should change the look of just the first remark, and changed {changed}"


# Classes that begin like this only tint what an element's words, icon or place already say.
DECORATION = ("hat-", "tone-", "verdict-", "niche", "ground", "plain", "ghost")

# One element for each class and each pressed button, in each part of the page.
FIND_STATES = """
    window.states = new Map();
    for (const element of document.querySelectorAll('main *:not(svg *)')) {
      if (!element.checkVisibility() || !element.clientWidth || !element.clientHeight) continue;
      const part = element.closest('.board, .dock, .party, .meetings, main').classList[0];
      for (const name of element.classList) {
        states.set(`${name} in ${part}`, [element, () => element.classList.toggle(name)]);
      }
      if (element.ariaPressed == 'true') {
        states.set(`pressed in ${part}`, [element, () => element.ariaPressed = element.ariaPressed != 'true']);
      }
    }
    [...states.keys()]"""


def makes_a_difference(browser, state, are_forced):
    browser.force_colors(are_forced)
    element, toggle = (f"states.get('{state}')[{at}]" for at in [0, 1])
    box = browser.run(f"{element}.getBoundingClientRect().toJSON()")
    before = browser.picture(box)
    browser.run(f"{toggle}()")
    after = browser.picture(box)
    browser.run(f"{toggle}()")
    return before != after


def check_every_state(browser):
    """Whatever changes how something looks in ordinary colors has to change it in forced colors."""
    tried = set()
    for width, presses in [
        (360, ["button.hint", "button.hint"]),
        (360, [".opener", ".way:first-child button", ".way:last-child button:last-child"]),
        (360, ["#cell-4-4", ".hiker.hat-yellow .choose", "#cell-4-3"]),
    ]:
        browser.open_stroll_1(width)
        browser.click(*presses)
        for state in browser.run(FIND_STATES):
            if state in tried or state.startswith(DECORATION):
                continue
            tried.add(state)
            if not makes_a_difference(browser, state, True) and makes_a_difference(browser, state, False):
                yield f"'{state}' doesn't show in forced colors"

    assert {"cited in party", "cited in dock", "cited in meetings", "dotted in board", "faulty in board"} <= tried


class QuietHandler(http.server.SimpleHTTPRequestHandler):
    def log_message(self, *_):
        pass


names = [os.environ.get("CHROME"), os.environ.get("CHROME_PATH"), "chromium", "chromium-browser", "google-chrome"]
program = next(filter(None, map(shutil.which, filter(None, names))), None)
if not program:
    with open(os.environ["SKIP_FILE"], "w") as reason:
        reason.write("Chromium wasn't found")
    sys.exit()

signal.signal(signal.SIGALRM, lambda *_: sys.exit("It took over five minutes"))
signal.alarm(300)
server = http.server.ThreadingHTTPServer(("127.0.0.1", 0), functools.partial(QuietHandler, directory=os.environ["SITE"]))
threading.Thread(target=server.serve_forever, daemon=True).start()
origin = f"http://127.0.0.1:{server.server_port}"
with tempfile.TemporaryDirectory(ignore_cleanup_errors=True) as profile:
    browser = Chromium(program, profile)
    try:
        faults = [*check_the_dots(browser), *check_the_highlighted_remark(browser), *check_every_state(browser)]
    finally:
        browser.close()

sys.exit("\n".join(faults) or None)
