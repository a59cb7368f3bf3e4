"""Opens the built page in Chromium, for what a page test can't do: lose a release, or set the
browser's font size. It has no GPU, so the clock stands at day 135 and the sky is 960 by 600."""
import contextlib
import functools
import http.server
import json
import os
import shutil
import subprocess
import tempfile
import threading
import time

BUTTON_BITS = {"none": 0, "left": 1, "right": 2, "middle": 4}


class QuietHandler(http.server.SimpleHTTPRequestHandler):
    def log_message(self, *_):
        pass


class Tab:
    def __init__(self, browser, address):
        self.browser, self.address, self.session, self.calls = browser, address, None, 0
        self.unread = b""
        target = self.call("Target.createTarget", url="about:blank")["targetId"]
        self.session = self.call("Target.attachToTarget", targetId=target, flatten=True)["sessionId"]

    def call(self, method, **params):
        self.calls += 1
        request = {"id": self.calls, "method": method, "params": params}
        if self.session:
            request["sessionId"] = self.session
        self.browser.stdin.write(json.dumps(request).encode() + b"\0")
        self.browser.stdin.flush()
        while True:
            while b"\0" not in self.unread:
                more = self.browser.stdout.read1()
                assert more, "Chromium has stopped. If it never started, see sandbox_flags."
                self.unread += more
            message, self.unread = self.unread.split(b"\0", 1)
            reply = json.loads(message)
            if reply.get("id") == self.calls:
                assert "error" not in reply, (method, reply["error"])
                return reply["result"]

    def ask(self, script):
        """The value of some JavaScript, once the page has caught up."""
        settled = f"new Promise(requestAnimationFrame).then(() => {script})"
        reply = self.call("Runtime.evaluate", expression=settled, awaitPromise=True, returnByValue=True)
        assert "exceptionDetails" not in reply, reply["exceptionDetails"]
        return reply["result"].get("value")

    def visit(self):
        """Loads the page afresh, and waits until it has given up on a GPU."""
        self.call("Page.navigate", url=self.address)
        deadline = time.monotonic() + 60
        while not self.ask("!!document.querySelector('.no-gpu')"):
            assert time.monotonic() < deadline, "the page didn't open"

    def resize(self, width, height):
        self.call("Emulation.setDeviceMetricsOverride", width=width, height=height, deviceScaleFactor=1, mobile=False)

    def text(self, selector):
        return self.ask(f"document.querySelector({selector!r}).textContent")

    def go_to(self, day):
        self.ask(f"""{{
          const slider = document.querySelector('.timeline input')
          slider.value = {day}
          slider.dispatchEvent(new Event('input', {{ bubbles: true }}))
        }}""")

    def mouse(self, kind, place, button, buttons):
        self.call("Input.dispatchMouseEvent", type=kind, x=place[0], y=place[1], button=button, buttons=buttons,
                  clickCount=int(kind != "mouseMoved"))

    def hover(self, place):
        self.mouse("mouseMoved", place, "none", 0)

    def press(self, place, button="left"):
        self.mouse("mousePressed", place, button, BUTTON_BITS[button])

    def drag(self, place):
        self.mouse("mouseMoved", place, "left", 1)

    def release(self, place, button="left"):
        self.mouse("mouseReleased", place, button, 0)

    def click(self, place, button="left"):
        self.press(place, button)
        self.release(place, button)

    def finger(self, kind, place=None):
        """`kind` is Start, Move or End."""
        points = [{"x": place[0], "y": place[1]}] if place else []
        self.call("Input.dispatchTouchEvent", type="touch" + kind, touchPoints=points)


def sandbox_flags():
    """Chromium keeps its sandbox unless stet has been told to do without it, as it must be for root.
    `stet test --no-browser-sandbox` sets this variable for its scripts too."""
    return ["--no-sandbox"] if os.environ.get("STET_NO_BROWSER_SANDBOX") == "1" else []


@contextlib.contextmanager
def open_tab():
    names = [os.environ.get("CHROME"), os.environ.get("CHROME_PATH"), "chromium", "chromium-browser", "google-chrome"]
    program = next(filter(None, (name and shutil.which(name) for name in names)), None)
    assert program, "Chromium isn't on the PATH"
    handler = functools.partial(QuietHandler, directory=os.environ["SITE"])
    with http.server.ThreadingHTTPServer(("127.0.0.1", 0), handler) as server, \
            tempfile.TemporaryDirectory(ignore_cleanup_errors=True) as profile:
        threading.Thread(target=server.serve_forever, daemon=True).start()

        # Chromium reads its orders from descriptor 3, and answers on 4.
        browser = subprocess.Popen(
            ["sh", "-c", 'exec "$@" 3<&0 4>&1 >/dev/null 2>&1', "sh", program, "--headless", *sandbox_flags(),
             "--disable-gpu", "--disable-background-networking", "--remote-debugging-pipe",
             f"--user-data-dir={profile}"],
            stdin=subprocess.PIPE, stdout=subprocess.PIPE)
        try:
            yield Tab(browser, f"http://127.0.0.1:{server.server_port}/")
        finally:
            browser.terminate()
            browser.wait()
            server.shutdown()
