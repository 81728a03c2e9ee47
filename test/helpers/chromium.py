"""Opens the built site in a real Chromium, for what a page test can't do: keep a pinch's zoom once
the fingers have lifted, force a theme's colors, and read the pixels of the whole page."""
import base64
import contextlib
import functools
import http.server
import json
import os
import shutil
import socket
import subprocess
import tempfile
import threading
import time

PATIENCE_SECONDS = 120

# The seven buttons of a climb.
CONTROLS = ".buttons button, .steering span, .actions button"


class QuietHandler(http.server.SimpleHTTPRequestHandler):
    def log_message(self, *_):
        pass


class Page:
    """One tab at a time, which is driven by the DevTools protocol."""

    def __init__(self, connection, origin):
        self.connection, self.origin = connection, origin
        self.unread, self.last_id, self.target, self.session = b"", 0, None, None

    def call(self, method, **params):
        self.last_id += 1
        request = {"id": self.last_id, "method": method, "params": params}
        if self.session:
            request["sessionId"] = self.session
        self.connection.sendall(json.dumps(request).encode() + b"\0")
        while True:
            while b"\0" not in self.unread:
                received = self.connection.recv(1 << 16)
                assert received, "Chromium has stopped"
                self.unread += received
            text, self.unread = self.unread.split(b"\0", 1)
            reply = json.loads(text)
            if reply.get("id") == self.last_id:
                assert "error" not in reply, f"{method}: {reply['error']}"
                return reply["result"]

    def ask(self, script):
        reply = self.call("Runtime.evaluate", expression=script, returnByValue=True, awaitPromise=True)
        assert "exceptionDetails" not in reply, reply["exceptionDetails"]
        return reply["result"].get("value")

    def wait_until(self, script):
        deadline = time.monotonic() + PATIENCE_SECONDS
        while not self.ask(script):
            assert time.monotonic() < deadline, f"it never happened: {script}"
            time.sleep(0.05)

    def wait_for(self, selector):
        self.wait_until(f"document.querySelector({json.dumps(selector)}) !== null")

    def settle(self):
        """Lets a few frames be drawn, and whatever is fading in finish."""
        for _ in range(4):
            self.ask("new Promise(requestAnimationFrame)")
        self.wait_until("document.getAnimations().length === 0")

    def visit(self, address, width=390, height=800):
        """Loads the page on a phone, in a new tab, so that no zoom or gesture carries over."""
        self.session = None
        if self.target:
            self.call("Target.closeTarget", targetId=self.target)
        self.target = self.call("Target.createTarget", url="about:blank")["targetId"]
        self.session = self.call("Target.attachToTarget", targetId=self.target, flatten=True)["sessionId"]
        self.call("Emulation.setDeviceMetricsOverride", width=width, height=height, deviceScaleFactor=1, mobile=True)
        self.call("Emulation.setTouchEmulationEnabled", enabled=True, maxTouchPoints=5)
        self.call("Page.navigate", url=self.origin + address)
        self.wait_for(".title")
        self.settle()

    def boxes(self, selector):
        """Where each match is on the screen, as (left, top, right, bottom), allowing for a pinch."""
        return self.ask(f"""[...document.querySelectorAll({json.dumps(selector)})].map(element => {{
          const box = element.getBoundingClientRect(), {{ offsetLeft, offsetTop, scale }} = visualViewport
          return [box.left - offsetLeft, box.top - offsetTop, box.right - offsetLeft, box.bottom - offsetTop]
            .map(length => length * scale)
        }})""")

    def middle(self, selector):
        [(left, top, right, bottom)] = self.boxes(selector)
        return (left + right) / 2, (top + bottom) / 2

    def zoom(self):
        return self.ask("visualViewport.scale")

    def touch(self, kind, *places):
        """Sends touchStart, touchMove or touchEnd, with a finger at each place on the screen."""
        zoom = self.zoom()
        points = [{"id": finger, "x": x / zoom, "y": y / zoom} for finger, (x, y) in enumerate(places)]
        self.call("Input.dispatchTouchEvent", type=kind, touchPoints=points)

    def tap(self, selector):
        self.touch("touchStart", self.middle(selector))
        self.touch("touchEnd")
        self.settle()

    def slide(self, starts, ends):
        """Puts a finger on each start, and lifts it at the matching end."""
        self.touch("touchStart", *starts)
        for move in range(1, 13):
            share = move / 12
            self.touch("touchMove", *[
                (x + (to_x - x) * share, y + (to_y - y) * share) for (x, y), (to_x, to_y) in zip(starts, ends)
            ])
        self.touch("touchEnd")
        self.settle()

    def spread(self, x, y, reach=85):
        """Moves two fingers apart, until each is `reach` from this place."""
        self.slide([(x - 40, y), (x + 40, y)], [(x - reach, y), (x + reach, y)])

    def press(self, key, code):
        for kind in ["keyDown", "keyUp"]:
            self.call("Input.dispatchKeyEvent", type=kind, key=key, code=key, windowsVirtualKeyCode=code,
                      text=chr(code))
        self.settle()


@contextlib.contextmanager
def open_page():
    program = os.environ.get("CHROME_PATH") or os.environ.get("CHROME") or shutil.which("chromium")
    handler = functools.partial(QuietHandler, directory=os.environ["SITE"])
    with http.server.ThreadingHTTPServer(("127.0.0.1", 0), handler) as server, \
            tempfile.TemporaryDirectory(ignore_cleanup_errors=True) as profile:
        threading.Thread(target=server.serve_forever, daemon=True).start()

        # Chromium reads its commands from file 3 and replies on file 4, and ends when they close.
        ours, theirs = socket.socketpair()
        ours.settimeout(PATIENCE_SECONDS)
        browser = subprocess.Popen(
            ["sh", "-c", 'exec "$@" 3<&0 4<&0', "sh", program, "--headless", "--no-sandbox", "--mute-audio",
             "--disable-background-networking", "--remote-debugging-pipe", f"--user-data-dir={profile}"],
            stdin=theirs, stdout=subprocess.DEVNULL, stderr=subprocess.DEVNULL,
        )
        theirs.close()
        try:
            yield Page(ours, f"http://127.0.0.1:{server.server_port}")
        finally:
            ours.close()
            browser.terminate()
            browser.wait()
            server.shutdown()
