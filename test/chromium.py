"""Plays the built page in Chromium, for what a page test can't do, such as hold two mouse buttons.

The page gets a frame only when it's given one, so a game goes the same way however busy the machine
is. Places are cells, as (column, row).
"""
import functools
import http.server
import json
import os
import shutil
import subprocess
import tempfile
import threading
import time

BUTTONS = {"left": 1, "right": 2, "middle": 4}

# This fixes the seed, takes over the frames, and skips the drawing, since a software GPU is slow.
HARNESS = """
crypto.getRandomValues = words => words.fill(1000000 + SEED);
const draw = GPURenderPassEncoder.prototype.draw;
GPURenderPassEncoder.prototype.draw = function (...what) { if (window.isDrawing) draw.apply(this, what); };
let now = 0, waiting = [];
window.requestAnimationFrame = callback => waiting.push(callback);
window.giveFrames = async (count, milliseconds) => {
  for (let frame = 0; frame < count; frame++) {
    now += milliseconds;
    for (const callback of waiting.splice(0)) callback(now);
    await scheduler.postTask(() => {});
  }
};
"""


class QuietHandler(http.server.SimpleHTTPRequestHandler):
    def log_message(self, *_):
        pass


class Page:
    """Use it in a `with`, which stops the browser and the server at its end."""

    def __enter__(self):
        handler = functools.partial(QuietHandler, directory=os.environ["SITE"])
        self.server = http.server.ThreadingHTTPServer(("127.0.0.1", 0), handler)
        threading.Thread(target=self.server.serve_forever, daemon=True).start()
        self.profile = tempfile.mkdtemp()
        flags = ["--headless", "--remote-debugging-pipe", f"--user-data-dir={self.profile}"]
        flags += ["--enable-unsafe-webgpu", "--use-webgpu-adapter=swiftshader"]
        flags += ["--enable-features=Vulkan", "--use-vulkan=swiftshader", "--use-angle=swiftshader"]
        flags += ["--disable-background-networking", "--disable-component-update"]
        if os.geteuid() == 0:
            flags.append("--no-sandbox")  # Chromium won't start as root without this.

        # Chromium reads its orders from descriptor 3, and answers on 4.
        program = os.environ.get("CHROME_PATH", "chromium")
        command = ["sh", "-c", 'exec "$@" 3<&0 4>&1 >/dev/null 2>&1', "sh", program, *flags]
        self.browser = subprocess.Popen(command, stdin=subprocess.PIPE, stdout=subprocess.PIPE)
        self.unread, self.calls, self.session = b"", 0, None
        return self

    def __exit__(self, *_):
        self.browser.terminate()
        self.browser.wait()
        self.server.shutdown()
        shutil.rmtree(self.profile, ignore_errors=True)

    def call(self, method, **params):
        self.calls += 1
        message = {"id": self.calls, "method": method, "params": params}
        if not method.startswith("Target."):
            message["sessionId"] = self.session
        self.browser.stdin.write(json.dumps(message).encode() + b"\0")
        self.browser.stdin.flush()
        while True:
            while b"\0" not in self.unread:
                more = self.browser.stdout.read1()
                assert more, "Chromium has stopped"
                self.unread += more
            line, self.unread = self.unread.split(b"\0", 1)
            reply = json.loads(line)
            if reply.get("id") == self.calls:
                assert "error" not in reply, reply
                return reply["result"]

    def evaluate(self, code):
        reply = self.call("Runtime.evaluate", expression=code, awaitPromise=True, returnByValue=True)
        assert "exceptionDetails" not in reply, reply
        return reply["result"].get("value")

    def open(self, seed, width=1280, height=800):
        """Begins Dripping Lane in a new tab. Each street that's begun after it has the next seed."""
        if self.session:
            self.call("Target.closeTarget", targetId=self.tab)
        self.tab = self.call("Target.createTarget", url="about:blank")["targetId"]
        self.session = self.call("Target.attachToTarget", targetId=self.tab, flatten=True)["sessionId"]
        self.held, self.at = [], (0, 0)
        self.call("Page.enable")
        self.call("Page.addScriptToEvaluateOnNewDocument", source=HARNESS.replace("SEED", str(seed)))
        self.resize(width, height)
        self.call("Page.navigate", url=f"http://127.0.0.1:{self.server.server_port}/")
        deadline = time.monotonic() + 120
        while not self.text(".clock"):
            assert time.monotonic() < deadline, "the game didn't begin"
            time.sleep(0.05)
            self.evaluate("window.giveFrames?.(1, 0)")

    def resize(self, width, height):
        size = {"width": width, "height": height, "deviceScaleFactor": 1, "mobile": False}
        self.call("Emulation.setDeviceMetricsOverride", **size)

    def wait(self, seconds):
        self.evaluate(f"giveFrames({round(seconds * 20)}, 50)")

    def text(self, selector):
        return self.evaluate(f"document.querySelector('{selector}')?.textContent")

    def box(self, selector):
        return self.evaluate(f"document.querySelector('{selector}').getBoundingClientRect().toJSON()")

    def point(self, cell):
        """Moves the mouse to where a cell is while the whole world is in view."""
        box = self.box("canvas")
        scale = min(box["width"] / 128, box["height"] / 72)
        self.at = (
            box["width"] / 2 + (cell[0] + 0.5 - 64) * scale,
            box["height"] / 2 + (cell[1] + 0.5 - 36) * scale,
        )
        self.mouse("mouseMoved", button=next((name for name in self.held if name in BUTTONS), "none"))

    def mouse(self, kind, **details):
        buttons = sum(BUTTONS.get(name, 0) for name in self.held)
        self.call("Input.dispatchMouseEvent", type=kind, x=self.at[0], y=self.at[1], buttons=buttons, **details)

    def down(self, name):
        """Holds a mouse button, or else the key that types `name`."""
        self.held.append(name)
        if name in BUTTONS:
            self.mouse("mousePressed", button=name, clickCount=1)
        else:
            self.call("Input.dispatchKeyEvent", type="keyDown", key=name)

    def up(self, name):
        self.held.remove(name)
        if name in BUTTONS:
            self.mouse("mouseReleased", button=name, clickCount=1)
        else:
            self.call("Input.dispatchKeyEvent", type="keyUp", key=name)

    def press(self, name):
        self.down(name)
        self.up(name)
