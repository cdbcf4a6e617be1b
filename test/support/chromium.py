"""Opens the built page in Chromium, for what Stet's page tests can't see or set."""
import base64
import contextlib
import functools
import http.server
import json
import os
import shutil
import signal
import subprocess
import sys
import tempfile
import threading
import urllib.parse

MOST_SECONDS = 300
HEIGHT = 1200


class Picture:
    """Part of the page as it's drawn. Places are in the page's pixels."""

    def __init__(self, left, top, scale, width, rgba):
        self.left, self.top, self.scale, self.width, self.rgba = left, top, scale, width, rgba

    def color(self, x, y):
        column, row = int((x - self.left) * self.scale), int((y - self.top) * self.scale)
        at = 4 * (row * self.width + column)
        return tuple(self.rgba[at:at + 3])

    def colors(self):
        return zip(self.rgba[0::4], self.rgba[1::4], self.rgba[2::4])

    def columns(self, box):
        """The colors in a box, a column at a time from the left."""
        def between(low, high):
            pixels = range(round(low * self.scale), round(high * self.scale))
            return [(pixel + 0.5) / self.scale for pixel in pixels]

        rows = between(box["top"], box["bottom"])
        return [[self.color(x, y) for y in rows] for x in between(box["left"], box["right"])]


class Page:
    def __init__(self, address, requests, replies):
        self.address, self.requests, self.replies = address, requests, replies
        self.target, self.session, self.calls, self.scale = None, None, 0, 1

    def call(self, method, **params):
        self.calls += 1
        request = {"id": self.calls, "method": method, "params": params}
        if self.session:
            request["sessionId"] = self.session
        self.requests.write(json.dumps(request) + "\0")
        self.requests.flush()
        reply = next(reply for reply in self.replies if reply.get("id") == self.calls)
        assert "error" not in reply, reply
        return reply["result"]

    def run(self, function, *arguments):
        """Calls a JavaScript function in the page, and waits for its answer."""
        expression = f"({function})(...{json.dumps(arguments)})"
        reply = self.call(
            "Runtime.evaluate", expression=expression, awaitPromise=True, returnByValue=True,
            userGesture=True,
        )
        assert "exceptionDetails" not in reply, reply
        return reply["result"].get("value")

    def wait_for(self, selector):
        assert self.run("""async selector => {
            const end = performance.now() + 30_000
            do await new Promise(requestAnimationFrame)
            while (!document.querySelector(selector) && performance.now() < end)
            return !!document.querySelector(selector)
        }""", selector), f"{selector} never appeared"

    def click(self, selector):
        self.run("selector => document.querySelector(selector).click()", selector)

    def type(self, label, text):
        """Replaces what's in a field."""
        self.run("""(label, text) => {
            const field = document.querySelector(`[aria-label="${label}"]`)
            field.value = text
            field.dispatchEvent(new Event("input", { bubbles: true }))
        }""", label, text)

    def go_to(self, cycle):
        self.type("Go to cycle", str(cycle))
        self.click(".pager button:not([type])")

    def open(self, pattern, forced_colors=None):
        """Starts again in a new tab. `forced_colors` is "light" or "dark"."""
        self.session = None
        if self.target:
            self.call("Target.closeTarget", targetId=self.target)
        self.target = self.call("Target.createTarget", url="about:blank")["targetId"]
        self.session = self.call(
            "Target.attachToTarget", targetId=self.target, flatten=True)["sessionId"]
        self.resize(1280)
        if forced_colors:
            self.call("Emulation.setEmulatedMedia", features=[
                {"name": "forced-colors", "value": "active"},
                {"name": "prefers-color-scheme", "value": forced_colors},
            ])

        self.call("Page.navigate", url=f"{self.address}/#pattern={urllib.parse.quote(pattern)}")
        self.wait_for(".piece, .faulty")

    def resize(self, width, scale=1):
        self.scale = scale
        self.call(
            "Emulation.setDeviceMetricsOverride", width=width, height=HEIGHT,
            deviceScaleFactor=scale, mobile=False,
        )

    def add_style(self, css):
        self.run("""css => {
            const sheet = new CSSStyleSheet()
            sheet.replaceSync(css)
            document.adoptedStyleSheets.push(sheet)
        }""", css)

    def boxes(self, selector):
        return self.run("""selector => [...document.querySelectorAll(selector)]
            .map(element => element.getBoundingClientRect().toJSON())""", selector)

    def picture(self, selector, margin=0):
        [box] = self.boxes(selector)
        return self.picture_of(box, margin)

    def picture_of(self, box, margin=0):
        assert box["bottom"] + margin < HEIGHT, f"{box} is below the window"
        left, top = int(box["left"]) - margin, int(box["top"]) - margin
        clip = {
            "x": left, "y": top, "scale": 1,
            "width": int(box["right"]) + 1 + margin - left,
            "height": int(box["bottom"]) + 1 + margin - top,
        }
        png = self.call("Page.captureScreenshot", clip=clip)["data"]
        width, rgba = self.run("""async png => {
            const image = await createImageBitmap(new Blob([Uint8Array.fromBase64(png)]))
            const canvas = new OffscreenCanvas(image.width, image.height).getContext("2d")
            canvas.drawImage(image, 0, 0)
            const { data } = canvas.getImageData(0, 0, image.width, image.height)
            return [image.width, new Uint8Array(data.buffer).toBase64()]
        }""", png)
        return Picture(left, top, self.scale, width, base64.b64decode(rgba))


class QuietFiles(http.server.SimpleHTTPRequestHandler):
    def log_message(self, *_):
        pass


def messages(pipe):
    pending = b""
    while chunk := pipe.read1():
        *whole, pending = (pending + chunk).split(b"\0")
        yield from map(json.loads, whole)


@contextlib.contextmanager
def open_page():
    program = os.environ.get("CHROME") or os.environ.get("CHROME_PATH") or shutil.which("chromium")
    assert program, "these tests need Chromium, on PATH or in CHROME_PATH"
    signal.signal(signal.SIGALRM, lambda *_: sys.exit(f"gave up after {MOST_SECONDS} seconds"))
    signal.alarm(MOST_SECONDS)

    files = functools.partial(QuietFiles, directory=os.environ["SITE"])
    server = http.server.ThreadingHTTPServer(("127.0.0.1", 0), files)
    threading.Thread(target=server.serve_forever, daemon=True).start()

    with tempfile.TemporaryDirectory(ignore_cleanup_errors=True) as profile:
        flags = ["--headless", "--remote-debugging-pipe", f"--user-data-dir={profile}"]
        # Chromium won't start as root with its own sandbox.
        if os.geteuid() == 0:
            flags.append("--no-sandbox")

        # It reads requests from descriptor 3 and replies on 4, and quits once 3 is closed.
        with subprocess.Popen(
            ["sh", "-c", 'exec "$@" 3<&0 4>&1 </dev/null >/dev/null 2>&1', "sh", program, *flags],
            stdin=subprocess.PIPE, stdout=subprocess.PIPE, text=True,
        ) as browser:
            address = f"http://127.0.0.1:{server.server_port}"
            yield Page(address, browser.stdin, messages(browser.stdout.buffer))


def run_tests(*tests):
    has_failed = False
    with open_page() as page:
        for test in tests:
            try:
                test(page)
            except AssertionError as fault:
                print(f"{test.__name__} failed: {fault}")
                has_failed = True

    sys.exit(has_failed)
