"""Drives the built site in Chromium, for what a page test can't set up or see."""
import base64
import collections
import contextlib
import functools
import http.server
import json
import os
import shutil
import subprocess
import tempfile
import threading
import time

# Small letters only reach their full color on a fine screen.
SCALE = 2


class QuietHandler(http.server.SimpleHTTPRequestHandler):
    def log_message(self, *_):
        pass


@contextlib.contextmanager
def open_tab(site):
    """Serves the folder `site`, and gives a tab of 1280 x 800 that has nothing saved."""
    server = http.server.ThreadingHTTPServer(("127.0.0.1", 0), functools.partial(QuietHandler, directory=site))
    threading.Thread(target=server.serve_forever, daemon=True).start()
    program = os.environ.get("CHROME_PATH") or shutil.which("chromium") or "google-chrome"
    flags = ["--headless", "--remote-debugging-pipe", "--mute-audio", "--disable-lcd-text"]
    if os.environ.get("STET_NO_BROWSER_SANDBOX"):
        flags.append("--no-sandbox")

    with tempfile.TemporaryDirectory(ignore_cleanup_errors=True) as profile:
        # Chromium takes its commands on descriptor 3, and answers on 4.
        browser = subprocess.Popen(
            ["sh", "-c", 'exec "$@" 3<&0 4>&1 </dev/null >/dev/null 2>&1', "sh", program, f"--user-data-dir={profile}", *flags],
            stdin=subprocess.PIPE,
            stdout=subprocess.PIPE,
        )
        try:
            yield Tab(browser, f"http://127.0.0.1:{server.server_port}")
        finally:
            browser.terminate()
            browser.wait()
            server.shutdown()


class Tab:
    def __init__(self, browser, origin):
        self.browser, self.origin = browser, origin
        self.calls, self.unread, self.session = 0, b"", {}
        target = self.call("Target.createTarget", url="about:blank")
        self.session = self.call("Target.attachToTarget", flatten=True, **target)
        self.resize(1280, 800)

    def call(self, method, **params):
        self.calls += 1
        command = {"id": self.calls, "method": method, "params": params, **self.session}
        self.browser.stdin.write(json.dumps(command).encode() + b"\0")
        self.browser.stdin.flush()
        while True:
            while b"\0" not in self.unread:
                more = self.browser.stdout.read1(1 << 20)
                assert more, "Chromium has stopped"
                self.unread += more
            text, self.unread = self.unread.split(b"\0", 1)
            reply = json.loads(text)
            if reply.get("id") == self.calls:
                assert "error" not in reply, reply
                return reply["result"]

    def run(self, script):
        """Gives the value of some JavaScript, in which `$` and `$$` find elements."""
        reply = self.call("Runtime.evaluate", expression=script, awaitPromise=True, returnByValue=True, includeCommandLineAPI=True)
        assert "exceptionDetails" not in reply, (script[:200], reply["result"])
        return reply["result"].get("value")

    def wait_for(self, selector):
        deadline = time.monotonic() + 60
        while not self.run(f"!!$({selector!r})"):
            assert time.monotonic() < deadline, f"{selector} never came"
            time.sleep(0.05)

    def visit(self, address):
        self.call("Page.navigate", url=self.origin + address)
        self.wait_for(".tried p:not(:empty)")

    def resize(self, width, height):
        self.call("Emulation.setDeviceMetricsOverride", width=width, height=height, deviceScaleFactor=SCALE, mobile=False)

    def set_theme(self, scheme, is_forced):
        features = {"prefers-color-scheme": scheme, "forced-colors": "active" if is_forced else "none"}
        self.call("Emulation.setEmulatedMedia", features=[{"name": name, "value": value} for name, value in features.items()])

    def click(self, selector):
        self.run(f"$({selector!r}).click()")

    def settle(self):
        """Waits until nothing is half way through a fade."""
        self.run("""(async () => {
          do await new Promise(done => requestAnimationFrame(() => requestAnimationFrame(done)))
          while (document.getAnimations().some(it => it.playState == "running"))
        })()""")

    def screenshot(self):
        """Gives the window as a PNG, in base64."""
        self.settle()
        return self.call("Page.captureScreenshot", optimizeForSpeed=True)["data"]

    def take_picture(self):
        """Keeps the window's pixels as they are now, for `colors_in`."""
        self.run(f"""(async () => {{
          const png = Uint8Array.from(atob("{self.screenshot()}"), letter => letter.charCodeAt(0))
          const image = await createImageBitmap(new Blob([png]))
          window.picture = new OffscreenCanvas(image.width, image.height).getContext("2d", {{ willReadFrequently: true }})
          picture.drawImage(image, 0, 0)
        }})()""")

    def colors_in(self, x, y, width, height):
        """Gives each color in that part of the picture, with the commonest first."""
        box = [max(round(length * SCALE), 1) for length in (x, y, width, height)]
        data = base64.b64decode(self.run(f"btoa(picture.getImageData(...{box}).data.reduce((all, byte) => all + String.fromCharCode(byte), ''))"))
        return [color for color, _ in collections.Counter(zip(data[0::4], data[1::4], data[2::4])).most_common()]
