"""Drives the built page in Chromium, for the browser's settings that a page test can't change."""
import contextlib
import functools
import http.server
import json
import os
import shutil
import subprocess
import tempfile
import threading
import time

# The font sizes, in pixels, at which the scripts try the page. The usual one is 16.
FONTS = [12, 16, 20, 24, 32]


class Files(http.server.SimpleHTTPRequestHandler):
    def log_message(self, *_):
        pass


class Tab:
    """Speaks the DevTools protocol, in which each message is JSON and then a zero byte."""

    def __init__(self, browser, origin):
        self.browser, self.origin = browser, origin
        self.unread, self.last_id, self.session = b"", 0, {}
        target = self.call("Target.createTarget", url="about:blank")
        self.session = self.call("Target.attachToTarget", flatten=True, **target)

    def call(self, method, **params):
        self.last_id += 1
        request = {"id": self.last_id, "method": method, "params": params, **self.session}
        self.browser.stdin.write(json.dumps(request).encode() + b"\0")
        self.browser.stdin.flush()
        while True:
            while b"\0" not in self.unread:
                more = self.browser.stdout.read1()
                assert more, "Chromium has ended"
                self.unread += more
            message, self.unread = self.unread.split(b"\0", 1)
            reply = json.loads(message)
            if reply.get("id") == self.last_id:
                assert "result" in reply, f"{method}: {reply}"
                return reply["result"]

    def run(self, script):
        reply = self.call(
            "Runtime.evaluate", expression=script, awaitPromise=True, returnByValue=True
        )
        assert "exceptionDetails" not in reply, f"{script}: {reply}"
        return reply["result"].get("value")

    def wait_until(self, condition):
        deadline = time.monotonic() + 90
        while not self.run(f"Boolean({condition})"):
            assert time.monotonic() < deadline, f"never came true: {condition}"
            time.sleep(0.05)

    def draw(self):
        self.run("new Promise(done => requestAnimationFrame(() => requestAnimationFrame(done)))")

    def settle(self):
        """Waits for the search, the posts and every other animation to end."""
        self.draw()
        self.wait_until("!document.querySelector('.searching')")
        self.draw()
        self.wait_until("!document.querySelector('.walking') && !document.getAnimations().length")

    def visit(self, address):
        self.run("window.isOldPage = true")
        self.call("Page.navigate", url=self.origin + address)
        self.wait_until("!window.isOldPage && document.querySelector('.pasture')")

    def resize(self, width, height):
        size = {"width": width, "height": height}
        self.call("Emulation.setDeviceMetricsOverride", deviceScaleFactor=1, mobile=False, **size)

    def each(self, selector, expression):
        """The expression's value for each element that matches, which it calls `it`."""
        return self.run(f"[...document.querySelectorAll({selector!r})].map(it => {expression})")

    def press(self, button):
        name = "(it.ariaLabel ?? it.textContent)"
        self.each("button", f"{name}.startsWith({button!r}) && it.click()")

    def boxes(self, selector):
        return self.each(selector, "it.getBoundingClientRect().toJSON()")


@contextlib.contextmanager
def open_tab():
    programs = [os.environ.get("CHROME_PATH"), os.environ.get("CHROME"), "chromium", "google-chrome"]
    program = next(filter(None, (shutil.which(name) for name in programs if name)))
    files = functools.partial(Files, directory=os.environ["SITE"])
    server = http.server.ThreadingHTTPServer(("127.0.0.1", 0), files)
    threading.Thread(target=server.serve_forever, daemon=True).start()
    with tempfile.TemporaryDirectory(ignore_cleanup_errors=True) as profile:
        # Chromium wants its pipes as files 3 and 4. Its sandbox won't start for root.
        command = ["sh", "-c", 'exec "$@" 3<&0 4>&1 >/dev/null 2>&1', "sh", program, "--headless"]
        command += ["--remote-debugging-pipe", f"--user-data-dir={profile}"]
        command += ["--no-sandbox"] if os.geteuid() == 0 else []
        with subprocess.Popen(command, stdin=subprocess.PIPE, stdout=subprocess.PIPE) as browser:
            try:
                yield Tab(browser, f"http://127.0.0.1:{server.server_port}")
            finally:
                browser.terminate()
