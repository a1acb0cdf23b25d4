"""What the scripts share: a real Chromium, and a server for the built site."""
import contextlib
import functools
import http.server
import json
import os
import signal
import subprocess
import tempfile
import threading
import time


class Browser:
    """Chromium with the page open, driven through its debugging pipe, and killed at the end."""

    def __init__(self, profile):
        program = os.environ.get("CHROME_PATH") or os.environ.get("CHROME") or "chromium"
        flags = ["--headless", "--remote-debugging-pipe", f"--user-data-dir={profile}"]
        if os.geteuid() == 0:
            flags.append("--no-sandbox")  # Chromium won't start as root without it.

        # It reads commands from file descriptor 3, and answers on 4.
        self.process = subprocess.Popen(
            ["sh", "-c", 'exec "$@" 3<&0 4>&1 </dev/null >/dev/null 2>&1', "sh", program, *flags],
            stdin=subprocess.PIPE,
            stdout=subprocess.PIPE,
            start_new_session=True,
        )
        self.session = {}

    def __enter__(self):
        return self

    def __exit__(self, *_):
        os.killpg(self.process.pid, signal.SIGKILL)
        self.process.wait()

    def call(self, method, **params):
        command = {"id": 1, "method": method, "params": params, **self.session}
        self.process.stdin.write(json.dumps(command).encode() + b"\0")
        self.process.stdin.flush()
        while True:
            text = b""
            while (byte := self.process.stdout.read(1)) != b"\0":
                assert byte, "Chromium has stopped"
                text += byte
            if "id" in (reply := json.loads(text)):
                return reply.get("result", {})

    def open(self, address):
        tab = self.call("Target.createTarget", url=address)
        self.session = self.call("Target.attachToTarget", flatten=True, **tab)

    def evaluate(self, expression):
        reply = self.call("Runtime.evaluate", expression=expression, awaitPromise=True)
        return reply.get("result", {}).get("value")

    def expect(self, expression, expected):
        deadline = time.monotonic() + 30
        while (found := self.evaluate(expression)) != expected:
            assert time.monotonic() < deadline, f"{expression} is {found!r}, and not {expected!r}"
            time.sleep(0.02)

    def next_frame(self):
        self.evaluate("new Promise(done => requestAnimationFrame(() => setTimeout(done)))")

    def type(self, selector, text):
        self.evaluate(f"field = document.querySelector({selector!r}); field.focus(); field.select()")
        self.call("Input.insertText", text=text)

    def click(self, label):
        buttons = "[...document.querySelectorAll('button')]"
        self.evaluate(f"{buttons}.find(it => it.textContent == {label!r}).click()")
        self.next_frame()

    def resize(self, width, height=800):
        self.call("Emulation.setDeviceMetricsOverride", width=width, height=height, deviceScaleFactor=1, mobile=False)
        self.next_frame()


@functools.cache
def site_address():
    """Serves the site just once, since what a browser saves belongs to one address."""
    files = functools.partial(http.server.SimpleHTTPRequestHandler, directory=os.environ["SITE"])
    server = http.server.ThreadingHTTPServer(("127.0.0.1", 0), files)
    threading.Thread(target=server.serve_forever, daemon=True).start()
    return f"http://127.0.0.1:{server.server_port}/"


def new_profile():
    return tempfile.TemporaryDirectory(ignore_cleanup_errors=True)


@contextlib.contextmanager
def open_page(profile=None, item="M6 washers"):
    """Starts a browser, with nothing saved unless it's given a profile, and waits for this item's sheet."""
    with new_profile() as fresh, Browser(profile or fresh) as browser:
        browser.open(site_address())
        browser.expect("window.item?.value", item)
        yield browser
