#!/usr/bin/env python3
"""What was typed is still there after the browser is killed. A page test can't kill one."""
import functools
import http.server
import json
import os
import signal
import subprocess
import tempfile
import threading
import time


class Browser:
    """Chromium with the page open, driven through its debugging pipe, and killed at the end."""

    def __init__(self, profile):
        program = os.environ.get("CHROME_PATH") or os.environ.get("CHROME") or "chromium"
        flags = ["--headless", "--remote-debugging-pipe", f"--user-data-dir={profile}"]
        if os.geteuid() == 0:
            flags.append("--no-sandbox")  # Chromium won't start as root without it.

        # It reads commands from file descriptor 3, and answers on 4.
        self.process = subprocess.Popen(
            ["sh", "-c", 'exec "$@" 3<&0 4>&1 </dev/null >/dev/null 2>&1', "sh", program, *flags],
            stdin=subprocess.PIPE,
            stdout=subprocess.PIPE,
            start_new_session=True,
        )
        self.session = {}

    def __enter__(self):
        return self

    def __exit__(self, *_):
        os.killpg(self.process.pid, signal.SIGKILL)
        self.process.wait()

    def call(self, method, **params):
        command = {"id": 1, "method": method, "params": params, **self.session}
        self.process.stdin.write(json.dumps(command).encode() + b"\0")
        self.process.stdin.flush()
        while True:
            text = b""
            while (byte := self.process.stdout.read(1)) != b"\0":
                assert byte, "Chromium has stopped"
                text += byte
            if "id" in (reply := json.loads(text)):
                return reply.get("result", {})

    def open(self, address):
        tab = self.call("Target.createTarget", url=address)
        self.session = self.call("Target.attachToTarget", flatten=True, **tab)

    def expect_item(self, expected):
        for _ in range(150):
            reply = self.call("Runtime.evaluate", expression="window.item?.value")
            if (found := reply.get("result", {}).get("value")) == expected:
                return
            time.sleep(0.2)
        raise AssertionError(f"the item is {found!r}, and should be {expected!r}")

    def type_item(self, name):
        self.call("Runtime.evaluate", expression="item.focus(); item.select()")
        self.call("Input.insertText", text=name)


files = functools.partial(http.server.SimpleHTTPRequestHandler, directory=os.environ["SITE"])
server = http.server.ThreadingHTTPServer(("127.0.0.1", 0), files)
threading.Thread(target=server.serve_forever, daemon=True).start()
address = f"http://127.0.0.1:{server.server_port}/"

with tempfile.TemporaryDirectory(ignore_cleanup_errors=True) as profile:
    with Browser(profile) as browser:
        browser.open(address)
        browser.expect_item("M6 washers")

        # Chromium puts a site's first save on disk within seconds, and holds later ones back.
        for name in ["Rivets", "Split pins"]:
            browser.type_item(name)
            time.sleep(7)

    with Browser(profile) as browser:
        browser.open(address)
        browser.expect_item("Split pins")
