#!/usr/bin/env python3
"""What was typed is still there after the browser is killed. A page test can't kill one."""
import tempfile
import time

from chromium import Browser, serve_site

address = serve_site()

with tempfile.TemporaryDirectory(ignore_cleanup_errors=True) as profile:
    with Browser(profile) as browser:
        browser.open(address)
        browser.expect("window.item?.value", "M6 washers")

        # Chromium puts a site's first save on disk within seconds, and holds later ones back.
        for name in ["Rivets", "Split pins"]:
            browser.type("#item", name)
            time.sleep(7)

    with Browser(profile) as browser:
        browser.open(address)
        browser.expect("window.item?.value", "Split pins")
