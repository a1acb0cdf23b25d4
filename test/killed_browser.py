#!/usr/bin/env python3
"""What was typed is still there after the browser is killed. A page test can't kill one."""
import time

from chromium import new_profile, open_page

with new_profile() as profile:
    with open_page(profile) as browser:
        # Chromium puts a site's first save on disk within seconds, and holds later ones back.
        for name in ["Rivets", "Split pins"]:
            browser.type("#item", name)
            time.sleep(7)

    # This fails unless the page opens with the last name that was typed.
    with open_page(profile, item="Split pins"):
        pass
