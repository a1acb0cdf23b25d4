#!/usr/bin/env python3
"""The second half of a double click or tap does nothing to whatever has come under it.

Each control takes its turn under a lid, which the first half removes. A page test can't add one."""
import json
import time

from chromium import open_page

KINDS = "button, input, select, label > :first-child, [role=tab]"
CONTROLS = f"[...document.querySelectorAll({KINDS!r})].filter(it => it.checkVisibility())"

# All that a press could change: what's saved, what's shown, the focus and the selection.
STATE = f"""JSON.stringify([
  {{...localStorage}}, document.body.innerText, {CONTROLS}.map(it => it.value),
  {CONTROLS}.indexOf(document.activeElement), getSelection().toString(),
])"""

COVER = """(control => {
  control.scrollIntoView({block: 'center'})
  const box = control.getBoundingClientRect(), lid = document.createElement('button')
  lid.style = 'position: fixed; inset: 0; width: 100%; height: 100%; z-index: 99'
  lid.dataset.allowDoublePress = ''  // Stet's own guard would take the next turn for a double tap.
  lid.onclick = () => lid.remove()
  document.body.append(lid)
  return JSON.stringify([box.x + 12, box.y + box.height / 2, control.outerHTML])
})"""


class Hand:
    """Stamps each press with its own clock, so that a busy machine can't change the gaps."""

    def __init__(self, browser, is_finger):
        self.browser, self.is_finger, self.now = browser, is_finger, time.time()

    def press(self, x, y, after, count):
        self.now += after
        for is_down in [True, False]:
            self.now += 0.03
            if self.is_finger:
                kind, points = ("touchStart", [{"x": x, "y": y}]) if is_down else ("touchEnd", [])
                details = {"type": kind, "touchPoints": points}
            else:
                kind = "mousePressed" if is_down else "mouseReleased"
                details = {"type": kind, "x": x, "y": y, "button": "left", "clickCount": count}
            method = "Input.dispatchTouchEvent" if self.is_finger else "Input.dispatchMouseEvent"
            self.browser.call(method, timestamp=self.now, **details)
        self.browser.next_frame()

    def double_press(self, control):
        x, y, html = json.loads(self.browser.evaluate(f"{COVER}({control})"))
        self.browser.next_frame()
        self.press(x, y, after=1, count=1)
        self.browser.expect("document.querySelectorAll('body > button').length", 0)
        before = self.browser.evaluate(STATE)

        # A hand drifts a little, and may press a third time.
        for count in [2, 3]:
            self.press(x + count, y - 2, after=0.15, count=count)
            assert self.browser.evaluate(STATE) == before, f"press {count} acted on {html}"
        return x, y


for is_finger in [False, True]:
    with open_page() as browser:
        browser.call("Emulation.setTouchEmulationEnabled", enabled=is_finger)
        browser.resize(768, 1024)
        hand = Hand(browser, is_finger)

        # A tried value brings out two more buttons.
        browser.evaluate("document.querySelector('.range button').click()")
        browser.expect("document.querySelectorAll('.trial button').length", 2)
        total = browser.evaluate(f"{CONTROLS}.length")
        assert total > 50
        for at in range(total):
            hand.double_press(f"{CONTROLS}[{at}]")

        # A separate press in the same place works as usual. A finger has only time to tell it by.
        pause = 0.6 if is_finger else 0
        for control, shown, expected in [
            ("document.querySelector('.weight input')", "document.querySelector('.weight b').textContent", "0"),
            ("document.querySelectorAll('[role=tab]')[1]", "window.item.value", "Flange nuts"),
        ]:
            x, y = hand.double_press(control)
            time.sleep(pause)
            hand.press(x, y, after=pause, count=1)
            browser.expect(shown, expected)
