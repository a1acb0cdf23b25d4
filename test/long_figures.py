#!/usr/bin/env python3
"""Long figures stay whole in a narrow window. A page test can't see where a line breaks."""
import re
import tempfile

from chromium import Browser, serve_site

# The text of each match, with a newline wherever it goes on to another line.
LINES = """(selector => [...document.querySelectorAll(selector)].map(element => {
  const nodes = document.createTreeWalker(element, NodeFilter.SHOW_TEXT), range = new Range()
  let text = '', last
  while (nodes.nextNode()) {
    for (const [at, character] of nodes.currentNode.data.split('').entries()) {
      range.setStart(nodes.currentNode, at)
      range.setEnd(nodes.currentNode, at + 1)
      const box = range.getBoundingClientRect()
      if (box.width && last && box.top + box.height / 2 > last.bottom) text += '\\n'
      if (box.width) last = box
      text += character
    }
  }
  return text
}).join('|'))"""


def texts(browser, selector):
    return browser.evaluate(f"{LINES}({selector!r})").split("|")


def resize(browser, width):
    browser.call("Emulation.setDeviceMetricsOverride", width=width, height=800, deviceScaleFactor=1, mobile=False)
    browser.next_frame()


def enter(browser, entries):
    for label, text in entries.items():
        browser.type(f'[aria-label="{label}"]', text)
    browser.next_frame()


with tempfile.TemporaryDirectory(ignore_cleanup_errors=True) as profile, Browser(profile) as browser:
    browser.open(serve_site())
    browser.expect("window.item?.value", "M6 washers")
    browser.evaluate("document.querySelectorAll('[role=tab]')[2].click()")
    browser.expect("window.item.value", "Ball bearings")

    enter(browser, {"Rough quantity": "9,999,999", "Unit value": "9,999.999"})
    for width in [390, 320]:
        resize(browser, width)
        worse = [text.split()[0] for text in texts(browser, ".outcome small")]
        assert worse == ["2,996,111,929.20", "7,646,306,905.80"], f"at {width}: {worse}"
        for text in texts(browser, ".working"):
            assert not re.search(r"\d\n\d", text), f"at {width}: {text!r}"
