#!/usr/bin/env python3
"""Long figures stay whole in a narrow window. A page test can't see where a line breaks."""
import re

from chromium import open_page

# The text of each match, with a newline wherever it goes on to another line.
LINES = """(selector => [...document.querySelectorAll(selector)].map(element => {
  const nodes = document.createTreeWalker(element, NodeFilter.SHOW_TEXT), range = new Range()
  let text = '', last
  while (nodes.nextNode()) {
    for (const [at, character] of nodes.currentNode.data.split('').entries()) {
      range.setStart(nodes.currentNode, at)
      range.setEnd(nodes.currentNode, at + 1)
      const box = range.getBoundingClientRect()
      if (box.width && last && box.top + box.height / 2 > last.bottom) text += '\\n'
      if (box.width) last = box
      text += character
    }
  }
  return text
}).join('|'))"""

# The text of each cell that has a figure or a working outside it.
SPILLED = """[...document.querySelectorAll('.part, .score, .working, .outcome small, .total')].filter(it => {
  const range = new Range(), cell = it.closest('td, .box').getBoundingClientRect()
  range.selectNodeContents(it)
  return [...range.getClientRects()].some(box => box.left < cell.left || box.right > cell.right)
}).map(it => it.textContent).join('|')"""

PROSE = "main :is(small, p, .working, .part, .score, .total, .range, .steps)"

# These include the narrowest window for each layout.
WIDTHS = [320, 340, 360, 390, 430, 600, 801, 1025, 1366]

# The longest figures that there are, and then the longest with six decimals.
LARGEST = {
    "Rough quantity": "10,000,000", "Pack size": "1", "Still sealed": "100",
    "Time to count a piece": "3599.99", "Time to open and reseal a pack": "3599.99",
    "Error in a hand count": "99.99", "Error with that sample": "100", "Error in a pack's label": "100",
}
CLOSEST = {
    "Pack size": "5,000,000", "Time to count a piece": "60", "Time to open and reseal a pack": "0",
    "Error in a hand count": "0", "Time to set up the scale": "30", "Time to weigh a load": "0",
    "Size of a load": "10,000,000", "Size of the sample": "4,999,990", "Error with that sample": "0.01",
}


def texts(browser, selector):
    return browser.evaluate(f"{LINES}({selector!r})").split("|")


def enter(browser, entries):
    for label, text in entries.items():
        browser.type(f'[aria-label="{label}"]', text)
    browser.next_frame()


def set_weights(browser, weights):
    browser.evaluate(f"""document.querySelectorAll('.weight input').forEach((slider, at) => {{
      slider.value = {weights}[at]
      slider.dispatchEvent(new Event('input', {{bubbles: true}}))
    }})""")
    browser.next_frame()


def expect_whole_figures(browser):
    for media, width in [("screen", width) for width in WIDTHS] + [("print", 703)]:
        browser.call("Emulation.setEmulatedMedia", media=media)
        browser.resize(width)

        # No figure anywhere breaks, except that a working's may after a comma or its point.
        broken = re.findall(r"\S*[$\d]\n[,.]?\d\S*", " ".join(texts(browser, PROSE)))
        assert not broken, f"at {width}: {broken}"
        for text in texts(browser, ".part, .score, .outcome small, .total"):
            assert not re.search(r"[,.]\n\d", text), f"at {width}: {text!r}"
        assert not (spilled := browser.evaluate(SPILLED)), f"at {width}: {spilled}"
    browser.call("Emulation.setEmulatedMedia", media="screen")


with open_page() as browser:
    browser.evaluate("document.querySelectorAll('[role=tab]')[2].click()")
    browser.expect("window.item.value", "Ball bearings")

    enter(browser, {"Rough quantity": "9,999,999", "Unit value": "9,999.999"})
    for width in [390, 320]:
        browser.resize(width)
        worse = [text.split()[0] for text in texts(browser, ".outcome small")]
        assert worse == ["2,996,111,929.20", "7,646,306,905.80"], f"at {width}: {worse}"
        for text in texts(browser, ".working"):
            assert not re.search(r"\d\n\d", text), f"at {width}: {text!r}"

    expect_whole_figures(browser)
    enter(browser, LARGEST)
    set_weights(browser, [10, 10, 10])
    assert texts(browser, ".score")[0] == "1,011,999,866,677.00"
    expect_whole_figures(browser)

    enter(browser, CLOSEST)
    set_weights(browser, [1, 1, 0])
    assert texts(browser, ".score") == ["10,000,000.000000", "9,999,999.999999", "99,999,990,000.100000"]
    expect_whole_figures(browser)
