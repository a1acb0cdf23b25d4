#!/usr/bin/env python3
"""Plans 500 bins for 200 hours in the built page, and prints while a plan is still on its way.

The times are only reported, since they depend on the machine."""
import time

from chromium import open_page

HOURS = "[aria-label='Hours available']"
IS_OUTDATED = "!!document.querySelector('.outdated')"
TOTALS = "[...document.querySelectorAll('.total')].map(it => it.textContent).join(' ')"

# These are dear and all sealed, so every method is worth trying and most of the time is spare.
STOCK = "\n".join(
    f"A-{at}\tPart {at}\t{20_000 - at * 7919 % 15_000}\t{5 + at % 97}\t500\t100" for at in range(500)
)


def minutes_in(totals):
    return float(totals.split()[0].replace(",", ""))


with open_page() as browser:
    browser.click("Paste a stock list")
    browser.type("textarea", STOCK)
    browser.click("Replace all bins")
    browser.expect("document.querySelectorAll('.crew .item').length", 500)

    for selector, text in [
        ("[aria-label='Time to count a piece']", "0.2"),
        (HOURS, "200"),
        ("[aria-label='Rough quantity']", "19000"),
        ("#item", "Rivets"),
        (".boxes input", "Z-1"),
        ("[aria-label='Time to weigh a load']", "30"),
    ]:
        start = time.monotonic()
        browser.type(selector, text)
        browser.next_frame()
        drawn = time.monotonic() - start
        browser.expect(IS_OUTDATED, False)
        browser.next_frame()
        print(f"{selector}: drawn in {drawn:.2f} s, planned in {time.monotonic() - start:.2f} s")

    assert 11_990 < minutes_in(browser.evaluate(TOTALS)) <= 12_000

    # Nothing else runs between the printing and this event, so it sees what went on the paper.
    browser.evaluate(f"onafterprint = () => window.printed = {IS_OUTDATED} ? 'nothing' : {TOTALS}")
    browser.type(HOURS, "190")
    assert "stream" in browser.call("Page.printToPDF", transferMode="ReturnAsStream")
    assert 11_390 < minutes_in(browser.evaluate("printed")) <= 11_400
