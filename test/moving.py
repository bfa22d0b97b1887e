#!/usr/bin/env -S python3 -B
"""Moves half of a large cockpit that's been planned, in Chromium, and times that."""
import json

from chromium import expect, run_in_browser, within_a_second
from cockpits import unwired
from searches import search

KINDS = ["toggle", "lamp", "button", "three_way", "toggle", "encoder", "lamp", "selector", "dial", "button"]
HALVES = unwired([[(f"{stem}{at}", kind) for at, kind in enumerate(KINDS * 35)] for stem in "AB"], [900] * 20)


def pins(cockpit):
    return {
        (made["lead"]["control"], made["lead"]["index"]): (made["board"], made["route"])
        for made in cockpit["connections"]
    }


def half_of_a_large_cockpit_moves_within_a_second(browser):
    browser.store_as_earlier_page(HALVES)
    browser.visit("/panels")
    search(browser, "Plan wiring", seconds=240)
    browser.click("Use this plan: Leave the rest in place")
    before = json.loads(browser.saved_text())
    expect(len(before["connections"]), 1050, "The connections")

    browser.click("More for this panel")
    browser.wait_for("""(() => {
        const found = [...document.querySelectorAll('[role=menuitem]')].find(it => it.textContent == 'Move controls')
        found?.click()
        return found != null
    })()""")
    browser.click("Select all rows shown")
    within_a_second("Moving 350 controls", lambda: (browser.click("Move"), browser.wait_until_closed()))

    after = json.loads(browser.saved_text())
    first, second = (panel["controls"] for panel in before["parts"]["panels"])
    expect([panel["controls"] for panel in after["parts"]["panels"]] == [[], second + first], True, "All moved")
    expect(pins(after) == pins(before), True, "All kept their pins")


run_in_browser(half_of_a_large_cockpit_moves_within_a_second)
