#!/usr/bin/env -S python3 -B
"""Moves half of a large cockpit that's been planned, in Chromium, and times that."""
import json
import os
import tempfile

from chromium import Browser, expect, serve, within_a_second
from cockpits import unwired

KINDS = ["toggle", "lamp", "button", "three_way", "toggle", "encoder", "lamp", "selector", "dial", "button"]
HALVES = unwired([[(f"{stem}{at}", kind) for at, kind in enumerate(KINDS * 35)] for stem in "AB"], [900] * 20)


def saved(browser):
    return json.loads(browser.run("Object.entries(localStorage).find(([key]) => key.endsWith('cockpit'))[1]"))


def pins(cockpit):
    return {
        (made["lead"]["control"], made["lead"]["index"]): (made["board"], made["route"])
        for made in cockpit["connections"]
    }


with tempfile.TemporaryDirectory(ignore_cleanup_errors=True) as folder:
    with Browser(folder, serve(os.environ["SITE"])) as browser:
        browser.store_as_earlier_page(HALVES)
        browser.visit("/panels")
        browser.click("Plan wiring")
        browser.wait_for("document.querySelector('dialog .options') != null", seconds=240)
        browser.click("Use this plan: Leave the rest in place")
        before = saved(browser)
        expect(len(before["connections"]), 1050, "The connections")

        browser.click("More for this panel")
        browser.wait_for("""(() => {
            const found = [...document.querySelectorAll('[role=menuitem]')].find(it => it.textContent == 'Move controls')
            found?.click()
            return found != null
        })()""")
        browser.click("Select all rows shown")
        within_a_second("Moving 350 controls", lambda: (
            browser.click("Move"), browser.wait_for("document.querySelector('dialog[open]') == null")))

        after = saved(browser)
        first, second = (panel["controls"] for panel in before["parts"]["panels"])
        expect([panel["controls"] for panel in after["parts"]["panels"]] == [[], second + first], True, "All moved")
        expect(pins(after) == pins(before), True, "All kept their pins")
