#!/usr/bin/env -S python3 -B
"""Plans large cockpits in Chromium. A page test can't time this, since its workers aren't real."""
import hashlib
import os
import tempfile
import time

from chromium import Browser, expect, serve, within_a_second
from cockpits import unwired

missing = []
URL = serve(os.environ["SITE"], is_missing=lambda path: any(part in path for part in missing))
KINDS = ["toggle", "lamp", "button", "three_way", "toggle", "encoder", "lamp", "selector", "dial", "button"]
OVERFULL = unwired(
    [[(f"C{at}", KINDS[(panel + at) % len(KINDS)]) for at in range(20)] for panel in range(35)],
    [60 + 7 * at for at in range(20)],
)
IS_OPEN = "document.querySelector('dialog[open]') != null"
HAS_PLANS = "document.querySelector('dialog .options') != null"
STORED = "JSON.stringify(Object.entries(localStorage).filter(([key]) => key.includes('cockpit')))"


def planning_can_be_left_and_gives_the_same_plans(browser):
    browser.store_as_earlier_page(OVERFULL)
    browser.visit("/")
    before = browser.run(STORED)
    for name, close in [("Escape", browser.press_escape), ("Close", lambda: browser.click("Close"))]:
        browser.click("Plan wiring")
        time.sleep(0.5)
        within_a_second(name, lambda: (close(), browser.wait_for(f"!({IS_OPEN})")))

    within_a_second("Opening Labels", lambda: (
        browser.click("Labels"), browser.wait_for("document.querySelector('h1')?.textContent == 'Wire labels'")))
    expect(browser.run(STORED) == before, True, "Nothing was saved")

    # These are what the page offered before it planned in a worker.
    browser.click("Plan wiring")
    browser.wait_for(HAS_PLANS, seconds=240)
    expect(browser.texts("dialog :is(h3, hgroup p, dd, .left-out strong)"), [
        "Leave the rest in place", "Adds 934 connections and moves none.",
        "700 → 86", "0 → 20", "0 → 86", "0 → 549",
        "C13 (P29), C18 (P29), C2 (P30), C7 (P30) and 22 more",
        "C5 (P21), C8 (P21), C15 (P21), C18 (P21) and 56 more",
    ], "The plans")
    browser.click("Use this plan: Leave the rest in place")
    saved = browser.run("Object.entries(localStorage).find(([key]) => key.endsWith('cockpit'))[1]")
    expect(hashlib.sha256(saved.encode()).hexdigest()[:16], "82071dbe696a4149", "The plan's digest")


def the_page_is_never_held_up(browser):
    """From the press until the plans are drawn, whichever part of the work is the long one."""
    for shape, text in [
        ("many boards to spare", unwired([[(f"C{at}", kind) for at, kind in enumerate(KINDS * 2)]] * 35, [900] * 40)),
        ("many reasons to find", unwired([[(f"C{at}", "dimmed_lamp") for at in range(40)]] * 35, [160] * 20)),
    ]:
        browser.store_as_earlier_page(text)
        browser.visit("/labels")
        browser.run("""window.longest = 0; let last = performance.now()
        setInterval(() => { longest = Math.max(longest, performance.now() - last); last = performance.now() }, 10)""")
        browser.click("Plan wiring")
        browser.wait_for(HAS_PLANS, seconds=240)
        time.sleep(0.1)
        longest = browser.run("longest")
        expect(longest < 1000, True, f"With {shape}, the page was held up for {longest:.0f} ms. Under a second")


def it_plans_without_a_network_once_it_has_loaded(browser):
    browser.call("Network.enable")
    browser.call("Network.setCacheDisabled", cacheDisabled=True)
    missing[:] = ["worker"]
    browser.visit("/labels")
    browser.click("Plan wiring")
    browser.wait_for("document.querySelector('dialog .alert')?.textContent.includes('be loaded')")
    missing.clear()
    browser.click("Close")
    browser.click("Plan wiring")
    browser.wait_for(HAS_PLANS)

    browser.visit("/labels")
    time.sleep(2)
    missing[:] = ["/"]
    browser.click("Plan wiring")
    browser.wait_for(HAS_PLANS)
    missing.clear()


for check in [
    planning_can_be_left_and_gives_the_same_plans,
    the_page_is_never_held_up,
    it_plans_without_a_network_once_it_has_loaded,
]:
    with tempfile.TemporaryDirectory(ignore_cleanup_errors=True) as folder:
        with Browser(folder, URL) as opened:
            check(opened)
