#!/usr/bin/env -S python3 -B
"""Plans large cockpits in Chromium. A page test can't time this, since its workers aren't real."""
import hashlib
import time

from chromium import expect, run_in_browser, within_a_second
from cockpits import unwired
from searches import leave_within_a_second, search, search_without_a_network, search_without_holding_up_the_page

KINDS = ["toggle", "lamp", "button", "three_way", "toggle", "encoder", "lamp", "selector", "dial", "button"]
OVERFULL = unwired(
    [[(f"C{at}", KINDS[(panel + at) % len(KINDS)]) for at in range(20)] for panel in range(35)],
    [60 + 7 * at for at in range(20)],
)


def planning_can_be_left_and_gives_the_same_plans(browser):
    browser.store_as_earlier_page(OVERFULL)
    browser.visit("/")
    before = browser.all_stored()
    for how in ["Escape", "Close"]:
        browser.click("Plan wiring")
        time.sleep(0.5)
        leave_within_a_second(browser, how)

    within_a_second("Opening Labels", lambda: (
        browser.click("Labels"), browser.wait_for("document.querySelector('h1')?.textContent == 'Wire labels'")))
    expect(browser.all_stored() == before, True, "Nothing was saved")

    # These are what the page offered before it planned in a worker.
    search(browser, "Plan wiring", seconds=240)
    expect(browser.texts("dialog :is(h3, hgroup p, dd, .left-out strong)"), [
        "Leave the rest in place", "Adds 934 connections and moves none.",
        "700 → 86", "0 → 20", "0 → 86", "0 → 549",
        "C13 (P29), C18 (P29), C2 (P30), C7 (P30) and 22 more",
        "C5 (P21), C8 (P21), C15 (P21), C18 (P21) and 56 more",
    ], "The plans")
    browser.click("Use this plan: Leave the rest in place")
    expect(hashlib.sha256(browser.saved_text().encode()).hexdigest()[:16], "82071dbe696a4149", "The plan's digest")


def the_page_is_never_held_up(browser):
    for shape, text in [
        ("many boards to spare", unwired([[(f"C{at}", kind) for at, kind in enumerate(KINDS * 2)]] * 35, [900] * 40)),
        ("many reasons to find", unwired([[(f"C{at}", "dimmed_lamp") for at in range(40)]] * 35, [160] * 20)),
    ]:
        browser.store_as_earlier_page(text)
        browser.visit("/labels")
        search_without_holding_up_the_page(browser, "Plan wiring", 240, shape)


def it_plans_without_a_network_once_it_has_loaded(browser):
    search_without_a_network(browser, "/labels", "Plan wiring")


run_in_browser(
    planning_can_be_left_and_gives_the_same_plans,
    the_page_is_never_held_up,
    it_plans_without_a_network_once_it_has_loaded,
)
