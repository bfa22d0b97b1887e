#!/usr/bin/env -S python3 -B
"""Finds boards for large cockpits in Chromium. A page test can't time this, since its workers aren't real."""
import random
import time

from chromium import expect, run_in_browser
from cockpits import unwired
from searches import (
    HAS_OFFERS, IS_SEARCHING, leave_within_a_second, search, search_without_a_network,
    search_without_holding_up_the_page)

KINDS = ["toggle", "button", "three_way", "selector", "encoder", "push_encoder", "dial", "lamp", "dimmed_lamp"]
USE = "Add the boards and use this plan: Leave the rest in place"


def named(kinds):
    return [(f"C{at}", kind) for at, kind in enumerate(kinds)]


def scattered(panel_count, kinds, positions=range(2, 25), milliamps=range(1, 160)):
    """450 random controls, and no boards."""
    rng, panels = random.Random(1), [[] for _ in range(panel_count)]
    for at in range(450):
        panels[at % panel_count].append((f"C{at}", rng.choice(kinds), rng.choice(positions), rng.choice(milliamps)))
    return unwired(panels, [])


def stop_searching(browser, how, after=0):
    before = browser.all_stored()
    browser.click("Find boards to buy")
    browser.wait_for(IS_SEARCHING)
    time.sleep(after)
    leave_within_a_second(browser, how)
    time.sleep(1)
    expect(browser.all_stored() == before, True, f"Nothing was saved after {how}")


def twenty_panels_get_their_order_and_it_follows_another_tab(browser):
    panel = ["toggle"] * 16 + ["encoder"] + ["lamp"] * 4
    browser.store_as_earlier_page(unwired([named(panel + ["dimmed_lamp"])] * 10 + [named(panel)] * 10, []))
    browser.visit("/boards")
    stop_searching(browser, "Escape")
    search(browser, "Find boards to buy", seconds=60)
    expect("|".join(browser.texts("dialog td")), "Wren 24|20|15|300|Firefly 64|5|30|150|Total|25||450", "The order")
    expect(browser.texts("dialog dd")[0], "430 → 0", "The controls without pins")
    browser.run(f"""window.hasSearched = false
    new MutationObserver(() => hasSearched ||= {IS_SEARCHING}).observe(document.body, {{childList: true, subtree: true}})""")

    first = browser.session
    browser.open_tab()
    browser.visit("/boards")
    browser.click("Edit design Wren 24")
    browser.wait_for("document.activeElement.value == '15'")
    browser.run("document.activeElement.select()")
    browser.call("Input.insertText", text="16")
    browser.click("Save")
    browser.switch_to(first)
    browser.wait_for(f"hasSearched && {HAS_OFFERS}", seconds=60)
    expect("|".join(browser.texts("dialog td")), "Wren 24|20|16|320|Firefly 64|5|30|150|Total|25||470", "The new order")
    browser.click(USE)
    browser.wait_until_closed()
    names = [f"Wren 24 #{at}" for at in range(1, 21)] + [f"Firefly 64 #{at}" for at in range(1, 6)]
    expect(browser.texts(".board h2"), names, "The boards")


def a_long_search_can_be_left(browser):
    browser.store_as_earlier_page(scattered(200, ["lamp", "selector"]))
    browser.visit("/boards")
    stop_searching(browser, "Escape", after=0.5)
    stop_searching(browser, "Close", after=0.5)


def any_shape_takes_under_a_minute_and_never_holds_up_the_page(browser):
    for shape, text in [
        ("every kind", scattered(25, KINDS)),
        ("a panel for each control", scattered(450, KINDS)),
        ("one panel of large selectors", scattered(1, ["selector"], positions=[24])),
        ("a board for each lamp", scattered(1, ["lamp"], milliamps=[900])),
    ]:
        browser.store_as_earlier_page(text)
        browser.visit("/boards")
        search_without_holding_up_the_page(browser, "Find boards to buy", 60, shape)
        expect(browser.texts("dialog dd")[0], "450 → 0", f"With {shape}, the controls without pins")


def it_searches_without_a_network_once_it_has_loaded(browser):
    browser.store_as_earlier_page(unwired([named(["toggle"])], []))
    search_without_a_network(browser, "/boards", "Find boards to buy")


run_in_browser(
    twenty_panels_get_their_order_and_it_follows_another_tab,
    a_long_search_can_be_left,
    any_shape_takes_under_a_minute_and_never_holds_up_the_page,
    it_searches_without_a_network_once_it_has_loaded,
)
