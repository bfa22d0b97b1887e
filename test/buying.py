#!/usr/bin/env -S python3 -B
"""Finds boards for large cockpits in Chromium. A page test can't time this, since its workers aren't real."""
import os
import random
import tempfile
import time

from chromium import Browser, expect, serve, within_a_second
from cockpits import unwired

missing = []
URL = serve(os.environ["SITE"], is_missing=lambda path: any(part in path for part in missing))
KINDS = ["toggle", "button", "three_way", "selector", "encoder", "push_encoder", "dial", "lamp", "dimmed_lamp"]
IS_OPEN = "document.querySelector('dialog[open]') != null"
IS_SEARCHING = "document.querySelector('dialog .spinner') != null"
HAS_ORDERS = "document.querySelector('dialog .options') != null"
STORED = "JSON.stringify(Object.entries(localStorage).filter(([key]) => key.includes('cockpit')))"
USE = "Add the boards and use this plan: Leave the rest in place"


def named(kinds):
    return [(f"C{at}", kind) for at, kind in enumerate(kinds)]


def scattered(panel_count, kinds, positions=range(2, 25), milliamps=range(1, 160)):
    """450 random controls, and no boards."""
    rng, panels = random.Random(1), [[] for _ in range(panel_count)]
    for at in range(450):
        panels[at % panel_count].append((f"C{at}", rng.choice(kinds), rng.choice(positions), rng.choice(milliamps)))
    return unwired(panels, [])


def stop_searching(browser, name, close, after=0):
    before = browser.run(STORED)
    browser.click("Find boards to buy")
    browser.wait_for(IS_SEARCHING)
    time.sleep(after)
    within_a_second(name, lambda: (close(), browser.wait_for(f"!({IS_OPEN})")))
    time.sleep(1)
    expect(browser.run(STORED) == before, True, f"Nothing was saved after {name}")


def twenty_panels_get_their_order_and_it_follows_another_tab(browser):
    panel = ["toggle"] * 16 + ["encoder"] + ["lamp"] * 4
    browser.store_as_earlier_page(unwired([named(panel + ["dimmed_lamp"])] * 10 + [named(panel)] * 10, []))
    browser.visit("/boards")
    stop_searching(browser, "Escape", browser.press_escape)
    browser.click("Find boards to buy")
    browser.wait_for(HAS_ORDERS, seconds=60)
    expect("|".join(browser.texts("dialog td")), "Wren 24|20|15|300|Firefly 64|5|30|150|Total|25||450", "The order")
    expect(browser.texts("dialog dd")[0], "430 → 0", "The controls without pins")
    browser.run(f"""window.hasSearched = false
    new MutationObserver(() => hasSearched ||= {IS_SEARCHING}).observe(document.body, {{childList: true, subtree: true}})""")

    first = browser.session
    browser.open_tab()
    browser.visit("/boards")
    browser.click("Edit design Wren 24")
    browser.wait_for("document.activeElement.value == '15'")
    browser.run("document.activeElement.select()")
    browser.call("Input.insertText", text="16")
    browser.click("Save")
    browser.switch_to(first)
    browser.wait_for(f"hasSearched && {HAS_ORDERS}", seconds=60)
    expect("|".join(browser.texts("dialog td")), "Wren 24|20|16|320|Firefly 64|5|30|150|Total|25||470", "The new order")
    browser.click(USE)
    browser.wait_for(f"!({IS_OPEN})")
    names = [f"Wren 24 #{at}" for at in range(1, 21)] + [f"Firefly 64 #{at}" for at in range(1, 6)]
    expect(browser.texts(".board h2"), names, "The boards")


def a_long_search_can_be_left(browser):
    browser.store_as_earlier_page(scattered(200, ["lamp", "selector"]))
    browser.visit("/boards")
    stop_searching(browser, "Escape", browser.press_escape, after=0.5)
    stop_searching(browser, "Close", lambda: browser.click("Close"), after=0.5)


def any_shape_takes_under_a_minute_and_never_holds_up_the_page(browser):
    for shape, text in [
        ("every kind", scattered(25, KINDS)),
        ("a panel for each control", scattered(450, KINDS)),
        ("one panel of large selectors", scattered(1, ["selector"], positions=[24])),
        ("a board for each lamp", scattered(1, ["lamp"], milliamps=[900])),
    ]:
        browser.store_as_earlier_page(text)
        browser.visit("/boards")
        browser.run("""window.longest = 0; let last = performance.now()
        setInterval(() => { longest = Math.max(longest, performance.now() - last); last = performance.now() }, 10)""")
        browser.click("Find boards to buy")
        browser.wait_for(HAS_ORDERS, seconds=60)
        time.sleep(0.1)
        longest = browser.run("longest")
        expect(longest < 1000, True, f"With {shape}, the page was held up for {longest:.0f} ms. Under a second")
        expect(browser.texts("dialog dd")[0], "450 → 0", f"With {shape}, the controls without pins")


def it_searches_without_a_network_once_it_has_loaded(browser):
    browser.call("Network.enable")
    browser.call("Network.setCacheDisabled", cacheDisabled=True)
    browser.store_as_earlier_page(unwired([named(["toggle"])], []))
    missing[:] = ["worker"]
    browser.visit("/boards")
    browser.click("Find boards to buy")
    browser.wait_for("document.querySelector('dialog .alert')?.textContent.includes('be loaded')")
    missing.clear()

    browser.visit("/boards")
    time.sleep(2)
    missing[:] = ["/"]
    browser.click("Find boards to buy")
    browser.wait_for(HAS_ORDERS)
    missing.clear()


for check in [
    twenty_panels_get_their_order_and_it_follows_another_tab,
    a_long_search_can_be_left,
    any_shape_takes_under_a_minute_and_never_holds_up_the_page,
    it_searches_without_a_network_once_it_has_loaded,
]:
    with tempfile.TemporaryDirectory(ignore_cleanup_errors=True) as folder:
        with Browser(folder, URL) as opened:
            check(opened)
