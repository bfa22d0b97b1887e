#!/usr/bin/env -S python3 -B
"""Kills Chromium soon after a change, and looks at what the page shows when it's opened again."""
import json
import random
import time

from chromium import expect, run_with_launcher
from cockpits import unwired

BAT_AND_FIRE = unwired([[("BAT", "toggle"), ("FIRE", "lamp")]], [160])
PLAN = ["Plan wiring", "Use this plan: Leave the rest in place"]

# The panel's heading, and each of its controls with its progress.
PANEL = """[
    ...document.querySelectorAll('.screen-heading hgroup, .mounted'),
].map(it => it.ariaLabel ?? it.textContent).join(' | ')"""

# Records each different thing that the page draws, however briefly.
RECORD = f"""window.drawn = []
new MutationObserver(() => {{
    const now = {PANEL}
    if (now && now != drawn.at(-1)) drawn.push(now)
}}).observe(document, {{subtree: true, childList: true, characterData: true, attributes: true}})"""

# Keeps each of the named databases busy for the page's first second, as a slow disk would.
SLOW_DISK = """for (const name of NAMES) indexedDB.open(name).onsuccess = ({target: {result: db}}) => {
    const stores = [...db.objectStoreNames]
    const store = db.transaction(stores, 'readwrite').objectStore(stores[0])
    const spin = () => performance.now() < 1000 ? store.count().onsuccess = spin : db.close()
    spin()
}"""


def start_with(launch, text):
    with launch() as browser:
        browser.store_as_earlier_page(text)
        browser.quit()


def marks_outlast_a_crash(launch):
    start_with(launch, BAT_AND_FIRE)
    with launch() as browser:
        browser.visit("/panels")
        for label in PLAN + ["Mark all soldered", "Connections"]:
            browser.click(label)
        browser.wait_for("document.querySelector('.connections .pin-name') != null")
        pins = browser.texts(".connections .pin-name")
        time.sleep(2)

    with launch() as browser:
        browser.visit("/connections")
        time.sleep(1)
        expect(browser.texts(".connections .badge"), ["Soldered"] * 2, "The marks")
        expect(browser.texts(".connections .pin-name"), pins, "The pins")


def only_the_latest_is_ever_shown(launch):
    """Whatever the changes were, no earlier cockpit is drawn after a crash, even for a moment."""
    rng = random.Random(1)
    start_with(launch, unwired([[(f"S{at}", "toggle") for at in range(12)]], [160]))
    latest = None
    for session in range(6):
        with launch() as browser:
            browser.visit("/blank")
            names = browser.run("indexedDB.databases().then(all => all.map(it => it.name))")
            slow_disk = SLOW_DISK.replace("NAMES", json.dumps(names if session % 2 else []))
            browser.call("Page.addScriptToEvaluateOnNewDocument", source=f"{RECORD};{slow_disk}")
            browser.visit("/panels")
            time.sleep(1.5)
            if latest:
                expect(browser.run("drawn"), [latest], f"What was drawn after crash {session}")

            for label in PLAN if session == 0 else []:
                browser.click(label)
            for _ in range(rng.randint(1, 3)):
                change_something(browser, rng)
            latest = browser.run(PANEL)
            time.sleep(1)


def change_something(browser, rng):
    """Marks a control, unmarks it, removes it or undoes one of those."""
    control = rng.choice(browser.run(PANEL).split(" | ")[1:])
    name, progress = control.split(": ")
    box = f"{name} is soldered"
    other_way = [box, "Undo"] if progress == "Soldered" else ["Remove"]
    picking = [] if browser.texts(".inspector h2") == [name] else [control]
    for label in picking + rng.choice([[box], [box], other_way]):
        browser.click(label)


def a_full_browser_can_move_the_earlier_copy(launch):
    with launch() as browser:
        browser.store_as_earlier_page(BAT_AND_FIRE)

        # This leaves room for the change, but not for a second copy.
        browser.fill_storage(leaving=len(BAT_AND_FIRE) // 2)
        browser.visit("/panels")
        for label in PLAN + ["Mark all soldered"]:
            browser.click(label)
        browser.visit("/panels")
        expect(browser.run(PANEL).split(" | ")[1:], ["BAT: Soldered", "FIRE: Soldered"], "The marks")


def a_crash_neither_loses_an_unreadable_text_nor_undoes_a_discard(launch):
    start_with(launch, BAT_AND_FIRE[:-20])
    with launch() as browser:
        browser.visit("/panels")
        for label in ["More for this panel", "Mark all not soldered"]:
            browser.click(label)
        browser.visit("/blank")
        browser.run("""for (const key of Object.keys(localStorage)) {
            if (key.endsWith('/cockpit')) localStorage[key] = localStorage[key].slice(0, -20)
        }""")
        browser.visit("/panels")
        for label in ["More for this panel", "Mark all not soldered"]:
            browser.click(label)
        time.sleep(1)

    for left in [2, 1, 0]:
        # This visit lets the last crash's repairs reach the disk.
        with launch() as browser:
            browser.visit("/panels")
            expect(len(browser.texts(".unreadable")), left, "The texts on offer")
            browser.quit()
        if left > 0:
            with launch() as browser:
                browser.visit("/panels")
                browser.click("Discard it")
                browser.click("Discard")
                time.sleep(1)


run_with_launcher(
    marks_outlast_a_crash,
    only_the_latest_is_ever_shown,
    a_full_browser_can_move_the_earlier_copy,
    a_crash_neither_loses_an_unreadable_text_nor_undoes_a_discard,
)
