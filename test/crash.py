#!/usr/bin/env -S python3 -B
"""Kills Chromium soon after a change, and looks at what the page shows when it's opened again."""
import os
import tempfile
import time

from chromium import Browser, expect, serve
from cockpits import unwired

URL = serve(os.environ["SITE"])
BAT_AND_FIRE = unwired([[("BAT", "toggle"), ("FIRE", "lamp")]], [160])
PLAN = ["Plan wiring", "Use this plan: Leave the rest in place"]


def start_with(profile, text):
    with Browser(profile, URL) as browser:
        browser.store_as_earlier_page(text)
        browser.quit()


def marks_outlast_a_crash(profile):
    start_with(profile, BAT_AND_FIRE)
    with Browser(profile, URL) as browser:
        browser.visit("/panels")
        for label in PLAN + ["Mark all soldered", "Connections"]:
            browser.click(label)
        browser.wait_for("document.querySelector('.connections .pin-name') != null")
        pins = browser.texts(".connections .pin-name")
        time.sleep(2)

    with Browser(profile, URL) as browser:
        browser.visit("/connections")
        time.sleep(1)
        expect(browser.texts(".connections .badge"), ["Soldered"] * 2, "The marks")
        expect(browser.texts(".connections .pin-name"), pins, "The pins")


for check in [marks_outlast_a_crash]:
    with tempfile.TemporaryDirectory(ignore_cleanup_errors=True) as folder:
        check(folder)
