#!/usr/bin/env -S python3 -B
"""Fills a real Chromium's storage, where one tab's change can fit while another's doesn't."""
from chromium import expect, run_in_browser


def add_panel(browser, name):
    browser.click("Add panel")
    browser.wait_for("document.activeElement.matches('dialog input')")
    browser.call("Input.insertText", text=name)
    browser.click("Add")
    browser.wait_for(f"document.querySelector('h1').textContent == '{name}'")


def warns(browser, words):
    browser.wait_for(f"document.querySelector('.unsaved')?.textContent.includes('{words}')")


def a_full_tab_warns_and_never_writes_over_another(browser):
    browser.visit("/panels")
    first = browser.session
    add_panel(browser, "Yoke")
    browser.fill_storage()
    add_panel(browser, "Overhead")
    warns(browser, "Save a file to keep them")

    # A solder mark makes the saved text shorter.
    browser.open_tab()
    browser.visit("/panels")
    browser.run("[...document.querySelectorAll('.title')].find(it => it.textContent == 'Warnings').click()")
    browser.wait_for("document.querySelector('h1').textContent == 'Warnings'")
    browser.click("Mark all soldered")
    expect(browser.texts(".unsaved"), [], "The second tab's warnings")

    browser.switch_to(first)
    warns(browser, "Save a file and reload")
    browser.free_storage()
    add_panel(browser, "Pedestal")
    warns(browser, "Save a file and reload")

    browser.visit("/")
    expect(browser.texts(".totals .figure")[1], "55 of 181", "The soldered connections")
    expect(browser.texts(".unsaved"), [], "The warnings after a reload")


run_in_browser(a_full_tab_warns_and_never_writes_over_another)
