"""Steps for both of the searches, Plan wiring and Find boards to buy. It isn't a test itself."""
import time

from chromium import expect, within_a_second

IS_SEARCHING = "document.querySelector('dialog .spinner') != null"
HAS_OFFERS = "document.querySelector('dialog .options') != null"


def search(browser, button, seconds=30):
    browser.click(button)
    browser.wait_for(HAS_OFFERS, seconds)


def leave_within_a_second(browser, how):
    """`how` is "Escape" or "Close"."""
    close = browser.press_escape if how == "Escape" else lambda: browser.click(how)
    within_a_second(how, lambda: (close(), browser.wait_until_closed()))


def search_without_holding_up_the_page(browser, button, seconds, shape):
    """From the press until the offers are drawn, whichever part of the work is the long one."""
    browser.run("""window.longest = 0; let last = performance.now()
    setInterval(() => { longest = Math.max(longest, performance.now() - last); last = performance.now() }, 10)""")
    search(browser, button, seconds)
    time.sleep(0.1)
    longest = browser.run("longest")
    expect(longest < 1000, True, f"With {shape}, the page was held up for {longest:.0f} ms. Under a second")


def search_without_a_network(browser, address, button):
    """It says so if the planner can't be loaded, tries again, and needs no network once it has been."""
    browser.call("Network.enable")
    browser.call("Network.setCacheDisabled", cacheDisabled=True)
    browser.site.missing = ["worker"]
    browser.visit(address)
    browser.click(button)
    browser.wait_for("document.querySelector('dialog .alert')?.textContent.includes('be loaded')")
    browser.site.missing = []
    browser.click("Close")
    search(browser, button)

    browser.visit(address)
    time.sleep(2)
    browser.site.missing = ["/"]
    search(browser, button)
    browser.site.missing = []
