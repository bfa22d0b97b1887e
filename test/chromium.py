"""Drives the built page in a real Chromium, for what a page test can't show: a browser that's
killed, and how long the page is held up. It isn't a test itself."""
import fcntl
import functools
import http.server
import json
import os
import select
import shutil
import signal
import subprocess
import sys
import tempfile
import threading
import time


class Site:
    """Serves the built site on the loopback address until the script ends. A path that has any of
    the texts in `missing` isn't found."""

    def __init__(self):
        site, self.missing = self, []

        class Handler(http.server.SimpleHTTPRequestHandler):
            def __init__(self, *args):
                super().__init__(*args, directory=os.environ["SITE"])

            def do_GET(self):
                if any(part in self.path for part in site.missing):
                    return self.send_error(404)
                if self.path == "/blank":
                    self.send_response(200)
                    self.send_header("content-type", "text/html")
                    self.end_headers()
                    return
                if not self.path.startswith("/assets/"):
                    self.path = "/index.html"
                super().do_GET()

            def log_message(self, *_):
                pass

        server = http.server.ThreadingHTTPServer(("127.0.0.1", int(os.environ.get("PORT", 0))), Handler)
        server.handle_error = lambda *_: None  # A killed browser drops its connections.
        threading.Thread(target=server.serve_forever, daemon=True).start()
        self.url = f"http://127.0.0.1:{server.server_port}"


def run_with_launcher(*checks):
    """Gives each check a function that launches a browser, always on a profile of that check's own."""
    site = Site()
    for check in checks:
        with tempfile.TemporaryDirectory(ignore_cleanup_errors=True) as profile:
            check(lambda: Browser(profile, site))


def run_in_browser(*checks):
    """Gives each check a new browser."""

    def in_browser(check, launch):
        with launch() as browser:
            check(browser)

    run_with_launcher(*(functools.partial(in_browser, check) for check in checks))


def expect(actual, wanted, what):
    if actual != wanted:
        sys.exit(f"{what}: expected {wanted!r}, but got {actual!r}")


def within_a_second(what, steps):
    began = time.monotonic()
    steps()
    taken = time.monotonic() - began
    expect(taken < 1, True, f"{what} took {taken:.1f} s. Under a second")


class Browser:
    """One tab at a time, in a browser that keeps its storage in the folder `profile`."""

    def __init__(self, profile, site):
        program = os.environ.get("CHROME_PATH") or os.environ.get("CHROME") or shutil.which("chromium")
        if not program:
            sys.exit("Chromium wasn't found. Put it on PATH, or set CHROME_PATH.")
        self.site, self.unread, self.last_id, self.session = site, b"", 0, None
        (commands, self.commands), (self.replies, replies) = os.pipe(), os.pipe()

        # Chromium reads its commands from descriptor 3, and replies on 4.
        def connect():
            moved = [fcntl.fcntl(end, fcntl.F_DUPFD_CLOEXEC, 5) for end in (commands, replies)]
            os.dup2(moved[0], 3)
            os.dup2(moved[1], 4)

        flags = ["--headless", "--remote-debugging-pipe", "--no-first-run", "--window-size=1280,900"]
        flags += ["--disable-background-networking", f"--user-data-dir={profile}"]
        flags += ["--no-sandbox"] if os.geteuid() == 0 else []
        self.process = subprocess.Popen(
            [program, *flags], preexec_fn=connect, close_fds=False, start_new_session=True,
            stdout=subprocess.DEVNULL, stderr=subprocess.DEVNULL)
        os.close(commands)
        os.close(replies)
        self.open_tab()

    def open_tab(self):
        """Goes on in a new tab. To go back to this one, pass `switch_to` what `session` is now."""
        self.session = None
        tab = self.call("Target.createTarget", url="about:blank")["targetId"]
        self.session = self.call("Target.attachToTarget", targetId=tab, flatten=True)["sessionId"]
        self.call("Page.enable")

    def switch_to(self, session):
        self.session = session
        self.call("Page.bringToFront")

    def __enter__(self):
        return self

    def __exit__(self, *_):
        """Kills all of the browser's processes, with no chance to save anything."""
        try:
            os.killpg(self.process.pid, signal.SIGKILL)
        except ProcessLookupError:
            pass
        self.process.wait()
        os.close(self.commands)
        os.close(self.replies)

    def quit(self):
        """Closes the browser properly, so that its storage is on the disk."""
        self.session = None
        self.call("Browser.close")
        self.process.wait(60)

    def call(self, method, **params):
        self.last_id += 1
        message = {"id": self.last_id, "method": method, "params": params}
        if self.session:
            message["sessionId"] = self.session
        os.write(self.commands, json.dumps(message).encode() + b"\0")
        while True:
            while b"\0" not in self.unread:
                is_ready = select.select([self.replies], [], [], 180)[0]
                more = os.read(self.replies, 1 << 20) if is_ready else b""
                if not more:
                    sys.exit(f"Chromium didn't answer {method}")
                self.unread += more
            text, self.unread = self.unread.split(b"\0", 1)
            reply = json.loads(text)
            if reply.get("id") == self.last_id:
                if "error" in reply:
                    sys.exit(f"{method} failed: {reply['error']}")
                return reply["result"]

    def run(self, script):
        reply = self.call("Runtime.evaluate", expression=script, returnByValue=True, awaitPromise=True)
        if "exceptionDetails" in reply:
            sys.exit(f"{script[:200]} failed: {reply['exceptionDetails']}")
        return reply["result"].get("value")

    def wait_for(self, script, seconds=30):
        deadline = time.monotonic() + seconds
        while not (value := self.run(script)):
            if time.monotonic() > deadline:
                sys.exit(f"Waited in vain for {script}. The page shows: {self.texts('body')}")
            time.sleep(0.02)
        return value

    def visit(self, address):
        self.call("Page.navigate", url=self.site.url + address)
        self.wait_for("document.querySelector('main') != null || location.pathname == '/blank'")

    def store_as_earlier_page(self, text):
        """Saves a cockpit where the first version of the page kept it."""
        self.visit("/blank")
        self.run(f"localStorage.setItem('cockpit', {json.dumps(text)})")

    def saved_text(self):
        return self.run("Object.entries(localStorage).find(([key]) => key.endsWith('cockpit'))[1]")

    def all_stored(self):
        """Everything that the page has stored, to compare with what it has later."""
        return self.run("JSON.stringify(Object.entries(localStorage).filter(([key]) => key.includes('cockpit')))")

    def fill_storage(self, leaving=0):
        """Takes all of the site's room but `leaving` characters."""
        self.run(f"""for (let size = 1 << 23, text = ''; size >= 1; size >>= 1) {{
            try {{ localStorage.filler = text + 'x'.repeat(size); text = localStorage.filler }} catch {{}}
        }}
        localStorage.filler = localStorage.filler.slice({leaving})""")

    def free_storage(self):
        self.run("localStorage.removeItem('filler')")

    def wait_until_closed(self):
        self.wait_for("document.querySelector('dialog[open]') == null")

    def click(self, label):
        """Waits for the button, link or box that has this label, and clicks it."""
        self.wait_for(f"""(() => {{
            const found = [...document.querySelectorAll('button, a, input')].find(
                it => (it.ariaLabel ?? it.textContent.trim()) == {json.dumps(label)})
            found?.click()
            return found != null
        }})()""")

    def press_escape(self):
        for kind in ("keyDown", "keyUp"):
            self.call("Input.dispatchKeyEvent", type=kind, key="Escape", windowsVirtualKeyCode=27)

    def texts(self, selector):
        return self.run(f"[...document.querySelectorAll({json.dumps(selector)})].map(it => it.textContent)")
