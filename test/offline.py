#!/usr/bin/env python3
"""Opens the built site in Chromium, takes its host away, and opens it again in a new Chromium.

A page test has no service worker, so only this shows that the copy on the device really works.
It also kills Chromium, as a flat battery would, to see that what was last entered is still there.
"""
import contextlib
import functools
import http.server
import json
import os
import shutil
import signal
import subprocess
import sys
import tempfile
import threading
import time

PATIENCE_SECONDS = 60
HEADLINE = "document.querySelector('.banner h2')?.textContent"


class Browser:
    """One tab of a headless Chromium, which is driven over its debugging pipes."""

    def __init__(self, process):
        self.process, self.commands, self.replies = process, process.stdin, process.stdout
        self.unread, self.last_id, self.session = b"", 0, {}
        tab = self.call("Target.createTarget", url="about:blank")["targetId"]
        self.session = self.call("Target.attachToTarget", targetId=tab, flatten=True)

    def call(self, method, **params):
        self.last_id += 1
        message = {"id": self.last_id, "method": method, "params": params, **self.session}
        self.commands.write(json.dumps(message).encode() + b"\0")
        while True:
            while b"\0" not in self.unread:
                self.unread += self.replies.read(65536) or sys.exit("Chromium has gone")
            text, self.unread = self.unread.split(b"\0", 1)
            reply = json.loads(text)
            if reply.get("id") == self.last_id:
                return reply.get("result", {})

    def evaluate(self, expression):
        reply = self.call(
            "Runtime.evaluate", expression=expression, awaitPromise=True, returnByValue=True
        )
        return reply.get("result", {}).get("value")

    def expect(self, expression, expected):
        deadline = time.monotonic() + PATIENCE_SECONDS
        while (found := self.evaluate(expression)) != expected:
            if time.monotonic() > deadline:
                sys.exit(f"{expression} is {found!r}, and not {expected!r}")
            time.sleep(0.05)

    def visit(self, address):
        self.call("Page.navigate", url="about:blank")
        if error := self.call("Page.navigate", url=address).get("errorText"):
            sys.exit(f"{address} didn't open: {error}")

    def click(self, selector):
        self.expect(f"document.querySelector('{selector}') != null", True)
        self.evaluate(f"document.querySelector('{selector}').click()")

    def lose_power(self):
        os.killpg(self.process.pid, signal.SIGKILL)


@contextlib.contextmanager
def open_browser(chromium, profile):
    # Chromium reads its commands from descriptor 3, and replies on 4.
    process = subprocess.Popen(
        ["sh", "-c", 'exec "$@" 3<&0 4>&1 </dev/null >/dev/null 2>&1', "sh", chromium]
        + ["--headless", "--no-sandbox", "--remote-debugging-pipe", f"--user-data-dir={profile}"]
        + ["--disable-background-networking"],
        stdin=subprocess.PIPE,
        stdout=subprocess.PIPE,
        bufsize=0,
        start_new_session=True,
    )
    watchdog = threading.Timer(3 * PATIENCE_SECONDS, process.kill)
    watchdog.start()
    try:
        yield Browser(process)
    finally:
        # Closing the pipe makes Chromium save its profile and quit.
        process.stdin.close()
        process.wait()
        watchdog.cancel()


class Uncached(http.server.SimpleHTTPRequestHandler):
    """Forbids the browser's ordinary cache, which could otherwise pass for the page's own copy."""

    def end_headers(self):
        self.send_header("Cache-Control", "no-store")
        super().end_headers()

    def log_message(self, *_):
        pass


@contextlib.contextmanager
def host(folder):
    handler = functools.partial(Uncached, directory=folder)
    with http.server.ThreadingHTTPServer(("127.0.0.1", 0), handler) as server:
        threading.Thread(target=server.serve_forever, daemon=True).start()
        yield f"http://127.0.0.1:{server.server_port}"
        server.shutdown()


def check_offline(chromium, scratch):
    # The site is in a folder of its host, as it may be when it's published.
    shutil.copytree(os.environ["SITE"], f"{scratch}/host/flood")
    profile = f"{scratch}/profile"
    with host(f"{scratch}/host") as origin, open_browser(chromium, profile) as browser:
        site = f"{origin}/flood/"
        browser.visit(site)
        browser.expect(f"{HEADLINE}.startsWith('Leave by')", True)
        browser.click(".order input")
        browser.expect(HEADLINE, "Leave now")
        worker = "navigator.serviceWorker.getRegistration().then(found => found?.active?.state)"
        browser.expect(worker, "activated")

    with open_browser(chromium, profile) as browser:
        for address in [site, f"{site}index.html"]:
            browser.visit(address)
            browser.expect(HEADLINE, "Leave now")
            browser.expect("getComputedStyle(document.querySelector('.banner')).display", "flex")

        # Bangla was never opened while there was a network.
        browser.click("a[lang=bn]")
        browser.expect(HEADLINE, "এখনই রওনা দিন")
        browser.click("a[lang=en]")
        browser.expect(HEADLINE, "Leave now")
        browser.click(".order input")
        browser.expect(f"{HEADLINE}.startsWith('Leave by')", True)


def check_flat_battery(chromium, scratch):
    profile = f"{scratch}/killed"
    with host(os.environ["SITE"]) as origin:
        with open_browser(chromium, profile) as browser:
            browser.visit(origin)
            browser.click(".examples button")
            browser.expect(HEADLINE, "You can stay for now")
            # Chromium writes that to disk within 5 s, and then holds the next save for a minute.
            time.sleep(6)
            browser.click(".order input")
            browser.expect(HEADLINE, "Leave now")
            time.sleep(3)
            browser.lose_power()

        with open_browser(chromium, profile) as browser:
            browser.visit(origin)
            browser.expect(HEADLINE, "Leave now")


def main():
    names = [os.environ.get("CHROME_PATH"), "chromium", "chrome-headless-shell", "google-chrome"]
    chromium = next((name for name in names if name and shutil.which(name)), None)
    if chromium is None:
        sys.exit("Chromium wasn't found. Put it on the PATH, or name it in CHROME_PATH.")
    with tempfile.TemporaryDirectory(ignore_cleanup_errors=True) as scratch:
        check_offline(chromium, scratch)
        check_flat_battery(chromium, scratch)


main()
