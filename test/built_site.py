#!/usr/bin/env python3
"""Tries the built site in Chromium, for what a page test only simulates: its service worker opens
it with the server gone and the browser restarted, its Print button reaches the browser, and a long
bill that's folded is still printed."""
import base64
import contextlib
import functools
import http.server
import json
import os
import re
import shutil
import signal
import subprocess
import sys
import tempfile
import threading
import time
import zlib

CHROMIUM = os.environ.get("CHROME_PATH") or next(
    filter(None, map(shutil.which, ["chromium", "chromium-browser", "google-chrome"])), None
)


class Files(http.server.SimpleHTTPRequestHandler):
    def end_headers(self):
        # The browser's own cache mustn't stand in for the service worker.
        self.send_header("Cache-Control", "no-cache")
        super().end_headers()

    def log_message(self, *_):
        pass


@contextlib.contextmanager
def serving_site():
    handler = functools.partial(Files, directory=os.environ["SITE"])
    with http.server.ThreadingHTTPServer(("127.0.0.1", 0), handler) as server:
        threading.Thread(target=server.serve_forever, daemon=True).start()
        try:
            yield f"http://127.0.0.1:{server.server_port}/"
        finally:
            server.shutdown()


class Tab:
    """The page, in a Chromium that's driven through its DevTools pipe."""

    def __init__(self, browser, url):
        self.browser, self.calls, self.session = browser, 0, None
        target = self.call("Target.createTarget", url=url)["result"]
        attached = self.call("Target.attachToTarget", flatten=True, **target)
        self.session = attached["result"]["sessionId"]

    def call(self, method, **params):
        self.calls += 1
        message = {"id": self.calls, "method": method, "params": params}
        if self.session:
            message["sessionId"] = self.session
        self.browser.stdin.write(json.dumps(message).encode() + b"\0")
        self.browser.stdin.flush()
        while True:
            reply = json.loads(b"".join(iter(self.read_byte, b"\0")))
            if reply.get("id") == self.calls:
                return reply

    def read_byte(self):
        return self.browser.stdout.read(1) or sys.exit("Chromium stopped.")

    def value(self, code):
        reply = self.call("Runtime.evaluate", expression=code, awaitPromise=True)
        return reply.get("result", {}).get("result", {}).get("value")

    def wait_until(self, code):
        deadline = time.monotonic() + 20
        while self.value(code) is not True:
            if time.monotonic() > deadline:
                sys.exit(f"Never true: {code}\nThe page shows: {self.value('document.body.innerText')}")
            time.sleep(0.05)

    def expect_text(self, selector, text):
        self.wait_until(f"document.querySelector({selector!r}).textContent == {text!r}")

    def click(self, label):
        self.wait_until(f"""[...document.querySelectorAll('button:enabled')]
            .filter(it => (it.ariaLabel ?? it.textContent).startsWith({label!r}))
            .map(it => it.click()).length == 1""")

    def printed_letters(self):
        """Prints the page to a PDF, and counts the letters that are drawn on its sheets."""
        pdf = base64.b64decode(self.call("Page.printToPDF")["result"]["data"])
        streams = re.findall(rb"/FlateDecode[^>]*>> stream\n(.*?)\nendstream", pdf, re.S)
        runs = re.findall(rb"<([0-9A-F]+)> Tj", b"".join(map(zlib.decompress, streams)))
        return sum(len(run) // 4 for run in runs)


@contextlib.contextmanager
def open_page(url, profile):
    # Chromium takes commands on descriptor 3 and answers on 4. It only loads this project's page.
    command = ["sh", "-c", 'exec "$@" 3<&0 4>&1 </dev/null >/dev/null 2>&1', "sh", CHROMIUM]
    flags = ["--headless", "--no-sandbox", "--disable-background-networking", "--remote-debugging-pipe"]
    with subprocess.Popen(
        command + flags + [f"--user-data-dir={profile}"], stdin=subprocess.PIPE, stdout=subprocess.PIPE
    ) as browser:
        try:
            tab = Tab(browser, url)
            yield tab
            tab.session = None
            tab.call("Browser.close")
            browser.wait(20)
        finally:
            browser.kill()


def main():
    if not CHROMIUM:
        with open(os.environ["SKIP_FILE"], "w") as reason:
            reason.write("Chromium wasn't found.")
        return

    signal.signal(signal.SIGALRM, lambda *_: sys.exit("Chromium took over two minutes."))
    signal.alarm(120)
    with tempfile.TemporaryDirectory(ignore_cleanup_errors=True) as profile:
        with serving_site() as url, open_page(url, profile) as tab:
            for label in ["Set up my roof", "Start the job", "Add plank"]:
                tab.click(label)
            tab.expect_text(".tag .rot", "1 rot")
            tab.wait_until(
                "navigator.serviceWorker.getRegistration().then(it => it?.active?.state == 'activated')"
            )

        with open_page(url, profile) as tab:
            tab.expect_text("h1", "Today's roof")
            for label in ["Start tear-off", "Open it anyway", "Replace A1", "Repairs"]:
                tab.click(label)
            tab.expect_text(".total b", "$38.50")
            tab.wait_until("getComputedStyle(document.querySelector('.total')).display == 'flex'")
            tab.wait_until("fetch('icon.svg').then(reply => reply.ok)")

            tab.value("window.prints = 0; window.print = () => { prints += 1 }")
            tab.click("Print the bill")
            tab.wait_until("prints == 1")

            for label in ["Roof"] + ["Add plank"] * 99 + ["Stripped", "Repaired", "Repairs"]:
                tab.click(label)
            tab.expect_text(".total b", "$3,850.00")
            unfolded = tab.printed_letters()
            tab.value("document.querySelector('.on-screen tbody button').click()")
            tab.wait_until("document.querySelector('.on-screen .when') == null")
            folded = tab.printed_letters()
            if folded != unfolded or folded < 100 * len("A1 Deck plank May 1, 9:00 AM $38.50"):
                sys.exit(f"The bill has {unfolded} letters on paper, and {folded} once it's folded.")


main()
