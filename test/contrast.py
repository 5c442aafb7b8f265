#!/usr/bin/env python3
"""Checks the page's colors in Chromium, since a page test can't turn on a contrast theme."""
import contextlib
import functools
import http.server
import json
import os
import re
import shutil
import subprocess
import sys
import tempfile
import threading
import time


class Files(http.server.SimpleHTTPRequestHandler):
    def log_message(self, *_):
        pass


class Tab:
    """A tab that's driven by the DevTools protocol."""

    def __init__(self, browser, address):
        self.browser, self.address = browser, address
        self.calls, self.unread, self.session = 0, b"", {}
        target = self.call("Target.createTarget", url="about:blank")
        attached = self.call("Target.attachToTarget", **target, flatten=True)
        self.session = {"sessionId": attached["sessionId"]}

    def call(self, method, **params):
        self.calls += 1
        request = {"id": self.calls, "method": method, "params": params, **self.session}
        self.browser.stdin.write(json.dumps(request).encode() + b"\0")
        self.browser.stdin.flush()
        while True:
            while b"\0" not in self.unread:
                self.unread += self.browser.stdout.read1() or sys.exit("Chromium has stopped")
            message, self.unread = self.unread.split(b"\0", 1)
            reply = json.loads(message)
            if reply.get("id") == self.calls:
                return reply["result"]

    def run(self, script):
        return self.call("Runtime.evaluate", expression=script, returnByValue=True)["result"].get("value")

    def wait_for(self, selector):
        deadline = time.monotonic() + 60
        while not self.run(f"document.querySelector({json.dumps(selector)}) !== null"):
            assert time.monotonic() < deadline, f"nothing matches {selector}"
            time.sleep(0.05)

    def open(self, puzzle, scheme, forced_colors):
        features = {"prefers-color-scheme": scheme, "forced-colors": forced_colors}
        self.call("Emulation.setEmulatedMedia", features=[{"name": k, "value": v} for k, v in features.items()])
        self.run("document.body.replaceChildren(); localStorage.clear()")
        self.call("Page.navigate", url=f"{self.address}/?puzzle={puzzle}")
        self.wait_for("#board")

    def press(self, keys):
        for key in keys.split():
            for kind in ["keyDown", "keyUp"]:
                self.call("Input.dispatchKeyEvent", type=kind, key=key)

    def colors(self, selector, style):
        self.wait_for(selector)
        matches = f"[...document.querySelectorAll({json.dumps(selector)})]"
        return self.run(f"{matches}.map(it => getComputedStyle(it).getPropertyValue('{style}'))")


@contextlib.contextmanager
def open_tab(chromium):
    files = functools.partial(Files, directory=os.environ["SITE"])
    server = http.server.ThreadingHTTPServer(("127.0.0.1", 0), files)
    threading.Thread(target=server.serve_forever, daemon=True).start()
    with tempfile.TemporaryDirectory(ignore_cleanup_errors=True) as profile:
        # Chromium reads its commands from descriptor 3, and replies on 4.
        command = ["sh", "-c", 'exec "$@" 3<&0 4>&1 >/dev/null 2>&1', "sh", chromium, "--headless"]
        command += ["--no-sandbox", "--remote-debugging-pipe", f"--user-data-dir={profile}"]
        with subprocess.Popen(command, stdin=subprocess.PIPE, stdout=subprocess.PIPE) as browser:
            try:
                yield Tab(browser, f"http://127.0.0.1:{server.server_port}")
            finally:
                browser.terminate()


def luminance(color):
    """This is WCAG's formula, for a color that's opaque."""
    channels = [int(part) / 255 for part in re.fullmatch(r"rgb\((\d+), (\d+), (\d+)\)", color).groups()]
    red, green, blue = [c / 12.92 if c <= 0.04045 else ((c + 0.055) / 1.055) ** 2.4 for c in channels]
    return 0.2126 * red + 0.7152 * green + 0.0722 * blue


def too_faint(tab, selector, style, least, behind=".page"):
    """Lists each color of these parts that has less than this contrast with what's behind them."""
    background = luminance(tab.colors(behind, "background-color")[0])
    faults = []
    for color in set(tab.colors(selector, style)):
        darker, lighter = sorted([luminance(color), background])
        contrast = (lighter + 0.05) / (darker + 0.05)
        if contrast < least:
            faults.append(f"{color} in {selector} has a contrast of {contrast:.1f}, and needs {least}")
    return faults


def the_ring_and_the_letters_can_be_seen(tab, scheme, forced_colors):
    tab.open("spark-1", scheme, forced_colors)
    tab.press("ArrowUp ArrowUp ArrowUp")
    tab.wait_for("#cell-0-1[aria-current]")
    return too_faint(tab, ".cursor", "stroke", 3) + too_faint(tab, ".letter", "fill", 4.5)


def all_that_is_drawn_on_the_bare_page_can_be_seen(tab, scheme, forced_colors):
    """A contrast theme changes the page's color, but none of an SVG's. Cells bring their own ground."""
    words = ".board text:not(.tile *, .clash *)"
    lines = ".board :is(polygon, polyline, path, circle, rect, line):not(.tile *, .clash circle, defs *)"
    tab.open("clover-1", scheme, forced_colors)
    tab.wait_for(".weight")
    tab.wait_for(".arc")
    faults = too_faint(tab, words, "fill", 4.5) + too_faint(tab, lines, "stroke", 3)

    # This brings a warning, whose cells glow.
    tab.press("u ArrowUp u ArrowLeft u")
    tab.wait_for(".spotlight")
    return faults + too_faint(tab, lines, "stroke", 3)


def the_notice_of_a_failed_save_can_be_dismissed(tab, scheme, forced_colors):
    tab.open("spark-1", scheme, forced_colors)
    tab.run("Storage.prototype.setItem = () => { throw new DOMException('', 'QuotaExceededError') }")
    tab.press("u")
    return too_faint(tab, "#notices button", "color", 4.5, behind="#notices button")


CHECKS = [
    the_ring_and_the_letters_can_be_seen,
    all_that_is_drawn_on_the_bare_page_can_be_seen,
    the_notice_of_a_failed_save_can_be_dismissed,
]
THEMES = [("light", "active"), ("dark", "active"), ("light", "none")]


def main():
    chromium = os.environ.get("CHROME_PATH") or shutil.which("chromium") or sys.exit("This needs Chromium.")
    with open_tab(chromium) as tab:
        faults = [
            f"In a {scheme} scheme with forced-colors {forced_colors}, {fault}."
            for check in CHECKS
            for scheme, forced_colors in THEMES
            for fault in check(tab, scheme, forced_colors)
        ]

    sys.exit("\n".join(faults) or None)


main()
