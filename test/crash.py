#!/usr/bin/env -S python3 -B
"""Kills the browser in the middle of a job, as a phone does when it needs the memory, and checks
that no shaving has grown back."""
import contextlib
import tempfile
import time

from support.browser import Chromium, Tab, serve_site
from support.door import BENCH, at

SHAVINGS = "document.querySelectorAll('.shaving').length"

# Chromium writes localStorage to disk five seconds after the first change, and then only about once
# a minute. So the later strokes fall between two of those writes.
STROKES = 4
SECONDS_APART = 3


def plane_the_top(tab):
    tab.point_at(*at(BENCH, "top", 0.75))
    tab.send_mouse("mousePressed", button="left", clickCount=1)
    tab.point_at(*at(BENCH, "top", 4.75))
    tab.send_mouse("mouseReleased", button="left", clickCount=1)


port = serve_site()
with tempfile.TemporaryDirectory(ignore_cleanup_errors=True) as profile:
    with contextlib.closing(Chromium(profile)) as chromium:
        tab = Tab(chromium, port, is_on_disk=True)
        tab.click("Take it to the bench")
        for count in range(1, STROKES + 1):
            plane_the_top(tab)
            tab.until(f"{SHAVINGS} == {count}")
            time.sleep(SECONDS_APART)
        chromium.crash()

    with contextlib.closing(Chromium(profile)) as chromium:
        Tab(chromium, port, is_on_disk=True).until(f"{SHAVINGS} == {STROKES}")
