#!/usr/bin/env -S python3 -B
"""Plays with a simulated stylus, which a page test doesn't have."""
from support.browser import run_tests

# 4 Alder Close, fitted. Its one leak is at the hinge side's ninth and tenth spots from the top.
STROKES = [(0, 6), (1, 5), (10, 21), (14, 21), (18, 21), (25, 28)]
FITTED = [
    {"shim": ["upper", 2]}, "take_down",
    *[{"plane": {"first": first, "last": last}} for first, last in STROKES], "hang",
]
LEAK = (150, 464)
MIDDLE_OF_DOOR = (290, 384)


class Stylus:
    """One that can't hover. Its points are in the scene's own coordinates."""

    def __init__(self, tab):
        self.tab = tab

    def send(self, kind, point, **params):
        self.point = point
        at = self.tab.in_window(*point)
        self.tab.call("Input.dispatchMouseEvent", type=kind, pointerType="pen", **at, **params)

    def down(self, point):
        self.send("mousePressed", point, button="left", clickCount=1)

    def up(self):
        self.send("mouseReleased", self.point, button="left", clickCount=1)

        # A browser sends this as such a stylus lifts, but Chromium's simulated one always hovers.
        fire(self.tab, "pointerleave", "pen")


def fire(tab, event, pointer):
    made = f"new PointerEvent('{event}', {{ pointerType: '{pointer}' }})"
    tab.run(f"document.querySelector('#scene').dispatchEvent({made})")


def tap(pointer, point):
    pointer.down(point)
    pointer.up()


def start(open_tab, moves):
    tab = open_tab(saved={"moves": moves})
    tab.click("Play in silence")
    return tab


def once_drawn(tab, code):
    return tab.run(f"new Promise(requestAnimationFrame).then(() => {code})")


def expect_shown(tab, *expected):
    texts = "['reading', 'felt-left', 'quietness'].map(id => document.getElementById(id).textContent)"
    shown = tuple(once_drawn(tab, texts))
    assert shown == expected, f"the page shows {shown}, and not {expected}"


def a_stylus_that_cannot_hover_listens_and_then_lays_and_peels_felt(open_tab):
    tab = start(open_tab, FITTED)
    expect_shown(tab, "Heard from the hallway", "4 left", "91")
    for point, *shown in [
        (LEAK, "At your ear: 2 mm gap", "4 left", "91"),
        (LEAK, "At your ear: sealed with felt", "3 left", "100"),
        (LEAK, "At your ear: 2 mm gap", "4 left", "91"),
        (MIDDLE_OF_DOOR, "Heard from the hallway", "4 left", "91"),
    ]:
        tap(Stylus(tab), point)
        expect_shown(tab, *shown)


run_tests(a_stylus_that_cannot_hover_listens_and_then_lays_and_peels_felt)
