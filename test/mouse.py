#!/usr/bin/env -S python3 -B
"""Does with a mouse what a page test can't."""
from support.browser import run_tests

STATE = "[document.querySelector('#strokes').textContent, document.querySelectorAll('.notice').length]"


def only_the_main_button_planes(open_tab):
    tab = open_tab(saved={"moves": ["take_down"]})
    tab.click("Play in silence")
    for name, strokes in [("middle", 0), ("right", 0), ("left", 1)]:
        tab.point_at(630, 84)
        tab.send_mouse("mousePressed", button=name, clickCount=1)
        tab.mouse = tab.in_window(910, 84)
        tab.send_mouse("mouseMoved", button=name)
        tab.send_mouse("mouseReleased", button=name, clickCount=1)
        shown = tab.run(f"new Promise(requestAnimationFrame).then(() => {STATE})")
        assert shown == [f"Strokes {strokes}, par 6", 0], f"the {name} button leaves {shown}"


run_tests(only_the_main_button_planes)
