#!/usr/bin/env -S python3 -B
"""Plays with a mouse, and with the buttons of it that a page test can't hold."""
from support.browser import run_tests
from support.door import BENCH, FITTED, LEAK, at
from support.page import count, expect_planed, expect_shown, start


def one_click_lays_felt_and_the_ear_goes_with_the_mouse_when_it_leaves(open_tab):
    tab = start(open_tab, FITTED)
    tab.point_at(*LEAK)
    expect_shown(tab, "At your ear: 2 mm gap", "4 left", "91")
    tab.click()
    expect_shown(tab, "At your ear: sealed with felt", "3 left", "100")
    tab.point_at(1200, 400)
    expect_shown(tab, "Heard from the hallway", "3 left", "100")


def only_the_main_button_planes(open_tab):
    tab = start(open_tab, ["take_down"])
    for name, *strokes in [("middle",), ("right",), ("left", ("top", 1, 7))]:
        tab.point_at(*at(BENCH, "top", 0.5))
        tab.send_mouse("mousePressed", button=name, clickCount=1)
        tab.point_at(*at(BENCH, "top", 7.5), button=name)
        tab.send_mouse("mouseReleased", button=name, clickCount=1)
        expect_planed(tab, *strokes)
        assert count(tab, ".notice") == 0, f"the {name} button leaves a notice"


run_tests(
    one_click_lays_felt_and_the_ear_goes_with_the_mouse_when_it_leaves,
    only_the_main_button_planes,
)
