#!/usr/bin/env -S python3 -B
"""Sends the Undo button the events of a browser that differs from Chromium."""
from support.browser import button, run_tests
from support.page import once_drawn, start


def in_a_browser_that_clicks_for_a_second_finger_its_tap_still_undoes_once(open_tab):
    tab = start(open_tab, [{"shim": ["upper", count]} for count in [1, 2, 3]])
    for event in ["pointerdown", "pointerup", "click"]:
        options = "{ pointerType: 'touch', isPrimary: false, detail: 1, bubbles: true }"
        once_drawn(tab, f"{button('Undo')}.dispatchEvent(new PointerEvent('{event}', {options}))")
    assert once_drawn(tab, "document.querySelector('output').textContent") == "2"


run_tests(in_a_browser_that_clicks_for_a_second_finger_its_tap_still_undoes_once)
