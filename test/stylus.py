#!/usr/bin/env -S python3 -B
"""Plays with a simulated stylus, which a page test can't, and compares it with a finger."""
import cmath
import random

from support.browser import button, run_tests
from support.door import BENCH, DOORWAY, FITTED, LEAK, MIDDLE_OF_DOOR, SIX_STROKES, at
from support.page import count, expect_planed, expect_shown, once_drawn, start

TOP_LEFT, TOP_RIGHT = at(BENCH, "top", 0.5), at(BENCH, "top", 7.5)
BOTTOM_LEFT, BOTTOM_RIGHT = at(BENCH, "bottom", 0.5), at(BENCH, "bottom", 7.5)
MIDDLE_ON_BENCH = at(BENCH, "top", 4, inward=7.5)

# All that a gesture can change.
MARKUP = "document.querySelector('main').outerHTML"


class Stylus:
    """Its points are in the scene's own coordinates."""

    def __init__(self, tab, can_hover=False):
        self.tab, self.can_hover = tab, can_hover

    def send(self, kind, point, **params):
        self.point = point
        pixel = self.tab.in_window(*point)
        self.tab.call("Input.dispatchMouseEvent", type=kind, pointerType="pen", **pixel, **params)

    def hover(self, point):
        self.send("mouseMoved", point)

    def down(self, point):
        self.send("mousePressed", point, button="left", clickCount=1)

    def slide(self, point):
        self.send("mouseMoved", point, button="left")

    def up(self):
        self.send("mouseReleased", self.point, button="left", clickCount=1)

        # A browser sends this as such a stylus lifts, but Chromium's simulated one always hovers.
        if not self.can_hover:
            fire(self.tab, "pointerleave", "pen")


class Finger:
    def __init__(self, tab):
        self.tab = tab

    def send(self, kind, *points):
        touches = [self.tab.in_window(*point) for point in points]
        self.tab.call("Input.dispatchTouchEvent", type=kind, touchPoints=touches)

    def down(self, point):
        self.send("touchStart", point)

    def slide(self, point):
        self.send("touchMove", point)

    def up(self):
        self.send("touchEnd")


def fire(tab, event, pointer):
    made = f"new PointerEvent('{event}', {{ pointerType: '{pointer}' }})"
    tab.run(f"document.querySelector('#scene').dispatchEvent({made})")


def tap(pointer, point):
    pointer.down(point)
    pointer.up()


def drag(pointer, first, *others):
    pointer.down(first)
    for point in others:
        pointer.slide(point)
    pointer.up()


def a_stylus_that_cannot_hover_listens_and_then_lays_and_peels_felt(open_tab):
    tab = start(open_tab, FITTED)
    expect_shown(tab, "Heard from the hallway", "4 left", "91")
    for point, *shown in [
        (LEAK, "At your ear: 2 mm gap", "4 left", "91"),
        (LEAK, "At your ear: sealed with felt", "3 left", "100"),
        (LEAK, "At your ear: 2 mm gap", "4 left", "91"),
        (MIDDLE_OF_DOOR, "Heard from the hallway", "4 left", "91"),
    ]:
        tap(Stylus(tab), point)
        expect_shown(tab, *shown)


def a_stylus_that_hovers_moves_the_ear_so_that_one_tap_lays_felt(open_tab):
    tab = start(open_tab, FITTED)
    stylus = Stylus(tab, can_hover=True)
    stylus.hover(LEAK)
    expect_shown(tab, "At your ear: 2 mm gap", "4 left", "91")
    tap(stylus, LEAK)
    expect_shown(tab, "At your ear: sealed with felt", "3 left", "100")


def on_the_bench_a_tap_takes_nothing_and_a_drag_takes_one_shaving(open_tab):
    for can_hover in [False, True]:
        tab = start(open_tab, ["take_down"])
        stylus = Stylus(tab, can_hover)
        for _ in range(2):
            tap(stylus, at(BENCH, "latch", 8))
        assert count(tab, ".shaving, .fresh-wood") == 0

        stylus.down(TOP_RIGHT)
        stylus.slide(BOTTOM_RIGHT)
        stylus.up()
        assert count(tab, ".shaving") == 1 and count(tab, ".fresh-wood") == 15
        tab.until_text("#strokes", "Strokes 1, par 6")


def on_a_phone_a_tap_that_wobbles_takes_nothing_and_lays_felt(open_tab):
    tab = start(open_tab, ["take_down"], window=(360, 640))
    for landed, lifted, *strokes in [(219, 225), (215, 229), (212, 232, ("top", 4, 4))]:
        drag(Stylus(tab), tab.in_scene(landed, 20), tab.in_scene(lifted, 20))
        expect_planed(tab, *strokes)

    tab = start(open_tab, FITTED, window=(360, 640))
    leak = tab.in_window(*LEAK)
    for shown in [("2 mm gap", "4 left", "91"), ("sealed with felt", "3 left", "100"), ("2 mm gap", "4 left", "91")]:
        drag(Stylus(tab), LEAK, tab.in_scene(leak["x"], leak["y"] + 14))
        expect_shown(tab, f"At your ear: {shown[0]}", *shown[1:])


def any_side_spot(draw, left):
    return at(left, draw.choice(["hinge", "latch"]), 1 + draw.randrange(15))


def in_any_window_a_stylus_that_stays_within_15_pixels_takes_nothing(open_tab):
    draw = random.Random(2)
    tab = start(open_tab, ["take_down"])
    for window in [(320, 550), (568, 320), *[(draw.randint(360, 1400), draw.randint(550, 900)) for _ in range(4)]]:
        tab.resize(*window)
        middle = tab.in_window(*any_side_spot(draw, BENCH))
        landed = complex(middle["x"], middle["y"] - 7)
        path = [landed, landed + cmath.rect(draw.uniform(0, 15), draw.uniform(0, cmath.tau)), landed + 15j]
        drag(Stylus(tab), *[tab.in_scene(pixel.real, pixel.imag) for pixel in path])
        expect_planed(tab)


def a_drag_around_corners_takes_nothing_and_the_six_strokes_still_score(open_tab):
    tab = start(open_tab, [{"shim": ["upper", 2]}, "chalk", "take_down"], window=(1024, 768))
    stylus = Stylus(tab)
    for path in [
        [TOP_RIGHT, BOTTOM_RIGHT, BOTTOM_LEFT],
        [at(BENCH, "top", 4), MIDDLE_ON_BENCH, at(BENCH, "hinge", 8, inward=1)],
        [MIDDLE_ON_BENCH, TOP_RIGHT],
    ]:
        stylus.down(TOP_LEFT)
        for point in path:
            stylus.slide(point)
        assert count(tab, ".stroke") == 0, f"a blue line shows after {path}"
        stylus.up()
        tab.until_text(".notice", "Nothing came off. Drag along one edge, and stay close to it.")
        expect_planed(tab)

    for edge, first, last in SIX_STROKES:
        drag(stylus, at(BENCH, edge, first - 0.5), at(BENCH, edge, last + 0.5))
    expect_planed(tab, *SIX_STROKES)
    tab.press("t")
    tab.until_text("#quietness", "91")


def a_stylus_that_skids_as_it_lifts_takes_no_more_than_the_blue_line_showed(open_tab):
    """The line shows the top's spots 3 and 4, and the lift is the first news of each new place."""
    for lifted, *strokes in [
        (TOP_RIGHT, ("top", 3, 4)), (at(BENCH, "top", 3.5), ("top", 3, 3)), (TOP_LEFT,),
        (at(BENCH, "top", 4.5, inward=7.5),), (at(BENCH, "bottom", 2.5),),
    ]:
        tab = start(open_tab, ["take_down"])
        stylus = Stylus(tab)
        stylus.down(at(BENCH, "top", 2.5))
        stylus.slide(at(BENCH, "top", 4.5))
        assert count(tab, ".stroke") == 1
        stylus.point = lifted
        stylus.up()
        expect_planed(tab, *strokes)


def its_stroke_ignores_a_finger_that_lands_on_the_scene(open_tab):
    # A tablet cancels a touch that it finds to be a palm.
    for ending in ["touchEnd", "touchCancel", None]:
        tab = start(open_tab, ["take_down"], window=(1024, 768))
        stylus, finger = Stylus(tab), Finger(tab)
        stylus.down(TOP_LEFT)
        stylus.slide(at(BENCH, "top", 4))
        finger.down(at(BENCH, "latch", 10.5, inward=-0.5))
        finger.slide(at(BENCH, "latch", 12.5, inward=-0.5))
        if ending:
            finger.send(ending)
        stylus.slide(TOP_RIGHT)
        stylus.up()
        if not ending:
            finger.up()
        expect_planed(tab, ("top", 1, 7))


def it_calls_off_the_stroke_of_a_hand_that_was_resting_there_first(open_tab):
    tab = start(open_tab, ["take_down"], window=(1024, 768))
    stylus, finger = Stylus(tab), Finger(tab)
    finger.down(at(BENCH, "latch", 10.5, inward=-0.5))
    finger.slide(at(BENCH, "latch", 12.5, inward=-0.5))
    drag(stylus, TOP_LEFT, TOP_RIGHT)
    tab.until_text(".notice", "Nothing came off. A second touch called off the stroke.")
    drag(stylus, TOP_LEFT, at(BENCH, "top", 3.5))
    finger.up()
    expect_planed(tab, ("top", 1, 3))


def tap_control(tab, control):
    tab.until(control)
    box = tab.run(f"({control}.scrollIntoView(), {control}.getBoundingClientRect().toJSON())")
    pixel = {"x": box["x"] + box["width"] / 2, "y": box["y"] + box["height"] / 2}
    for kind in ["mousePressed", "mouseReleased"]:
        tab.call("Input.dispatchMouseEvent", type=kind, pointerType="pen", button="left", clickCount=1, **pixel)


def a_stylus_asks_for_the_hint_and_goes_to_a_call_out_by_number(open_tab):
    tab = start(open_tab, FITTED)
    for label in ["Call it done", "Hint"]:
        tap_control(tab, button(label))
    tab.until_text("#hint", "Par can be made with 2 upper and 0 lower shims.")

    for control in [button("Jobs"), "document.querySelector('#number')"]:
        tap_control(tab, control)
    tab.call("Input.insertText", text="42")
    tap_control(tab, button("Go to that call-out"))
    tab.until_text("#strokes", "Strokes 0, par 14")


def a_stylus_undoes_the_felt_that_it_laid(open_tab):
    tab = start(open_tab, FITTED)
    for _ in range(2):
        tap(Stylus(tab), LEAK)
    expect_shown(tab, "At your ear: sealed with felt", "3 left", "100")
    tap_control(tab, button("Undo"))

    # Chromium puts a mouse under its simulated stylus, which takes the ear along to any button.
    Stylus(tab, can_hover=True).hover(LEAK)
    expect_shown(tab, "At your ear: 2 mm gap", "4 left", "91")


def play(tab, pointer, seed):
    """Makes the gestures that are drawn from the seed, in the frame and then on the bench. Gives
    each one, with the page that it leaves."""
    draw = random.Random(seed)
    pages = []
    for left in [DOORWAY, BENCH]:
        point = at(left, "hinge", 8)
        for gesture in draw.sample(4 * ["tap", "tap again", "wobble", "drag", "tap away"], 20):
            if gesture == "tap away":
                point = (left + draw.randrange(80, 200), draw.randrange(180, 600))
            elif gesture != "tap again":
                point = any_side_spot(draw, left)

            shavings = count(tab, ".shaving")
            pointer.down(point)

            # A pointer that rests asks for the browser's menu, though there's none to show.
            if draw.random() < 0.3:
                gesture += ", resting"
                fire(tab, "contextmenu", "")
            if gesture.startswith("wobble"):
                pointer.slide((point[0] + draw.randint(-8, 8), point[1] + draw.randint(-8, 8)))
            if gesture.startswith("drag"):
                point = (point[0], point[1] + (90 if point[1] < 384 else -90))
                pointer.slide(point)
            pointer.up()

            is_stroke = left == BENCH and gesture.startswith("drag")
            pages.append((f"{gesture} at {point}", once_drawn(tab, MARKUP)))
            assert count(tab, ".shaving") == shavings + is_stroke, f"wrong shavings after {pages[-1][0]}"
        tab.press("t")

    assert len({page.count('class="felt') for _, page in pages}) > 1, "no felt was laid"
    return pages


def whatever_the_gesture_a_stylus_does_what_a_finger_does(open_tab):
    for seed in range(2):
        games = []
        for pointer in [Finger, Stylus]:
            tab = start(open_tab, FITTED)
            games.append(play(tab, pointer(tab), seed))
        for (gesture, by_finger), (_, by_stylus) in zip(*games):
            assert by_stylus == by_finger, f"the pages differ after {gesture}"


run_tests(
    whatever_the_gesture_a_stylus_does_what_a_finger_does,
    a_stylus_that_cannot_hover_listens_and_then_lays_and_peels_felt,
    a_stylus_that_hovers_moves_the_ear_so_that_one_tap_lays_felt,
    on_the_bench_a_tap_takes_nothing_and_a_drag_takes_one_shaving,
    on_a_phone_a_tap_that_wobbles_takes_nothing_and_lays_felt,
    in_any_window_a_stylus_that_stays_within_15_pixels_takes_nothing,
    a_drag_around_corners_takes_nothing_and_the_six_strokes_still_score,
    a_stylus_that_skids_as_it_lifts_takes_no_more_than_the_blue_line_showed,
    its_stroke_ignores_a_finger_that_lands_on_the_scene,
    it_calls_off_the_stroke_of_a_hand_that_was_resting_there_first,
    a_stylus_asks_for_the_hint_and_goes_to_a_call_out_by_number,
    a_stylus_undoes_the_felt_that_it_laid,
)
