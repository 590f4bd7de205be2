#!/usr/bin/env -S python3 -B
"""Checks that the marks a player goes by can really be seen. A page test finds them in the markup,
even if a style blanks them or something else is painted over them. For the same reason, this is
where a shut door is checked against its frame."""
import math
import random
import re

from support.browser import run_tests
from support.door import BENCH, DOORWAY, FELT_ON_LEAK, FITTED, MIDDLE_OF_DOOR, at, stroke

HOLD_STILL = "* { animation: none !important; transition: none !important }"

# Hinges, shims and a shadow aren't wood.
ONLY_WOOD = ".shim, .brass, .knuckle { display: none } .door { filter: none !important }"

# Counts the pixels that plainly differ between two pictures, leaving out any that are in the shape
# that `except` selects, or on a thin line around it.
COUNT_CHANGES = """
async (pictures, except) => {
  const [a, b] = await Promise.all(pictures.map(async base64 => {
    const image = await createImageBitmap(new Blob([Uint8Array.from(atob(base64), it => it.charCodeAt(0))]))
    const pen = new OffscreenCanvas(image.width, image.height).getContext("2d")
    pen.drawImage(image, 0, 0)
    for (const shape of document.querySelectorAll(except)) {
      const path = new Path2D(shape.getAttribute("d"))
      pen.setTransform(new DOMMatrix().scale(devicePixelRatio).multiply(shape.getScreenCTM()))
      pen.lineWidth = 1.5
      pen.fill(path)
      pen.stroke(path)
    }
    return pen.getImageData(0, 0, image.width, image.height).data
  }))
  let changes = 0
  for (let at = 0; at < a.length; at += 4) {
    if ([0, 1, 2].some(color => Math.abs(a[at + color] - b[at + color]) > 40)) changes += 1
  }
  return changes
}
"""


def add_style(tab, style):
    tab.run(f"document.head.appendChild(document.createElement('style')).textContent = '{style}'")


def pixels_of(tab, selector, outside=".nothing"):
    """How many pixels change when these elements are hidden."""
    pictures = []
    for visibility in ["hidden", ""]:
        tab.run(f"document.querySelectorAll('{selector}').forEach(it => it.style.visibility = '{visibility}')")
        pictures.append(tab.call("Page.captureScreenshot", optimizeForSpeed=True)["data"])
    return tab.run(f"({COUNT_CHANGES})({pictures}, '{outside}')")


def expect_seen(tab, selector, least):
    tab.until(f"document.querySelector('{selector}')")
    seen = pixels_of(tab, selector)
    assert seen >= least, f"only {seen} pixels of {selector} show"


def the_crack_the_chalk_a_leak_the_felt_and_a_stroke_all_show(open_tab):
    tab = open_tab(saved={"moves": ["chalk"]})
    add_style(tab, HOLD_STILL)
    tab.click("Play in silence")
    tab.point_at(*MIDDLE_OF_DOOR)
    assert pixels_of(tab, ".nothing") == 0, "the picture doesn't hold still"
    expect_seen(tab, ".crack", 10_000)
    expect_seen(tab, "#mark-3", 100)

    tab.point_at(*at(DOORWAY, "latch", 2))
    expect_seen(tab, "#leak-8 .slit", 150)
    tab.click()
    expect_seen(tab, ".felt", 800)

    tab.click("Take it to the bench")
    tab.point_at(*at(BENCH, "top", 1.5))
    tab.send_mouse("mousePressed", button="left", clickCount=1)
    tab.point_at(*at(BENCH, "top", 6.5))
    expect_seen(tab, ".stroke", 300)


# Each edge's first and last spots, and the direction that's outward from it.
TOP, LATCH, BOTTOM, HINGE = EDGES = [(0, 6, -1j), (7, 21, 1), (22, 28, 1j), (29, 43, -1)]


def spots_of(tab, selector):
    """Where an outline's 44 spots are drawn. In its path, each edge's spots follow its corner."""
    path = tab.run(f"document.querySelector('{selector}').getAttribute('d')")
    points = [complex(float(x), float(y)) for x, y in re.findall(r"[ML] (\S+) (\S+)", path)]
    return [point for i, point in enumerate(points) if i not in (0, 8, 24, 32)]


def strokes(first, last, count):
    return count * [{"plane": {"first": first, "last": last}}]


def fit(open_tab, job, upper, lower):
    """The moves that shim a door, and plane off just what binds. A shaving is drawn as 4 units."""
    moves = [{"shim": ["upper", upper]}, {"shim": ["lower", lower]}]
    tab = open_tab(saved={"job": job, "moves": moves})
    add_style(tab, HOLD_STILL)
    wood, jamb = spots_of(tab, ".wood"), spots_of(tab, ".jamb")
    moves.append("take_down")
    for first, last, outward in EDGES:
        for spot in range(first, last + 1):
            excess = ((wood[spot] - jamb[spot]) / outward).real
            moves += strokes(spot, spot, math.ceil(round(excess / 4, 3)))
    return moves


def show_wood(open_tab, job, moves):
    tab = open_tab(saved={"job": job, "moves": moves})
    add_style(tab, HOLD_STILL + ONLY_WOOD)

    # A millimeter is then about six pixels.
    tab.call("Emulation.setDeviceMetricsOverride", width=1100, height=650, deviceScaleFactor=2, mobile=False)
    return tab


def expect_inside_frame(tab):
    assert tab.run("document.querySelector('#verdict').textContent").startswith("It shuts")
    over = pixels_of(tab, ".door", outside=".jamb")
    assert over == 0, f"{over} pixels of wood show over the frame"


def a_fitted_door_stays_inside_its_frame_when_a_side_is_planed_too_far(open_tab):
    for house, shims, (first, last, _), count, score in [
        ("harbor", (4, 1), HINGE, 12, "11"),
        ("mill", (0, 3), LATCH, 3, "36"),
    ]:
        job = {"house": house}
        tab = show_wood(open_tab, job, fit(open_tab, job, *shims) + strokes(first, last, count) + ["hang"])
        tab.until_text("#quietness", score)
        expect_inside_frame(tab)
        expect_seen(tab, ".door", 250_000)


def in_any_job_and_however_it_was_planed_a_shut_door_is_inside_its_frame(open_tab):
    draw = random.Random(1)
    houses = [{"house": name} for name in ["alder", "mill", "harbor", "foundry", "chapel"]]
    for i, job in enumerate(houses + [{"call_out": draw.randint(1, 9999)} for _ in range(5)]):
        # Each edge has its turn to be gouged, and all of them get stray strokes.
        moves = fit(open_tab, job, draw.randint(0, 4), draw.randint(0, 4))
        moves += strokes(*EDGES[i % 4][:2], draw.randint(3, 12))
        for first, last, _ in EDGES:
            moves += strokes(*sorted(draw.choices(range(first, last + 1), k=2)), draw.randint(0, 6))
        expect_inside_frame(show_wood(open_tab, job, moves + ["hang"] + i % 2 * ["sign_off"]))


def a_door_that_binds_by_one_shaving_still_lies_over_its_frame(open_tab):
    job = {"house": "alder"}
    moves = [move for move in fit(open_tab, job, 2, 0) if move != stroke("bottom", 1, 1)]
    tab = show_wood(open_tab, job, moves + ["hang"])
    tab.until_text("#verdict", "It won't shut. It binds on the bottom.")
    assert pixels_of(tab, ".door", outside=".jamb") >= 100


# The share of a meter's length that stands out from the panel beside it, along its middle and along
# the better of the rows at its top edge. To stand out is to have a contrast of 3 to 1.
READ_METER = """
async (base64, meter) => {
  const image = await createImageBitmap(new Blob([Uint8Array.from(atob(base64), it => it.charCodeAt(0))]))
  const pen = new OffscreenCanvas(image.width, image.height).getContext("2d")
  pen.drawImage(image, 0, 0)
  const light = (x, y) => {
    const [red, green, blue] = [...pen.getImageData(x, y, 1, 1).data].map(it => (it / 255) ** 2.2)
    return 0.05 + 0.2126 * red + 0.7152 * green + 0.0722 * blue
  }
  const box = document.querySelector(meter).getBoundingClientRect()
  const panel = light(box.right + 4, box.top)
  const share = y => {
    let seen = 0
    for (let x = box.left; x < box.right; x++) seen += Math.max(light(x, y) / panel, panel / light(x, y)) >= 3
    return 100 * seen / box.width
  }
  return { bar: share(box.top + box.height / 2), outline: Math.max(...[-1, 0, 1].map(it => share(box.top + it))) }
}
"""


def force_colors(tab, scheme):
    features = {"forced-colors": "active", "prefers-color-scheme": scheme}
    tab.call("Emulation.setEmulatedMedia", features=[{"name": key, "value": it} for key, it in features.items()])


def expect_bars(tab, levels, has_outlines=True):
    """The levels are the treble's, the middle's and the bass's, in percent."""
    picture = tab.call("Page.captureScreenshot", optimizeForSpeed=True)["data"]
    for name, level in zip(["treble", "middle", "bass"], levels):
        seen = tab.run(f"({READ_METER})('{picture}', '#level-{name}')")
        assert abs(seen["bar"] - level) <= 3, f"the {name} looks {seen['bar']:.0f}% full, and not {level}%"
        assert seen["outline"] >= 90 or not has_outlines, f"the {name} has no outline"


def with_forced_colors_the_meters_show_half_full_then_full_and_then_empty(open_tab):
    for moves, levels in [
        ([], [52, 52, 49]), (["take_down"], [100, 100, 100]), ([*FITTED, FELT_ON_LEAK], [0, 0, 0]),
    ]:
        tab = open_tab(saved={"moves": moves})
        add_style(tab, HOLD_STILL)
        tab.resize(1280, 800)
        for scheme in ["light", "dark"]:
            force_colors(tab, scheme)
            expect_bars(tab, levels)


def in_any_colors_and_any_window_each_bar_is_as_full_as_its_meter_says(open_tab):
    draw = random.Random(2)
    for house in ["alder", "mill", "harbor", "foundry", "chapel"]:
        tab = open_tab(saved={"job": {"house": house}, "moves": [{"shim": ["upper", draw.randint(1, 4)]}]})
        add_style(tab, HOLD_STILL)
        tab.resize(draw.randint(360, 1300), draw.randint(640, 900))
        levels = tab.run("[...document.querySelectorAll('[role=meter]')].map(it => Number(it.ariaValueNow))")
        expect_bars(tab, levels, has_outlines=False)
        for scheme in ["light", "dark"]:
            force_colors(tab, scheme)
            expect_bars(tab, levels)


def with_forced_colors_nothing_that_the_panel_draws_without_words_is_lost(open_tab):
    tab = open_tab(saved={"moves": [{"lay_felt": 8}]})
    add_style(tab, HOLD_STILL)
    force_colors(tab, "light")
    shapes = "[...document.querySelectorAll('aside :empty:not(svg *)')]"
    count = tab.run(f"{shapes}.map((it, i) => it.classList.add('shape-' + i)).length")
    assert count >= 7, "the three bars and four strips of felt weren't found"
    for i in range(count):
        expect_seen(tab, f".shape-{i}", 40)


run_tests(
    the_crack_the_chalk_a_leak_the_felt_and_a_stroke_all_show,
    a_fitted_door_stays_inside_its_frame_when_a_side_is_planed_too_far,
    in_any_job_and_however_it_was_planed_a_shut_door_is_inside_its_frame,
    a_door_that_binds_by_one_shaving_still_lies_over_its_frame,
    with_forced_colors_the_meters_show_half_full_then_full_and_then_empty,
    in_any_colors_and_any_window_each_bar_is_as_full_as_its_meter_says,
    with_forced_colors_nothing_that_the_panel_draws_without_words_is_lost,
)
