#!/usr/bin/env -S python3 -B
"""Checks that the marks a player goes by can really be seen. A page test finds them in the markup,
even if a style blanks them or something else is painted over them."""
from support.browser import run_tests

HOLD_STILL = """
document.head.appendChild(document.createElement("style")).textContent =
  "* { animation: none !important; transition: none !important }"
"""

# Counts the pixels that plainly differ between two pictures.
COUNT_CHANGES = """
async (...pictures) => {
  const [a, b] = await Promise.all(pictures.map(async base64 => {
    const image = await createImageBitmap(new Blob([Uint8Array.from(atob(base64), it => it.charCodeAt(0))]))
    const pen = new OffscreenCanvas(image.width, image.height).getContext("2d")
    pen.drawImage(image, 0, 0)
    return pen.getImageData(0, 0, image.width, image.height).data
  }))
  let changes = 0
  for (let at = 0; at < a.length; at += 4) {
    if ([0, 1, 2].some(color => Math.abs(a[at + color] - b[at + color]) > 40)) changes += 1
  }
  return changes
}
"""


def pixels_of(tab, selector):
    """How many pixels change when these elements are hidden."""
    pictures = []
    for visibility in ["hidden", ""]:
        tab.run(f"document.querySelectorAll('{selector}').forEach(it => it.style.visibility = '{visibility}')")
        pictures.append(tab.call("Page.captureScreenshot")["data"])
    return tab.run(f"({COUNT_CHANGES})(...{pictures})")


def expect_seen(tab, selector, least):
    tab.until(f"document.querySelector('{selector}')")
    seen = pixels_of(tab, selector)
    assert seen >= least, f"only {seen} pixels of {selector} show"


def the_crack_the_chalk_a_leak_the_felt_and_a_stroke_all_show(open_tab):
    tab = open_tab(saved={"moves": ["chalk"]})
    tab.run(HOLD_STILL)
    tab.click("Play in silence")
    tab.point_at(290, 384)
    assert pixels_of(tab, ".nothing") == 0, "the picture doesn't hold still"
    expect_seen(tab, ".crack", 10_000)
    expect_seen(tab, "#mark-3", 100)

    tab.point_at(430, 144)
    expect_seen(tab, "#leak-8 .slit", 150)
    tab.click()
    expect_seen(tab, ".felt", 800)

    tab.click("Take it to the bench")
    tab.point_at(670, 84)
    tab.send_mouse("mousePressed", button="left", clickCount=1)
    tab.point_at(870, 84)
    expect_seen(tab, ".stroke", 300)


run_tests(the_crack_the_chalk_a_leak_the_felt_and_a_stroke_all_show)
