// How the page tests open the page, and read it back.
import json
import test_tabs { BrowserTab, css, open_blank_tab }
import ../progress { Progress }
import ./inputs { plane }
import ./windows { Viewport }

pub fn open_phone(size: Viewport) -> BrowserTab {
  tab = open_blank_tab()
  tab.add_touch_screen()
  tab.resize(size.0, size.1)
  tab.visit("/")
  tab.tap("Play in silence")
  tab
}

pub fn go_to(tab: BrowserTab, address: Str) {
  tab.tap("Jobs")
  tab.tap("Go to {address}")
}

pub fn text_of(tab: BrowserTab, selector: Str) -> Text { tab.texts(css(selector)).join("|") }

// The stars inside this element, which have to be drawn as a screen reader is told them.
pub fn stars_in(tab: BrowserTab, selector: Str) -> Int {
  earned = tab.count(css("{selector} .stars .is-earned svg"))
  expect tab.count(css("{selector} .stars svg")) == 3
  expect tab.attribute(css("{selector} [role=img]"), "aria-label") == "{earned} of 3 stars"
  earned
}

pub fn saved_game(tab: BrowserTab) -> Progress {
  json.decode<Progress>(tab.stored(:unsent, "progress") else panic("nothing saved"))
}

pub fn door_shape(tab: BrowserTab) -> Text {
  tab.attribute(css(".wood"), "d") else panic("no door")
}

// With two upper shims, the top of the first door needs 1, 2, 2, 2, 2, 2 and 1 shavings. The latch
// side needs one from spot 4, two from 8 and three from 12, and the bottom one up to spot 4.
pub fn plane_first_door(tab: BrowserTab, is_last_stroke_left: Bool = false) {
  for _ in 0..2 { tab.click("Add upper shim") }
  tab.click("Take it to the bench")
  for (first, last) in [(1, 7), (2, 6)] { plane(tab, :top, first, last) }
  for first in [4, 8, 12] { plane(tab, :latch, first, 15) }
  if not is_last_stroke_left { plane(tab, :bottom, 1, 4) }
  tab.click("Try it in the frame")
}
