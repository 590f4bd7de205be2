// Steps that the page tests share. They work out the scene's coordinates for themselves.
import json
import test_tabs { BrowserTab, css }
import ./progress { Progress }

// The middle of a spot of a new door, whose top left corner is at `left`.
fn middle_of(spot: Int, left: F64) -> (F64, F64) {
  (x, y) = match spot {
    0..=6 => (20 + 40 * spot, 0)
    7..=21 => (280, 20 + 40 * (spot - 7))
    22..=28 => (20 + 40 * (28 - spot), 600)
    else => (0, 20 + 40 * (43 - spot))
  }

  (left + F64(x), 84.0 + F64(y))
}

// Holds the plane down from just before one spot on the bench to just after another.
pub fn begin_stroke(tab: BrowserTab, first: Int, last: Int) {
  ((x1, y1), (x2, y2)) = (middle_of(first, 630.0), middle_of(last, 630.0))
  (dx, dy) = match first {
    0..=6 => (19.0, 0.0)
    7..=21 => (0.0, 19.0)
    22..=28 => (-19.0, 0.0)
    else => (0.0, -19.0)
  }

  tab.point_at(css("#scene"), x1 - dx, y1 - dy)
  tab.pointer_down()
  tab.point_at(css("#scene"), x2 + dx, y2 + dy)
}

pub fn plane(tab: BrowserTab, first: Int, last: Int) {
  begin_stroke(tab, first, last)
  tab.pointer_up()
}

// Moves the mouse to a spot of the door in its frame.
pub fn listen_at(tab: BrowserTab, spot: Int) {
  (x, y) = middle_of(spot, 150.0)
  tab.point_at(css("#scene"), x, y)
}

pub fn click_at(tab: BrowserTab, spot: Int) {
  listen_at(tab, spot)
  tab.pointer_down()
  tab.pointer_up()
}

pub fn text_of(tab: BrowserTab, selector: Str) -> Text { tab.texts(css(selector)).join("|") }

// The stars inside this element, which have to be drawn as a screen reader is told them.
pub fn stars_in(tab: BrowserTab, selector: Str) -> Int {
  earned = tab.count(css("{selector} .stars .is-earned svg"))
  expect tab.count(css("{selector} .stars svg")) == 3
  expect tab.attribute(css("{selector} [role=img]"), "aria-label") == "{earned} of 3 stars"
  earned
}

pub fn saved_game(tab: BrowserTab) -> Progress {
  json.decode<Progress>(tab.stored(:unsent, "progress") else panic("nothing saved"))
}

pub fn door_shape(tab: BrowserTab) -> Text {
  tab.attribute(css(".wood"), "d") else panic("no door")
}

// With two upper shims, the top of the first door needs 1, 2, 2, 2, 2, 2 and 1 shavings. The latch
// side needs one from spot 10, two from 14 and three from 18, and the bottom one from spot 25.
pub fn plane_first_door(tab: BrowserTab, is_last_stroke_left: Bool = false) {
  for _ in 0..2 { tab.click("Add upper shim") }
  tab.click("Take it to the bench")
  for (first, last) in [(0, 6), (1, 5), (10, 21), (14, 21), (18, 21)] { plane(tab, first, last) }
  if not is_last_stroke_left { plane(tab, 25, 28) }
  tab.click("Try it in the frame")
}
