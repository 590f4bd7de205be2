import test_tabs { BrowserTab, css, open_tab }
import ./support/helpers { chalk_lines, door_shape, on_bench }
import ./support/inputs { begin_stroke, click_at, plane }
import ./support/places { at }

with test_tabs

test "shims go from none to four, and tilt the door" {
  tab = open_tab("/")
  expect tab.is_disabled("Remove upper shim")
  for _ in 0..4 { tab.click("Add upper shim") }
  expect tab.is_disabled("Add upper shim")
  tab.click("Add lower shim")
  tab.click("Remove upper shim")
  expect tab.texts(css("output")) == ["3", "1"] and tab.count(css(".shim")) == 4

  // The top row moves 3.4 mm toward the latch, and the latch side drops 1.2 mm.
  expect door_shape(tab).starts_with("M 13.6 0 L") and door_shape(tab).contains("L 293.6 4.8 L")
}

test "the shims and the chalk are out of reach on the bench" {
  tab = on_bench()
  expect tab.is_disabled("Add lower shim") and tab.is_disabled("Chalk it")
}

test "chalk marks the door, follows a shim, and comes off under the plane" {
  tab = open_tab("/")
  expect tab.texts(css("#verdict")) == ["It won't shut. It binds on all four edges."]
  tab.click("Chalk it")
  expect chalk_lines(tab, :top) == "1222222"
  for _ in 0..2 { tab.click("Add upper shim") }
  expect chalk_lines(tab, :top) == "1222221"
  expect tab.texts(css("#chalk-left")) == ["3 left"] and tab.is_disabled("Chalk it")

  tab.click("Take it to the bench")
  for _ in 0..2 { plane(tab, :top, 1, 3) }
  expect chalk_lines(tab, :top) == "0002221"
  expect tab.texts(css(".mark text")) == ["+1", "?", "?"]
}

test "a shimmed door stands straight on the bench, and tilts again in the frame" {
  tab = open_tab("/")
  straight = door_shape(tab)
  tab.click("Add lower shim")
  tilted = door_shape(tab)
  tab.click("Take it to the bench")
  expect door_shape(tab) == straight and straight != tilted
  tab.click("Try it in the frame")
  expect door_shape(tab) == tilted
}

test "only a stroke that takes wood off is counted, and the count outlasts a reload" {
  set_time_limit(120s)
  tab = open_tab("/")
  expect tab.is_visible("Strokes 0, par 6")
  for label in ["Add upper shim", "Chalk it"] { tab.click(label) }
  click_at(tab, at(:hinge, 10))
  tab.click("Take it to the bench")
  click_at(tab, at(:top, 3))
  begin_stroke(tab, :top, 1, 3)
  tab.press("escape")
  tab.pointer_up()
  expect tab.count(css(".felt")) == 1 and tab.is_visible("Strokes 0, par 6")

  for _ in 0..13 { plane(tab, :top, 1, 3) }
  expect tab.is_visible("Strokes 12, par 6")
  plane(tab, :top, 1, 4)
  expect tab.is_visible("Strokes 13, par 6")
  tab.reload()
  expect tab.is_visible("Strokes 13, par 6")

  for label in ["Jobs", "Go to 17 Mill Lane", "Scrap it"] { tab.click(label) }
  expect tab.is_visible("Strokes 0, par 11")
}
