import test_tabs { css, open_tab, role }
import ./support/doors
import ./support/helpers { on_bench, text_of }
import ./support/inputs { Input, click_at, listen_at, plane }
import ./support/places { at }

with test_tabs

test "the plane stops after twelve shavings, and says so" {
  tab = on_bench()
  for _ in 0..13 { plane(tab, :top, 4, 4) }
  expect tab.count(css(".shaving")) == 12
  expect tab.texts(role(:alert)) == ["The plane can't go any deeper there."]
}

test "a click lays felt, another peels it off, and there are only four strips" {
  tab = open_tab("/")
  click_at(tab, at(:latch, 2))
  expect text_of(tab, "#reading") == "At your ear: sealed with felt"

  // The frame is 2.8 mm out at this corner, which is drawn as 11.2, and the felt lies 3 inside it.
  strip = tab.attribute(css(".felt .pile"), "d") else ""
  expect strip.starts_with("M 288.2 6.8 L") and strip.split('L').list().size == 5
  expect tab.count(css(".strip.is-used")) == 1
  expect text_of(tab, "#felt-left") == "3 left" and text_of(tab, "#quietness") == "28"
  for place in [at(:top, 4), at(:latch, 9), at(:bottom, 4), at(:hinge, 9)] { click_at(tab, place) }
  expect tab.count(css(".felt")) == 4 and text_of(tab, "#reading") == "At your ear: 1 mm gap"
  expect tab.texts(role(:alert)) == ["You're out of felt. Peel a strip off to use it again."]
  click_at(tab, at(:latch, 3))
  expect text_of(tab, "#felt-left") == "1 left" and text_of(tab, "#quietness") == "26"
}

test "a faint strip shows where a click would felt a gap of a shut door, and a drag lays none" {
  tab = open_tab("/")
  faint = css(".planned-felt")
  listen_at(tab, at(:latch, 2))
  expect tab.is_visible("At your ear: 2 mm gap") and tab.count(faint) == 0
  doors.fit(tab)
  for (place, strips) in [(at(:hinge, 6), 0), (at(:hinge, 10), 1)] {
    listen_at(tab, place)
    expect tab.count(faint) == strips
  }

  Input.mouse.drag(tab, [at(:hinge, 10), at(:hinge, 6), at(:hinge, 10)])
  expect text_of(tab, "#quietness, #felt-left") == "91|4 left"
  click_at(tab, at(:hinge, 10))
  expect text_of(tab, "#quietness, #felt-left") == "100|3 left" and tab.count(faint) == 0
}
