import test_tabs { BrowserTab, css }
import ./helpers { plane_first_door, text_of }
import ./phone { Viewport, open_phone, touch_door }

with test_tabs

const card = "[aria-label='Final score']"

fn signed_off(size: Viewport) -> BrowserTab {
  tab = open_phone(size)
  plane_first_door(tab)
  tab.tap("Call it done")
  tab
}

test "a signed-off door can be listened to, and its score is still there afterward" {
  set_time_limit(120s)
  tab = signed_off(each((390, 664), (844, 390), (1024, 700)))
  expect text_of(tab, "#score") == "91"
  is_covered = tab.bounding_box(css(card)).overlaps(tab.bounding_box(css(".wood")))
  if is_covered { tab.tap("Put away") }

  touch_door(tab, (0.0, 8.5 / 15.0))
  tab.finger_up()
  expect text_of(tab, "#reading") == "At your ear: 2 mm gap"

  if is_covered { tab.tap("Show the score") }
  expect text_of(tab, "#score") == "91"
  tab.tap("Next door")
  expect text_of(tab, "aside h2") == "17 Mill Lane"
}
