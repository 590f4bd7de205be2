import test_tabs { BrowserTab, css, role }
import ./support/helpers { chalk_lines, go_to, open_phone }
import ./support/inputs { Input, run_out_of_felt }
import ./support/places { at, bottom_right, middle_of_door, top_left, top_right }
import ./support/windows { Viewport, any_windows, expect_apart, expect_rim_clear }

with test_tabs

const phones = [(390, 664), (320, 568), (360, 640), (375, 553), (430, 740), (844, 390), (667, 375)]

fn mill_door_on_bench(size: Viewport) -> BrowserTab {
  tab = open_phone(size)
  go_to(tab, "17 Mill Lane")
  for _ in 0..3 { tab.tap("Add lower shim") }
  tab.tap("Chalk it")
  tab.tap("Take it to the bench")
  tab
}

fn expect_swipe_shaves_latch_side(tab: BrowserTab) {
  expect chalk_lines(tab, :latch) == "222222222221110"
  Input.finger.drag(tab, [top_right, bottom_right])
  expect chalk_lines(tab, :latch) == "111111111110000"
  expect tab.count(css(".fresh-wood")) == 15 and tab.count(css(".shaving")) == 1
}

test "on a phone, a swipe from corner to corner shaves the whole latch side" {
  set_time_limit(120s)
  expect_swipe_shaves_latch_side(mill_door_on_bench(phones[each(0..7)]))
}

test "so it does after the phone is turned" {
  tab = mill_door_on_bench((390, 664))
  tab.resize(844, 390)
  expect_swipe_shaves_latch_side(tab)
}

test "on a phone, a swipe along the top shaves it, and presses no button" {
  tab = mill_door_on_bench((390, 664))
  expect chalk_lines(tab, :top) == "1244420"
  Input.finger.drag(tab, [top_right, top_left])
  expect chalk_lines(tab, :top) == "0133310"
  expect tab.count(role(:dialog)) == 0 and tab.is_visible("Turn sound on")
}

fn expect_clear_in_any_window(tab: BrowserTab, seed: Int) {
  for size in any_windows(seed) {
    tab.resize(size.0, size.1)
    expect_rim_clear(tab, size)
    expect_apart(
      tab.bounding_boxes(css(".corner button, .notice")),
      tab.bounding_box(css(".stage")),
    )
  }
}

// The shims swing the door as far as it goes, and a notice is showing in both places.
test "in any window, nothing covers the rim or the buttons beside it" {
  set_time_limit(120s)
  (hinge, seed) = each(("upper", 1), ("lower", 2))
  tab = open_phone((390, 664))
  for _ in 0..4 { tab.tap("Add {hinge} shim") }
  tab.tap("Chalk it")
  run_out_of_felt(tab)
  expect tab.is_visible(css(".notice"))
  expect_clear_in_any_window(tab, seed)

  tab.tap("Take it to the bench")
  Input.finger.drag(tab, [middle_of_door, at(:top, 4, inward: 9.0)])
  expect tab.is_visible(css(".notice"))
  expect_clear_in_any_window(tab, seed)
}
