import test_tabs { BrowserTab, css, open_tab }
import ./support/helpers { text_of }
import ./support/inputs { listen_at }
import ./support/places { at }

with test_tabs

fn levels(tab: BrowserTab) -> List<Text> {
  ["bass", "middle", "treble"].map(
    range => tab.attribute(css("#level-{range}"), "aria-valuenow") else ""
  )
}

// The first door starts 6 mm ajar, with three gaps of 2 mm and six of 1 mm.
test "the meter shows what reaches the hallway, with the door on and off" {
  tab = open_tab("/")

  // The powers are 960, 1136 and 1152, which come to 3248.
  expect levels(tab) == ["49", "52", "52"] and text_of(tab, "#quietness") == "26"
  tab.click("Take it to the bench")
  expect levels(tab) == ["100", "100", "100"] and text_of(tab, "#quietness") == "1"
}

test "the ear measures a gap, and the score stays that of the hallway" {
  tab = open_tab("/")
  listen_at(tab, at(:latch, 2))

  // The powers are 240, 1591 and 2044.
  expect text_of(tab, "#reading") == "At your ear: 2 mm gap"
  expect levels(tab) == ["35", "56", "60"] and text_of(tab, "#quietness") == "26"
  listen_at(tab, at(:latch, 10))
  expect text_of(tab, "#reading") == "At your ear: no gap"
  tab.hover("Chalk it")
  expect text_of(tab, "#reading") == "Heard from the hallway"
}

test "the meters' bars are as long as their levels" {
  tab = open_tab("/")
  listen_at(tab, at(:latch, 2))
  for (range, level) in [("bass", 35), ("middle", 56), ("treble", 60)] {
    bar = tab.bounding_box(css("#level-{range} div"))
    track = tab.bounding_box(css("#level-{range}"))
    expect (100.0 * bar.width / track.width).is_near(F64(level), 0.5)
  }
}
