import test_tabs { BrowserTab, css, open_tab, role }
import ./support/helpers { text_of }
import ./support/inputs { Input, click_at, listen_at }
import ./support/places { at }

with test_tabs

fn levels(tab: BrowserTab) -> List<Text> {
  ["bass", "middle", "treble"].map(
    range => tab.attribute(css("#level-{range}"), "aria-valuenow") else ""
  )
}

// The first door starts 6 mm ajar, with three gaps of 2 mm and six of 1 mm.
test "the meter shows what reaches the hallway, with the door on and off" {
  tab = open_tab("/")

  // The powers are 960, 1136 and 1152, which come to 3248.
  expect levels(tab) == ["49", "52", "52"] and text_of(tab, "#quietness") == "26"
  tab.click("Take it to the bench")
  expect levels(tab) == ["100", "100", "100"] and text_of(tab, "#quietness") == "1"
}

test "the ear measures a gap, and the score stays that of the hallway" {
  tab = open_tab("/")
  listen_at(tab, at(:latch, 2))

  // The powers are 240, 1591 and 2044.
  expect text_of(tab, "#reading") == "At your ear: 2 mm gap"
  expect levels(tab) == ["35", "56", "60"] and text_of(tab, "#quietness") == "26"
  listen_at(tab, at(:latch, 10))
  expect text_of(tab, "#reading") == "At your ear: no gap"
  tab.hover("Chalk it")
  expect text_of(tab, "#reading") == "Heard from the hallway"
}

test "a leak lights up once the ear has passed it, and goes out when it's shimmed shut" {
  tab = open_tab("/")
  expect tab.count(css(".leak")) == 0
  listen_at(tab, at(:latch, 5))
  listen_at(tab, at(:top, 3))
  expect tab.count(css(".leak")) == 2 and tab.count(css("#leak-10, #leak-11")) == 2
  for _ in 0..2 { tab.click("Add upper shim") }
  expect tab.count(css(".leak")) == 0
}

test "a click lays felt, another peels it off, and there are only four strips" {
  tab = open_tab("/")
  click_at(tab, at(:latch, 2))
  expect text_of(tab, "#reading") == "At your ear: sealed with felt"

  // The frame is 2.8 mm out at this corner, which is drawn as 11.2, and the felt lies 3 inside it.
  strip = tab.attribute(css(".felt .pile"), "d") else ""
  expect strip.starts_with("M 288.2 6.8 L") and strip.split('L').list().size == 5
  expect tab.count(css(".strip.is-used")) == 1
  expect text_of(tab, "#felt-left") == "3 left" and text_of(tab, "#quietness") == "28"
  for place in [at(:top, 4), at(:latch, 9), at(:bottom, 4), at(:hinge, 9)] { click_at(tab, place) }
  expect tab.count(css(".felt")) == 4 and text_of(tab, "#reading") == "At your ear: 1 mm gap"
  expect tab.texts(role(:alert)) == ["You're out of felt. Peel a strip off to use it again."]
  click_at(tab, at(:latch, 3))
  expect text_of(tab, "#felt-left") == "1 left" and text_of(tab, "#quietness") == "26"
}

test "a finger slides or taps to listen, and taps again to lay felt" {
  tab = open_tab("/")
  Input.finger.drag(tab, [at(:latch, 6), at(:latch, 4)])
  expect text_of(tab, "#reading") == "At your ear: 1 mm gap"
  for strips in [0, 1] {
    Input.finger.drag(tab, [at(:latch, 2)])
    expect tab.count(css(".felt")) == strips
  }
}

test "the ear is drawn beside its spot, and what it found is forgotten once the door comes off" {
  tab = open_tab("/")
  listen_at(tab, at(:latch, 2))
  expect (tab.attribute(css("#ear"), "style") else "").contains("246px 60px")
  expect tab.count(css(".leak")) == 3
  tab.click("Take it to the bench")
  tab.click("Try it in the frame")
  expect tab.count(css(".leak, #ear")) == 0
}
