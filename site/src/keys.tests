import test_tabs { css, open_tab }
import ./support/doors
import ./support/helpers { door_shape, text_of }
import ./support/inputs { press_all }

with test_tabs

test "the keys shim, chalk, listen and lay felt" {
  tab = open_tab("/")
  press_all(tab, "right down")
  expect text_of(tab, "#reading") == "At your ear: 2 mm gap"
  press_all(tab, "space w w w q s s a c")
  expect tab.texts(css("output")) == ["2", "1"]
  expect tab.texts(css("#chalk-left, #felt-left")) == ["3 left", "3 left"]
}

test "the keys can go back to the hallway from a door that's signed off" {
  tab = open_tab("/")
  doors.fit(tab)
  tab.click("Call it done")
  tab.press("left")
  expect text_of(tab, "#reading") == "At your ear: no gap"
  tab.press("escape")
  expect text_of(tab, "#reading") == "Heard from the hallway"
}

test "a stroke by keyboard stops at the corner" {
  tab = open_tab("/")
  press_all(tab, "t up right right right right right space right right right down space")
  expect door_shape(tab).contains("L 180 0 L 220 4 L 260 4 L 280 4")
  expect tab.count(css(".shaving")) == 1
}

test "holding Space down doesn't gouge the door" {
  tab = open_tab("/")
  press_all(tab, "t up")
  tab.key_down("space")
  for _ in 0..5 { tab.key_repeat("space") }
  tab.key_up("space")
  expect tab.count(css(".stroke")) == 1
  tab.press("escape")
  expect tab.count(css(".stroke, .shaving")) == 0
}

test "a held arrow runs along the rim, but any other key acts once" {
  tab = open_tab("/")
  tab.press("right")
  for key in ["down", "w"] {
    tab.key_down(key)
    for _ in 0..2 { tab.key_repeat(key) }
    tab.key_up(key)
  }

  expect (tab.attribute(css("#ear"), "style") else "").contains("250px 142px")
  expect tab.texts(css("output")) == ["1", "0"]
}
