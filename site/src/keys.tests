import test_tabs { BrowserTab, css, open_tab, role }
import ./helpers { begin_stroke, door_shape, text_of }

with test_tabs

fn press_all(tab: BrowserTab, keys: Str) {
  for key in keys.words() { tab.press(key) }
}

test "the keys shim, chalk, listen and lay felt" {
  tab = open_tab("/")
  press_all(tab, "right down")
  expect text_of(tab, "#reading") == "At your ear: 2 mm gap"
  press_all(tab, "space w w w q s s a c")
  expect tab.texts(css("output")) == ["2", "1"]
  expect tab.texts(css("#chalk-left, #felt-left")) == ["3 left", "3 left"]
}

test "a stroke by keyboard stops at the corner" {
  tab = open_tab("/")
  press_all(tab, "t up right right right right right space right right right down space")
  expect door_shape(tab).contains("L 180 0 L 220 4 L 260 4 L 280 4")
  expect tab.count(css(".shaving")) == 1
}

test "holding Space down doesn't gouge the door" {
  tab = open_tab("/")
  press_all(tab, "t up")
  tab.key_down("space")
  for _ in 0..5 { tab.key_repeat("space") }
  tab.key_up("space")
  expect tab.count(css(".stroke")) == 1
  tab.press("escape")
  expect tab.count(css(".stroke, .shaving")) == 0
}

test "carrying the door off in the middle of a stroke takes nothing" {
  tab = open_tab("/")
  tab.press("t")
  begin_stroke(tab, 1, 4)
  press_all(tab, "t t")
  tab.pointer_up()
  expect tab.count(css(".stroke, .shaving")) == 0
}

test "the help opens and closes, and the keys rest while it's open" {
  tab = open_tab("/")
  press_all(tab, "? w")
  expect tab.has_text(role(:dialog), "Add an upper shim")
  tab.click("Close")
  expect tab.count(role(:dialog)) == 0 and tab.texts(css("output")) == ["0", "0"]
}
