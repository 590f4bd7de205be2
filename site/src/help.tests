import test_tabs { css, open_tab, role }
import ./support/inputs { press_all }

with test_tabs

test "the help opens and closes, and the keys rest while it's open" {
  tab = open_tab("/")
  press_all(tab, "? w")
  expect tab.has_text(role(:dialog), "Add an upper shim")
  tab.click("Close")
  expect tab.count(role(:dialog)) == 0 and tab.texts(css("output")) == ["0", "0"]
}

test "the help explains par and stars" {
  tab = open_tab("/")
  tab.press("?")
  expect tab.has_text(role(:dialog), "Par is the fewest strokes that can score 100")
  expect tab.has_text(role(:dialog), "one star for 90 to 99, two for 100, and three for 100 in par")
}

test "the help explains Undo, and lists its keys" {
  tab = open_tab("/")
  tab.press("?")
  for words in ["takes back your last move", "Z, and Ctrl+Z or Cmd+Z", "It stops at a stroke"] {
    expect tab.has_text(role(:dialog), words)
  }

  expect tab.count(css("dialog kbd:not(:has(kbd))", text: "Z")) == 2
}
