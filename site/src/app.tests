import test_tabs { css, open_tab }

with test_tabs

test "the door goes to the bench and back" {
  tab = open_tab("/")
  expect tab.texts(css("aside h2")) == ["4 Alder Close"]
  tab.click("Take it to the bench")
  expect tab.count(css("#scene.at-bench")) == 1
  tab.click("Try it in the frame")
  expect tab.count(css("#scene.at-bench")) == 0
}
