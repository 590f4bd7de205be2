import test_tabs { BrowserTab, css, open_tab, role }
import ./helpers { begin_stroke, door_shape, plane }
import ./phone

with test_tabs

const uncut_top = "M 0 0 L 20 0 L 60 0 L 100 0 L 140 0 L 180 0 L 220 0 L 260 0 L 280 0"

fn at_bench() -> BrowserTab {
  tab = open_tab("/")
  tab.click("Take it to the bench")
  tab
}

fn is_uncut(tab: BrowserTab) -> Bool {
  door_shape(tab).starts_with(uncut_top) and tab.count(css(".shaving")) == 0
}

test "a drag shows its stroke, and takes the shaving when it lifts" {
  tab = at_bench()
  begin_stroke(tab, 2, 3)
  expect tab.attribute(css(".stroke"), "d") == "M 80 0 L 100 0 L 140 0 L 160 0"
  expect is_uncut(tab)
  tab.pointer_up()
  plane(tab, 3, 4)
  expect door_shape(tab).starts_with("M 0 0 L 20 0 L 60 0 L 100 4 L 140 8 L 180 4 L 220 0 L 260 0")
  expect tab.count(css(".shaving")) == 2
}

test "Escape calls a stroke off" {
  tab = at_bench()
  begin_stroke(tab, 2, 3)
  tab.press("escape")
  tab.pointer_up()
  expect is_uncut(tab)
}

test "an interrupted touch takes nothing, and the next one works" {
  tab = at_bench()
  tab.finger_down(css("#scene"), 640, 84)
  tab.finger_move(css("#scene"), 800, 84)
  tab.cancel_touch()
  expect is_uncut(tab)
  plane(tab, 1, 1)
  expect not is_uncut(tab)
}

test "a second finger doesn't steer or end the stroke" {
  tab = at_bench()
  tab.finger_down(css("#scene"), 670, 84)
  tab.finger_move(css("#scene"), 710, 84)
  tab.finger_down(css("#scene"), 800, 84, finger: 2)
  tab.finger_move(css("#scene"), 900, 84, finger: 2)
  tab.finger_up(finger: 2)
  expect is_uncut(tab)
  tab.finger_up()
  expect door_shape(tab).starts_with("M 0 0 L 20 0 L 60 4 L 100 0 L 140 0 L 180 0 L 220 0 L 260 0")
}

test "a click takes nothing, and says what to do" {
  tab = at_bench()
  tab.point_at(css("#scene"), 690, 84)
  tab.pointer_down()
  tab.pointer_up()
  expect is_uncut(tab)
  expect tab.texts(role(:alert)) == ["Nothing came off. Drag along one edge, and stay close to it."]
}

test "the plane stops after twelve shavings, and says so" {
  tab = at_bench()
  for _ in 0..13 { plane(tab, 3, 3) }
  expect tab.count(css(".shaving")) == 12
  expect tab.texts(role(:alert)) == ["The plane can't go any deeper there."]
}

test "switching tabs calls a stroke off" {
  tab = at_bench()
  begin_stroke(tab, 2, 3)
  tab.hide()
  tab.show()
  tab.pointer_up()
  expect is_uncut(tab)
}

test "a drag that wanders away from the edge takes nothing" {
  tab = at_bench()
  begin_stroke(tab, 0, 5)
  tab.point_at(css("#scene"), 860, 220)
  tab.pointer_up()
  expect is_uncut(tab)
}

test "a window that changes in the middle of a stroke calls it off" {
  tab = phone.open_phone((390, 760))
  tab.tap("Take it to the bench")
  phone.touch_door(tab, (1.0, 0.0))
  phone.slide_to(tab, (1.0, 2.0 / 3.0))
  tab.resize(390, 700)
  tab.finger_up()
  expect tab.count(css(".fresh-wood")) == 0
  expect tab.texts(role(:alert)) == ["The door moved, so nothing came off."]
}
