// What calls off a stroke, and how the keys and a pointer share the plane. Undo has its own tests.
import test_tabs { css, open_tab, role }
import ./support/helpers { door_shape, is_uncut, on_bench, open_saved, saved_moves, text_of }
import ./support/inputs { Input, begin_stroke, plane, press_all }
import ./support/places { at, stretch, top_right }

with test_tabs

test "Escape calls a stroke off" {
  tab = on_bench()
  begin_stroke(tab, :top, 3, 4)
  tab.press("escape")
  tab.pointer_up()
  expect is_uncut(tab)
}

test "Escape leaves the plane where it is, for another try" {
  tab = open_tab("/")
  press_all(tab, "t up right right space right escape")
  expect tab.count(css(".stroke")) == 0 and tab.count(css(".plane")) == 1
  expect tab.is_visible("Strokes 0, par 6")
  press_all(tab, "space space")
  expect saved_moves(tab) == [:take_down, :plane(stretch(:top, 4, 4))]
}

// It tries whatever buttons the corner has, so it covers a dialog that's added there later.
test "however the plane is held, any dialog calls the stroke off" {
  set_time_limit(120s)
  input = each(Input.all)
  var dialogs = 0
  tab = on_bench()
  for i in 1..=tab.count(css(".corner > button")) {
    input.hold_stroke(tab)
    before = saved_moves(tab)
    tab.press_in(css(".corner > button:nth-of-type({i})"), "enter")
    has_dialog = tab.count(role(:dialog)) == 1
    if has_dialog {
      dialogs += 1
      tab.press("escape")
    }

    input.lift(tab)
    expect (saved_moves(tab) == before) == has_dialog
    tab.press("escape")
    for _ in 0..2 { tab.press("t") }
  }

  expect dialogs >= 2
}

test "opening the help in the middle of a stroke takes nothing" {
  tab = open_tab("/")
  tab.press("t")
  begin_stroke(tab, :top, 2, 5)
  tab.press("?")
  tab.pointer_up()
  expect tab.count(role(:dialog)) == 1 and tab.count(css(".stroke, .shaving")) == 0
}

test "carrying the door off in the middle of a stroke takes nothing" {
  tab = open_tab("/")
  tab.press("t")
  begin_stroke(tab, :top, 2, 5)
  press_all(tab, "t t")
  tab.pointer_up()
  expect tab.count(css(".stroke, .shaving")) == 0
}

test "another tab's move calls off a stroke that's under way" {
  tab = open_saved(`{"moves":["take_down"]}`)
  begin_stroke(tab, :top, 3, 4)
  tab.store(:unsent, "progress", `{"job":{"house":"mill"},"moves":["take_down"]}`)
  tab.pointer_up()
  expect text_of(tab, "aside h2") == "17 Mill Lane" and tab.count(css(".fresh-wood")) == 0
}

test "a window that changes in the middle of a stroke calls it off" {
  tab = on_bench((390, 760))
  Input.finger.land(tab, top_right)
  Input.finger.slide(tab, at(:latch, 10.5))
  tab.resize(390, 700)
  tab.finger_up()
  expect tab.count(css(".fresh-wood")) == 0
  expect tab.texts(role(:alert)) == ["The door moved, so nothing came off."]
}

test "switching tabs calls a stroke off" {
  tab = on_bench()
  begin_stroke(tab, :top, 3, 4)
  tab.hide()
  tab.show()
  tab.pointer_up()
  expect is_uncut(tab)
}

// Some phones ask for the menu whenever a finger rests, though there's none to show.
test "the browser's own menu calls a stroke off too, unless a finger holds it" {
  input = each(Input.all)
  tab = on_bench()
  input.hold_stroke(tab)
  tab.fire_event(css("#scene"), "contextmenu")
  input.lift(tab)
  expect is_uncut(tab) == (input != :finger)
}

test "an interrupted touch takes nothing, and the next one works" {
  tab = on_bench()
  begin_stroke(tab, :top, 1, 4, by: :finger)
  tab.cancel_touch()
  expect is_uncut(tab)
  plane(tab, :top, 2, 2)
  expect not is_uncut(tab)
}

test "the mouse doesn't steer a stroke that the keys began" {
  tab = open_tab("/")
  press_all(tab, "t up right space right")
  Input.mouse.slide(tab, at(:top, 7))
  tab.press("space")
  expect door_shape(tab).starts_with("M 0 0 L 20 0 L 60 4 L 100 4 L 140 0 L 180 0 L 220 0 L 260 0")
}

test "the keys don't cut while the mouse holds the plane" {
  tab = open_tab("/")
  tab.press("t")
  begin_stroke(tab, :top, 2, 3)
  press_all(tab, "space right space")
  expect tab.count(css(".shaving")) == 0
  tab.pointer_up()
  expect door_shape(tab).starts_with("M 0 0 L 20 0 L 60 4 L 100 4 L 140 0 L 180 0 L 220 0 L 260 0")
}

test "the mouse takes the plane over from the keys, whose stroke takes nothing" {
  tab = open_tab("/")
  press_all(tab, "t up space right")
  expect tab.count(css(".stroke")) == 1
  plane(tab, :latch, 1, 3)
  expect saved_moves(tab) == [:take_down, :plane(stretch(:latch, 1, 3))]
  expect tab.count(css(".stroke")) == 0 and tab.is_visible("Strokes 1, par 6")
}
