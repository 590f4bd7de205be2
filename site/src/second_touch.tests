// Pinches, and other touches beside the one that holds the tool.
import random
import test_tabs { css, role }
import ./fitting { Move }
import ./rim { Edge }
import ./support/helpers { cuts, is_uncut, on_bench, open_phone, saved_moves }
import ./support/inputs { Input, begin_stroke, land_finger, slide_finger }
import ./support/places { at, bottom_left, bottom_right, spot_at, stretch, top_left, top_right }
import ./support/windows { expect_rim_clear }

with test_tabs

const pinched = "Nothing came off. A second touch called off the stroke."

test "a second finger calls the stroke off, and makes none of its own" {
  tab = on_bench()
  begin_stroke(tab, :top, 2, 2, by: :finger)
  land_finger(tab, at(:top, 4.75).in_window(tab), finger: 2)
  slide_finger(tab, at(:top, 7.25).in_window(tab), finger: 2)
  tab.finger_up(finger: 2)
  expect is_uncut(tab)
  tab.finger_up()
  expect is_uncut(tab)
}

test "a pinch takes nothing and says why, whichever finger lifts first, and the next drag cuts" {
  (lifted, left, onward) = each((1, 2, 255.0), (2, 1, 65.0))
  tab = on_bench((360, 640))
  land_finger(tab, (287.0, 145.0))
  land_finger(tab, (287.0, 175.0), finger: 2)
  slide_finger(tab, (287.0, 105.0))
  slide_finger(tab, (287.0, 215.0), finger: 2)
  tab.finger_up(finger: lifted)
  slide_finger(tab, (287.0, onward), finger: left)
  tab.finger_up(finger: left)
  expect tab.is_visible("Strokes 0, par 6") and tab.texts(role(:alert)) == [pinched]

  Input.finger.drag(tab, [top_left, top_right])
  expect cuts(tab) == [stretch(:top, 1, 7)] and tab.count(role(:alert)) == 0
}

// When the other finger lands and lifts, as finger 1 runs along an edge.
type Timing = before | briefly | until_after | until_before

test "wherever and whenever another finger lands, no finger cuts, and the page says why" {
  set_time_limit(240s)
  timing = each(Timing.all)
  tab = on_bench((360, 640))

  // This grays Undo out, so that a finger may land on that too.
  Input.finger.drag(tab, [bottom_left, bottom_right])
  var rng = random.new(Int(timing))
  for target in [
    ".wood",
    ".corner [aria-label=Jobs]",
    "[aria-label=Undo]",
    ".meter",
    ".chalk button",
  ] {
    box = tab.bounding_box(css(target))
    other = (
      box.x + box.width * (0.2 + 0.6 * rng.float()),
      box.y + box.height * (0.2 + 0.6 * rng.float()),
    )
    edge = Edge.all[rng.below(4)]
    if timing == :before { land_finger(tab, other, finger: 2) }
    Input.finger.land(tab, at(edge, 0.5))
    Input.finger.slide(tab, at(edge, 3.5))
    expect tab.count(css(".stroke")) == if timing == :before { 0 } else { 1 }
    if timing != :before { land_finger(tab, other, finger: 2) }
    if timing == :briefly { tab.finger_up(finger: 2) }
    Input.finger.slide(tab, at(edge, 6.5))
    expect tab.count(css(".stroke")) == 0
    if timing == :until_before { tab.finger_up(finger: 2) }
    tab.finger_up()
    if timing is :before | :until_after { tab.finger_up(finger: 2) }
    expect cuts(tab) == [stretch(:bottom, 1, 7)] and tab.texts(role(:alert)) == [pinched]
  }
}

test "in the smallest windows, the reason for that is clear of the rim" {
  size = each((320, 550), (568, 320))
  tab = on_bench(size)
  for finger in [1, 2] {
    land_finger(tab, at(:latch, F64(4 + 3 * finger)).in_window(tab), finger: finger)
  }

  for finger in [1, 2] { tab.finger_up(finger: finger) }
  expect tab.texts(role(:alert)) == [pinched]
  expect_rim_clear(tab, size)
}

test "a finger that lands again while the other is still down doesn't cut either" {
  tab = on_bench((360, 640))
  land_finger(tab, (287.0, 145.0))
  land_finger(tab, (287.0, 175.0), finger: 2)
  tab.finger_up()
  Input.finger.drag(tab, [top_left, top_right])
  tab.finger_up(finger: 2)
  expect cuts(tab) == [] and tab.texts(role(:alert)) == [pinched]
}

test "a mouse's stroke ignores fingers on the scene, even if the browser then cancels them" {
  tab = on_bench((1280, 800))
  begin_stroke(tab, :top, 2, 2)
  Input.finger.land(tab, at(:top, 4.5))
  land_finger(tab, at(:latch, 6).in_window(tab), finger: 2)
  Input.finger.slide(tab, top_right)
  if each(false, true) {
    tab.cancel_touch()
  } else {
    for finger in [1, 2] { tab.finger_up(finger: finger) }
  }

  expect cuts(tab) == [] and tab.count(role(:alert)) == 0
  tab.pointer_up()
  expect cuts(tab) == [stretch(:top, 2, 2)]
}

test "in the frame, a second finger is still ignored" {
  tab = open_phone((360, 640))
  leak = at(:latch, 2).in_window(tab)
  for _ in 0..2 {
    land_finger(tab, leak)
    land_finger(tab, at(:hinge, 9).in_window(tab), finger: 2)
    for finger in [2, 1] { tab.finger_up(finger: finger) }
  }

  expect saved_moves(tab) == [Move.lay_felt(spot_at(:latch, 2))] and tab.count(role(:alert)) == 0
}
