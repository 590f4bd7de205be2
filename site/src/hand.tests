import random
import test_tabs { css, open_tab, role }
import ./outline { Outline }
import ./support/doors
import ./support/helpers {
  blue_line, door_shape, is_uncut, on_bench, open_phone, saved_game, saved_moves, text_of,
}
import ./support/inputs {
  Input, begin_stroke, click_at, land_finger, listen_at, plane, run_out_of_felt, slide_finger,
}
import ./support/places { at, middle_of, stretch }
import ./support/windows { any_windows }

with test_tabs

test "a drag shows its stroke, and takes the shaving when it lifts" {
  tab = on_bench()
  begin_stroke(tab, :top, 3, 4)
  expect blue_line(tab) == "M 80 0 L 100 0 L 140 0 L 160 0"
  expect is_uncut(tab)
  tab.pointer_up()
  plane(tab, :top, 4, 5)
  expect door_shape(tab).starts_with("M 0 0 L 20 0 L 60 0 L 100 4 L 140 8 L 180 4 L 220 0 L 260 0")
  expect tab.count(css(".shaving")) == 2
}

test "a stroke that runs on past the corner still shows" {
  tab = on_bench()
  begin_stroke(tab, :top, 6, 7)
  Input.mouse.slide(tab, at(:top, 9.5))
  expect tab.count(css(".stroke")) == 1
  tab.pointer_up()
  expect tab.count(css(".fresh-wood")) == 2
}

test "a second finger calls the stroke off, and makes none of its own" {
  tab = on_bench()
  begin_stroke(tab, :top, 2, 2, by: :finger)
  land_finger(tab, at(:top, 4.75).in_window(tab), finger: 2)
  slide_finger(tab, at(:top, 7.25).in_window(tab), finger: 2)
  tab.finger_up(finger: 2)
  expect is_uncut(tab)
  tab.finger_up()
  expect is_uncut(tab)
}

test "a click takes nothing, and says what to do" {
  tab = on_bench()
  click_at(tab, at(:top, 2))
  expect is_uncut(tab)
  expect tab.texts(role(:alert)) == ["Nothing came off. Drag along one edge, and stay close to it."]
}

test "a click that wobbles across the middle of a spot takes nothing either" {
  tab = on_bench()
  Input.mouse.drag(tab, [at(:top, 2.975), at(:top, 3.025)])
  expect is_uncut(tab)
  expect tab.texts(role(:alert)) == ["Nothing came off. Drag along one edge, and stay close to it."]
}

test "the plane stops after twelve shavings, and says so" {
  tab = on_bench()
  for _ in 0..13 { plane(tab, :top, 4, 4) }
  expect tab.count(css(".shaving")) == 12
  expect tab.texts(role(:alert)) == ["The plane can't go any deeper there."]
}

test "a drag that wanders away from the edge takes nothing" {
  tab = on_bench()
  begin_stroke(tab, :top, 1, 6)
  Input.mouse.slide(tab, at(:top, 6.25, inward: 3.4))
  tab.pointer_up()
  expect is_uncut(tab)
}

// The drags begin on the rim. They end beside the edge, past its corners or well away from it.
test "wherever a drag ends, letting go cuts the stroke that was showing, or else nothing" {
  set_time_limit(120s)
  tab = on_bench()
  var rng = random.new(3), cuts = 0
  for i in 0..24 {
    edge = Edge.all[i % 4]
    wood = Outline.of_door(saved_game(tab).work().door)
    from = layout.bench.plus(wood.point(edge.first + rng.below(edge.last - edge.first + 1)))
    (ahead, aside) = (F64(rng.below(701) - 350), F64(rng.below(201) - 100))
    (dx, dy) = if edge.is_upright() { (aside, ahead) } else { (ahead, aside) }
    tab.point_at(css("#scene"), from.x, from.y)
    tab.pointer_down()
    tab.point_at(css("#scene"), min(from.x + dx, 1100.0), (from.y + dy).clamp(0.0, 800.0))
    shown = blue_line(tab)

    before = saved_moves(tab).size
    tab.pointer_up()
    if saved_moves(tab)[before..] is [:plane(taken)] {
      expect shown == wood.line(taken)
      cuts += 1
    } else {
      expect shown is none and saved_moves(tab).size == before
    }
  }

  expect 8 <= cuts <= 20
}

// Each window gets one stroke that's finished, and one that the change to the next window
// interrupts.
test "in any window, the spots that are cut are those that a finger passed on a still door" {
  set_time_limit(120s)
  tab = on_bench((1280, 800))
  var rng = random.new(8), moves: List<Move> = [:take_down]
  for i, size in any_windows(8) {
    edge = Edge.all[i / 2 % 4]
    count = edge.last - edge.first + 1
    (a, b) = (1 + rng.below(count), 1 + rng.below(count))
    (start, end) = (at(edge, F64(min(a, b)) - 0.5), at(edge, F64(max(a, b)) + 0.5))
    (from, to) = if rng.chance(0.5) { (start, end) } else { (end, start) }

    Input.finger.land(tab, from)
    Input.finger.slide(tab, to)
    tab.resize(size.0, size.1)
    if i % 3 == 0 { Input.finger.slide(tab, to) }
    tab.finger_up()
    expect saved_moves(tab) == moves

    Input.finger.drag(tab, [from, to])
    moves.push(:plane(stretch(edge, a, b)))
    expect saved_moves(tab) == moves
  }
}

test "in the smallest windows, a finger can listen at every spot" {
  set_time_limit(300s)
  tab = open_phone(each((320, 550), (568, 320)))
  var gaps = List<Spot>()
  for place in rim.spots {
    Input.finger.drag(tab, [middle_of(place)])
    reading = text_of(tab, "#reading")
    expect reading.starts_with("At your ear")
    if reading.ends_with("mm gap") { gaps.push(place) }
  }

  expect gaps == [7, 8, 9, 10, 11, 22, 23, 34, 35]
}

test "a faint strip shows where a click would felt a gap of a shut door, and a drag lays none" {
  tab = open_tab("/")
  faint = css(".planned-felt")
  listen_at(tab, at(:latch, 2))
  expect tab.is_visible("At your ear: 2 mm gap") and tab.count(faint) == 0
  doors.fit(tab)
  for (place, strips) in [(at(:hinge, 6), 0), (at(:hinge, 10), 1)] {
    listen_at(tab, place)
    expect tab.count(faint) == strips
  }

  Input.mouse.drag(tab, [at(:hinge, 10), at(:hinge, 6), at(:hinge, 10)])
  expect text_of(tab, "#quietness, #felt-left") == "91|4 left"
  click_at(tab, at(:hinge, 10))
  expect text_of(tab, "#quietness, #felt-left") == "100|3 left" and tab.count(faint) == 0
}

test "a notice outlasts a shim and a chalking, and goes when the ear is moved by a key" {
  tab = open_tab("/")
  run_out_of_felt(tab)
  for key in ["w", "c"] {
    tab.press(key)
    expect tab.texts(role(:alert)) == ["You're out of felt. Peel a strip off to use it again."]
  }

  expect text_of(tab, "output, #chalk-left") == "1|0|3 left"
  tab.press("up")
  expect tab.count(role(:alert)) == 0
}
