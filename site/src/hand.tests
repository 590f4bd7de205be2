import random
import test_tabs { BrowserTab, css, open_tab, role }
import ./helpers { begin_stroke, door_shape, plane, saved_game }
import ./outline { Outline }
import ./phone { along }

with test_tabs

const uncut_top = "M 0 0 L 20 0 L 60 0 L 100 0 L 140 0 L 180 0 L 220 0 L 260 0 L 280 0"

fn at_bench() -> BrowserTab {
  tab = open_tab("/")
  tab.click("Take it to the bench")
  tab
}

fn is_uncut(tab: BrowserTab) -> Bool {
  door_shape(tab).starts_with(uncut_top) and tab.count(css(".shaving")) == 0
}

test "a drag shows its stroke, and takes the shaving when it lifts" {
  tab = at_bench()
  begin_stroke(tab, 2, 3)
  expect tab.attribute(css(".stroke"), "d") == "M 80 0 L 100 0 L 140 0 L 160 0"
  expect is_uncut(tab)
  tab.pointer_up()
  plane(tab, 3, 4)
  expect door_shape(tab).starts_with("M 0 0 L 20 0 L 60 0 L 100 4 L 140 8 L 180 4 L 220 0 L 260 0")
  expect tab.count(css(".shaving")) == 2
}

test "a stroke that runs on past the corner still shows" {
  tab = at_bench()
  begin_stroke(tab, 5, 6)
  tab.point_at(css("#scene"), 990, 84)
  expect tab.count(css(".stroke")) == 1
  tab.pointer_up()
  expect tab.count(css(".fresh-wood")) == 2
}

test "Escape calls a stroke off" {
  tab = at_bench()
  begin_stroke(tab, 2, 3)
  tab.press("escape")
  tab.pointer_up()
  expect is_uncut(tab)
}

test "an interrupted touch takes nothing, and the next one works" {
  tab = at_bench()
  tab.finger_down(css("#scene"), 640, 84)
  tab.finger_move(css("#scene"), 800, 84)
  tab.cancel_touch()
  expect is_uncut(tab)
  plane(tab, 1, 1)
  expect not is_uncut(tab)
}

test "a second finger calls the stroke off, and makes none of its own" {
  tab = at_bench()
  tab.finger_down(css("#scene"), 670, 84)
  tab.finger_move(css("#scene"), 710, 84)
  tab.finger_down(css("#scene"), 800, 84, finger: 2)
  tab.finger_move(css("#scene"), 900, 84, finger: 2)
  tab.finger_up(finger: 2)
  expect is_uncut(tab)
  tab.finger_up()
  expect is_uncut(tab)
}

test "a click takes nothing, and says what to do" {
  tab = at_bench()
  tab.point_at(css("#scene"), 690, 84)
  tab.pointer_down()
  tab.pointer_up()
  expect is_uncut(tab)
  expect tab.texts(role(:alert)) == ["Nothing came off. Drag along one edge, and stay close to it."]
}

test "a click that wobbles across the middle of a spot takes nothing either" {
  tab = at_bench()
  tab.point_at(css("#scene"), 729, 84)
  tab.pointer_down()
  tab.point_at(css("#scene"), 731, 84)
  tab.pointer_up()
  expect is_uncut(tab)
  expect tab.texts(role(:alert)) == ["Nothing came off. Drag along one edge, and stay close to it."]
}

test "the plane stops after twelve shavings, and says so" {
  tab = at_bench()
  for _ in 0..13 { plane(tab, 3, 3) }
  expect tab.count(css(".shaving")) == 12
  expect tab.texts(role(:alert)) == ["The plane can't go any deeper there."]
}

test "switching tabs calls a stroke off" {
  tab = at_bench()
  begin_stroke(tab, 2, 3)
  tab.hide()
  tab.show()
  tab.pointer_up()
  expect is_uncut(tab)
}

type Input = mouse | finger | keys

fn hold_stroke(tab: BrowserTab, grip: Input) {
  match grip {
    :mouse => begin_stroke(tab, 0, 1)
    :finger => {
      tab.finger_down(css("#scene"), 631, 84)
      tab.finger_move(css("#scene"), 709, 84)
    }
    :keys => for key in ["up", "space", "right"] { tab.press(key) }
  }

  expect tab.count(css(".stroke")) == 1
}

fn finish_stroke(tab: BrowserTab, grip: Input) {
  match grip {
    :mouse => tab.pointer_up()
    :finger => tab.finger_up()
    :keys => tab.press_in(css("#scene"), "space")
  }
}

// It tries whatever buttons the corner has, so it covers a dialog that's added there later.
test "however the plane is held, any dialog calls the stroke off" {
  set_time_limit(120s)
  grip = each(Input.mouse, :finger, :keys)
  var dialogs = 0
  tab = at_bench()
  for i in 1..=tab.count(css(".corner > button")) {
    hold_stroke(tab, grip)
    before = saved_moves(tab)
    tab.press_in(css(".corner > button:nth-of-type({i})"), "enter")
    has_dialog = tab.count(role(:dialog)) == 1
    if has_dialog {
      dialogs += 1
      tab.press("escape")
    }

    finish_stroke(tab, grip)
    expect (saved_moves(tab) == before) == has_dialog
    tab.press("escape")
    for _ in 0..2 { tab.press("t") }
  }

  expect dialogs >= 2
}

test "however the plane is held, Undo calls the stroke off, and puts the door back in its frame" {
  grip = each(Input.mouse, :finger, :keys)
  tab = open_tab("/")
  for label in ["Add upper shim", "Take it to the bench"] { tab.click(label) }
  hold_stroke(tab, grip)
  tab.press("z")
  expect tab.is_visible("Take it to the bench") and tab.count(css(".stroke")) == 0
  finish_stroke(tab, grip)
  expect saved_moves(tab) == [Move.shim(:upper, 1)] and tab.is_visible("Strokes 0, par 6")
  expect tab.texts(css("output, #felt-left")) == ["1", "0", "4 left"]
}

// All that the page says, with the plane's place.
fn state_of(tab: BrowserTab) -> (Text, List<Move>, Text?) {
  (tab.screen(), saved_moves(tab), tab.attribute(css(".plane"), "style"))
}

test "however the plane is held, a grayed-out Undo's keys call the stroke off, and do nothing else" {
  set_time_limit(120s)
  grip = each(Input.mouse, :finger, :keys)
  tab = at_bench()
  plane(tab, 0, 6)
  for key in ["z", "ctrl+z", "meta+z"] {
    hold_stroke(tab, grip)
    before = state_of(tab)
    tab.press(key)
    expect tab.count(css(".stroke")) == 0 and state_of(tab) == before
    finish_stroke(tab, grip)
    expect saved_moves(tab) == before.1 and tab.count(role(:alert)) == 0
    tab.press("escape")
  }
}

test "however the plane is held, a finger's tap on Undo takes back one move, even if it wobbles" {
  set_time_limit(120s)
  grip = each(Input.mouse, :finger, :keys)
  tab = open_tab("/")
  tab.click("Add upper shim")
  for wobble in [0.0, 14.0] {
    tab.click("Take it to the bench")
    hold_stroke(tab, grip)
    tab.finger_down("Undo", 10, 10, finger: 2)
    tab.finger_move("Undo", 10.0 + wobble, 10, finger: 2)
    tab.finger_up(finger: 2)
    expect tab.count(css(".stroke")) == 0
    finish_stroke(tab, grip)
    expect saved_moves(tab) == [Move.shim(:upper, 1)] and tab.count(role(:alert)) == 0
  }
}

test "whether or not another finger is down, only a tap works Undo, and a swipe across it doesn't" {
  (has_other, slide) = (each(false, true), each(0.0, 40.0))
  tab = open_tab("/")
  for _ in 0..3 { tab.click("Add upper shim") }
  if has_other { tab.finger_down(css("#scene"), 290, 384) }
  tab.finger_down("Undo", 10, 10, finger: 2)
  tab.finger_move("Undo", 10.0 + slide, 10, finger: 2)
  tab.finger_up(finger: 2)
  if has_other { tab.finger_up() }
  left = if slide == 0.0 { 2 } else { 3 }
  expect saved_moves(tab).size == left

  // The button's other ways of being pressed are none the worse.
  tab.press_in("Undo", "enter")
  tab.click("Undo")
  expect saved_moves(tab).size == left - 2
}

test "Undo calls off a click for felt too, unless it has nothing to take back" {
  has_move = each(true, false)
  tab = open_tab("/")
  tab.click(if has_move { "Add upper shim" } else { "Chalk it" })
  helpers.listen_at(tab, 34)
  tab.pointer_down()
  tab.press("z")
  tab.pointer_up()
  expect tab.count(css(".felt")) == if has_move { 0 } else { 1 }
}

// Some phones ask for the menu whenever a finger rests, though there's none to show.
test "the browser's own menu calls a stroke off too, unless a finger holds it" {
  grip = each(Input.mouse, :finger, :keys)
  tab = at_bench()
  hold_stroke(tab, grip)
  tab.fire_event(css("#scene"), "contextmenu")
  finish_stroke(tab, grip)
  expect is_uncut(tab) == (grip != :finger)
}

test "a drag that wanders away from the edge takes nothing" {
  tab = at_bench()
  begin_stroke(tab, 0, 5)
  tab.point_at(css("#scene"), 860, 220)
  tab.pointer_up()
  expect is_uncut(tab)
}

test "a window that changes in the middle of a stroke calls it off" {
  tab = phone.open_phone((390, 760))
  tab.tap("Take it to the bench")
  phone.touch_door(tab, (1.0, 0.0))
  phone.slide_to(tab, (1.0, 2.0 / 3.0))
  tab.resize(390, 700)
  tab.finger_up()
  expect tab.count(css(".fresh-wood")) == 0
  expect tab.texts(role(:alert)) == ["The door moved, so nothing came off."]
}

fn saved_moves(tab: BrowserTab) -> List<Move> { saved_game(tab).moves }

// The drags begin on the rim. They end beside the edge, past its corners or well away from it.
test "wherever a drag ends, letting go cuts the stroke that was showing, or else nothing" {
  set_time_limit(120s)
  tab = at_bench()
  var rng = random.new(3), cuts = 0
  for i in 0..24 {
    edge = Edge.all[i % 4]
    wood = Outline.of_door(saved_game(tab).work().door)
    from = layout.bench.plus(wood.point(edge.first + rng.below(edge.last - edge.first + 1)))
    (ahead, aside) = (F64(rng.below(701) - 350), F64(rng.below(201) - 100))
    (dx, dy) = if edge.is_upright() { (aside, ahead) } else { (ahead, aside) }
    tab.point_at(css("#scene"), from.x, from.y)
    tab.pointer_down()
    tab.point_at(css("#scene"), min(from.x + dx, 1100.0), (from.y + dy).clamp(0.0, 800.0))
    shown = if tab.count(css(".stroke")) == 0 { none } else { tab.attribute(css(".stroke"), "d") }

    before = saved_moves(tab).size
    tab.pointer_up()
    if saved_moves(tab)[before..] is [:plane(taken)] {
      expect shown == wood.line(taken)
      cuts += 1
    } else {
      expect shown is none and saved_moves(tab).size == before
    }
  }

  expect 8 <= cuts <= 20
}

// Each window gets one stroke that's finished, and one that the change to the next window
// interrupts.
test "in any window, the spots that are cut are those that a finger passed on a still door" {
  set_time_limit(120s)
  tab = phone.open_phone((1280, 800))
  tab.tap("Take it to the bench")
  var rng = random.new(8), moves: List<Move> = [:take_down]
  for i, size in phone.any_windows(8) {
    edge = Edge.all[i / 2 % 4]
    count = edge.last - edge.first + 1
    (a, b) = (rng.below(count), rng.below(count))
    (start, end) = (along(edge, F64(min(a, b))), along(edge, F64(max(a, b) + 1)))
    (from, to) = if rng.chance(0.5) { (start, end) } else { (end, start) }

    phone.touch_door(tab, from)
    phone.slide_to(tab, to)
    tab.resize(size.0, size.1)
    if i % 3 == 0 { phone.slide_to(tab, to) }
    tab.finger_up()
    expect saved_moves(tab) == moves

    phone.swipe(tab, from, to)
    moves.push(:plane(Stretch { first: edge.first + min(a, b), last: edge.first + max(a, b) }))
    expect saved_moves(tab) == moves
  }
}

test "in the smallest windows, a finger can listen at every spot" {
  set_time_limit(300s)
  tab = phone.open_phone(each((320, 550), (568, 320)))
  var gaps = List<Spot>()
  for place in rim.spots {
    edge = rim.edge_of(place)
    phone.touch_door(tab, along(edge, F64(place - edge.first) + 0.5))
    tab.finger_up()
    reading = helpers.text_of(tab, "#reading")
    expect reading.starts_with("At your ear")
    if reading.ends_with("mm gap") { gaps.push(place) }
  }

  expect gaps == [7, 8, 9, 10, 11, 22, 23, 34, 35]
}

test "a faint strip shows where a click would felt a gap of a shut door, and a drag lays none" {
  tab = open_tab("/")
  faint = css(".planned-felt")
  helpers.listen_at(tab, 8)
  expect tab.is_visible("At your ear: 2 mm gap") and tab.count(faint) == 0
  helpers.plane_first_door(tab)
  for (spot, strips) in [(38, 0), (34, 1)] {
    helpers.listen_at(tab, spot)
    expect tab.count(faint) == strips
  }

  tab.pointer_down()
  for spot in [38, 34] { helpers.listen_at(tab, spot) }
  tab.pointer_up()
  expect helpers.text_of(tab, "#quietness, #felt-left") == "91|4 left"
  helpers.click_at(tab, 34)
  expect helpers.text_of(tab, "#quietness, #felt-left") == "100|3 left" and tab.count(faint) == 0
}

test "a notice outlasts a shim and a chalking, and goes when the ear is moved by a key" {
  tab = open_tab("/")
  for spot in [3, 15, 25, 35, 40] { helpers.click_at(tab, spot) }
  for key in ["w", "c"] {
    tab.press(key)
    expect tab.texts(role(:alert)) == ["You're out of felt. Peel a strip off to use it again."]
  }

  expect helpers.text_of(tab, "output, #chalk-left") == "1|0|3 left"
  tab.press("up")
  expect tab.count(role(:alert)) == 0
}
