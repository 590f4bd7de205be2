// The Undo button and its keys, on the door at 4 Alder Close. Which moves can be taken back is
// checked against a model in progress.tests, and what the speakers then play in soundtrack.tests.
import test_tabs { BrowserTab, TabStorageArea, css, open_tab, role }
import ./fitting { Move }
import ./rim { Edge }
import ./support/doors
import ./support/helpers {
  chalk_lines, door_shape, on_bench, open_phone, open_saved, saved_moves, text_of,
}
import ./support/inputs {
  Input, begin_stroke, click_at, land_finger, listen_at, plane, run_out_of_felt,
}
import ./support/places { Pixel, at, middle_of_door }

with test_tabs

// The upper shims, the lower shims and the quietness.
fn shims_and_score(tab: BrowserTab) -> Text {
  "{text_of(tab, "output")} at {text_of(tab, "#quietness")}"
}

// The top, the latch side, the bottom and the hinge side.
fn all_chalk(tab: BrowserTab) -> Text { Edge.all.map(edge => chalk_lines(tab, edge)).join(" ") }

const no_lines = "0000000 000000000000000 0000000 000000000000000"

test "Undo takes out the shims one by one, and moving the ear isn't a move" {
  tab = open_tab("/")
  expect tab.is_disabled("Undo") and shims_and_score(tab) == "0|0 at 26"
  for (hinge, shown) in [("upper", "1|0 at 31"), ("upper", "2|0 at 32"), ("lower", "2|1 at 26")] {
    tab.click("Add {hinge} shim")
    expect shims_and_score(tab) == shown
  }

  for edge in Edge.all { listen_at(tab, at(edge, 4)) }
  tab.click("Undo")
  expect shims_and_score(tab) == "2|0 at 32"
  for (key, shown) in [("z", "1|0 at 31"), (each("ctrl+z", "meta+z"), "0|0 at 26")] {
    tab.press(key)
    expect shims_and_score(tab) == shown
  }

  expect tab.is_disabled("Undo")
}

test "Undo brings back the chalk that a shim wiped, even after a reload" {
  set_time_limit(120s)
  lines = "0111110 000111122222222 1111000 000000000000000"
  tab = open_tab("/")
  for _ in 0..2 { tab.click("Add upper shim") }
  for label in ["Chalk it", "Take it to the bench"] { tab.click(label) }
  plane(tab, :top, 1, 7)
  tab.click("Try it in the frame")
  expect all_chalk(tab) == lines
  tab.click("Add lower shim")
  expect all_chalk(tab) == no_lines

  tab.reload()
  tab.click("Undo")
  for _ in 0..2 {
    expect all_chalk(tab) == lines and shims_and_score(tab) == "2|0 at 32"
    expect text_of(tab, "#chalk-left") == "3 left"
    tab.reload()
  }
}

fn felt_and_score(tab: BrowserTab) -> Text {
  "{text_of(tab, "#felt-left")} at {text_of(tab, "#quietness")}"
}

fn where_felt_lies(tab: BrowserTab) -> List<Text?> {
  List.filled_by(
    tab.count(css(".felt")),
    i => tab.attribute(css("g:nth-child({i + 1} of .felt) .pile"), "d"),
  )
}

test "Undo puts peeled felt back where it lay, and leaves a finished door and its best alone" {
  set_time_limit(120s)
  tab = open_tab("/")
  doors.fit(tab)
  expect felt_and_score(tab) == "4 left at 91"
  click_at(tab, at(:hinge, 11))
  expect felt_and_score(tab) == "3 left at 95"
  click_at(tab, at(:hinge, 9))
  strips = where_felt_lies(tab)
  expect felt_and_score(tab) == "2 left at 100" and strips.size == 2
  click_at(tab, at(:hinge, 10))
  expect felt_and_score(tab) == "4 left at 91"

  tab.click("Undo")
  expect felt_and_score(tab) == "2 left at 100" and where_felt_lies(tab) == strips
  tab.click("Undo")
  expect felt_and_score(tab) == "3 left at 95" and where_felt_lies(tab) == strips[..1]

  tab.click("Call it done")
  tab.press("z")
  expect tab.is_disabled("Undo") and text_of(tab, "#score") == "95"
  tab.click("Jobs")
  expect tab.texts(css(".badge")) == ["Best 95 in 6"]
  for label in ["Close", "Try this frame again"] { tab.click(label) }
  expect tab.is_disabled("Undo")
}

test "Undo stops at a chalking" {
  tab = open_tab("/")
  for label in ["Add upper shim", "Chalk it"] { tab.click(label) }
  lines = all_chalk(tab)
  expect tab.is_disabled("Undo") and lines.ends_with(" 111111110000000")
  tab.click("Add upper shim")
  expect all_chalk(tab).ends_with(" 000000000000000")
  tab.click("Undo")
  for _ in 0..2 {
    expect tab.is_disabled("Undo") and all_chalk(tab) == lines
    expect shims_and_score(tab) == "1|0 at 31" and text_of(tab, "#chalk-left") == "3 left"
    tab.press("z")
  }
}

test "Undo stops at a stroke, since shavings never grow back" {
  tab = open_tab("/")
  for label in ["Add upper shim", "Take it to the bench"] { tab.click(label) }
  plane(tab, :top, 2, 4)
  planed = door_shape(tab)
  expect tab.is_disabled("Undo")
  for label in ["Try it in the frame", "Add lower shim", "Undo", "Undo"] { tab.click(label) }
  for key in ["z", "ctrl+z"] { tab.press(key) }
  expect tab.is_disabled("Undo") and tab.is_visible("Try it in the frame")
  expect door_shape(tab) == planed and text_of(tab, "output") == "1|0"
  expect tab.is_visible("Strokes 1, par 6")
}

test "a try that was refused isn't a move, and its notice goes with Undo" {
  tab = open_tab("/")
  run_out_of_felt(tab)
  expect tab.count(role(:alert)) == 1 and text_of(tab, "#felt-left") == "0 left"
  tab.click("Undo")
  expect tab.count(role(:alert)) == 0 and text_of(tab, "#felt-left") == "1 left"

  tab.click("Take it to the bench")
  click_at(tab, at(:top, 2))
  expect tab.count(role(:alert)) == 1
  tab.click("Undo")
  expect tab.count(role(:alert)) == 0 and tab.is_visible("Take it to the bench")
}

test "asking for a fifth shim isn't a move" {
  tab = open_tab("/")
  for _ in 0..5 { tab.press("w") }
  expect shims_and_score(tab) == "4|0 at 29"
  tab.press("z")
  expect shims_and_score(tab) == "3|0 at 31"
}

test "Undo never goes back to a door that was left unfinished" {
  tab = open_tab("/")
  for label in ["Add upper shim", "Jobs", "Go to 17 Mill Lane"] { tab.click(label) }
  expect tab.is_disabled("Undo")
  for label in ["Add lower shim", "Undo"] { tab.click(label) }
  expect tab.is_disabled("Undo") and text_of(tab, "aside h2") == "17 Mill Lane"
}

test "Undo works on an earlier version's door, and what was undone stays undone" {
  saved = `{"job":{"house":"alder"},"moves":[{"shim":["upper",1]},"take_down"],"best":{}}`
  tab = open_saved(saved, area: each(TabStorageArea.local, :unsent))
  for shown in ["1|0 at 31", "0|0 at 26"] {
    tab.click("Undo")
    expect shims_and_score(tab) == shown and not tab.is_visible("Play in silence")
    tab.reload()
  }

  expect shims_and_score(tab) == "0|0 at 26" and tab.is_disabled("Undo")
}

test "Undo works when the browser won't save" {
  tab = open_tab("/")
  tab.click("Add upper shim")
  tab.set_storage_full(true)
  tab.click("Add upper shim")
  for shown in ["1|0 at 31", "0|0 at 26"] {
    tab.click("Undo")
    expect shims_and_score(tab) == shown
  }
}

test "with two tabs, Undo takes back the last move that was made in either" {
  (tab, other) = (open_tab("/"), open_tab("/"))
  tab.click("Add upper shim")
  other.click("Add lower shim")
  tab.click("Undo")
  expect shims_and_score(tab) == "1|0 at 31" and shims_and_score(other) == "1|0 at 31"
  other.click("Undo")
  expect shims_and_score(tab) == "0|0 at 26" and tab.is_disabled("Undo")
}

test "a tab that missed another's stroke, chalking or new door doesn't undo it" {
  set_time_limit(120s)
  elsewhere = each(
    `{"moves":["take_down",{"plane":{"first":1,"last":2}}]}`,
    `{"moves":["take_down","hang","chalk"]}`,
    `{"job":{"house":"mill"},"moves":[]}`,
  )
  tab = on_bench()
  tab.store(:unsent, "progress", elsewhere, is_heard: false)
  tab.click("Undo")
  shown = text_of(tab, "aside")
  expect tab.is_disabled("Undo")

  // That's what the other tab's save shows when nothing has touched it.
  tab.store(:unsent, "progress", elsewhere, is_heard: false)
  tab.reload()
  expect text_of(tab, "aside") == shown
}

test "however the plane is held, Undo calls the stroke off, and puts the door back in its frame" {
  input = each(Input.all)
  tab = open_tab("/")
  for label in ["Add upper shim", "Take it to the bench"] { tab.click(label) }
  input.hold_stroke(tab)
  tab.press("z")
  expect tab.is_visible("Take it to the bench") and tab.count(css(".stroke")) == 0
  input.lift(tab)
  expect saved_moves(tab) == [Move.shim(:upper, 1)] and tab.is_visible("Strokes 0, par 6")
  expect tab.texts(css("output, #felt-left")) == ["1", "0", "4 left"]
}

// All that the page says, with the plane's place.
fn state_of(tab: BrowserTab) -> (Text, List<Move>, Text?) {
  (tab.screen(), saved_moves(tab), tab.attribute(css(".plane"), "style"))
}

test "however the plane is held, a grayed-out Undo's keys call the stroke off, and do nothing else" {
  set_time_limit(120s)
  input = each(Input.all)
  tab = on_bench()
  plane(tab, :top, 1, 7)
  for key in ["z", "ctrl+z", "meta+z"] {
    input.hold_stroke(tab)
    before = state_of(tab)
    tab.press(key)
    expect tab.count(css(".stroke")) == 0 and state_of(tab) == before
    input.lift(tab)
    expect saved_moves(tab) == before.1 and tab.count(role(:alert)) == 0
    tab.press("escape")
  }
}

test "with Undo grayed out, its keys still call off a stroke" {
  tab = on_bench((1280, 800))
  plane(tab, :top, 1, 7)
  expect tab.is_disabled("Undo")
  for key in ["z", "ctrl+z"] {
    begin_stroke(tab, :top, 2, 5)
    expect tab.count(css(".stroke")) == 1
    tab.press(key)
    expect tab.count(css(".stroke")) == 0
    tab.pointer_up()
  }

  for key in ["space", "left"] { tab.press(key) }
  expect tab.count(css(".stroke")) == 1
  tab.press("z")
  expect tab.count(css(".stroke")) == 0
  expect tab.is_visible("Try it in the frame") and tab.is_visible("Strokes 1, par 6")
}

test "however the plane is held, a finger's tap on Undo takes back one move, even if it wobbles" {
  set_time_limit(120s)
  input = each(Input.all)
  tab = open_tab("/")
  tab.click("Add upper shim")
  for wobble in [0.0, 14.0] {
    tab.click("Take it to the bench")
    input.hold_stroke(tab)
    tab.finger_down("Undo", 10, 10, finger: 2)
    tab.finger_move("Undo", 10.0 + wobble, 10, finger: 2)
    tab.finger_up(finger: 2)
    expect tab.count(css(".stroke")) == 0
    input.lift(tab)
    expect saved_moves(tab) == [Move.shim(:upper, 1)] and tab.count(role(:alert)) == 0
  }
}

fn undo_button(tab: BrowserTab) -> Pixel {
  box = tab.bounding_box(css("[aria-label=Undo]"))
  (box.x + box.width / 2.0, box.y + box.height / 2.0)
}

test "a second finger's tap on Undo calls off the drag, and puts the door back in its frame" {
  tab = open_phone((360, 640))
  for label in ["Add upper shim", "Take it to the bench"] { tab.tap(label) }
  begin_stroke(tab, :top, 1, 7, by: :finger)
  land_finger(tab, undo_button(tab), finger: 2)
  for finger in each([2, 1], [1, 2]) { tab.finger_up(finger: finger) }
  expect tab.is_visible("Take it to the bench") and tab.count(role(:alert)) == 0
  expect text_of(tab, "#quietness, output, #felt-left, #strokes")
    == "31|1|0|4 left|Strokes 0, par 6"
}

test "whether or not another finger is down, only a tap works Undo, and a swipe across it doesn't" {
  (has_other, slide) = (each(false, true), each(0.0, 40.0))
  tab = open_tab("/")
  for _ in 0..3 { tab.click("Add upper shim") }
  if has_other { Input.finger.land(tab, middle_of_door) }
  tab.finger_down("Undo", 10, 10, finger: 2)
  tab.finger_move("Undo", 10.0 + slide, 10, finger: 2)
  tab.finger_up(finger: 2)
  if has_other { tab.finger_up() }
  left = if slide == 0.0 { 2 } else { 3 }
  expect saved_moves(tab).size == left

  // The button's other ways of being pressed are none the worse.
  tab.press_in("Undo", "enter")
  tab.click("Undo")
  expect saved_moves(tab).size == left - 2
}

test "Undo calls off a click for felt too, unless it has nothing to take back" {
  has_move = each(true, false)
  tab = open_tab("/")
  tab.click(if has_move { "Add upper shim" } else { "Chalk it" })
  listen_at(tab, at(:hinge, 10))
  tab.pointer_down()
  tab.press("z")
  tab.pointer_up()
  expect tab.count(css(".felt")) == if has_move { 0 } else { 1 }
}

fn ear_and_leaks(tab: BrowserTab) -> (Text, Int) {
  (text_of(tab, "#reading"), tab.count(css(".leak")))
}

test "undoing a carry brings back the ear and the leaks that it had found, until a reload" {
  tab = open_tab("/")
  for key in ["right", "down"] { tab.press(key) }
  expect ear_and_leaks(tab) == ("At your ear: 2 mm gap", 3)
  for key in ["t", "up", "t", "up"] { tab.press(key) }
  expect ear_and_leaks(tab) == ("At your ear: no gap", 0)
  tab.press("z")
  expect tab.count(css(".plane")) == 1
  tab.press("z")
  expect ear_and_leaks(tab) == ("At your ear: 2 mm gap", 3)

  tab.press("t")
  tab.reload()
  for key in ["right", "z"] { tab.press(key) }
  expect tab.is_visible("Take it to the bench")
  expect ear_and_leaks(tab) == ("Heard from the hallway", 0)
}

test "the leaks that were found on one door don't light up on another tab's" {
  tab = open_tab("/")
  for key in ["right", "down", "t"] { tab.press(key) }
  tab.store(:unsent, "progress", `{"moves":[{"shim":["upper",1]},"take_down"]}`)
  tab.press("z")
  expect shims_and_score(tab) == "1|0 at 31" and ear_and_leaks(tab) == ("Heard from the hallway", 0)
}

test "holding a key down undoes once, and the keys for redo do nothing" {
  tab = open_tab("/")
  for _ in 0..3 { tab.click("Add upper shim") }
  for key in ["ctrl+shift+z", "meta+shift+z", "ctrl+y"] { tab.press(key) }
  if each(false, true) { tab.key_down("ctrl") }
  tab.key_down("z")
  for _ in 0..3 { tab.key_repeat("z") }
  tab.key_up("z")
  expect text_of(tab, "output") == "2|0"
}

test "the keys leave the door alone while a dialog is open" {
  set_time_limit(120s)
  tab = on_bench()
  plane(tab, :top, 2, 3)
  for label in ["Try it in the frame", "Add upper shim", "Add upper shim", "Jobs"] {
    tab.click(label)
  }

  for key in ["z", "ctrl+z"] {
    for target in ["Call-out number", "Close"] { tab.press_in(target, key) }
  }

  for labels in [["Close", "How to play"][..], ["Close", "Jobs", "Start this job again"][..]] {
    for label in labels { tab.click(label) }
    for key in ["z", "ctrl+z"] { tab.press(key) }
  }

  tab.click("Keep working")
  expect text_of(tab, "output") == "2|0"
  tab.press("z")
  expect text_of(tab, "output") == "1|0"
}

test "with nothing to take back, the keys leave the page's notes as they are" {
  tab = open_saved("not a door")
  tab.press("z")
  expect tab.is_visible("Your saved game couldn't be read.") and tab.is_visible("Play in silence")
}
