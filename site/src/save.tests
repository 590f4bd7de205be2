// What's saved, what earlier versions saved, and what the page does with a save that it can't read.
import test_tabs { BrowserTab, TabStorageArea, css, open_tab, role }
import ./fitting { Move }
import ./support/doors
import ./support/helpers {
  door_shape, go_to, on_bench, open_saved, save_after, saved_text, text_of,
}
import ./support/inputs { plane }
import ./support/windows { any_windows, expect_apart, is_inside, window_box }

with test_tabs

test "neither a reload nor a second tab brings a shaving back" {
  tab = on_bench()
  plane(tab, :top, 2, 4)
  other = open_tab("/")
  plane(other, :top, 3, 3)
  plane(tab, :top, 4, 4)
  tab.reload()
  expect door_shape(tab).starts_with("M 0 0 L 20 0 L 60 4 L 100 8 L 140 8 L 180 0")
  expect door_shape(other) == door_shape(tab)
}

// A tab that's frozen in the background isn't told of another tab's saves.
test "a tab that missed another's shaving doesn't put the wood back" {
  tab = open_saved(`{"moves":["take_down"]}`)
  elsewhere = `{"moves":["take_down",{"plane":{"first":1,"last":2}}]}`
  tab.store(:unsent, "progress", elsewhere, is_heard: false)
  plane(tab, :top, 3, 4)
  for _ in 0..2 {
    expect door_shape(tab).starts_with("M 0 0 L 20 0 L 60 4 L 100 8 L 140 4 L 180 0")
    tab.reload()
  }
}

test "a new best is saved with its strokes, and as earlier versions keep it too" {
  tab = open_saved(`{"moves":[],"best":{"mill":88}}`)
  doors.sign_off(tab, doors.alder_100_in_6)
  expect text_of(tab, "#score") == "100" and tab.is_visible("New best")
  tab.click("Next door")
  expect saved_text(tab)
    == `{"job":{"house":"mill"},"moves":[],"bests":[[{"house":"alder"},{"score":100,"strokes":6}]],"best":{"mill":88,"alder":100}}`
}

// A browser that's killed can lose a minute of what's in any other area.
test "whatever the player does, all that's saved is kept where it outlasts a crash" {
  set_time_limit(120s)
  tab = open_tab("/")
  doors.fit(tab)
  for label in ["Call it done", "Put away", "Show the score", "Next door"] { tab.click(label) }
  tab.run_random_steps(30)
  for area in [TabStorageArea.local, :session, :device, :tab] { expect tab.stored_keys(area) == [] }

  expect tab.stored_keys(:unsent) == ["progress"]
}

test "a game that an earlier version saved loads as it was left" {
  moves = [
    `"chalk"`,
    doors.alder_as_once_saved,
    `{"lay_felt":34},{"lay_felt":3},{"peel_felt":35},"sign_off"`,
  ]
  saved = `{"job":{"house":"alder"},"best":{"mill":88},"moves":[` + moves.join(",") + "]}"
  tab = open_saved(saved, area: each(TabStorageArea.local, :unsent))
  expect text_of(tab, "#score") == "91" and tab.texts(css("dd")) == ["2", "6, par 6", "2", "1"]
  tab.click("Jobs")
  expect tab.texts(css(".badge")) == ["Best 88"]
}

test "play goes on from an earlier version's save, which then never comes back" {
  saved = `{"best":{"mill":88},"moves":["take_down",{"plane":{"first":1,"last":2}}]}`
  tab = open_saved(saved, area: :local)
  other = open_tab("/")
  plane(tab, :top, 3, 4)
  plane(other, :top, 4, 4)
  tab.reload()
  expect door_shape(tab).starts_with("M 0 0 L 20 0 L 60 4 L 100 8 L 140 8 L 180 0")
  tab.click("Jobs")
  expect tab.texts(css(".badge")) == ["Best 88"]
}

test "a save that was edited by hand can't sign off a door that binds" {
  tab = open_saved(`{"job":{"call_out":77},"moves":["sign_off"],"best":{}}`)
  expect text_of(tab, "aside h2") == "Call-out no. 77" and tab.count(css("#score")) == 0
  expect tab.is_disabled("Call it done") and tab.is_enabled("Take it to the bench")
}

test "a save with an impossible move gives a new game" {
  move = each(
    `{"lay_felt":44}`,
    `{"shim":["upper",5]}`,
    `{"plane":{"first":6,"last":7}}`,
    `{"plane":{"first":3,"last":2}}`,
  )
  tab = open_saved(
    `{"job":{"house":"mill"},"moves":[` + move + "]}",
    area: each(TabStorageArea.local, :unsent),
  )
  expect text_of(tab, "aside h2") == "4 Alder Close" and text_of(tab, "#quietness") == "26"
}

test "the game goes on when storage is damaged, or full" {
  tab = open_saved("not a door")
  tab.set_storage_full(true)
  for _ in 0..2 { tab.click("Add upper shim") }
  expect tab.texts(css("output")) == ["2", "0"]
}

const unreadable = "Your saved game couldn't be read."
const at_mill = `{"job":{"house":"mill"},"moves":[{"shim":["lower",3]}],"best":{"alder":91}}`

test "a save that can't be read is announced, until the first move replaces it" {
  tab = open_saved(
    each(
      at_mill.first_bytes(at_mill.size / 2),
      `{"job":{"house":"mill"},"moves":[{"lay_felt":44}]}`,
    ),
    area: each(TabStorageArea.local, :unsent),
  )
  tab.resize(360, 640)
  expect text_of(tab, "aside h2") == "4 Alder Close" and text_of(tab, "#quietness") == "26"
  expect tab.texts(role(:alert)) == [unreadable]
  expect is_inside(tab.bounding_box(role(:alert)), window_box((360, 640)))

  tab.click("Add upper shim")
  for _ in 0..2 {
    expect tab.texts(css("output")) == ["1", "0"] and text_of(tab, "#quietness") == "31"
    expect tab.texts(role(:alert)) == []
    tab.reload()
  }
}

type Kept = nothing | readable | damaged

fn keep(tab: BrowserTab, area: TabStorageArea, kept: Kept, is_heard: Bool = false) {
  text: Text? = match kept {
    :nothing => none
    :readable => at_mill
    :damaged => "\{"
  }

  tab.store(area, "progress", text, is_heard: is_heard)
}

test "whatever each version left, the page speaks up just if the newest can't be read" {
  (newer, older) = (Kept.all[each(0..3)], Kept.all[each(0..3)])
  tab = open_tab("/")
  keep(tab, :unsent, newer)
  keep(tab, :local, older)
  tab.reload()
  newest = if newer == :nothing { older } else { newer }
  expect tab.is_visible(unreadable) == (newest == :damaged)
  expect (text_of(tab, "aside h2") == "17 Mill Lane") == [newer, older].has(:readable)
}

test "a save is announced wherever it was cut off, even at its start" {
  set_time_limit(120s)
  area = each(TabStorageArea.local, :unsent)
  tab = open_tab("/")
  for length in 0..at_mill.size by 5 {
    tab.store(area, "progress", at_mill.first_bytes(length), is_heard: false)
    tab.reload()
    expect tab.is_visible(unreadable)
  }
}

test "the message stays until a move is made, even one that can't be saved" {
  tab = open_saved("\{", area: each(TabStorageArea.local, :unsent))
  tab.reload()
  for label in ["Play in silence", "How to play", "Close"] { tab.click(label) }
  for key in ["up", "right", "escape"] { tab.press(key) }
  expect tab.is_visible(unreadable)
  tab.set_storage_full(true)
  tab.click("Add upper shim")
  expect not tab.is_visible(unreadable)
}

test "the message goes if a good save turns up, as one may after a crash" {
  tab = open_saved("\{", area: each(TabStorageArea.local, :unsent))
  expect tab.is_visible(unreadable)
  keep(tab, :unsent, :readable, is_heard: true)
  expect not tab.is_visible(unreadable) and text_of(tab, "aside h2") == "17 Mill Lane"
}

// A tab that wasn't told first meets the save as it writes over it.
test "a save that turns unreadable while the page is open is announced too" {
  tab = if each(true, false) { open_saved(at_mill) } else { open_tab("/") }
  is_heard = each(true, false)
  keep(tab, :unsent, :damaged, is_heard: is_heard)
  expect tab.is_visible(unreadable) == is_heard
  if each(true, false) { tab.click("Add upper shim") } else { go_to(tab, "The Old Chapel") }
  expect tab.is_visible(unreadable) == not is_heard
  tab.click("Add lower shim")
  expect not tab.is_visible(unreadable)
}

// An earlier version's save stands in for the unreadable one, and may be of a finished door.
test "in any window, the message shows whole, and clear of the rim and of any card" {
  set_time_limit(120s)
  tab = open_saved("\{")
  if each(false, true) {
    moves = doors.planed_all_around(6) + [Move.hang, :sign_off]
    tab.store(:local, "progress", save_after(:house(:alder), moves))
    tab.reload()
    expect tab.is_visible(css("#score"))
  }

  for size in any_windows(6) {
    tab.resize(size.0, size.1)
    expect tab.texts(role(:alert)) == [unreadable]
    message = tab.bounding_box(role(:alert))
    expect is_inside(message, window_box(size))
    expect not message.overlaps(tab.bounding_box(css(".wood")))
    expect_apart([message, tab.bounding_box(css(".paper-note"))], tab.bounding_box(css(".stage")))
  }
}
