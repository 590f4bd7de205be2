import random
import test_tabs { BrowserTab, TabStorageArea, css, open_tab, role }
import ./door { Hinge }
import ./jobs { House }
import ./rim { Edge, Stretch }
import ./support/doors
import ./support/helpers { door_shape, go_to, open_saved, saved_text, text_of }
import ./support/inputs { plane }
import ./support/windows { any_windows, expect_apart, is_inside, window_box }

test "a game that an earlier version saved loads as it was left" with test_tabs {
  moves = [
    `"chalk"`,
    doors.alder_as_once_saved,
    `{"lay_felt":34},{"lay_felt":3},{"peel_felt":35},"sign_off"`,
  ]
  saved = `{"job":{"house":"alder"},"best":{"mill":88},"moves":[` + moves.join(",") + "]}"
  tab = open_saved(saved, area: each(TabStorageArea.local, :unsent))
  expect text_of(tab, "#score") == "91" and tab.texts(css("dd")) == ["2", "6, par 6", "2", "1"]
  tab.click("Jobs")
  expect tab.texts(css(".badge")) == ["Best 88"]
}

test "play goes on from an earlier version's save, which then never comes back" with test_tabs {
  saved = `{"best":{"mill":88},"moves":["take_down",{"plane":{"first":1,"last":2}}]}`
  tab = open_saved(saved, area: :local)
  other = open_tab("/")
  plane(tab, :top, 3, 4)
  plane(other, :top, 4, 4)
  tab.reload()
  expect door_shape(tab).starts_with("M 0 0 L 20 0 L 60 4 L 100 8 L 140 8 L 180 0")
  tab.click("Jobs")
  expect tab.texts(css(".badge")) == ["Best 88"]
}

// A save holds only the moves. If a frame changed, a door that was cut for it would be spoiled.
test "the frames are those that saved doors were cut for" {
  jobs = House.all.map(house => Job.house(house)) + [Job.call_out(77)]
  expect jobs.map(job => job.start().frame.outline.map(position => "{position}").join(" ")) == [
    "-5 -14 -21 -25 -25 -22 -17 28 23 20 16 11 7 3 -2 -6 -10 -14 -19 -23 -27 -32 16 11 8 3 -1 -5 -10 8 6 4 2 0 18 16 -6 -8 -10 -12 -14 -16 -18 -20",
    "-10 -27 -35 -36 -26 -8 18 -36 -32 -28 -24 -20 -15 -10 -6 1 6 13 19 27 32 40 -30 -27 20 23 26 -18 -16 -32 -29 -26 -23 -20 -17 -14 -11 -8 -5 -2 1 4 7 10",
    "20 -41 -38 -35 -32 -29 -26 50 37 25 15 6 -2 -9 -15 -18 -21 -23 -22 -21 -19 -16 22 14 5 -4 -12 -21 -30 0 -5 -10 -15 -20 -24 -27 -31 -33 -36 -38 -39 -40 -41 -42",
    "-30 -22 -14 -7 1 9 16 16 6 -3 -10 -14 -17 -18 -16 -13 -8 -1 9 20 33 48 -46 -42 -38 -33 -25 -17 -8 -40 -45 -50 -54 -56 -57 -57 -56 -53 -49 -44 -38 -30 -21 -12",
    "-12 -38 -55 -65 -65 -58 -42 22 29 33 37 38 38 36 32 27 19 11 0 -12 -26 -42 16 1 -12 -24 -31 -36 -40 -40 -43 -46 -49 -51 -52 -53 -54 -53 -4 -6 -49 -46 -43 -40",
    "-23 -41 -50 -52 -44 -29 -6 22 21 20 17 16 14 13 10 10 9 7 6 5 4 2 -10 -14 -16 -17 -13 -7 0 15 14 13 -12 -13 -14 -15 -17 -17 -18 -19 -20 -20 -21 -23",
  ]
}

test "a save that was edited by hand can't sign off a door that binds" with test_tabs {
  tab = open_saved(`{"job":{"call_out":77},"moves":["sign_off"],"best":{}}`)
  expect text_of(tab, "aside h2") == "Call-out no. 77" and tab.count(css("#score")) == 0
  expect tab.is_disabled("Call it done") and tab.is_enabled("Take it to the bench")
}

test "a save with an impossible move gives a new game" with test_tabs {
  move = each(
    `{"lay_felt":44}`,
    `{"shim":["upper",5]}`,
    `{"plane":{"first":6,"last":7}}`,
    `{"plane":{"first":3,"last":2}}`,
  )
  tab = open_saved(
    `{"job":{"house":"mill"},"moves":[` + move + "]}",
    area: each(TabStorageArea.local, :unsent),
  )
  expect text_of(tab, "aside h2") == "4 Alder Close" and text_of(tab, "#quietness") == "26"
}

const unreadable = "Your saved game couldn't be read."
const at_mill = `{"job":{"house":"mill"},"moves":[{"shim":["lower",3]}],"best":{"alder":91}}`

test "a save that can't be read is announced, until the first move replaces it" with test_tabs {
  tab = open_saved(
    each(
      at_mill.first_bytes(at_mill.size / 2),
      `{"job":{"house":"mill"},"moves":[{"lay_felt":44}]}`,
    ),
    area: each(TabStorageArea.local, :unsent),
  )
  tab.resize(360, 640)
  expect text_of(tab, "aside h2") == "4 Alder Close" and text_of(tab, "#quietness") == "26"
  expect tab.texts(role(:alert)) == [unreadable]
  expect is_inside(tab.bounding_box(role(:alert)), window_box((360, 640)))

  tab.click("Add upper shim")
  for _ in 0..2 {
    expect tab.texts(css("output")) == ["1", "0"] and text_of(tab, "#quietness") == "31"
    expect tab.texts(role(:alert)) == []
    tab.reload()
  }
}

type Kept = nothing | readable | damaged

fn keep(tab: BrowserTab, area: TabStorageArea, kept: Kept, is_heard: Bool = false) {
  text: Text? = match kept {
    :nothing => none
    :readable => at_mill
    :damaged => "\{"
  }

  tab.store(area, "progress", text, is_heard: is_heard)
}

test "whatever each version left, the page speaks up just if the newest can't be read"
    with test_tabs {
  (newer, older) = (Kept.all[each(0..3)], Kept.all[each(0..3)])
  tab = open_tab("/")
  keep(tab, :unsent, newer)
  keep(tab, :local, older)
  tab.reload()
  newest = if newer == :nothing { older } else { newer }
  expect tab.is_visible(unreadable) == (newest == :damaged)
  expect (text_of(tab, "aside h2") == "17 Mill Lane") == [newer, older].has(:readable)
}

test "a save is announced wherever it was cut off, even at its start" with test_tabs {
  set_time_limit(120s)
  area = each(TabStorageArea.local, :unsent)
  tab = open_tab("/")
  for length in 0..at_mill.size by 5 {
    tab.store(area, "progress", at_mill.first_bytes(length), is_heard: false)
    tab.reload()
    expect tab.is_visible(unreadable)
  }
}

test "the message stays until a move is made, even one that can't be saved" with test_tabs {
  tab = open_saved("\{", area: each(TabStorageArea.local, :unsent))
  tab.reload()
  for label in ["Play in silence", "How to play", "Close"] { tab.click(label) }
  for key in ["up", "right", "escape"] { tab.press(key) }
  expect tab.is_visible(unreadable)
  tab.set_storage_full(true)
  tab.click("Add upper shim")
  expect not tab.is_visible(unreadable)
}

test "the message goes if a good save turns up, as one may after a crash" with test_tabs {
  tab = open_saved("\{", area: each(TabStorageArea.local, :unsent))
  expect tab.is_visible(unreadable)
  keep(tab, :unsent, :readable, is_heard: true)
  expect not tab.is_visible(unreadable) and text_of(tab, "aside h2") == "17 Mill Lane"
}

// A tab that wasn't told first meets the save as it writes over it.
test "a save that turns unreadable while the page is open is announced too" with test_tabs {
  tab = if each(true, false) { open_saved(at_mill) } else { open_tab("/") }
  is_heard = each(true, false)
  keep(tab, :unsent, :damaged, is_heard: is_heard)
  expect tab.is_visible(unreadable) == is_heard
  if each(true, false) { tab.click("Add upper shim") } else { go_to(tab, "The Old Chapel") }
  expect tab.is_visible(unreadable) == not is_heard
  tab.click("Add lower shim")
  expect not tab.is_visible(unreadable)
}

// An earlier version's save stands in for the unreadable one, and may be of a finished door.
test "in any window, the message shows whole, and clear of the rim and of any card" with test_tabs {
  set_time_limit(120s)
  tab = open_saved("\{")
  if each(false, true) {
    moves = doors.planed_all_around(6) + [Move.hang, :sign_off]
    tab.store(:local, "progress", json.encode(Progress { moves }))
    tab.reload()
    expect tab.is_visible(css("#score"))
  }

  for size in any_windows(6) {
    tab.resize(size.0, size.1)
    expect tab.texts(role(:alert)) == [unreadable]
    message = tab.bounding_box(role(:alert))
    expect is_inside(message, window_box(size))
    expect not message.overlaps(tab.bounding_box(css(".wood")))
    expect_apart([message, tab.bounding_box(css(".paper-note"))], tab.bounding_box(css(".stage")))
  }
}

// No frame is too tight for a door that has lost twelve shavings all around.
test "call-outs follow the last house, and one another" with test_tabs {
  job = each(Job.house(:chapel), :call_out(0))
  tab = open_saved(json.encode(Progress { job, moves: doors.planed_all_around(12) }))
  for label in ["Try it in the frame", "Call it done", "Next door"] { tab.click(label) }
  address = text_of(tab, "aside h2")
  expect address.starts_with("Call-out no. ") and address != job.address()
  tab.click("Jobs")
  expect tab.count(css(".badge")) == 1
}

// A tab that's frozen in the background isn't told of another tab's saves.
test "a tab that missed another's shaving doesn't put the wood back" with test_tabs {
  tab = open_saved(`{"moves":["take_down"]}`)
  elsewhere = `{"moves":["take_down",{"plane":{"first":1,"last":2}}]}`
  tab.store(:unsent, "progress", elsewhere, is_heard: false)
  plane(tab, :top, 3, 4)
  for _ in 0..2 {
    expect door_shape(tab).starts_with("M 0 0 L 20 0 L 60 4 L 100 8 L 140 4 L 180 0")
    tab.reload()
  }
}

// A browser that's killed can lose a minute of what's in any other area.
test "whatever the player does, all that's saved is kept where it outlasts a crash" with test_tabs {
  set_time_limit(120s)
  tab = open_tab("/")
  doors.fit(tab)
  for label in ["Call it done", "Put away", "Show the score", "Next door"] { tab.click(label) }
  tab.run_random_steps(30)
  for area in [TabStorageArea.local, :session, :device, :tab] { expect tab.stored_keys(area) == [] }

  expect tab.stored_keys(:unsent) == ["progress"]
}

fn any_move(edit rng: random.Rng) -> Move {
  edge = Edge.all[rng.below(4)]
  moves: List<Move> = [
    :take_down,
    :hang,
    :plane(Stretch { first: edge.first, last: edge.last }),
    :shim(Hinge.all[rng.below(2)], rng.below(5)),
    :chalk,
    :lay_felt(rng.below(7)),
    :peel_felt(rng.below(7)),
    :sign_off,
  ]

  moves[rng.below(moves.size)]
}

// The model keeps a copy of the door from before each move, and throws them all away whenever wood
// or chalk is used, or the door is signed off or replaced.
test "Undo goes back through the doors since the last stroke or chalking, and no further" {
  var rng = random.new(each(0..4))
  var game = Progress(), earlier = List<Fitting>(), undone = 0, finished = 0
  for _ in 0..1500 {
    (before, bests) = (game.work(), game.bests)
    if rng.chance(0.2) {
      expected = earlier.pop()
      expect (game.undo() is none) == (expected is none)
      expect game.work() == (expected else before) and game.bests == bests
      if expected is not none { undone += 1 }
    } else if before.stage == :signed_off and rng.chance(0.2) {
      game.begin(:house(House.all[rng.below(5)]))
      finished += 1
    } else if game.make(any_move(edit rng)) {
      now = game.work()
      is_spent = now.door.cuts != before.door.cuts or now.chalk_left != before.chalk_left
      if is_spent or now.stage == :signed_off { earlier.clear() } else { earlier.push(before) }
    }
  }

  expect undone >= 50 and finished >= 1
}

test "a save that was edited by hand can't make Undo reopen a door that's signed off" {
  var game = Progress {
    moves: doors.planed_all_around(6) + [Move.hang, :sign_off, :shim(:upper, 1)],
  }

  expect game.work().stage == :signed_off and game.undo() is none
}

// The page refuses such a stroke, but a tab that missed another's shavings can still save one.
test "Undo takes back a stroke that took no wood, and stops at one that did" {
  stroke = Move.plane(Stretch { first: 1, last: 2 })
  var game = Progress { moves: [Move.take_down] + List.filled(13, stroke) }
  expect game.undo() == stroke and game.undo() is none and game.moves.size == 13
}

test "a new best is saved with its strokes, and as earlier versions keep it too" with test_tabs {
  tab = open_saved(`{"moves":[],"best":{"mill":88}}`)
  doors.sign_off(tab, doors.alder_100_in_6)
  expect text_of(tab, "#score") == "100" and tab.is_visible("New best")
  tab.click("Next door")
  expect saved_text(tab)
    == `{"job":{"house":"mill"},"moves":[],"bests":[[{"house":"alder"},{"score":100,"strokes":6}]],"best":{"mill":88,"alder":100}}`
}
