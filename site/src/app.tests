import test_tabs { BrowserTab, css, open_tab, wait }
import ./support/doors
import ./support/helpers { door_shape, on_bench, open_saved, text_of }
import ./support/inputs { click_at, plane }
import ./support/places { at }

with test_tabs

test "a door shuts only after its last shaving, and felt then seals it" {
  tab = open_tab("/")
  doors.fit(tab, doors.alder_one_stroke_short)
  expect text_of(tab, "#verdict") == "It won't shut. It binds on the bottom."
  expect tab.is_disabled("Call it done") and tab.count(css(".crack")) == 1
  expect not tab.is_visible(css("#basement"))

  tab.click("Take it to the bench")
  expect tab.is_visible(css("#basement")) and tab.count(css("#cat.appalled")) == 1
  plane(tab, :bottom, 1, 4)
  expect tab.is_disabled("Call it done")
  tab.click("Try it in the frame")
  expect text_of(tab, "#verdict") == "It shuts, but music still gets out."
  expect tab.count(css(".crack")) == 0 and tab.count(css("#cat.asleep")) == 1

  click_at(tab, at(:hinge, 10))
  tab.click("Call it done")
  expect text_of(tab, "#score") == "100" and tab.is_visible("Band? What band?")
  expect tab.texts(css("dd")) == ["0", "6, par 6", "2", "1"]
  tab.click("Next door")
  expect text_of(tab, "aside h2") == "17 Mill Lane" and tab.count(css(".shaving, .felt")) == 0
}

// The dent leaves two gaps of 2 mm, whose power in the hallway is 112.
test "the final score counts what still leaks, and a finished door can't be changed" {
  tab = open_tab("/")
  doors.fit(tab)
  tab.click("Call it done")
  expect text_of(tab, "#score") == "91" and text_of(tab, "#quietness") == "91"
  expect tab.texts(css("dd")) == ["2", "6, par 6", "2", "0"] and tab.count(css(".leak")) == 2
  click_at(tab, at(:hinge, 10))
  expect text_of(tab, "#reading") == "At your ear: 2 mm gap" and tab.count(css(".notice")) == 0
  expect tab.is_disabled("Take it to the bench") and tab.is_disabled("Add upper shim")
}

test "a worse try doesn't replace the best score" {
  set_time_limit(120s)
  tab = open_tab("/")
  doors.fit(tab)
  click_at(tab, at(:hinge, 10))
  tab.click("Call it done")
  tab.click("Try this frame again")
  doors.fit(tab)
  tab.click("Call it done")
  tab.reload()
  tab.click("Jobs")
  expect text_of(tab, "#score") == "91" and tab.texts(css(".badge")) == ["Best 100 in 6"]
}

fn with_one_shaving() -> BrowserTab {
  tab = on_bench()
  plane(tab, :top, 2, 4)
  tab
}

test "neither a reload nor a second tab brings a shaving back" {
  tab = with_one_shaving()
  other = open_tab("/")
  plane(other, :top, 3, 3)
  plane(tab, :top, 4, 4)
  tab.reload()
  expect door_shape(tab).starts_with("M 0 0 L 20 0 L 60 4 L 100 8 L 140 8 L 180 0")
  expect door_shape(other) == door_shape(tab)
}

test "leaving a half-planed door asks first" {
  tab = with_one_shaving()
  for answer in ["Keep working", "Scrap it"] {
    expect tab.count(css(".shaving")) == 1
    tab.click("Jobs")
    tab.click("Go to The Old Chapel")
    tab.click(answer)
  }

  expect text_of(tab, "aside h2") == "The Old Chapel" and tab.count(css(".shaving")) == 0
  tab.click("Jobs")
  tab.click("Go to a call-out")
  expect text_of(tab, "aside h2").starts_with("Call-out no. ")
}

test "choosing the job in hand carries on with it, and starting again gives a new door" {
  tab = with_one_shaving()
  tab.click("Jobs")
  tab.click("Go to 4 Alder Close")
  expect tab.count(css(".shaving")) == 1
  tab.click("Jobs")
  tab.click("Start this job again")
  tab.click("Scrap it")
  expect tab.count(css(".shaving")) == 0 and tab.is_visible("Take it to the bench")
}

test "the game goes on when storage is damaged, or full" {
  tab = open_saved("not a door")
  tab.set_storage_full(true)
  for _ in 0..2 { tab.click("Add upper shim") }
  expect tab.texts(css("output")) == ["2", "0"]
}

test "on a phone the door and every control are in sight without scrolling" {
  tab = open_tab("/")
  tab.resize(390, 760)
  tab.click("Play in silence")
  for carry in ["Take it to the bench", "Try it in the frame"] {
    for target in [
      css(".wood"),
      "Turn sound on",
      "Jobs",
      "Add upper shim",
      "Add lower shim",
      "Chalk it",
      carry,
    ] {
      box = tab.bounding_box(target)
      expect box.x >= 0.0
        and box.x + box.width <= 390.0
        and box.y >= 0.0
        and box.y + box.height <= 760.0
    }

    expect not tab.bounding_box("Chalk it").overlaps(tab.bounding_box(carry))
    tab.click(carry)
  }
}

test "the page survives being used at random, with its real speakers on" {
  set_time_limit(120s)
  tab = open_tab("/")
  tab.click("Start with sound")
  wait(1s)
  expect tab.is_enabled("Mute")
  tab.run_random_steps(60)
}
