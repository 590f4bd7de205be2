import test_tabs { BrowserTab, css, open_tab, wait }
import ./jobs { Job }
import ./rim { Edge }
import ./support/doors
import ./support/helpers { card, chalk_lines, open_saved, save_after, stars_in, text_of }
import ./support/inputs { click_at, listen_at, plane }
import ./support/places { at }

with test_tabs

fn standing(tab: BrowserTab) -> Text { text_of(tab, "#quietness, #verdict") }

test "the first door goes as README.md says" {
  tab = open_tab("/")
  tab.click("Start with sound")
  expect standing(tab) == "26|It won't shut. It binds on all four edges."
  listen_at(tab, at(:latch, 2))
  expect tab.is_visible("At your ear: 2 mm gap") and tab.count(css("#leak-8")) == 1
  for _ in 0..2 { tab.click("Add upper shim") }
  tab.click("Chalk it")
  expect text_of(tab, "#quietness, #chalk-left") == "32|3 left"
  expect Edge.all.map(edge => chalk_lines(tab, edge))
    == ["1222221", "000111122222222", "1111000", "000000000000000"]

  tab.click("Take it to the bench")
  for (edge, first, last) in doors.alder_91_in_6.strokes() { plane(tab, edge, first, last) }
  expect tab.count(css(".mark path")) == 0 and tab.is_visible("Strokes 6, par 6")
  tab.click("Try it in the frame")
  expect standing(tab) == "91|It shuts, but music still gets out."

  listen_at(tab, at(:hinge, 10))
  expect tab.is_visible("At your ear: 2 mm gap") and tab.count(css(".planned-felt")) == 1
  click_at(tab, at(:hinge, 10))
  expect standing(tab) == "100|It shuts, and it's sealed all the way around."
  tab.click("Call it done")
  expect text_of(tab, "#score") == "100" and stars_in(tab, card) == 3 and tab.is_visible("New best")
}

test "a door shuts only after its last shaving, and felt then seals it" {
  tab = open_tab("/")
  doors.fit(tab, doors.alder_one_stroke_short)
  expect text_of(tab, "#verdict") == "It won't shut. It binds on the bottom."
  expect tab.is_disabled("Call it done") and tab.count(css(".crack")) == 1
  expect not tab.is_visible(css("#basement"))

  tab.click("Take it to the bench")
  expect tab.is_visible(css("#basement")) and tab.count(css("#cat.appalled")) == 1
  plane(tab, :bottom, 1, 4)
  expect tab.is_disabled("Call it done")
  tab.click("Try it in the frame")
  expect text_of(tab, "#verdict") == "It shuts, but music still gets out."
  expect tab.count(css(".crack")) == 0 and tab.count(css("#cat.asleep")) == 1

  click_at(tab, at(:hinge, 10))
  tab.click("Call it done")
  expect text_of(tab, "#score") == "100" and tab.is_visible("Band? What band?")
  expect tab.texts(css("dd")) == ["0", "6, par 6", "2", "1"]
  tab.click("Next door")
  expect text_of(tab, "aside h2") == "17 Mill Lane" and tab.count(css(".shaving, .felt")) == 0
}

// The dent leaves two gaps of 2 mm, whose power in the hallway is 112.
test "the final score counts what still leaks, and a finished door can't be changed" {
  tab = open_tab("/")
  doors.fit(tab)
  tab.click("Call it done")
  expect text_of(tab, "#score") == "91" and text_of(tab, "#quietness") == "91"
  expect tab.texts(css("dd")) == ["2", "6, par 6", "2", "0"] and tab.count(css(".leak")) == 2
  click_at(tab, at(:hinge, 10))
  expect text_of(tab, "#reading") == "At your ear: 2 mm gap" and tab.count(css(".notice")) == 0
  expect tab.is_disabled("Take it to the bench") and tab.is_disabled("Add upper shim")
}

// No frame is too tight for a door that has lost twelve shavings all around.
test "call-outs follow the last house, and one another" {
  job = each(Job.house(:chapel), :call_out(0))
  tab = open_saved(save_after(job, doors.planed_all_around(12)))
  for label in ["Try it in the frame", "Call it done", "Next door"] { tab.click(label) }
  address = text_of(tab, "aside h2")
  expect address.starts_with("Call-out no. ") and address != job.address()
  tab.click("Jobs")
  expect tab.count(css(".badge")) == 1
}

test "the page survives being used at random, with its real speakers on" {
  set_time_limit(120s)
  tab = open_tab("/")
  tab.click("Start with sound")
  wait(1s)
  expect tab.is_enabled("Mute")
  tab.run_random_steps(60)
}
