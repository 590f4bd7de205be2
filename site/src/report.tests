import test_tabs { BrowserTab, css, open_tab }
import ./support/doors
import ./support/helpers { card, go_to, open_phone, stars_in, text_of }
import ./support/inputs { Input }
import ./support/places { at }
import ./support/windows { Viewport, any_windows, expect_apart, expect_rim_clear, is_inside }

with test_tabs

fn signed_off(size: Viewport) -> BrowserTab {
  tab = open_phone(size)
  doors.fit(tab)
  tab.tap("Call it done")
  tab
}

test "a signed-off door can be listened to, and its score is still there afterward" {
  set_time_limit(120s)
  size = each((390, 664), (844, 390), (1024, 700))
  tab = signed_off(size)
  expect text_of(tab, "#score") == "91"
  is_covered = tab.bounding_box(css(card)).overlaps(tab.bounding_box(css(".wood")))
  expect is_covered == (size == (390, 664))
  if is_covered { tab.tap("Put away") }

  Input.finger.drag(tab, [at(:hinge, 9)])
  expect text_of(tab, "#reading") == "At your ear: 2 mm gap"

  if is_covered { tab.tap("Show the score") }
  expect text_of(tab, "#score") == "91"
  tab.tap("Next door")
  expect text_of(tab, "aside h2") == "17 Mill Lane"
}

fn expect_note_clear_of_buttons(tab: BrowserTab) {
  expect_apart(
    tab.bounding_boxes(css(".paper-note, .corner button")),
    tab.bounding_box(css(".stage")),
  )
}

test "in any window, the card spares the buttons, and nothing covers the rim once it's put away" {
  set_time_limit(120s)
  tab = signed_off((1280, 800))
  for size in any_windows(6) {
    tab.resize(size.0, size.1)
    expect_note_clear_of_buttons(tab)
    if size.0 >= 844 and size.0 >= 2 * size.1 { expect_rim_clear(tab, size) }
  }

  tab.tap("Put away")
  for size in any_windows(6) {
    tab.resize(size.0, size.1)
    expect_rim_clear(tab, size)
    expect_apart(tab.bounding_boxes(css(".stage button")), tab.bounding_box(css(".stage")))
  }
}

test "in any window, the welcome note spares the buttons too" {
  set_time_limit(120s)
  tab = open_phone((1280, 800))
  tab.reload()
  for size in any_windows(7) {
    tab.resize(size.0, size.1)
    expect_note_clear_of_buttons(tab)
  }
}

fn all_saved(tab: BrowserTab) -> List<(Text, Text?)> {
  tab.stored_keys(:unsent).map(key => (key, tab.stored(:unsent, key)))
}

test "putting the card away saves nothing, and the next door's card starts out showing" {
  set_time_limit(120s)
  tab = signed_off(each((320, 550), (568, 320)))
  (saved, words) = (all_saved(tab), text_of(tab, card))
  expect not saved.is_empty()
  tab.tap("Put away")
  expect tab.count(css(card)) == 0 and tab.is_focused("Show the score")
  expect all_saved(tab) == saved and text_of(tab, "#quietness") == "91"
  tab.tap("Show the score")
  expect all_saved(tab) == saved and text_of(tab, card) == words

  tab.tap("Put away")
  go_to(tab, "4 Alder Close")
  expect tab.count("Show the score") == 0
  doors.fit(tab)
  tab.tap("Call it done")
  tab.tap("Try this frame again")
  expect tab.count(css(card)) == 0 and tab.count(css(".shaving")) == 0
}

test "the card gives a door's stars, and says what the next one takes" {
  set_time_limit(120s)
  (recipe, score, strokes, stars, next) = each(
    (doors.alder_88_in_6, "88", 6, 0, "Score 90 for one star."),
    (doors.alder_90_in_6, "90", 6, 1, "Score 100 for two stars."),
    (doors.alder_91_in_6, "91", 6, 1, "Score 100 for two stars."),
    (doors.alder_100_in_7, "100", 7, 2, "Score 100 in 6 strokes for three stars."),
    (doors.alder_100_in_6, "100", 6, 3, ""),
  )
  tab = open_tab("/")
  doors.sign_off(tab, recipe)
  expect text_of(tab, "#score") == score and stars_in(tab, card) == stars
  expect text_of(tab, "#strokes") == "Strokes {strokes}, par 6"
  expect tab.texts(css("dt"))[1] == "Strokes" and tab.texts(css("dd"))[1] == "{strokes}, par 6"
  expect text_of(tab, "#next-star") == next and tab.is_visible("Hint") == (stars < 3)
}

test "being under par earns nothing by itself, and the hint leads to three stars" {
  set_time_limit(120s)
  tab = open_tab("/")
  for label in ["Jobs", "Go to 17 Mill Lane"] { tab.click(label) }
  for (recipe, score, strokes, stars) in [
    (doors.mill_87_in_10, "87", 10, 0),
    (doors.mill_100_in_12, "100", 12, 2),
    (doors.mill_100_in_11, "100", 11, 3),
  ] {
    doors.sign_off(tab, recipe)
    expect text_of(tab, "#score") == score and stars_in(tab, card) == stars
    expect text_of(tab, "#strokes") == "Strokes {strokes}, par 11" and text_of(tab, "#hint") == ""
    if stars < 3 {
      saved = all_saved(tab)
      tab.click("Hint")
      expect text_of(tab, "#hint") == "Par can be made with 0 upper and 4 lower shims."
      expect all_saved(tab) == saved and stars_in(tab, card) == stars
    }

    tab.click("Try this frame again")
  }
}

test "in the smallest windows, a finger or the keys bring the hint into sight" {
  set_time_limit(120s)
  tab = signed_off(each((320, 550), (568, 320)))
  if each(true, false) {
    tab.tap("Hint")
  } else {
    for key in ["tab", "tab", "enter"] { tab.press(key) }
  }

  expect text_of(tab, "#hint") == "Par can be made with 2 upper and 0 lower shims."
  expect is_inside(tab.bounding_box(css("#hint")), tab.bounding_box(css(card)))
  expect not tab.overflows_horizontally(css(card))
}
