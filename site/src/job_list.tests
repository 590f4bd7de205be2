import test_tabs { BrowserTab, css, open_tab, role }
import ./support/doors
import ./support/helpers {
  card, door_shape, on_bench, open_phone, open_saved, saved_text, stars_in, text_of,
}
import ./support/inputs { click_at, plane }
import ./support/places { at }
import ./support/windows { any_windows, expect_apart, is_inside }

with test_tabs

const alder = row_of("4 Alder Close")
const mill = row_of("17 Mill Lane")

fn row_of(address: Str) -> Text { "li:has([aria-label='Go to {address}'])" }

// Opens Jobs to read a row's best and its stars.
fn best_in(tab: BrowserTab, row: Str) -> (Text, Int) {
  tab.click("Jobs")
  found = (text_of(tab, "{row} .badge"), stars_in(tab, row))
  tab.click("Close")
  found
}

test "Jobs gives each house's par, and no best before a door is signed off" {
  tab = open_tab("/")
  doors.fit(tab)
  tab.click("Jobs")
  expect tab.texts(css("dialog small b")) == ["Par 6", "Par 11", "Par 12", "Par 14", "Par 23"]
  expect tab.count(css(".badge, .stars")) == 0
}

test "a best gives way only to a higher score, or to the same in fewer strokes" {
  set_time_limit(120s)
  tab = open_tab("/")
  for (recipe, is_new, best, stars) in [
    (doors.alder_91_in_6, true, "Best 91 in 6", 1),
    (doors.alder_100_in_7, true, "Best 100 in 7", 2),
    (doors.alder_91_in_6, false, "Best 100 in 7", 2),
    (doors.alder_100_in_6, true, "Best 100 in 6", 3),
    (doors.alder_100_in_6, false, "Best 100 in 6", 3),
  ] {
    doors.sign_off(tab, recipe)
    expect tab.is_visible("New best") == is_new
    expect best_in(tab, alder) == ("{best}", stars)
    tab.click("Try this frame again")
  }

  tab.reload()
  expect best_in(tab, alder) == ("Best 100 in 6", 3)
}

test "a worse try doesn't replace the best score" {
  set_time_limit(120s)
  tab = open_tab("/")
  doors.fit(tab)
  click_at(tab, at(:hinge, 10))
  tab.click("Call it done")
  tab.click("Try this frame again")
  doors.fit(tab)
  tab.click("Call it done")
  tab.reload()
  tab.click("Jobs")
  expect text_of(tab, "#score") == "91" and tab.texts(css(".badge")) == ["Best 100 in 6"]
}

test "two tabs share their bests, and neither calls the other's door new" {
  set_time_limit(120s)
  (tab, other) = (open_tab("/"), open_tab("/"))
  doors.sign_off(tab, doors.alder_100_in_7)
  for label in ["Put away", "Show the score"] { tab.click(label) }
  expect tab.is_visible("New best")

  other.click("Try this frame again")
  doors.sign_off(other, doors.alder_91_in_6)
  for each_tab in [tab, other] {
    expect text_of(each_tab, "#score") == "91" and not each_tab.is_visible("New best")
    expect best_in(each_tab, alder) == ("Best 100 in 7", 2)
  }
}

test "a tab that missed another's best doesn't replace it with a worse one" {
  tab = open_tab("/")
  doors.fit(tab)
  saved = saved_text(tab)
  better = saved.replace(`"bests":[]`, `"bests":[[{"house":"alder"},{"score":100,"strokes":7}]]`)
  tab.store(:unsent, "progress", better, is_heard: false)
  tab.click("Call it done")
  expect text_of(tab, "#score") == "91" and not tab.is_visible("New best")
  expect best_in(tab, alder) == ("Best 100 in 7", 2)
}

fn old_save(moves: Str) -> Text {
  `{"job":{"house":"alder"},"moves":[` + moves + `],"best":{"alder":100,"mill":96}}`
}

test "an old best has no strokes, so an equal score beats it, but a lower one doesn't" {
  set_time_limit(120s)
  tab = open_saved(old_save(""))
  expect tab.count(css(".notice")) == 0
  expect best_in(tab, alder) == ("Best 100", 2) and best_in(tab, mill) == ("Best 96", 1)

  doors.sign_off(tab, doors.alder_100_in_7)
  expect tab.is_visible("New best") and best_in(tab, alder) == ("Best 100 in 7", 2)
  tab.click("Next door")
  doors.sign_off(tab, doors.mill_87_in_10)
  expect not tab.is_visible("New best")
  tab.reload()
  expect best_in(tab, alder) == ("Best 100 in 7", 2) and best_in(tab, mill) == ("Best 96", 1)
}

test "an old save's finished door shows its own stars, and changes no best" {
  tab = open_saved(old_save(doors.alder_as_once_saved + `,{"lay_felt":34},"sign_off"`))
  expect stars_in(tab, card) == 3 and not tab.is_visible("New best")
  expect best_in(tab, alder) == ("Best 100", 2)
  tab.click("Next door")
  expect best_in(tab, alder) == ("Best 100", 2)
}

test "a house's best score outlasts a save by an earlier version, which drops what it doesn't know" {
  set_time_limit(120s)
  tab = open_tab("/")
  doors.sign_off(tab, doors.alder_100_in_6)
  saved = saved_text(tab)
  tab.store(:unsent, "progress", saved.replace(`"bests":`, `"dropped":`))
  expect best_in(tab, alder) == ("Best 100", 2)
}

fn save_with_call_outs(numbers: [Int]) -> Text {
  bests = numbers.map(number => "[\{\"call_out\":{number}},\{\"score\":100,\"strokes\":14}]")
  `{"bests":[` + bests.join(",") + "]}"
}

test "call-outs that have a best are listed lowest first, each with its own par and stars" {
  tab = open_saved(save_with_call_outs([9999, 42, 7]))
  tab.click("Jobs")
  expect tab.texts(css("#call-outs button")) == ["Go", "Go", "Go"]
  expect tab.texts(css("#call-outs small b")) == ["Par 12", "Par 14", "Par 8"]
  expect text_of(tab, "#call-outs .badge") == "Best 100 in 14|Best 100 in 14|Best 100 in 14"
  expect [7, 42, 9999].map(number => stars_in(tab, row_of("Call-out no. {number}"))) == [2, 3, 2]
  tab.click("Go to Call-out no. 42")
  expect text_of(tab, "aside h2") == "Call-out no. 42" and tab.is_visible("Strokes 0, par 14")
}

test "with a thousand call-outs, the keys go down the list, and the footer stays near" {
  set_time_limit(120s)
  tab = open_saved(save_with_call_outs(List.filled_by(1000, i => 1000 - i)))
  tab.click("Jobs")
  size = each((320, 550), (568, 320))
  tab.resize(size.0, size.1)
  tab.focus("Go to that call-out")
  for _ in 0..40 { tab.press("tab") }
  (focused, footer) = (tab.bounding_box(css(":focus")), tab.bounding_box(css("dialog footer")))
  expect is_inside(focused, tab.bounding_box(role(:dialog))) and not footer.overlaps(focused)
  expect footer.y - focused.y < F64(size.1)
  expect not tab.overflows_horizontally(css("dialog, #call-outs"))
  tab.press("enter")
  expect text_of(tab, "aside h2") == "Call-out no. 40"
}

test "in any window, a row's par, best, stars and button all show whole" {
  set_time_limit(120s)
  tab = open_phone((1280, 800))
  tab.store(:unsent, "progress", `{"bests":[[{"call_out":17},{"score":100,"strokes":100}]]}`)
  tab.tap("Jobs")
  row = row_of("Call-out no. 17")
  for size in any_windows(8) {
    tab.resize(size.0, size.1)
    parts = tab.bounding_boxes(css("{row} :is(small b, .badge, .stars, button)"))
    expect parts.size == 4 and is_inside(parts[0], tab.bounding_box(css("{row} small")))
    expect_apart(parts, tab.bounding_box(css(row)))
  }
}

fn with_one_shaving() -> BrowserTab {
  tab = on_bench()
  plane(tab, :top, 2, 4)
  tab
}

test "leaving a half-planed door asks first" {
  tab = with_one_shaving()
  for answer in ["Keep working", "Scrap it"] {
    expect tab.count(css(".shaving")) == 1
    tab.click("Jobs")
    tab.click("Go to The Old Chapel")
    tab.click(answer)
  }

  expect text_of(tab, "aside h2") == "The Old Chapel" and tab.count(css(".shaving")) == 0
  tab.click("Jobs")
  tab.click("Go to a call-out")
  expect text_of(tab, "aside h2").starts_with("Call-out no. ")
}

test "choosing the job in hand carries on with it, and starting again gives a new door" {
  tab = with_one_shaving()
  tab.click("Jobs")
  tab.click("Go to 4 Alder Close")
  expect tab.count(css(".shaving")) == 1
  tab.click("Jobs")
  tab.click("Start this job again")
  tab.click("Scrap it")
  expect tab.count(css(".shaving")) == 0 and tab.is_visible("Take it to the bench")
}

const field = "Call-out number"
const refusal = "Enter a number from 1 to 9999."

test "a call-out that's typed in keeps its best, and can be found again in the same frame" {
  set_time_limit(120s)
  tab = open_tab("/")
  new_door = door_shape(tab)
  tab.click("Jobs")
  tab.type(field, " 007 ")
  tab.press("enter")
  expect text_of(tab, "aside h2") == "Call-out no. 7" and tab.is_visible("Strokes 0, par 12")
  frame = tab.attribute(css(".jamb"), "d")
  doors.sign_off(tab, doors.call_out_7_100_in_12)
  expect text_of(tab, "#score") == "100" and stars_in(tab, card) == 3 and tab.is_visible("New best")

  for label in ["Jobs", "Go to 2 Harbor View"] { tab.click(label) }
  tab.reload()
  expect tab.attribute(css(".jamb"), "d") != frame
  expect best_in(tab, row_of("Call-out no. 7")) == ("Best 100 in 12", 3)
  for label in ["Jobs", "Go to Call-out no. 7"] { tab.click(label) }
  expect tab.is_visible("Strokes 0, par 12") and door_shape(tab) == new_door
  expect tab.attribute(css(".jamb"), "d") == frame
}

fn half_planed_door() -> BrowserTab {
  tab = open_tab("/")
  doors.fit(tab, doors.alder_one_stroke_short)
  tab.click("Chalk it")
  tab
}

// The door, its shims and its chalk, as they're drawn and as they're saved.
fn state_of(tab: BrowserTab) -> (Text, Text, Text) {
  (door_shape(tab), text_of(tab, ".toolbox, .mark"), saved_text(tab))
}

test "anything but a number from 1 to 9999 is refused, and a good one asks before scrapping" {
  set_time_limit(120s)
  tab = half_planed_door()
  before = state_of(tab)
  is_by_key = each(true, false)
  tab.click("Jobs")
  for typed in ["0", "10000", "-3", "4.5", "cat", "", "42"] {
    tab.type(field, typed)
    expect not tab.is_visible(refusal)
    if is_by_key { tab.press("enter") } else { tab.click("Go to that call-out") }
    expect tab.is_visible(refusal) == (typed != "42")
    expect tab.is_visible(role(:dialog, "Jobs")) == (typed != "42") and state_of(tab) == before
  }

  expect tab.is_visible("Scrap this door?")
  tab.click("Keep working")
  expect text_of(tab, "aside h2") == "4 Alder Close" and state_of(tab) == before
}

test "typing a number works no tool" {
  tab = half_planed_door()
  before = state_of(tab)
  tab.click("Jobs")
  for key in "c a t w s q m ? left up space".words() {
    tab.press_in(field, key)
    expect state_of(tab) == before and tab.count(role(:dialog)) == 1 and tab.is_focused(field)
  }

  expect tab.value(field).contains("catwsqm") and tab.count("Turn sound on") == 1
}

test "typing the number of the job in hand carries on with it" {
  tab = open_tab("/")
  for strokes in 0..2 {
    tab.click("Jobs")
    tab.type(field, "17")
    tab.press("enter")
    expect tab.count(role(:dialog)) == 0 and tab.is_visible("Strokes {strokes}, par 19")
    if strokes == 0 { tab.click("Take it to the bench") }
    plane(tab, :top, 2, 4)
  }
}

test "in the smallest windows, a finger can ask for a number, and sees the refusal" {
  set_time_limit(120s)
  tab = open_phone(each((320, 550), (568, 320)))
  for label in ["Jobs", field, "Go to that call-out"] { tab.tap(label) }
  expect_apart(tab.bounding_boxes(css("form > *")), tab.bounding_box(role(:dialog)))
  expect tab.is_visible(refusal)
  tab.type(field, "9999")
  tab.tap("Go to that call-out")
  expect tab.is_visible("Strokes 0, par 8")
}
