import test_tabs { BrowserTab, css, open_tab }
import ./doors
import ./helpers { stars_in, text_of }
import ./phone

with test_tabs

const card = "[aria-label='Final score']"
const alder = row_of("4 Alder Close")
const mill = row_of("17 Mill Lane")

fn row_of(address: Str) -> Text { "li:has([aria-label='Go to {address}'])" }

// Opens Jobs to read a row's best and its stars.
fn best_in(tab: BrowserTab, row: Str) -> (Text, Int) {
  tab.click("Jobs")
  found = (text_of(tab, "{row} .badge"), stars_in(tab, row))
  tab.click("Close")
  found
}

test "Jobs gives each house's par, and no best before a door is signed off" {
  tab = open_tab("/")
  helpers.plane_first_door(tab)
  tab.click("Jobs")
  expect tab.texts(css("dialog small b")) == ["Par 6", "Par 11", "Par 12", "Par 14", "Par 23"]
  expect tab.count(css(".badge, .stars")) == 0
}

test "a best gives way only to a higher score, or to the same in fewer strokes" {
  set_time_limit(120s)
  tab = open_tab("/")
  for (recipe, is_new, best, stars) in [
    (doors.alder_91_in_6, true, "Best 91 in 6", 1),
    (doors.alder_100_in_7, true, "Best 100 in 7", 2),
    (doors.alder_91_in_6, false, "Best 100 in 7", 2),
    (doors.alder_100_in_6, true, "Best 100 in 6", 3),
    (doors.alder_100_in_6, false, "Best 100 in 6", 3),
  ] {
    doors.fit(tab, recipe)
    expect tab.is_visible("New best") == is_new
    expect best_in(tab, alder) == ("{best}", stars)
    tab.click("Try this frame again")
  }

  tab.reload()
  expect best_in(tab, alder) == ("Best 100 in 6", 3)
}

test "two tabs share their bests, and neither calls the other's door new" {
  set_time_limit(120s)
  (tab, other) = (open_tab("/"), open_tab("/"))
  doors.fit(tab, doors.alder_100_in_7)
  for label in ["Put away", "Show the score"] { tab.click(label) }
  expect tab.is_visible("New best")

  other.click("Try this frame again")
  doors.fit(other, doors.alder_91_in_6)
  for each_tab in [tab, other] {
    expect text_of(each_tab, "#score") == "91" and not each_tab.is_visible("New best")
    expect best_in(each_tab, alder) == ("Best 100 in 7", 2)
  }
}

test "a tab that missed another's best doesn't replace it with a worse one" {
  tab = open_tab("/")
  helpers.plane_first_door(tab)
  saved = tab.stored(:unsent, "progress") else panic("nothing was saved")
  better = saved.replace(`"bests":[]`, `"bests":[[{"house":"alder"},{"score":100,"strokes":7}]]`)
  tab.store(:unsent, "progress", better, is_heard: false)
  tab.click("Call it done")
  expect text_of(tab, "#score") == "91" and not tab.is_visible("New best")
  expect best_in(tab, alder) == ("Best 100 in 7", 2)
}

fn open_old_save(moves: Str) -> BrowserTab {
  tab = open_tab("/")
  saved = `{"job":{"house":"alder"},"moves":[` + moves + `],"best":{"alder":100,"mill":96}}`
  tab.store(:unsent, "progress", saved, is_heard: false)
  tab.reload()
  tab
}

test "an old best has no strokes, so an equal score beats it, but a lower one doesn't" {
  set_time_limit(120s)
  tab = open_old_save("")
  expect tab.count(css(".notice")) == 0
  expect best_in(tab, alder) == ("Best 100", 2) and best_in(tab, mill) == ("Best 96", 1)

  doors.fit(tab, doors.alder_100_in_7)
  expect tab.is_visible("New best") and best_in(tab, alder) == ("Best 100 in 7", 2)
  tab.click("Next door")
  doors.fit(tab, doors.mill_87_in_10)
  expect not tab.is_visible("New best")
  tab.reload()
  expect best_in(tab, alder) == ("Best 100 in 7", 2) and best_in(tab, mill) == ("Best 96", 1)
}

test "an old save's finished door shows its own stars, and changes no best" {
  moves = [
    `{"shim":["upper",2]},"take_down"`,
    `{"plane":{"first":0,"last":6}},{"plane":{"first":1,"last":5}}`,
    `{"plane":{"first":10,"last":21}},{"plane":{"first":14,"last":21}}`,
    `{"plane":{"first":18,"last":21}},{"plane":{"first":25,"last":28}}`,
    `"hang",{"lay_felt":34},"sign_off"`,
  ]
  tab = open_old_save(moves.join(","))
  expect stars_in(tab, card) == 3 and not tab.is_visible("New best")
  expect best_in(tab, alder) == ("Best 100", 2)
  tab.click("Next door")
  expect best_in(tab, alder) == ("Best 100", 2)
}

fn open_with_call_outs(numbers: [Int]) -> BrowserTab {
  bests = numbers.map(number => "[\{\"call_out\":{number}},\{\"score\":100,\"strokes\":14}]")
  tab = open_tab("/")
  tab.store(:unsent, "progress", `{"bests":[` + bests.join(",") + "]}", is_heard: false)
  tab.reload()
  tab.click("Jobs")
  tab
}

test "call-outs that have a best are listed lowest first, each with its own par and stars" {
  tab = open_with_call_outs([9999, 42, 7])
  expect tab.texts(css("#call-outs button")) == ["Go", "Go", "Go"]
  expect tab.texts(css("#call-outs small b")) == ["Par 12", "Par 14", "Par 8"]
  expect text_of(tab, "#call-outs .badge") == "Best 100 in 14|Best 100 in 14|Best 100 in 14"
  expect [7, 42, 9999].map(number => stars_in(tab, row_of("Call-out no. {number}"))) == [2, 3, 2]
  tab.click("Go to Call-out no. 42")
  expect text_of(tab, "aside h2") == "Call-out no. 42" and tab.is_visible("Strokes 0, par 14")
}

test "with a thousand call-outs, the keys go down the list, and the footer stays in sight" {
  set_time_limit(120s)
  tab = open_with_call_outs(List.filled_by(1000, i => 1000 - i))
  size = each((320, 550), (568, 320))
  tab.resize(size.0, size.1)
  tab.focus("Go to a call-out")
  for _ in 0..40 { tab.press("tab") }
  footer = tab.bounding_box(css("dialog footer"))
  expect phone.is_inside(footer, phone.window_box(size))
  expect not footer.overlaps(tab.bounding_box(css(":focus")))
  expect not tab.overflows_horizontally(css("dialog"))
  tab.press("enter")
  expect text_of(tab, "aside h2") == "Call-out no. 40"
}
