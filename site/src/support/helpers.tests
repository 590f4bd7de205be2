// How the page tests open the page, and read it back.
import json
import test_tabs { BrowserTab, TabStorageArea, css, open_blank_tab, open_tab }
import ../fitting { Move }
import ../jobs { Job }
import ../progress { Progress }
import ../rim { Edge, Stretch }
import ./places { spot_at }
import ./windows { Viewport }

pub fn open_phone(size: Viewport) -> BrowserTab {
  tab = open_blank_tab()
  tab.add_touch_screen()
  tab.resize(size.0, size.1)
  tab.visit("/")
  tab.tap("Play in silence")
  tab
}

// What a new game saves after these moves.
pub fn save_after(job: Job, moves: [Move]) -> Text {
  var game = Progress()
  game.begin(job)
  for move in moves { expect game.make(move) }
  json.encode(game)
}

// Opens the page on a save that was left by an earlier visit.
pub fn open_saved(saved: Str, area: TabStorageArea = :unsent) -> BrowserTab {
  tab = open_tab("/")
  tab.store(area, "progress", saved, is_heard: false)
  tab.reload()
  tab
}

// Opens a new game, on a touch screen if it's given a size, and takes the door to the bench.
pub fn on_bench(phone: Viewport? = none) -> BrowserTab {
  if phone is some(size) {
    tab = open_phone(size)
    tab.tap("Take it to the bench")
    return tab
  }

  tab = open_tab("/")
  tab.click("Take it to the bench")
  tab
}

pub fn go_to(tab: BrowserTab, address: Str) {
  tab.tap("Jobs")
  tab.tap("Go to {address}")
}

pub fn text_of(tab: BrowserTab, selector: Str) -> Text { tab.texts(css(selector)).join("|") }

// What the page says when a drag or a tap takes nothing.
pub const strayed = "Nothing came off. Drag along one edge, and stay close to it."

pub const card = "[aria-label='Final score']"

// The stars inside this element, which have to be drawn as a screen reader is told them.
pub fn stars_in(tab: BrowserTab, selector: Str) -> Int {
  earned = tab.count(css("{selector} .stars .is-earned svg"))
  expect tab.count(css("{selector} .stars svg")) == 3
  expect tab.attribute(css("{selector} [role=img]"), "aria-label") == "{earned} of 3 stars"
  earned
}

pub fn saved_text(tab: BrowserTab) -> Text {
  tab.stored(:unsent, "progress") else panic("nothing saved")
}

pub fn saved_game(tab: BrowserTab) -> Progress { json.decode<Progress>(saved_text(tab)) }

pub fn saved_moves(tab: BrowserTab) -> List<Move> { saved_game(tab).moves }

// The strokes that have been saved.
pub fn cuts(tab: BrowserTab) -> List<Stretch> {
  saved_moves(tab).filter_map(move => if move is :plane(taken) { some(taken) } else { none })
}

pub fn door_shape(tab: BrowserTab) -> Text {
  tab.attribute(css(".wood"), "d") else panic("no door")
}

const uncut_top = "M 0 0 L 20 0 L 60 0 L 100 0 L 140 0 L 180 0 L 220 0 L 260 0 L 280 0"

pub fn is_uncut(tab: BrowserTab) -> Bool {
  door_shape(tab).starts_with(uncut_top) and tab.count(css(".shaving")) == 0
}

// The path of the stroke that's showing, if there is one.
pub fn blue_line(tab: BrowserTab) -> Text? {
  if tab.count(css(".stroke")) == 0 { none } else { tab.attribute(css(".stroke"), "d") }
}

// A digit for each spot of an edge, as they're counted.
pub fn chalk_lines(tab: BrowserTab, edge: Edge) -> Text {
  var lines = ""
  for count in 1..=(if edge is :top | :bottom { 7 } else { 15 }) {
    lines += "{tab.count(css("#mark-{spot_at(edge, count)} path"))}"
  }

  lines
}
