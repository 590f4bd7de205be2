// Doors that the page tests fit from start to finish.
import test_tabs { BrowserTab }
import ../fitting { Move }
import ../rim { Edge, Stretch }
import ./inputs { click_at, plane }
import ./places { at }

pub data Recipe {
  upper: Int = 0,
  lower: Int = 0,
  top: List<(Int, Int)> = [],
  latch: List<(Int, Int)> = [],
  bottom: List<(Int, Int)> = [],
  hinge: List<(Int, Int)> = [],
  felt: List<(Edge, Int)> = [],
}

pub fn Recipe.strokes(self) -> List<(Edge, Int, Int)> {
  var strokes = List<(Edge, Int, Int)>()
  for i, runs in [@top, @latch, @bottom, @hinge] {
    for (first, last) in runs { strokes.push((Edge.all[i], first, last)) }
  }

  strokes
}

// With two upper shims, these six strokes take just what binds. That leaves gaps of 2 mm at hinge
// side 9 and 10.
pub const alder_91_in_6 = Recipe {
  upper: 2,
  top: [(1, 7), (2, 6)],
  latch: [(4, 15), (8, 15), (12, 15)],
  bottom: [(1, 4)],
}

pub const alder_one_stroke_short = Recipe { ..alder_91_in_6, bottom: [] }
pub const alder_100_in_6 = Recipe { ..alder_91_in_6, felt: [(:hinge, 10)] }
pub const alder_100_in_7 = Recipe { ..alder_100_in_6, bottom: [(1, 2), (3, 4)] }
pub const alder_90_in_6 = Recipe { ..alder_91_in_6, top: [(1, 7), (1, 6)] }
pub const alder_88_in_6 = Recipe { ..alder_91_in_6, top: [(1, 7), (1, 7)] }

// The moves of `alder_91_in_6`, as an earlier version saved them. This is text, so that it stays
// the same whatever becomes of the types.
pub const alder_as_once_saved = `{"shim":["upper",2]},"take_down",`
  + `{"plane":{"first":0,"last":6}},{"plane":{"first":1,"last":5}},`
  + `{"plane":{"first":10,"last":21}},{"plane":{"first":14,"last":21}},`
  + `{"plane":{"first":18,"last":21}},{"plane":{"first":25,"last":28}},"hang"`

pub const mill_87_in_10 = Recipe {
  lower: 3,
  top: [(1, 6), (2, 6), (2, 6), (3, 5), (3, 4)],
  latch: [(1, 14), (1, 11), (1, 8)],
  bottom: [(1, 7), (1, 7)],
  felt: [(:bottom, 4)],
}

pub const mill_100_in_12 = Recipe { ..mill_87_in_10, bottom: [(1, 2), (1, 2), (6, 7), (6, 7)] }

pub const mill_100_in_11 = Recipe {
  lower: 4,
  top: [(1, 7), (2, 6), (2, 6), (2, 5), (3, 5)],
  latch: [(1, 15), (1, 14), (1, 10)],
  bottom: [(1, 2), (1, 2), (6, 7)],
  felt: [(:bottom, 4), (:hinge, 10), (:hinge, 13), (:hinge, 15)],
}

pub const call_out_7_100_in_12 = Recipe {
  upper: 1,
  lower: 1,
  top: [(2, 7), (2, 7), (2, 7), (3, 7), (3, 7), (4, 6), (4, 5)],
  latch: [(1, 15)],
  bottom: [(2, 6)],
  hinge: [(1, 15), (1, 12), (1, 8)],
  felt: [(:latch, 13)],
}

// Shims, planes, hangs and felts the new door that's in the frame.
pub fn fit(tab: BrowserTab, recipe: Recipe = alder_91_in_6) {
  for _ in 0..recipe.upper { tab.click("Add upper shim") }
  for _ in 0..recipe.lower { tab.click("Add lower shim") }
  tab.click("Take it to the bench")
  for (edge, first, last) in recipe.strokes() { plane(tab, edge, first, last) }
  tab.click("Try it in the frame")
  for (edge, count) in recipe.felt { click_at(tab, at(edge, F64(count))) }
}

pub fn sign_off(tab: BrowserTab, recipe: Recipe) {
  fit(tab, recipe)
  tab.click("Call it done")
}

// The moves that take a new door to the bench, and this many shavings off all four edges.
pub fn planed_all_around(shavings: Int) -> List<Move> {
  var moves: List<Move> = [:take_down]
  for _ in 0..shavings {
    for edge in Edge.all {
      moves.push(:plane(Stretch { first: edge.first, last: edge.last }))
    }
  }

  moves
}
