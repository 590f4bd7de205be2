// Places on the door, as the page tests name them. Spots are counted from 1: down from the top on
// the two sides, and from the hinge side on the top and the bottom. The tests work out where those
// are for themselves, so that a slip in the page's own sums can't move them too.
import test_tabs { BrowserTab, css }
import ../rim { Edge, Spot, Stretch }

// In spots, from the top left corner.
pub data Place { across: F64, down: F64 }

// The middle of an edge's spot, or a place that's `inward` spots inside it. The count may have a
// fraction or lie past a corner, so the top runs from 0.5 to 7.5.
pub fn at(edge: Edge, count: F64, inward: F64 = 0.0) -> Place {
  match edge {
    :top => Place { across: count - 0.5, down: inward }
    :latch => Place { across: 7.0 - inward, down: count - 0.5 }
    :bottom => Place { across: count - 0.5, down: 15.0 - inward }
    :hinge => Place { across: inward, down: count - 0.5 }
  }
}

pub const top_left = at(:top, 0.5)
pub const top_right = at(:top, 7.5)
pub const bottom_left = at(:bottom, 0.5)
pub const bottom_right = at(:bottom, 7.5)
pub const middle_of_door = at(:top, 4, inward: 7.5)

// The game's own number for a spot, which is in its moves and in the ids of its marks.
pub table spot_at(edge: Edge, count: Int) -> Int {
  :top    | _ => count - 1
  :latch  | _ => count + 6
  :bottom | _ => 29 - count
  :hinge  | _ => 44 - count
}

pub fn stretch(edge: Edge, first: Int, last: Int) -> Stretch {
  (a, b) = (spot_at(edge, first), spot_at(edge, last))
  Stretch { first: min(a, b), last: max(a, b) }
}

// The way back from the game's number, for the tests that try every spot or draw some.
pub fn middle_of(spot: Spot) -> Place {
  match spot {
    0..=6 => at(:top, F64(spot + 1))
    7..=21 => at(:latch, F64(spot - 6))
    22..=28 => at(:bottom, F64(29 - spot))
    else => at(:hinge, F64(44 - spot))
  }
}

// Where it is on a new door with no shims, in the scene's own coordinates.
pub fn Place.in_scene(self, tab: BrowserTab) -> (F64, F64) {
  left = if tab.count(css("#scene.at-bench")) == 1 { 630.0 } else { 150.0 }
  (left + 40.0 * @across, 84.0 + 40.0 * @down)
}

// A place in the window.
pub type Pixel = (F64, F64)

// Where it is on the door as that's drawn, which is all that a player has to go by.
pub fn Place.in_window(self, tab: BrowserTab) -> Pixel {
  wood = tab.bounding_box(css(".wood"))
  (wood.x + @across / 7.0 * wood.width, wood.y + @down / 15.0 * wood.height)
}
