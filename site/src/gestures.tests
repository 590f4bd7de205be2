// Which gestures take wood, and which never do. The door is the one at 4 Alder Close.
import test_tabs { BrowserTab, css }
import ./helpers { text_of }
import ./phone { Pixel, Viewport, land, slide }

with test_tabs

fn on_bench(size: Viewport) -> BrowserTab {
  tab = phone.open_phone(size)
  tab.tap("Take it to the bench")
  tab
}

fn stroke_by_finger(tab: BrowserTab, from: Pixel, to: Pixel) {
  land(tab, from)
  slide(tab, to)
  tab.finger_up()
}

// The first and the last spot of each stroke so far.
fn cuts(tab: BrowserTab) -> List<(Int, Int)> {
  helpers.saved_game(tab).moves.filter_map(move => if move is :plane(taken) {
    some((Int(taken.first), Int(taken.last)))
  } else {
    none
  })
}

test "on a phone, a tap that wobbles takes nothing, and a short drag takes one spot" {
  tab = on_bench((360, 640))
  stroke_by_finger(tab, (219.0, 20.0), (225.0, 20.0))
  stroke_by_finger(tab, (215.0, 20.0), (229.0, 20.0))
  expect tab.is_visible("Strokes 0, par 6")
  stroke_by_finger(tab, (212.0, 20.0), (232.0, 20.0))
  expect cuts(tab) == [(3, 3)]
}

test "so it is in the smallest window, where the wobble is as long as a spot" {
  tab = on_bench((320, 550))
  stroke_by_finger(tab, (194.0, 16.0), (208.0, 16.0))
  expect cuts(tab) == []
  stroke_by_finger(tab, (191.0, 16.0), (211.0, 16.0))
  expect cuts(tab) == [(3, 3)]
}

test "taps that wobble onto the next spot listen, lay felt and peel it where they landed" {
  set_time_limit(120s)
  tab = phone.open_phone((360, 640))
  helpers.plane_first_door(tab)
  (x, y) = phone.on_door(tab, (0.0, 9.5 / 15.0))
  for shown in ["91|4 left", "100|3 left", "91|4 left"] {
    stroke_by_finger(tab, (x, y), (x, y + 14.0))
    expect text_of(tab, "#quietness, #felt-left") == shown
  }
}
