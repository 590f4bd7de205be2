// Clicks and taps, which may wobble but never take wood, and the shortest drags that do.
import math
import random
import test_tabs { BrowserTab, css, open_tab, role }
import ./door { Door }
import ./fitting { Move }
import ./outline { Outline, Point }
import ./rim { Edge, Spot, Stretch }
import ./support/doors
import ./support/helpers { cuts, is_uncut, on_bench, open_phone, saved_moves, strayed, text_of }
import ./support/inputs { Input, click_at, land_finger, slide_finger, straight_stroke }
import ./support/places { Pixel, at, middle_of, stretch }
import ./support/windows { any_windows }

with test_tabs

test "a click takes nothing, and says what to do" {
  tab = on_bench()
  click_at(tab, at(:top, 2))
  expect is_uncut(tab)
  expect tab.texts(role(:alert)) == [strayed]
}

test "a click that wobbles across the middle of a spot takes nothing either" {
  tab = on_bench()
  Input.mouse.drag(tab, [at(:top, 2.975), at(:top, 3.025)])
  expect is_uncut(tab)
  expect tab.texts(role(:alert)) == [strayed]
}

fn stroke_by_finger(tab: BrowserTab, from: Pixel, to: Pixel) {
  land_finger(tab, from)
  slide_finger(tab, to)
  tab.finger_up()
}

test "on a phone, a tap that wobbles takes nothing, and a short drag takes one spot" {
  tab = on_bench((360, 640))
  stroke_by_finger(tab, (219.0, 20.0), (225.0, 20.0))
  stroke_by_finger(tab, (215.0, 20.0), (229.0, 20.0))
  expect tab.is_visible("Strokes 0, par 6")
  stroke_by_finger(tab, (212.0, 20.0), (232.0, 20.0))
  expect cuts(tab) == [stretch(:top, 4, 4)]
}

test "so it is in the smallest window, where the wobble is as long as a spot" {
  tab = on_bench((320, 550))
  stroke_by_finger(tab, (194.0, 16.0), (208.0, 16.0))
  expect cuts(tab) == []
  stroke_by_finger(tab, (191.0, 16.0), (211.0, 16.0))
  expect cuts(tab) == [stretch(:top, 4, 4)]
}

test "a finger slides or taps to listen, and taps again to lay felt" {
  tab = open_tab("/")
  Input.finger.drag(tab, [at(:latch, 6), at(:latch, 4)])
  expect text_of(tab, "#reading") == "At your ear: 1 mm gap"
  for strips in [0, 1] {
    Input.finger.drag(tab, [at(:latch, 2)])
    expect tab.count(css(".felt")) == strips
  }
}

test "taps that wobble onto the next spot listen, lay felt and peel it where they landed" {
  set_time_limit(120s)
  tab = open_phone((360, 640))
  doors.fit(tab)
  (x, y) = at(:hinge, 10).in_window(tab)
  for shown in ["91|4 left", "100|3 left", "91|4 left"] {
    stroke_by_finger(tab, (x, y), (x, y + 14.0))
    expect text_of(tab, "#quietness, #felt-left") == shown
  }
}

// A pixel that's `pixels` further on, along the edge that a spot is on.
fn further(from: Pixel, spot: Spot, pixels: F64) -> Pixel {
  if rim.edge_of(spot).is_upright() { (from.0, from.1 + pixels) } else { (from.0 + pixels, from.1) }
}

// Lands just short of a spot's middle, wanders anywhere within 15 pixels, and lifts as far along
// the edge as a tap can.
fn wobble_on(tab: BrowserTab, spot: Spot, edit rng: random.Rng) {
  way = if rng.chance(0.5) { 1.0 } else { -1.0 }
  from = further(middle_of(spot).in_window(tab), spot, -2.0 * way)
  (angle, reach) = (2.0 * math.pi * rng.float(), 15.0 * rng.float())
  land_finger(tab, from)
  slide_finger(tab, (from.0 + reach * angle.cos(), from.1 + reach * angle.sin()))
  slide_finger(tab, further(from, spot, 15.0 * way))
  expect tab.count(css(".stroke")) == 0
  tab.finger_up()
}

test "in any window, a finger that stays within 15 pixels takes no wood, and felts where it landed" {
  set_time_limit(240s)
  is_on_bench = each(true, false)
  tab = on_bench((390, 664))
  if not is_on_bench { tab.tap("Try it in the frame") }
  var rng = random.new(4)
  for size in any_windows(4) {
    tab.resize(size.0, size.1)
    spot = rim.spots[rng.below(rim.spot_count)]
    before = saved_moves(tab)
    for _ in 0..2 { wobble_on(tab, spot, edit rng) }
    expect saved_moves(tab)[before.size..]
      == if is_on_bench { [] } else { [Move.lay_felt(spot)][..] }

    // This takes the felt up, and the ear away.
    if not is_on_bench {
      for key in ["z", "escape"] { tab.press(key) }
    }
  }
}

// Twelve shavings off each side leave the spots of the top and the bottom under 10 pixels long.
test "in the smallest window, any one spot can be planed alone, even on the narrowest door" {
  set_time_limit(240s)
  (shavings, edges) = each((0, [Edge.latch, :hinge][..]), (12, [Edge.top, :bottom][..]))
  sides = `,{"plane":{"first":7,"last":21}},{"plane":{"first":29,"last":43}}`.repeat(shavings)
  tab = open_phone((320, 550))
  tab.store(:unsent, "progress", `{"moves":["take_down"` + sides + "]}")
  var planed = cuts(tab)
  for spot in rim.spots.filter(it => edges.has(rim.edge_of(it))) {
    middle = middle_of(spot).in_window(tab)
    stroke_by_finger(tab, further(middle, spot, -8.0), further(middle, spot, 8.0))
    planed.push(Stretch { first: spot, last: spot })
    expect cuts(tab) == planed
  }
}

// In tenths of the scene's units.
type Wobble = Int where 0 <= it < 120

test "on any door, a wobble across a spot takes nothing, whichever way it goes" (
  leaf: Door,
  spot: Spot,
  heading: u8,
  length: Wobble,
) {
  edges = Outline.of_door(leaf)
  angle = F64(heading) * math.pi / 128.0
  way = Point { x: angle.cos(), y: angle.sin() }
  half = F64(length) / 20.0
  middle = edges.point(spot)
  expect straight_stroke(edges, middle.plus(way, times: -half), middle.plus(way, times: half))
    is none
}

test "on any door, the shortest drag across a spot takes just that spot" (leaf: Door, spot: Spot) {
  edges = Outline.of_door(leaf)
  way = if rim.edge_of(spot).is_upright() { Point { y: 1.0 } } else { Point { x: 1.0 } }
  middle = edges.point(spot)
  expect straight_stroke(edges, middle.plus(way, times: -6.5), middle.plus(way, times: 6.5))
    == Stretch { first: spot, last: spot }
}
