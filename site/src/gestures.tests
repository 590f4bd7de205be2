// Which gestures take wood, and which never do. The door is the one at 4 Alder Close.
import math
import random
import test_tabs { BrowserTab, css, role }
import ./door { Door }
import ./fitting { Move }
import ./outline { Outline }
import ./rim { Edge, Spot, Stretch }
import ./support/doors
import ./support/helpers { blue_line, cuts, on_bench, open_phone, saved_moves, text_of }
import ./support/inputs { Input, begin_stroke, land_finger, slide_finger }
import ./support/places {
  Pixel, Place, at, bottom_left, bottom_right, middle_of, middle_of_door, spot_at, stretch,
  top_left, top_right,
}
import ./support/windows { Viewport, any_windows, expect_rim_clear }

with test_tabs

fn stroke_by_finger(tab: BrowserTab, from: Pixel, to: Pixel) {
  land_finger(tab, from)
  slide_finger(tab, to)
  tab.finger_up()
}

test "on a phone, a tap that wobbles takes nothing, and a short drag takes one spot" {
  tab = on_bench((360, 640))
  stroke_by_finger(tab, (219.0, 20.0), (225.0, 20.0))
  stroke_by_finger(tab, (215.0, 20.0), (229.0, 20.0))
  expect tab.is_visible("Strokes 0, par 6")
  stroke_by_finger(tab, (212.0, 20.0), (232.0, 20.0))
  expect cuts(tab) == [stretch(:top, 4, 4)]
}

test "so it is in the smallest window, where the wobble is as long as a spot" {
  tab = on_bench((320, 550))
  stroke_by_finger(tab, (194.0, 16.0), (208.0, 16.0))
  expect cuts(tab) == []
  stroke_by_finger(tab, (191.0, 16.0), (211.0, 16.0))
  expect cuts(tab) == [stretch(:top, 4, 4)]
}

test "taps that wobble onto the next spot listen, lay felt and peel it where they landed" {
  set_time_limit(120s)
  tab = open_phone((360, 640))
  doors.fit(tab)
  (x, y) = at(:hinge, 10).in_window(tab)
  for shown in ["91|4 left", "100|3 left", "91|4 left"] {
    stroke_by_finger(tab, (x, y), (x, y + 14.0))
    expect text_of(tab, "#quietness, #felt-left") == shown
  }
}

// A pixel that's `pixels` further on, along the edge that a spot is on.
fn further(from: Pixel, spot: Spot, pixels: F64) -> Pixel {
  if rim.edge_of(spot).is_upright() { (from.0, from.1 + pixels) } else { (from.0 + pixels, from.1) }
}

// Lands just short of a spot's middle, wanders anywhere within 15 pixels, and lifts as far along
// the edge as a tap can.
fn wobble_on(tab: BrowserTab, spot: Spot, edit rng: random.Rng) {
  way = if rng.chance(0.5) { 1.0 } else { -1.0 }
  from = further(middle_of(spot).in_window(tab), spot, -2.0 * way)
  (angle, reach) = (2.0 * math.pi * rng.float(), 15.0 * rng.float())
  land_finger(tab, from)
  slide_finger(tab, (from.0 + reach * angle.cos(), from.1 + reach * angle.sin()))
  slide_finger(tab, further(from, spot, 15.0 * way))
  expect tab.count(css(".stroke")) == 0
  tab.finger_up()
}

test "in any window, a finger that stays within 15 pixels takes no wood, and felts where it landed" {
  set_time_limit(240s)
  is_on_bench = each(true, false)
  tab = on_bench((390, 664))
  if not is_on_bench { tab.tap("Try it in the frame") }
  var rng = random.new(4)
  for size in any_windows(4) {
    tab.resize(size.0, size.1)
    spot = rim.spots[rng.below(rim.spot_count)]
    before = saved_moves(tab)
    for _ in 0..2 { wobble_on(tab, spot, edit rng) }
    expect saved_moves(tab)[before.size..]
      == if is_on_bench { [] } else { [Move.lay_felt(spot)][..] }

    // This takes the felt up, and the ear away.
    if not is_on_bench {
      for key in ["z", "escape"] { tab.press(key) }
    }
  }
}

// Twelve shavings off each side leave the spots of the top and the bottom under 10 pixels long.
test "in the smallest window, any one spot can be planed alone, even on the narrowest door" {
  set_time_limit(240s)
  (shavings, edges) = each((0, [Edge.latch, :hinge][..]), (12, [Edge.top, :bottom][..]))
  sides = `,{"plane":{"first":7,"last":21}},{"plane":{"first":29,"last":43}}`.repeat(shavings)
  tab = open_phone((320, 550))
  tab.store(:unsent, "progress", `{"moves":["take_down"` + sides + "]}")
  var planed = cuts(tab)
  for spot in rim.spots.filter(it => edges.has(rim.edge_of(it))) {
    middle = middle_of(spot).in_window(tab)
    stroke_by_finger(tab, further(middle, spot, -8.0), further(middle, spot, 8.0))
    planed.push(Stretch { first: spot, last: spot })
    expect cuts(tab) == planed
  }
}

fn window_for(pointer: Input) -> Viewport {
  if pointer == :mouse { (1280, 800) } else { (360, 640) }
}

const strayed = "Nothing came off. Drag along one edge, and stay close to it."

test "a drag around corners, or by way of the middle of the door, takes nothing and says so" {
  set_time_limit(120s)
  pointer = each(Input.mouse, :finger)
  tab = open_phone(window_for(pointer))
  for label in ["Add upper shim", "Add upper shim", "Chalk it", "Take it to the bench"] {
    tab.tap(label)
  }

  paths: List<List<Place>> = [
    [top_left, top_right, bottom_right, bottom_left],
    [top_left, at(:top, 4), middle_of_door, at(:hinge, 8, inward: 1.0)],
    [top_left, middle_of_door, top_right],
  ]

  for path in paths {
    expect not pointer.drag(tab, path)
    expect tab.texts(role(:alert)) == [strayed] and tab.is_visible("Strokes 0, par 6")
  }

  for (edge, first, last) in doors.alder_91_in_6.strokes() {
    expect pointer.drag(tab, [at(edge, F64(first) - 0.5), at(edge, F64(last) + 0.5)])
  }

  tab.tap("Try it in the frame")
  expect text_of(tab, "#quietness") == "91"
}

test "a drag may waver, run on past the end of its edge, or double back" {
  pointer = each(Input.mouse, :finger)
  tab = on_bench(window_for(pointer))
  wavering = [(0.5, 0.0), (2.5, 0.5), (4.5, -0.5), (6.5, 0.5), (9.5, -0.5)]
  expect pointer.drag(tab, wavering.map(((count, inward)) => at(:top, count, inward: inward)))
  expect pointer.drag(tab, [top_left, top_right, at(:top, 3.5)])
  expect cuts(tab) == [stretch(:top, 1, 7), stretch(:top, 1, 3)]
}

// How far a place is along an edge of a new door, and how far to one side of it.
table measure(edge: Edge, place: Place) -> (F64, F64) {
  :top    | _ => (place.across, place.down)
  :bottom | _ => (place.across, place.down - 15.0)
  :hinge  | _ => (place.down, place.across)
  :latch  | _ => (place.down, place.across - 7.0)
}

// A plain model, which looks at the whole path. A drag cuts the edge that it went along and was
// always close to, from where it began to where it is.
fn should_cut(path: [Place]) -> Stretch? {
  for edge in Edge.all {
    (from, to) = (measure(edge, path[0]), measure(edge, path[path.size - 1]))
    (ahead, aside) = ((to.0 - from.0).abs(), (to.1 - from.1).abs())
    if ahead < aside or ahead.hypot(aside) < 0.3 { continue }
    if path.any(place => measure(edge, place).1.abs() > 1.6) { continue }
    passed = rim.spots[edge.first..edge.last + 1].filter(
      spot => min(from.0, to.0) < F64(rim.place_of(spot)) + 0.5 < max(from.0, to.0)
    )
    return Stretch.between(try passed.first(), try passed.last())
  }

  none
}

// Mostly near the edge or past its ends, and now and then well inside the door.
fn any_place_by(edge: Edge, edit rng: random.Rng) -> Place {
  count = (F64(edge.last - edge.first) + 3.0) * rng.float() - 0.5
  inward = if rng.chance(0.15) { 7.0 * rng.float() } else { 3.6 * rng.float() - 1.8 }
  at(edge, count, inward: inward)
}

test "whatever way a drag goes, it shows and cuts only an edge that it was always close to" {
  set_time_limit(120s)
  tab = test_tabs.open_tab("/")
  new_door = Outline.of_door(Door())
  var rng = random.new(5), strokes = 0
  for i in 0..60 {
    tab.store(:unsent, "progress", `{"moves":["take_down"]}`)
    var path: List<Place> = [any_place_by(Edge.all[i % 4], edit rng)]
    Input.mouse.land(tab, path[0])
    for _ in 0..2 + rng.below(3) {
      place = any_place_by(Edge.all[i % 4], edit rng)
      path.push(place)
      Input.mouse.slide(tab, place)
      shown = blue_line(tab)
      expect shown == should_cut(path).map(stroke => new_door.line(stroke))
    }

    tab.pointer_up()
    if should_cut(path) is some(stroke) {
      expect cuts(tab) == [stroke]
      strokes += 1
    } else {
      expect cuts(tab) == [] and tab.texts(role(:alert)) == [strayed]
    }
  }

  expect 15 <= strokes <= 45
}

const pinched = "Nothing came off. A second touch called off the stroke."

test "a pinch takes nothing and says why, whichever finger lifts first, and the next drag cuts" {
  (lifted, left, onward) = each((1, 2, 255.0), (2, 1, 65.0))
  tab = on_bench((360, 640))
  land_finger(tab, (287.0, 145.0))
  land_finger(tab, (287.0, 175.0), finger: 2)
  slide_finger(tab, (287.0, 105.0))
  slide_finger(tab, (287.0, 215.0), finger: 2)
  tab.finger_up(finger: lifted)
  slide_finger(tab, (287.0, onward), finger: left)
  tab.finger_up(finger: left)
  expect tab.is_visible("Strokes 0, par 6") and tab.texts(role(:alert)) == [pinched]

  Input.finger.drag(tab, [top_left, top_right])
  expect cuts(tab) == [stretch(:top, 1, 7)] and tab.count(role(:alert)) == 0
}

// When the other finger lands and lifts, as finger 1 runs along an edge.
type Timing = before | briefly | until_after | until_before

test "wherever and whenever another finger lands, no finger cuts, and the page says why" {
  set_time_limit(240s)
  timing = each(Timing.all)
  tab = on_bench((360, 640))

  // This grays Undo out, so that a finger may land on that too.
  Input.finger.drag(tab, [bottom_left, bottom_right])
  var rng = random.new(Int(timing))
  for target in [
    ".wood",
    ".corner [aria-label=Jobs]",
    "[aria-label=Undo]",
    ".meter",
    ".chalk button",
  ] {
    box = tab.bounding_box(css(target))
    other = (
      box.x + box.width * (0.2 + 0.6 * rng.float()),
      box.y + box.height * (0.2 + 0.6 * rng.float()),
    )
    edge = Edge.all[rng.below(4)]
    if timing == :before { land_finger(tab, other, finger: 2) }
    Input.finger.land(tab, at(edge, 0.5))
    Input.finger.slide(tab, at(edge, 3.5))
    expect tab.count(css(".stroke")) == if timing == :before { 0 } else { 1 }
    if timing != :before { land_finger(tab, other, finger: 2) }
    if timing == :briefly { tab.finger_up(finger: 2) }
    Input.finger.slide(tab, at(edge, 6.5))
    expect tab.count(css(".stroke")) == 0
    if timing == :until_before { tab.finger_up(finger: 2) }
    tab.finger_up()
    if timing is :before | :until_after { tab.finger_up(finger: 2) }
    expect cuts(tab) == [stretch(:bottom, 1, 7)] and tab.texts(role(:alert)) == [pinched]
  }
}

test "in the smallest windows, the reason for that is clear of the rim" {
  size = each((320, 550), (568, 320))
  tab = on_bench(size)
  for finger in [1, 2] {
    land_finger(tab, at(:latch, F64(4 + 3 * finger)).in_window(tab), finger: finger)
  }

  for finger in [1, 2] { tab.finger_up(finger: finger) }
  expect tab.texts(role(:alert)) == [pinched]
  expect_rim_clear(tab, size)
}

test "a finger that lands again while the other is still down doesn't cut either" {
  tab = on_bench((360, 640))
  land_finger(tab, (287.0, 145.0))
  land_finger(tab, (287.0, 175.0), finger: 2)
  tab.finger_up()
  Input.finger.drag(tab, [top_left, top_right])
  tab.finger_up(finger: 2)
  expect cuts(tab) == [] and tab.texts(role(:alert)) == [pinched]
}

test "a mouse's stroke ignores fingers on the scene, even if the browser then cancels them" {
  tab = on_bench((1280, 800))
  begin_stroke(tab, :top, 2, 2)
  Input.finger.land(tab, at(:top, 4.5))
  land_finger(tab, at(:latch, 6).in_window(tab), finger: 2)
  Input.finger.slide(tab, top_right)
  if each(false, true) {
    tab.cancel_touch()
  } else {
    for finger in [1, 2] { tab.finger_up(finger: finger) }
  }

  expect cuts(tab) == [] and tab.count(role(:alert)) == 0
  tab.pointer_up()
  expect cuts(tab) == [stretch(:top, 2, 2)]
}

test "in the frame, a second finger is still ignored" {
  tab = open_phone((360, 640))
  leak = at(:latch, 2).in_window(tab)
  for _ in 0..2 {
    land_finger(tab, leak)
    land_finger(tab, at(:hinge, 9).in_window(tab), finger: 2)
    for finger in [2, 1] { tab.finger_up(finger: finger) }
  }

  expect saved_moves(tab) == [Move.lay_felt(spot_at(:latch, 2))] and tab.count(role(:alert)) == 0
}

// It lands just short of the middle of top 4, so coming back to either place leaves that passed.
test "a drag that doubles back to within a click of where it began takes nothing" {
  tab = on_bench((1280, 800))
  for (back, is_cut) in [(706.0, false), (714.0, true)] {
    tab.point_at(css("main"), 698, 112)
    tab.pointer_down()
    for x in [830.0, back] { tab.point_at(css("main"), x, 112) }
    tab.pointer_up()
    expect tab.is_visible(strayed) == not is_cut
    expect cuts(tab) == if is_cut { [stretch(:top, 4, 4)] } else { [] }
  }
}
