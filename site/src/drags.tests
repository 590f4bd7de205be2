// Which wood a drag takes, and when it has strayed too far to take any.
import random
import test_tabs { css, role }
import ./door { Door }
import ./fitting { Move }
import ./gesture
import ./layout
import ./outline { Outline, Point }
import ./rim { Edge, Stretch }
import ./support/doors
import ./support/helpers {
  blue_line, cuts, door_shape, is_uncut, on_bench, open_phone, saved_game, saved_moves, strayed,
  text_of,
}
import ./support/inputs { Input, begin_stroke, plane, straight_stroke }
import ./support/places {
  Place, at, bottom_left, bottom_right, middle_of_door, stretch, top_left, top_right,
}
import ./support/windows { Viewport, any_windows }

with test_tabs

fn new_door() -> Outline { Outline.of_door(Door()) }

fn point(x: F64, y: F64) -> Point { Point { x, y } }

test "a drag takes the spots whose middles it passes, in either direction" {
  expect straight_stroke(new_door(), point(45, 5), point(155, -9)) == Stretch { first: 1, last: 3 }
  expect straight_stroke(new_door(), point(155, -9), point(45, 5)) == Stretch { first: 1, last: 3 }
  expect straight_stroke(new_door(), point(4, 700), point(4, 510))
    == Stretch { first: 29, last: 30 }
}

test "a drag from a corner follows the edge that it runs along" {
  expect straight_stroke(new_door(), point(278, 2), point(230, 4)) == Stretch { first: 6, last: 6 }
  expect straight_stroke(new_door(), point(278, 2), point(276, 50)) == Stretch { first: 7, last: 7 }
}

test "a tap, a drag across the middle and a drag that wanders off take nothing" {
  expect straight_stroke(new_door(), point(20, 0), point(20, 0)) is none
  expect straight_stroke(new_door(), point(140, 100), point(140, 500)) is none
  expect straight_stroke(new_door(), point(280, 100), point(380, 500)) is none
}

test "close is measured from the wood that's beside the pointer, or from the last spot past an end" {
  var door = Door()
  for _ in 0..12 { door.plane(Stretch { first: 0, last: 2 }) }
  edges = Outline.of_door(door)
  for (x, level) in [(-300.0, 48.0), (20.0, 48.0), (260.0, 0.0), (600.0, 0.0)] {
    for way in [-1.0, 1.0] {
      expect gesture.is_close(edges, :top, point(x, level + way * 63.0))
      expect not gesture.is_close(edges, :top, point(x, level + way * 65.0))
    }
  }

  expect straight_stroke(edges, point(0, 100), point(280, 100)) is none
}

test "a straight drag can pass over a deep notch" {
  var door = Door()
  for _ in 0..12 { door.plane(Stretch { first: 3, last: 3 }) }
  edges = Outline.of_door(door)
  for x in 0..=280 { expect gesture.is_close(edges, :top, point(F64(x), -40.0)) }
}

test "a drag shows its stroke, and takes the shaving when it lifts" {
  tab = on_bench()
  begin_stroke(tab, :top, 3, 4)
  expect blue_line(tab) == "M 80 0 L 100 0 L 140 0 L 160 0"
  expect is_uncut(tab)
  tab.pointer_up()
  plane(tab, :top, 4, 5)
  expect door_shape(tab).starts_with("M 0 0 L 20 0 L 60 0 L 100 4 L 140 8 L 180 4 L 220 0 L 260 0")
  expect tab.count(css(".shaving")) == 2
}

test "a stroke that runs on past the corner still shows" {
  tab = on_bench()
  begin_stroke(tab, :top, 6, 7)
  Input.mouse.slide(tab, at(:top, 9.5))
  expect tab.count(css(".stroke")) == 1
  tab.pointer_up()
  expect tab.count(css(".fresh-wood")) == 2
}

test "a drag that wanders away from the edge takes nothing" {
  tab = on_bench()
  begin_stroke(tab, :top, 1, 6)
  Input.mouse.slide(tab, at(:top, 6.25, inward: 3.4))
  tab.pointer_up()
  expect is_uncut(tab)
}

fn window_for(pointer: Input) -> Viewport {
  if pointer == :mouse { (1280, 800) } else { (360, 640) }
}

test "a drag around corners, or by way of the middle of the door, takes nothing and says so" {
  set_time_limit(120s)
  pointer = each(Input.mouse, :finger)
  tab = open_phone(window_for(pointer))
  for label in ["Add upper shim", "Add upper shim", "Chalk it", "Take it to the bench"] {
    tab.tap(label)
  }

  paths: List<List<Place>> = [
    [top_left, top_right, bottom_right, bottom_left],
    [top_left, at(:top, 4), middle_of_door, at(:hinge, 8, inward: 1.0)],
    [top_left, middle_of_door, top_right],
  ]

  for path in paths {
    expect not pointer.drag(tab, path)
    expect tab.texts(role(:alert)) == [strayed] and tab.is_visible("Strokes 0, par 6")
  }

  for (edge, first, last) in doors.alder_91_in_6.strokes() {
    expect pointer.drag(tab, [at(edge, F64(first) - 0.5), at(edge, F64(last) + 0.5)])
  }

  tab.tap("Try it in the frame")
  expect text_of(tab, "#quietness") == "91"
}

test "a drag may waver, run on past the end of its edge, or double back" {
  pointer = each(Input.mouse, :finger)
  tab = on_bench(window_for(pointer))
  wavering = [(0.5, 0.0), (2.5, 0.5), (4.5, -0.5), (6.5, 0.5), (9.5, -0.5)]
  expect pointer.drag(tab, wavering.map(((count, inward)) => at(:top, count, inward: inward)))
  expect pointer.drag(tab, [top_left, top_right, at(:top, 3.5)])
  expect cuts(tab) == [stretch(:top, 1, 7), stretch(:top, 1, 3)]
}

// It lands just short of the middle of top 4, so coming back to either place leaves that passed.
test "a drag that doubles back to within a click of where it began takes nothing" {
  tab = on_bench((1280, 800))
  for (back, is_cut) in [(706.0, false), (714.0, true)] {
    tab.point_at(css("main"), 698, 112)
    tab.pointer_down()
    for x in [830.0, back] { tab.point_at(css("main"), x, 112) }
    tab.pointer_up()
    expect tab.is_visible(strayed) == not is_cut
    expect cuts(tab) == if is_cut { [stretch(:top, 4, 4)] } else { [] }
  }
}

// How far a place is along an edge of a new door, and how far to one side of it.
table measure(edge: Edge, place: Place) -> (F64, F64) {
  :top    | _ => (place.across, place.down)
  :bottom | _ => (place.across, place.down - 15.0)
  :hinge  | _ => (place.down, place.across)
  :latch  | _ => (place.down, place.across - 7.0)
}

// A plain model, which looks at the whole path. A drag cuts the edge that it went along and was
// always close to, from where it began to where it is.
fn should_cut(path: [Place]) -> Stretch? {
  for edge in Edge.all {
    (from, to) = (measure(edge, path[0]), measure(edge, path[path.size - 1]))
    (ahead, aside) = ((to.0 - from.0).abs(), (to.1 - from.1).abs())
    if ahead < aside or ahead.hypot(aside) < 0.3 { continue }
    if path.any(place => measure(edge, place).1.abs() > 1.6) { continue }
    passed = rim.spots[edge.first..edge.last + 1].filter(
      spot => min(from.0, to.0) < F64(rim.place_of(spot)) + 0.5 < max(from.0, to.0)
    )
    return Stretch.between(try passed.first(), try passed.last())
  }

  none
}

// Mostly near the edge or past its ends, and now and then well inside the door.
fn any_place_by(edge: Edge, edit rng: random.Rng) -> Place {
  count = (F64(edge.last - edge.first) + 3.0) * rng.float() - 0.5
  inward = if rng.chance(0.15) { 7.0 * rng.float() } else { 3.6 * rng.float() - 1.8 }
  at(edge, count, inward: inward)
}

test "whatever way a drag goes, it shows and cuts only an edge that it was always close to" {
  set_time_limit(120s)
  tab = test_tabs.open_tab("/")
  var rng = random.new(5), strokes = 0
  for i in 0..60 {
    tab.store(:unsent, "progress", `{"moves":["take_down"]}`)
    var path: List<Place> = [any_place_by(Edge.all[i % 4], edit rng)]
    Input.mouse.land(tab, path[0])
    for _ in 0..2 + rng.below(3) {
      place = any_place_by(Edge.all[i % 4], edit rng)
      path.push(place)
      Input.mouse.slide(tab, place)
      shown = blue_line(tab)
      expect shown == should_cut(path).map(stroke => new_door().line(stroke))
    }

    tab.pointer_up()
    if should_cut(path) is some(stroke) {
      expect cuts(tab) == [stroke]
      strokes += 1
    } else {
      expect cuts(tab) == [] and tab.texts(role(:alert)) == [strayed]
    }
  }

  expect 15 <= strokes <= 45
}

// The drags begin on the rim. They end beside the edge, past its corners or well away from it.
test "wherever a drag ends, letting go cuts the stroke that was showing, or else nothing" {
  set_time_limit(120s)
  tab = on_bench()
  var rng = random.new(3), cuts = 0
  for i in 0..24 {
    edge = Edge.all[i % 4]
    wood = Outline.of_door(saved_game(tab).work().door)
    from = layout.bench.plus(wood.point(edge.first + rng.below(edge.last - edge.first + 1)))
    (ahead, aside) = (F64(rng.below(701) - 350), F64(rng.below(201) - 100))
    (dx, dy) = if edge.is_upright() { (aside, ahead) } else { (ahead, aside) }
    tab.point_at(css("#scene"), from.x, from.y)
    tab.pointer_down()
    tab.point_at(css("#scene"), min(from.x + dx, 1100.0), (from.y + dy).clamp(0.0, 800.0))
    shown = blue_line(tab)

    before = saved_moves(tab).size
    tab.pointer_up()
    if saved_moves(tab)[before..] is [:plane(taken)] {
      expect shown == wood.line(taken)
      cuts += 1
    } else {
      expect shown is none and saved_moves(tab).size == before
    }
  }

  expect 8 <= cuts <= 20
}

// Each window gets one stroke that's finished, and one that the change to the next window
// interrupts.
test "in any window, the spots that are cut are those that a finger passed on a still door" {
  set_time_limit(120s)
  tab = on_bench((1280, 800))
  var rng = random.new(8), moves: List<Move> = [:take_down]
  for i, size in any_windows(8) {
    edge = Edge.all[i / 2 % 4]
    count = edge.last - edge.first + 1
    (a, b) = (1 + rng.below(count), 1 + rng.below(count))
    (start, end) = (at(edge, F64(min(a, b)) - 0.5), at(edge, F64(max(a, b)) + 0.5))
    (from, to) = if rng.chance(0.5) { (start, end) } else { (end, start) }

    Input.finger.land(tab, from)
    Input.finger.slide(tab, to)
    tab.resize(size.0, size.1)
    if i % 3 == 0 { Input.finger.slide(tab, to) }
    tab.finger_up()
    expect saved_moves(tab) == moves

    Input.finger.drag(tab, [from, to])
    moves.push(:plane(stretch(edge, a, b)))
    expect saved_moves(tab) == moves
  }
}
