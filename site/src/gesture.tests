import math
import ./door { Door }

fn new_door() -> Outline { Outline.of_door(Door()) }

fn at(x: F64, y: F64) -> Point { Point { x, y } }

// What a mouse takes, as it goes straight from one point to another.
fn stroke(edges: Outline, from: Point, to: Point) -> Stretch? {
  var straight = Drag(edges, from, click_slack)
  straight.follow(edges, to)
  straight.stroke(edges)
}

test "a drag takes the spots whose middles it passes, in either direction" {
  expect stroke(new_door(), at(45, 5), at(155, -9)) == Stretch { first: 1, last: 3 }
  expect stroke(new_door(), at(155, -9), at(45, 5)) == Stretch { first: 1, last: 3 }
  expect stroke(new_door(), at(4, 700), at(4, 510)) == Stretch { first: 29, last: 30 }
}

test "a drag from a corner follows the edge that it runs along" {
  expect stroke(new_door(), at(278, 2), at(230, 4)) == Stretch { first: 6, last: 6 }
  expect stroke(new_door(), at(278, 2), at(276, 50)) == Stretch { first: 7, last: 7 }
}

test "a tap, a drag across the middle and a drag that wanders off take nothing" {
  expect stroke(new_door(), at(20, 0), at(20, 0)) is none
  expect stroke(new_door(), at(140, 100), at(140, 500)) is none
  expect stroke(new_door(), at(280, 100), at(380, 500)) is none
}

// In tenths of the scene's units.
type Wobble = Int where 0 <= it < 120

test "on any door, a wobble across a spot takes nothing, whichever way it goes" (
  leaf: Door,
  spot: Spot,
  heading: u8,
  length: Wobble,
) {
  edges = Outline.of_door(leaf)
  angle = F64(heading) * math.pi / 128.0
  way = at(angle.cos(), angle.sin())
  half = F64(length) / 20.0
  middle = edges.point(spot)
  expect stroke(edges, middle.plus(way, times: -half), middle.plus(way, times: half)) is none
}

test "on any door, the shortest drag across a spot takes just that spot" (leaf: Door, spot: Spot) {
  edges = Outline.of_door(leaf)
  way = if rim.edge_of(spot).is_upright() { at(0, 1) } else { at(1, 0) }
  middle = edges.point(spot)
  expect stroke(edges, middle.plus(way, times: -6.5), middle.plus(way, times: 6.5))
    == Stretch { first: spot, last: spot }
}

test "close is measured from the wood that's beside the pointer, or from the last spot past an end" {
  var door = Door()
  for _ in 0..12 { door.plane(Stretch { first: 0, last: 2 }) }
  edges = Outline.of_door(door)
  for (x, level) in [(-300.0, 48.0), (20.0, 48.0), (260.0, 0.0), (600.0, 0.0)] {
    for way in [-1.0, 1.0] {
      expect is_close(edges, :top, at(x, level + way * 63.0))
      expect not is_close(edges, :top, at(x, level + way * 65.0))
    }
  }

  expect stroke(edges, at(0, 100), at(280, 100)) is none
}

test "a straight drag can pass over a deep notch" {
  var door = Door()
  for _ in 0..12 { door.plane(Stretch { first: 3, last: 3 }) }
  edges = Outline.of_door(door)
  for x in 0..=280 { expect is_close(edges, :top, at(F64(x), -40.0)) }
}

test "the nearest spot is found only from close to the rim" {
  expect spot_near(new_door(), at(300, 105)) == 9
  expect spot_near(new_door(), at(140, 300)) is none
}
