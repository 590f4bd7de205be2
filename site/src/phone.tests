// Steps for the tests of what fits in a window. They go by where things are drawn, in the window's
// pixels, as a player has to.
import random
import test_tabs { BoundingBox, BrowserTab, css, open_blank_tab }
import ./rim { Edge }

// The width and the height of a window.
pub type Viewport = (Int, Int)

// A place in the window.
pub type Pixel = (F64, F64)

pub fn open_phone(size: Viewport) -> BrowserTab {
  tab = open_blank_tab()
  tab.add_touch_screen()
  tab.resize(size.0, size.1)
  tab.visit("/")
  tab.tap("Play in silence")
  tab
}

pub fn go_to(tab: BrowserTab, address: Str) {
  tab.tap("Jobs")
  tab.tap("Go to {address}")
}

// The point that's `spots` along an edge, going clockwise, as shares of the door's size.
pub fn along(edge: Edge, spots: F64) -> (F64, F64) {
  match edge {
    :top => (spots / 7.0, 0.0)
    :latch => (1.0, spots / 15.0)
    :bottom => (1.0 - spots / 7.0, 1.0)
    :hinge => (0.0, 1.0 - spots / 15.0)
  }
}

// A point of the door, as shares of its width and its height.
pub fn on_door(tab: BrowserTab, share: (F64, F64)) -> Pixel {
  wood = tab.bounding_box(css(".wood"))
  (wood.x + share.0 * wood.width, wood.y + share.1 * wood.height)
}

// This fails if anything but the scene is under the finger.
pub fn touch_door(tab: BrowserTab, share: (F64, F64)) {
  (x, y) = on_door(tab, share)
  scene = tab.bounding_box(css("#scene"))
  scale = 1000.0 / scene.width
  tab.finger_down(css("#scene"), (x - scene.x) * scale, (y - scene.y) * scale)
}

pub fn land(tab: BrowserTab, at: Pixel, finger: Int = 1) {
  tab.finger_down(css("main"), at.0, at.1, finger: finger)
}

pub fn slide(tab: BrowserTab, to: Pixel, finger: Int = 1) {
  tab.finger_move(css("main"), to.0, to.1, finger: finger)
}

pub fn slide_to(tab: BrowserTab, share: (F64, F64)) { slide(tab, on_door(tab, share)) }

pub fn swipe(tab: BrowserTab, from: (F64, F64), to: (F64, F64)) {
  touch_door(tab, from)
  slide_to(tab, to)
  tab.finger_up()
}

// The smallest windows of each shape, and others that are drawn from the seed. Most of those are
// only a little larger, since that's where room is short.
pub fn windows_from(upright: Viewport, sideways: Viewport, seed: Int) -> List<Viewport> {
  var rng = random.new(seed)
  var sizes: List<Viewport> = [upright, sideways]
  for most in [30, 60, 100, 150, 200, 300, 400, 500, 600, 800, 1200] {
    for (width, height) in [upright, sideways] {
      sizes.push((width + rng.below(most), height + rng.below(most)))
    }
  }

  sizes
}

pub fn any_windows(seed: Int) -> List<Viewport> { windows_from((320, 550), (568, 320), seed) }

pub fn is_inside(inner: BoundingBox, outer: BoundingBox) -> Bool {
  // Boxes that share an edge can differ by a rounding.
  slack = 0.1
  inner.x >= outer.x - slack
    and inner.y >= outer.y - slack
    and inner.x + inner.width <= outer.x + outer.width + slack
    and inner.y + inner.height <= outer.y + outer.height + slack
}

pub fn window_box(size: Viewport) -> BoundingBox {
  BoundingBox { x: 0.0, y: 0.0, width: F64(size.0), height: F64(size.1) }
}

// Everything but the scene that the page draws, whether or not a finger can hit it.
const all_but_scene = "main > :not(.stage), .stage :not(#scene, #scene *)"

// The door and its chalk are in sight, with room around them for a finger that's a little off.
pub fn expect_rim_clear(tab: BrowserTab, size: Viewport) {
  wood = tab.bounding_box(css(".wood"))
  rim = BoundingBox {
    x: wood.x - 4.0,
    y: wood.y - 4.0,
    width: wood.width + 8.0,
    height: wood.height + 8.0,
  }

  stage = tab.bounding_box(css(".stage"))
  expect is_inside(rim, stage) and is_inside(stage, window_box(size))
  expect tab.bounding_boxes(css(all_but_scene)).filter(box => box.overlaps(rim)) == []
}

// Each of these shows whole, and none lies over another.
pub fn expect_apart(boxes: [BoundingBox], within: BoundingBox) {
  for i, box in boxes {
    expect is_inside(box, within)
    expect boxes[..i].filter(other => other.overlaps(box)) == []
  }
}
