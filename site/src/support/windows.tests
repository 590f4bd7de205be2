// Sizes of window to try, and checks of what fits in one.
import random
import test_tabs { BoundingBox, BrowserTab, css }

// The width and the height of a window.
pub type Viewport = (Int, Int)

// The smallest windows of each shape, and others that are drawn from the seed. Most of those are
// only a little larger, since that's where room is short.
pub fn windows_from(upright: Viewport, sideways: Viewport, seed: Int) -> List<Viewport> {
  var rng = random.new(seed)
  var sizes: List<Viewport> = [upright, sideways]
  for most in [30, 60, 100, 150, 200, 300, 400, 500, 600, 800, 1200] {
    for (width, height) in [upright, sideways] {
      sizes.push((width + rng.below(most), height + rng.below(most)))
    }
  }

  sizes
}

pub fn any_windows(seed: Int) -> List<Viewport> { windows_from((320, 550), (568, 320), seed) }

pub fn is_inside(inner: BoundingBox, outer: BoundingBox) -> Bool {
  // Boxes that share an edge can differ by a rounding.
  slack = 0.1
  inner.x >= outer.x - slack
    and inner.y >= outer.y - slack
    and inner.x + inner.width <= outer.x + outer.width + slack
    and inner.y + inner.height <= outer.y + outer.height + slack
}

pub fn window_box(size: Viewport) -> BoundingBox {
  BoundingBox { x: 0.0, y: 0.0, width: F64(size.0), height: F64(size.1) }
}

// Everything but the scene that the page draws, whether or not a finger can hit it.
const all_but_scene = "main > :not(.stage), .stage :not(#scene, #scene *)"

// The door and its chalk are in sight, with room around them for a finger that's a little off.
pub fn expect_rim_clear(tab: BrowserTab, size: Viewport) {
  wood = tab.bounding_box(css(".wood"))
  rim = BoundingBox {
    x: wood.x - 4.0,
    y: wood.y - 4.0,
    width: wood.width + 8.0,
    height: wood.height + 8.0,
  }

  stage = tab.bounding_box(css(".stage"))
  expect is_inside(rim, stage) and is_inside(stage, window_box(size))
  expect tab.bounding_boxes(css(all_but_scene)).filter(box => box.overlaps(rim)) == []
}

// Each of these shows whole, and none lies over another.
pub fn expect_apart(boxes: [BoundingBox], within: BoundingBox) {
  for i, box in boxes {
    expect is_inside(box, within)
    expect boxes[..i].filter(other => other.overlaps(box)) == []
  }
}
