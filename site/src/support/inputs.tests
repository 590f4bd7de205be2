// Steps with a mouse, a finger and the keys. The mouse goes to exact points of the scene. A finger
// goes by where the door is drawn, so its tests also show that the rim can be reached in a window.
import test_tabs { BrowserTab, css }
import ../gesture { Drag }
import ../outline { Outline, Point }
import ../rim { Edge, Stretch }
import ./places { Pixel, Place, at }

pub type Input = mouse | finger | keys

// This fails if anything but the scene is there.
pub fn Input.land(self, tab: BrowserTab, place: Place) {
  require self != :keys

  if self == :mouse {
    @slide(tab, place)
    return tab.pointer_down()
  }

  (x, y) = place.in_window(tab)
  scene = tab.bounding_box(css("#scene"))
  scale = 1000.0 / scene.width
  tab.finger_down(css("#scene"), (x - scene.x) * scale, (y - scene.y) * scale)
}

pub fn Input.slide(self, tab: BrowserTab, place: Place) {
  require self != :keys

  if self == :finger { return slide_finger(tab, place.in_window(tab)) }
  (x, y) = place.in_scene(tab)
  tab.point_at(css("#scene"), x, y)
}

pub fn Input.lift(self, tab: BrowserTab) {
  match self {
    :mouse => tab.pointer_up()
    :finger => tab.finger_up()
    :keys => tab.press_in(css("#scene"), "space")
  }
}

// A path of one place is a click or a tap. Returns whether the blue line showed as it lifted.
pub fn Input.drag(self, tab: BrowserTab, path: [Place]) -> ignorable Bool {
  @land(tab, path[0])
  for place in path[1..] { @slide(tab, place) }
  has_line = tab.count(css(".stroke")) == 1
  @lift(tab)
  has_line
}

// Begins a short stroke on the top, and holds it there.
pub fn Input.hold_stroke(self, tab: BrowserTab) {
  if self == :keys {
    press_all(tab, "up space right")
  } else {
    begin_stroke(tab, :top, 1, 2, by: self)
  }

  expect tab.count(css(".stroke")) == 1
}

// Holds the plane down over these spots, going clockwise from just inside one end to the other.
pub fn begin_stroke(tab: BrowserTab, edge: Edge, first: Int, last: Int, by: Input = :mouse) {
  (start, end) = (at(edge, F64(first) - 0.475), at(edge, F64(last) + 0.475))
  (from, to) = if edge is :top | :latch { (start, end) } else { (end, start) }
  by.land(tab, from)
  by.slide(tab, to)
}

pub fn plane(tab: BrowserTab, edge: Edge, first: Int, last: Int) {
  begin_stroke(tab, edge, first, last)
  tab.pointer_up()
}

pub fn listen_at(tab: BrowserTab, place: Place) { Input.mouse.slide(tab, place) }

pub fn click_at(tab: BrowserTab, place: Place) {
  Input.mouse.land(tab, place)
  tab.pointer_up()
}

// Lays all four of the first house's strips, and asks for a fifth.
pub fn run_out_of_felt(tab: BrowserTab) {
  for place in [at(:top, 4), at(:latch, 9), at(:bottom, 4), at(:hinge, 9), at(:hinge, 4)] {
    click_at(tab, place)
  }
}

// These two are for a second finger, or for a gesture that's measured in pixels.
pub fn land_finger(tab: BrowserTab, pixel: Pixel, finger: Int = 1) {
  tab.finger_down(css("main"), pixel.0, pixel.1, finger: finger)
}

pub fn slide_finger(tab: BrowserTab, pixel: Pixel, finger: Int = 1) {
  tab.finger_move(css("main"), pixel.0, pixel.1, finger: finger)
}

pub fn press_all(tab: BrowserTab, keys: Str) {
  for key in keys.words() { tab.press(key) }
}

// What a mouse takes, as it goes straight from one point to another. It needs no page.
pub fn straight_stroke(edges: Outline, from: Point, to: Point) -> Stretch? {
  var straight = Drag(edges, from, gesture.click_slack)
  straight.follow(edges, to)
  straight.stroke(edges)
}
