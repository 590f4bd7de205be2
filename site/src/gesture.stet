// What a gesture means: whether it's a tap or a second touch, which spot it's at, and which wood a
// drag takes. Points and distances are in the scene's units, unless they're called pixels.
import browser
import ./layout
import ./outline { Outline, Point }
import ./rim { Edge, Spot, Stretch }

// A finger and a stylus work alike, except that only fingers can pinch.
pub type Pointer = mouse | finger | stylus

pub fn Pointer.of(event: PointerEvent) -> Pointer {
  if event.touch { :finger } else if event.pen { :stylus } else { :mouse }
}

// How far a mouse may wander in a click.
pub const click_slack = 12.0

// How many of the window's pixels a finger may wander in a tap. The fraction allows for rounding.
const tap_pixels = 15.01

// How far this pointer may wander in a tap or a click on a scene that's this wide. A finger wobbles
// by as many pixels in any window, but is never held to less than a mouse is.
pub fn Pointer.slack(self, scene_pixels: F64) -> F64 {
  if self == :mouse { return click_slack }
  max(click_slack, tap_pixels * layout.width / scene_pixels)
}

// A tap on a button differs from a `Drag` that's a tap. A button doesn't grow with the scene, so
// only pixels count. And it has no spots to pass on the way, so only the two ends count.
pub fn is_tap_on_button(landed_pixel: Point, lifted_pixel: Point) -> Bool {
  landed_pixel.distance(lifted_pixel) <= tap_pixels
}

// Whether it's a finger that landed while another was down.
fn is_beside_a_finger(event: browser.PointerEvent) -> Bool {
  event.pointer_type == "touch" and not event.is_primary
}

// The same, for the event that a handler gets. Most browsers send no click for such a finger.
pub fn is_second_finger(event: PointerEvent) -> Bool {
  browser.event_of(event.handle)?.as<browser.PointerEvent>() is some(it) and is_beside_a_finger(it)
}

// Whether this landing means that the finger with this id isn't the only touch. That's more than
// being a second finger, since the browser counts fingers apart from a stylus, which may land
// beside a resting hand.
pub fn is_second_touch(landing: browser.PointerEvent, finger_id: Int) -> Bool {
  if landing.pointer_id == finger_id { return is_beside_a_finger(landing) }
  landing.pointer_type != "mouse"
}

// A pointer further than this from the rim isn't at it.
const within_reach = 64.0

pub fn spot_near(edges: Outline, pointer: Point) -> Spot? {
  nearest = try rim.spots.min_by(spot => edges.point(spot).distance(pointer))
  if edges.point(nearest).distance(pointer) <= within_reach { nearest } else { none }
}

// Whether a pointer is within reach of an edge as it has been planed, or of its line past a corner.
pub fn is_close(edges: Outline, edge: Edge, pointer: Point) -> Bool {
  (start, end) = (along(edge, edges.point(edge.first)), along(edge, edges.point(edge.last)))
  beside = min(max(along(edge, pointer), min(start, end)), max(start, end))
  rim.spots[edge.first..edge.last + 1].any(spot => {
    middle = edges.point(spot)
    past_spot = max((along(edge, middle) - beside).abs() - outline.spot_length / 2.0, 0.0)
    past_spot.hypot(across(edge, middle) - across(edge, pointer)) <= within_reach
  })
}

// A drag that has come back this near to where it began is no longer a tap, but its ends are too
// close together to say which way it goes. Unlike a tap's slack, this is the same for every
// pointer.
const shortest_stroke = click_slack

// The spots whose middles lie between a drag's ends, however far from them it was. The drag's
// direction picks the edge, which matters at a corner.
fn passed(edges: Outline, from: Point, to: Point) -> Stretch? {
  if from.distance(to) <= shortest_stroke { return none }
  edge = edge_along(from, to)
  (start, end) = (along(edge, from), along(edge, to))
  between = rim.spots[edge.first..edge.last + 1].filter(spot => {
    min(start, end) < along(edge, edges.point(spot)) < max(start, end)
  })

  Stretch.between(try between.first(), try between.last())
}

fn edge_along(from: Point, to: Point) -> Edge {
  if (to.x - from.x).abs() > (to.y - from.y).abs() {
    if from.y < outline.height / 2.0 { :top } else { :bottom }
  } else {
    if from.x < outline.width / 2.0 { :hinge } else { :latch }
  }
}

fn along(edge: Edge, point: Point) -> F64 {
  if edge.is_upright() { point.y } else { point.x }
}

fn across(edge: Edge, point: Point) -> F64 {
  if edge.is_upright() { point.x } else { point.y }
}

// The way that a pointer has gone since it landed. It's a tap until it has gone more than `slack`
// from there, even if it then comes back. `close_to` has the edges that it has never strayed from.
pub type Drag {
  from: Point,
  to: Point,
  slack: F64,
  pub readonly is_tap: Bool,
  close_to: List<Edge>,
}

pub fn Drag.new(edges: Outline, from: Point, slack: F64) -> Drag {
  close_to = Edge.all.filter(edge => is_close(edges, edge, from))
  Drag { from, to: from, slack, is_tap: true, close_to }
}

pub fn Drag.follow(edit self, edges: Outline, point: Point) {
  @to = point
  @is_tap = @is_tap and @from.distance(point) <= @slack
  @close_to.retain(edge => is_close(edges, edge, point))
}

// What would come off if it lifted now.
pub fn Drag.stroke(self, edges: Outline) -> Stretch? {
  if @is_tap { return none }
  stretch = try passed(edges, @from, @to)
  if @close_to.has(stretch.edge()) { stretch } else { none }
}

spec fn dragged(edges: Outline, from: Point, slack: F64, path: [Point]) -> Drag {
  point = path.last() else return Drag(edges, from, slack)
  var drag = dragged(edges, from, slack, path[..path.size - 1])
  drag.follow(edges, point)
  drag
}

// However a pointer goes, it takes no wood by a tap, or from an edge that it was ever far from.
pub proof fn no_stray_cuts(edges: Outline, from: Point, slack: F64, path: [Point]) {
  claim if dragged(edges, from, slack, path).stroke(edges) is some(cut) {
    not path.all(point => from.distance(point) <= slack)
      and is_close(edges, cut.edge(), from)
      and path.all(point => is_close(edges, cut.edge(), point))
  }

  remembers_its_path(edges, from, slack, path)
}

proof fn remembers_its_path(edges: Outline, from: Point, slack: F64, path: [Point]) {
  spec drag = dragged(edges, from, slack, path)
  claim identical(drag.from, from) and identical(drag.slack, slack)
  claim drag.is_tap == path.all(point => from.distance(point) <= slack)
  claim every edge in drag.close_to {
    is_close(edges, edge, from) and path.all(point => is_close(edges, edge, point))
  }

  if not path.is_empty() {
    remembers_its_path(edges, from, slack, path[..path.size - 1])
  }
}
