// Where the rim is in the picture. Points are measured from the top left corner of a new door.
import ./door { Door, Frame }
import ./rim { Edge, Spot, Stretch }

pub const spot_length = 40.0
pub const width: F64 = spot_length * F64(rim.columns)
pub const height: F64 = spot_length * F64(rim.rows)

// Real gaps would be too fine to see, so they're drawn about fourteen times their size.
pub const magnification = 0.4

pub data Point { x: F64 = 0.0, y: F64 = 0.0 }

pub fn Point.plus(self, other: Point, times: F64 = 1.0) -> Point {
  Point { x: @x + other.x * times, y: @y + other.y * times }
}

pub fn Point.toward(self, other: Point, share: F64) -> Point {
  @plus(other.plus(self, times: -1.0), times: share)
}

pub fn Point.distance(self, other: Point) -> F64 { (@x - other.x).hypot(@y - other.y) }

pub fn Point.svg(self) -> Text { "{@x.round_to(1)} {@y.round_to(1)}" }

pub table outward(edge: Edge) -> Point {
  :top    => Point { y: -1.0 }
  :latch  => Point { x: 1.0 }
  :bottom => Point { y: 1.0 }
  :hinge  => Point { x: -1.0 }
}

// `positions` has one for each spot, in the units of a frame's outline.
pub type Outline { positions: List<Int> }
  claim @positions.size == rim.spot_count

pub fn Outline.of_frame(frame: Frame) -> Outline {
  Outline { positions: rim.spots.map(spot => frame.outline[spot]) }
}

pub fn Outline.of_door(door: Door) -> Outline {
  Outline { positions: rim.spots.map(spot => door.reach(spot)) }
}

fn Outline.pushed_out(self, point: Point, spot: Spot) -> Point {
  point.plus(outward(rim.edge_of(spot)), times: F64(@positions[spot]) * magnification)
}

// The corner at which an edge begins, going clockwise.
pub fn Outline.corner(self, edge: Edge) -> Point {
  square = Point {
    x: if edge is :latch | :bottom { width } else { 0.0 },
    y: if edge is :bottom | :hinge { height } else { 0.0 },
  }

  @pushed_out(@pushed_out(square, edge.first), rim.around(edge.first, -1))
}

fn Outline.far_corner(self, edge: Edge) -> Point { @corner(rim.edge_of(rim.around(edge.last, 1))) }

// The middle of a spot. Spots are spread evenly between the corners, wherever those have moved to.
pub fn Outline.point(self, spot: Spot) -> Point {
  edge = rim.edge_of(spot)
  share = (F64(spot - edge.first) + 0.5) / F64(edge.last - edge.first + 1)
  even = @corner(edge).toward(@far_corner(edge), share)
  square = match edge {
    :top => Point { x: even.x }
    :latch => Point { x: width, y: even.y }
    :bottom => Point { x: even.x, y: height }
    :hinge => Point { y: even.y }
  }

  @pushed_out(square, spot)
}

// The points along a stretch, from where its first spot begins to where its last one ends.
pub fn Outline.trace(self, stretch: Stretch) -> List<Point> {
  (first, last, edge) = (stretch.first, stretch.last, stretch.edge())
  start = if first == edge.first { @corner(edge) } else { @halfway(first - 1, first) }
  end = if last == edge.last { @far_corner(edge) } else { @halfway(last, last + 1) }
  [start] + rim.spots[first..last + 1].map(spot => @point(spot)) + [end]
}

fn Outline.halfway(self, a: Spot, b: Spot) -> Point { @point(a).toward(@point(b), 0.5) }

// An SVG path along a stretch, `inset` inside the outline.
pub fn Outline.line(self, stretch: Stretch, inset: F64 = 0.0) -> Text {
  path_through(@trace(stretch).map(point => point.plus(outward(stretch.edge()), times: -inset)))
}

// An SVG path all the way around.
pub fn Outline.shape(self) -> Text {
  var points = List<Point>()
  for edge in Edge.all {
    points.push(@corner(edge))
    for spot in edge.first..=edge.last { points.push(@point(spot)) }
  }

  "{path_through(points)} Z"
}

pub fn path_through(points: [Point]) -> Text { "M {points.map(point => point.svg()).join(" L ")}" }
