// The plane, the stroke that it's taking, and the shavings that it has left on the floor.
import ../door { Door }
import ../layout
import ../outline { Outline, Point }
import ../rim { Edge, Spot, Stretch }

table turn(edge: Edge) -> Int {
  :top    => 0
  :latch  => 90
  :bottom => 180
  :hinge  => 270
}

// What would come off if the hand lifted now, even if it has run on past the corner.
pub view Stroke(edges: Outline, stroke: Stretch) {
  <path class="stroke" d={edges.line(stroke)}/>
}

pub view Plane(edges: Outline, spot: Spot, stroke: Stretch?) {
  // During a stroke the plane keeps to that edge, even if the pointer is nearer to another.
  live place = if stroke is some(taken) and not taken.covers(spot) {
    if rim.distance(spot, taken.first) < rim.distance(spot, taken.last) {
      taken.first
    } else {
      taken.last
    }
  } else {
    spot
  }

  live at = edges.point(@place)

  <g
    class="plane"
    style.translate="{@at.x}px {@at.y}px"
    style.rotate="{turn(rim.edge_of(@place))}deg"
  >
    <path class="handle" d="M -36 -8 q 5 -12 -3 -26 q 8 -8 19 -1 q -7 8 0 27 Z"/>
    <path class="handle" d="M 24 -8 l 2 -8 a 7 7 0 1 1 7 0 l 2 8 Z"/>
    <path class="blade" d="M 1 -2 L -19 -35 l 5 -3 L 7 -5 Z"/>
    <path class="sole" d="M -42 0 v -8 h 22 q 8 -14 20 -14 t 17 14 h 25 v 8 Z"/>
    <circle class="blade" cy="-11" r="3"/>
    if stroke is some(taken) {
      <path class="curl" d={curl(taken)} transform="translate(8 -20)"/>
    }
  </g>
}

// A spiral that starts at the origin. A longer stroke makes a bigger one.
fn curl(stroke: Stretch) -> Text {
  var radius = 6.0 + 0.7 * F64(stroke.last - stroke.first), direction = -1.0
  var path = "M 0 0"
  for _ in 0..4 {
    path += " a {radius} {radius} 0 0 1 0 {2.0 * radius * direction}"
    radius = (radius * 0.7).round_to(1)
    direction = -direction
  }

  path
}

// Each shaving falls from where it was cut, to a place on the dust sheet that only looks random.
pub view Shavings(passes: [Stretch]) {
  live edges = Outline.of_door(Door())

  for i, stroke in passes key i {
    start = layout.bench.plus(@edges.point(stroke.last))
    rest = Point { x: start.x + F64(i * 53 % 110 - 55), y: layout.floor + F64(28 + i * 29 % 40) }
    <g transform="translate({rest.svg()})">
      <path
        class="curl shaving"
        d={curl(stroke)}
        style.--from="{start.x - rest.x}px {start.y - rest.y}px"
        style.rotate="{i * 131 % 360}deg"
      />
    </g>
  }
}
