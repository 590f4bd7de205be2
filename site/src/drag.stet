// The way that a pointer has gone since it landed, and the wood that it would take.
import ./outline { Outline, Point }
import ./rim { Edge, Stretch }

// It's a tap until it has gone more than `slack` from where it landed, even if it then comes back.
// `close_to` has the edges that it has never strayed from.
pub type Drag {
  from: Point,
  to: Point,
  slack: F64,
  pub readonly is_tap: Bool,
  close_to: List<Edge>,
}

pub fn Drag.new(edges: Outline, from: Point, slack: F64) -> Drag {
  close_to = Edge.all.filter(edge => edges.is_close(edge, from))
  Drag { from, to: from, slack, is_tap: true, close_to }
}

pub fn Drag.follow(edit self, edges: Outline, point: Point) {
  @to = point
  @is_tap = @is_tap and @from.distance(point) <= @slack
  @close_to.retain(edge => edges.is_close(edge, point))
}

// What would come off if it lifted now.
pub fn Drag.stroke(self, edges: Outline) -> Stretch? {
  if @is_tap { return none }
  passed = try edges.passed(@from, @to)
  if @close_to.has(passed.edge()) { passed } else { none }
}

spec fn dragged(edges: Outline, from: Point, slack: F64, path: [Point]) -> Drag {
  point = path.last() else return Drag(edges, from, slack)
  var drag = dragged(edges, from, slack, path[..path.size - 1])
  drag.follow(edges, point)
  drag
}

// However a pointer goes, it takes no wood by a tap, or from an edge that it was ever far from.
pub proof fn no_stray_cuts(edges: Outline, from: Point, slack: F64, path: [Point]) {
  claim if dragged(edges, from, slack, path).stroke(edges) is some(cut) {
    not path.all(point => from.distance(point) <= slack)
      and edges.is_close(cut.edge(), from)
      and path.all(point => edges.is_close(cut.edge(), point))
  }

  remembers_its_path(edges, from, slack, path)
}

proof fn remembers_its_path(edges: Outline, from: Point, slack: F64, path: [Point]) {
  spec drag = dragged(edges, from, slack, path)
  claim identical(drag.from, from) and identical(drag.slack, slack)
  claim drag.is_tap == path.all(point => from.distance(point) <= slack)
  claim every edge in drag.close_to {
    edges.is_close(edge, from) and path.all(point => edges.is_close(edge, point))
  }

  if not path.is_empty() {
    remembers_its_path(edges, from, slack, path[..path.size - 1])
  }
}
