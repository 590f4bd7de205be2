// The way that a pointer has gone since it landed, and the wood that it would take.
import ./outline { Outline, Point }
import ./rim { Stretch }

// It's a tap until it has gone more than `slack` from where it landed, even if it then comes back.
pub type Drag { from: Point, to: Point, slack: F64, pub readonly is_tap: Bool }

pub fn Drag.new(from: Point, slack: F64) -> Drag { Drag { from, to: from, slack, is_tap: true } }

pub fn Drag.follow(edit self, point: Point) {
  @to = point
  @is_tap = @is_tap and @from.distance(point) <= @slack
}

// What would come off if it lifted now.
pub fn Drag.stroke(self, edges: Outline) -> Stretch? {
  if @is_tap { none } else { edges.stroke(@from, @to) }
}
